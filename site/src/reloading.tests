// A reload brings back what was typed, and a link shows only what it holds.
import test_tabs { BrowserTab, css, wait }
import ./reading { expect_description }
import ./using {
  choices, choose, entries, fields, filled_page, messages, moment, new_field, old_field, open_page,
  paste_over, repeat_switch, seek, shown,
}

with test_tabs

const old_example = "I must do it alone"
const too_long = "x".repeat(201)

// What the page shows, less its first line, which is the address, and Undo, which a reload ends.
fn contents(tab: BrowserTab) -> Text { shown(tab).lines()[1..].join("\n").replace("[Undo] ", "") }

fn expect_reload_to_keep_all(tab: BrowserTab) {
  before = (fields(tab), contents(tab))
  tab.reload()
  expect (fields(tab), contents(tab)) == before
}

test "after each choice, a reload brings back the same page, at once or a second later" {
  set_time_limit(120s)
  delay = each(0s, 1s)
  tab = open_page()
  for choice in choices {
    choose(tab, choice)
    wait(delay)
    expect_reload_to_keep_all(tab)
  }
}

test "whatever is in the fields, a reload keeps it, and a link shows none of it" {
  set_time_limit(120s)
  link = "/?old=Fear&new=Trust"
  tab = filled_page(entries[each(0..entries.size)])
  expect_reload_to_keep_all(tab)
  tab.click("Let this one go next")
  wait(1s)
  tab.click("Undo")
  expect_reload_to_keep_all(tab)
  expect tab.stored_keys(:local).is_empty()

  tab.visit(link)
  expect shown(tab) == shown(open_page(address: link))
}

test "a reload straight after quick typing loses none of it" {
  set_time_limit(120s)
  tab = open_page()
  for length in 1..=17 {
    tab.type(new_field, "we cross together".first_bytes(length))
    wait(200ms)
  }

  tab.reload()
  expect tab.value(new_field) == "we cross together"
}

test "a paste that's too long for the address outlasts a reload, but isn't in a new tab" {
  set_time_limit(120s)
  tab = open_page(address: "/?new=base")
  paste_over(tab, new_field, too_long)
  for _ in 0..2 {
    wait(1s)
    tab.reload()
    expect fields(tab) == (old_example, too_long)
    expect messages(tab) == ["These 201 characters must divide into two rows of at most 24."]
    expect_description(tab, "I MUST DO IT ALONE", "BASE")
  }

  other = open_page(address: tab.address())
  expect fields(other) == (old_example, "BASE") and messages(other).is_empty()

  longest = "x".repeat(10_000)
  for field in [old_field, new_field] { paste_over(tab, field, longest) }
  tab.reload()
  expect fields(tab) == (longest, longest)
}

test "a reload straight after a change keeps it, and the address then catches up" {
  set_time_limit(120s)
  tab = open_page()
  paste_over(tab, new_field, "Fresh words")
  tab.click("Dusk")
  tab.reload()
  expect_fresh_words_at_dusk(tab)
  wait(1s)
  expect_fresh_words_at_dusk(open_page(address: tab.address()))
}

fn expect_fresh_words_at_dusk(tab: BrowserTab) {
  expect fields(tab) == (old_example, "Fresh words")
  expect_description(tab, "I MUST DO IT ALONE", "FRESH WORDS")
  expect tab.attribute("Dusk", "aria-pressed") == "true"
}

test "a link that's opened in the same tab shows what it holds, before and after a reload" {
  set_time_limit(120s)
  tab = open_page()
  paste_over(tab, new_field, too_long)
  wait(each(0s, 1s))
  tab.visit("/?old=Fear&new=Trust&wind=10")
  for _ in 0..2 {
    expect fields(tab) == ("Fear", "Trust") and messages(tab).is_empty()
    expect tab.value("Wind") == "10"
    tab.reload()
  }
}

test "with no room in the tab, a reload shows what the address holds, and nothing older" {
  set_time_limit(120s)
  tab = open_page()
  paste_over(tab, new_field, "older")
  tab.set_storage_full(true)
  paste_over(tab, new_field, "base")
  paste_over(tab, new_field, too_long)
  wait(1s)
  tab.reload()
  expect fields(tab) == (old_example, "BASE") and tab.count(css(".toast")) == 0
}

test "a reload shows what the address holds if what was kept can't be read" {
  set_time_limit(120s)
  tab = open_page(address: "/?new=base")
  tab.store(:session, storage_key, each("", "[", `{"choices":{}}`))
  tab.reload()
  expect fields(tab) == (old_example, "base")
}

test "a reload of a page that nobody has changed leaves its address alone" {
  set_time_limit(120s)
  tab = open_page(address: "/?new=base")
  tab.reload()
  wait(1s)
  expect tab.address() == "/?new=base"
}

test "two tabs that are typed in by turns each get their own words back" {
  set_time_limit(120s)
  (first, second) = (open_page(), open_page())
  paste_over(first, new_field, too_long)
  paste_over(second, new_field, "Second")
  paste_over(first, old_field, "First")
  for tab in [second, first] { tab.reload() }
  expect fields(first) == ("First", too_long) and fields(second) == (old_example, "Second")
}

test "a reload plays the story from its start" {
  set_time_limit(120s)
  tab = open_page()
  seek(tab, 30_000)
  tab.reload()
  expect moment(tab) == 0 and tab.is_visible("Pause")
}

// A tab may be reloaded into a newer version of the page, so this text has to stay readable.
const stored_earlier = `{"choices":{"old_field":{"typed":"x~","kept":"FEAR"},`
  + `"new_field":{"typed":"Love","kept":"LOVE"},"conditions":{"wind":80,"slack":5},`
  + `"light":"dusk","ending":"repeat"},"address":"/"}`

test "a reload brings back what an earlier version of the page stored" {
  set_time_limit(120s)
  tab = open_page()
  tab.store(:session, "choices", stored_earlier)
  tab.reload()
  expect fields(tab) == ("x~", "Love")
  expect_description(tab, "FEAR", "LOVE")
  expect (tab.value("Wind"), tab.value("Slack")) == ("80", "5")
  expect tab.attribute("Dusk", "aria-pressed") == "true" and tab.is_checked(repeat_switch)
  expect tab.stored(:session, "choices") == stored_earlier
}
