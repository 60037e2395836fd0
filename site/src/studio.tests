// Nothing that someone has chosen is lost when the page is loaded again.
import test_tabs { BrowserTab, css, wait }
import ./reading { expect_bridge }
import ./using { fields, messages, new_field, old_field, open_page, repeat_switch, seek }

with test_tabs

test "a poster that repeats still does after a reload" {
  set_time_limit(120s)
  tab = open_page()
  tab.click(repeat_switch)
  wait(1s)
  tab.reload()
  expect tab.is_checked(repeat_switch)
}

test "while a field is being corrected, a reload keeps the words on its bridge" {
  set_time_limit(120s)
  tab = open_page()
  tab.type(old_field, "fear #1")
  wait(1s)
  tab.reload()
  expect tab.value(old_field) == "fear #1"
  expect tab.name_of(css(".poster")).contains("“FEAR”")
}

test "a long paste leaves an address that a server will still accept" {
  set_time_limit(120s)
  tab = open_page()
  tab.type(old_field, "fear")
  tab.paste(new_field, "Dear diary. ".repeat(1_500))
  wait(1s)
  expect tab.address().size <= 2_048
  tab.reload()
  expect tab.value(old_field) == "fear"
}

test "a reload straight after quick typing loses none of it" {
  set_time_limit(120s)
  tab = open_page()
  for length in 1..=17 {
    tab.type(new_field, "we cross together".first_bytes(length))
    wait(200ms)
  }

  tab.reload()
  expect tab.value(new_field) == "we cross together"
}

// A control, and what to type in it if it isn't one to click.
const choices: List<(Str, Str?)> = [
  (repeat_switch, none),
  (old_field, "¿50% & a+b?"),
  (new_field, "Señor, and far too much besides"),
  (old_field, "fe|ar"),
  (old_field, "fear #1"),
  ("Wind", "0"),
  ("Slack", "100"),
  ("Noon", none),
  ("Dusk", none),
  (new_field, "it’s ♥"),
  ("Let this one go next", none),
  ("Dawn", none),
  (repeat_switch, none),
]

test "the choices leave out no control but Weave and Save" {
  used = Set.of(choices.map(((control, _)) => Text(control)))
  expect open_page().count(css(".controls input, .controls button, .controls select"))
    == used.size + 2
}

// All that the page shows, at one moment of the story.
fn shown(tab: BrowserTab) -> Text {
  seek(tab, 33_000)
  tab.screen()
}

test "after each choice, the address opens the same page, but with nothing to undo" {
  set_time_limit(120s)
  tab = open_page()
  for (control, entry) in choices {
    if entry is some(text) { tab.type(control, text) } else { tab.click(control) }
    wait(1s)
    expect shown(open_page(address: tab.address())) == shown(tab).replace("[Undo] ", "")
  }
}

// The same without its first line, which is the address, and without Undo, which a reload ends.
fn contents(tab: BrowserTab) -> Text { shown(tab).lines()[1..].join("\n").replace("[Undo] ", "") }

fn expect_reload_to_keep_all(tab: BrowserTab) {
  before = (fields(tab), contents(tab))
  tab.reload()
  expect (fields(tab), contents(tab)) == before
}

test "after each choice, a reload at once brings back the same page" {
  set_time_limit(120s)
  tab = open_page()
  for (control, entry) in choices {
    if entry is some(text) { tab.type(control, text) } else { tab.click(control) }
    expect_reload_to_keep_all(tab)
  }
}

// Safari allows 100 changes of address in 30 seconds.
test "while any control is kept busy, the address follows it every 300 to 500 ms" {
  control = each(old_field, new_field, "Wind", "Slack")
  tab = open_page()
  var address = tab.address(), age = 0ms
  for step in 1..=20 {
    tab.type(control, "{step}")
    wait(100ms)
    age += 100ms
    expect age <= 500ms
    if tab.address() == address { continue }
    expect age >= 300ms
    address = tab.address()
    age = 0ms
  }
}

test "Undo brings back both phrases, and they outlast a reload" {
  set_time_limit(120s)
  tab = open_page()
  tab.type(old_field, "I am not good enough")
  tab.type(new_field, "One day at a time")
  expect tab.value("Wind") == "35" and not tab.is_visible("Undo")
  tab.click("Let this one go next")
  tab.type("Wind", "80")
  tab.click("Undo")
  expect tab.is_focused(new_field)
  for _ in 0..2 {
    expect fields(tab) == ("I am not good enough", "One day at a time")
    expect tab.value("Wind") == "80" and not tab.is_visible("Undo")
    wait(1s)
    tab.reload()
  }
}

test "Undo stays while the next phrase is typed, and takes its place" {
  tab = open_page()
  tab.type(old_field, "My own long | careful words")
  tab.click("Let this one go next")
  tab.type(new_field, "x~")
  tab.type("Wind", "80")
  expect messages(tab) == ["There are no tiles for “~”. Try A to Z, or digits."]
  tab.click("Undo")
  expect fields(tab) == ("My own long | careful words", "We hold each other")
  expect messages(tab).is_empty() and tab.value("Wind") == "80" and not tab.is_visible("Undo")
  seek(tab, 38_800)
  expect_bridge(tab, "old", 12, above: 9)
  expect_bridge(tab, "new", 15)
}

test "Undo goes back one press, and ends with a weave or an edit of the old phrase" {
  tab = open_page()
  tab.click("Let this one go next")
  tab.type(new_field, "Again")
  tab.click("Let this one go next")
  tab.click("Undo")
  expect fields(tab) == ("We hold each other", "Again") and not tab.is_visible("Undo")

  tab.click("Let this one go next")
  tab.type(new_field, "Onward")
  expect tab.is_visible("Undo")
  tab.press("enter")
  expect not tab.is_visible("Undo")

  tab.click("Let this one go next")
  tab.press_in(old_field, "!")
  expect not tab.is_visible("Undo")
}

test "a chosen break carries through the next year, Undo, a refusal and a reload" {
  set_time_limit(120s)
  tab = open_page()
  tab.type(old_field, "I must | do it alone")
  tab.type(new_field, "We hold | each other")
  tab.click("Let this one go next")
  expect_bridge(tab, "old", 9, above: 6)
  expect tab.name_of(css(".poster")).contains("reads “WE HOLD EACH OTHER” with")
  tab.click("Undo")
  expect fields(tab) == ("I must | do it alone", "We hold | each other")
  expect_bridge(tab, "old", 9, above: 5)

  tab.type(new_field, "We hold | each other~")
  wait(1s)
  tab.reload()
  expect fields(tab) == ("I must | do it alone", "We hold | each other~")
  expect tab.is_visible("There are no tiles for “~”. Try A to Z, or digits.")
  seek(tab, 38_800)
  expect_bridge(tab, "old", 9, above: 5)
  expect_bridge(tab, "new", 9, above: 6)
}

test "a link from before there were two rows keeps its phrases and settings" {
  tab = open_page(
    address: "/?old=fear%20%231&new=Progress%2C%20not%20perfection&wind=80&slack=5&light=dusk&ending=repeat&old_kept=FEAR&new_kept="
  )
  expect fields(tab) == ("fear #1", "Progress, not perfection")
  expect (tab.value("Wind"), tab.value("Slack")) == ("80", "5")
  expect tab.attribute("Dusk", "aria-pressed") == "true" and tab.is_checked(repeat_switch)
  seek(tab, 38_800)
  expect_bridge(tab, "old", 4)
  expect_bridge(tab, "new", 22)
}

// Fields that are good, untidy, refused, blank, too long for the address, and in two rows.
const entries: List<(Text, Text)> = [
  ("Fear", "Love"),
  ("  mAñana… ", "it’s  ♥ "),
  ("fear #1", "Love"),
  ("", "Love"),
  ("Dear diary. ".repeat(20), "Love"),
  ("a|b|c", "I am allowed to take up space"),
]

fn filled_page(entry: (Text, Text)) -> BrowserTab {
  tab = open_page(address: "/?old=&old_kept=before&new=")
  tab.paste(old_field, entry.0)
  tab.paste(new_field, entry.1)
  tab
}

test "no button loses what's in the fields, unless Undo brings it back" {
  set_time_limit(120s)
  entry = entries[each(0..entries.size)]
  tab = filled_page(entry)
  for button in tab.texts(css(".controls button:not(.save):enabled")) {
    tab.click(button)
    if fields(tab) != entry { tab.click("Undo") }
    expect fields(tab) == entry
  }
}

test "whatever is in the fields, a reload keeps it, and a link shows none of it" {
  set_time_limit(120s)
  link = "/?old=Fear&new=Trust"
  tab = filled_page(entries[each(0..entries.size)])
  expect_reload_to_keep_all(tab)
  tab.click("Let this one go next")
  wait(1s)
  tab.click("Undo")
  expect_reload_to_keep_all(tab)
  expect tab.stored_keys(:local).is_empty()

  tab.visit(link)
  expect shown(tab) == shown(open_page(address: link))
}

test "after Undo, the page and its address are as if only the settings had been changed" {
  set_time_limit(120s)
  entry = entries[each(0..entries.size)]
  (tab, untouched) = (filled_page(entry), filled_page(entry))
  tab.click("Let this one go next")
  for page in [tab, untouched] {
    page.type("Wind", "80")
    page.type("Slack", "5")
    page.click("Dusk")
    page.click(repeat_switch)
  }

  wait(1s)
  expect tab.address() != untouched.address()
  tab.click("Undo")
  wait(1s)
  expect tab.address() == untouched.address()
  expect tab.name_of(css(".poster")) == untouched.name_of(css(".poster"))
  expect shown(tab) == shown(untouched)
}

test "Undo is offered for as long as it takes, until the old field is edited or a reload" {
  set_time_limit(120s)
  tab = open_page()
  tab.click("Pause")
  tab.click("Let this one go next")
  wait(1h)
  expect tab.is_visible("Undo")
  match each(old_field, "reload") {
    "reload" => tab.reload()
    field => tab.type(field, "#")
  }

  expect not tab.is_visible("Undo")
}

type Step = next | undo | old_key | new_key | refused_key | clear | enter | weave | restart | dusk

test "whatever the next phrase is and whatever is done to it, Undo follows README.md's rule" {
  set_time_limit(120s)
  (typing, then) =
    (each(Step.new_key, Step.refused_key, Step.clear), Step.all[each(0..Step.all.size)])
  tab = open_page()
  var expected = fields(tab), before_next: (Text, Text)? = none
  for step in [Step.next, typing, then, Step.undo] {
    (old_text, new_text) = copy expected
    is_woven = not new_text.is_empty() and not new_text.has('~')
    match step {
      :next if is_woven => {
        tab.click("Let this one go next")
        before_next = (old_text, new_text)
        expected = (new_text, "")
      }
      :undo if before_next is not none => {
        tab.click("Undo")
        expected = before_next.take() else panic("there's nothing to undo")
      }
      :old_key => {
        tab.press_in(old_field, "o")
        expected.0 += "o"
        before_next = none
      }
      :new_key | :refused_key => {
        key = if step == :new_key { "n" } else { "~" }
        tab.press_in(new_field, key)
        expected.1 += key
      }
      :clear => {
        tab.type(new_field, "")
        expected.1 = ""
      }
      :enter => {
        tab.press_in(new_field, "enter")
        if is_woven { before_next = none }
      }
      :weave if is_woven => {
        tab.click("Weave it across")
        before_next = none
      }
      :restart => tab.click("Start again")
      :dusk => tab.click("Dusk")
      :next | :undo | :weave => continue
    }

    expect fields(tab) == expected and tab.is_visible("Undo") == (before_next is not none)
  }
}
