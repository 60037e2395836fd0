// "Let this one go next" and Undo.
import test_tabs { css, wait }
import ./reading { expect_bridge }
import ./using {
  entries, fields, filled_page, messages, moment, new_field, old_field, open_page, play_from,
  repeat_switch, seek, shown,
}

with test_tabs

test "the new phrase can become the next one to let go of" {
  tab = open_page()
  seek(tab, 45_000)
  tab.click("Let this one go next")
  expect (tab.value(old_field), tab.value(new_field)) == ("We hold each other", "")
  expect tab.is_focused(new_field) and tab.is_disabled("Let this one go next")
  expect_bridge(tab, "old", 15)
}

test "Undo brings back both phrases, and they outlast a reload" {
  set_time_limit(120s)
  tab = open_page()
  tab.type(old_field, "I am not good enough")
  tab.type(new_field, "One day at a time")
  expect tab.value("Wind") == "35" and not tab.is_visible("Undo")
  tab.click("Let this one go next")
  tab.type("Wind", "80")
  tab.click("Undo")
  expect tab.is_focused(new_field)
  for _ in 0..2 {
    expect fields(tab) == ("I am not good enough", "One day at a time")
    expect tab.value("Wind") == "80" and not tab.is_visible("Undo")
    wait(1s)
    tab.reload()
  }
}

test "Undo stays while the next phrase is typed, and takes its place" {
  tab = open_page()
  tab.type(old_field, "My own long | careful words")
  tab.click("Let this one go next")
  tab.type(new_field, "x~")
  tab.type("Wind", "80")
  expect messages(tab) == ["There are no tiles for “~”. Try A to Z, or digits."]
  tab.click("Undo")
  expect fields(tab) == ("My own long | careful words", "We hold each other")
  expect messages(tab).is_empty() and tab.value("Wind") == "80" and not tab.is_visible("Undo")
  seek(tab, 38_800)
  expect_bridge(tab, "old", 12, above: 9)
  expect_bridge(tab, "new", 15)
}

test "Undo goes back one press, and ends with a weave or an edit of the old phrase" {
  tab = open_page()
  tab.click("Let this one go next")
  tab.type(new_field, "Again")
  tab.click("Let this one go next")
  tab.click("Undo")
  expect fields(tab) == ("We hold each other", "Again") and not tab.is_visible("Undo")

  tab.click("Let this one go next")
  tab.type(new_field, "Onward")
  expect tab.is_visible("Undo")
  tab.press("enter")
  expect not tab.is_visible("Undo")

  tab.click("Let this one go next")
  tab.press_in(old_field, "!")
  expect not tab.is_visible("Undo")
}

test "a chosen break carries through Let this one go next, Undo, a refusal and a reload" {
  set_time_limit(120s)
  tab = open_page()
  tab.type(old_field, "I must | do it alone")
  tab.type(new_field, "We hold | each other")
  tab.click("Let this one go next")
  expect_bridge(tab, "old", 9, above: 6)
  expect tab.name_of(css(".poster")).contains("reads “WE HOLD EACH OTHER” with")
  tab.click("Undo")
  expect fields(tab) == ("I must | do it alone", "We hold | each other")
  expect_bridge(tab, "old", 9, above: 5)

  tab.type(new_field, "We hold | each other~")
  wait(1s)
  tab.reload()
  expect fields(tab) == ("I must | do it alone", "We hold | each other~")
  expect tab.is_visible("There are no tiles for “~”. Try A to Z, or digits.")
  seek(tab, 38_800)
  expect_bridge(tab, "old", 9, above: 5)
  expect_bridge(tab, "new", 9, above: 6)
}

test "no button loses what's in the fields, unless Undo brings it back" {
  set_time_limit(120s)
  entry = entries[each(0..entries.size)]
  tab = filled_page(entry)
  for button in tab.texts(css(".controls button:not(.save):enabled")) {
    tab.click(button)
    if fields(tab) != entry { tab.click("Undo") }
    expect fields(tab) == entry
  }
}

test "after Undo, the page and its address are as if only the settings had been changed" {
  set_time_limit(120s)
  entry = entries[each(0..entries.size)]
  (tab, untouched) = (filled_page(entry), filled_page(entry))
  tab.click("Let this one go next")
  for page in [tab, untouched] {
    page.type("Wind", "80")
    page.type("Slack", "5")
    page.click("Dusk")
    page.click(repeat_switch)
  }

  wait(1s)
  expect tab.address() != untouched.address()
  tab.click("Undo")
  wait(1s)
  expect tab.address() == untouched.address()
  expect tab.name_of(css(".poster")) == untouched.name_of(css(".poster"))
  expect shown(tab) == shown(untouched)
}

test "Undo is offered for as long as it takes, until the old field is edited or a reload" {
  set_time_limit(120s)
  tab = open_page()
  tab.click("Pause")
  tab.click("Let this one go next")
  wait(1h)
  expect tab.is_visible("Undo")
  match each(old_field, "reload") {
    "reload" => tab.reload()
    field => tab.type(field, "#")
  }

  expect not tab.is_visible("Undo")
}

type Step = next | undo | old_key | new_key | refused_key | clear | enter | weave | restart | dusk

test "whatever the next phrase is and whatever is done to it, Undo follows README.md's rule" {
  set_time_limit(120s)
  (typing, then) =
    (each(Step.new_key, Step.refused_key, Step.clear), Step.all[each(0..Step.all.size)])
  tab = open_page()
  var expected = fields(tab), before_next: (Text, Text)? = none
  for step in [Step.next, typing, then, Step.undo] {
    (old_text, new_text) = copy expected
    is_woven = not new_text.is_empty() and not new_text.has('~')
    match step {
      :next if is_woven => {
        tab.click("Let this one go next")
        before_next = (old_text, new_text)
        expected = (new_text, "")
      }
      :undo if before_next is not none => {
        tab.click("Undo")
        expected = before_next.take() else panic("there's nothing to undo")
      }
      :old_key => {
        tab.press_in(old_field, "o")
        expected.0 += "o"
        before_next = none
      }
      :new_key | :refused_key => {
        key = if step == :new_key { "n" } else { "~" }
        tab.press_in(new_field, key)
        expected.1 += key
      }
      :clear => {
        tab.type(new_field, "")
        expected.1 = ""
      }
      :enter => {
        tab.press_in(new_field, "enter")
        if is_woven { before_next = none }
      }
      :weave if is_woven => {
        tab.click("Weave it across")
        before_next = none
      }
      :restart => tab.click("Start again")
      :dusk => tab.click("Dusk")
      :next | :undo | :weave => continue
    }

    expect fields(tab) == expected and tab.is_visible("Undo") == (before_next is not none)
  }
}

test "with Repeat on, Let this one go next doesn't pause the story, and Undo doesn't move it" {
  tab = open_page()
  tab.click(repeat_switch)
  play_from(tab, 20_000)
  tab.click("Let this one go next")
  expect moment(tab) == 20_000
  wait(1s)
  expect moment(tab) > 20_000 and tab.is_visible("Pause")

  seek(tab, 30_000)
  tab.click("Undo")
  wait(1s)
  expect fields(tab) == ("I must do it alone", "We hold each other")
  expect moment(tab) == 30_000 and tab.is_visible("Play")
}
