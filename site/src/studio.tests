// Nothing that someone has chosen is lost when the page is loaded again.
import test_tabs { BrowserTab, css, wait }
import ./reading { open_page, seek }
import ./samples { Keystrokes, phrase_of }

with test_tabs

const old_field = "A phrase to let go of"
const new_field = "A phrase to take its place"
const repeat_switch = "Repeat the story when it ends"

test "a poster that repeats still does after a reload" {
  tab = open_page()
  tab.click(repeat_switch)
  wait(1s)
  tab.reload()
  expect tab.is_checked(repeat_switch)
}

test "while a field is being corrected, a reload keeps the words on its bridge" {
  tab = open_page()
  tab.type(old_field, "fear #1")
  wait(1s)
  tab.reload()
  expect tab.value(old_field) == "fear #1"
  expect tab.name_of(css(".poster")).contains("“FEAR”")
}

// What's typed after a good phrase.
table Slip | added: Str {
  no_slip  | ""
  no_tiles | "#"
  too_long | ", and far too much besides"
}

// Each way to change the poster.
type Choice =
  | old_words(Keystrokes, Slip)
  | new_words(Keystrokes, Slip)
  | next_year
  | wind(Percent)
  | slack(Percent)
  | light(Light)
  | repeat

fn Choice.make(self, tab: BrowserTab) {
  match self {
    :old_words(keys, slip) => tab.type(old_field, phrase_of(keys).text + slip.added)
    :new_words(keys, slip) => tab.type(new_field, phrase_of(keys).text + slip.added)
    :next_year => if tab.is_enabled("Let this one go next") { tab.click("Let this one go next") }
    :wind(amount) => tab.type("Wind", "{amount}")
    :slack(amount) => tab.type("Slack", "{amount}")
    :light(choice) => tab.click(choice.label)
    :repeat => tab.click(repeat_switch)
  }
}

// If this fails, give the new control a Choice. Only Weave and Save have none.
test "the choices leave out no control" {
  expect open_page().count(css(".controls input, .controls button, .controls select")) == 11
}

// All that the page shows, at one moment of the story.
fn shown(tab: BrowserTab) -> Text {
  seek(tab, 33_000)
  tab.screen()
}

type FewChoices = List<Choice> where 1 <= it.size <= 4

test "after any choices, the address opens the same page" (choices: FewChoices) {
  set_time_limit(120s)
  tab = open_page()
  for choice in choices { choice.make(tab) }
  wait(1s)
  expect shown(open_page(address: tab.address())) == shown(tab)
}
