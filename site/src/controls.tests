// The fields, their messages and the settings.
import test_tabs { BrowserTab, css }
import ./measuring { height_at }
import ./reading { expect_bridge, expect_description, read }
import ./using { choices, moment, new_field, old_field, open_page, paste_over, seek }

with test_tabs

fn middle_height(tab: BrowserTab) -> F64 { height_at(read(tab, "new-footway", "d"), 6_000.0) }

test "each phrase shows as it's typed, and Enter plays the story" {
  tab = open_page()
  tab.type(new_field, "Yes, today")
  expect_bridge(tab, "new", 9)
  tab.type(old_field, "mañana")
  expect_bridge(tab, "old", 6)
  expect_description(tab, "MAÑANA", "YES, TODAY")
  seek(tab, 9_000)
  tab.press_in(new_field, "enter")
  expect moment(tab) == 0 and tab.is_visible("Pause")
}

test "a phrase that can't be woven is explained, and the last good one stays up" {
  tab = open_page()
  tab.type(new_field, "go 橋")
  expect tab.is_visible("There are no tiles for “橋”. Try A to Z, or digits.")
  expect tab.is_disabled("Weave it across")
  expect_bridge(tab, "new", 2)

  tab.type(new_field, "m".repeat(26))
  expect tab.is_visible("These 26 characters must divide into two rows of at most 24.")
  expect_bridge(tab, "new", 24)

  tab.type(new_field, "fine")
  expect tab.is_enabled("Weave it across")
  tab.type(old_field, "  ")
  expect tab.is_visible("Type a few words, up to two rows of 24 characters.")
  expect tab.is_disabled("Weave it across") and tab.is_disabled("Save the animated poster")
}

test "a phrase that's too long for one row hangs in two, on either bridge" {
  (field, age) = each((old_field, "old"), (new_field, "new"))
  tab = open_page()
  tab.type(field, "Progress, not perfection")
  expect_bridge(tab, age, 22)
  tab.type(field, "I am allowed to take up space")
  expect_bridge(tab, age, 11, above: 12)
  expect tab.name_of(css(".poster")).contains("“I AM ALLOWED TO TAKE UP SPACE”")
  tab.type(field, "let|go")
  expect_bridge(tab, age, 2, above: 3)
  expect tab.name_of(css(".poster")).contains("“LET GO”")
}

test "a hint by both fields explains the bar" {
  tab = open_page()
  expect tab.has_text(css("form #break-hint"), "To choose where, type a bar")
  expect tab.count(css("input[aria-describedby~='break-hint']")) == 2
}

const refusals = [
  (
    "My responsibilities overwhelmingly outnumber me",
    "These 47 characters must divide into two rows of at most 24.",
  ),
  ("never-ending-self-improvement", "These 29 characters must divide into two rows of at most 24."),
  ("a|b|c", "There’s more than one bar. Use just one, where the rows break."),
  ("a||b", "There’s more than one bar. Use just one, where the rows break."),
  ("hope |", "A row is empty. Put words on both sides of the bar."),
  ("| hope", "A row is empty. Put words on both sides of the bar."),
  ("|", "A row is empty. Put words on both sides of the bar."),
  ("I | am allowed to take up space", "A row holds 24 characters, and the bottom row has 27."),
  ("I am allowed to take up space | now", "A row holds 24 characters, and the top row has 29."),
  ("a|b|c~", "There are no tiles for “~”. Try A to Z, or digits."),
]

test "a phrase that can't be divided is explained, leaves both rows up, and can't be saved" {
  set_time_limit(120s)
  tab = open_page()
  tab.type(new_field, "let|go")
  for (typed, reason) in refusals {
    paste_over(tab, new_field, typed)
    expect tab.texts(css("#new-phrase-advice")) == [reason]
    expect tab.attribute(new_field, "aria-invalid") == "true"
    expect tab.is_disabled("Save the animated poster")
    expect_bridge(tab, "new", 2, above: 3)
  }
}

test "a ligature is woven as two letters, and counts as two" {
  tab = open_page()
  tab.type(new_field, "«cœur»")
  expect_bridge(tab, "new", 7)
  tab.type(new_field, "æ".repeat(12))
  expect_bridge(tab, "new", 24)
  tab.type(new_field, "æ".repeat(13))
  expect tab.is_visible("These 26 characters must divide into two rows of at most 24.")
}

test "a pasted phrase isn't refused for a mark that nobody can see" {
  tab = open_page()
  tab.type(new_field, "\u{200e}to\u{ad}gether\u{200b}")
  expect tab.is_enabled("Save the animated poster")
  expect_bridge(tab, "new", 8)
}

test "slack lowers the bridge, and wind sways it" {
  tab = open_page()
  seek(tab, 45_000)
  tab.type("Wind", "0")
  tab.type("Slack", "0")
  expect middle_height(tab) == 4_400.0 + 0.75 * 310.0
  tab.type("Slack", "100")
  expect middle_height(tab) == 4_400.0 + 0.75 * 1_110.0
  seek(tab, 46_000)
  expect middle_height(tab) == 4_400.0 + 0.75 * 1_110.0
  tab.type("Wind", "100")
  expect middle_height(tab) > 4_400.0 + 0.75 * 1_210.0
}

test "the longest phrases stay readable in a gale at full slack" {
  tab = open_page()
  for field in [old_field, new_field] { tab.type(field, "w".repeat(24)) }
  for slider in ["Wind", "Slack"] { tab.type(slider, "100") }
  seek(tab, 4_000)
  expect_bridge(tab, "old", 24)
  seek(tab, 40_600)
  expect_bridge(tab, "new", 24)
}

test "the light changes the landscape's colors" {
  tab = open_page()
  sky = css(".backdrop > path:first-child")
  at_dawn = tab.attribute(sky, "fill")
  tab.click("Dusk")
  expect tab.attribute(sky, "fill") != at_dawn and tab.attribute("Dusk", "aria-pressed") == "true"
}

test "the choices that other tests go through leave out no control but Weave and Save" {
  used = Set.of(choices.map(((control, _)) => Text(control)))
  expect open_page().count(css(".controls input, .controls button, .controls select"))
    == used.size + 2
}
