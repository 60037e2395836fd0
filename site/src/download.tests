// The Save button. What's in the file is tested in saving/.
import test_tabs { css, wait }
import ./using { new_field, old_field, open_page }

with test_tabs

test "pressing Save twice makes one file, of the poster as it was" {
  set_time_limit(120s)
  tab = open_page()
  tab.type(old_field, "a&b")
  tab.type(new_field, "Don’t go!")
  tab.type("Wind", "0")
  tab.type("Slack", "100")
  tab.click("Dusk")
  sky = tab.attribute(css(".backdrop > path:first-child"), "fill") else "none"
  tab.double_click("Save the animated poster")
  tab.click("Noon")
  wait(1s)

  expect tab.downloads().map(file => file.name) == ["dont-go-bridge.svg"]
  expect tab.has_text(css(".toast"), "Saved dont-go-bridge.svg")
  svg = tab.downloads()[0].text()
  expect svg.contains("“A&amp;B”") and svg.contains("Quechua communities")
  expect svg.contains("<path fill='{sky.first_bytes(7)}'")  // The page also writes an alpha.
  expect svg.contains(" d='M2200 4400C4733 5510 7267 5510 9800 4400'")
}

test "a file is named for the new phrase, and saving it leaves Undo on offer" {
  set_time_limit(120s)
  (typed, name) = each(
    ("Onward", "onward-bridge.svg"),
    ("Señor, 50% ♥", "señor-50-bridge.svg"),
    ("rock & roll/jazz", "rock-roll-jazz-bridge.svg"),
    ("♥", "bridge.svg"),
  )
  tab = open_page()
  tab.click("Let this one go next")
  tab.type(new_field, typed)
  tab.click("Save the animated poster")
  wait(1s)
  expect tab.downloads().map(file => file.name) == [name] and tab.is_visible("Undo")
}
