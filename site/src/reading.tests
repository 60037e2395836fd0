// Helpers that read the poster back from the page's SVG.
import test_tabs { BrowserTab, css }
import ./drawing/geometry { Point }
import ./drawing/piece { Pose }
import ./frame_rules { expect_row_hanging }
import ./measuring { numbers }

// The numbers in an attribute of the first element in the `index`th piece with this name.
pub fn read(tab: BrowserTab, name: Str, attribute: Str, index: Int = 0) -> List<F64> {
  target = css(".poster svg > :nth-child({index + 1} of .{name}) > :first-child")
  numbers(tab.attribute(target, attribute) else panic("the attribute is missing"))
}

fn read_line(tab: BrowserTab, name: Str) -> List<Point> {
  read(tab, name, "d").chunks(2).map(pair => Point(pair[0], pair[1]))
}

fn read_pose(tab: BrowserTab, name: Str, index: Int) -> Pose {
  transform = read(tab, name, "transform", index: index)
  [x, y, turn, shear, width, height] = transform else panic("not a pose")
  Pose { at: Point(x, y), turn, shear, scale: Point(width, height) }
}

// Checks that a bridge joins the banks, with this many letters upright and in order on its footway.
// If there are any in a row `above` those, they hang in the same way on a middle cord.
pub fn expect_bridge(tab: BrowserTab, age: Str, letters: Int, above: Int = 0) {
  (footway, rail) = (read_line(tab, "{age}-footway"), read_line(tab, "{age}-rail"))
  expect (footway[0].x, footway[3].x) == (2_200.0, 9_800.0)
  expect tab.attribute(css(".{age}-footway > :last-child"), "stroke-width") == "104"
  expect tab.attribute(css(".{age}-rail > :last-child"), "stroke-width") == "58"
  expect tab.count(css(".{age}-letter")) == above + letters
  expect tab.count(css(".{age}-middle")) == min(above, 1)
  poses = List.filled_by(above + letters, i => read_pose(tab, "{age}-letter", i))
  if above == 0 { return expect_row_hanging(poses, footway, rail, 1_000.0) }

  middle = read_line(tab, "{age}-middle")
  expect (middle[0].x, middle[3].x) == (2_200.0, 9_800.0)
  expect_row_hanging(poses[..above], middle, rail, 835.0)
  expect_row_hanging(poses[above..], footway, middle, 865.0)
}

// Checks which two phrases a screen reader is told that the bridges read.
pub fn expect_description(tab: BrowserTab, old_words: Str, new_words: Str) {
  expect tab.name_of(css(".poster")).ends_with("“{old_words}” with one that reads “{new_words}”.")
}
