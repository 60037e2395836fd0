// Helpers that read the poster back from the page's SVG.
import test_tabs { BrowserTab, css, open_tab }

// A low frame rate makes a long wait quick.
pub fn open_page(address: Str = "/") -> BrowserTab {
  tab = open_tab(address)
  tab.set_frame_rate(4)
  tab
}

pub fn moment(tab: BrowserTab) -> Int {
  tab.value("Moment in the story").to_int() else panic("not a time")
}

pub fn seek(tab: BrowserTab, time: Int) { tab.type("Moment in the story", "{time}") }

pub fn fields(tab: BrowserTab) -> (Text, Text) {
  (tab.value("A phrase to let go of"), tab.value("A phrase to take its place"))
}

pub fn messages(tab: BrowserTab) -> List<Text> {
  tab.texts(css(".phrase small")).filter(message => not message.is_empty())
}

// The numbers in path data or a transform.
pub fn numbers(text: Str) -> List<F64> {
  spaced = text.bytes.map(byte => if byte is '0'..='9' | '.' | '-' { byte } else { ' ' })
  spaced.utf8_lossy().words().list().filter_map(word => word.to_float())
}

// The numbers in an attribute of the first element in the `index`th piece with this name.
pub fn read(tab: BrowserTab, name: Str, attribute: Str, index: Int = 0) -> List<F64> {
  target = css(".poster svg > :nth-child({index + 1} of .{name}) > :first-child")
  numbers(tab.attribute(target, attribute) else panic("the attribute is missing"))
}

// The height at `x` of a cable that's drawn with these Bézier points.
pub fn height_at(cable: [F64], x: F64) -> F64 {
  t = (x - cable[0]) / (cable[6] - cable[0])
  s = 1.0 - t
  s * s * s * cable[1]
    + 3.0 * s * s * t * cable[3]
    + 3.0 * s * t * t * cable[5]
    + t * t * t * cable[7]
}

// Checks that a bridge joins the banks, with this many letters upright and in order on its footway.
// If there are any in a row `above` those, they hang in the same way on a middle cord.
pub fn expect_bridge(tab: BrowserTab, age: Str, letters: Int, above: Int = 0) {
  (footway, rail) = (read(tab, "{age}-footway", "d"), read(tab, "{age}-rail", "d"))
  expect (footway[0], footway[6]) == (2_200.0, 9_800.0)
  expect tab.attribute(css(".{age}-footway > :last-child"), "stroke-width") == "104"
  expect tab.attribute(css(".{age}-rail > :last-child"), "stroke-width") == "58"
  expect tab.count(css(".{age}-letter")) == above + letters
  expect tab.count(css(".{age}-middle")) == min(above, 1)
  poses = List.filled_by(above + letters, i => read(tab, "{age}-letter", "transform", index: i))
  if above == 0 { return expect_row(poses, footway, rail, 1_000.0) }

  middle = read(tab, "{age}-middle", "d")
  expect (middle[0], middle[6]) == (2_200.0, 9_800.0)
  expect_row(poses[..above], middle, rail, 835.0)
  expect_row(poses[above..], footway, middle, 865.0)
}

fn expect_row(poses: [List<F64>], lower: [F64], upper: [F64], gap: F64) {
  var last_x = 2_200.0
  for pose in poses {
    [x, y, turn, shear, width, height] = pose else panic("not a pose")
    expect x > last_x and y.is_near(height_at(lower, x), 2.0)
    expect (y - height_at(upper, x)).is_near(gap, 2.0)
    expect turn == 0.0 and shear.abs() <= 31.0 and width == 1.0 and height == 1.0
    slope = height_at(lower, x + 0.5) - height_at(lower, x - 0.5)
    expect shear.is_near(slope.atan().to_degrees(), 0.2)
    last_x = x
  }
}
