// The page as a whole, and its layout.
import test_tabs { BrowserTab, css, open_blank_tab, open_tab, wait }
import ./using { fields, open_page }

with test_tabs

test "the caption credits the communities who renew the real bridge" {
  credit = open_tab("/").texts(css(".poster text")).join(" ")
  expect credit.contains("Apurímac") and credit.contains("each year by the Quechua communities")
}

test "the page fits a phone, and Weave brings the poster back into sight" {
  tab = open_page()
  tab.resize(340, 500)
  expect not tab.overflows_horizontally(css("html"))
  tab.click("Weave it across")
  wait(1s)
  box = tab.bounding_box(css(".poster"))
  expect box.y >= -1.0 and box.y + box.height <= 500.0
}

test "random use breaks nothing" {
  set_time_limit(120s)
  open_page().run_random_steps(30)
}

test "the poster can be enlarged" {
  tab = open_page()
  expect tab.bounding_box(css(".poster")).width == 688.0
  tab.click("Zoom in")
  wait(1s)
  expect tab.bounding_box(css(".poster")).width == 1_376.0
}

test "no button covers the poster or another control, zoomed in or not" {
  (width, height) = each((1_280, 800), (390, 844))
  tab = open_page()
  tab.click("Pause")
  tab.resize(width, height)
  whole = tab.bounding_box(css(".poster")).width
  for (button, scale) in [
    ("Zoom in", 2.0),
    ("Zoom in", 4.0),
    ("Zoom out", 2.0),
    ("Show all", 1.0),
  ] {
    tab.click(button)
    wait(1s)
    expect tab.bounding_box(css(".poster")).width == whole * scale
    expect not tab.overflows_horizontally(css("html"))

    // The frame is all that shows of an enlarged poster.
    expect tab.bounding_box(css(".zoomable-frame")).width == whole
    boxes = tab.bounding_boxes(css(".zoomable-frame, button, .narration, .transport input"))
    for i, box in boxes { expect not boxes[..i].any(other => other.overlaps(box)) }
  }
}

// Presses near the button's right end, and again at that spot a second later.
fn press_twice(tab: BrowserTab, button: Str) {
  tab.hover(button)
  box = tab.bounding_box(button)
  tab.point_at(button, box.width - 6.0, box.height / 2.0)
  for _ in 0..2 {
    tab.pointer_down()
    tab.pointer_up()
    wait(1s)
  }
}

test "a second press where Let this one go next or Undo was does nothing more" {
  set_time_limit(120s)
  (width, height) = each((320, 640), (390, 844), (1_024, 768), (1_280, 800))
  tab = open_blank_tab()
  if each(true, false) { tab.add_touch_screen() }
  tab.resize(width, height)
  tab.visit("/")
  tab.click("Pause")
  press_twice(tab, "Let this one go next")
  expect fields(tab) == ("We hold each other", "") and tab.is_visible("Undo")

  // Weave would start the story.
  press_twice(tab, "Undo")
  expect fields(tab) == ("I must do it alone", "We hold each other") and tab.is_visible("Play")
}
