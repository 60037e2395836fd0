import test_tabs { css, open_tab }
import ./reading { expect_bridge, height_at, read, seek }

with test_tabs

test "the old phrase hangs between handrail and footway until it's cut" {
  tab = open_tab("/")
  for time in [0, 4_000, 35_400] {
    seek(tab, time)
    expect_bridge(tab, "old", 14)
  }
}

test "the courier walks on the old footway, and everyone else stays on the banks" {
  tab = open_tab("/")
  seek(tab, 4_000)
  expect tab.count(css(".person")) == 14
  legs = List.filled_by(tab.count(css(".leg")), index => read(tab, "leg", "d", index: index))
  footway = read(tab, "old-footway", "d")
  ankle_heights =
    legs.filter(leg => 2_200.0 < leg[4] < 9_800.0).map(leg => height_at(footway, leg[4]) - leg[5])
  expect ankle_heights.size == 2
  expect min(ankle_heights[0], ankle_heights[1]).is_near(40.0, 2.0)
}
