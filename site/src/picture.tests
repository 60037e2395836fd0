import test_tabs { css }
import ./measuring { Body, height_at }
import ./reading { expect_bridge, read }
import ./using { open_page, seek }

with test_tabs

test "the old phrase hangs between handrail and footway until it's cut" {
  tab = open_page()
  for time in [0, 4_000, 39_700] {
    seek(tab, time)
    expect_bridge(tab, "old", 14)
  }
}

test "the courier walks on the old footway, and everyone else stays on the banks" {
  tab = open_page()
  seek(tab, 4_000)
  expect tab.count(css(".person")) == 14
  legs = List.filled_by(tab.count(css(".leg")), index => read(tab, "leg", "d", index: index))
  footway = read(tab, "old-footway", "d")
  ankle_heights =
    legs.filter(leg => 2_200.0 < leg[4] < 9_800.0).map(leg => height_at(footway, leg[4]) - leg[5])
  expect ankle_heights.size == 2
  expect min(ankle_heights[0], ankle_heights[1]).is_near(40.0, 2.0)
}

test "the cord runs from the left bank to the courier, and then draws the cables over" {
  tab = open_page()
  seek(tab, 7_000)
  trailing = read(tab, "cord", "d")
  expect (trailing[0], trailing[6]) == (2_200.0, 5_955.0)
  expect tab.count(css(".new-rail")) == 0

  seek(tab, 15_500)
  (cord, rail) = (read(tab, "cord", "d"), read(tab, "new-rail", "d"))
  expect (rail[0], rail[6], cord[0], cord[6]) == (2_200.0, 6_000.0, 6_000.0, 9_800.0)
}

test "the new letters are tied from both ends until they meet" {
  tab = open_page()
  seek(tab, 22_000)
  expect_bridge(tab, "new", 0)

  // Each weaver has come 1,900 units. The O of HOLD starts at 1,805, and that of OTHER at 1,945.
  seek(tab, 27_500)
  expect_bridge(tab, "new", 8)
  expect read(tab, "new-letter", "transform", index: 3)[0] < 4_300.0
  expect read(tab, "new-letter", "transform", index: 4)[0] > 7_700.0

  seek(tab, 33_000)
  tiles = tab.count(css(".new-letter path"))
  for time in [33_000, 40_500, 50_000] {
    seek(tab, time)
    expect_bridge(tab, "new", 15)
    expect tab.count(css(".new-letter path")) == tiles
  }
}

test "strands part and tiles drop as the courier passes" {
  tab = open_page()
  seek(tab, 0)
  expect read(tab, "strand", "d")[6..] == read(tab, "strand", "d", index: 1)[6..]
  expect read(tab, "loose-tile", "transform")[1] < 6_950.0
  seek(tab, 3_700)
  expect read(tab, "strand", "d", index: 1)[6] - read(tab, "strand", "d")[6] > 300.0
  expect read(tab, "loose-tile", "transform")[1] > 7_900.0
}

test "the old words fall to the river, and are gone by the end" {
  tab = open_page()
  seek(tab, 42_400)
  for index in 0..14 {
    expect 9_400.0 < read(tab, "old-letter", "transform", index: index)[1] < 10_000.0
  }

  seek(tab, 44_000)
  expect tab.count(css(".old-letter, .old-rail, .old-footway, .strand, .loose-tile, .splash")) == 0
  expect tab.count(css(".person")) == 14
}

test "both teams lean away from the gorge as the cables rise" {
  tab = open_page()
  seek(tab, 17_000)
  before = height_at(read(tab, "new-rail", "d"), 6_000.0)
  seek(tab, 17_600)
  expect height_at(read(tab, "new-rail", "d"), 6_000.0) < before - 100.0

  // A team is a weaver and the three who come next.
  for member in 0..4 {
    expect read(tab, "person", "transform", index: Body.left_weaver.index + member)[2] < -20.0
    expect read(tab, "person", "transform", index: Body.right_weaver.index + member)[2] > 20.0
  }
}
