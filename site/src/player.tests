import test_tabs { css, open_blank_tab, wait }
import ./reading { moment, open_page, seek }

with test_tabs

test "the story plays by itself, and can be paused and started again" {
  tab = open_page()
  wait(3s)
  expect tab.is_visible("The old words carry one last load: a golden cord.")
  tab.click("Pause")
  paused_at = moment(tab)
  expect 2_500 <= paused_at <= 3_100
  wait(5s)
  expect moment(tab) == paused_at
  tab.click("Start again")
  expect moment(tab) == 0 and tab.is_visible("Pause")
}

test "moving the timeline pauses at that moment" {
  tab = open_page()
  seek(tab, 20_000)
  wait(2s)
  expect moment(tab) == 20_000 and tab.is_visible("Teams on both banks haul the cables tight.")
}

test "the new words go on holding, unless the story is set to repeat" {
  tab = open_page()
  seek(tab, 49_000)
  tab.click("Play")
  wait(3s)
  expect tab.is_visible("The new words hold.")
  tab.click("Repeat the story when it ends")
  wait(5s)
  expect tab.is_visible("The old words hang gray and frayed.")
}

test "the story waits while the tab is hidden" {
  tab = open_page()
  wait(1s)
  tab.hide()
  wait(5m)
  tab.show()
  wait(500ms)
  expect moment(tab) < 2_000
}

test "someone who asks for less motion gets a still of both phrases" {
  tab = open_blank_tab()
  tab.set_reduced_motion(true)
  tab.visit("/")
  wait(1s)
  expect moment(tab) == 37_500 and tab.is_visible("Play")
  expect tab.count(css(".old-letter")) == 14 and tab.count(css(".new-letter")) == 15
}
