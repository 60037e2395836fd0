import test_tabs { BrowserTab, css, open_blank_tab, wait }
import ./reading { expect_bridge, read }
import ./rules/story { Ending }
import ./using { moment, new_field, old_field, open_page, play_from, repeat_switch, seek, timeline }

with test_tabs

test "the story plays by itself, and can be paused and started again" {
  tab = open_page()
  wait(3s)
  expect tab.is_visible("The old words carry one last load: a golden cord.")
  tab.click("Pause")
  paused_at = moment(tab)
  expect 2_500 <= paused_at <= 3_100
  wait(5s)
  expect moment(tab) == paused_at
  tab.click("Start again")
  expect moment(tab) == 0 and tab.is_visible("Pause")
}

test "moving the timeline pauses at that moment" {
  tab = open_page()
  seek(tab, 20_000)
  wait(2s)
  expect moment(tab) == 20_000 and tab.is_visible("Teams on both banks haul the cables tight.")
}

test "the narration changes with the work" {
  tab = open_page()
  for (time, narration) in [
    (12_500, "The cord is handed up on the far bank."),
    (14_000, "The cord draws the new cables over."),
    (22_000, "Weavers tie the new letters, working in from each end."),
    (33_000, "The weavers have met, and walk back along their work."),
    (37_400, "The weavers have met, and walk back along their work."),
    (37_500, "The new words are tied, so the old ones can be cut loose."),
    (39_700, "The new words are tied, so the old ones can be cut loose."),
    (39_800, "The old words fall. The new ones dip and shudder."),
  ] {
    seek(tab, time)
    expect tab.texts(css(".narration")) == [narration]
  }
}

test "editing the old phrase goes to the start only once the cutting has begun" {
  (paused_at, expected) = each((37_500, 37_500), (37_600, 0))
  tab = open_page()
  seek(tab, paused_at)
  tab.press_in(old_field, "!")
  wait(1s)
  expect moment(tab) == expected and tab.is_visible("Play")
}

test "the new words go on holding, unless the story is set to repeat" {
  tab = open_page()
  seek(tab, 49_000)
  tab.click("Play")
  wait(3s)
  expect tab.is_visible("The new words hold.")
  tab.click(repeat_switch)
  wait(5s)
  expect tab.is_visible("The story begins again.")
  wait(4s)
  expect tab.is_visible("The old words hang gray and frayed.")
}

fn timeline_end(tab: BrowserTab) -> Text? { tab.attribute(timeline, "max") }

// A page from a link that repeats.
fn repeating_at(paused_at: Int) -> BrowserTab {
  tab = open_page(address: "/?ending=repeat")
  seek(tab, paused_at)
  tab
}

fn expect_finished_poster(tab: BrowserTab, letters: Int = 15) {
  expect moment(tab) == 50_000 and tab.is_visible("The new words hold.")
  expect_bridge(tab, "new", letters)
  expect tab.count(css(".new-letter[opacity='1']")) == letters
    and tab.count(css(".old-letter")) == 0
}

test "with Repeat on, the timeline runs on through a return, and can be paused there" {
  tab = repeating_at(50_000)
  expect timeline_end(tab) == "54000"
  expect_finished_poster(tab)
  for time in [50_100, 52_000, 53_900, 54_000] {
    seek(tab, time)
    wait(1s)
    expect moment(tab) == time and tab.is_visible("The story begins again.")
  }

  tab.click(repeat_switch)
  expect timeline_end(tab) == "50000"
}

test "the page fades the gray words in, and then the golden ones out" {
  tab = repeating_at(50_700)
  expect tab.count(css(".old-letter[opacity='0.5']")) == 14
  expect tab.count(css(".new-letter[opacity='1']")) == 15
  seek(tab, 52_100)
  expect tab.count(css(".old-letter[opacity='1']")) == 14
  expect tab.count(css(".new-letter[opacity='0.5']")) == 15
}

test "six seconds after 49 s, a repeating poster is a second into its next round, in every round" {
  tab = repeating_at(49_000)
  tab.click("Play")
  wait(6s)
  for _ in 0..2 {
    expect moment(tab) == 1_000 and tab.count(css(".new-letter")) == 0
    expect_bridge(tab, "old", 14)
    wait(52s)
    expect moment(tab) == 53_000 and tab.is_visible("The story begins again.")
    wait(2s)
  }
}

test "with Repeat off, those six seconds end with the golden words swaying" {
  tab = open_page()
  seek(tab, 49_000)
  tab.click("Play")
  wait(6s)
  expect moment(tab) == 49_000 and tab.count(css(".old-letter")) == 0
  expect_bridge(tab, "new", 15)
  footway = read(tab, "new-footway", "d")
  wait(500ms)
  expect read(tab, "new-footway", "d") != footway
}

test "in the return, turning Repeat off or typing the new phrase goes back to the finished poster" {
  paused_at = each(50_100, 53_900, 54_000)
  tab = repeating_at(paused_at)
  tab.click(repeat_switch)
  expect_finished_poster(tab)

  tab.click(repeat_switch)
  seek(tab, paused_at)
  tab.type(new_field, "We hold each other!")
  expect_finished_poster(tab, letters: 16)
  expect tab.name_of(css(".poster")).ends_with("“WE HOLD EACH OTHER!”.")

  seek(tab, paused_at)
  tab.type(old_field, "I must do it alone!")
  expect moment(tab) == 0
  expect_bridge(tab, "old", 15)
}

test "in the return, the buttons that start the story over go to its start" {
  tab = repeating_at(each(50_100, 53_900))
  tab.click(each("Start again", "Weave it across", "Let this one go next"))
  expect moment(tab) == 0
}

test "turning Repeat off leaves the story where it is, and a playing return goes back to swaying" {
  tab = repeating_at(20_000)
  tab.click(repeat_switch)
  expect moment(tab) == 20_000

  tab.click(repeat_switch)
  seek(tab, 51_000)
  tab.click("Play")
  wait(1s)
  tab.click(repeat_switch)
  expect_finished_poster(tab)
  wait(1s)
  expect moment(tab) == 45_000
}

test "with Repeat on, typing the new phrase pauses the story, until Play or Enter" {
  tab = open_page(address: "/?ending=repeat")
  play_from(tab, 52_000)
  tab.press_in(new_field, "!")
  expect moment(tab) == 50_000 and tab.is_visible("Play")
  wait(10s)
  expect_finished_poster(tab, letters: 16)
  tab.click("Play")
  wait(1s)
  expect tab.is_visible("The story begins again.")

  play_from(tab, 5_000)
  tab.press_in(new_field, "~")
  wait(1s)
  expect moment(tab) == 44_000 and tab.is_visible("Play")
  expect tab.name_of(css(".poster")).ends_with("“WE HOLD EACH OTHER!”.")
  tab.press("backspace")
  tab.press("enter")
  expect moment(tab) == 0
  wait(1s)
  expect moment(tab) > 0
}

test "with Repeat off, or in the old phrase's field, typing leaves the story playing" {
  tab = open_page()
  play_from(tab, 5_000)
  tab.press_in(new_field, "!")
  expect moment(tab) == 44_000 and tab.is_visible("Pause")
  footway = read(tab, "new-footway", "d")
  wait(1s)
  expect moment(tab) == 45_000 and read(tab, "new-footway", "d") != footway

  tab.click(repeat_switch)
  tab.press_in(old_field, "!")
  expect moment(tab) == 0 and tab.is_visible("Pause")
  wait(1s)
  expect moment(tab) > 0
}

type Edit = letter | refused | deletion | long_paste | clearing

fn make_edit(tab: BrowserTab, change: Edit) {
  match change {
    :letter => tab.press_in(new_field, "s")
    :refused => tab.press_in(new_field, "~")
    :deletion => tab.press_in(new_field, "backspace")
    :long_paste => tab.paste(new_field, "x".repeat(201))
    :clearing => tab.type(new_field, "")
  }
}

test "after any edit in any part of a round, the new phrase stays whole while it's left alone" {
  set_time_limit(120s)
  (ending, was_playing) = (each(Ending.hold, Ending.repeat), each(true, false))
  typed_at = min(each(100, 43_900, 47_000, 50_000, 52_000, 54_000), ending.ends_at)
  tab = open_page(address: "/?ending={ending.name}")
  for change in Edit.all {
    seek(tab, 20_000)
    if was_playing { play_from(tab, typed_at) } else { seek(tab, typed_at) }
    make_edit(tab, change)
    expect moment(tab) == typed_at.clamp(44_000, 50_000)

    // In eight seconds, a repeating story could play from 44 s into the golden bridge's fade.
    for _ in 0..(if ending == :repeat { 8 } else { 1 }) {
      wait(1s)
      expect tab.count(css(".new-letter[opacity='1']")) == 16 and tab.count(css(".old-letter")) == 0
    }

    expect tab.is_visible("Pause") == (was_playing and ending == :hold)
  }
}

test "the story waits while the tab is hidden" {
  tab = open_page()
  wait(1s)
  tab.hide()
  wait(5m)
  tab.show()
  wait(500ms)
  expect moment(tab) < 2_000
}

test "someone who asks for less motion gets a still of both phrases" {
  tab = open_blank_tab()
  tab.set_reduced_motion(true)
  tab.visit("/")
  wait(1s)
  expect moment(tab) == 37_500 and tab.is_visible("Play")
  expect tab.count(css(".old-letter")) == 14 and tab.count(css(".new-letter")) == 15
}
