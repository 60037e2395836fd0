// Helpers that open the page, work its controls and read them back.
import test_tabs { BrowserTab, css, open_tab }

pub const old_field = "A phrase to let go of"
pub const new_field = "A phrase to take its place"
pub const repeat_switch = "Repeat the story when it ends"
pub const timeline = "Moment in the story"

// A low frame rate makes a long wait quick.
pub fn open_page(address: Str = "/") -> BrowserTab {
  tab = open_tab(address)
  tab.set_frame_rate(4)
  tab
}

pub fn moment(tab: BrowserTab) -> Int { tab.value(timeline).to_int() else panic("not a time") }

pub fn seek(tab: BrowserTab, time: Int) { tab.type(timeline, "{time}") }

pub fn play_from(tab: BrowserTab, time: Int) {
  seek(tab, time)
  tab.click("Play")
}

// Typed key by key, the start of a phrase would be woven before the rest was refused.
pub fn paste_over(tab: BrowserTab, field: Str, text: Str) {
  tab.type(field, "")
  tab.paste(field, text)
}

pub fn fields(tab: BrowserTab) -> (Text, Text) { (tab.value(old_field), tab.value(new_field)) }

pub fn messages(tab: BrowserTab) -> List<Text> {
  tab.texts(css(".phrase small")).filter(message => not message.is_empty())
}
