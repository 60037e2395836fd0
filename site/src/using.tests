// Helpers that open the page, work its controls and read them back.
import test_tabs { BrowserTab, css, open_tab }

pub const old_field = "A phrase to let go of"
pub const new_field = "A phrase to take its place"
pub const repeat_switch = "Repeat the story when it ends"
pub const timeline = "Moment in the story"

// A low frame rate makes a long wait quick.
pub fn open_page(address: Str = "/") -> BrowserTab {
  tab = open_tab(address)
  tab.set_frame_rate(4)
  tab
}

pub fn moment(tab: BrowserTab) -> Int { tab.value(timeline).to_int() else panic("not a time") }

pub fn seek(tab: BrowserTab, time: Int) { tab.type(timeline, "{time}") }

pub fn play_from(tab: BrowserTab, time: Int) {
  seek(tab, time)
  tab.click("Play")
}

// Typed key by key, the start of a phrase would be woven before the rest was refused.
pub fn paste_over(tab: BrowserTab, field: Str, text: Str) {
  tab.type(field, "")
  tab.paste(field, text)
}

pub fn fields(tab: BrowserTab) -> (Text, Text) { (tab.value(old_field), tab.value(new_field)) }

pub fn messages(tab: BrowserTab) -> List<Text> {
  tab.texts(css(".phrase small")).filter(message => not message.is_empty())
}

// All that the page shows, at one moment of the story.
pub fn shown(tab: BrowserTab) -> Text {
  seek(tab, 33_000)
  tab.screen()
}

// A control, and what to type in it if it isn't one to click.
pub const choices: List<(Str, Str?)> = [
  (repeat_switch, none),
  (old_field, "¿50% & a+b?"),
  (new_field, "Señor, and far too much besides"),
  (old_field, "fe|ar"),
  (old_field, "fear #1"),
  ("Wind", "0"),
  ("Slack", "100"),
  ("Noon", none),
  ("Dusk", none),
  (new_field, "it’s ♥"),
  ("Let this one go next", none),
  ("Dawn", none),
  (repeat_switch, none),
]

pub fn choose(tab: BrowserTab, choice: (Str, Str?)) {
  (control, entry) = choice
  if entry is some(text) { tab.type(control, text) } else { tab.click(control) }
}

// Fields that are good, untidy, refused, blank, too long for the address, and in two rows.
pub const entries: List<(Text, Text)> = [
  ("Fear", "Love"),
  ("  mAñana… ", "it’s  ♥ "),
  ("fear #1", "Love"),
  ("", "Love"),
  ("Dear diary. ".repeat(20), "Love"),
  ("a|b|c", "I am allowed to take up space"),
]

pub fn filled_page(entry: (Text, Text)) -> BrowserTab {
  tab = open_page(address: "/?old=&old_kept=before&new=")
  tab.paste(old_field, entry.0)
  tab.paste(new_field, entry.1)
  tab
}
