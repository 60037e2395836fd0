// The choices that make up the poster.
import browser
import worker
import widgets/toasts
import ./player
import ./rules/bridges { Conditions, Percent }
import ./rules/draft { Draft }
import ./saving/svg_file { Design }
import ./scene/light { Light }
import ./scene/poster { Lettering }

pub var old_draft = Draft("I must do it alone")
pub var new_draft = Draft("We hold each other")
pub var conditions = Conditions { wind: 35, slack: 60 }
pub var daylight = Light.dawn

pub live lettering = Lettering(@old_draft.phrase, @new_draft.phrase)
pub live is_ready = @old_draft.problem is none and @new_draft.problem is none

pub fn type_old(text: Str) {
  @old_draft = @old_draft.retyped(text)
  player.show_old_phrase()
}

pub fn type_new(text: Str) {
  @new_draft = @new_draft.retyped(text)
  player.show_new_phrase()
}

// This year's bridge is the one that next year's is carried over.
pub fn start_next_year() {
  type_old(copy @new_draft.typed)
  @new_draft = @new_draft.retyped("")
}

pub fn set_wind(wind: Percent) { @conditions.wind = wind }
pub fn set_slack(slack: Percent) { @conditions.slack = slack }
pub fn set_daylight(choice: Light) { @daylight = choice }

// Recording the story takes a moment, so a worker does it while the page plays on.
pub action save() {
  skip if running

  design = Design {
    old_phrase: @old_draft.phrase,
    new_phrase: @new_draft.phrase,
    conditions: @conditions,
    light: @daylight,
    ending: player.ending,
  }

  svg = await worker.run(() => design.svg()) else {
    toasts.show("The poster couldn’t be made. Check your connection, and try again.", kind: :error)
    return
  }

  Files.download(File([svg], design.file_name(), type: "image/svg+xml"))
  toasts.show("Saved {design.file_name()}. Open it in a browser to see it play.", kind: :success)
}
