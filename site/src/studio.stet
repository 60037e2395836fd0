// The choices that make up the poster.
import ./player
import ./rules/bridges { Conditions, Percent }
import ./rules/draft { Draft }
import ./scene/light { Light }
import ./scene/poster { Lettering }

pub var old_draft = Draft("I must do it alone")
pub var new_draft = Draft("We hold each other")
pub var conditions = Conditions { wind: 35, slack: 60 }
pub var daylight = Light.dawn

pub live lettering = Lettering(@old_draft.phrase, @new_draft.phrase)
pub live is_ready = @old_draft.problem is none and @new_draft.problem is none

pub fn type_old(text: Str) {
  @old_draft = @old_draft.retyped(text)
  player.show_old_phrase()
}

pub fn type_new(text: Str) {
  @new_draft = @new_draft.retyped(text)
  player.show_new_phrase()
}

// This year's bridge is the one that next year's is carried over.
pub fn start_next_year() {
  type_old(copy @new_draft.typed)
  @new_draft = @new_draft.retyped("")
}

pub fn set_wind(wind: Percent) { @conditions.wind = wind }
pub fn set_slack(slack: Percent) { @conditions.slack = slack }
pub fn set_daylight(choice: Light) { @daylight = choice }
