// What the form's controls do to the design and to the story's clock, and Undo.
import ./design { Design }
import ./player
import ./rules/bridges { Conditions, Percent }
import ./rules/draft { Draft }
import ./rules/story { Ending }
import ./scene/light { Light }
import ./studio { change_to }

// Both drafts as "Let this one go next" found them, until the old one is edited or they're woven.
var drafts_for_undo: (Draft, Draft)? = none

pub live can_undo = @drafts_for_undo is not none

pub fn type_old(text: Str) {
  change_to(Design { ..studio.current, old_words: studio.current.old_words.retyped(text) })
  @drafts_for_undo = none
  player.show_old_phrase()
}

pub fn type_new(text: Str) {
  change_to(Design { ..studio.current, new_words: studio.current.new_words.retyped(text) })
  player.show_new_phrase()
}

pub fn weave() {
  @drafts_for_undo = none
  player.restart()
}

pub fn let_this_one_go_next() {
  drafts = (studio.current.old_words, studio.current.new_words)
  type_old(drafts.1.typed)

  // `type_new` would move the story on to a phrase that has yet to be typed.
  change_to(Design { ..studio.current, new_words: studio.current.new_words.retyped("") })
  @drafts_for_undo = drafts
}

pub fn undo() {
  (old_words, new_words) = @drafts_for_undo.take() else return
  change_to(Design { ..studio.current, old_words, new_words })
}

pub fn set_wind(wind: Percent) {
  set_conditions(Conditions { ..studio.current.conditions, wind })
}

pub fn set_slack(slack: Percent) {
  set_conditions(Conditions { ..studio.current.conditions, slack })
}

fn set_conditions(conditions: Conditions) { change_to(Design { ..studio.current, conditions }) }

pub fn set_light(light: Light) { change_to(Design { ..studio.current, light }) }

pub fn set_ending(ending: Ending) {
  change_to(Design { ..studio.current, ending })
  player.keep_on_timeline()
}
