// The design that's being worked on.
import browser
import worker
import widgets/toasts
import ./address
import ./design { Design }
import ./player
import ./reloading
import ./rules/bridges { Conditions, Percent }
import ./rules/draft { Draft }
import ./rules/story { Ending }
import ./saving/svg_file
import ./scene/light { Light }
import ./scene/poster { Lettering }

pub var current = design.drafted(reloading.restored?.design else address.read())

// Each has a name of its own, so that what's drawn from one isn't made again when another changes.
pub live old_draft = @current.old_words
pub live new_draft = @current.new_words
pub live conditions = @current.conditions
pub live daylight = @current.light
pub live ending = @current.ending

// Both drafts as `start_next_year` found them, until the old one is edited or the two are woven.
var last_year: (Draft, Draft)? = none

pub live lettering = Lettering(@old_draft.phrase, @new_draft.phrase)
pub live is_ready = @old_draft.problem is none and @new_draft.problem is none
pub live can_undo = @last_year is not none

// Every change comes through here, so the address follows each one.
pub fn change_to(take changed: Design<Draft>) {
  @current = changed
  address.update()
}

pub fn type_old(text: Str) {
  change_to(Design { ..@current, old_words: @old_draft.retyped(text) })
  @last_year = none
  player.show_old_phrase()
}

pub fn type_new(text: Str) {
  change_to(Design { ..@current, new_words: @new_draft.retyped(text) })
  player.show_new_phrase()
}

pub fn weave() {
  @last_year = none
  player.restart()
}

// This year's bridge is the one that next year's is carried over.
pub fn start_next_year() {
  drafts = (@old_draft, @new_draft)
  type_old(copy @new_draft.typed)
  change_to(Design { ..@current, new_words: @new_draft.retyped("") })
  @last_year = drafts
}

pub fn undo_next_year() {
  (old_words, new_words) = @last_year.take() else return
  change_to(Design { ..@current, old_words, new_words })
}

pub fn set_wind(wind: Percent) { set_conditions(Conditions { ..@conditions, wind }) }
pub fn set_slack(slack: Percent) { set_conditions(Conditions { ..@conditions, slack }) }
fn set_conditions(conditions: Conditions) { change_to(Design { ..@current, conditions }) }

pub fn set_daylight(light: Light) { change_to(Design { ..@current, light }) }

pub fn set_ending(ending: Ending) {
  change_to(Design { ..@current, ending })
  player.keep_on_timeline()
}

// Recording the story takes a moment, so a worker does it while the page plays on.
pub action save() {
  skip if running

  chosen = @current.map_words(it => it.phrase)
  svg = await worker.run(() => svg_file.text(chosen)) else {
    toasts.show("The poster couldn’t be made. Check your connection, and try again.", kind: :error)
    return
  }

  name = svg_file.name(chosen)
  Files.download(File([svg], name, type: "image/svg+xml"))
  toasts.show("Saved {name}. Open it in a browser to see it play.", kind: :success)
}
