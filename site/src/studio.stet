// The design that's being worked on. editing.stet has what the controls do to it.
import ./address
import ./design { Design }
import ./reloading
import ./rules/draft { Draft }
import ./scene/poster { Lettering }

pub var current = design.drafted(reloading.restored?.design else address.read())

// This is the only way to change the design, so the address follows each change. Storage watches
// `current`, but the address can't: it's also written out after a choice that changes nothing.
pub fn change_to(take changed: Design<Draft>) {
  @current = changed
  address.update()
}

// Each part is a live value, so that what's drawn from it isn't made again when another changes.
pub live old_draft = @current.old_words
pub live new_draft = @current.new_words
pub live conditions = @current.conditions
pub live daylight = @current.light
pub live ending = @current.ending

pub live lettering = Lettering(@old_draft.phrase, @new_draft.phrase)
pub live is_ready = @old_draft.problem is none and @new_draft.problem is none
