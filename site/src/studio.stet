// The design that's being worked on. editing.stet has what the controls do to it.
import ./address
import ./design { Design }
import ./reloading
import ./rules/draft { Draft }
import ./scene/poster { Lettering }

pub var current = design.drafted(reloading.restored?.design else address.read())

// This is the only way to change the design, so the address follows each change. Storage watches
// `current`, but the address can't: it's also written out after a choice that changes nothing.
pub fn change_to(take changed: Design<Draft>) {
  @current = changed
  address.update()
}

pub live lettering = Lettering(@current.old_words.phrase, @current.new_words.phrase)
pub live is_ready = @current.old_words.problem is none and @current.new_words.problem is none
