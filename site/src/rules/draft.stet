// What's in a phrase's field.
import json { Json }
import ./phrase { Phrase, Problem }

// While the text has a problem, `phrase` is the last one that didn't, so there's always a bridge.
pub type Draft {
  pub readonly typed: Text,
  pub readonly phrase: Phrase,
  pub readonly problem: Problem?,
}

pub fn Draft.new(example: Str) -> Draft {
  Draft { typed: example, phrase: phrase.known(example), problem: none }
}

pub fn Draft.retyped(self, typed: Str) -> Draft {
  claim result.problem is none or identical(result.phrase, @phrase)
  claim result.typed == typed
  claim if Phrase(typed) returns accepted { result.problem is none and result.phrase == accepted }
  claim if result.problem is none { result.phrase == Phrase(typed) }

  woven = Phrase(typed) catch problem { return Draft { typed, phrase: @phrase, problem } }
  Draft { typed, phrase: woven, problem: none }
}

// A draft as plain text, for a link or for storage. `on_bridge` is the text of its phrase, and may
// be empty if `typed` gives that.
pub data DraftText { typed: Text, on_bridge: Text = "" }
DraftText is Json { on_bridge as "kept" }

pub fn Draft.in_full(self) -> DraftText { DraftText { typed: @typed, on_bridge: @phrase.text } }

// A server refuses a long address. So a text of more bytes than this gives way to the phrase on the
// bridge, and so does a refused one if the two together are too long.
const longest_linked = 200
const longest_with_bridge = 320

pub fn Draft.for_link(self) -> DraftText {
  just_the_bridge = DraftText { typed: @phrase.text }
  if @typed.size > longest_linked { return just_the_bridge }
  if @problem is none { return DraftText { typed: @typed } }
  if @typed.size + @phrase.text.size > longest_with_bridge { just_the_bridge } else { @in_full() }
}

// The example stands in if neither text can be woven.
pub fn DraftText.draft(self, example: Str) -> Draft {
  Draft(example).retyped(@on_bridge).retyped(@typed)
}
