// What's in a phrase's field.
import ./phrase { Phrase, Problem }

// While the text has a problem, `phrase` is the last one that didn't, so there's always a bridge.
pub type Draft {
  pub readonly typed: Text,
  pub readonly phrase: Phrase,
  pub readonly problem: Problem?,
}

pub fn Draft.new(example: Str) -> Draft {
  Draft { typed: example, phrase: phrase.known(example), problem: none }
}

pub fn Draft.retyped(self, typed: Str) -> Draft {
  claim result.problem is none or identical(result.phrase, @phrase)
  claim result.typed == typed
  claim if Phrase(typed) returns accepted { result.problem is none and result.phrase == accepted }
  claim if result.problem is none { result.phrase == Phrase(typed) }

  woven = Phrase(typed) catch problem { return Draft { typed, phrase: @phrase, problem } }
  Draft { typed, phrase: woven, problem: none }
}

// What a link holds of a draft. `kept` is the phrase on the bridge, unless `typed` gives it.
pub data Linked { typed: Text, kept: Text = "" }

// A server refuses a long address. So a text of more bytes than this gives way to the phrase on the
// bridge, and so does a refused one if the two together are too long.
const longest_linked = 200
const longest_with_kept = 320

pub fn Draft.linked(self) -> Linked {
  if @typed.size > longest_linked { return Linked { typed: @phrase.text } }
  if @problem is none { return Linked { typed: @typed } }
  if @typed.size + @phrase.text.size > longest_with_kept { return Linked { typed: @phrase.text } }
  Linked { typed: @typed, kept: @phrase.text }
}

// The same with nothing left out, for where there's room.
pub fn Draft.in_full(self) -> Linked { Linked { typed: @typed, kept: @phrase.text } }

// The example stands in if the link has no phrase that can be woven.
pub fn Linked.draft(self, example: Str) -> Draft { Draft(example).retyped(@kept).retyped(@typed) }
