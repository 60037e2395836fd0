// The five choices that make up a poster.
import json { Json }
import ./rules/bridges { Conditions }
import ./rules/draft { Draft, DraftText }
import ./rules/story { Ending }
import ./scene/light { Light }

// `Words` is what's held of each phrase: a Draft on the page, a DraftText in a link or in storage,
// and just the Phrase for a saved file.
pub data Design<Words> {
  old_words: Words,
  new_words: Words,
  conditions: Conditions,
  light: Light,
  ending: Ending,
}

Design<Words: Json> is Json {
  old_words as "old_field"
  new_words as "new_field"
}

// A new page shows this, and it stands in for whatever a link leaves out or gets wrong.
pub const example: Design<Text> = Design {
  old_words: "I must do it alone",
  new_words: "We hold each other",
  conditions: Conditions { wind: 35, slack: 60 },
  light: :dawn,
  ending: :hold,
}

fn Design.with_words<Words, Other>(
  self,
  take old_words: Other,
  take new_words: Other,
) -> Design<Other> {
  Design { old_words, new_words, conditions: @conditions, light: @light, ending: @ending }
}

pub fn Design.map_words<Words, Other>(self, convert: fn(Words) -> Other) -> Design<Other> {
  @with_words(convert(@old_words), convert(@new_words))
}

pub fn drafted(written: Design<DraftText>) -> Design<Draft> {
  written.with_words(
    written.old_words.draft(example.old_words),
    written.new_words.draft(example.new_words),
  )
}
