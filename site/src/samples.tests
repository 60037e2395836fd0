// Phrases for tests. Random text is nearly always refused, so these are built from the alphabet.
import unicode
import ./rules/phrase { Phrase, known }

// Every character that has tiles, and a letter with each accent.
pub const alphabet: List<Text> = unicode.graphemes(
  `ABCDEFGHIJKLMNOPQRSTUVWXYZ0123456789.,'"!¡?¿:;-+/()&%♥ÀÉÔÑŪŻÜÅŠÇĘÍŁØĞĂȘȚŐŰĄŞ`
)
  .list()
  .map(character => Text(character))

pub const full_rows = "{"w".repeat(24)} {"m".repeat(24)}"

// Each of A to Z, with each combining mark that it can be woven with.
pub fn marked_letters() -> List<(Text, Text)> {
  var found = List<(Text, Text)>()
  for letter in "ABCDEFGHIJKLMNOPQRSTUVWXYZ".chars {
    for code in 0x300..0x370 {
      mark = Char.of(code) else continue

      // One of these codes is invisible, and a few are other spellings of an accent.
      if unicode.is_default_ignorable(mark) or unicode.nfd("{mark}") != "{mark}" { continue }
      marked = Phrase("{letter}{mark}") catch _ { continue }
      found.push(("{letter}", marked.text))
    }
  }

  found
}

// Each number picks a character, or a space.
pub type RowKeys = List<u8> where 1 <= it.size <= 24
pub data Keystrokes { first_row: RowKeys, second_row: RowKeys? }

fn typed(keys: RowKeys) -> Text {
  var text = ""
  for key in keys {
    text.add(
      if key > 220 and not text.is_empty() { " " } else { alphabet[Int(key) % alphabet.size] }
    )
  }

  text
}

pub fn phrase_of(keystrokes: Keystrokes) -> Phrase {
  second_row = keystrokes.second_row else return known(typed(keystrokes.first_row))
  known("{typed(keystrokes.first_row)}|{typed(second_row)}")
}

pub fn letter_count(words: Phrase) -> Int {
  unicode.grapheme_count(words.wording().replace(" ", ""))
}
