// Weather and phrases for tests.
import unicode
import ./rules/bands { Pairing, Rows }
import ./rules/bridges { Conditions }
import ./rules/phrase { Phrase, known }
import ./scene/poster { Lettering }

// The bridges sway and sag the most in a gale, and the least in a calm.
pub const gale = Conditions { wind: 100, slack: 100 }
pub const calm = Conditions { wind: 0, slack: 0 }

// The same three old letters and eight new ones, in any of the four pairings.
pub fn lettered(pairing: Pairing) -> Lettering {
  Lettering(
    known(if pairing.landing == :one { "Old" } else { "O|ld" }),
    known(if pairing.terrace == :one { "New words" } else { "New|words" }),
  )
}

pub fn both_lettered(rows: Rows) -> Lettering { lettered(Pairing { terrace: rows, landing: rows }) }

// Every character that has tiles, and a letter with each accent.
pub const alphabet: List<Text> = unicode.graphemes(
  `ABCDEFGHIJKLMNOPQRSTUVWXYZ0123456789.,'"!¡?¿:;-+/()&%♥ÀÉÔÑŪŻÜÅŠÇĘÍŁØĞĂȘȚŐŰĄŞ`
)
  .list()
  .map(character => Text(character))

pub const full_rows = "{"w".repeat(24)} {"m".repeat(24)}"

// Each of A to Z, with each combining mark that it can be woven with.
pub fn marked_letters() -> List<(Text, Text)> {
  var found = List<(Text, Text)>()
  for letter in "ABCDEFGHIJKLMNOPQRSTUVWXYZ".chars {
    for code in 0x300..0x370 {
      mark = Char.of(code) else continue

      // One of these codes is invisible, and a few are other spellings of an accent.
      if unicode.is_default_ignorable(mark) or unicode.nfd("{mark}") != "{mark}" { continue }
      marked = Phrase("{letter}{mark}") catch _ { continue }
      found.push(("{letter}", marked.text))
    }
  }

  found
}

// Random text is nearly always refused, so each number picks from the alphabet, or a space.
pub type RowKeys = List<u8> where 1 <= it.size <= 24
pub data Keystrokes { first_row: RowKeys, second_row: RowKeys? }

fn typed(keys: RowKeys) -> Text {
  var text = ""
  for key in keys {
    text.add(
      if key > 220 and not text.is_empty() { " " } else { alphabet[Int(key) % alphabet.size] }
    )
  }

  text
}

pub fn phrase_of(keystrokes: Keystrokes) -> Phrase {
  second_row = keystrokes.second_row else return known(typed(keystrokes.first_row))
  known("{typed(keystrokes.first_row)}|{typed(second_row)}")
}

pub fn letter_count(words: Phrase) -> Int {
  unicode.grapheme_count(words.wording().replace(" ", ""))
}
