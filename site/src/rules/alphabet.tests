// Nothing visible that's typed is silently dropped: it's woven or refused. The claims about a
// phrase share its tidying, so this model is written from README.md's alphabet alone.
import unicode
import ./phrase { Phrase, Problem, known }

const letters = "ABCDEFGHIJKLMNOPQRSTUVWXYZ"
const others = `ŁØ0123456789.,'"!¡?¿:;-+/()&%♥ `
const accents = unicode.nfd("ÀÉÔÑŪĂŻÜÅŐŠÇĘȘ")
const too_narrow = "ĨĬ"

table stand_in(character: Str) -> Str? {
  "‘" or "’" or "ʼ" or "´" or "`" => "'"
  "“" or "”" or "„" or "«" or "»" => "\""
  "–" or "—"                      => "-"
  "…"                             => "..."
  "Æ"                             => "AE"
  "Œ"                             => "OE"
  "❤"                             => "♥"
  else                            => none
}

fn has_tiles(character: Str) -> Bool {
  match unicode.nfd(character).chars.list() {
    [plain] => letters.contains("{plain}") or others.contains("{plain}")
    [letter, accent] => letters.contains("{letter}")
      and accents.contains("{accent}")
      and not too_narrow.contains(unicode.nfc(character))
    else => false
  }
}

type Outcome = woven(text: Text, count: Int) | refused(Problem)

fn modeled(typed: Str) -> Outcome {
  var seen = ""
  for code in typed.chars {
    if code.is_space() {
      seen.add(" ")
    } else if unicode.category(code) != :control and not unicode.is_default_ignorable(code) {
      seen.add(unicode.upper("{code}"))
    }
  }

  var text = ""
  for character in unicode.graphemes(seen.words().list().join(" ")) {
    if stand_in(character) is none and not has_tiles(character) {
      return :refused(:no_tiles(character))
    }

    text.add(stand_in(character) else character)
  }

  match unicode.grapheme_count(text) {
    0 => :refused(:blank)
    count if count > 24 => :refused(:too_long(count))
    count => :woven(text, count)
  }
}

fn outcome(typed: Str) -> Outcome {
  words = Phrase(typed) catch problem { return :refused(problem) }
  :woven(words.text, words.letters.size)
}

test outcome {
  "q\u{2bc}eswa" => :woven("Q'ESWA", 6)
  "a~b"          => :refused(:no_tiles("~"))
  "miłość"       => :woven("MIŁOŚĆ", 6)
  "søren"        => :woven("SØREN", 5)
  "dağ"          => :woven("DAĞ", 3)
  "și țară"      => :woven("ȘI ȚARĂ", 7)
  "erő, hű"      => :woven("ERŐ, HŰ", 7)
  "«cœur»"       => :woven("\"COEUR\"", 7)
  "don´t"        => :woven("DON'T", 5)
  "Việt"         => :refused(:no_tiles("Ệ"))
}

expect outcome("æ".repeat(12)) == :woven("AE".repeat(12), 24)
expect outcome("æ".repeat(13)) == :refused(:too_long(26))

test "every character in Unicode is woven, refused or ignored, as the alphabet says" {
  plane = each(0..=16)
  for code in plane * 0x10000..(plane + 1) * 0x10000 {
    character = Char.of(code) else continue
    expect outcome("a{character}b") == modeled("a{character}b")
  }
}

const keys: List<Str> = [
  "a",
  "Z",
  "7",
  ".",
  "'",
  "\"",
  "-",
  "ñ",
  "n\u{303}",
  "ą",
  "ß",
  "ł",
  "ș",
  "æ",
  "Œ",
  "«",
  "`",
  "ʼ",
  "’",
  "“",
  "—",
  "…",
  "❤️",
  " ",
  " ",
  "\u{a0}",
  "\n",
  "\u{200b}",
  "\u{ad}",
  "~",
  "ĩ",
]

test "no character is lost to its neighbors, or at either end" (presses: List<u8>) {
  typed = presses.map(press => keys[Int(press) % keys.size]).join("")
  expect outcome(typed) == modeled(typed)
}

test "no character is lost from any short run" {
  for first in keys {
    for second in keys {
      for typed in ["{first}{second}", "a{first}{second}b"] {
        expect outcome(typed) == modeled(typed)
      }
    }
  }
}

fn tile_count(words: Phrase) -> Int { words.letters.sum(letter => letter.glyph.cells.size) }

test "an accent on any character adds tiles, or else is refused" {
  for base in unicode.graphemes("{letters}{others}ÉĘÆŒ’…") {
    plain = tile_count(known("a{base}"))
    for code in 0x300..0x370 {
      accent = Char.of(code) else continue
      marked = Phrase("a{base}{accent}") catch _ { continue }
      expect unicode.is_default_ignorable(accent) or tile_count(marked) > plain
    }
  }
}

test "an accent on Ł, Ø, Æ or Œ is refused by name" {
  accented = "{each("Ł", "Ø", "Æ", "Œ")}{each("\u{301}", "\u{328}")}"
  expect outcome(unicode.lower(accented)) == :refused(:no_tiles(accented))
}
