// Nothing visible that's typed is silently dropped: it's woven or refused. The claims about a
// phrase share its tidying, so this model is written from README.md alone.
import unicode
import ./breaking { Half }
import ./phrase { Phrase, Problem, known }

const letters = "ABCDEFGHIJKLMNOPQRSTUVWXYZ"
const others = `ŁØ0123456789.,'"!¡?¿:;-+/()&%♥ `
const accents = unicode.nfd("ÀÉÔÑŪĂŻÜÅŐŠÇĘȘ")
const too_narrow = "ĨĬ"

table stand_in(character: Str) -> Str? {
  "‘" or "’" or "ʼ" or "´" or "`" => "'"
  "“" or "”" or "„" or "«" or "»" => "\""
  "–" or "—"                      => "-"
  "…"                             => "..."
  "Æ"                             => "AE"
  "Œ"                             => "OE"
  "❤"                             => "♥"
  else                            => none
}

fn has_tiles(character: Str) -> Bool {
  match unicode.nfd(character).chars.list() {
    [plain] => letters.contains("{plain}") or others.contains("{plain}")
    [letter, accent] => letters.contains("{letter}")
      and accents.contains("{accent}")
      and not too_narrow.contains(unicode.nfc(character))
    else => false
  }
}

type Outcome = woven(text: Text, count: Int) | two_rows(top: Text, bottom: Text) | refused(Problem)

fn modeled(typed: Str) -> Outcome {
  var seen = ""
  for code in typed.chars {
    if code.is_space() {
      seen.add(" ")
    } else if unicode.category(code) != :control and not unicode.is_default_ignorable(code) {
      seen.add(unicode.upper("{code}"))
    }
  }

  var text = ""
  for character in unicode.graphemes(seen.words().list().join(" ")) {
    if character != "|" and stand_in(character) is none and not has_tiles(character) {
      return :refused(:no_tiles(character))
    }

    text.add(stand_in(character) else character)
  }

  if text.contains("|") { return broken_at_bar(text) }
  match unicode.grapheme_count(text) {
    0 => :refused(:blank)
    count if count > 24 => broken_between_words(text)
    count => :woven(text, count)
  }
}

fn broken_at_bar(text: Str) -> Outcome {
  [top, bottom] = text.split('|').list().map(row => row.trim()) else return :refused(:extra_bar)
  if top == "" or bottom == "" { return :refused(:empty_row) }
  for (half, row) in [(Half.top, top), (Half.bottom, bottom)] {
    count = unicode.grapheme_count(row)
    if count > 24 { return :refused(:long_row(half, count)) }
  }

  :two_rows(top, bottom)
}

fn broken_between_words(text: Str) -> Outcome {
  words = text.words().list()
  var choices = List<(Int, Int, Text, Text)>()
  for i in 1..words.size {
    (top, bottom) = (words[..i].join(" "), words[i..].join(" "))
    (above, below) = (unicode.grapheme_count(top), unicode.grapheme_count(bottom))
    if above <= 24 and below <= 24 { choices.push(((above - below).abs(), below, top, bottom)) }
  }

  best = choices.min() else return :refused(:too_long(unicode.grapheme_count(text)))
  :two_rows(best.2, best.3)
}

fn outcome(typed: Str) -> Outcome {
  words = Phrase(typed) catch problem { return :refused(problem) }
  for row in words.rows { expect row.letters.size == unicode.grapheme_count(row.text) }
  if words.rows is [top, bottom] { return :two_rows(top.text, bottom.text) }
  :woven(words.rows[0].text, words.rows[0].letters.size)
}

test outcome {
  "q\u{2bc}eswa"            => :woven("Q'ESWA", 6)
  "a~b"                     => :refused(:no_tiles("~"))
  "miłość"                  => :woven("MIŁOŚĆ", 6)
  "søren"                   => :woven("SØREN", 5)
  "dağ"                     => :woven("DAĞ", 3)
  "și țară"                 => :woven("ȘI ȚARĂ", 7)
  "erő, hű"                 => :woven("ERŐ, HŰ", 7)
  "«cœur»"                  => :woven("\"COEUR\"", 7)
  "don´t"                   => :woven("DON'T", 5)
  "let|go"                  => :two_rows("LET", "GO")
  "let \u{a0}|\u{200b}  go" => :two_rows("LET", "GO")
  "a|b|c~"                  => :refused(:no_tiles("~"))
  "a|\u{301}b"              => :refused(:no_tiles("|\u{301}"))
  "Việt"                    => :refused(:no_tiles("Ệ"))
}

expect outcome("æ".repeat(12)) == :woven("AE".repeat(12), 24)
expect outcome("æ".repeat(13)) == :refused(:too_long(26))
expect outcome("{"æ".repeat(12)}|{"œ".repeat(12)}") == :two_rows("AE".repeat(12), "OE".repeat(12))
expect outcome("{"w".repeat(24)} {"m".repeat(24)}") == :two_rows("W".repeat(24), "M".repeat(24))

test "every character in Unicode is woven, refused or ignored, as the alphabet says" {
  plane = each(0..=16)
  for code in plane * 0x10000..(plane + 1) * 0x10000 {
    character = Char.of(code) else continue
    expect outcome("a{character}b") == modeled("a{character}b")
  }
}

const keys: List<Str> = [
  "a",
  "Z",
  "7",
  ".",
  "'",
  "\"",
  "-",
  "ñ",
  "n\u{303}",
  "ą",
  "ß",
  "ł",
  "ș",
  "æ",
  "Œ",
  "«",
  "`",
  "ʼ",
  "’",
  "“",
  "—",
  "…",
  "❤️",
  " ",
  " ",
  "\u{a0}",
  "\n",
  "\u{200b}",
  "\u{ad}",
  "~",
  "|",
  "ĩ",
]

test "no character is lost to its neighbors, or at either end" (presses: List<u8>) {
  typed = presses.map(press => keys[Int(press) % keys.size]).join("")
  expect outcome(typed) == modeled(typed)
}

test "no character is lost from any short run" {
  for first in keys {
    for second in keys {
      for typed in ["{first}{second}", "a{first}{second}b"] {
        expect outcome(typed) == modeled(typed)
      }
    }
  }
}

// Random keys seldom make a phrase that's long enough to break, and still fits.
test "words of any lengths break where they should" (sizes: List<u8>, bar_after: u8) {
  var typed = ""
  for i, size in sizes[..min(sizes.size, 9)] {
    typed.add(["a", "ñ", "æ", "b-"][i % 4].repeat(Int(size) % 7 + 1))
    typed.add(if i == bar_after % 24 { ["|", " |", "| ", " | "][Int(size) % 4] } else { " " })
    expect outcome(typed) == modeled(typed)
  }
}

test "three words break where they should, at every length up to and past two full rows" {
  for first in 1..=26 {
    for second in 1..=26 {
      for third in 0..=26 {
        typed = "{"a".repeat(first)} {"b".repeat(second)} {"c".repeat(third)}"
        expect outcome(typed) == modeled(typed)
      }
    }
  }
}

fn tile_count(words: Phrase) -> Int { words.rows[0].letters.sum(letter => letter.glyph.cells.size) }

test "an accent on any character adds tiles, or else is refused" {
  for base in unicode.graphemes("{letters}{others}ÉĘÆŒ’…") {
    plain = tile_count(known("a{base}"))
    for code in 0x300..0x370 {
      accent = Char.of(code) else continue
      marked = Phrase("a{base}{accent}") catch _ { continue }
      expect unicode.is_default_ignorable(accent) or tile_count(marked) > plain
    }
  }
}

test "an accent on Ł, Ø, Æ or Œ is refused by name" {
  accented = "{each("Ł", "Ø", "Æ", "Œ")}{each("\u{301}", "\u{328}")}"
  expect outcome(unicode.lower(accented)) == :refused(:no_tiles(accented))
}
