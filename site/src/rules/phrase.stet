// Turns typed text into letters, and gives each its own stretch of the span.
import unicode
import ./breaking { Half }
import ./font { Glyph }
import ./gorge { poster_size, span }

// A longer phrase would need tiles narrower than `min_tile_width`.
pub const max_letters = 24
const min_tile_width = 50
const max_tile_width = 90

// This much of each end of a bridge is kept clear of letters.
const end_margin = 200

pub type Problem =
  | blank
  | no_tiles(character: Text)
  | too_long(count: Int)
  | extra_bar
  | empty_row
  | long_row(half: Half, count: Int)

pub data Letter { glyph: Glyph, left: Int, right: Int }

pub type Phrase {
  pub readonly text: Text,
  pub readonly tile_width: Int,
  pub readonly letters: List<Letter>,
}
  // The letters are large enough to read, lie between the banks, and run in order with gaps.
  claim @tile_width >= min_tile_width
  claim every letter in @letters {
    letter.right - letter.left == letter.glyph.columns * @tile_width
      and end_margin <= letter.left
      and letter.right <= span - end_margin
  }
  claim every i in 1..@letters.size { @letters[i].left == @letters[i - 1].right + @tile_width }
  // These hold whatever the margin and the least width are set to.
  claim 240 * @tile_width >= poster_size
  claim every letter in @letters { 0 < letter.left < letter.right < span }
  // `gorge.the_slope_follows_the_sag` covers letters up to this wide.
  claim every letter in @letters { letter.right - letter.left <= 450 }
  // The letters spell the text, with none dropped, added or moved.
  claim 1 <= @letters.size <= 24
  claim @letters.map(letter => some(letter.glyph)) == characters(@text).map(it => glyph_for(it))

pub fn Phrase.new(typed: Str) -> Phrase {
  spec wanted = characters(tidy(typed))
  claim succeeds == (1 <= wanted.size <= 24 and wanted.all(it => glyph_for(it) is not none))
  claim if succeeds { result.text == tidy(typed) }

  text = tidy(typed)
  var glyphs = List<Glyph>()
  for character in characters(text) {
    glyphs.push(glyph_for(character) else fail Problem.no_tiles(character))
  }

  if glyphs.is_empty() { fail Problem.blank }
  if glyphs.size > max_letters { fail Problem.too_long(glyphs.size) }
  lay_out(text, glyphs)
}

// For a phrase that's written in the source.
pub fn known(text: Str) -> Phrase {
  Phrase(text) catch _ { panic("a built-in phrase can't be woven") }
}

// People type other quotes and dashes, and an emoji heart, in place of the alphabet's plain ones.
const lookalikes = [
  ("‘", "'"),
  ("’", "'"),
  ("ʼ", "'"),
  ("´", "'"),
  ("`", "'"),
  ("“", "\""),
  ("”", "\""),
  ("„", "\""),
  ("«", "\""),
  ("»", "\""),
  ("–", "-"),
  ("—", "-"),
  ("…", "..."),
  ("❤", "♥"),
]

// Pasted text brings these with it, and nobody could find one to delete it.
fn is_invisible(character: Char) -> Bool {
  is_control = character is '\u{0}'..='\u{1f}' | '\u{7f}'..='\u{9f}'
  unicode.is_default_ignorable(character) or (is_control and not character.is_space())
}

// This takes a whole character, so that Ǽ is refused however it's typed, and never becomes AÉ.
fn spelled_out(character: Str) -> Str {
  match character {
    "Æ" => "AE"
    "Œ" => "OE"
    else => character
  }
}

fn tidy(typed: Str) -> Text {
  var text = unicode.upper(unicode.split_where(typed, is_invisible).join(""))
  for (fancy, plain) in lookalikes { text = text.replace(fancy, plain) }
  text = characters(text).map(it => spelled_out(it)).join("")
  unicode.words(text).join(" ")
}

// A letter and its accents are one character.
fn characters(text: Str) -> List<Str> { unicode.graphemes(text).list() }

fn glyph_for(character: Str) -> Glyph? {
  var found: Glyph? = none
  for piece in unicode.nfd(character).chars {
    found = try (if found is some(base) { base.with_mark(piece) } else { font.glyph(piece) })
  }

  found
}

// A glyph's columns, and the empty one that follows it.
fn pitch(glyph: Glyph) -> Int { glyph.columns + 1 }

fn lay_out(text: Str, glyphs: [Glyph]) -> Phrase {
  proved require 1 <= glyphs.size <= max_letters
  proved require glyphs.map(glyph => some(glyph)) == characters(text).map(it => glyph_for(it))
  claim result.text == text
  claim result.letters.map(letter => letter.glyph) == glyphs

  columns = glyphs.sum(pitch)
  tile_width = min((span - 2 * end_margin) / columns, max_tile_width)
  start = (span - (columns - 1) * tile_width) / 2
  var letters = List<Letter>(), left = start
  for i, glyph in glyphs {
    invariant left == start + glyphs[..i].sum(pitch) * tile_width
    invariant every letter in letters { letter.right <= span - end_margin }

    proof mul_monotonic(glyphs[..i + 1].sum(pitch), columns, tile_width)
    right = left + glyph.columns * tile_width
    letters.push(Letter { glyph, left, right })
    left = right + tile_width
  }

  Phrase { text, tile_width, letters }
}
