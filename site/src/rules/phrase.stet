// Turns typed text into rows of letters, and gives each its own stretch of the span.
import unicode
import ./bands { Band, Rows }
import ./breaking { Half, bar }
import ./font { Glyph }
import ./gorge { poster_size, span }

// A longer row would need tiles narrower than `min_tile_width`.
pub const max_letters = 24
const min_tile_width = 50
const max_tile_width = 90

// This much of each end of a bridge is kept clear of letters.
const end_margin = 200

pub type Problem =
  | blank
  | no_tiles(character: Text)
  | too_long(count: Int)
  | extra_bar
  | empty_row
  | long_row(half: Half, count: Int)

pub data Letter { glyph: Glyph, left: Int, right: Int }

pub data Row { band: Band, text: Text, letters: List<Letter> }

// `text` is what was typed, once it's been tidied. It keeps any bar, so it gives the same rows
// again.
pub type Phrase {
  pub readonly text: Text,
  pub readonly tile_width: Int,
  pub readonly rows: List<Row>,
}
  // The letters are large enough to read. The second holds whatever the least width is set to.
  claim @tile_width >= min_tile_width
  claim 240 * @tile_width >= poster_size
  claim every row in @rows { is_laid_out(row.letters, @tile_width) }
  // Read from the top, the rows spell the text, with nothing dropped, added or moved but the break.
  claim spell_out(@rows, characters(@text))

// A row's letters lie between the banks, centered, and run in order with gaps.
spec fn is_laid_out(letters: [Letter], tile_width: Int) -> Bool {
  1 <= letters.size <= 24
    and (letters[0].left + letters[letters.size - 1].right - span).abs() <= 1
    and (every i in 1..letters.size { letters[i].left == letters[i - 1].right + tile_width })
    and every letter in letters {
      letter.right - letter.left == letter.glyph.columns * tile_width
        and end_margin <= letter.left
        and letter.right <= span - end_margin
        // This holds whatever the margin is set to.
        and 0 < letter.left < letter.right < span
        // `gorge.the_slope_follows_the_sag` covers letters up to this wide.
        and letter.right - letter.left <= 450
    }
}

// All that two rows leave out is spaces or a bar, and they leave out something. So no word is split
// unless it has a bar in it.
spec fn spell_out(rows: [Row], all: [Str]) -> Bool {
  if rows.size == 1 { return rows[0].band == :only and spells(rows[0], all) }
  [top, bottom] = rows else return false
  (start, end) = (top.letters.size, all.size - bottom.letters.size)
  top.band == :top
    and bottom.band == :bottom
    and start < end
    and spells(top, all[..start])
    and spells(bottom, all[end..])
    and every at in start..end { all[at] == " " or all[at] == "|" }
}

spec fn spells(row: Row, wanted: [Str]) -> Bool {
  row.text == wanted.join("")
    and row.letters.map(letter => some(letter.glyph)) == wanted.map(it => glyph_for(it))
}

pub fn Phrase.new(typed: Str) -> Phrase {
  spec wanted = characters(tidy(typed))
  claim succeeds
    == (wanted.size >= 1
      and wanted.all(it => it == "|" or glyph_for(it) is not none)
      and breaking.can_be_divided(wanted))
  claim if succeeds { result.text == tidy(typed) }
  claim if succeeds {
    (result.rows.size == 1) == (wanted.size <= 24 and not wanted.has("|"))
  }

  claim if succeeds and result.rows is [top, bottom] {
    breaking.divides(top.letters.size, wanted.size - bottom.letters.size, wanted)
  }

  text = tidy(typed)
  all = characters(text)
  if all.first_where(it => it != bar and glyph_for(it) is none) is some(character) {
    fail Problem.no_tiles(character)
  }

  if all.is_empty() { fail Problem.blank }
  gap = breaking.find_gap(all) else {
    tile_width = widest_tile(all)
    return Phrase { text, tile_width, rows: [lay_out(:only, all, tile_width)] }
  }

  (top, bottom) = (all[..gap.start], all[gap.end..])
  tile_width = min(widest_tile(top), widest_tile(bottom))
  rows: List<Row> = [lay_out(:top, top, tile_width), lay_out(:bottom, bottom, tile_width)]
  Phrase { text, tile_width, rows }
}

pub fn Phrase.row_count(self) -> Rows {
  if @rows.size == 1 { :one } else { :two }
}

// The phrase as it's read out, with one space for any break.
pub fn Phrase.wording(self) -> Text { @rows.map(row => row.text).join(" ") }

// For a phrase that's written in the source.
pub fn known(text: Str) -> Phrase {
  Phrase(text) catch _ { panic("a built-in phrase can't be woven") }
}

// People type other quotes and dashes, and an emoji heart, in place of the alphabet's plain ones.
const lookalikes = [
  ("‘", "'"),
  ("’", "'"),
  ("ʼ", "'"),
  ("´", "'"),
  ("`", "'"),
  ("“", "\""),
  ("”", "\""),
  ("„", "\""),
  ("«", "\""),
  ("»", "\""),
  ("–", "-"),
  ("—", "-"),
  ("…", "..."),
  ("❤", "♥"),
]

// Pasted text brings these with it, and nobody could find one to delete it.
fn is_invisible(character: Char) -> Bool {
  is_control = character is '\u{0}'..='\u{1f}' | '\u{7f}'..='\u{9f}'
  unicode.is_default_ignorable(character) or (is_control and not character.is_space())
}

// This takes a whole character, so that Ǽ is refused however it's typed, and never becomes AÉ.
fn spelled_out(character: Str) -> Str {
  match character {
    "Æ" => "AE"
    "Œ" => "OE"
    else => character
  }
}

fn tidy(typed: Str) -> Text {
  var text = unicode.upper(unicode.split_where(typed, is_invisible).join(""))
  for (fancy, plain) in lookalikes { text = text.replace(fancy, plain) }
  text = characters(text).map(it => spelled_out(it)).join("")
  unicode.words(text).join(" ")
}

// A letter and its accents are one character.
fn characters(text: Str) -> List<Str> { unicode.graphemes(text).list() }

fn glyph_for(character: Str) -> Glyph? {
  var found: Glyph? = none
  for piece in unicode.nfd(character).chars {
    found = try (if found is some(base) { base.with_mark(piece) } else { font.glyph(piece) })
  }

  found
}

fn glyphs_for(row: [Str]) -> List<Glyph> {
  proved require row.all(it => glyph_for(it) is not none)
  claim result.map(glyph => some(glyph)) == row.map(it => glyph_for(it))

  row.map(character => glyph_for(character) else panic("a character has no tiles"))
}

// A glyph's columns, and the empty one that follows it.
fn pitch(glyph: Glyph) -> Int { glyph.columns + 1 }

fn widest_tile(row: [Str]) -> Int {
  proved require 1 <= row.size <= max_letters and row.all(it => glyph_for(it) is not none)

  min((span - 2 * end_margin) / glyphs_for(row).sum(pitch), max_tile_width)
}

fn lay_out(band: Band, row: [Str], tile_width: Int) -> Row {
  proved require 1 <= row.size <= max_letters and row.all(it => glyph_for(it) is not none)
  proved require min_tile_width <= tile_width <= widest_tile(row)
  claim result.band == band and spells(result, row) and is_laid_out(result.letters, tile_width)

  glyphs = glyphs_for(row)
  columns = glyphs.sum(pitch)
  proof mul_monotonic(tile_width, (span - 2 * end_margin) / columns, columns)
  prove columns * tile_width <= span - 2 * end_margin
  start = (span - (columns - 1) * tile_width) / 2
  var letters = List<Letter>(), left = start
  for i, glyph in glyphs {
    invariant left == start + glyphs[..i].sum(pitch) * tile_width
    invariant every letter in letters { letter.right <= span - end_margin }
    invariant if i > 0 {
      letters[0].left == start and letters[i - 1].right + tile_width == left
    }

    proof mul_monotonic(glyphs[..i + 1].sum(pitch), columns, tile_width)
    right = left + glyph.columns * tile_width
    letters.push(Letter { glyph, left, right })
    left = right + tile_width
  }

  Row { band, text: row.join(""), letters }
}
