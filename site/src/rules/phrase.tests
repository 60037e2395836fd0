expect Phrase("  don’t   stop… ").text == "DON'T STOP..."
expect Phrase("¿mañana? Apurímac ❤️").rows[0].letters.size == 19
expect Phrase("a\tb\nc\u{a0}d").text == "A B C D"
expect Phrase(" \t") fails Problem.blank
expect Phrase("a 橋") fails Problem.no_tiles("橋")
expect Phrase("w".repeat(25)) fails Problem.too_long(25)

test "a short phrase is centered, in the widest tiles" {
  expect Phrase("hi").rows[0].letters.map(letter => (letter.left, letter.right))
    == [(3_395, 3_845), (3_935, 4_205)]
}

test "the widest phrase just fits" {
  phrase = Phrase("w".repeat(24))
  expect (phrase.tile_width, phrase.rows[0].letters[0].left, phrase.rows[0].letters[23].right)
    == (50, 225, 7_375)
}

test "two rows are each centered, in the tiles that the wider one needs" {
  phrase = Phrase(each("hi|{"w".repeat(24)}", "{"w".repeat(24)}|hi"))
  ends = phrase.rows.map(row => (row.letters[0].left, row.letters[row.letters.size - 1].right))
  expect phrase.tile_width == 50 and ends.sorted() == [(225, 7_375), (3_575, 4_025)]
}

expect Phrase(" let  |go").wording() == "LET GO"

test "an accent may be typed as one character or as two" {
  expect Phrase("ñ").rows[0].letters == Phrase("n\u{303}").rows[0].letters
  expect Phrase("ñ").rows[0].letters != Phrase("n").rows[0].letters
}

test "any text is either refused, or woven with a letter for each character" (typed: Text) {
  phrase = Phrase(typed) catch _ { return }
  for row in phrase.rows { expect row.letters.size == unicode.grapheme_count(row.text) }
  expect Phrase(phrase.text) == phrase
}

test "no invisible character changes a phrase, wherever it is" {
  plain = Phrase("añ ♥")
  for code in 0..=0x10ffff {
    unseen = Char.of(code) else continue
    is_control = unicode.category(unseen) == :control and not unseen.is_space()
    if not (is_control or unicode.is_default_ignorable(unseen)) { continue }
    expect Phrase("{unseen}a{unseen}ñ {unseen} ♥{unseen}") == plain
    expect Phrase("{unseen}") fails Problem.blank
  }
}
