import ../frame_rules {
  Leeway, expect_alike, expect_banks_joined, expect_cut_by_hand, expect_letters_hanging,
  expect_no_limb_stretched, expect_nobody_falling,
}
import ../drawing/piece { Piece }
import ../measuring { Body, strokes }
import ../rules/bridges { Conditions, cut_time }
import ../samples { Keystrokes, calm, full_rows, gale, letter_count, phrase_of }
import ../scene/light { Light }
import ./playback { SavedPiece, read_pieces }

// Each piece is thinned by itself, so two that touch can drift apart by about a pixel.
const thinning = Leeway { length: 15.0, angle: 0.6 }

// Thinning can also leave this much opacity to a piece that the page hides.
const residue = 0.01

fn design_of(
  old_words: Phrase,
  new_words: Phrase,
  conditions: Conditions,
  ending: Ending = :hold,
  light: Light = :dawn,
) -> Design<Phrase> {
  Design { old_words, new_words, conditions, light, ending }
}

fn played(saved: [SavedPiece], time: Int) -> List<Piece> { saved.map(item => item.at(time)) }

fn expect_rules_kept(design: Design<Phrase>, times: [Int]) {
  svg = text(design)
  expect svg.size < 5_000_000
  saved = read_pieces(svg)
  for time in times {
    pieces = played(saved, time)
    expect_banks_joined(pieces, letter_count(design.new_words))
    expect_letters_hanging(pieces, letter_count(design.old_words), leeway: thinning)
    is_returning = design.ending == :repeat and time % 54_000 > 50_000
    expect_nobody_falling(pieces, is_returning, leeway: thinning)
    expect_no_limb_stretched(pieces, leeway: thinning)
  }

  around_the_cut = List.filled_by(60, i => played(saved, cut_time - 30 + i))
  expect_cut_by_hand(around_the_cut, leeway: thinning)
}

test "the saved file keeps the rules between its samples, at the cut and as it loops" {
  (old_words, new_words) = (phrase.known("I must do it alone"), phrase.known("We hold each other"))
  conditions = Conditions { wind: each(0, 100), slack: each(0, 100) }
  design = design_of(old_words, new_words, conditions, ending: each(Ending.hold, Ending.repeat))
  seams = [cut_time, story.Phase.holding.start, story.length, 51_400, 52_800, 54_000]
  every_millisecond = seams.flat_map(seam => List.filled_by(200, i => seam - 100 + i))
  expect_rules_kept(design, List.filled_by(2_500, i => 23 * i) + every_millisecond)
}

test "so does a file with two full rows on either bridge or both, in under 5 MB" {
  (old_text, new_text) = each((full_rows, "yes"), ("yes", full_rows), (full_rows, full_rows))
  ending = each(Ending.hold, Ending.repeat)
  design = design_of(phrase.known(old_text), phrase.known(new_text), gale, ending: ending)
  expect_rules_kept(design, List.filled_by(600, i => 97 * i))
}

test "any saved poster keeps the rules" (
  old_keys: Keystrokes,
  new_keys: Keystrokes,
  conditions: Conditions,
  ending: Ending,
  start: u8,
) {
  design =
    design_of(phrase_of(old_keys), phrase_of(new_keys), conditions, ending: ending, light: :noon)
  expect_rules_kept(design, List.filled_by(230, i => Int(start) + 257 * i))
}

// Saves a poster in a gale, and reads back every piece, down to the tufts, the chaff and the
// glints.
fn saved_in_a_gale(words: Phrase, ending: Ending) -> List<SavedPiece> {
  design = design_of(words, words, gale, ending: ending)
  names = poster.frame(Lettering(words, words), gale, 0).map(item => item.name)
  read_pieces(text(design), wanted: names)
}

test "in every round, the file returns as the page does" {
  words = phrase.known(each("We hold each other", full_rows))
  (saved, lettering) = (saved_in_a_gale(words, :repeat), Lettering(words, words))
  for time in 49_975..54_600 by 25 {
    on_page = poster.frame(lettering, gale, time % 54_000)
    for round in [0, 1, 1_000] {
      expect_alike(
        on_page,
        played(saved, time + 54_000 * round),
        thinning.length,
        0.03,
        unseen: residue,
      )
    }
  }

  for time in [61_000, 115_000] {
    expect_alike(played(saved, 7_000), played(saved, time), 0.001, 0.001)
  }
}

// In 5 ms, the chaff flies 9 units.
test "nothing in the file jumps, appears or vanishes, from the story's end into the next round" {
  saved = saved_in_a_gale(phrase.known(each("We hold each other", "a|b")), :repeat)
  var before = played(saved, 49_900)
  for time in 49_905..54_100 by 5 {
    after = played(saved, time)
    expect_alike(before, after, 12.0, 0.01, unseen: residue)
    before = after
  }
}

test "a viewer that can't animate shows the finished poster, even of one that repeats" {
  words = phrase.known("a|b")
  saved = saved_in_a_gale(words, each(Ending.hold, Ending.repeat))
  finished = poster.frame(Lettering(words, words), gale, story.length)
  expect_alike(finished, saved.map(item => item.at_rest()), 2.0, 0.01)
}

test "the weavers keep their bodies as they turn to leave the bridge" {
  words = phrase.known("a")
  pieces = played(read_pieces(text(design_of(words, words, calm))), 33_275)
  for weaver in [Body.left_weaver, Body.right_weaver] {
    expect weaver.pose(pieces).scale.x.abs().is_near(0.7, 0.01)
  }
}

// An elbow would flip in an instant if its hand passed through the shoulder.
test "no arm is so quick that the saved file strays over 40 from the page" {
  words = phrase.known(each("a", "a|b"))
  (saved, lettering) = (read_pieces(text(design_of(words, words, gale))), Lettering(words, words))
  for time in 25..story.length by 50 {
    on_page = strokes(poster.frame(lettering, gale, time), "arm")
    for i, arm in strokes(played(saved, time), "arm") {
      for j, joint in arm { expect (joint - on_page[i][j]).length() <= 40.0 }
    }
  }
}

test "a file's name and its title have one space for the break" {
  words = phrase.known(each("let go", "let|go", "let | go"))
  design = design_of(words, words, calm)
  expect name(design) == "let-go-bridge.svg"
  expect text(design).contains("reads “LET GO” with one that reads “LET GO”.</title>")
}
