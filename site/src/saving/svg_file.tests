import ../frame_rules {
  Leeway, expect_banks_joined, expect_cut_by_hand, expect_letters_hanging, expect_no_limb_stretched,
  expect_nobody_falling,
}
import ../measuring { sprites, strokes }
import ../rules/bridges { cut_time }
import ../samples { Keystrokes, full_rows, letter_count, phrase_of }
import ./playback { read_pieces }

// Each piece is thinned by itself, so two that touch can drift apart by about a pixel.
const thinning = Leeway { length: 15.0, angle: 0.6 }

fn expect_rules_kept(design: Design, times: [Int]) {
  svg = design.svg()
  expect svg.size < 5_000_000
  saved = read_pieces(svg)
  for time in times {
    pieces = saved.map(item => item.at(time))
    expect_banks_joined(pieces, letter_count(design.new_phrase))
    expect_letters_hanging(pieces, letter_count(design.old_phrase), leeway: thinning)
    expect_nobody_falling(pieces, false, leeway: thinning)
    expect_no_limb_stretched(pieces, leeway: thinning)
  }

  around_the_cut = List.filled_by(60, i => saved.map(item => item.at(cut_time - 30 + i)))
  expect_cut_by_hand(around_the_cut, leeway: thinning)
}

test "the saved file keeps the rules between its samples, at the cut and as it loops" {
  design = Design {
    old_phrase: phrase.known("I must do it alone"),
    new_phrase: phrase.known("We hold each other"),
    conditions: Conditions { wind: each(0, 100), slack: each(0, 100) },
    light: :dawn,
    ending: each(Ending.hold, Ending.repeat),
  }

  seams = [cut_time, story.Phase.holding.start, story.length]
  every_millisecond = seams.flat_map(seam => List.filled_by(200, i => seam - 100 + i))
  expect_rules_kept(design, List.filled_by(2_500, i => 23 * i) + every_millisecond)
}

test "so does a file with two full rows on either bridge or both, in under 5 MB" {
  (old_text, new_text) = each((full_rows, "yes"), ("yes", full_rows), (full_rows, full_rows))
  design = Design {
    old_phrase: phrase.known(old_text),
    new_phrase: phrase.known(new_text),
    conditions: Conditions { wind: 100, slack: 100 },
    light: :dawn,
    ending: :hold,
  }

  expect_rules_kept(design, List.filled_by(600, i => 97 * i))
}

test "any saved poster keeps the rules" (
  old_keys: Keystrokes,
  new_keys: Keystrokes,
  conditions: Conditions,
  ending: Ending,
  start: u8,
) {
  (old_phrase, new_phrase) = (phrase_of(old_keys), phrase_of(new_keys))
  design = Design { old_phrase, new_phrase, conditions, light: :noon, ending }
  expect_rules_kept(design, List.filled_by(230, i => Int(start) + 257 * i))
}

test "the weavers keep their bodies as they turn to leave the bridge" {
  words = phrase.known("a")
  conditions = Conditions { wind: 0, slack: 0 }
  design = Design { old_phrase: words, new_phrase: words, conditions, light: :dawn, ending: :hold }
  bodies = sprites(read_pieces(design.svg()).map(item => item.at(33_275)), "person")
  for weaver in [0, 7] { expect bodies[weaver].pose.scale.x.abs().is_near(0.7, 0.01) }
}

// An elbow would flip in an instant if its hand passed through the shoulder.
test "no arm is so quick that the saved file strays over 40 from the page" {
  words = phrase.known(each("a", "a|b"))
  conditions = Conditions { wind: 100, slack: 100 }
  design = Design { old_phrase: words, new_phrase: words, conditions, light: :dawn, ending: :hold }
  (saved, lettering) = (read_pieces(design.svg()), Lettering(words, words))
  for time in 25..story.length by 50 {
    on_page = strokes(poster.frame(lettering, conditions, time), "arm")
    for i, arm in strokes(saved.map(item => item.at(time)), "arm") {
      for j, joint in arm { expect (joint - on_page[i][j]).length() <= 40.0 }
    }
  }
}

test "a file's name and its title have one space for the break" {
  words = phrase.known(each("let go", "let|go", "let | go"))
  conditions = Conditions { wind: 0, slack: 0 }
  design = Design { old_phrase: words, new_phrase: words, conditions, light: :dawn, ending: :hold }
  expect design.file_name() == "let-go-bridge.svg"
  expect design.svg().contains("reads “LET GO” with one that reads “LET GO”.</title>")
}
