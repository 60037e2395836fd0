// Where a phrase breaks into two rows.
import ./phrase { Problem, max_letters }

pub const bar = "|"

pub type Half = top | bottom

// The top row ends at `start`, and the bottom one begins at `end`. What's between isn't woven.
pub data Gap { start: Size, end: Size }

// Gives none for a phrase that stays on one row. `characters` has no run of spaces.
pub fn find_gap(characters: [Str]) -> Gap? {
  claim succeeds == can_be_divided(characters)
  claim if succeeds {
    (result is none) == (characters.size <= 24 and not characters.has("|"))
  }

  claim if succeeds and result is some(gap) { divides(gap.start, gap.end, characters) }

  if characters.count(it => it == bar) > 1 { fail Problem.extra_bar }
  if characters.find(bar) is some(at) { return gap_at_bar(characters, at) }
  if characters.size <= max_letters { return none }
  at = best_space(characters) else fail Problem.too_long(characters.size)
  Gap { start: at, end: at + 1 }
}

fn gap_at_bar(characters: [Str], at: Size) -> Gap {
  start = if at > 0 and characters[at - 1] == " " { at - 1 } else { at }
  end = if characters.get(at + 1) == " " { at + 2 } else { at + 1 }
  (top, bottom) = (start, characters.size - end)
  if top == 0 or bottom == 0 { fail Problem.empty_row }
  if top > max_letters { fail Problem.long_row(:top, top) }
  if bottom > max_letters { fail Problem.long_row(:bottom, bottom) }
  Gap { start, end }
}

fn best_space(characters: [Str]) -> Size? {
  spec size = characters.size
  claim (result is none) == (every at in 0..size { not can_break_at(characters, at) })
  claim if result is some(chosen) { is_best_space(characters, chosen) }

  var best: Size? = none, least_difference = max_letters
  for top, character in characters {
    invariant if best is some(at) {
      at < top and can_break_at(characters, at) and least_difference == difference(characters, at)
    } else {
      least_difference == max_letters
    }

    // No space so far is better than `best`.
    invariant every other in 0..top {
      if can_break_at(characters, other) { best is some(at) and is_as_good(characters, at, other) }
    }

    bottom = characters.size - top - 1
    if character != " " or min(top, bottom) == 0 or max(top, bottom) > max_letters { continue }

    // A later space wins a tie, which leaves the top row the longer.
    if (top - bottom).abs() <= least_difference {
      best = top
      least_difference = (top - bottom).abs()
    }
  }

  best
}

spec fn both_fit(top: Int, bottom: Int) -> Bool { 1 <= top <= 24 and 1 <= bottom <= 24 }

spec fn can_break_at(characters: [Str], at: Int) -> Bool {
  both_fit(at, characters.size - at - 1) and characters[at] == " "
}

spec fn difference(characters: [Str], at: Int) -> Int { (at - (characters.size - at - 1)).abs() }

// The rows' counts are closer, or else as close, with a top row that's no shorter.
spec fn is_as_good(characters: [Str], at: Int, other: Int) -> Bool {
  (own, rival) = (difference(characters, at), difference(characters, other))
  own < rival or (own == rival and at >= other)
}

spec fn is_best_space(characters: [Str], at: Int) -> Bool {
  can_break_at(characters, at) and every other in 0..characters.size {
    if can_break_at(characters, other) { is_as_good(characters, at, other) }
  }
}

// How many characters there are on each side of a bar, apart from a space beside it.
spec fn counts_beside(characters: [Str], at: Int) -> (Int, Int) {
  (before, after) = (characters[..at], characters[at + 1..])
  (
    before.size - (if before.last() == " " { 1 } else { 0 }),
    after.size - (if after.first() == " " { 1 } else { 0 }),
  )
}

pub spec fn can_be_divided(characters: [Str]) -> Bool {
  at = characters.find("|")
    else return characters.size <= 24
      or any space in 0..characters.size { can_break_at(characters, space) }
  (top, bottom) = counts_beside(characters, at)
  characters.count(it => it == "|") == 1 and both_fit(top, bottom)
}

// Whether the top row should end at `start`, and the bottom one begin at `end`.
pub spec fn divides(start: Int, end: Int, characters: [Str]) -> Bool {
  at = characters.find("|") else return end == start + 1 and is_best_space(characters, start)
  (start, characters.size - end) == counts_beside(characters, at)
}
