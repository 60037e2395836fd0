import unicode

// The rows, with a slash between them.
fn divided(text: Str) -> Text {
  characters = unicode.graphemes(text).list()
  gap = find_gap(characters) else return text
  "{characters[..gap.start].join("")} / {characters[gap.end..].join("")}"
}

test divided {
  "Progress, not perfection"          => "Progress, not perfection"
  "No tengo que hacerlo sola"         => "No tengo que / hacerlo sola"
  "I am allowed to take up space"     => "I am allowed to / take up space"
  "It's too late for me to change"    => "It's too late / for me to change"
  "I don't have to earn my rest"      => "I don't have to / earn my rest"
  "Ama sua, ama llulla, ama quella"   => "Ama sua, ama / llulla, ama quella"
  "Ama sua, ama llulla, | ama quella" => "Ama sua, ama llulla, / ama quella"
  "let|go"                            => "let / go"
  "to| gether"                        => "to / gether"
  "a never-ending-improvement"        => "a / never-ending-improvement"
}

test "with no space that lets both rows fit, a phrase is refused with its count" {
  expect divided("My responsibilities overwhelmingly outnumber me") fails Problem.too_long(47)
  expect divided("never-ending-self-improvement") fails Problem.too_long(29)
  expect divided("{"w".repeat(24)} {"m".repeat(25)}") fails Problem.too_long(50)
}

test "extra bars are refused first, then an empty row, and then a long one, top first" {
  long = "w".repeat(25)
  for text in ["a|b|c", "a||b", "||", "{long}|a|"] { expect divided(text) fails Problem.extra_bar }
  for text in ["hope |", "| hope", "|", "{long}|"] { expect divided(text) fails Problem.empty_row }
  expect divided("I | am allowed to take up space") fails Problem.long_row(:bottom, 27)
  expect divided("{long} | {long}m") fails Problem.long_row(:top, 25)
}
