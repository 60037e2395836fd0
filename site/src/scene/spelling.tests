// Follows each character from the keyboard to its tiles. Check a changed specimen by reading it.
import unicode
import ../drawing/geometry { Point }
import ../measuring { Bounds, parts }
import ../rules/font
import ../rules/phrase { Phrase, known }
import ../samples { Keystrokes, alphabet, phrase_of }
import ./panels { weave }
import ./rope

const specimens = [
  (
    "the quick brown",
    """
      |##### #   # #####      ###  #   # ###  ###  #   #     ####  ####   ###  #   # #   #
      |  #   #   # #         #   # #   #  #  #   # #  #      #   # #   # #   # #   # ##  #
      |  #   #   # #         #   # #   #  #  #     # #       #   # #   # #   # #   # ##  #
      |  #   ##### ####      #   # #   #  #  #     ##        ####  ####  #   # # # # # # #
      |  #   #   # #         # # # #   #  #  #     # #       #   # # #   #   # # # # #  ##
      |  #   #   # #         #  #  #   #  #  #   # #  #      #   # #  #  #   # ## ## #  ##
      |  #   #   # #####      ## #  ###  ###  ###  #   #     ####  #   #  ###  #   # #   #
      """,
  ),
  (
    "fox jumps over",
    """
      |#####  ###  #   #       ### #   # #   # ####   ####      ###  #   # ##### ####
      |#     #   # #   #         # #   # ## ## #   # #         #   # #   # #     #   #
      |#     #   #  # #          # #   # # # # #   # #         #   # #   # #     #   #
      |####  #   #   #           # #   # # # # ####   ###      #   # #   # ####  ####
      |#     #   #  # #      #   # #   # #   # #         #     #   #  # #  #     # #
      |#     #   # #   #     #   # #   # #   # #         #     #   #  # #  #     #  #
      |#      ###  #   #      ###   ###  #   # #     ####       ###    #   ##### #   #
      """,
  ),
  (
    "a lazy dog",
    """
      | ###      #      ###  ##### #   #     ####   ###   ###
      |#   #     #     #   #     # #   #     #   # #   # #   #
      |#   #     #     #   #    #   # #      #   # #   # #
      |#####     #     #####   #     #       #   # #   # # ###
      |#   #     #     #   #  #      #       #   # #   # #   #
      |#   #     #     #   # #       #       #   # #   # #   #
      |#   #     ##### #   # #####   #       ####   ###   ####
      """,
  ),
  (
    "0123456789",
    """
      | ###   #   ###  ####     #  #####  ###  #####  ###   ###
      |#   # ##  #   #     #   ##  #     #         # #   # #   #
      |#  ##  #      #     #  # #  ####  #        #  #   # #   #
      |# # #  #    ##   ###  #  #      # ####    #    ###   ####
      |##  #  #   #        # #####     # #   #  #    #   #     #
      |#   #  #  #         #    #  #   # #   #  #    #   #     #
      | ###  ### ##### ####     #   ###   ###   #     ###   ###
      """,
  ),
  (
    "¡1+2-3/4%! (♥&)",
    """
      |#  #         ###      ####    #    #  ##  # #      #        ##   #
      |  ##    #   #   #         #   #   ##  ##  # #     #  ## ## #  #   #
      |#  #    #       #         #  #   # #     #  #     #  ##### # #    #
      |#  #  #####   ##  ###  ###   #  #  #    #   #     #  #####  #     #
      |#  #    #    #            #  #  #####  #    #     #   ###  # # #  #
      |#  #    #   #             # #      #  #  ##       #    #   #  #   #
      |# ###       #####     ####  #      #  #  ## #      #        ## # #
      """,
  ),
  (
    "¿'a', \"b\"; c:?.",
    """
      |  #   #  ###  #        # # ####  # #         ###     ###
      |      # #   # #        # # #   # # #        #   #   #   #
      |  #     #   #              #   #      #     #     #     #
      | ##     #####              ####             #         ##
      |#       #   #    #         #   #      #     #         #
      |#   #   #   #    #         #   #      #     #   # #
      | ###    #   #   #          ####      #       ###      #   #
      """,
  ),
  (
    "àéôñūżüåšçęí",
    """
      | #       #    #    ## #  ###    #    # #   ###   # #                #
      |  #     #    # #  # ##                     # #    #                #
      | ###  #####  ###  #   # #   # ##### #   #  ###   ####  ###  ##### ###
      |#   # #     #   # ##  # #   #     # #   # #   # #     #   # #      #
      |#   # #     #   # ##  # #   #    #  #   # #   # #     #     #      #
      |##### ####  #   # # # # #   #   #   #   # #####  ###  #     ####   #
      |#   # #     #   # #  ## #   #  #    #   # #   #     # #     #      #
      |#   # #     #   # #  ## #   # #     #   # #   #     # #   # #      #
      |#   # #####  ###  #   #  ###  #####  ###  #   # ####   ###  ##### ###
      |                                                         #     #
      |                                                       ###     ##
      """,
  ),
  (
    "łøğășțőűąş",
    """
      |            #   # #   #               # #   # #
      |             ###   ###               # #   # #
      | #        #  ###   ###   #### #####  ###  #   #  ###   ####
      | # #   ###  #   # #   # #       #   #   # #   # #   # #
      | ##   #  ## #     #   # #       #   #   # #   # #   # #
      | #    # # # # ### #####  ###    #   #   # #   # #####  ###
      |##    ##  # #   # #   #     #   #   #   # #   # #   #     #
      | #     ###  #   # #   #     #   #   #   # #   # #   #     #
      | #### #      #### #   # ####    #    ###   ###  #   # ####
      |                           #     #                 #     #
      |                          ##    ##                 ##  ###
      """,
  ),
]

// The middle of each row above the footway: two for an accent, seven, and two for a tail.
const row_heights = [895, 845, 755, 685, 615, 545, 475, 405, 335, 265, 195]

// Looks at a level bridge on a grid, and writes a # wherever there's a tile.
fn woven_rows(words: Phrase) -> List<Text> {
  letters = weave(words, "letter", rope.old_grass).filter(panel => panel.name == "letter")
  tiles = letters.flat_map(panel => parts(panel.art, :tile).map(tile => {
    Bounds(tile.corners.map(corner => corner + Point(F64(panel.x), 0.0)))
  }))

  row = words.rows[0].letters
  (left, right) = (row[0].left, row[row.size - 1].right)
  step = words.tile_width
  row_heights.map(
    height => List
      .filled_by((right - left) / step, column => {
        point = Point(F64(left + column * step + step / 2), -F64(height))
        if tiles.any(tile => tile.has(point)) { "#" } else { " " }
      })
      .join("")
  )
}

test "the woven tiles read as the phrase was typed" {
  for (typed, picture) in specimens {
    rows = woven_rows(known(typed)).filter(row => not row.is_blank())
    expect rows.map(row => "|{row.trim_end()}").join("\n") == picture
  }
}

test "the specimens leave out no character" {
  shown = unicode.upper(specimens.map(((typed, _)) => typed).join(""))
  expect alphabet.all(character => shown.contains(character))
  for code in 0..0x3000 {
    character = Char.of(code) else continue
    if font.glyph(character) is not none { expect character == ' ' or alphabet.has("{character}") }
  }
}

test "any phrase looks like its characters, side by side" (keystrokes: Keystrokes) {
  words = phrase_of(keystrokes)
  singles = unicode.graphemes(words.text).list().map(character => {
    if character == " " { row_heights.map(_ => Text("   ")) } else { woven_rows(known(character)) }
  })

  for i, row in woven_rows(words) { expect row == singles.map(rows => rows[i]).join(" ") }
}
