// Follows each character from the keyboard to its tiles. Check a changed specimen by reading it.
import unicode
import ../drawing/geometry { Point }
import ../measuring { Bounds, parts }
import ../rules/bands { Band }
import ../rules/font
import ../rules/phrase { Phrase, Row, known }
import ../samples { Keystrokes, alphabet, phrase_of }
import ./panels { weave }
import ./rope

const specimens = [
  (
    "the quick brown",
    """
      |##### #   # #####      ###  #   # ###  ###  #   #     ####  ####   ###  #   # #   #
      |  #   #   # #         #   # #   #  #  #   # #  #      #   # #   # #   # #   # ##  #
      |  #   #   # #         #   # #   #  #  #     # #       #   # #   # #   # #   # ##  #
      |  #   ##### ####      #   # #   #  #  #     ##        ####  ####  #   # # # # # # #
      |  #   #   # #         # # # #   #  #  #     # #       #   # # #   #   # # # # #  ##
      |  #   #   # #         #  #  #   #  #  #   # #  #      #   # #  #  #   # ## ## #  ##
      |  #   #   # #####      ## #  ###  ###  ###  #   #     ####  #   #  ###  #   # #   #
      """,
  ),
  (
    "fox jumps over",
    """
      |#####  ###  #   #       ### #   # #   # ####   ####      ###  #   # ##### ####
      |#     #   # #   #         # #   # ## ## #   # #         #   # #   # #     #   #
      |#     #   #  # #          # #   # # # # #   # #         #   # #   # #     #   #
      |####  #   #   #           # #   # # # # ####   ###      #   # #   # ####  ####
      |#     #   #  # #      #   # #   # #   # #         #     #   #  # #  #     # #
      |#     #   # #   #     #   # #   # #   # #         #     #   #  # #  #     #  #
      |#      ###  #   #      ###   ###  #   # #     ####       ###    #   ##### #   #
      """,
  ),
  (
    "a lazy dog",
    """
      | ###      #      ###  ##### #   #     ####   ###   ###
      |#   #     #     #   #     # #   #     #   # #   # #   #
      |#   #     #     #   #    #   # #      #   # #   # #
      |#####     #     #####   #     #       #   # #   # # ###
      |#   #     #     #   #  #      #       #   # #   # #   #
      |#   #     #     #   # #       #       #   # #   # #   #
      |#   #     ##### #   # #####   #       ####   ###   ####
      """,
  ),
  (
    "0123456789",
    """
      | ###   #   ###  ####     #  #####  ###  #####  ###   ###
      |#   # ##  #   #     #   ##  #     #         # #   # #   #
      |#  ##  #      #     #  # #  ####  #        #  #   # #   #
      |# # #  #    ##   ###  #  #      # ####    #    ###   ####
      |##  #  #   #        # #####     # #   #  #    #   #     #
      |#   #  #  #         #    #  #   # #   #  #    #   #     #
      | ###  ### ##### ####     #   ###   ###   #     ###   ###
      """,
  ),
  (
    "¡1+2-3/4%! (♥&)",
    """
      |#  #         ###      ####    #    #  ##  # #      #        ##   #
      |  ##    #   #   #         #   #   ##  ##  # #     #  ## ## #  #   #
      |#  #    #       #         #  #   # #     #  #     #  ##### # #    #
      |#  #  #####   ##  ###  ###   #  #  #    #   #     #  #####  #     #
      |#  #    #    #            #  #  #####  #    #     #   ###  # # #  #
      |#  #    #   #             # #      #  #  ##       #    #   #  #   #
      |# ###       #####     ####  #      #  #  ## #      #        ## # #
      """,
  ),
  (
    "¿'a', \"b\"; c:?.",
    """
      |  #   #  ###  #        # # ####  # #         ###     ###
      |      # #   # #        # # #   # # #        #   #   #   #
      |  #     #   #              #   #      #     #     #     #
      | ##     #####              ####             #         ##
      |#       #   #    #         #   #      #     #         #
      |#   #   #   #    #         #   #      #     #   # #
      | ###    #   #   #          ####      #       ###      #   #
      """,
  ),
  (
    "àéôñūżüåšçęí",
    """
      | #       #    #    ## #  ###    #    # #   ###   # #                #
      |  #     #    # #  # ##                     # #    #                #
      | ###  #####  ###  #   # #   # ##### #   #  ###   ####  ###  ##### ###
      |#   # #     #   # ##  # #   #     # #   # #   # #     #   # #      #
      |#   # #     #   # ##  # #   #    #  #   # #   # #     #     #      #
      |##### ####  #   # # # # #   #   #   #   # #####  ###  #     ####   #
      |#   # #     #   # #  ## #   #  #    #   # #   #     # #     #      #
      |#   # #     #   # #  ## #   # #     #   # #   #     # #   # #      #
      |#   # #####  ###  #   #  ###  #####  ###  #   # ####   ###  ##### ###
      |                                                         #     #
      |                                                       ###     ##
      """,
  ),
  (
    "łøğășțőűąş",
    """
      |            #   # #   #               # #   # #
      |             ###   ###               # #   # #
      | #        #  ###   ###   #### #####  ###  #   #  ###   ####
      | # #   ###  #   # #   # #       #   #   # #   # #   # #
      | ##   #  ## #     #   # #       #   #   # #   # #   # #
      | #    # # # # ### #####  ###    #   #   # #   # #####  ###
      |##    ##  # #   # #   #     #   #   #   # #   # #   #     #
      | #     ###  #   # #   #     #   #   #   # #   # #   #     #
      | #### #      #### #   # ####    #    ###   ###  #   # ####
      |                           #     #                 #     #
      |                          ##    ##                 ##  ###
      """,
  ),
]

// The middle of each row above its band's lower line: two for an accent, seven, and two for a tail.
table row_heights(band: Band) -> List<Int> {
  :only   => [895, 845, 755, 685, 615, 545, 475, 405, 335, 265, 195]
  :top    => [719, 669, 586, 530, 474, 418, 362, 306, 250, 190, 125]
  :bottom => [757, 707, 624, 568, 512, 456, 400, 344, 288, 228, 163]
}

// Looks at one row of a level bridge on a grid, and writes a # wherever there's a tile.
fn woven_rows(words: Phrase, index: Int = 0) -> List<Text> {
  Row { band, letters, .. } = words.rows[index]
  side =
    weave(words, "letter", rope.old_grass).filter(it => it.name == "letter" and it.band == band)
  tiles = side.flat_map(panel => parts(panel.art, :tile).map(tile => {
    Bounds(tile.corners.map(corner => corner + Point(F64(panel.x), 0.0)))
  }))

  (left, right) = (letters[0].left, letters[letters.size - 1].right)
  step = words.tile_width
  row_heights(band).map(
    height => List
      .filled_by((right - left) / step, column => {
        point = Point(F64(left + column * step + step / 2), -F64(height))
        if tiles.any(tile => tile.has(point)) { "#" } else { " " }
      })
      .join("")
  )
}

test "the woven tiles read as the phrase was typed" {
  for (typed, picture) in specimens {
    rows = woven_rows(known(typed)).filter(row => not row.is_blank())
    expect rows.map(row => "|{row.trim_end()}").join("\n") == picture
  }
}

test "the specimens leave out no character" {
  shown = unicode.upper(specimens.map(((typed, _)) => typed).join(""))
  expect alphabet.all(character => shown.contains(character))
  for code in 0..0x3000 {
    character = Char.of(code) else continue
    if font.glyph(character) is not none { expect character == ' ' or alphabet.has("{character}") }
  }
}

test "any phrase looks like its characters, side by side" (keystrokes: Keystrokes) {
  words = phrase_of(keystrokes)
  for index, text in words.text.split('|').list() {
    singles = unicode.graphemes(text.trim()).list().map(character => {
      if character == " " { List.filled(11, Text("   ")) } else { woven_rows(known(character)) }
    })

    for i, row in woven_rows(words, index: index) {
      expect row == singles.map(rows => rows[i]).join(" ")
    }
  }
}
