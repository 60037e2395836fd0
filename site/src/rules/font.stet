// The tile alphabet. In each sheet the first line names the characters, and a # is a tile.

const a_to_m = """
  A     B     C     D     E     F     G     H     I   J     K     L     M
  .###. ####. .###. ####. ##### ##### .###. #...# ### ..### #...# #.... #...#
  #...# #...# #...# #...# #.... #.... #...# #...# .#. ....# #..#. #.... ##.##
  #...# #...# #.... #...# #.... #.... #.... #...# .#. ....# #.#.. #.... #.#.#
  ##### ####. #.... #...# ####. ####. #.### ##### .#. ....# ##... #.... #.#.#
  #...# #...# #.... #...# #.... #.... #...# #...# .#. #...# #.#.. #.... #...#
  #...# #...# #...# #...# #.... #.... #...# #...# .#. #...# #..#. #.... #...#
  #...# ####. .###. ####. ##### #.... .#### #...# ### .###. #...# ##### #...#
  """

const n_to_z = """
  N     O     P     Q     R     S     T     U     V     W     X     Y     Z
  #...# .###. ####. .###. ####. .#### ##### #...# #...# #...# #...# #...# #####
  ##..# #...# #...# #...# #...# #.... ..#.. #...# #...# #...# #...# #...# ....#
  ##..# #...# #...# #...# #...# #.... ..#.. #...# #...# #...# .#.#. .#.#. ...#.
  #.#.# #...# ####. #...# ####. .###. ..#.. #...# #...# #.#.# ..#.. ..#.. ..#..
  #..## #...# #.... #.#.# #.#.. ....# ..#.. #...# .#.#. #.#.# .#.#. ..#.. .#...
  #..## #...# #.... #..#. #..#. ....# ..#.. #...# .#.#. ##.## #...# ..#.. #....
  #...# .###. #.... .##.# #...# ####. ..#.. .###. ..#.. #...# #...# ..#.. #####
  """

const stroked = """
  Ł     Ø
  .#... ....#
  .#.#. .###.
  .##.. #..##
  .#... #.#.#
  ##... ##..#
  .#... .###.
  .#### #....
  """

const digits = """
  0     1   2     3     4     5     6     7     8     9
  .###. .#. .###. ####. ...#. ##### .###. ##### .###. .###.
  #...# ##. #...# ....# ..##. #.... #.... ....# #...# #...#
  #..## .#. ....# ....# .#.#. ####. #.... ...#. #...# #...#
  #.#.# .#. ..##. .###. #..#. ....# ####. ..#.. .###. .####
  ##..# .#. .#... ....# ##### ....# #...# .#... #...# ....#
  #...# .#. #.... ....# ...#. #...# #...# .#... #...# ....#
  .###. ### ##### ####. ...#. .###. .###. .#... .###. .###.
  """

const signs = """
  . ,  ' "   ! ¡ ?     ¿     : ;  -   +     /   (  )  &     %     ♥
  . .. # #.# # # .###. ..#.. . .. ... ..... ..# .# #. .##.. ##..# .....
  . .. # #.# # . #...# ..... . .. ... ..#.. ..# #. .# #..#. ##..# ##.##
  . .. . ... # # ....# ..#.. # .# ... ..#.. .#. #. .# #.#.. ...#. #####
  . .. . ... # # ..##. .##.. . .. ### ##### .#. #. .# .#... ..#.. #####
  . .# . ... # # ..#.. #.... . .# ... ..#.. .#. #. .# #.#.# .#... .###.
  . .# . ... . # ..... #...# # .# ... ..#.. #.. #. .# #..#. #..## ..#..
  # #. . ... # # ..#.. .###. . #. ... ..... #.. .# #. .##.# #..## .....
  """

pub const rows = 7
pub type Columns = Int where 1 <= it <= 5

// Row 0 is the top of a capital. Accents are in rows -2 and -1, and tails in rows 7 and 8.
pub data Cell { column: Int, row: Int }
pub data Glyph { columns: Columns, cells: List<Cell> }

const glyphs = Map.of([a_to_m, n_to_z, stroked, digits, signs].flat_map(read_sheet), entry => entry)
const stroked_glyphs = read_sheet(stroked).map(((_, shape)) => shape)

pub fn glyph(character: Char) -> Glyph? {
  if character == ' ' { return Glyph { columns: 3, cells: [] } }
  glyphs.get(character)
}

// A combining mark's top row, and its tiles.
table mark_picture(mark: Char) -> (Int, Str)? {
  '\u{300}' => (-2, "#.. .#.")
  '\u{301}' => (-2, "..# .#.")
  '\u{302}' => (-2, ".#. #.#")
  '\u{303}' => (-2, ".##.# #.##.")
  '\u{304}' => (-2, "###")
  '\u{306}' => (-2, "#...# .###.")
  '\u{307}' => (-2, "#")
  '\u{308}' => (-2, "#.#")
  '\u{30a}' => (-2, "### #.#")
  '\u{30b}' => (-2, "..#.# .#.#.")
  '\u{30c}' => (-2, "#.# .#.")
  '\u{326}' => (7, "..# .##")
  '\u{327}' => (7, "..# ###")
  '\u{328}' => (7, ".#. .##")
  else      => none
}

// Gives none if there are no tiles for the mark, or no room for it.
pub fn Glyph.with_mark(self, mark: Char) -> Glyph? {
  (top, picture) = try mark_picture(mark)
  lines = picture.words().list()
  spare = @columns - lines[0].size
  if spare < 0 or @cells.is_empty() or @is_marked() { return none }

  // An ogonek hangs from a letter's right foot, and the other marks are centered.
  left = if mark == '\u{328}' { spare } else { spare / 2 }
  added = read_cells(lines).map(cell => Cell { column: cell.column + left, row: cell.row + top })
  Glyph { columns: @columns, cells: @cells + added }
}

// A stroke counts as a mark.
fn Glyph.is_marked(self) -> Bool {
  @cells.any(cell => not (0 <= cell.row < rows)) or stroked_glyphs.has(self)
}

fn read_sheet(sheet: Str) -> List<(Char, Glyph)> {
  lines = sheet.lines().map(line => line.words().list())
  var entries = List<(Char, Glyph)>()
  for index, name in lines[0] {
    picture = lines[1..].map(line => line[index])
    for character in name.chars {
      entries.push((character, Glyph { columns: picture[0].size, cells: read_cells(picture) }))
    }
  }

  entries
}

fn read_cells(picture: [Str]) -> List<Cell> {
  var cells = List<Cell>()
  for row, line in picture {
    for column in 0..line.size {
      if line[column] == '#' { cells.push(Cell { column, row }) }
    }
  }

  cells
}
