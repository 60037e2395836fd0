// The old words are gray, the new ones are golden, and both stand out from what's around them.
import colors { Color }
import ../drawing/geometry { Point }
import ../drawing/paint { rounded }
import ../drawing/piece { Piece, Sprite }
import ../measuring { Bounds, contrast, middle_of, parts, placed, seen_within, sprites }
import ../rules/bridges { Conditions, cut_time }
import ../rules/gorge { Curve, Level, bank_width, max_pull }
import ../rules/phrase { known }
import ../samples { alphabet, calm, gale }
import ./clothes { skin }
import ./light { Light }
import ./poster { Lettering, backdrop, frame }

fn both_bridges(text: Str) -> List<Piece> {
  frame(Lettering(known(text), known(text)), calm, cut_time)
}

fn every_letter(name: Str) -> List<Sprite> {
  rows = alphabet.chunks(24).list().map(chunk => chunk.join(""))
  (rows + rows.map(row => "{row}|{row}")).flat_map(text => sprites(both_bridges(text), name))
}

fn tile_colors(name: Str) -> List<Color> {
  every_letter(name).flat_map(letter => parts(letter.art, :tile).map(tile => tile.color))
}

// A rope's colors, apart from the grout under it.
fn rope_colors(name: Str) -> List<Color> {
  item = both_bridges("a|b").first_where(it => it.name == name) else panic("there's no such piece")
  :stroke(stroke) = item.shape else panic("that isn't a rope")
  stroke.pens[1..].map(pen => pen.color)
}

fn channels(color: Color) -> (Int, Int, Int) { (color.red(), color.green(), color.blue()) }

fn is_gray(color: Color) -> Bool {
  (red, green, blue) = channels(color)
  (red - green).abs() <= 12 and (green - blue).abs() <= 12
}

fn is_golden(color: Color) -> Bool {
  (red, green, blue) = channels(color)
  red >= 190 and red * 6 / 10 < green < red and blue < green - 50
}

test "the old bridge and its words are gray" {
  expect (tile_colors("old-letter") + rope_colors("old-rail") + rope_colors("old-footway")).all(
    is_gray
  )
  expect rope_colors("old-middle").all(is_gray)
}

test "the cord, the new bridge and its words are golden" {
  expect (tile_colors("new-letter") + rope_colors("new-rail") + rope_colors("new-footway")).all(
    is_golden
  )
  expect (rope_colors("cord") + rope_colors("new-middle")).all(is_golden)
}

test "each tile has a dark edge, which sets it off from anyone behind it" {
  for letter in every_letter(each("old-letter", "new-letter")) {
    beds = parts(letter.art, :bed)
    for tile in parts(letter.art, :tile) {
      rim = [tile.corners[0] - Point(15.0, 15.0), tile.corners[2] + Point(15.0, 15.0)]
      expect beds.any(bed => {
        rim.all(point => Bounds(bed.corners).has(point)) and contrast(tile.color, bed.color) >= 7.0
      })
    }
  }
}

// Three is the least that WCAG allows for large text.
const least_contrast = 3.0

test "at noon, the old words stand out where the courier weighs them down" {
  words = known(each("I must do it alone", "I must do it alone | or not at all, ever"))
  pieces = frame(Lettering(words, words), gale, 7_000)
  area = Bounds { left: 2_400.0, top: 5_000.0, right: 9_600.0, bottom: 7_600.0 }
  landscape = seen_within(backdrop(:noon), area, 70)
  for letter in sprites(pieces, "old-letter") {
    for tile in parts(letter.art, :tile) {
      middle = placed(middle_of(tile), letter.pose)
      for (point, behind) in landscape {
        if (point - middle).length() <= 100.0 {
          expect contrast(tile.color, behind) >= least_contrast
        }
      }
    }
  }
}

test "in every light, the landscape is darker than the letters wherever they can hang" {
  (level, name) = each((Level.terrace, "new-letter"), (Level.landing, "old-letter"))
  daylight = Light.all[each(0..Light.all.size)]
  shades = Set.of(tile_colors(name))
  area = Bounds {
    left: 2_400.0,
    top: F64(level.y - 1_620),
    right: 9_600.0,
    bottom: F64(level.y + max_pull),
  }

  for (point, behind) in seen_within(backdrop(daylight), area, 30) {
    // The lowest tiles, those of a tail, end at least 130 above the footway.
    lowest = level.y - 130 + Curve(max_pull, max_pull).sag(rounded(point.x) - bank_width)
    if point.y > F64(lowest) { continue }
    for shade in shades { expect contrast(shade, behind) >= least_contrast }
  }
}

// In degrees around the color wheel.
fn hue(color: Color) -> F64 {
  (red, green, blue) = channels(color)
  (3.0.sqrt() * F64(green - blue)).atan2(F64(2 * red - green - blue)).to_degrees()
}

test "in every light, trousers are far from the color of skin, and stand out from the rock" {
  (patches, words) = (backdrop(Light.all[each(0..Light.all.size)]), known("a"))
  pieces = frame(Lettering(words, words), Conditions { wind: 35, slack: 60 }, 47_000)
  legs = pieces.filter(it => it.name == "leg")
  expect legs.size == 20
  for leg in legs {
    :stroke(stroke) = leg.shape else panic("a leg isn't a stroke")
    cloth = stroke.pens[stroke.pens.size - 1].color
    expect 120.0 < (hue(cloth) - hue(skin)).abs() < 240.0 and not is_gray(cloth)
    for (_, behind) in seen_within(patches, Bounds(stroke.points[..3]), 30) {
      expect contrast(cloth, behind) >= least_contrast
    }
  }
}
