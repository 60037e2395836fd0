// What the wind and the water move: grass on the cliffs, chaff in the air and glints on the river.
import colors { Color }
import math { pi }
import ../drawing/geometry { Point, noise, rectangle }
import ../drawing/mosaic { Tile, by_color }
import ../drawing/paint { Patch, hex }
import ../drawing/piece { Art, Piece, Pose, Sprite, plain_art }
import ../rules/bridges { Percent }
import ../rules/crew { Side }
import ../rules/looping { cycle }
import ../rules/story { Time }
import ../rules/wind { gust }
import ./banks { on_bank }
import ./rope { fresh_grass, grout }

pub fn pieces(wind: Percent, time: Time) -> List<Piece> {
  List.filled_by(12, index => glint(index, time))
    + List.filled_by(10, index => tuft(index, wind, time))
    + List.filled_by(wind.ceil_div(4), index => chaff(index, wind, time))
}

// It fades in and out, so that its jump back to the start isn't seen.
fn passing(name: Literal, art: Art, pose: Pose, age: F64) -> Piece {
  opacity = (5.0 * min(age, 1.0 - age) - 0.2).clamp(0.0, 0.85)
  Piece { name, shape: :sprite(Sprite { art, pose }), opacity }
}

const glint_art = plain_art([Patch(rectangle(-80.0, -28.0, 160.0, 56.0), hex("#ffffff"))])

fn glint(index: Int, time: Time) -> Piece {
  age = cycle(time, 2, noise(index, 10))
  downstream = F64(index) * 105.0 + age * 380.0
  x = 5_750.0 + (noise(index, 11) - 0.5) * (800.0 + downstream)
  passing("glint", glint_art, Pose { at: Point(x, 8_750.0 + downstream) }, age)
}

const chaff_art = plain_art([Patch(rectangle(-70.0, -13.0, 140.0, 26.0), fresh_grass.at(0.75))])

// Chaff blows by below the letters.
fn chaff(index: Int, wind: Percent, time: Time) -> Piece {
  age = cycle(time, 2, noise(100 + index, 10))
  middle = Point(2_500.0 + 7_000.0 * noise(index, 12), 6_700.0 + 2_600.0 * noise(index, 13))
  swirl = 2.0 * pi * age + F64(index)
  at = middle + Point((age - 0.5) * (600.0 + 48.0 * F64(wind)), 130.0 * swirl.sin())
  passing("chaff", chaff_art, Pose { at, turn: 25.0 * swirl.cos() }, age)
}

const tuft_art =
  plain_art(by_color(blades(44.0, _ => grout) + blades(26.0, level => fresh_grass.at(level))))

fn blades(half_width: F64, color: fn(F64) -> Color) -> List<Tile> {
  List.filled_by(7, i => {
    angle = F64(i * 17 - 141).to_radians()
    tip = Point.polar(300.0 + 170.0 * noise(i, 14) + half_width, angle)
    side = Point.polar(half_width, angle + pi / 2.0)
    Tile {
      corners: [Point(0.0, 0.0), tip * 0.55 - side, tip, tip * 0.55 + side],
      color: color(0.1 + 0.5 * noise(i, 15)),
    }
  })
}

// The real bridge is twisted from grass like this.
fn tuft(index: Int, wind: Percent, time: Time) -> Piece {
  at = on_bank(
    Side.all[index % 2],
    :landing,
    1_750.0 * noise(index, 19),
    -1_200.0 - 260.0 * F64(index),
  )
  turn = F64(wind) * (0.2 + 0.13 * gust(time, -at.x / 3_000.0))
  size = 0.8 + 0.06 * F64(index)
  Piece {
    name: "tuft",
    shape: :sprite(Sprite { art: tuft_art, pose: Pose { at, turn, scale: Point(size, size) } }),
  }
}
