// The old bridge's wear: strands that part under the courier, and tiles that shake loose.
import ../drawing/geometry { Point, between, ease, mix, noise, rectangle }
import ../drawing/paint { Patch, rounded }
import ../drawing/piece { Pen, Piece, Pose, Sprite, Stroke, plain_art }
import ../rules/bridges { Conditions, cut_time, old_curve, old_curve_until }
import ../rules/crossing { courier_arrival }
import ../rules/rewind { old_bridge_time }
import ../rules/story { Phase, Time }
import ../rules/wind { gust }
import ./falling { Fall }
import ./rope { grout, old_grass, on_footway }

const strands = 13
const loose_tiles = 34

pub fn pieces(conditions: Conditions, time: Time) -> List<Piece> {
  var all = List<Piece>()
  for index in 0..strands { all.append(strand(index, conditions, time)) }
  all + List.filled_by(loose_tiles, index => loose_tile(index, conditions, time))
}

// A strand loops below the footway until it parts, and its two halves then stream in the wind.
fn strand(index: Int, conditions: Conditions, time: Time) -> List<Piece> {
  middle = 500 + index * 530 + rounded(200.0 * noise(index, 4))
  half = 240 + rounded(220.0 * noise(index, 5))
  curve = old_curve(conditions, time)
  lowest = on_footway(curve, :landing, middle) + Point(0.0, 130.0 + 130.0 * noise(index, 6))

  // Every third one parted long ago.
  since_courier = old_bridge_time(time) - courier_arrival(middle)
  seconds = if index % 3 == 1 { 9.0 } else { F64(since_courier) / 1_000.0 }
  parted = ease(between(seconds, 0.0, 0.45))
  recoil = 0.5 * (seconds * 7.0).sin() * (1.0 - between(seconds, 0.0, 2.0))
  blown = F64(conditions.wind) / 100.0 * (0.75 + 0.4 * gust(time, -F64(index) * 0.5))
  [-1, 1].map(side => {
    root = on_footway(curve, :landing, middle + side * half)
    angle = 90.0.to_radians() - blown + F64(side) * recoil
    tip = lowest.toward(root + Point.polar(F64(half + side * 50) * 1.3, angle), parted)
    bend = Point(mix(root.x, tip.x, 0.25), mix(root.y, tip.y, 0.8))
    pen = Pen { color: old_grass.at(0.3 + 0.4 * noise(index, side)), width: 30, dashes: "62 12" }
    Piece {
      name: "strand",
      shape: :stroke(Stroke {
        course: :curved,
        points: [root, bend, bend.toward(tip, 0.5), tip],
        pens: [pen],
      }),
      opacity: 1.0 - between(F64(old_bridge_time(time) - cut_time), 0.0, 300.0),
    }
  })
}

// These come from under the footway, and never from a letter, which has to stay readable.
fn loose_tile(index: Int, conditions: Conditions, time: Time) -> Piece {
  x = 250 + index * 210 + rounded(100.0 * noise(index, 7))

  // Most are shaken out by the courier, and the rest drop later by themselves.
  loosened = if index % 4 == 3 {
    Phase.crossing.end + rounded(noise(index, 8) * F64(cut_time - Phase.crossing.end))
  } else {
    courier_arrival(x)
  }

  at = on_footway(old_curve_until(loosened, conditions, time), :landing, x)
    + Point(0.0, 60.0 + 50.0 * noise(index, 9))
  seconds = F64(old_bridge_time(time) - loosened) / 1_000.0
  fall = Fall { seconds, seed: x, wind: conditions.wind }
  fall.tumble("loose-tile", Sprite {
    art: tile_shades[index % tile_shades.size],
    pose: Pose { at },
  })
}

const tile_shades = [0.4, 0.55, 0.75].map(level => plain_art([
  Patch(rectangle(-78.0, -78.0, 156.0, 156.0), grout),
  Patch(rectangle(-60.0, -60.0, 120.0, 120.0), old_grass.at(level)),
]))
