// Colors, and the filled shapes that pictures are made of.
import colors { Color }
import ./geometry { Point, mix }

// SVG path data, and the color that fills it.
pub data Patch { path: Text, color: Color }

pub fn Patch.new(polygon: [Point], color: Color) -> Patch {
  Patch { path: outline(polygon), color }
}

pub fn outline(polygon: [Point]) -> Text { "M{coordinates(polygon)}Z" }

// A poster unit is far smaller than a pixel, so whole numbers are exact enough.
pub fn coordinates(points: [Point]) -> Text {
  points.map(point => "{rounded(point.x)} {rounded(point.y)}").join(" ")
}

pub fn rounded(value: F64) -> Int { value.round().to_int() else panic("a length isn't finite") }

pub fn hex(code: Str) -> Color { colors.parse(code) else panic("a color is misspelled") }

pub fn blend(from: Color, to: Color, share: F64) -> Color {
  colors.rgb(
    blend_channel(from.red(), to.red(), share),
    blend_channel(from.green(), to.green(), share),
    blend_channel(from.blue(), to.blue(), share),
  )
}

fn blend_channel(from: u8, to: u8, share: F64) -> u8 { u8(rounded(mix(F64(from), F64(to), share))) }

// A mosaicist's tray of related shades. It has only a few, so that many tiles can share one path.
pub type Ramp { shades: List<Color> }

// Takes colors such as "#000000 #ffffff", and adds three shades between each two.
pub fn Ramp.new(codes: Str) -> Ramp {
  stops = codes.words().list().map(hex)
  var shades: List<Color> = [stops[0]]
  for i in 1..stops.size {
    for step in 1..=4 { shades.push(blend(stops[i - 1], stops[i], F64(step) / 4.0)) }
  }

  Ramp { shades }
}

// The first shade is at level 0, and the last at 1.
pub fn Ramp.at(self, level: F64) -> Color {
  @shades[rounded(level.clamp(0.0, 1.0) * F64(@shades.size - 1))]
}
