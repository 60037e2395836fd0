// Helpers that measure artwork from its path data and colors, as a viewer would see it.
import colors { Color }
import ./drawing/geometry { Point }
import ./drawing/mosaic { Tile }
import ./drawing/paint { Patch, rounded }
import ./drawing/piece { Art, Piece, Pose, Sprite }
import ./scene/rope { grout }

pub data Bounds { left: F64, top: F64, right: F64, bottom: F64 }

pub fn Bounds.new(points: [Point]) -> Bounds {
  var bounds = Bounds {
    left: points[0].x,
    top: points[0].y,
    right: points[0].x,
    bottom: points[0].y,
  }

  for point in points {
    bounds.left = min(bounds.left, point.x)
    bounds.top = min(bounds.top, point.y)
    bounds.right = max(bounds.right, point.x)
    bounds.bottom = max(bounds.bottom, point.y)
  }

  bounds
}

pub fn Bounds.has(self, point: Point) -> Bool {
  @left <= point.x <= @right and @top <= point.y <= @bottom
}

// The numbers in path data or a transform.
pub fn numbers(text: Str) -> List<F64> {
  spaced = text.bytes.map(byte => if byte is '0'..='9' | '.' | '-' { byte } else { ' ' })
  spaced.utf8_lossy().words().list().filter_map(word => word.to_float())
}

pub fn path_points(path: Str) -> List<Point> {
  numbers(path).chunks(2).map(pair => Point(pair[0], pair[1]))
}

// Each closed shape in these patches, from back to front.
pub fn polygons(patches: [Patch]) -> List<Tile> {
  patches.flat_map(patch => {
    outlines = patch.path.split('Z').list().filter(outline => not outline.is_empty())
    outlines.map(outline => Tile { corners: path_points(outline), color: patch.color })
  })
}

pub fn middle_of(tile: Tile) -> Point { tile.corners[0].toward(tile.corners[2], 0.5) }

pub fn art_polygons(art: Art) -> List<Tile> { art.value.flat_map(layer => polygons(layer.patches)) }

// What a letter is made of. A tile is set in a bed of grout, and a cord ties it to a knot.
pub type Part = tile | bed | cord | knot

fn part_of(polygon: Tile) -> Part {
  edge = polygon.corners[1] - polygon.corners[0]
  if edge.y != 0.0 { return :knot }
  if polygon.color == grout { return :bed }
  if edge.x < 40.0 { :cord } else { :tile }
}

pub fn parts(letter: Art, wanted: Part) -> List<Tile> {
  art_polygons(letter).filter(polygon => part_of(polygon) == wanted)
}

// Where a point of a sprite's art lands on the poster, in the order that SVG applies a transform.
pub fn placed(point: Point, pose: Pose) -> Point {
  scaled = Point(point.x * pose.scale.x, point.y * pose.scale.y)
  sheared = Point(scaled.x, scaled.y + scaled.x * pose.shear.to_radians().tan())
  pose.at + sheared.turned(pose.turn.to_radians())
}

// The height at `x` of a cable that's drawn with these Bézier points.
pub fn height_at(cable: [F64], x: F64) -> F64 {
  t = (x - cable[0]) / (cable[6] - cable[0])
  s = 1.0 - t
  s * s * s * cable[1]
    + 3.0 * s * s * t * cable[3]
    + 3.0 * s * t * t * cable[5]
    + t * t * t * cable[7]
}

// How far below a cable with these Bézier points a point lies.
pub fn depth_below(cable: [Point], point: Point) -> F64 {
  point.y - height_at(cable.flat_map(it => [it.x, it.y]), point.x)
}

// The pieces with this name that are fully opaque.
pub fn strokes(pieces: [Piece], name: Str) -> List<List<Point>> {
  pieces.filter_map(item => {
    :stroke(stroke) = item.shape else return none
    if item.name == name and item.opacity == 1.0 { some(stroke.points) } else { none }
  })
}

pub fn sprites(pieces: [Piece], name: Str) -> List<Sprite> {
  pieces.filter_map(item => {
    :sprite(sprite) = item.shape else return none
    if item.name == name and item.opacity == 1.0 { some(sprite) } else { none }
  })
}

// Lets those two find a piece that's fading.
pub fn made_solid(item: Piece, even_if_hidden: Bool = false) -> Piece {
  Piece { ..item, opacity: if even_if_hidden { 1.0 } else { item.opacity.ceil() } }
}

// Where someone comes among a frame's bodies. The left bank's seven are drawn first, and each
// bank's start with its weaver and three haulers. The courier stays to cut on the right bank.
pub table Body | index: Int {
  left_weaver  | 0
  left_cutter  | 4
  right_weaver | 7
  courier      | 11
}

pub fn Body.pose(self, pieces: [Piece]) -> Pose { sprites(pieces, "person")[@index].pose }

// A footway, a middle cord or a handrail, with half of its thickness.
pub data Line { points: List<Point>, radius: F64 }

pub fn Line.has(self, point: Point) -> Bool { depth_below(@points, point).abs() <= @radius }

// The lines below and above each row of the old or the new bridge, top row first.
pub fn lines_by_row(pieces: [Piece], age: Str) -> List<(Line, Line)> {
  lines = [("rail", 29.0), ("middle", 17.0), ("footway", 52.0)].flat_map(((name, radius)) => {
    strokes(pieces, "{age}-{name}").map(points => Line { points, radius })
  })

  List.filled_by(lines.size - 1, i => (lines[i + 1], lines[i]))
}

// The sprites with this name that stand on a line.
pub fn Line.carrying(self, pieces: [Piece], name: Str) -> List<Sprite> {
  sprites(pieces, name).filter(sprite => depth_below(@points, sprite.pose.at).abs() < 50.0)
}

fn luminance(color: Color) -> F64 {
  [(color.red(), 0.2126), (color.green(), 0.7152), (color.blue(), 0.0722)].sum(
    ((channel, weight)) => weight * colors.srgb_to_linear(F64(channel) / 255.0)
  )
}

// WCAG's contrast ratio. It's below 1 if `pale` is in fact the darker.
pub fn contrast(pale: Color, dark: Color) -> F64 {
  (luminance(pale) + 0.05) / (luminance(dark) + 0.05)
}

// The colors that show within these bounds, at points that are `step` apart.
pub fn seen_within(patches: [Patch], area: Bounds, step: Int) -> List<(Point, Color)> {
  shapes = polygons(patches).map(shape => (Bounds(shape.corners), shape)).filter(((bounds, _)) => {
    bounds.right >= area.left
      and bounds.left <= area.right
      and bounds.bottom >= area.top
      and bounds.top <= area.bottom
  })

  var seen = List<(Point, Color)>()
  for y in rounded(area.top)..=rounded(area.bottom) by step {
    for x in rounded(area.left)..=rounded(area.right) by step {
      point = Point(F64(x), F64(y))
      front =
        shapes.last_where(((bounds, shape)) => bounds.has(point) and point.is_inside(shape.corners))
      seen.push((point, (front else panic("the picture has a hole")).1.color))
    }
  }

  seen
}
