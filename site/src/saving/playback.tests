// Plays a saved file from its text, by SVG's rules for animation. It reads how the pieces move, and
// leaves their artwork to test/saved_poster.mjs.
import html { Tag }
import ../drawing/geometry { Point }
import ../drawing/piece { Layer, Piece, Pose, Shape, Sprite, Stroke }
import ../measuring { numbers }

data Animation { begin: F64, length: F64, repeats: Bool, times: List<F64>, values: List<List<F64>> }

fn attribute(tag: Tag, name: Str) -> Text { tag.get(name) else panic("an attribute is missing") }

fn Animation.new(tag: Tag) -> Animation {
  times = numbers(attribute(tag, "keytimes"))
  values = attribute(tag, "values").split(';').list().map(numbers)

  // A browser ignores an animation that breaks any of these.
  expect times.size == values.size and times == times.sorted()
  expect times.first() == 0.0 and times.last() == 1.0
  Animation {
    begin: numbers(attribute(tag, "begin"))[0],
    length: numbers(attribute(tag, "dur"))[0],
    repeats: attribute(tag, "repeatcount") == "indefinite",
    times,
    values,
  }
}

fn Animation.at(self, time: Int) -> List<F64>? {
  laps = (F64(time) - @begin) / @length
  if laps < 0.0 or (laps >= 1.0 and not @repeats) { return none }
  moment = laps - laps.floor()
  next = @times.partition_point(it => it <= moment)
  share = (moment - @times[next - 1]) / (@times[next] - @times[next - 1])
  (from, to) = (@values[next - 1], @values[next])
  List.filled_by(from.size, i => from[i] + (to[i] - from[i]) * share)
}

// An attribute's own value, and the animations that override it.
data Changing { at_rest: List<F64>, animations: List<Animation> = [] }

fn Changing.at(self, time: Int) -> List<F64> {
  for _, animation in reverse @animations {
    if animation.at(time) is some(values) { return values }
  }

  @at_rest
}

// The attributes are a piece's opacity, and then either its path, or its four transforms and the
// opacity of each layer that's ever hidden.
pub type SavedPiece { name: Literal, attributes: List<Changing> }

// The pieces that the rules are about.
const names: List<Literal> = [
  "person", "arm", "leg", "old-footway", "old-rail", "old-letter", "new-footway", "new-rail",
  "new-letter", "old-middle", "new-middle", "netting", "blade",
]

// Each piece has a line of its own. The still, which comes last, is hidden while the story plays.
pub fn read_pieces(svg: Str, wanted: [Literal] = names) -> List<SavedPiece> {
  (playing, _) = svg.cut_text("<g id='still' display='none'>")
  playing.lines().filter_map(line => {
    name = try wanted.first_where(it => line.contains("class='{it}'"))
    SavedPiece { name, attributes: read_attributes(line) }
  })
}

fn read_attributes(line: Str) -> List<Changing> {
  var found = List<Changing>()
  if not line.starts_with("<g opacity") { found.push(Changing { at_rest: [1.0] }) }
  for token in html.tokens(line) {
    :start(tag) = token else continue
    if tag.name.starts_with("animate") { found[found.size - 1].animations.push(Animation(tag)) }
    for name in ["opacity", "transform", "d"] {
      value = tag.get(name) else continue
      if tag.get("fill") is none { found.push(Changing { at_rest: numbers(value) }) }
    }
  }

  found
}

pub fn SavedPiece.at(self, time: Int) -> Piece {
  values = @attributes.map(it => it.at(time))
  shape = if values.size == 2 { stroke_of(values[1]) } else { sprite_of(values[1..]) }
  Piece { name: @name, shape, opacity: values[0][0] }
}

// What a viewer that can't animate shows.
pub fn SavedPiece.at_rest(self) -> Piece { @at(-1) }

fn stroke_of(path: [F64]) -> Shape {
  points = path.chunks(2).map(pair => Point(pair[0], pair[1]))
  :stroke(Stroke { course: :straight, points, pens: [] })
}

// A layer counts as laid once it's fully opaque.
fn sprite_of(values: [List<F64>]) -> Shape {
  [at, turn, shear, scale, ..] = values else panic("a transform is missing")
  pose = Pose {
    at: Point(at[0], at[1]),
    turn: turn[0],
    shear: shear[0],
    scale: Point(scale[0], scale[1]),
  }

  layers = values[4..].map(opacity => Layer {
    patches: [],
    appears_at: if opacity[0] == 1.0 { 0 } else { 1 },
  })

  :sprite(Sprite { art: Frozen.of(layers), pose })
}
