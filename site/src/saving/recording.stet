// Plays the whole story and any return, and records how each piece moves.
import ../drawing/geometry { Point }
import ../drawing/piece { Art, Course, Layer, Pen, Piece, Sprite, Stroke }
import ../rules/bridges { cut_time }
import ../rules/story { Ending, Time }
import ./track { Keyframe, Track }

// In milliseconds. Every phase starts on a multiple of this, and it's short enough for the shudder.
const step = 50

// One thing about a piece that can change.
pub type Channel = opacity | translate | rotate | shear | scale | path(Course)

// How that thing changes over time.
pub data Motion { channel: Channel, track: Track }

// These mirror Piece, Shape, Sprite and Stroke, with a Motion for each thing that can change.
pub data Recorded { name: Literal, shape: RecordedShape, opacity: Motion }
pub type RecordedShape = sprite(RecordedSprite) | stroke(RecordedStroke)
pub data RecordedStroke { pens: List<Pen>, path: Motion }

pub data RecordedSprite {
  art: Art,
  translate: Motion,
  rotate: Motion,
  shear: Motion,
  scale: Motion,
  // One for each of the art's layers, which is opaque once it's been laid.
  layer_opacities: List<Motion>,
}

// When a sample is taken, and whether it has to stay a keyframe.
data Instant { time: Time, is_pinned: Bool }

// `frame` has to give the same pieces in the same order at every time.
pub fn record(ending: Ending, frame: fn(Time) -> List<Piece>) -> List<Recorded> {
  var recorded = frame(0).map(first => Recorded.at_rest(first))
  for time in step..=ending.ends_at by step {
    // Without a keyframe at the cut, the start of the fall is spread over the time before it. The
    // one at the story's end keeps the return out of the story in the same way.
    is_pinned = time == cut_time or time == ending.resumes_at or time == story.length
    for i, item in frame(time) { recorded[i].add(item, Instant { time, is_pinned }) }
  }

  recorded
}

// A recording of one sample, in which the piece stays just as it is.
pub fn Recorded.at_rest(item: Piece) -> Recorded {
  shape: RecordedShape = match item.shape {
    :sprite(sprite) => :sprite(RecordedSprite(sprite))
    :stroke(stroke) => :stroke(RecordedStroke(stroke))
  }

  Recorded { name: item.name, shape, opacity: Motion(:opacity, [item.opacity]) }
}

fn Recorded.add(edit self, item: Piece, now: Instant) {
  @opacity.add([item.opacity], now)
  match edit @shape {
    :sprite(recorded) if item.shape is :sprite(sprite) => recorded.add(sprite, now)
    :stroke(recorded) if item.shape is :stroke(stroke) => recorded.add(stroke, now)
    else => panic("a piece has changed its kind of shape")
  }
}

fn RecordedSprite.new(sprite: Sprite) -> RecordedSprite {
  RecordedSprite {
    art: sprite.art,
    translate: Motion(:translate, pair(sprite.pose.at)),
    rotate: Motion(:rotate, [sprite.pose.turn]),
    shear: Motion(:shear, [sprite.pose.shear]),
    scale: Motion(:scale, pair(sprite.pose.scale)),
    layer_opacities: sprite.art.value.map(layer => Motion(:opacity, [opacity_of(layer, sprite)])),
  }
}

fn RecordedSprite.add(edit self, sprite: Sprite, now: Instant) {
  @translate.add(pair(sprite.pose.at), now)
  @rotate.add([sprite.pose.turn], now)
  @shear.add([sprite.pose.shear], now)
  @scale.add(pair(sprite.pose.scale), now)
  for i, layer in sprite.art.value { @layer_opacities[i].add([opacity_of(layer, sprite)], now) }
}

fn RecordedStroke.new(stroke: Stroke) -> RecordedStroke {
  RecordedStroke {
    pens: stroke.pens,
    path: Motion(:path(stroke.course), stroke.points.flat_map(pair)),
  }
}

fn RecordedStroke.add(edit self, stroke: Stroke, now: Instant) {
  @path.add(stroke.points.flat_map(pair), now)
}

fn pair(point: Point) -> List<F64> { [point.x, point.y] }

fn opacity_of(layer: Layer, sprite: Sprite) -> F64 {
  if layer.is_laid(sprite.progress) { 1.0 } else { 0.0 }
}

fn Motion.new(channel: Channel, take values: List<F64>) -> Motion {
  Motion { channel, track: Track(tolerance(channel), Keyframe { time: 0, values }) }
}

fn Motion.add(edit self, take values: List<F64>, now: Instant) {
  next = Keyframe { time: now.time, values }
  if @channel == :scale and is_mirrored(@track, next) {
    @track.jump_to(next)
  } else {
    @track.add(next)
  }

  if now.is_pinned { @track.pin() }
}

// Sliding from a sprite to its mirror image would squeeze it to nothing on the way.
fn is_mirrored(scale: Track, next: Keyframe) -> Bool {
  scale.keyframes[scale.keyframes.size - 1].values[0] * next.values[0] < 0.0
}

// An error in an angle or a scale moves the top of a letter about as far as one in a position does.
table tolerance(channel: Channel) -> F64 {
  :opacity               => 0.01
  :scale                 => 0.004
  :rotate or :shear      => 0.4
  :translate or :path(_) => 4.0
}
