// Plays the whole story and any return, and records how each piece moves.
import ../drawing/piece { Course, Piece }
import ../rules/bridges { cut_time }
import ../rules/story { Ending, Time }
import ./track { Keyframe, Track }

// In milliseconds. Every phase starts on a multiple of this, and it's short enough for the shudder.
const step = 50

// One thing about a piece that can change.
pub type Channel = opacity | translate | rotate | shear | scale | path(Course)

// `first` is the piece as the story starts. Its first track is for its opacity. A stroke then has
// one for its path, and a sprite has `pose_tracks` for its pose and one for each of its layers.
pub data Recorded { first: Piece, tracks: List<(Channel, Track)> }
pub const pose_tracks = 4

// A piece that hasn't moved.
pub fn Recorded.new(first: Piece) -> Recorded {
  Recorded {
    first,
    tracks: sample(first).map(
      ((channel, values)) => (channel, Track(tolerance(channel), Keyframe { time: 0, values }))
    ),
  }
}

// `frame` has to give the same pieces in the same order at every time.
pub fn record(ending: Ending, frame: fn(Time) -> List<Piece>) -> List<Recorded> {
  var recorded = frame(0).map(first => Recorded(first))
  for time in step..=ending.ends_at by step {
    for i, item in frame(time) {
      for j, (channel, values) in sample(item) {
        edit motion = recorded[i].tracks[j].1
        next = Keyframe { time, values }
        if channel == :scale and is_mirrored(motion, next) {
          motion.jump_to(next)
        } else {
          motion.add(next)
        }

        // Without a keyframe at the cut, the start of the fall is spread over the time before it.
        // The one at the story's end keeps the return out of the story in the same way.
        if time == cut_time or time == ending.resumes_at or time == story.length { motion.pin() }
      }
    }
  }

  recorded
}

// Sliding from a sprite to its mirror image would squeeze it to nothing on the way.
fn is_mirrored(scale: Track, next: Keyframe) -> Bool {
  scale.keyframes[scale.keyframes.size - 1].values[0] * next.values[0] < 0.0
}

// An error in an angle or a scale moves the top of a letter about as far as one in a position does.
table tolerance(channel: Channel) -> F64 {
  :opacity               => 0.01
  :scale                 => 0.004
  :rotate or :shear      => 0.4
  :translate or :path(_) => 4.0
}

fn sample(item: Piece) -> List<(Channel, List<F64>)> {
  var channels: List<(Channel, List<F64>)> = [(:opacity, [item.opacity])]
  match item.shape {
    :stroke(stroke) =>
      channels.push((:path(stroke.course), stroke.points.flat_map(point => [point.x, point.y])))
    :sprite(sprite) => {
      pose = sprite.pose
      channels.push((:translate, [pose.at.x, pose.at.y]))
      channels.push((:rotate, [pose.turn]))
      channels.push((:shear, [pose.shear]))
      channels.push((:scale, [pose.scale.x, pose.scale.y]))
      for layer in sprite.art.value {
        channels.push((:opacity, [if layer.is_laid(sprite.progress) { 1.0 } else { 0.0 }]))
      }
    }
  }

  channels
}
