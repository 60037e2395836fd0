// Writes a track as SVG's own animation elements, which play with no script, even in an <img>.
import ../drawing/geometry { Point }
import ../drawing/paint { rounded }
import ../rules/story { Ending }
import ./recording { Channel, Motion }
import ./track { Keyframe }

// Wraps `content` in a group that follows the motion. A viewer that can't animate shows the story's
// end.
pub fn group(motion: Motion, ending: Ending, content: Str) -> Text {
  (moves, value) = (animations(motion, ending), final_value(motion))
  if transform_name(motion.channel) is some(name) {
    return "<g transform='{name}({value})'>{moves}{content}</g>"
  }

  if moves.is_empty() and value == "1" {
    content
  } else {
    "<g opacity='{value}'>{moves}{content}</g>"
  }
}

// The value as the story ends, before any return.
pub fn final_value(motion: Motion) -> Text {
  keyframes = motion.track.keyframes
  in_story = keyframes.partition_point(it => it.time <= story.length)
  written(motion.channel, keyframes[in_story - 1].values)
}

// One animation plays the story up to where it resumes, and another repeats the rest forever.
pub fn animations(motion: Motion, ending: Ending) -> Text {
  Motion { channel, track } = motion
  once = track.keyframes.filter(it => it.time <= ending.resumes_at)
  repeated = track.keyframes.filter(it => it.time >= ending.resumes_at)
  at_rest = final_value(motion)
  animation(channel, once, at_rest, "1") + animation(channel, repeated, at_rest, "indefinite")
}

// This is empty if it would show nothing but the element's own value, `at_rest`.
fn animation(channel: Channel, keyframes: [Keyframe], at_rest: Str, repeats: Str) -> Text {
  values = keyframes.map(it => written(channel, it.values))
  if values.size < 2 or values.all(value => value == at_rest) { return "" }
  start = keyframes[0].time
  length = keyframes[keyframes.size - 1].time - start
  times = keyframes.map(it => "{(F64(it.time - start) / F64(length)).round_to(4)}")
  "<{opening(channel)} begin='{start}ms' dur='{length}ms' repeatCount='{repeats}' "
    + "keyTimes='{times.join(";")}' values='{values.join(";")}'/>"
}

fn opening(channel: Channel) -> Text {
  if transform_name(channel) is some(name) {
    return "animateTransform attributeName='transform' type='{name}'"
  }

  "animate attributeName='{if channel == :opacity { "opacity" } else { "d" }}'"
}

table transform_name(channel: Channel) -> Str? {
  :translate           => "translate"
  :rotate              => "rotate"
  :shear               => "skewY"
  :scale               => "scale"
  :opacity or :path(_) => none
}

fn written(channel: Channel, values: [F64]) -> Text {
  match channel {
    :path(course) =>
      course.path(List.filled_by(values.size / 2, i => Point(values[2 * i], values[2 * i + 1])))
    :translate => "{rounded(values[0])} {rounded(values[1])}"
    :rotate | :shear => "{values[0].round_to(1)}"
    :opacity => "{values[0].round_to(2)}"
    :scale => "{values[0].round_to(3)} {values[1].round_to(3)}"
  }
}
