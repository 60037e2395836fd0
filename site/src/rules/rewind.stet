// The return has to leave everything as the story finds it. There are three ways to do that, and
// which one a thing takes depends on whether it can be seen.
//
// - What's out of sight for a moment is put back then, all at once. It reads one of the clocks
//   below in place of the time.
// - What stays in sight can't jump. It reads the plain time, and eases back as a phase of the
//   return goes by, as `rope_lift` does in scene/rigging.stet.
// - What sways or flows needs no putting back. It reads the plain time through looping.stet, even
//   if it belongs to something that's been put back.
//
// The new bridge's weaving needs none of them, since it has faded away before the round ends.
import ./story { Phase, Time, round_length }

// From `moment` on, this is the next round's time, which counts up to 0 as this round ends.
fn turned_back(moment: Time, time: Time) -> Int {
  if time >= moment { time - round_length } else { time }
}

// For the old bridge, its strands and its tiles. They've sunk by the story's last moment, and hang
// whole again just after it, ready to fade in.
pub fn old_bridge_time(time: Time) -> Int { turned_back(story.length + 1, time) }

// For the courier, the cord and the cables that it draws over. They've all faded by the return's
// last phase.
pub fn cord_time(time: Time) -> Int { turned_back(Phase.readying.start, time) }
