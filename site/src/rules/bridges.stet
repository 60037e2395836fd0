// The state of the two bridges at each moment of the story.
import ./bands { Rows }
import ./crossing
import ./gorge { Along, Curve, Level, span }
import ./rewind { old_bridge_time }
import ./story { Phase, Share, Time, is_returning, part, whole }
import ./wind { gusts }

pub type Percent = Int where 0 <= it <= 100
pub data Conditions { wind: Percent, slack: Percent }

pub const cut_time = Phase.falling.start

// How much of each bridge shows, as the return fades the old one in and then the new one out.
pub fn old_presence(time: Time) -> Share {
  if is_returning(time) { Phase.restoring.fade(time) } else { whole }
}

pub fn new_presence(time: Time) -> Share { whole - Phase.clearing.fade(time) }

// A bridge that's partly faded doesn't count as standing, or as woven.
pub fn old_bridge_stands(time: Time) -> Bool {
  if is_returning(time) { old_presence(time) == whole } else { time < cut_time }
}

// The teams take in the slack with this many heaves, and rest after each.
pub const heaves = 4

pub fn hauled(time: Time) -> Share {
  heave = whole / heaves
  progress = Phase.hauling.progress(time)
  progress / heave * heave + min(progress % heave * 2, heave)
}

pub fn cables_are_tight(time: Time) -> Bool { hauled(time) == whole }

// How far the weaving has come from each bank.
pub fn reach(time: Time) -> Int { part(span / 2, Phase.weaving.progress(time)) }

pub fn is_woven(x: Along, time: Time) -> Bool {
  time > Phase.weaving.start and min(x, span - x) <= reach(time) and new_presence(time) == whole
}

// The old bridge falls only once the new one is tight, and woven from end to end. The new one
// starts to fade only once the old one is wholly back.
pub proof fn banks_are_always_joined(time: Time, x: Along) {
  claim old_bridge_stands(time) or (cables_are_tight(time) and is_woven(x, time))
}

pub proof fn the_new_bridge_replaces_the_old(x: Along) {
  claim old_bridge_stands(0) and not is_woven(x, 0)
  claim not old_bridge_stands(story.length) and is_woven(x, story.length)
}

// The return leaves the story alone, and takes the bridges from its end to its start.
pub proof fn the_return_restores_the_old_bridge(time: Time, x: Along) {
  claim if time <= 50_000 { old_presence(time) == whole and new_presence(time) == whole }
  claim old_presence(50_001) == 0 and new_presence(50_001) == whole
  claim old_presence(54_000) == whole and new_presence(54_000) == 0
  claim old_bridge_stands(54_000) and not is_woven(x, 54_000)
}

// The bridges are never both faded. Neither flickers, or fades by more than a thousandth in a
// millisecond, so each takes at least a second.
pub proof fn the_bridges_fade_gently(time: Time) {
  require time > 50_001
  claim old_presence(time) == whole or new_presence(time) == whole
  claim 0 <= old_presence(time) - old_presence(time - 1) <= whole / 1_000
  claim 0 <= new_presence(time - 1) - new_presence(time) <= whole / 1_000
}

pub proof fn weaving_needs_tight_cables(time: Time, x: Along) {
  claim if is_woven(x, time) { cables_are_tight(time) }
}

// Until the return, nothing that's tied comes undone, and the old bridge never comes back.
pub proof fn work_is_never_undone(earlier: Time, later: Time, x: Along) {
  require earlier <= later <= story.length
  claim hauled(earlier) <= hauled(later)
  claim if is_woven(x, earlier) { is_woven(x, later) }
  claim if old_bridge_stands(later) { old_bridge_stands(earlier) }
}

// No woven part is an island: it's woven all the way to one of the banks.
pub proof fn weaving_starts_from_the_banks(time: Time, x: Along) {
  require is_woven(x, time)
  claim (every nearer in 0..=x { is_woven(nearer, time) })
    or (every nearer in x..=span { is_woven(nearer, time) })
}

// A year has stretched the old cables, so they hang lower than the new ones will.
pub fn old_curve(conditions: Conditions, time: Time) -> Curve {
  rest = 450 + 6 * conditions.slack
  (left_gust, right_gust) = blown(conditions, time)
  (left_load, right_load) = crossing.load(time)
  Curve(rest + left_gust + left_load, rest + right_gust + right_load)
}

// What comes loose from the old bridge falls from the shape that it had at that moment.
pub fn old_curve_until(moment: Time, conditions: Conditions, time: Time) -> Curve {
  old_curve(conditions, if old_bridge_time(time) < moment { time } else { moment })
}

pub fn new_curve(conditions: Conditions, time: Time) -> Curve {
  tight = 250 + 3 * conditions.slack
  rest = tight + part(850, whole - hauled(time))
  (left_gust, right_gust) = blown(conditions, time)
  (left_jolt, right_jolt) = if time < cut_time { (0, 0) } else { jolt(conditions, time) }
  Curve(rest + left_gust + left_jolt, rest + right_gust + right_jolt)
}

// From the first knot until the cut, the new footway hangs clear above the old handrail. The
// new bridge's own rows are all above its footway, so this covers all four pairings.
pub proof fn phrases_never_overlap(old_rows: Rows, conditions: Conditions, time: Time, x: Along) {
  require cables_are_tight(time) and time < cut_time
  claim Level.terrace.y + new_curve(conditions, time).sag(x) + 500
    <= Level.landing.y + old_curve(conditions, time).sag(x) - old_rows.rail_height

  gorge.more_pull_hangs_lower(new_curve(conditions, time), old_curve(conditions, time), x)
}

// They're clear in the return too, though by then the new bridge has settled lower.
pub proof fn phrases_stay_apart_in_the_return(
  old_rows: Rows,
  conditions: Conditions,
  time: Time,
  x: Along,
) {
  require is_returning(time)
  claim Level.terrace.y + new_curve(conditions, time).sag(x) + 400
    <= Level.landing.y + old_curve(conditions, time).sag(x) - old_rows.rail_height

  gorge.a_little_more_pull_hangs_little_lower(
    new_curve(conditions, time),
    old_curve(conditions, time),
    x,
  )
}

type Swing = Int where -1_000 <= it <= 1_000

fn swing(amount: F64) -> Swing { amount.to_int_clamped(-1_000, 1_000) }

// How far the wind swings each half of a bridge.
fn blown(conditions: Conditions, time: Time) -> (Swing, Swing) {
  strength = F64(conditions.wind) * (1.8 + F64(conditions.slack) / 80.0)
  (left, right) = gusts(time)
  (swing(strength * left), swing(strength * right))
}

// After the cut, the new bridge dips past its final sag, shudders and comes to rest.
fn jolt(conditions: Conditions, time: Time) -> (Swing, Swing) {
  at_rest = 60 + 5 * conditions.slack
  if time >= Phase.falling.end { return (at_rest, at_rest) }
  seconds = F64(time - cut_time) / 1_000.0
  energy = (1.0 - Phase.falling.fraction(time)).powi(2)
  settled = F64(at_rest) * (1.0 - energy.powi(4))
  dip = 480.0 * energy * min(seconds * 2.0, 1.0) * (seconds * 3.2).sin()
  shudder = 170.0 * energy * min(seconds, 1.5) * (seconds * 19.0).sin()
  (swing(settled + dip + shudder), swing(settled + dip - shudder))
}
