// Who is at work, and where each person stands.
import ./bridges { Conditions }
import ./crossing { courier_margin, courier_x }
import ./gorge { Along, Level, bank_width, span }
import ./story { Phase, Share, Time, part, whole }

pub table Side | toward_gorge: F64 {
  left         | 1.0
  right        | -1.0
}

// A person's station is `setback` behind the edge. Twisters make the cord that the others use.
pub table Role   | level: Level | setback: Int {
  weaver         | :terrace     | 330
  first_hauler   | :terrace     | 750
  second_hauler  | :terrace     | 1_160
  third_hauler   | :terrace     | 1_570
  cutter         | :landing     | courier_margin
  first_twister  | :landing     | 1_130
  second_twister | :landing     | 1_900
}

pub data Person { role: Role, side: Side }

pub const everyone = Side.all.flat_map(side => Role.all.map(role => Person { role, side }))

// The one who carries the cord over stays to cut the old bridge's far end.
pub const courier = Person { role: :cutter, side: :right }

// Where someone's feet are. `x` is measured from the left bank's edge, so it's negative on that
// bank.
pub data Place { x: Int, y: Int }

pub fn Person.place(self, conditions: Conditions, time: Time) -> Place {
  // Nobody ever falls, even from a terrace to its landing, or from the new bridge to the old.
  claim is_on_a_bank(result, @role.level)
    or is_on_a_sound_bridge(result, @role.level, conditions, time)

  x = @x(time)
  Place { x, y: ground(@role.level, x, conditions, time) }
}

// How much of someone shows. In the return, the courier fades from the far bank, and in at the
// start.
pub fn Person.presence(self, time: Time) -> Share {
  if self != courier { return whole }
  max(whole - Phase.restoring.fade(time), Phase.readying.fade(time))
}

// The height of what's underfoot at `x`, which is stone on a bank and the footway between them.
pub fn ground(level: Level, x: Int, conditions: Conditions, time: Time) -> Int {
  along = Along.of(x) else return level.y
  curve = match level {
    :terrace => bridges.new_curve(conditions, time)
    :landing => bridges.old_curve(conditions, time)
  }

  level.y + curve.sag(along)
}

fn Person.x(self, time: Time) -> Int {
  if self == courier { return courier_x(time) }
  walked = if @role == :weaver {
    part(bridges.reach(time), whole - Phase.leaving.progress(time))
  } else {
    0
  }

  match @side {
    :left => walked - @role.setback
    :right => span - walked + @role.setback
  }
}

spec fn is_on_a_bank(place: Place, level: Level) -> Bool {
  (-bank_width < place.x <= 0 or span <= place.x < span + bank_width) and place.y == level.y
}

spec fn is_on_a_sound_bridge(
  place: Place,
  level: Level,
  conditions: Conditions,
  time: Time,
) -> Bool {
  x = Along.of(place.x) else return false
  old_footway = Level.landing.y + bridges.old_curve(conditions, time).sag(x)
  new_footway = Level.terrace.y + bridges.new_curve(conditions, time).sag(x)
  match level {
    :landing => place.y == old_footway and bridges.old_bridge_stands(time)
    :terrace =>
      place.y == new_footway and bridges.cables_are_tight(time) and bridges.is_woven(x, time)
  }
}

// From the moment that the cutters start, nobody from the old bridge's level is over the gorge.
pub proof fn nobody_goes_down_with_it(person: Person, conditions: Conditions, time: Time) {
  require time >= Phase.cutting.start

  spec place = person.place(conditions, time)
  claim if 0 < place.x < span { person.role.level == :terrace }
}

// From two seconds before the cut until the new bridge has faded, nobody is behind any letters.
pub proof fn both_phrases_hang_clear(person: Person, conditions: Conditions, time: Time) {
  require time >= bridges.cut_time - 2_000 and bridges.new_presence(time) > 0

  spec place = person.place(conditions, time)
  claim place.x <= -300 or place.x >= span + 300
}

// The old bridge carries the cord: the courier goes from bank to bank before any cable does.
pub proof fn the_courier_crosses_first(conditions: Conditions, time: Time) {
  spec place = courier.place(conditions, time)
  claim if time <= Phase.crossing.start { place.x <= 0 }
  spec has_cables = time >= Phase.drawing.start or bridges.hauled(time) > 0
  claim if has_cables and bridges.new_presence(time) > 0 { place.x >= span }
}

// Nobody leaps along the way, which could otherwise take them over a gap. The courier is put back
// at the start while wholly unseen.
pub proof fn nobody_leaps(person: Person, time: Time) {
  require time > 0
  claim (person.x(time) - person.x(time - 1)).abs() <= 2
    or (person.presence(time - 1) == 0 and person.presence(time) == 0)
}

pub proof fn the_weavers_meet_and_never_pass(time: Time) {
  spec gap =
    Person { role: :weaver, side: :right }.x(time) - Person { role: :weaver, side: :left }.x(time)
  claim gap >= 660
  claim if time == Phase.weaving.end { gap == 660 }
}

// Only the courier fades, and only in the return, by at most a thousandth in a millisecond.
pub proof fn nobody_vanishes(person: Person, time: Time) {
  claim if person != courier or time <= 50_000 { person.presence(time) == whole }
  claim if time > 0 {
    (person.presence(time) - person.presence(time - 1)).abs() <= whole / 1_000
  }
}

pub proof fn everyone_ends_a_round_where_they_start(person: Person, conditions: Conditions) {
  claim person.place(conditions, 54_000) == person.place(conditions, 0)
  claim person.presence(54_000) == person.presence(0)
}
