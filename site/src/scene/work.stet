// What each person is doing, and how they hold themselves to do it.
import math { pi }
import ../drawing/geometry { Point, between, ease, mix }
import ../rules/bands { Rows }
import ../rules/bridges { cut_time, heaves }
import ../rules/crew { Person, Role, Side }
import ../rules/gorge { span }
import ../rules/looping { wave }
import ../rules/story { Phase, Time, phase_at }

type Job =
  | wait
  | twist
  | carry
  | hand_up
  | reach_down
  | pass_rope
  | heave
  | tie
  | hold_rail
  | walk_off
  | cut

table job(role: Role, side: Side, phase: Phase) -> Job {
  :first_twister or :second_twister | _      | _                                    => :twist
  :cutter                           | :right | :fraying or :crossing or :readying   => :carry
  :cutter                           | :right | :handing_up                          => :hand_up
  :cutter                           | _      | :cutting or :falling                 => :cut
  :cutter                           | _      | _                                    => :wait
  _                                 | _      | :drawing                             => :pass_rope
  _                                 | _      | :hauling                             => :heave
  :weaver                           | :left  | :fraying or :crossing or :handing_up => :pass_rope
  :weaver                           | :left  | :readying                            => :pass_rope
  :weaver                           | :right | :handing_up                          => :reach_down
  :weaver                           | _      | :weaving                             => :tie
  :weaver                           | _      | :meeting                             => :hold_rail
  :weaver                           | _      | :leaving                             => :walk_off
  _                                 | _      | _                                    => :wait
}

// Points are measured from the ground under a person, with x toward the gorge from their own bank.
// `facing` is 1 for that way and -1 for the other, and `lean` is in degrees.
pub data Posture {
  hip: Point = Point(0.0, -820.0),
  lean: F64 = 0.0,
  facing: F64 = 1.0,
  near_hand: Point = Point(-20.0, -600.0),
  far_hand: Point = Point(170.0, -620.0),
  near_foot: Point = Point(-100.0, 0.0),
  far_foot: Point = Point(100.0, 0.0),
}

Posture is vector

fn Posture.toward(self, other: Posture, share: F64) -> Posture { self + (other - self) * share }

// From the hip of someone who leans by this many degrees.
pub fn to_shoulder(lean: F64) -> Point { Point(0.0, -470.0).turned(lean.to_radians()) }

// The hands swing around the front of the shoulder. On a straight path, one could pass through it,
// and its elbow would flip.
fn Posture.swinging_to(self, other: Posture, share: F64) -> Posture {
  blend = @toward(other, share)
  Posture {
    ..blend,
    near_hand: blend.hand(@arm(@near_hand).toward(other.arm(other.near_hand), share)),
    far_hand: blend.hand(@arm(@far_hand).toward(other.arm(other.far_hand), share)),
  }
}

// How far a hand is from the shoulder, and its angle below straight ahead.
data Arm { length: F64, angle: F64 }
Arm is vector

fn Arm.toward(self, other: Arm, share: F64) -> Arm { self + (other - self) * share }

fn Posture.arm(self, hand: Point) -> Arm {
  line = hand - @hip - to_shoulder(@lean)
  Arm { length: line.length(), angle: line.y.atan2(line.x * @facing) }
}

fn Posture.hand(self, arm: Arm) -> Point {
  line = Point.polar(arm.length, arm.angle)
  @hip + to_shoulder(@lean) + Point(line.x * @facing, line.y)
}

// The height at which a standing person holds a rope.
pub const grip_height = 860.0

// People ease into a phase's jobs just before it starts, as this goes from 0 to 1.
pub fn readiness(phase: Phase, time: Time) -> F64 {
  ease(between(F64(time), F64(phase.start - 450), F64(phase.start)))
}

// The cutters stay down until the old bridge has dropped away, and stand as this goes from 0 to 1.
pub fn risen(time: Time) -> F64 { ease(between(F64(time - cut_time), 700.0, 1_300.0)) }

pub fn posture(person: Person, rows: Rows, x: Int, time: Time) -> Posture {
  phase = phase_at(time)
  next_phase = Phase.all.get(Int(phase) + 1) else phase
  now = job(person.role, person.side, phase).posture(person, rows, x, time)
  next = job(person.role, person.side, next_phase).posture(person, rows, x, time)
  now.swinging_to(next, readiness(next_phase, time))
}

fn Job.posture(self, person: Person, rows: Rows, x: Int, time: Time) -> Posture {
  // Neighbors are out of step with each other, except when they heave.
  offset = F64(Int(person.role)) * 1.9 + F64(Int(person.side)) * 2.6
  walked = F64(if person.side == :left { x } else { span - x })
  match self {
    :wait => waiting(time, offset)
    :twist => twisting(wave(time, 7, offset))
    :carry => stepping(carrying(rows).letting_go(walked), -walked, 700.0).turned_around()
    :hand_up => handing_up(Phase.handing_up.fraction(time))
    :reach_down => kneeling(-30.0, 35.0, Point(240.0, 190.0))
    :pass_rope => passing_rope(wave(time, 6, offset))
    :heave => heaving(time)
    :tie => stepping(tying(rows, time, offset), walked, 440.0)
    :hold_rail => holding_on(rows)
    :walk_off => stepping(holding_on(rows).letting_go(walked), -walked, 760.0).turned_around()
    :cut => cutting(rows, time).toward(waiting(time, offset), risen(time))
  }
}

fn waiting(time: Time, offset: F64) -> Posture { Posture { lean: 2.0 * wave(time, 1, offset) } }

fn carrying(rows: Rows) -> Posture {
  Posture {
    hip: Point(0.0, -715.0),
    lean: 9.0,
    near_hand: Point(-210.0, -800.0),
    far_hand: Point(330.0, -F64(rows.rail_height)),
  }
}

// At full height, the courier's hand meets that of the weaver who kneels on the terrace.
fn handing_up(share: F64) -> Posture {
  raised = Posture {
    hip: Point(110.0, -825.0),
    lean: 8.0,
    near_hand: Point(240.0, -2_010.0),
    far_hand: Point(200.0, -700.0),
    near_foot: Point(0.0, 0.0),
  }

  lift = ease(between(share, 0.0, 0.3)) - ease(between(share, 0.5, 0.8))
  Posture { near_hand: Point(300.0, -1_200.0) }.swinging_to(raised, lift)
}

fn holding_on(rows: Rows) -> Posture {
  Posture {
    hip: Point(0.0, -750.0),
    near_hand: Point(180.0, -F64(rows.first_line)),
    far_hand: Point(310.0, -F64(rows.rail_height)),
  }
}

// Someone who's this far from the bank ahead takes their hands off the rail before it ends.
fn Posture.letting_go(self, distance: F64) -> Posture {
  @swinging_to(Posture { hip: @hip }, ease(between(distance, 850.0, 330.0)))
}

// The feet move with the distance walked and not with the time, so they don't slide.
fn stepping(upper_body: Posture, walked: F64, stride: F64) -> Posture {
  swing = Point.polar(stride / 4.0, 2.0 * pi * walked / stride)
  Posture {
    ..upper_body,
    near_foot: Point(swing.x, min(swing.y, 0.0) * 0.4),
    far_foot: Point(-swing.x, min(-swing.y, 0.0) * 0.4),
  }
}

fn Posture.turned_around(self) -> Posture {
  Posture {
    hip: mirrored(@hip),
    lean: -@lean,
    facing: -@facing,
    near_hand: mirrored(@near_hand),
    far_hand: mirrored(@far_hand),
    near_foot: mirrored(@near_foot),
    far_foot: mirrored(@far_foot),
  }
}

fn mirrored(point: Point) -> Point { Point(-point.x, point.y) }

// Cord is made by rolling grass between the palms.
fn twisting(roll: F64) -> Posture {
  Posture {
    hip: Point(0.0, -140.0),
    near_hand: Point(370.0 + 45.0 * roll, -440.0),
    far_hand: Point(370.0 - 45.0 * roll, -510.0),
  }
}

fn kneeling(hip_x: F64, lean: F64, hand: Point) -> Posture {
  Posture {
    hip: Point(hip_x, -150.0),
    lean,
    near_hand: hand,
    far_hand: Point(hip_x + 430.0, -90.0),
    near_foot: Point(hip_x, 0.0),
    far_foot: Point(hip_x + 200.0, 0.0),
  }
}

fn passing_rope(swing: F64) -> Posture {
  Posture {
    lean: 3.0 * swing,
    near_hand: Point(210.0 + 110.0 * swing, -grip_height),
    far_hand: Point(210.0 - 110.0 * swing, -grip_height),
  }
}

// The teams lean back while `bridges.hauled` takes in slack, and reach forward while it rests.
fn heaving(time: Time) -> Posture {
  pull = 0.5 - 0.5 * (2.0 * pi * F64(heaves) * Phase.hauling.fraction(time)).cos()
  grip = Point(mix(270.0, 60.0, pull), -grip_height)
  Posture {
    hip: Point(mix(-30.0, -100.0, pull), mix(-770.0, -690.0, pull)),
    lean: mix(8.0, -21.0, pull),
    near_hand: grip,
    far_hand: grip + Point(90.0, 0.0),
    near_foot: Point(-200.0, 0.0),
    far_foot: Point(200.0, 0.0),
  }
}

// One hand steadies the side, and the other takes the cord from the rail to the footway and back.
fn tying(rows: Rows, time: Time, offset: F64) -> Posture {
  stoop = 0.5 + 0.5 * wave(time, 4, offset)
  cord = Point(330.0, mix(-F64(rows.rail_height), 0.0, stoop) - 20.0)
  Posture {
    hip: Point(mix(0.0, -50.0, stoop), mix(-790.0, -200.0, stoop)),
    lean: mix(4.0, 28.0, stoop),
    near_hand: cord + Point(60.0 * wave(time, 4, offset + pi / 2.0), 0.0),
    far_hand: Point(330.0, -F64(rows.first_line)),
  }
}

// The cutters saw at the handrail and any middle cord, and then kneel and saw at the footway until
// it parts. They keep their heads back from the letters.
fn cutting(rows: Rows, time: Time) -> Posture {
  blade = 260.0 + 50.0 * wave(time.clamp(Phase.cutting.start, cut_time), 18, 0.0)
  share = Phase.cutting.fraction(time)
  height = mix(F64(rows.rail_height), F64(rows.first_line), ease(between(share, 0.16, 0.33)))
  standing = Posture { hip: Point(-90.0, -810.0), near_hand: Point(blade, -height - 30.0) }
  lowered = ease(between(share, 0.48, 0.72))
  standing.toward(kneeling(-190.0, 24.0, Point(blade, -60.0)), lowered)
}
