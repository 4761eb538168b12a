// The rule of growth: a crack grows only when the stress at its tip beats the gelatin there, and it
// turns in the direction that opens most easily.
import ./gelatin { Spot }
import ./geometry { Vector, at_angle, block_width, is_unit, xy }

part proofs/fracture

// A crack grows a millimeter at a time. Each time it weighs 61 turns, up to a right angle either
// way. They're closest together near straight ahead, so that it can bend gently.
pub const sharpest_turn = 30
pub type Turn = Int where -sharpest_turn <= it <= sharpest_turn

fn radians(turn: Int) -> F64 { (F64(turn * turn.abs()) / 10.0).to_radians() }

const rotations = List.filled_by(2 * sharpest_turn + 1, i => at_angle(radians(i - sharpest_turn)))

// A proof can't follow a sine, so the build works this out: there are 61 different turns, from a
// right angle one way, through straight ahead, to a right angle the other.
const is_a_fan: Bool = rotations.size == 61
  and rotations.all(it => 0.0 <= it.x <= 1.0 and it.y.abs() <= 1.0)
  and rotations.all(it => (it.length_squared() - 1.0).abs() <= 1e-15)
  and (every i in 1..61 { rotations[i - 1].y < rotations[i].y })
  and rotations[0].y == -1.0
  and rotations[30] == xy(1.0, 0.0)
  and rotations[60].y == 1.0

claim is_a_fan

// `drive` is the stress that the syrup puts on the gelatin straight ahead.
pub data Tip { point: Vector, heading: Vector, drive: F64 }

// One way that a tip could grow. Its stress and strength are whole thousandths of a Stress's unit,
// so that they compare exactly.
pub data Opening { to: Vector, stress: i32, strength: i32 }

pub fn Opening.ease(self) -> Int { Int(@stress) - Int(@strength) }

// A stress or a strength to the nearest whole unit, which is how the gauge shows it.
pub fn in_whole_units(amount: Int) -> Int { (amount + 500).floor_div(1000) }

expect [160_499, 160_500, -501].map(in_whole_units) == [160, 161, -1]

// Cracks stay off the paddles and the base, and can only leave by the top.
fn is_within_walls(point: Vector) -> Bool { 3.0 <= point.x <= block_width - 3.0 and point.y >= 3.0 }

// The walls as the claims know them, kept apart from the code's test so that it can't move them.
pub spec fn is_clear_of_walls(point: Vector) -> Bool {
  point.x >= 3.0 and point.x <= 397.0 and point.y >= 3.0
}

// Where a turn would take a tip.
pub spec fn landing(tip: Tip, turn: Turn) -> Vector {
  tip.point + tip.heading.rotate(rotations[turn + 30])
}

// Whichever turn a tip in the block takes, it goes a millimeter, and turns a right angle at most.
pub proof fn steps_a_millimeter_forward(tip: Tip, turn: Turn) {
  require is_clear_of_walls(tip.point), tip.point.y <= 240.0, is_unit(tip.heading, 1e-13)

  spec step = landing(tip, turn) - tip.point
  claim is_unit(step, 1e-10) and step.dot(tip.heading) >= -1e-9

  // Every rotation has a length of 1 and points forward.
  prove is_a_fan
  spec rotation = rotations[turn + 30]
  turning_keeps_length(tip.heading, rotation)
  stepping_keeps_length(tip.point, tip.heading.rotate(rotation), tip.heading)
}

// What would come of one turn.
pub fn opening(tip: Tip, spot: Spot, turn: Turn) -> Opening? {
  // Nothing but a wall rules a turn out.
  claim (result is not none) == is_clear_of_walls(landing(tip, turn))
  claim if result is some(way) { identical(way.to, landing(tip, turn)) }

  heading = tip.heading.rotate(rotations[turn + sharpest_turn])
  to = tip.point + heading
  if not is_within_walls(to) { return none }

  // The syrup is lighter than the gelatin, so it leans a little upward, and is loath to sink.
  buoyancy = heading.y * (if heading.y > 0.0 { 8.0 } else { 150.0 })
  stress = tip.drive * share_of_drive(turn) + spot.stress_at(to).pull_across(heading) + buoyancy
  Opening { to, stress: thousandths(stress), strength: thousandths(spot.strength(to, heading)) }
}

// A tip focuses the syrup's push straight ahead, and about three fifths of it reaches the sides.
fn share_of_drive(turn: Turn) -> F64 {
  bend = radians(turn).powi(2)
  1.0 - 0.4 * bend / (bend + 0.09)
}

fn thousandths(amount: F64) -> i32 {
  i32((amount * 1000.0).to_int_clamped(-1_000_000_000, 1_000_000_000))
}

// The turn that opens most easily, or that comes closest if none will open. It's none if the walls
// block them all.
pub fn easiest_opening(tip: Tip, spot: Spot) -> Opening? {
  claim if result is some(easiest) {
    any turn in -sharpest_turn..sharpest_turn + 1 {
      identical(opening(tip, spot, turn), some(easiest))
    }
  }

  claim every turn in -sharpest_turn..sharpest_turn + 1 {
    if opening(tip, spot, turn) is some(other) {
      result is some(easiest) and easiest.ease() >= other.ease()
    }
  }

  var best: Opening? = none
  for turn in -sharpest_turn..sharpest_turn + 1 {
    candidate = opening(tip, spot, turn) else continue
    if best is some(so_far) and so_far.ease() >= candidate.ease() { continue }
    best = candidate
  }

  best
}
