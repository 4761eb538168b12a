// The rule of growth: a crack grows only when the stress at its tip beats the gelatin there, and it
// turns in the direction that opens most easily.
import ./gelatin { Spot }
import ./geometry { Vector, at_angle, block_width }

// A crack grows a millimeter at a time. Each time it weighs 61 turns, up to a right angle either
// way. They're closest together near straight ahead, so that it can bend gently.
pub const sharpest_turn = 30
pub type Turn = Int where -sharpest_turn <= it <= sharpest_turn

fn radians(turn: Int) -> F64 { (F64(turn * turn.abs()) / 10.0).to_radians() }

const rotations = List.filled_by(2 * sharpest_turn + 1, i => at_angle(radians(i - sharpest_turn)))

// `drive` is the stress that the syrup puts on the gelatin straight ahead.
pub data Tip { point: Vector, heading: Vector, drive: F64 }

// One way that a tip could grow. Its stress and strength are whole thousandths of a Stress's unit,
// so that they compare exactly.
pub data Opening { to: Vector, stress: i32, strength: i32 }

pub fn Opening.ease(self) -> Int { Int(@stress) - Int(@strength) }

// Cracks stay off the paddles and the base, and can only leave by the top.
pub fn is_within_walls(point: Vector) -> Bool {
  3.0 <= point.x <= block_width - 3.0 and point.y >= 3.0
}

// What would come of one turn. It's none if a wall is in the way.
pub fn opening(tip: Tip, spot: Spot, turn: Turn) -> Opening? {
  heading = tip.heading.rotate(rotations[turn + sharpest_turn])
  to = tip.point + heading
  if not is_within_walls(to) { return none }

  // The syrup is lighter than the gelatin, so it leans a little upward, and is loath to sink.
  buoyancy = heading.y * (if heading.y > 0.0 { 8.0 } else { 150.0 })
  stress = tip.drive * share_of_drive(turn) + spot.stress_at(to).pull_across(heading) + buoyancy
  Opening { to, stress: thousandths(stress), strength: thousandths(spot.strength(to, heading)) }
}

// A tip focuses the syrup's push straight ahead, and about three fifths of it reaches the sides.
fn share_of_drive(turn: Turn) -> F64 {
  bend = radians(turn).powi(2)
  1.0 - 0.4 * bend / (bend + 0.09)
}

fn thousandths(amount: F64) -> i32 {
  i32((amount * 1000.0).to_int_clamped(-1_000_000_000, 1_000_000_000))
}

// The turn that opens most easily, or that comes closest if none will open. It's none if the walls
// block them all.
pub fn easiest_opening(tip: Tip, spot: Spot) -> Opening? {
  claim if result is some(easiest) {
    any turn in -sharpest_turn..sharpest_turn + 1 {
      identical(opening(tip, spot, turn), some(easiest))
    }
  }

  claim every turn in -sharpest_turn..sharpest_turn + 1 {
    if opening(tip, spot, turn) is some(other) {
      result is some(easiest) and easiest.ease() >= other.ease()
    }
  }

  var best: Opening? = none
  for turn in -sharpest_turn..sharpest_turn + 1 {
    candidate = opening(tip, spot, turn) else continue
    if best is some(so_far) and so_far.ease() >= candidate.ease() { continue }
    best = candidate
  }

  best
}
