// One crack full of syrup. Only this file can change a crack's path, and only `grow` splits
// gelatin.
import ./cargo { Cargo }
import ./fracture {
  Opening, Tip, easiest_opening, is_clear_of_walls, opening, sharpest_turn,
  steps_a_millimeter_forward,
}
import ./gelatin { Gelatin, Spot }
import ./geometry { Vector, block_height, direction, distance, is_unit, up, xy }
import ./scars { Stitch }

part proofs/crack

// The head is the end that left the needle first. Either end can grow or close.
pub type End = tail | head

// The path runs from the tail to the head.
pub type Crack { pub readonly path: List<Vector>, pub cargo: Cargo = Cargo {} }
  claim @path.size >= 2
  // It stays clear of the sides and the base, and gets no further than one step past the top.
  claim every point in @path { is_clear_of_walls(point) and point.y <= 241.1 }
  // It's all in one piece, with its points a millimeter apart.
  claim every i in 1..@path.size { are_a_step_apart(@path[i - 1], @path[i]) }
  // Any change but growth, even one that's added later, can only take points off an end.
  claim every method except [grow] {
    @path.size <= old @path.size
      and (identical(@path[..], (old @path)[..@path.size])
        or identical(@path[..], (old @path)[old @path.size - @path.size..]))
  }

spec fn are_a_step_apart(a: Vector, b: Vector) -> Bool {
  is_unit(a - b, 1e-9) and is_unit(b - a, 1e-9)
}

// How far the needle reaches up into the block.
pub const needle_height = 10.0

// The nick that a needle leaves.
pub fn Crack.at_needle(x: F64) -> Crack {
  proved require 3.0 <= x <= 397.0
  claim result.cargo == Cargo {}
  claim result.path == [xy(x, 10.0), xy(x, 11.0)]

  Crack { path: [xy(x, needle_height), xy(x, needle_height) + up] }
}

pub fn Crack.point(self, end: End) -> Vector {
  claim identical(result, if end == :tail { @path[0] } else { @path[@path.size - 1] })

  @inward(end, 0)
}

// The crack's last millimeter at one end, pointing outward.
spec fn Crack.last_millimeter(self, end: End) -> Vector {
  last = @path.size - 1
  if end == :tail { @path[0] - @path[1] } else { @path[last] - @path[last - 1] }
}

fn Crack.inward(self, end: End, steps: Int) -> Vector {
  if end == :tail { @path[steps] } else { @path[@path.size - 1 - steps] }
}

pub fn Crack.has_syrup(self) -> Bool {
  claim result == (@cargo != Cargo {})

  @cargo.syrup > 0
}

// A tail that's still in the needle's hole doesn't grow.
pub fn Crack.is_plugged(self) -> Bool { @point(:tail).y == needle_height }

pub spec fn is_buried(crack: Crack) -> Bool {
  crack.path[0].y < 240.0 and crack.path[crack.path.size - 1].y < 240.0
}

pub fn has_surfaced(crack: Crack) -> Bool {
  claim result == not is_buried(crack)

  crack.point(crack.upper_end()).y >= block_height
}

pub fn Crack.length(self) -> F64 { F64(@path.size - 1) }
pub fn Crack.middle(self) -> Vector { @path[@path.size / 2] }

// How much higher this end is than the other.
pub fn Crack.rise(self, end: End) -> F64 {
  climb = @point(:head).y - @point(:tail).y
  if end == :head { climb } else { -climb }
}

pub fn Crack.upper_end(self) -> End {
  if @rise(:head) >= 0.0 { :head } else { :tail }
}

pub fn Crack.lower_end(self) -> End {
  if @rise(:head) >= 0.0 { :tail } else { :head }
}

// The stress that the syrup puts on one end. Syrup that's crowded into a short crack presses on
// both. Being light, it also floats from the lower end to the upper, but can at most take all of
// its pressure with it.
pub fn Crack.drive(self, end: End) -> F64 {
  pressure = min(600.0 * F64(@cargo.syrup) / (@length() * @length().sqrt()), 260.0)
  lift = min(0.175 * @length() * @height() / (@height() + 8.0).sqrt(), pressure)
  if end == @upper_end() { pressure + lift } else { pressure - lift }
}

// How far the syrup has to float. A sill that has turned up at both ends is measured from its
// middle, so that it drains into one of them and doesn't hang between the two.
fn Crack.height(self) -> F64 {
  top = @upper_end()
  max(@rise(top), @point(top).y - @middle().y - 2.0)
}

pub fn Crack.tip(self, end: End) -> Tip {
  // A tip has its own end's place and drive, and points the way that the crack runs there.
  claim identical(result.point, @point(end)) and identical(result.drive, @drive(end))
  claim is_unit(result.heading, 1e-13) and is_close(result.heading, @last_millimeter(end))

  proof normalizing_changes_little(@last_millimeter(end))
  Tip { point: @point(end), heading: direction(@inward(end, 1), @point(end)), drive: @drive(end) }
}

spec fn is_close(a: Vector, b: Vector) -> Bool {
  (a.x - b.x).abs() <= 1e-8 and (a.y - b.y).abs() <= 1e-8
}

// The way that this end is closest to growing.
pub fn Crack.prospect(self, end: End, gelatin: Gelatin) -> Opening? {
  tip = @tip(end)
  easiest_opening(tip, gelatin.spot_at(tip.point, tip.heading))
}

// A way to grow that the gelatin is too strong for.
pub type Hold = Opening where it.stress <= it.strength

// The opening that an end took, or else the one that came closest, unless walls blocked them all.
pub type Attempt = grew(Opening) | held(Hold?)

// Grows one end by a millimeter if it can.
pub fn Crack.grow(edit self, end: End, gelatin: Gelatin) -> Attempt {
  proved require @point(end).y < 240.0

  spec tip = old @tip(end)
  spec spot = gelatin.spot_at(tip.point, tip.heading)

  // It grows only when the stress beats the gelatin, and then by just that one step.
  claim if result is :grew(taken) {
    taken.stress > taken.strength
      and identical(
        @path,
        if end == :head { old @path + [taken.to] } else { [taken.to] + old @path },
      )
      and any turn in -sharpest_turn..sharpest_turn + 1 {
        identical(opening(tip, spot, turn), some(taken))
      }
  }

  claim if result is :held(_) { identical(@path, old @path) }

  // If any turn can open then it does grow, and no turn opens more easily than the one it takes.
  claim every turn in -sharpest_turn..sharpest_turn + 1 {
    if opening(tip, spot, turn) is some(other) and other.stress > other.strength {
      result is :grew(taken) and taken.stress - taken.strength >= other.stress - other.strength
    }
  }

  // No one step turns back or breaks out through a wall, and growing doesn't change what it holds.
  claim if result is :grew(taken) {
    is_clear_of_walls(taken.to) and (taken.to - tip.point).dot(tip.heading) >= -1e-9
  }

  claim @cargo == old @cargo

  way = @prospect(end, gelatin) else return :held(none)
  if way.ease() <= 0 { return :held(way) }
  proof openings_are_steps(tip, spot)
  proof a_step_is_short(tip.point, way.to)
  if end == :head { @path.push(way.to) } else { @path.insert(0, way.to) }
  :grew(way)
}

// Closes the last millimeter at one end, and returns the scar that it leaves.
pub fn Crack.pinch(edit self, end: End) -> Stitch? {
  claim (result is none) == (old @path.size == 2)
  claim if result is none { identical(@path, old @path) }
  claim if result is not none {
    identical(@path[..], if end == :tail { (old @path)[1..] } else { (old @path)[..@path.size] })
  }

  claim @cargo == old @cargo

  if @path.size == 2 { return none }
  tip = @tip(end)
  _ = @path.remove(if end == :tail { 0 } else { @path.size - 1 })
  Stitch { point: tip.point, heading: tip.heading }
}

// Whether the head has just turned abruptly from steep to flat, as it does at a stiff layer. It
// has to be above the rest of the crack, or a sheet that split off there would only drain back.
pub fn Crack.has_elbow(self) -> Bool {
  middle_of_rest = @path[(@path.size - 1) / 2]
  @path.size > 8
    and @point(:head).y >= @point(:tail).y
    and @point(:head).y - middle_of_rest.y >= level_gap
    and (@inward(:head, 0).y - @inward(:head, 1).y).abs() < 0.35
    and @inward(:head, 3).y - @inward(:head, 4).y > 0.75
}

// Makes the head's last millimeter a crack of its own, with a drop in it, which can spread both
// ways.
pub fn Crack.split_off_head(edit self) -> Crack {
  require @path.size > 2
  claim identical(@path[..], (old @path)[..old @path.size - 1])
  claim identical(result.path[..], (old @path)[old @path.size - 2..])
  claim if old @has_elbow() { runs_into(self, result) and gathers_in(self, result) }
  claim result.cargo.syrup == min(old @cargo.syrup, 1)
  claim @cargo.syrup + result.cargo.syrup == old @cargo.syrup
  claim @cargo.glitter + result.cargo.glitter == old @cargo.glitter

  sheet = Crack { path: @path[@path.size - 2..], cargo: @cargo.drip() }
  @path.truncate(@path.size - 1)
  sheet
}

// What it means to meet: an end of `crack` is less than 2.5 mm from a point of `other`.
pub spec fn runs_into(crack: Crack, other: Crack) -> Bool {
  any point in other.path {
    (crack.path[0] - point).length() < 2.5
      or (crack.path[crack.path.size - 1] - point).length() < 2.5
  }
}

// Whether either end of this crack has run into the other.
pub fn Crack.touches(self, other: Crack) -> Bool {
  claim result == runs_into(self, other)

  other.passes_near(@point(:head)) or other.passes_near(@point(:tail))
}

fn Crack.passes_near(self, point: Vector) -> Bool {
  proved require is_in_block(point)
  claim result == any own in @path { (point - own).length() < 2.5 }

  prove every at, own in @path {
    if (point - own).length() < 2.5 { distance(@middle(), point) < @length() / 2.0 + 4.0 }
  } by {
    near_the_path_is_near_the_middle(self, at, point)
  }

  distance(@middle(), point) < @length() / 2.0 + 4.0
    and @path.any(own => distance(own, point) < 2.5)
}

// Heights that differ by less than this are level. It's the width of the seam that sills share.
const level_gap = 3.0

spec fn top_of(crack: Crack) -> F64 { max(crack.path[0].y, crack.path[crack.path.size - 1].y) }
spec fn middle_of(crack: Crack) -> F64 { crack.path[crack.path.size / 2].y }

// Which way syrup goes between two cracks: to the one whose upper end is 3 mm higher, or else whose
// middle is, or else to the fuller. If they're just as full, any difference in height will do.
pub spec fn gathers_in(from: Crack, into: Crack) -> Bool {
  lead = top_of(into) - top_of(from)
  climb = middle_of(into) - middle_of(from)
  is_fuller =
    into.cargo.syrup > from.cargo.syrup or (into.cargo.syrup == from.cargo.syrup and climb > 0.0)
  lead >= 3.0 or (lead > -3.0 and (climb >= 3.0 or (climb > -3.0 and is_fuller)))
}

// It doesn't matter which of two cracks ran into the other.
spec fn have_met(a: Crack, b: Crack) -> Bool { runs_into(a, b) or runs_into(b, a) }

// Syrup floats upward, or else gathers in the fuller crack, and only if that's still open.
pub spec fn can_drain(from: Crack, into: Crack) -> Bool {
  have_met(from, into) and gathers_in(from, into) and into.cargo.syrup > 0
}

// Losing syrup doesn't stop a crack from draining.
pub proof fn drains_on_with_less(from: Crack, later: Crack, into: Crack) {
  require can_drain(from, into), identical(later.path, from.path)
  require later.cargo.syrup <= from.cargo.syrup
  claim can_drain(later, into)
}

// Whether two cracks lie as level as sills in one seam do.
pub spec fn lie_level(a: Crack, b: Crack) -> Bool {
  every own in a.path {
    every theirs in b.path { (theirs.y - own.y).abs() < 3.0 }
  }
}

// Whether this crack would drain into the other, if they met. Syrup floats to the higher one. If
// they're level it goes to the fuller, so that each drop that passes keeps it going that way.
pub fn Crack.yields_to(self, other: Crack) -> Bool {
  claim result == gathers_in(self, other)
  claim if result and lie_level(self, other) { @cargo.syrup <= other.cargo.syrup }

  lead = other.top() - @top()
  if lead.abs() >= level_gap { return lead > 0.0 }
  climb = other.middle().y - @middle().y
  if climb.abs() >= level_gap or other.cargo.syrup == @cargo.syrup { return climb > 0.0 }
  other.cargo.syrup > @cargo.syrup
}

fn Crack.top(self) -> F64 { max(@point(:tail).y, @point(:head).y) }
