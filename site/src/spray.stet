// The fountain over a vent, and the glitter that settles from it. This is only for show: the block
// has already counted each drop as erupted.
import random { Rng }
import ./block { Spurt }
import ./cargo { Cargo }
import ./geometry { Vector, block_width, xy }
import ./grip { tick_seconds }

// `point` is measured from the top of the block at its left side.
pub data Speck { point: Vector, velocity: Vector }

pub type Spray {
  pub readonly drops: List<Speck> = [],
  // A fleck stays in the list once it has landed, so there's one for each that has erupted.
  pub readonly flecks: List<Speck> = [],
  drops_by_vent: Map<Int, Int> = Map(),
  rng: Rng = random.new(1),
}

pub fn Spray.new() -> Spray { Spray {} }

// How far a mound of so many drops spreads to each side of its vent.
pub fn mound_reach(drops: Int) -> F64 { 10.0 + 4.2 * F64(drops).sqrt() }

// Glitter is thrown wider as the mound grows, so that it lands all across it.
pub fn Spray.add(edit self, spurt: Spurt) {
  edit spilled = @drops_by_vent.get_or_insert(spurt.vent, 0)
  spilled += spurt.drop.syrup
  spread = 1.8 * mound_reach(spilled)
  for _ in 0..spurt.drop.syrup { @drops.push(launch(edit @rng, spurt.vent, 34.0)) }
  for _ in 0..spurt.drop.glitter { @flecks.push(launch(edit @rng, spurt.vent, spread)) }
}

// Most specks go nearly straight up, and fewer the wider they go.
fn launch(edit rng: Rng, vent: Int, spread: F64) -> Speck {
  velocity = xy(spread * (rng.float() - rng.float()), 90.0 + 75.0 * rng.float())
  Speck { point: xy(F64(vent), 0.1), velocity }
}

// Glitter is light, and flutters down more slowly than syrup.
pub fn Spray.tick(edit self) {
  for edit drop in @drops { drop.fly(330.0, 0.4) }
  @drops.retain(drop => not drop.has_landed())
  for edit fleck in @flecks { fleck.fly(130.0, 1.7) }
}

pub fn Speck.has_landed(self) -> Bool { @point.y <= 0.0 }

fn Speck.fly(edit self, gravity: F64, drag: F64) {
  if @has_landed() { return }
  @velocity -= (xy(0.0, gravity) + @velocity * drag) * tick_seconds
  moved = @point + @velocity * tick_seconds
  @point = xy(moved.x.clamp(3.0, block_width - 3.0), max(moved.y, 0.0))

  // It turns back at a side, or specks would line up there.
  if @point.x != moved.x { @velocity.x = -@velocity.x }
}

test "every fleck lands on the block, and the drops are gone" {
  var spray = Spray()
  for _ in 0..40 {
    spray.add(Spurt { vent: 3, drop: Cargo { syrup: 1, glitter: 1 } })
  }

  for _ in 0..5 * 60 { spray.tick() }
  expect spray.drops.is_empty() and spray.flecks.size == 40
  expect spray.flecks.all(fleck => fleck.has_landed() and 0.0 < fleck.point.x < 40.0)
}
