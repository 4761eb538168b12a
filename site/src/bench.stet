// The block with the syringe under it and the player's hands on it, moved on a tick at a time.
import ./block { Block, Spurt }
import ./cargo { Cargo }
import ./crack { Crack }
import ./gelatin { Gelatin }
import ./geometry { Vector, right_edge }
import ./grip { Grip, Paddles, tick_seconds }
import ./pocket { Pocket }

// The syringe and the vents pass a drop on every second tick, so a shot takes a second.
pub const drops_in_a_shot = 30

// The needle's place along the base, in millimeters.
pub const leftmost_needle = 20
pub const rightmost_needle = right_edge - leftmost_needle
pub type NeedleX = Int where leftmost_needle <= it <= rightmost_needle

pub type Bench {
  // What the syringe held at the start.
  pub readonly supply: Cargo,
  pub readonly syringe: Cargo,
  pub readonly block: Block,
  pub readonly needle_x: NeedleX,
  pub readonly ticks: Int = 0,
  pub paddles: Paddles = Paddles {},
  pub thumb: Vector? = none,
  pub is_plunger_held: Bool = false,
  drops_due: Int = 0,
}
  // Whatever has left the syringe has gone into the block.
  claim @syringe.syrup + @block.injected.syrup == @supply.syrup
  claim @syringe.glitter + @block.injected.glitter == @supply.glitter
  // The syringe stays evenly mixed, with a fleck in every second drop.
  claim (2 * @syringe.glitter - @syringe.syrup).abs() <= 1
  // Nothing changes a layer once the block is poured.
  claim every method { identical(@block.gelatin.layers, old @block.gelatin.layers) }
  // Nothing changes which scars it was poured with, either.
  claim every method { identical(@block.poured_scars, old @block.poured_scars) }
  // Only time moves syrup or cracks. The controls don't, even one that's added later, though
  // healing clears away a crack that's empty.
  claim every method except [tick] {
    @supply == old @supply
      and @syringe == old @syringe
      and identical(@block.vents, old @block.vents)
  }
  claim every method except [tick, heal] { identical(@block.pockets, old @block.pockets) }

pub fn Bench.new(gelatin: Gelatin, drops: Size, needle_x: NeedleX) -> Bench {
  claim result.syringe.syrup == drops and result.block.pockets.is_empty()
  claim identical(result.block.poured_scars, gelatin.scars)

  supply = Cargo.mixed(drops)
  Bench { supply, syringe: supply, block: Block(gelatin), needle_x }
}

pub fn Bench.seconds(self) -> F64 { F64(@ticks) * tick_seconds }

// Starts a shot. It goes on past its end for as long as the plunger is held.
pub fn Bench.shoot(edit self) {
  @drops_due = min(@drops_due + drops_in_a_shot, @syringe.syrup)
}

pub fn Bench.is_pumping(self) -> Bool {
  (@is_plunger_held or @drops_due > 0) and not @syringe.is_empty()
}

// The needle stays put while it's pumping, or it would nick the block at every millimeter.
pub fn Bench.move_needle(edit self, x: NeedleX) {
  claim @needle_x == if old @is_pumping() { old @needle_x } else { x }

  if not @is_pumping() { @needle_x = x }
}

pub fn Bench.jiggle(edit self) { @block.gelatin.grip.jiggle(1.0) }

pub fn Bench.heal(edit self) {
  // The needle, the hands and any shot that's under way stay as they are.
  claim identical(self, Bench { ..old self, block: @block })

  // The gelatin is as it was poured, apart from the hands on it and the cracks that hold syrup.
  claim identical(@block.gelatin, Gelatin { ..old @block.gelatin, scars: old @block.poured_scars })
  claim identical(@block.pockets, (old @block.pockets).filter(it => it.crack.has_syrup()))

  @block.heal()
}

// Returns the drops that erupted.
pub fn Bench.tick(edit self) -> List<Spurt> {
  claim @supply == old @supply and @ticks == old @ticks + 1

  // A drop goes in on every second tick of pumping, where the needle is, and at no other time.
  claim @needle_x == old @needle_x
  claim before Block.inject(_, x, _) { x == F64(old @needle_x) }
  claim @syringe.syrup
    == old @syringe.syrup - (if old @is_pumping() and @ticks % 2 == 0 { 1 } else { 0 })

  // The vents run on every second tick too.
  claim Block.erupt.calls.size == (if @ticks % 2 == 0 { 1 } else { 0 })

  // Injecting, moving and erupting each take up the cracks just as they were left, so nothing else
  // passes syrup between them.
  claim before Block.inject(block, _, _) { are_as_left(block.pockets, old @block.pockets) }
  claim before Block.move_cracks(block, _) { are_as_left(block.pockets, old @block.pockets) }
  claim before Block.erupt(block) { are_as_left(block.pockets, old @block.pockets) }
  claim are_as_left(@block.pockets, old @block.pockets)

  // The block follows the hands once, and then every tip feels it as it is, ringing and all.
  claim identical(@block.gelatin.layers, old @block.gelatin.layers)
  claim identical(@block.gelatin.grip, ticked(old @block.gelatin.grip, old @paddles, old @thumb))
  claim Block.move_cracks.calls.size == 1
  claim before Block.move_cracks(block, _) {
    identical(block.gelatin.scars, old @block.gelatin.scars)
  }

  claim before Crack.grow(_, _, felt) {
    identical(felt.layers, old @block.gelatin.layers)
      and identical(felt.grip, ticked(old @block.gelatin.grip, old @paddles, old @thumb))
  }

  @ticks += 1
  passes_drops = @ticks % 2 == 0
  pumping_at = if @is_pumping() { some(F64(@needle_x)) } else { none }
  if passes_drops and pumping_at is some(x) {
    @block.inject(x, @syringe.drip())
    @drops_due = max(@drops_due - 1, 0)
  }

  @block.gelatin.grip.tick(@paddles, @thumb)
  @block.move_cracks(pumping_at)
  if passes_drops { @block.erupt() } else { [] }
}

// Whether the cracks are as the latest stage of a tick left them.
spec fn are_as_left(pockets: [Pocket], at_first: [Pocket]) -> Bool {
  if Block.erupt called {
    last Block.erupt(left) returned _ and identical(pockets, left.pockets[..])
  } else if Block.move_cracks called {
    last Block.move_cracks(left, _) returned _ and identical(pockets, left.pockets[..])
  } else if Block.inject called {
    last Block.inject(left, _, _) returned _ and identical(pockets, left.pockets[..])
  } else {
    identical(pockets, at_first)
  }
}

spec fn ticked(grip: Grip, paddles: Paddles, thumb: Vector?) -> Grip {
  var later = grip
  later.tick(paddles, thumb)
  later
}
