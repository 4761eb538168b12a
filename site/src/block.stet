// The block and everything in it. Its claims are the rule of counting: all the syrup and glitter
// that's been injected is either inside the block or erupted.
import ./cargo { Cargo }
import ./crack { Crack, End, can_drain, drains_on_with_less, has_surfaced, is_buried, lie_level }
import ./gelatin { Gelatin }
import ./geometry { column_of, xy }
import ./pocket { Pocket, advance, glitter_in, keeps_pace, syrup_in }
import ./scars { Scars }

// A drop that has just erupted. A vent is named by how many millimeters it is from the left side.
pub data Spurt { vent: Int, drop: Cargo }

pub type Block {
  pub gelatin: Gelatin,
  // The scars that came with the block, which never heal.
  pub readonly poured_scars: Scars,
  pub readonly pockets: List<Pocket> = [],
  pub readonly vents: Map<Int, Cargo> = Map(),
  pub readonly injected: Cargo = Cargo {},
}
  claim @injected.syrup == @pockets.sum(syrup_in) + @vents.values().sum(spill => spill.syrup)
  claim @injected.glitter == @pockets.sum(glitter_in) + @vents.values().sum(spill => spill.glitter)
  claim every pocket in @pockets { keeps_pace(pocket) }
  claim every method { identical(@poured_scars, old @poured_scars) }
  // A crack that has just gained or lost syrup isn't stuck.
  claim every method except [move_cracks, heal] {
    every at, before in old @pockets {
      syrup_in(@pockets[at]) == syrup_in(before) or not @pockets[at].is_stuck()
    }
  }
  // No other method, even one that's added later, takes anything out of the block or a crack.
  claim every method except [erupt] { identical(@vents, old @vents) }
  claim every method except [erupt, move_cracks, move_crack, heal] {
    @pockets.size >= old @pockets.size and every at, before in old @pockets {
      is_unmoved(@pockets[at], before)
        and syrup_in(@pockets[at]) >= syrup_in(before)
        and glitter_in(@pockets[at]) >= glitter_in(before)
    }
  }

// Whatever has become of its cargo, the crack lies where it did, and is as near to its next try.
spec fn is_unmoved(pocket: Pocket, before: Pocket) -> Bool {
  identical(pocket.crack.path, before.crack.path) and identical(pocket.progress, before.progress)
}

pub fn Block.new(gelatin: Gelatin) -> Block {
  claim result.injected == Cargo {} and result.pockets.is_empty()
  claim identical(result.gelatin, gelatin) and identical(result.poured_scars, gelatin.scars)

  Block { gelatin, poured_scars: gelatin.scars }
}

pub fn Block.inside(self) -> Cargo {
  claim result.syrup + @vents.values().sum(spill => spill.syrup) == @injected.syrup
  claim result.glitter + @vents.values().sum(spill => spill.glitter) == @injected.glitter

  Cargo { syrup: @pockets.sum(syrup_in), glitter: @pockets.sum(glitter_in) }
}

pub fn Block.erupted(self) -> Cargo {
  claim result.syrup + @pockets.sum(syrup_in) == @injected.syrup
  claim result.glitter + @pockets.sum(glitter_in) == @injected.glitter

  spills = @vents.values()
  Cargo { syrup: spills.sum(spill => spill.syrup), glitter: spills.sum(spill => spill.glitter) }
}

// Adds to the crack that's open at the needle, or starts one there.
pub fn Block.inject(edit self, needle_x: F64, dose: Cargo) {
  proved require 3.0 <= needle_x <= 397.0
  claim @injected.syrup == old @injected.syrup + dose.syrup
  claim @injected.glitter == old @injected.glitter + dose.glitter
  claim identical(@vents, old @vents) and identical(@gelatin, old @gelatin)

  // Syrup enters at the needle's point, and nowhere else.
  claim @pockets.size >= old @pockets.size
  claim every at, before in old @pockets {
    identical(@pockets[at], before)
      or (starts_at_needle(before.crack, needle_x) and is_unmoved(@pockets[at], before))
  }

  claim if any before in old @pockets { starts_at_needle(before.crack, needle_x) } {
    @pockets.size == old @pockets.size
  } else {
    @pockets.size == old @pockets.size + 1
      and @pockets[@pockets.size - 1].crack.path == [xy(needle_x, 10.0), xy(needle_x, 11.0)]
  }

  if @pockets.find_where(pocket => is_on_needle(pocket.crack, needle_x)) is some(at) {
    @pockets[at].fill(dose)
  } else {
    var crack = Crack.at_needle(needle_x)
    crack.cargo = dose
    @pockets.push(Pocket { crack })
  }

  @injected.add(dose)
}

spec fn starts_at_needle(crack: Crack, needle_x: F64) -> Bool {
  crack.path[0] == xy(needle_x, 10.0)
}

fn is_on_needle(crack: Crack, needle_x: F64) -> Bool {
  claim result == starts_at_needle(crack, needle_x)

  crack.is_plugged() and crack.point(:tail).x == needle_x
}

// Lets a drop out of each crack that has reached the top.
pub fn Block.erupt(edit self) -> List<Spurt> {
  claim @injected == old @injected

  // What leaves the block is just what's reported.
  claim @pockets.sum(syrup_in) + result.sum(spurt => spurt.drop.syrup) == old @pockets.sum(syrup_in)
  claim @pockets.sum(glitter_in) + result.sum(spurt => spurt.drop.glitter)
    == old @pockets.sum(glitter_in)

  // Nothing erupts from a crack that's still buried, and one drop does from any other that has one.
  claim @pockets.size == old @pockets.size and identical(@gelatin, old @gelatin)
  claim every at, before in old @pockets {
    is_unmoved(@pockets[at], before)
      and if is_buried(before.crack) {
        @pockets[at].crack.cargo == before.crack.cargo
      } else {
        syrup_in(@pockets[at]) == max(syrup_in(before) - 1, 0)
          and glitter_in(@pockets[at]) <= glitter_in(before)
      }
  }

  // A drop comes out where a crack breaks the top, and its glitter is counted at that vent.
  claim every spurt in result {
    any before in old @pockets { opens_at(before.crack, spurt.vent) }
  }

  claim every vent: Int {
    glitter_at(@vents, vent)
      == glitter_at(old @vents, vent)
        + result.sum(spurt => if spurt.vent == vent { spurt.drop.glitter } else { 0 })
  }

  var spurts = List<Spurt>()
  for at in 0..@pockets.size {
    crack = @pockets[at].crack
    if not crack.has_syrup() or not has_surfaced(crack) { continue }
    vent = column_of(crack.point(crack.upper_end()).x)
    drop = @pockets[at].drip()
    @vents.get_or_insert(vent, Cargo {}).add(drop)
    spurts.push(Spurt { vent, drop })
  }

  spurts
}

spec fn opens_at(crack: Crack, vent: Int) -> Bool {
  any end: End {
    crack.point(end).y >= 240.0 and crack.point(end).x.to_int() == some(vent)
  }
}

spec fn glitter_at(vents: Map<Int, Cargo>, vent: Int) -> Int { vents.get(vent)?.glitter else 0 }

// Clears away the scars that cracks have left, and the empty cracks that would leave more. A crack
// with syrup in it stays open, or that syrup would be neither inside the block nor erupted.
pub fn Block.heal(edit self) {
  claim identical(@gelatin.scars, @poured_scars) and differs_only_in_scars(@gelatin, old @gelatin)
  claim identical(@pockets, (old @pockets).filter(pocket => pocket.crack.has_syrup()))

  // Not a drop or a fleck goes missing.
  claim @inside() == old @inside() and @injected == old @injected

  @gelatin.scars = @poured_scars
  @pockets.retain(pocket => pocket.crack.has_syrup())
}

pub fn Block.can_heal(self) -> Bool {
  @gelatin.scars != @poured_scars or @pockets.any(pocket => not pocket.crack.has_syrup())
}

// Moves every crack on by a tick. A needle that's pumping holds the tail of its crack open.
pub fn Block.move_cracks(edit self, pumping_at: F64?) {
  claim @injected == old @injected and identical(@vents, old @vents)

  // Each crack has just one move.
  claim Block.move_crack.calls.size == old @pockets.size
  claim before Block.move_crack(_, at, _) { at == Block.move_crack.calls.size }

  // Nothing happens to a crack before, between or after the moves, unless it's empty and is
  // dropped.
  claim before Block.move_crack(block, _, _) { are_as_moved(block.pockets, old @pockets) }
  claim if Block.move_crack never called {
    @pockets.is_empty()
  } else {
    last Block.move_crack(moved, _, _) returned _
      and identical(@pockets, moved.pockets.filter(is_open))
  }

  // Every tip feels the same layers and the same hands. Only the scars change along the way.
  claim differs_only_in_scars(@gelatin, old @gelatin)
  claim before Crack.grow(_, _, felt) { differs_only_in_scars(felt, old @gelatin) }

  for at in 0..@pockets.size {
    invariant are_as_moved(@pockets, old @pockets)

    @move_crack(at, pumping_at)
  }

  @pockets.retain(is_open)
}

fn is_open(pocket: Pocket) -> Bool { pocket.crack.has_syrup() or pocket.crack.path.size > 2 }

// Whether the cracks are as the latest move left them, or as they were at first if there's been
// none.
spec fn are_as_moved(pockets: [Pocket], at_first: [Pocket]) -> Bool {
  if Block.move_crack never called {
    identical(pockets, at_first)
  } else {
    last Block.move_crack(moved, _, _) returned _ and identical(pockets, moved.pockets[..])
  }
}

spec fn differs_only_in_scars(a: Gelatin, b: Gelatin) -> Bool {
  identical(a.layers, b.layers) and identical(a.grip, b.grip)
}

// One crack closes behind, and then either drains into another or gets on with growing.
fn Block.move_crack(edit self, at: Int, pumping_at: F64?) {
  require 0 <= at < @pockets.size
  claim @injected == old @injected and identical(@vents, old @vents)
  claim old @pockets.size <= @pockets.size <= old @pockets.size + 1

  // The only other crack that can change is one that it drains into, which gains a drop.
  claim every other, before in old @pockets {
    other == at
      or identical(@pockets[other], before)
      or (can_drain(@pockets[at].crack, before.crack)
        and is_unmoved(@pockets[other], before)
        and syrup_in(@pockets[other]) == syrup_in(before) + 1)
  }

  claim syrup_in(@pockets[at]) >= syrup_in(old @pockets[at]) - 1

  // A new crack can only be a sheet that has split off this one's head.
  claim if @pockets.size > old @pockets.size {
    identical(@pockets[old @pockets.size].crack.point(:tail), @pockets[at].crack.point(:head))
  }

  // It looks for an outlet among all the other cracks, as they are.
  claim before outlet(pockets, asked) {
    asked == at
      and pockets.size == old @pockets.size
      and every other, before in old @pockets { other == at or identical(pockets[other], before) }
  }

  // Both of its ends grow by the gelatin as it is, and only draining stops it from advancing.
  claim differs_only_in_scars(@gelatin, old @gelatin)
  claim every Crack.grow(_, _, felt) returned _ { identical(felt, @gelatin) }
  claim if outlet returned none {
    advance.calls.size == 1
  } else {
    advance never called and syrup_in(@pockets[at]) == syrup_in(old @pockets[at]) - 1
  }

  // It advances from where it had got to, and keeps what comes of that.
  claim before advance(pocket, _) { identical(pocket.progress, old @pockets[at].progress) }
  claim every advance(pocket, _) returned _ { identical(pocket, @pockets[at]) }

  @pockets[at].history.tick(@pockets[at].crack)
  is_fed = pumping_at is some(x) and is_on_needle(@pockets[at].crack, x)
  if not is_fed { close_behind(edit @pockets[at].crack, edit @gelatin) }
  if outlet(@pockets, at) is some(other) {
    spec fuller = @pockets[at].crack
    drop = @pockets[at].drip()
    proof drains_on_with_less(fuller, @pockets[at].crack, @pockets[other].crack)
    @pockets[other].fill(drop)
  } else if advance(edit @pockets[at], @gelatin) is some(sheet) {
    @pockets.push(Pocket { crack: sheet })
  }
}

// Gelatin springs shut wherever too little syrup is holding it apart.
fn close_behind(edit crack: Crack, edit gelatin: Gelatin) {
  claim crack.cargo == old crack.cargo

  end = crack.lower_end()
  if crack.drive(end) < 6.0 and crack.pinch(end) is some(stitch) { gelatin.scars.add(stitch) }
}

// When two cracks meet, one drains into the other. This finds the one that the crack at `at` is
// draining into.
pub fn outlet(pockets: [Pocket], at: Int) -> Int? {
  require 0 <= at < pockets.size

  spec from = pockets[at].crack
  claim if result is some(other) {
    0 <= other < pockets.size and other != at and can_drain(from, pockets[other].crack)
  }

  claim (result is not none)
    == (from.has_syrup() and any pocket in pockets { can_drain(from, pocket.crack) })

  // Sills that share a seam can't pass syrup to and fro, since it only goes to the fuller one.
  claim if result is some(other) and lie_level(from, pockets[other].crack) {
    from.cargo.syrup <= pockets[other].crack.cargo.syrup
  }

  crack = pockets[at].crack
  if not crack.has_syrup() { return none }
  pockets.find_where(pocket => {
    other = pocket.crack
    crack.yields_to(other) and other.has_syrup() and (crack.touches(other) or other.touches(crack))
  })
}
