// What an experiment asks for, and how near a bench is to it.
import ./bench { Bench }
import ./block { Block }
import ./crack { Crack }
import ./gelatin { Gelatin }
import ./geometry { column_of, right_edge }

// A stretch of the top, in millimeters from the left side. It includes both ends.
pub data Target { from: Int, to: Int, has_flags: Bool = true }

pub const whole_top = Target { from: 0, to: right_edge, has_flags: false }

pub type Goal = spill(flecks: Int, target: Target) | sill(centimeters: Int)

pub type Outcome = open | reached | out_of_reach

// The stretch to mark with flags, if there is one.
pub fn Goal.flags(self) -> Target? {
  if self is :spill(_, target) and target.has_flags { target } else { none }
}

pub fn Goal.needed(self) -> Int {
  match self {
    :spill(flecks, _) => flecks
    :sill(centimeters) => centimeters
  }
}

pub fn Goal.progress(self, block: Block) -> Int {
  match self {
    :spill(_, target) => flecks_on(target, block)
    :sill(_) =>
      (block.pockets.map(pocket => sill_length(pocket.crack, block.gelatin)).max() else 0) / 10
  }
}

// Glitter counts by the vent that it came out of, wherever it then flutters down.
fn flecks_on(target: Target, block: Block) -> Int {
  claim result + flecks_missed(target, block) == flecks_erupted(block)

  var flecks = 0
  for vent, spill in block.vents {
    if target.from <= vent <= target.to { flecks += spill.glitter }
  }

  flecks
}

spec fn flecks_erupted(block: Block) -> Int { block.vents.values().sum(spill => spill.glitter) }

spec fn flecks_missed(target: Target, block: Block) -> Int {
  block.vents.entry_list()
    .sum((MapEntry { key: vent, value: spill }) => if vent < target.from or vent > target.to {
      spill.glitter
    } else {
      0
    })
}

// How many millimeters of a stiff layer a crack lies under. A stretch counts once, even if the
// crack has doubled back along it.
fn sill_length(crack: Crack, gelatin: Gelatin) -> Int {
  in_seam = crack.path.filter(point => gelatin.material_at(point) == :seam)
  max(Set.of(in_seam.map(point => column_of(point.x))).size - 1, 0)
}

pub fn Goal.outcome(self, bench: Bench) -> Outcome {
  // Only glitter that has erupted on target counts, and only glitter that has missed is given up
  // on.
  claim if self is :spill(flecks, target) {
    missed = flecks_missed(target, bench.block)
    (result == :reached) == (flecks_erupted(bench.block) - missed >= flecks)
      and (result == :out_of_reach) == (bench.supply.glitter - missed < flecks)
  }

  progress = @progress(bench.block)
  if progress >= @needed() { return :reached }
  is_hopeless = match self {
    :spill(flecks, _) => progress + bench.syringe.glitter + bench.block.inside().glitter < flecks
    :sill(_) => bench.syringe.is_empty() and bench.block.inside().is_empty()
  }

  if is_hopeless { :out_of_reach } else { :open }
}

// Healing neither wins nor loses a goal to spill glitter, and costs it no fleck.
pub proof fn healing_keeps_a_spill(bench: Bench, flecks: Int, target: Target) {
  spec goal = Goal.spill(flecks, target)
  claim goal.progress(healed(bench).block) == goal.progress(bench.block)
  claim goal.outcome(healed(bench)) == goal.outcome(bench)
}

spec fn healed(bench: Bench) -> Bench {
  var later = bench
  later.heal()
  later
}
