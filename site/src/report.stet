// Says what the liveliest crack is doing, and how the stress at its tip compares with the gelatin.
import ./block { Block, outlet }
import ./crack { Crack, End, has_surfaced }
import ./fracture { Opening, Tip, in_whole_units }
import ./gelatin { Gelatin, Material }
import ./grip { ticks_per_second }
import ./history { Step }
import ./pocket { Pocket, syrup_in }

// caption.stet has the words for each of these.
pub type Activity =
  | waiting
  | finished
  | healed
  | rising
  | following
  | flattening
  | spreading
  | piercing
  | joining
  | erupting
  | stalled
  | pinned
  | pooled

pub fn Activity.is_holdup(self) -> Bool { self is :stalled | :pinned | :pooled }

// `opening` is the step that a growing end last took, or one that a stuck crack can't take.
pub data Report { activity: Activity, opening: Opening? = none }

// A slow crack pauses between steps, so it only counts as stalled after this many ticks.
const longest_pause = 24

// The report would be too jumpy to read if it followed every tick.
pub const ticks_between_reports = 12

pub fn report_on(block: Block) -> Report {
  spec filled = block.pockets.filter(pocket => pocket.crack.has_syrup())
  spec says_stuck = result.activity is :stalled | :pinned | :pooled

  // It never says that a stuck crack is moving, by the caption or by the gauge.
  claim if filled.size > 0
      and every pocket in filled { pocket.is_stuck() and not has_surfaced(pocket.crack) } {
    says_stuck
  }

  claim if result.opening is some(way) and way.stress > way.strength {
    not says_stuck and any pocket in block.pockets {
      not pocket.is_stuck() and any step in pocket.history.steps { identical(step.way, way) }
    }
  }

  // A stuck crack doesn't take the report from one that's growing or draining, however full it is.
  claim every at, pocket in block.pockets {
    is_moving = pocket.history.still_ticks <= 24 or outlet(block.pockets, at) is not none
    if pocket.crack.has_syrup() and is_moving and not pocket.is_stuck() { not says_stuck }
  }

  // It only says "Breaking through!" beside a step into stiff gelatin, whose stress beats 160 even
  // once the gauge has rounded it.
  claim if result.activity == :piercing {
    result.opening is some(way)
      and way.stress >= 160_500
      and block.gelatin.material_at(way.to) == :stiff
  }

  // It speaks of a scar only while there's one, or an empty crack that's closing into one.
  claim if block.gelatin.scars.is_empty() {
    result.activity != :following and (result.activity != :finished or block.pockets.size > 0)
  }

  at = liveliest(block.pockets) else return Report { activity: lull(block) }
  pocket = block.pockets[at]
  if has_surfaced(pocket.crack) { return Report { activity: :erupting } }
  if draining_into(block.pockets, at) is some(other) {
    fed = block.pockets[other]
    activity = if is_sill(fed.crack, block.gelatin) { Activity.spreading } else { :joining }
    return Report {
      activity,
      opening: if is_growing(fed) { fed.history.last_opening() } else { none },
    }
  }

  if not is_growing(pocket) {
    return Report {
      activity: holdup(pocket.crack, block.gelatin),
      opening: hold_on(pocket, block.gelatin),
    }
  }

  motion(pocket, block.gelatin)
}

// What there is to say while no syrup is inside. Every crack leaves a scar, so if there's neither
// after a shot, the block has been healed.
fn lull(block: Block) -> Activity {
  if block.injected.is_empty() { return :waiting }
  if block.pockets.is_empty() and block.gelatin.scars.is_empty() { :healed } else { :finished }
}

// The crack to report on, of those that have syrup. One that's growing or erupting comes first, and
// then one that's draining. Of two that are as lively, it's the fuller.
fn liveliest(pockets: [Pocket]) -> Int? {
  claim every other, pocket in pockets {
    if pocket.crack.has_syrup() {
      result is some(at) and liveliness(pockets, at) >= liveliness(pockets, other)
    }
  }

  filled = List.filled_by(pockets.size, at => at).filter(at => pockets[at].crack.has_syrup())
  filled.max_by(at => (liveliness(pockets, at), syrup_in(pockets[at])))
}

fn liveliness(pockets: [Pocket], at: Int) -> Int {
  if is_growing(pockets[at]) or has_surfaced(pockets[at].crack) { return 2 }
  if draining_into(pockets, at) is none { 0 } else { 1 }
}

// A stuck crack may seem to have an outlet, if an end touches another only until it closes again.
fn draining_into(pockets: [Pocket], at: Int) -> Int? {
  if pockets[at].is_stuck() { none } else { outlet(pockets, at) }
}

fn is_growing(pocket: Pocket) -> Bool {
  pocket.history.still_ticks <= longest_pause and not pocket.is_stuck()
}

// The end that's nearest to growing, of those that hold. Between tries there may be none: a head
// can look ready, and yet hold at every try because the tail opens first and takes its pressure.
fn hold_on(pocket: Pocket, gelatin: Gelatin) -> Opening? {
  ways = End.all.filter_map(end => free_prospect(pocket.crack, end, gelatin))
  ways.filter(way => way.ease() <= 0).max_by(way => way.ease()) else pocket.history.last_hold
}

fn free_prospect(crack: Crack, end: End, gelatin: Gelatin) -> Opening? {
  if end == :tail and crack.is_plugged() { none } else { crack.prospect(end, gelatin) }
}

fn is_sill(crack: Crack, gelatin: Gelatin) -> Bool { gelatin.material_at(crack.middle()) == :seam }

fn holdup(crack: Crack, gelatin: Gelatin) -> Activity {
  tip = crack.point(crack.upper_end())
  if gelatin.grip.press > 0.5 and (gelatin.grip.thumb - tip).length() < 22.0 { return :pinned }
  if is_sill(crack, gelatin) { :pooled } else { :stalled }
}

// The caption and the figures are of one end: the upper if it's growing, or else the last to grow.
fn motion(pocket: Pocket, gelatin: Gelatin) -> Report {
  (crack, steps) = (pocket.crack, pocket.history.steps)
  top = crack.upper_end()
  latest = steps.last() else {
    // A new nick or sheet counts as growing before its first step, when it has no figures to show.
    tip = crack.tip(top)
    return Report { activity: course(tip, gelatin.material_at(tip.point), gelatin) }
  }

  step = steps.last_where(it => it.end == top and is_fresh(it)) else latest
  material = gelatin.material_at(step.way.to)
  if material == :stiff and is_fresh(step) and beats_stiff(step.way) {
    return Report { activity: :piercing, opening: step.way }
  }

  Report { activity: course(crack.tip(step.end), material, gelatin), opening: step.way }
}

// Whether a step will be under half a second old for as long as its report is shown.
fn is_fresh(step: Step) -> Bool { step.age + ticks_between_reports <= ticks_per_second / 2 }

// A tip can get through a stiff layer with less stress than this, along a scar. The stress is
// rounded as the gauge has it, so that "Breaking through!" never stands beside 160 against 160.
fn beats_stiff(way: Opening) -> Bool { F64(in_whole_units(way.stress)) > Material.stiff.strength }

// Where a tip is going, if it isn't breaking through. `material` is what it has come to.
fn course(tip: Tip, material: Material, gelatin: Gelatin) -> Activity {
  if material == :seam { return :spreading }

  // This looks from a little way back, since a scar stops just short of its vent.
  trail = gelatin.scars.trail_from(tip.point - tip.heading * 4.0, tip.heading)
  if trail is some(way) and way.closeness * way.heading.dot(tip.heading) > 0.9 { return :following }
  if tip.heading.y < 0.3 { :flattening } else { :rising }
}
