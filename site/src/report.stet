// Says what the fullest crack is doing, and how the stress at its tip compares with the gelatin.
import ./block { Block, Pocket, has_surfaced, outlet }
import ./crack { Crack, End }
import ./fracture { Opening }
import ./gelatin { Gelatin }

pub table Activity | title: Str          | detail: Str {
  waiting          | "Ready."            | "Tap Inject for one shot of syrup, or hold it for more."
  finished         | "All out."          | "The cracks have closed, but the next one may follow a scar."
  rising           | "Rising."           | "The light syrup splits the gelatin ahead, and the tail pinches shut."
  following        | "On an old scar."   | "The gelatin is weaker here, so the crack keeps to it."
  flattening       | "Running sideways." | "A flat crack gets little lift, and soon slows down."
  spreading        | "Spreading."        | "The stiff layer is too strong, so the syrup runs under it as a sill."
  piercing         | "Breaking through!" | "The stress at the tip beats even the stiff layer."
  joining          | "Joining."          | "Two cracks have met, and the syrup gathers in one of them."
  erupting         | "Erupting!"         | "The glitter rides out with the syrup, as diamonds do in magma."
  stalled          | "Stalled."          | "The tip is too weak. It needs more syrup, a stretch or a jiggle."
  pinned           | "Pinned."           | "The gelatin right under a thumb is pressed shut."
  pooled           | "Pooled."           | "More syrup feeds a sill, and a hard stretch can break its roof."
}

// `opening` is the step that a growing crack last took, or the best one open to a stalled crack.
pub data Report { activity: Activity, opening: Opening? = none }

// A slow crack pauses between steps, so it only counts as stalled after this many ticks.
const longest_pause = 24

pub fn report_on(block: Block) -> Report {
  at = fullest(block.pockets)
    else return Report { activity: if block.injected.is_empty() { :waiting } else { :finished } }

  pocket = block.pockets[at]
  if has_surfaced(pocket.crack) { return Report { activity: :erupting } }
  if outlet(block.pockets, at) is some(other) {
    fed = block.pockets[other]
    activity = if is_sill(fed.crack, block.gelatin) { Activity.spreading } else { :joining }
    return Report {
      activity,
      opening: if fed.still_ticks <= longest_pause { fed.last_step } else { none },
    }
  }

  if pocket.still_ticks > longest_pause {
    ways = End.all.filter_map(end => free_prospect(pocket.crack, end, block.gelatin))
    return Report {
      activity: holdup(pocket.crack, block.gelatin),
      opening: ways.max_by(way => way.ease()),
    }
  }

  Report { activity: motion(pocket.crack, block.gelatin), opening: pocket.last_step }
}

// A crack that's moving is more interesting than a fuller one that's stuck.
fn fullest(pockets: [Pocket]) -> Int? {
  filled =
    List.filled_by(pockets.size, at => at).filter(at => not pockets[at].crack.cargo.is_empty())
  filled.max_by(at => (is_busy(pockets[at]), pockets[at].crack.cargo.syrup))
}

fn is_busy(pocket: Pocket) -> Bool {
  pocket.still_ticks <= longest_pause or has_surfaced(pocket.crack)
}

fn free_prospect(crack: Crack, end: End, gelatin: Gelatin) -> Opening? {
  if end == :tail and crack.is_plugged() { none } else { crack.prospect(end, gelatin) }
}

fn is_sill(crack: Crack, gelatin: Gelatin) -> Bool { gelatin.material_at(crack.middle()) == :seam }

fn holdup(crack: Crack, gelatin: Gelatin) -> Activity {
  tip = crack.point(crack.upper_end())
  if gelatin.grip.press > 0.5 and (gelatin.grip.thumb - tip).length() < 22.0 { return :pinned }
  if is_sill(crack, gelatin) { :pooled } else { :stalled }
}

fn motion(crack: Crack, gelatin: Gelatin) -> Activity {
  tip = crack.tip(crack.upper_end())
  match gelatin.material_at(tip.point) {
    :stiff => :piercing
    :seam => :spreading
    :soft => {
      // This looks from a little way back, since a scar stops just short of its vent.
      trail = gelatin.scars.trail_from(tip.point - tip.heading * 4.0, tip.heading)
      if trail is some(way) and way.closeness * way.heading.dot(tip.heading) > 0.9 {
        return :following
      }

      if tip.heading.y < 0.3 { :flattening } else { :rising }
    }
  }
}
