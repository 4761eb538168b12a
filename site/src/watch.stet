// Tells when a crack is getting nowhere. Its steps don't show that, since an end can open and close
// the same millimeter for good.
import ./crack { Crack }
import ./geometry { Vector, distance }
import ./grip { ticks_per_second }

// A crack is stuck once both its ends have stayed within `reach` of where they were for this long.
const stuck_ticks = 3 * ticks_per_second

// An end comes back to the same place only roughly, so places this close share a mark.
const same_place = 0.001
const reach = 2.0 + 2.0 * same_place

// Where a crack's ends were, and how many ticks ago.
data Mark { tail: Vector, head: Vector, ticks: Int = 0 }

fn Mark.is_within(self, gap: F64, crack: Crack) -> Bool {
  distance(@tail, crack.point(:tail)) <= gap and distance(@head, crack.point(:head)) <= gap
}

// The places that a crack has been, and has stayed near ever since. There are several, since its
// three seconds may start from any of them.
pub type Watch { marks: List<Mark> = [] }

pub fn Watch.new() -> Watch { Watch {} }

// Call this once in each tick, before the crack moves.
pub fn Watch.tick(edit self, crack: Crack) {
  @marks.retain(mark => mark.is_within(reach, crack))
  if not @marks.any(mark => mark.is_within(same_place, crack)) {
    @marks.push(Mark { tail: crack.point(:tail), head: crack.point(:head) })
  }

  for edit mark in @marks { mark.ticks += 1 }
}

pub fn Watch.finds_stuck(self, crack: Crack) -> Bool {
  @marks.any(mark => mark.ticks >= stuck_ticks and mark.is_within(reach, crack))
}
