// The pace of growth: when a crack tries its ends, and when it splits at an elbow.
import ./cargo { Cargo }
import ./crack { Crack, End, can_drain, has_surfaced, is_buried }
import ./fracture { Opening }
import ./gelatin { Gelatin }
import ./grip { tick_seconds }
import ./history { History }

// Paces are in millimeters a second.
const slowest_pace = 13.0
const fastest_pace = 46.0

// A crack in the block, with how soon it next tries to grow and what it has lately been doing.
pub data Pocket {
  crack: Crack,
  pace: F64 = slowest_pace,
  progress: F64 = 0.0,
  history: History = History {},
}

pub fn syrup_in(pocket: Pocket) -> Int { pocket.crack.cargo.syrup }
pub fn glitter_in(pocket: Pocket) -> Int { pocket.crack.cargo.glitter }

// For three seconds it has gained and lost no syrup, and both its ends have stayed within 2 mm.
pub fn Pocket.is_stuck(self) -> Bool { @history.watch.finds_stuck(@crack) }

pub fn Pocket.fill(edit self, more: Cargo) {
  @crack.cargo.add(more)
  @history.note_flow()
}

pub fn Pocket.drip(edit self) -> Cargo {
  @history.note_flow()
  @crack.cargo.drip()
}

pub spec fn keeps_pace(pocket: Pocket) -> Bool {
  13.0 <= pocket.pace <= 46.0 and 0.0 <= pocket.progress < 1.0
}

// Grows a crack when it's due to. If it turns an elbow, this returns the sheet that splits off.
pub fn advance(edit pocket: Pocket, gelatin: Gelatin) -> Crack? {
  proved require keeps_pace(pocket)
  claim keeps_pace(pocket)
  claim syrup_in(pocket) + (result?.cargo.syrup else 0) == syrup_in(old pocket)
  claim glitter_in(pocket) + (result?.cargo.glitter else 0) == glitter_in(old pocket)
  claim if result is some(sheet) {
    sheet.cargo.syrup == 1 and identical(sheet.point(:tail), pocket.crack.point(:head))
  }

  // Splitting loses no ground, since the rest of the crack can always drain into the sheet.
  claim if result is some(sheet) { can_drain(pocket.crack, sheet) }

  // It gets over a fifth of the way to its next try in each tick, so it's due at least every fifth.
  spec is_due = old pocket.progress + old pocket.pace * tick_seconds >= 1.0
  claim is_due or pocket.progress >= old pocket.progress + 0.21

  // When it's due, a buried crack with syrup in it tries its head, and its tail if that's free.
  spec tries = is_due and old pocket.crack.has_syrup() and is_buried(old pocket.crack)
  spec is_tail_free = old pocket.crack.path[0].y != 10.0
  claim Crack.grow(end: End.head).calls.size == (if tries { 1 } else { 0 })
  claim Crack.grow(end: End.tail).calls.size == (if tries and is_tail_free { 1 } else { 0 })
  claim before Crack.grow(_, _, felt) { identical(felt, gelatin) }

  // Every step that opens is kept, in the crack or in its sheet.
  claim pocket.crack.path.size + (if result is none { 0 } else { 1 })
    == old pocket.crack.path.size
      + (if Crack.grow(end: End.head) returned :grew(_) { 1 } else { 0 })
      + (if Crack.grow(end: End.tail) returned :grew(_) { 1 } else { 0 })

  pocket.history.still_ticks += 1
  pocket.progress += pocket.pace * tick_seconds
  if pocket.progress < 1.0 { return none }
  pocket.progress -= 1.0
  pocket.pace = slowest_pace
  if not pocket.crack.has_syrup() or has_surfaced(pocket.crack) { return none }

  if not pocket.crack.is_plugged() { _ = pocket.try_end(:tail, gelatin) }
  if not pocket.try_end(:head, gelatin) or not pocket.crack.has_elbow() { return none }
  pocket.history.note_flow()
  pocket.crack.split_off_head()
}

// Returns whether the end grew.
fn Pocket.try_end(edit self, end: End, gelatin: Gelatin) -> Bool {
  proved require @crack.point(end).y < 240.0

  attempt = @crack.grow(end, gelatin)
  match attempt {
    :grew(way) => {
      @quicken(way)
      @history.note_step(end, way)
    }
    :held(way) => @history.last_hold = way
  }

  attempt is :grew(_)
}

// The more easily a crack has opened, the sooner it tries again.
fn Pocket.quicken(edit self, way: Opening) {
  proved require way.ease() > 0
  claim 13.0 <= @pace <= 46.0 and identical(@progress, old @progress)

  @pace = min(slowest_pace + F64(way.ease()) / 3500.0, fastest_pace)
}
