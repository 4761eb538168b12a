// What a crack has lately been doing. The report reads this, and nothing in it changes how a crack
// moves. It times a crack in three ways, since the report asks three questions:
//
// - Has it stopped? `still_ticks` says so within half a second, even if it has never taken a step.
// - Which end is growing? Each end's last step has its own `age`, which runs on while it drains.
// - Is it getting anywhere? An end can open and close the same millimeter for good, which keeps
//   both of those young. So the `watch` goes by where the ends are, over three seconds.
import ./crack { Crack, End, Hold }
import ./fracture { Opening }
import ./watch { Watch }

// A millimeter that an end has grown, and how many ticks ago.
pub data Step { end: End, way: Opening, age: Int = 0 }

pub data History {
  // How long it's been since either end grew, leaving out any time spent draining.
  still_ticks: Int = 0,
  // The last step of each end that has grown, in the order that they were taken.
  steps: List<Step> = [],
  // The best way that was open to an end, the last time that one tried and the gelatin held.
  last_hold: Hold? = none,
  watch: Watch = Watch(),
}

// Call this once in each tick, before the crack moves. It isn't a method of Pocket, since the
// prover then needs a long search to see that aging the steps leaves the crack alone.
pub fn History.tick(edit self, crack: Crack) {
  @watch.tick(crack)
  for edit step in @steps { step.age += 1 }
}

pub fn History.note_step(edit self, end: End, way: Opening) {
  @steps.retain(step => step.end != end)
  @steps.push(Step { end, way })
  @still_ticks = 0
}

// A crack's three seconds start again whenever it gains or loses syrup.
pub fn History.note_flow(edit self) { @watch = Watch() }

// The way that the crack last grew, at either end.
pub fn History.last_opening(self) -> Opening? { @steps.last()?.way }
