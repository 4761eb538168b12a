// The page's state: the bench, and the clock that runs it.
import ./bench { Bench }
import ./gelatin { Gelatin, Layer }
import ./grip { tick_seconds }

pub var bench = Bench(Gelatin { layers: [Layer { left: 230.0, right: 350.0, y: 140.0 }] }, 900, 150)

// Time that has passed, but doesn't yet make a whole tick.
var spare_seconds = 0.0

// A hidden tab gets no frames, so a long gap counts as a short one.
pub fn pass_time(seconds: F64) {
  @spare_seconds += min(seconds, 0.25)

  // Rounding to the nearest tick gives a steady one per frame on a 60 Hz screen.
  while @spare_seconds >= tick_seconds / 2.0 {
    @spare_seconds -= tick_seconds
    _ = @bench.tick()
  }
}

pub fn shoot() { @bench.shoot() }
