// These read each fleck back from the canvas. A twin of the page's bench says where to look.
import test_tabs { BrowserTab, wait }
import ../experiment { Recipe }
import ../geometry { Vector, distance, xy }
import ../grip { Paddles, ticks_per_second }
import ../page { color_at, ledger, open_lab }
import ./eruption { places_on_top }

with test_tabs

data Twin { bench: Bench, spray: Spray }

// A plain block that both paddles have been squeezing for a second.
fn open_squeezed() -> (BrowserTab, Twin) {
  tab = open_lab()
  wait(1s)
  tab.click("Plain")
  for name in ["Left paddle", "Right paddle"] { tab.type(name, "100") }
  var twin = Twin { bench: Recipe.plain.pour(), spray: Spray() }
  twin.bench.paddles = Paddles { left: 100, right: 100 }
  twin.pass(1)
  (tab, twin)
}

fn Twin.run(edit self, seconds: Int) {
  for _ in 0..seconds * ticks_per_second {
    for spurt in @bench.tick() { @spray.add(spurt) }
    @spray.tick()
  }
}

// Time passes for the page too.
fn Twin.pass(edit self, seconds: Int) {
  wait(1s * seconds)
  @run(seconds)
}

// A fleck is under a millimeter wide, so this ends on a sharp screen, which is slow to paint.
fn Twin.pass_and_sharpen(edit self, tab: BrowserTab, seconds: Int) {
  tab.resize(1280, 800)
  @pass(seconds - 1)
  tab.resize(1280, 800, pixel_ratio: 3.0)
  @pass(1)
}

fn Twin.shape(self) -> Shape { Shape.of(@bench.block.gelatin.grip, @bench.seconds()) }

fn Twin.inside(self) -> List<Vector> {
  @bench.block.pockets.flat_map(pocket => List.filled_by(pocket.crack.cargo.glitter, fleck => {
    @shape().place(syrup.fleck_point(pocket.crack, fleck, @bench.seconds()))
  }))
}

fn Twin.on_top(self) -> List<Vector> { places_on_top(@shape(), @bench.block.vents, @spray) }

// This looks a little to each side too, since a place can be on the soft edge of another fleck.
fn shows_glitter(tab: BrowserTab, place: Vector) -> Bool {
  colors = [(255, 247, 209), (255, 216, 77), (255, 255, 255), (174, 241, 255)]
  [xy(0.0, 0.0), xy(0.25, 0.0), xy(-0.25, 0.0), xy(0.0, 0.25), xy(0.0, -0.25)].any(offset => {
    color = color_at(tab, place + offset)
    colors.has((color.r, color.g, color.b))
  })
}

fn flecks_at(tab: BrowserTab, places: [Vector]) -> Int {
  expect places.all(place => places.count(other => distance(place, other) < 0.01) == 1)
  places.count(place => shows_glitter(tab, place))
}

test "a shot's 15 flecks are in its crack until it erupts, and then they're on top" {
  set_time_limit(120s)
  var (tab, twin) = open_squeezed()
  tab.click("Inject")
  twin.bench.shoot()
  twin.pass_and_sharpen(tab, 5)
  in_crack = twin.inside()
  twin.bench.paddles = Paddles {}
  var later = copy twin
  later.run(30)
  on_top_now = places_on_top(twin.shape(), later.bench.block.vents, later.spray)
  expect flecks_at(tab, in_crack) == 15 and flecks_at(tab, on_top_now) == 0
  expect ledger(tab, "glitter") == ["15", "15", "0"]

  tab.click("Relax")
  twin.pass_and_sharpen(tab, 30)
  expect flecks_at(tab, in_crack) == 0 and flecks_at(tab, twin.on_top()) == 15
  expect ledger(tab, "glitter") == ["15", "0", "15"]
}

test "in either view, there's each fleck of several cracks, of the fountain and of the mound" {
  set_time_limit(120s)
  var (tab, twin) = open_squeezed()
  tab.click("Relax")
  twin.bench.paddles = Paddles {}
  for (needle_x, shots) in [(100, 3), (200, 1), (300, 1)] {
    tab.type("Needle", "{needle_x}")
    twin.bench.move_needle(needle_x)
    for _ in 0..shots {
      tab.click("Inject")
      twin.bench.shoot()
    }

    twin.pass(shots)
  }

  if each(false, true) { tab.click("See the stress") }
  twin.pass_and_sharpen(tab, 4)
  expect twin.bench.block.pockets.size == 3
  expect twin.spray.flecks.any(it => it.has_landed())
    and twin.spray.flecks.any(it => not it.has_landed())
  [_, inside, erupted] = ledger(tab, "glitter").filter_map(it => it.to_int()) else panic("no sum")
  expect flecks_at(tab, twin.inside()) == inside and flecks_at(tab, twin.on_top()) == erupted
}
