import ./bench { Bench, NeedleX, run }
import ./cargo { Cargo }
import ./experiment { Experiment, Recipe }
import ./gelatin { Layer }
import ./geometry { Vector, distance, xy }
import ./grip { Paddles, ticks_per_second }

// Each thing that's reported over some seconds, without repeats in a row.
fn story(edit bench: Bench, seconds: Int) -> List<Activity> {
  var told = List<Activity>()
  for _ in 0..2 * seconds {
    run(edit bench, 0.5)
    activity = report_on(bench.block).activity
    if told.last() != activity { told.push(activity) }
  }

  told
}

fn two_shots_under(layers: List<Layer>) -> Bench {
  var bench = Bench(Gelatin { layers }, 200, 200)
  bench.shoot()
  bench.shoot()
  bench
}

const lid = Layer { left: 0.0, right: 400.0, y: 130.0 }

test "a first crack rises and erupts, and a second follows its scar" {
  var bench = two_shots_under([])
  expect story(edit bench, 12) == [:rising, :erupting, :finished]
  bench.shoot()
  expect story(edit bench, 16) == [:following, :erupting, :finished]
}

test "a new nick is rising, and has no figures until its first step" {
  var bench = two_shots_under([])
  for _ in 0..2 { _ = bench.tick() }
  expect report_on(bench.block) == Report { activity: :rising, opening: none }
}

test "a block that has healed says so, and its next crack follows no scar" {
  var bench = two_shots_under([])
  run(edit bench, 12.0)
  bench.heal()
  expect story(edit bench, 1) == [:healed]
  bench.shoot()
  expect story(edit bench, 16) == [:rising, :erupting, :finished]
}

test "a crack stops following a scar that heals ahead of it" {
  var bench = two_shots_under([])
  run(edit bench, 12.0)
  bench.shoot()
  expect story(edit bench, 3) == [:following]
  bench.heal()
  expect report_on(bench.block).activity == :rising
  expect story(edit bench, 1) == [:rising] and report_on(bench.block).opening?.strength == 100_000
}

test "under a stiff layer a crack spreads and pools, unless the block is stretched" {
  var resting = two_shots_under([lid]), stretched = two_shots_under([lid])
  expect story(edit resting, 12) == [:rising, :spreading, :pooled]
  stretched.paddles = Paddles { left: -100, right: -100 }
  expect story(edit stretched, 12).has(:piercing)
}

test "the gauge has the stress ahead while a crack grows, and behind once a thumb pins it" {
  var bench = two_shots_under([])
  bench.thumb = xy(200.0, 200.0)
  run(edit bench, 3.0)
  growing = report_on(bench.block).opening else panic("no reading")
  expect growing.stress > growing.strength and growing.strength == 100_000
  expect story(edit bench, 6) == [:rising, :pinned]
  pinned = report_on(bench.block).opening else panic("no reading")
  expect pinned.stress <= pinned.strength
}

test "a squeezed crack runs sideways before it stalls" {
  var bench = two_shots_under([])
  run(edit bench, 2.0)
  bench.paddles = Paddles { left: 100, right: 100 }
  expect story(edit bench, 15) == [:rising, :flattening, :stalled]
}

// Two shots that a thumb has brought to a stop, with a third on its way from `needle_x`.
fn shot_after_a_pinned_one(needle_x: NeedleX) -> Bench {
  var bench = two_shots_under([])
  bench.thumb = xy(200.0, 200.0)
  run(edit bench, 10.0)
  bench.move_needle(needle_x)
  bench.shoot()
  bench
}

test "a crack that's moving is reported before a fuller one that's stuck" {
  var bench = shot_after_a_pinned_one(60)
  expect report_on(bench.block).activity == :pinned
  expect story(edit bench, 2) == [:rising]
}

test "when a crack joins a stuck one, the gauge doesn't show the stuck one's old step" {
  var bench = shot_after_a_pinned_one(200)
  while report_on(bench.block).activity != :joining and bench.seconds() < 30.0 { _ = bench.tick() }
  expect report_on(bench.block) == Report { activity: :joining, opening: none }
}

test "the gauge leaves out a tail that the needle has plugged, even if it's the nearer to growing" {
  var bench = Bench(Gelatin {}, 24, 200)
  bench.paddles = Paddles { left: 100, right: 100 }
  run(edit bench, 3.0)
  bench.shoot()
  run(edit bench, 3.0)
  bench.thumb = bench.block.pockets[0].crack.point(:head)
  run(edit bench, 3.0)
  crack = bench.block.pockets[0].crack
  reading = report_on(bench.block).opening else panic("no reading")
  expect crack.is_plugged()
  expect crack.prospect(:tail, bench.block.gelatin) is some(way) and way.ease() > reading.ease()
  expect (reading.to - crack.point(:head)).length() < 1.01 and reading.stress <= reading.strength
}

fn shots_under_a_thumb(poured: Bench, shots: Int, thumb: Vector) -> Bench {
  var bench = poured
  for _ in 0..shots { bench.shoot() }
  bench.thumb = thumb
  bench
}

// Expects the same caption at every tick for a while, with the gauge showing an end that holds.
fn expect_stuck(edit bench: Bench, activity: Activity, seconds: Int) {
  for _ in 0..seconds * ticks_per_second {
    report = report_on(bench.block)
    expect report.activity == activity
    expect report.opening is some(way) and way.stress <= way.strength
    _ = bench.tick()
  }
}

test "a crack that a thumb holds is pinned, though its tail opens and closes a millimeter" {
  var bench = shots_under_a_thumb(Experiment.diamonds.pour(), 2, xy(80.0, 120.0))
  run(edit bench, 12.0)
  expect_stuck(edit bench, :pinned, 48)
}

test "a pinned crack is soon said to be moving when the thumb lifts, and it all erupts" {
  var bench = shots_under_a_thumb(Experiment.diamonds.pour(), 2, xy(80.0, 120.0))
  run(edit bench, 20.0)
  bench.thumb = none
  run(edit bench, 1.0)
  report = report_on(bench.block)
  expect report.activity == :rising and report.opening is some(way) and way.stress > way.strength
  run(edit bench, 29.0)
  expect bench.block.erupted() == Cargo { syrup: 60, glitter: 30 }
}

test "a sill that gets nowhere has pooled, though an end opens and closes" {
  var bench = shots_under_a_thumb(Recipe.cake.pour(), 3, xy(180.0, 100.0))
  run(edit bench, 20.0)
  expect_stuck(edit bench, :pooled, 20)
  expect bench.block.inside().syrup == 90
}

test "a stuck crack whose tail opens and closes gives up the report to a smaller one that moves" {
  var bench = shots_under_a_thumb(Recipe.shelf.pour(), 2, xy(380.0, 160.0))
  run(edit bench, 18.0)
  expect_stuck(edit bench, :pinned, 2)

  bench.move_needle(40)
  bench.shoot()
  run(edit bench, 5.0)
  report = report_on(bench.block)
  expect report.activity == :rising and report.opening?.strength == 100_000
  expect report.opening == bench.block.pockets[1].history.last_opening()
  run(edit bench, 15.0)
  expect_stuck(edit bench, :pinned, 2)
}

test "a sill whose ends both open and close has pooled, and the gauge never says that it grows" {
  var bench = shots_under_a_thumb(Recipe.cake.pour(), 2, xy(110.0, 150.0))
  run(edit bench, 10.0)
  bench.move_needle(240)
  for _ in 0..2 { bench.shoot() }
  run(edit bench, 10.0)
  bench.thumb = xy(70.0, 100.0)
  run(edit bench, 15.0)
  [pocket] = bench.block.pockets else panic("not one crack")
  ways = End.all.filter_map(end => pocket.crack.prospect(end, bench.block.gelatin))
  expect ways.count(way => way.stress > way.strength) == 2
  expect_stuck(edit bench, :pooled, 5)
}

// A plain model of being stuck, from the README's words. `recent` has the cracks as they were at
// each of the last three seconds' ticks.
fn has_stayed_put(crack: Crack, recent: [List<Crack>]) -> Bool {
  recent.size > 3 * ticks_per_second and recent[0].any(then => {
    is_much_the_same(then, crack)
      and recent.all(cracks => cracks.any(later => is_much_the_same(then, later)))
  })
}

fn is_much_the_same(a: Crack, b: Crack) -> Bool {
  a.cargo == b.cargo and End.all.all(end => distance(a.point(end), b.point(end)) < 2.000001)
}

// Whether a crack is growing, and has an end that's well away from where any was a second ago.
fn is_getting_somewhere(pocket: Pocket, recent: [List<Crack>]) -> Bool {
  earlier = recent[max(recent.size - ticks_per_second, 0)]
  pocket.history.still_ticks < 10 and earlier.all(then => {
    End.all.any(end => distance(then.point(end), pocket.crack.point(end)) > 5.0)
  })
}

// Runs the bench, and checks the report against what the cracks have really been doing. It looks on
// every 14th tick, so that it doesn't keep time with an end that opens and closes.
fn expect_true_reports(edit bench: Bench, seconds: Int) {
  var recent = List<List<Crack>>()
  for _ in 0..seconds * ticks_per_second {
    _ = bench.tick()
    recent.push(bench.block.pockets.map(pocket => pocket.crack))
    if recent.size > 3 * ticks_per_second + 1 { recent.remove(0) }
    if bench.ticks % 14 != 0 { continue }

    filled = bench.block.pockets.filter(pocket => not pocket.crack.cargo.is_empty())
    unstuck = filled.filter(pocket => not has_stayed_put(pocket.crack, recent))
    report = report_on(bench.block)
    says_stuck = report.activity is :pinned | :pooled | :stalled
    expect report.activity != :healed
    if unstuck.is_empty() and not filled.is_empty() { expect says_stuck }
    if filled.any(pocket => is_getting_somewhere(pocket, recent)) { expect not says_stuck }
    if report.opening is some(way) and way.stress > way.strength {
      expect not says_stuck
        and unstuck.any(pocket => pocket.history.steps.any(step => step.way == way))
    }
  }
}

test "wherever a thumb presses along a layer, a stuck sill is never said to be moving" {
  set_time_limit(120s)
  thumb = xy(10.0 * F64(each(8..30)), each(100.0, 110.0))
  var bench = shots_under_a_thumb(Recipe.cake.pour(), 3, thumb)
  expect_true_reports(edit bench, 20)
}

data Turn { needle_x: NeedleX, shots: Shots, thumb: (u8, u8)?, paddles: Paddles?, jiggles: Bool }
type Shots = Int where 0 <= it <= 3

fn take_turn(edit bench: Bench, turn: Turn) {
  bench.move_needle(turn.needle_x)
  for _ in 0..turn.shots { bench.shoot() }
  bench.thumb = turn.thumb.map(((x, y)) => xy(F64(x) * 400.0, F64(y) * 240.0) / 255.0)
  bench.paddles = turn.paddles else Paddles {}
  if turn.jiggles { bench.jiggle() }
}

test "however it's handled, the report says that cracks are stuck just when they are" (
  recipe: Recipe,
  turns: [Turn; 3],
) {
  set_time_limit(120s)
  var bench = recipe.pour()
  for turn in turns {
    take_turn(edit bench, turn)
    expect_true_reports(edit bench, 12)
  }
}

test "a sill is spreading once its upper tip has stopped in the layer, and its other end runs on" {
  var bench = Recipe.cake.pour()
  bench.paddles = Paddles { left: -100, right: 100 }
  bench.move_needle(380)
  run(edit bench, 2.0)
  for _ in 0..3 { bench.shoot() }
  run(edit bench, 4.0)
  for _ in 0..90 {
    expect ends_in(bench.block).map(point => point.y.round()).max() == 101.0
    _ = bench.tick()
  }

  report = report_on(bench.block)
  expect report.activity == :spreading and report.opening?.strength == 32_000
}

test "a crack that has broken through is rising, though its tail still opens and closes in the lid" {
  var bench = Experiment.lid.pour()
  for _ in 0..2 { bench.shoot() }
  run(edit bench, 20.0)
  bench.paddles = Paddles { left: -100, right: -100 }
  expect story(edit bench, 1) == [:piercing]
  expect story(edit bench, 3) == [:rising]
}

test "a tip that a scar lets through a stiff layer, with less stress than the layer's, is on a scar" {
  var bench = Recipe.shelf.pour()
  bench.move_needle(320)
  bench.paddles = Paddles { left: -90, right: -90 }
  bench.shoot()
  run(edit bench, 20.0)
  bench.paddles = Paddles { left: -20, right: -20 }
  bench.shoot()
  var told = Set<Activity>()
  for _ in 0..20 * ticks_per_second {
    _ = bench.tick()
    report = report_on(bench.block)
    way = report.opening else continue
    if bench.block.gelatin.material_at(way.to) == :stiff and way.strength < way.stress < 160_000 {
      told.add(report.activity)
    }
  }

  expect told.size == 1 and told.has(:following)
}

fn ends_in(block: Block) -> List<Vector> {
  block.pockets.flat_map(pocket => End.all.map(end => pocket.crack.point(end)))
}

// Runs the bench, and checks that each report's caption and figures are of one tip. `reached` is a
// plain record of the places that ends have lately come to, and when. The page shows a report for
// 12 ticks, so a place is dropped that much before its half second is up.
fn expect_true_tips(edit bench: Bench, edit reached: List<(Vector, Int)>, seconds: Int) {
  for _ in 0..seconds * ticks_per_second {
    before = ends_in(bench.block)
    _ = bench.tick()
    gelatin = bench.block.gelatin
    for point in ends_in(bench.block) {
      if not before.has(point) { reached.push((point, bench.ticks)) }
    }

    reached.retain(((_, tick)) => bench.ticks + 12 - tick <= ticks_per_second / 2)
    report = report_on(bench.block)
    material = report.opening.map(way => gelatin.material_at(way.to))
    if report.activity is :rising | :flattening | :following { expect material != some(:seam) }
    if report.activity == :piercing {
      way = report.opening else panic("no reading")
      expect material == some(:stiff) and way.stress >= 160_500
      expect reached.any(((point, _)) => point == way.to)
    }
  }
}

test "however it's handled, only a tip that's splitting a stiff layer is said to break through" (
  recipe: Recipe,
  turns: [Turn; 3],
  stretch: Stretch,
) {
  set_time_limit(120s)
  var bench = recipe.pour(), reached = List<(Vector, Int)>()
  for turn in turns {
    take_turn(edit bench, turn)
    expect_true_tips(edit bench, edit reached, 6)
    bench.paddles = Paddles { left: -stretch, right: -stretch }
    expect_true_tips(edit bench, edit reached, 3)
  }
}

type Stretch = Int where 70 <= it <= 100
