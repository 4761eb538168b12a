// The page's state: the bench, and the clock that runs it.
import ./bench { Bench, leftmost_needle, rightmost_needle }
import ./experiment { Tool }
import ./geometry { Vector }
import ./grip { Paddles, tick_seconds }
import ./lesson { Lesson, opening_bench, opening_lesson }
import ./parts { Side }
import ./picture/shape { Shape }
import ./report { report_on, ticks_between_reports }
import ./sound
import ./spray { Spray }

pub var lesson = opening_lesson
pub var bench = opening_bench()
pub var spray = Spray()

// The fountain is only for show, but it shows each fleck that has erupted.
tested claim @spray.flecks.size == @bench.block.erupted().glitter

pub var report = report_on(@bench.block)

// Time that has passed, but doesn't yet make a whole tick.
var spare_seconds = 0.0

pub fn set_up(chosen: Lesson, take poured: Bench) {
  @lesson = chosen
  @bench = poured
  @spray = Spray()
  @report = report_on(@bench.block)
  explain_open_crack.stop()
}

pub fn can_use(tool: Tool) -> Bool { @lesson.allows(tool) }

// A hidden tab gets no frames, so a long gap counts as a short one.
pub fn pass_time(seconds: F64) {
  @spare_seconds += min(seconds, 0.25)

  // Rounding to the nearest tick gives a steady one per frame on a 60 Hz screen.
  while @spare_seconds >= tick_seconds / 2.0 {
    @spare_seconds -= tick_seconds
    for spurt in @bench.tick() {
      @spray.add(spurt)
      sound.splash(spurt)
    }

    @spray.tick()
    if @bench.ticks % ticks_between_reports == 0 { @report = report_on(@bench.block) }
  }
}

// Someone who has asked for less motion gets a block that bends, but doesn't quiver.
pub fn current_shape() -> Shape {
  grip = @bench.block.gelatin.grip
  is_calm = Window.matches_media("(prefers-reduced-motion: reduce)")
  if is_calm { Shape.of(grip.steadied(), 0.0) } else { Shape.of(grip, @bench.seconds()) }
}

pub fn shoot() {
  @bench.shoot()
  if @bench.is_pumping() { sound.squirt() }
}

pub fn press_plunger() {
  shoot()
  @bench.is_plunger_held = true
}

pub fn release_plunger() { @bench.is_plunger_held = false }

pub fn move_needle(x: Int) {
  if can_use(:needle) {
    @bench.move_needle(x.clamp(leftmost_needle, rightmost_needle))
  }
}

pub fn put_thumb(point: Vector) {
  if can_use(:thumb) { @bench.thumb = point }
}

pub fn lift_thumb() { @bench.thumb = none }

pub fn jiggle() {
  @bench.jiggle()
  sound.wobble()
}

pub fn heal() {
  if not @bench.block.can_heal() { return }
  @bench.heal()
  @report = report_on(@bench.block)
  if not @bench.block.pockets.is_empty() { explain_open_crack() }
}

// For a few seconds, the caption says why a crack has outlasted healing.
action explain_open_crack() {
  restart if running

  await sleep(4s)
}

pub live explains_open_crack = explain_open_crack.running and not @bench.block.inside().is_empty()

pub fn push_of(side: Side) -> Int {
  if side == :left { @bench.paddles.left } else { @bench.paddles.right }
}

pub fn push_paddle(side: Side, push: Int) {
  if not can_use(:paddles) { return }
  match side {
    :left => @bench.paddles.left = push.clamp(-100, 100)
    :right => @bench.paddles.right = push.clamp(-100, 100)
  }
}

pub fn rest_paddles() { @bench.paddles = Paddles {} }
