// Draws the whole bench, from back to front.
import browser
import ../bench { Bench }
import ../parts { Side }
import ./tools
import ./jelly
import ./flags
import ../experiment { Experiment, allows, goal_of }
import ./grain
import ./eruption
import ../spray { Spray }
import ./drawing { Pen }
import ./room
import ./shape { Shape, picture_width }
import ./syrup

pub fn draw(pen: Pen, bench: Bench, spray: Spray, experiment: Experiment, is_solved: Bool) {
  scale = F64(pen.canvas.width) / picture_width
  pen.set_transform(scale, 0, 0, scale, 0, 0)
  pen.line_cap = :round
  pen.line_join = :round
  seconds = bench.seconds()
  shape = Shape.of(bench.block.gelatin.grip, seconds)

  room.draw_room(pen)
  draw_block(pen, shape, bench, seconds)
  if goal_of(experiment)?.flags() is some(target) {
    flags.draw_flags(pen, shape, target, is_solved)
  }

  eruption.draw_eruption(pen, shape, bench.block.vents, spray, seconds)
  room.draw_stand(pen)
  for side in Side.all {
    tools.draw_paddle(pen, shape, side, allows(experiment, :paddles))
  }

  tools.draw_needle(pen, bench, allows(experiment, :needle))
  tools.draw_syringe(pen, bench)
  tools.draw_thumb(pen, shape)
}

fn draw_block(pen: Pen, shape: Shape, bench: Bench, seconds: F64) {
  gelatin = bench.block.gelatin
  jelly.draw_top(pen, shape)
  pen.save()
  jelly.trace_front(pen, shape)
  pen.clip()
  jelly.draw_body(pen, shape)
  jelly.draw_bubbles(pen, shape)
  for layer in gelatin.layers { jelly.draw_layer(pen, shape, layer) }
  grain.draw_grain(pen, shape, gelatin)
  jelly.draw_scars(pen, shape, gelatin.scars, "rgb(190 70 40 / 0.4)")
  jelly.draw_gloss(pen, shape)
  for pocket in bench.block.pockets { syrup.draw_crack(pen, shape, pocket.crack, seconds) }
  pen.restore()
}
