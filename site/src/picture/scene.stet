// Draws the whole bench, from back to front.
import browser
import ../bench { Bench }
import ../experiment { Tool }
import ../goal { Goal }
import ../parts { Side }
import ../pocket { glitter_in }
import ../spray { Spray }
import ./drawing { Pen }
import ./eruption
import ./flags
import ./grain
import ./jelly
import ./polariscope
import ./room
import ./shape { Shape, picture_width }
import ./syrup
import ./tools

// `film` is there when the block is seen by polarized light.
pub data Look {
  shape: Shape,
  goal: Goal?,
  free_tools: List<Tool>,
  is_solved: Bool,
  film: OffscreenCanvas?,
}

pub fn draw(pen: Pen, bench: Bench, spray: Spray, look: Look) {
  // Every crack gets its flecks and so does the top, in either view, and no others are drawn.
  claim syrup.draw_fleck.calls.size == bench.block.pockets.sum(glitter_in) + spray.flecks.size
  claim syrup.draw_glitter.calls.size == bench.block.pockets.size
  claim before syrup.draw_glitter(_, _, crack, _) {
    identical(crack, bench.block.pockets[syrup.draw_glitter.calls.size].crack)
  }

  // No syrup is painted over a fleck, and the block's outline cuts none off.
  claim before syrup.draw_crack { syrup.draw_fleck never called }
  claim before eruption.draw_dribbles { syrup.draw_fleck never called }
  claim before eruption.draw_mounds { syrup.draw_fleck never called }
  claim before syrup.draw_fleck { draw_front returned _ }

  scale = F64(pen.canvas.width) / picture_width
  pen.set_transform(scale, 0, 0, scale, 0, 0)
  pen.line_cap = :round
  pen.line_join = :round

  is_lit = look.film is none
  room.draw_room(pen, is_lit)
  jelly.draw_top(pen, look.shape, is_lit)
  draw_front(pen, bench, look)
  if look.goal?.flags() is some(target) {
    flags.draw_flags(pen, look.shape, target, look.is_solved)
  }

  eruption.draw_eruption(pen, look.shape, bench.block.vents, spray, bench.seconds())
  room.draw_stand(pen)
  for side in Side.all {
    tools.draw_paddle(pen, look.shape, side, look.free_tools.has(:paddles))
  }

  tools.draw_needle(pen, bench, look.free_tools.has(:needle))
  tools.draw_syringe(pen, bench)
  draw_glitter_inside(pen, bench, look.shape)
  tools.draw_thumb(pen, look.shape)
}

// This comes after all but the thumb, which can be seen through.
fn draw_glitter_inside(pen: Pen, bench: Bench, shape: Shape) {
  claim syrup.draw_fleck.calls.size == bench.block.pockets.sum(glitter_in)

  for at, pocket in bench.block.pockets {
    invariant syrup.draw_fleck.calls.size == bench.block.pockets[..at].sum(glitter_in)

    syrup.draw_glitter(pen, shape, pocket.crack, bench.seconds())
  }
}

// The front face, and all that can be seen through it but the glitter.
fn draw_front(pen: Pen, bench: Bench, look: Look) {
  shape = look.shape
  gelatin = bench.block.gelatin
  pen.save()
  jelly.trace_front(pen, shape)
  pen.clip()
  if look.film is some(film) {
    polariscope.draw_fringes(pen, film, shape, bench.block)
  } else {
    jelly.draw_body(pen, shape)
    jelly.draw_bubbles(pen, shape)
    jelly.draw_gloss(pen, shape)
    grain.draw_grain(pen, shape, gelatin.grip.steadied())
  }

  for layer in gelatin.layers { jelly.draw_layer(pen, shape, layer) }
  scar_color = if look.film is none { "rgb(190 70 40 / 0.45)" } else { "rgb(255 130 130 / 0.7)" }
  jelly.draw_scars(pen, shape, gelatin.scars, scar_color)
  for pocket in bench.block.pockets { syrup.draw_crack(pen, shape, pocket.crack) }
  pen.restore()
}
