// The canvas while designing. It shows the block that the design would pour, holding still.
import browser
import ./dragging
import ./picture/guides { draw_guides }
import ./picture/polariscope { new_film }
import ./picture/scene
import ./picture/shape { Shape }
import ./spray { Spray }
import ./stage
import ./studio

live poured = studio.design.pour()

pub view Easel() {
  // A pointer that's lifted in another window is never reported.
  task let_go_on_leaving {
    loop {
      dragging.let_go()
      await Window.wait_for(["blur"])
    }
  }

  <canvas
    role="img"
    aria-label="The block as it’s designed. The fields after it make the same changes as dragging."
    class.drawable={dragging.in_hand is some(:bare_gelatin | :bare_top)}
    class.slidable={dragging.in_hand is some(:handle(_))}
    class.movable={dragging.in_hand is some(:handle(:layer(_)))}
    on.mount={await paint(element)}
    on.pointerdown={dragging.take_hold(event)}
    on.pointermove={dragging.move(event)}
    on.pointerup={dragging.drop(event)}
    on.pointercancel={dragging.cancel(event)}
    on.contextmenu.prevent={}
  ></canvas>
}

pub view Hint() {
  <p class="caption">
    <strong>"Designing."</strong>
    if studio.design.setup.layers.is_empty() {
      " Drag across the block to draw a layer, or along its top to plant flags."
    } else {
      " Drag a layer, an end or a flag, or draw another layer. Drop one in the bin to remove it."
    }
  </p>
}

fn paint(canvas: HTMLCanvasElement) {
  pen = canvas.get_context("2d") else return
  film = new_film()
  loop {
    _ = await Window.next_frame()
    stage.fit_to_screen(canvas)
    scene.draw(pen, @poured, Spray(), look(film))
    draw_guides(pen, studio.design, dragging.in_hand, dragging.is_over_bin)
  }
}

fn look(film: OffscreenCanvas) -> scene.Look {
  scene.Look {
    shape: Shape {},
    goal: studio.design.goal(),
    free_tools: [:needle],
    is_solved: false,
    film: if stage.shows_stress { film } else { none },
  }
}
