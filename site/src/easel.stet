// The canvas while designing. It shows the block that the design would pour, holding still.
import browser
import ./picture/polariscope { new_film }
import ./picture/scene
import ./picture/shape { Shape }
import ./spray { Spray }
import ./stage
import ./studio

live poured = studio.design.pour()

pub view Easel() {
  <canvas
    role="img"
    aria-label="The block as it’s designed"
    on.mount={await paint(element)}
  ></canvas>
}

fn paint(canvas: HTMLCanvasElement) {
  pen = canvas.get_context("2d") else return
  film = new_film()
  loop {
    _ = await Window.next_frame()
    stage.fit_to_screen(canvas)
    scene.draw(pen, @poured, Spray(), look(film))
  }
}

fn look(film: OffscreenCanvas) -> scene.Look {
  scene.Look {
    shape: Shape {},
    lesson: :own(studio.design),
    is_solved: false,
    film: if stage.shows_stress { film } else { none },
  }
}
