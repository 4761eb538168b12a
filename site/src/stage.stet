// The canvas, and the loop that runs the bench and draws it.
import browser
import ./experiment { Tool }
import ./hands
import ./lab
import ./picture/polariscope { new_film }
import ./picture/scene
import ./picture/shape { picture_height, picture_width }
import ./run

pub var shows_stress = false

pub fn toggle_stress() { @shows_stress = not @shows_stress }

pub view Stage() {
  <canvas
    role="application"
    tabindex="0"
    aria-label="The block of gelatin. The arrow keys press a thumb on it."
    class.pressable={hands.hovered is some(:gelatin | :plunger)}
    class.slidable={hands.hovered is some(:paddle(_) | :needle)}
    on.mount={await animate(element)}
    on.pointerdown={hands.take_hold(event)}
    on.pointermove={hands.drag(event)}
    on.pointerup={hands.let_go(event)}
    on.pointercancel={hands.let_go(event)}
    on.contextmenu.prevent={}
    on.keydown={hands.move_thumb(event)}
    on.blur={hands.let_go_of_thumb()}
  ></canvas>
}

fn animate(canvas: HTMLCanvasElement) {
  pen = canvas.get_context("2d") else return
  film = new_film()
  var last_frame = await Window.next_frame()
  loop {
    fit_to_screen(canvas)
    scene.draw(pen, lab.bench, lab.spray, look(film))
    now = await Window.next_frame()
    lab.pass_time((now - last_frame) / 1000.0)
    run.check_goal()
    last_frame = now
  }
}

fn look(film: OffscreenCanvas) -> scene.Look {
  scene.Look {
    shape: lab.current_shape(),
    goal: lab.lesson.goal(),
    free_tools: Tool.all.filter(tool => lab.can_use(tool)),
    is_solved: run.outcome == :reached,
    film: if @shows_stress { film } else { none },
  }
}

// The canvas gets a pixel for each of the screen's, up to a size that stays quick to paint.
pub fn fit_to_screen(canvas: HTMLCanvasElement) {
  width = (F64(canvas.client_width) * window.device_pixel_ratio).to_int_clamped(260, 2080)
  height = (F64(width) * picture_height / picture_width).to_int_clamped(1, 2080)
  if canvas.width == width and canvas.height == height { return }
  canvas.width = width
  canvas.height = height
}
