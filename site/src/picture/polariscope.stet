// Paints the stress fringes over the block.
import browser
import ../block { Block }
import ./drawing { Pen }
import ./fringes { cell_size, columns, corner, fringe_pixels, rows }
import ./shape { Shape }

// The fringes are put on a small canvas of their own, which the browser smooths as it enlarges it.
pub fn new_film() -> OffscreenCanvas { OffscreenCanvas(columns, rows) }

pub fn draw_fringes(pen: Pen, film: OffscreenCanvas, shape: Shape, block: Block) {
  film_pen = film.get_context("2d") else return
  film_pen.put_image_data(ImageData(fringe_pixels(block, shape), columns, sh: rows), 0, 0)
  pen.draw_image(film, corner.x, corner.y, cell_size * F64(columns), cell_size * F64(rows))
}
