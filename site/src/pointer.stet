// Where a pointer is, in the two measures that the page uses.
import browser
import ./geometry { Vector, xy }
import ./picture/shape { picture_width }

// In millimeters from the picture's top left corner. The event has to be the canvas's.
pub fn place_in_picture(event: PointerEvent) -> Vector {
  xy(event.x, event.y) * (picture_width / event.width)
}

// In pixels from the window's top left corner.
pub fn place_in_window(event: PointerEvent) -> Vector { xy(event.client_x, event.client_y) }

// The same for a listener on the window, which is given the browser's own type of event.
pub fn heard_in_window(event: MouseEvent) -> Vector { xy(event.client_x, event.client_y) }
