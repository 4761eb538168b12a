import ../geometry { block_height, block_width }
import ../grip { Grip, Paddles, tick_seconds }

// Whether the grid has a cell for each point along the block's top and sides.
fn covers(shape: Shape) -> Bool {
  far_corner = corner + xy(F64(columns), F64(rows)) * cell_size
  outline = List.filled_by(21, i => F64(i) / 20.0).flat_map(share => [
    xy(share * block_width, block_height),
    xy(0.0, share * block_height),
    xy(block_width, share * block_height),
  ])

  outline.map(point => shape.place(point)).all(place => {
    corner.x <= place.x <= far_corner.x and corner.y <= place.y <= far_corner.y
  })
}

test "the fringes reach the top of a block that's squeezed and jiggled" {
  var grip = Grip {}
  for tick in 0..120 {
    if tick % 20 == 0 { grip.jiggle(1.0) }
    grip.tick(Paddles { left: 100, right: 100 }, none)
    expect covers(Shape.of(grip, 0.0))
  }
}

test "the fringes cover the block however it's handled" (
  paddles: Paddles,
  thumb: (u8, u8)?,
  jiggles: List<u8>,
) {
  var grip = Grip {}
  point = thumb.map(((x, y)) => xy(F64(x) * block_width, F64(y) * block_height) / 255.0)
  for tick in 0..=255 {
    if jiggles.any(at => at == tick) { grip.jiggle(1.0) }
    grip.tick(paddles, point)
    expect covers(Shape.of(grip, F64(tick) * tick_seconds))
  }
}
