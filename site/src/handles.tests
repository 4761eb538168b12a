import ./design { changed, fault_in, ledge }

const two_ledges: Design =
  changed(ledge, it => it.setup.layers.push(Slab { left: 300, right: 400, y: 120 }))

fn stop_of(handle: Handle, x: Int, y: Int) -> (Int, Int) {
  change = handle.drag(two_ledges, Place { x, y }) else panic("no such handle")
  place = handle.place_in(change.made_to(two_ledges)) else panic("it has gone")
  (place.x, place.y)
}

test stop_of {
  :left_end(1), 275, 120  => (275, 120)
  :left_end(1), 270, 120  => (275, 120)
  :left_end(1), 500, 0    => (380, 120)
  :right_end(0), 400, 200 => (275, 120)
  :layer(1), 100, 125     => (275, 125)
  :layer(1), 100, 145     => (100, 145)
  :layer(1), -50, 900     => (0, 220)
  :layer(0), 0, -20       => (0, 30)
  :left_flag, 400, 0      => (270, 0)
  :right_flag, 900, 0     => (400, 0)
  :needle, 0, 0           => (20, 0)
}

fn hit_in_block(x: F64, y: F64) -> Hit? { hit_at(Shape {}.place(xy(x, y)), two_ledges) }

test hit_in_block {
  0.0, 120.0   => some(:handle(:left_end(0)))
  125.0, 130.0 => some(:handle(:layer(0)))
  260.0, 120.0 => some(:handle(:right_end(0)))
  290.0, 120.0 => some(:handle(:left_end(1)))
  125.0, 145.0 => some(:bare_gelatin)
  230.0, 270.0 => some(:handle(:left_flag))
  280.0, 245.0 => some(:handle(:right_flag))
  100.0, 245.0 => none
  150.0, -23.0 => some(:handle(:needle))
}

test "wherever a handle is dragged, the design keeps its limits and only that handle's part moves" (
  drags: [(u8, i8, i8); 6],
) {
  var design = two_ledges
  handles: List<Handle> = [
    :layer(0), :layer(1), :left_end(1), :right_end(0), :left_flag, :right_flag, :needle,
  ]
  for (choice, x, y) in drags {
    handle = handles[choice % 7]
    wanted = Place { x: 200 + 5 * Int(x), y: 120 + 5 * Int(y) }
    draft = (handle.drag(design, wanted) else panic("no such handle")).made_to(design)
    expect fault_in(draft) is none
    expect handles.count(it => it.place_in(draft) != it.place_in(design)) <= 2
    design = draft
  }
}
