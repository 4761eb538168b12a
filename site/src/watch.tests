import ./crack { crack_along }
import ./geometry { xy }

// Whether a level crack is stuck after some ticks, in which one end is moved by `offset(tick)` mm.
fn is_stuck_after(ticks: Int, moves_head: Bool, offset: fn(Int) -> Int) -> Bool {
  states = List.filled_by(ticks + 1, tick => {
    tail_x = if moves_head { 100 } else { 100 - offset(tick) }
    crack_along(xy(F64(tail_x), 50.0), [(xy(1.0, 0.0), 20 + offset(tick))], 10)
  })

  var watch = Watch()
  for crack in states[..ticks] { watch.tick(crack) }
  watch.finds_stuck(states[ticks])
}

test "a crack is stuck after three seconds within 2 mm, and not sooner or further" {
  moves_head = each(true, false)
  expect is_stuck_after(180, moves_head, tick => tick % 3)
  expect not is_stuck_after(179, moves_head, tick => tick % 3)
  lurch = each(421, 600)
  expect not is_stuck_after(600, moves_head, tick => if tick == lurch { 3 } else { 0 })
}

test "a crack that creeps a millimeter a second is never stuck" {
  expect not is_stuck_after(each(180..400), true, tick => tick / 60)
}

test "the three seconds count from when a crack came within 2 mm of where it stops" {
  expect is_stuck_after(188, true, tick => min(tick, 10))
  expect not is_stuck_after(187, true, tick => min(tick, 10))
}

test "an end that swings 2 mm each way is stuck all through its swing" {
  expect is_stuck_after(each(182..200), true, tick => (tick % 8 - 4).abs())
}
