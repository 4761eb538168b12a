import ./bench { Bench, run }
import ./gelatin { Layer }
import ./geometry { xy }
import ./grip { Paddles }

// Each thing that's reported over some seconds, without repeats in a row.
fn story(edit bench: Bench, seconds: Int) -> List<Activity> {
  var told = List<Activity>()
  for _ in 0..2 * seconds {
    run(edit bench, 0.5)
    activity = report_on(bench.block).activity
    if told.last() != activity { told.push(activity) }
  }

  told
}

fn two_shots_under(layers: List<Layer>) -> Bench {
  var bench = Bench(Gelatin { layers }, 200, 200)
  bench.shoot()
  bench.shoot()
  bench
}

const lid = Layer { left: 0.0, right: 400.0, y: 130.0 }

test "a first crack rises and erupts, and a second follows its scar" {
  var bench = two_shots_under([])
  expect story(edit bench, 12) == [:rising, :erupting, :finished]
  bench.shoot()
  expect story(edit bench, 16) == [:following, :erupting, :finished]
}

test "under a stiff layer a crack spreads and pools, unless the block is stretched" {
  var resting = two_shots_under([lid]), stretched = two_shots_under([lid])
  expect story(edit resting, 12) == [:rising, :spreading, :pooled]
  stretched.paddles = Paddles { left: -100, right: -100 }
  expect story(edit stretched, 12).has(:piercing)
}

test "the gauge has the stress ahead while a crack grows, and behind once a thumb pins it" {
  var bench = two_shots_under([])
  bench.thumb = xy(200.0, 200.0)
  run(edit bench, 3.0)
  growing = report_on(bench.block).opening else panic("no reading")
  expect growing.stress > growing.strength and growing.strength == 100_000
  expect story(edit bench, 6) == [:rising, :pinned]
  pinned = report_on(bench.block).opening else panic("no reading")
  expect pinned.stress <= pinned.strength
}
