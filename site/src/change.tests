import ./design { changed, first_design }

fn with_layers_right_across(heights: [Int]) -> Design {
  changed(first_design, it => it.setup.layers = heights.map(y => Slab { left: 0, right: 400, y }))
}

test "there's room for six layers in an empty block, and then no more" {
  var design = first_design
  for _ in 0..6 {
    design = Change.add_layer(room_for_layer(design) else panic("no room")).made_to(design)
  }

  expect design.setup.layers.size == 6 and room_for_layer(design) is none
}

test "the last gap is found, and five layers can leave none" {
  expect room_for_layer(with_layers_right_across([50, 100, 145, 190, 220]))
    == Slab { left: 0, right: 20, y: 75 }
  expect room_for_layer(with_layers_right_across([50, 95, 140, 185, 220])) is none
}

test "the smallest syringe can be given a goal" {
  design: Design = changed(first_design, it => it.setup.drops = 10)
  expect Change.aim(new_aim(design, 100, 300)).suits(design)
}
