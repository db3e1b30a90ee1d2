import ./grid { Grid }

test "a border's value is between those of its two cells" (upstream: i8, here: i8, next: i8) {
  value = at_border(F64(upstream), F64(here), F64(next))
  expect F64(min(here, next)) <= value <= F64(max(here, next))
}

test "an even slope is followed exactly" { expect at_border(10, 20, 30) == 25 }

test "a flow that lasts longer needs more steps" {
  mesh = Grid(3).finest()
  expect steps_needed(mesh, downhill(mesh), 0.01) == 1
  expect 10 < steps_needed(mesh, downhill(mesh), 1) < 25
}
