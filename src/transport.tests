import ./grid { Grid }

test "a border's value is between those of its two cells" (upstream: i8, here: i8, next: i8) {
  value = at_border(F64(upstream), F64(here), F64(next))
  expect F64(min(here, next)) <= value <= F64(max(here, next))
}

test "an even slope is followed exactly" { expect at_border(10, 20, 30) == 25 }

test "a flow in either direction carries the value that's on the border" {
  mesh = Grid(3).finest()
  direction = each(1.0, -1.0)
  heights = mesh.centers.map(center => center.y)
  crossing = carried(mesh, List.filled(mesh.borders.size, direction), heights, 1)
  var error = 0.0, blur = 0.0
  for at, border in mesh.borders {
    on_border = (heights[border.from] + heights[border.to]) / 2
    error += (crossing[at] - direction * on_border).abs()
    blur += (heights[border.from] - on_border).abs()  // The error if it carried the cell's own.
  }

  expect error < blur / 8
}

test "a flow that lasts longer needs more steps" {
  mesh = Grid(3).finest()
  expect steps_needed(mesh, downhill(mesh), 0.01) == 1
  expect 10 < steps_needed(mesh, downhill(mesh), 1) < 25
}
