import ./sphere { Place }

test "the cells cover the sphere, and are of much the same size" {
  mesh = Grid(4).finest()
  expect (mesh.centers.size, mesh.borders.size, mesh.triangles.size) == (2562, 7680, 5120)
  var total = 0.0
  for area in mesh.areas {
    expect 0.8 < area * 2562 / (2 * tau) < 1.25
    total += area
  }

  expect total.is_near(2 * tau, 0.02)
}

test "the cells around a border lie where its diagram shows them" {
  mesh = Grid(each(1, 3)).finest()
  for border in mesh.borders {
    (from, to) = (mesh.centers[border.from], mesh.centers[border.to])
    expect from.cross(to).dot(mesh.centers[border.left]) > 0
    expect from.cross(to).dot(mesh.centers[border.right]) < 0
    expect unit(from - mesh.centers[border.behind]).dot(unit(to - from)) > 0.6
    expect unit(mesh.centers[border.beyond] - to).dot(unit(to - from)) > 0.6
  }
}

test "any point is a blend of the cells around it" (place: Place) {
  grid = Grid(2)
  point = place.point()
  blend = grid.locate(point)
  expect blend.shares.all(share => share > -1e-9)
  expect blend.mix(grid.finest().centers.map(center => center.x)).is_near(point.x, 0.02)
  expect blend.mix(grid.finest().centers.map(center => center.y)).is_near(point.y, 0.02)
}
