import vectors { vec3 }
import ./samples { ordinary }
import ./sphere { Place, Vector, unit }

// The way that the film is moving at the front of the bubble.
fn Swirl.drift(self, grid: Grid) -> Vector {
  mesh = grid.finest()
  var total: Vector = vec3(0.0, 0.0, 0.0)
  for at, area in @flow(grid) {
    (from, to) = (mesh.centers[mesh.borders[at].from], mesh.centers[mesh.borders[at].to])
    if unit(from + to).z > 0.98 { total += (to - from) * area }
  }

  total
}

fn blown(grid: Grid, heading: F64) -> Swirl {
  var swirl = Swirl(grid)
  place = Place { latitude: 0, longitude: 0 }
  swirl.blow(grid, Puff { time: 0s, place, heading, strength: 1 })
  swirl
}

test "the film goes the way that it's blown" {
  grid = Grid(3)
  expect unit(blown(grid, 0).drift(grid)).y > 0.99
  expect unit(blown(grid, 90).drift(grid)).x > 0.99
  expect unit(blown(grid, 180).drift(grid)).y < -0.99
  expect unit(blown(grid, -90).drift(grid)).x < -0.99
}

test "a thick patch sinks, and a thin one rises" {
  grid = Grid(3)
  (patch, upward) = each((900.0, -1.0), (100.0, 1.0))
  thicknesses = grid.finest().centers.map(center => if center.z > 0.9 { patch } else { 500.0 })
  var swirl = Swirl(grid)
  swirl.advance(grid, ordinary, swirl.flow(grid), thicknesses, 0.02)
  expect unit(swirl.drift(grid)).y * upward > 0.99
}

test "a swirl travels on in the way that it was blown" {
  grid = Grid(3)
  even = List.filled(grid.finest().centers.size, 500.0)
  var swirl = blown(grid, 90)
  for _ in 0..50 { swirl.advance(grid, ordinary, swirl.flow(grid), even, 0.02) }
  var middle: Vector = vec3(0.0, 0.0, 0.0)
  for cell, spin in swirl.spin { middle += grid.finest().centers[cell] * spin.powi(2) }
  expect unit(middle).x > 0.05
}

test "syrup calms a swirl sooner" {
  grid = Grid(3)
  even = List.filled(grid.finest().centers.size, 500.0)
  var runny = blown(grid, 90), syrupy = blown(grid, 90)
  for _ in 0..25 {
    runny.advance(grid, ordinary, runny.flow(grid), even, 0.02)
    syrupy.advance(grid, Recipe { ..ordinary, syrupiness: 30 }, syrupy.flow(grid), even, 0.02)
  }

  expect 3 * syrupy.drift(grid).x < runny.drift(grid).x < blown(grid, 90).drift(grid).x
}
