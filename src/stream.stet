// Finds the flow that goes with the film's spin, as a stream function: a height for each cell,
// whose contours the film runs along. That's Poisson's equation, which is solved here by multigrid.
import ./grid { Grid, Mesh }

// The share of a cell's unexplained spin that one sweep adds to its height. It's a damped Jacobi
// step, given that the openness of a cell's borders adds up to about 3.5.
const relaxation = 0.24

// Takes most of the error out of a guess. `spin` is the counterclockwise circulation around each
// cell, and adds up to zero.
pub fn improve(edit heights: [F64], grid: Grid, spin: [F64]) {
  correction = estimate(grid.meshes, unexplained(grid.finest(), heights, spin))
  for cell, change in correction { heights[cell] += change }
}

// As much flows into each cell as out of it, even if the heights are only a guess. A border ends
// a third of the way to the cell on either side.
pub fn flow(mesh: Mesh, heights: [F64]) -> List<F64> {
  mesh.borders.map(border => (heights[border.left] - heights[border.right]) / 3)
}

// Gets the broad shape from the coarser meshes, and then smooths it on the last one.
fn estimate(meshes: [Mesh], spin: [F64]) -> List<F64> {
  coarser = meshes[..meshes.size - 1]
  var heights = if coarser.last() is some(coarse) {
    spread(coarse, estimate(coarser, gather(coarse, spin)))
  } else {
    List.filled(spin.size, 0.0)
  }

  sweeps = if coarser.is_empty() { 10 } else { 2 }
  for _ in 0..sweeps {
    rest = unexplained(meshes[meshes.size - 1], heights, spin)
    for cell, amount in rest { heights[cell] += relaxation * amount }
  }

  heights
}

// The spin that these heights don't account for.
fn unexplained(mesh: Mesh, heights: [F64], spin: [F64]) -> List<F64> {
  var rest = copy spin
  for border in mesh.borders {
    along = border.openness * (heights[border.from] - heights[border.to])
    rest[border.from] -= along
    rest[border.to] += along
  }

  rest
}

// Shares out the spin of the cells that the coarse mesh lacks.
fn gather(coarse: Mesh, spin: [F64]) -> List<F64> {
  kept = coarse.centers.size
  var gathered = copy spin[..kept]
  for at, border in coarse.borders {
    gathered[border.from] += spin[kept + at] / 2
    gathered[border.to] += spin[kept + at] / 2
  }

  gathered
}

// Fills in the heights of the cells that the coarse mesh lacks.
fn spread(coarse: Mesh, take heights: List<F64>) -> List<F64> {
  for border in coarse.borders {
    heights.push((heights[border.from] + heights[border.to]) / 2)
  }

  heights
}

// A sphere that turns about the y axis at one radian a second has vorticity 2y, and heights y.
test "a few rounds find the flow of a turning sphere" {
  grid = Grid(each(0, 2, 4))
  mesh = grid.finest()
  spin = List.filled_by(mesh.areas.size, cell => 2 * mesh.centers[cell].y * mesh.areas[cell])
  var heights = List.filled(spin.size, 0.0)
  for _ in 0..5 { improve(edit heights, grid, spin) }
  for cell, center in mesh.centers { expect heights[cell].is_near(center.y, 0.005) }
}

test "the flow neither piles film up nor spreads it out" (heights: [i8; 42]) {
  mesh = Grid(1).finest()
  var gained = List.filled(42, 0.0)
  for at, area in flow(mesh, heights.map(height => F64(height))) {
    gained[mesh.borders[at].from] -= area
    gained[mesh.borders[at].to] += area
  }

  expect gained.all(area => area.is_near(0, 1e-9))
}
