// The stirring of the film, as a fluid that slides around the sphere. Puffs set it spinning, the
// spin is carried along with it, thick patches sink through thin ones, and drag calms it down.
import ./grid { Border, Grid, Mesh }
import ./puff { Puff }
import ./recipe { Recipe }
import ./stream
import ./transport

// How much harder a patch is pulled down if it's e times as thick, in centimeters a second squared.
const sinking = 0.6

// The rates at which stirring dies away, each second: by the air, and for each unit of syrupiness.
const air_drag = 0.12
const syrup_drag = 0.1

// The stream function follows gradual changes in one round a step, but a puff is sudden.
const rounds_after_puff = 4

pub type Swirl { spin: List<F64>, heights: List<F64> }

pub fn Swirl.new(grid: Grid) -> Swirl {
  calm = List.filled(grid.finest().centers.size, 0.0)
  Swirl { spin: calm, heights: calm }
}

pub fn Swirl.flow(self, grid: Grid) -> List<F64> { stream.flow(grid.finest(), @heights) }

pub fn Swirl.blow(edit self, grid: Grid, puff: Puff) {
  mesh = grid.finest()
  pushes = mesh.centers.map(center => puff.push_at(center))
  for border in mesh.borders {
    push = (pushes[border.from] + pushes[border.to]) / 2
    along = (mesh.centers[border.left] - mesh.centers[border.right]) / 3
    @circulate(border, push.dot(along))
  }

  for _ in 0..rounds_after_puff { stream.improve(edit @heights, grid, @spin) }
}

// `flow` is all that moved the film in this step, and `thicknesses` is how that left it.
pub fn Swirl.advance(
  edit self,
  grid: Grid,
  recipe: Recipe,
  flow: [F64],
  thicknesses: [F64],
  seconds: F64,
) {
  mesh = grid.finest()
  carried = transport.carried(mesh, flow, @vorticity(mesh), seconds)
  pull = sinking / (recipe.diameter / 2) * seconds
  weights = thicknesses.map(thickness => pull * (1 + thickness).ln())
  for at, border in mesh.borders {
    weight = (weights[border.from] + weights[border.to]) / 2
    rise = (mesh.centers[border.left].y - mesh.centers[border.right].y) / 3
    @circulate(border, -weight * rise - carried[at])
  }

  kept = (-(air_drag + syrup_drag * recipe.syrupiness) * seconds).exp()
  for edit spin in @spin { spin *= kept }
  stream.improve(edit @heights, grid, @spin)
}

fn Swirl.vorticity(self, mesh: Mesh) -> List<F64> {
  List.filled_by(@spin.size, cell => @spin[cell] / mesh.areas[cell])
}

// A push along a border, toward its left, turns its two cells in opposite directions.
fn Swirl.circulate(edit self, border: Border, amount: F64) {
  @spin[border.from] += amount
  @spin[border.to] -= amount
}
