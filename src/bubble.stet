// A bubble's life, one step at a time: its film drains, swirls, dries and drips until it pops.
import ./film { Film, Units }
import ./grid { Grid }
import ./optics { Patch }
import ./recipe { Nanometers, Recipe }
import ./sphere { Vector }
import ./swirl { Swirl }
import ./transport

// No step is longer than a tick, or runs past the end of one.
const tick = 20ms

// How fast an upright film of ordinary mix slides down, in centimeters a second.
const sliding_speed = 0.1

// The underside can hold a film of this many nanometers, or what it began with if that's more.
const dripping_thickness = 3000

// An F64 holds any count below this exactly. A large bubble's cell on a coarse grid can have more.
const exact_in_a_float = 1 << 53

type SquareMicrometers = Int where it > 0

// A cell as it's seen. `nanometers` is its real thickness, and `facing` is as in a Patch.
pub data Spot { cell: Int, nanometers: F64, facing: F64 }

pub fn Spot.apparent_thickness(self) -> F64 {
  optics.apparent_thickness(Patch { nanometers: @nanometers, facing: @facing })
}

pub type Bubble {
  pub readonly recipe: Recipe,
  pub readonly areas: List<SquareMicrometers>,
  pub readonly film: Film,
  pub readonly steps: Int = 0,
  pub readonly age: Duration = 0s,
  pub readonly hole: Int?,  // The cell where the film failed.
  swirl: Swirl,
  draining: List<F64>,  // The part of the flow that never changes.
}
  claim @film.cells.size == @areas.size
  // A bubble that hasn't popped has no cell below the breaking thickness.
  claim if @hole is none {
    every cell, units in @film.cells { units >= @recipe.breaking * @areas[cell] }
  }
  // One that has popped has its hole in such a cell.
  claim if @hole is some(cell) {
    0 <= cell < @areas.size and @film.cells[cell] < @recipe.breaking * @areas[cell]
  }
  // No other cell that has failed is thinner.
  claim if @hole is some(cell) {
    is_thinnest_failure(@film.cells, @areas, @recipe.breaking, cell)
  }

spec fn is_thinnest_failure(
  cells: [Units],
  areas: [SquareMicrometers],
  breaking: Int,
  hole: Int,
) -> Bool {
  opaque
  cells.size == areas.size and 0 <= hole < cells.size and every cell, units in cells {
    if units < breaking * areas[cell] {
      not (thickness_of(units, areas[cell]) < thickness_of(cells[hole], areas[hole]))
    }
  }
}

pub fn Bubble.new(grid: Grid, take recipe: Recipe) -> Bubble {
  // It starts as an even film of the chosen thickness, and has lost nothing.
  claim identical(result.recipe, old recipe) and result.steps == 0 and result.age == 0s
  claim every cell, area in result.areas { result.film.cells[cell] == area * old recipe.thickness }
  claim result.film.evaporated == 0 and result.film.dripped == 0

  areas = grid.finest().areas.map(area => SquareMicrometers(whole(area * area_scale(recipe))))
  liquid = Film(areas.map(area => Units(area * recipe.thickness)))
  hole = find_hole(liquid.cells, areas, recipe.breaking, thicknesses_of(liquid.cells, areas))
  sliding = sliding_speed / recipe.syrupiness / (recipe.diameter / 2)
  draining = transport.downhill(grid.finest()).map(area => area * sliding)
  Bubble { recipe, areas, film: liquid, hole, swirl: Swirl(grid), draining }
}

pub fn Bubble.has_popped(self) -> Bool {
  claim result == any cell, units in @film.cells { units < @recipe.breaking * @areas[cell] }

  @hole is not none
}

pub fn Bubble.hole_center(self, grid: Grid) -> Vector? {
  // There's a place to mark exactly when it has popped, and that's the middle of the hole's cell.
  claim (result is not none) == @has_popped()
  claim if result is some(point) and @hole is some(cell) {
    identical(point, grid.finest().centers[cell])
  }

  grid.finest().centers[try @hole]
}

// Each cell's thickness, in nanometers.
pub fn Bubble.thicknesses(self) -> List<F64> {
  claim result.size == @areas.size
  claim every cell, area in @areas {
    identical(result[cell], thickness_of(@film.cells[cell], area))
  }

  thicknesses_of(@film.cells, @areas)
}

// The thinnest cell, seen face on.
pub fn Bubble.thinnest(self) -> Spot {
  // Once it has popped, that's the hole, though other cells may have dried up too.
  claim if @hole is some(cell) { result.cell == cell }
  claim result.facing == 1

  thicknesses = @thicknesses()
  cell = @hole else thicknesses.find_min_by(thickness => thickness) else panic("a grid has cells")
  Spot { cell, nanometers: thicknesses[cell], facing: 1 }
}

pub fn Bubble.step(edit self, grid: Grid) {
  // Nothing happens after the pop, so the step that pops is the first with a cell too thin.
  proved require not @has_popped()
  claim @steps == old @steps + 1
  claim @film.at_start == old @film.at_start

  // A step can't put off the pop by changing what "too thin" means.
  claim identical(@recipe, old @recipe) and @areas == old @areas

  // Liquid that has left never comes back.
  claim @film.evaporated >= old @film.evaporated and @film.dripped >= old @film.dripped

  // All of its dripping is by `drip`, which spares the upper half.
  claim never uses Film.drip except [drip]

  mesh = grid.finest()
  var flow = @swirl.flow(grid)
  for at, area in @draining { flow[at] += area }
  rest_of_tick = (@age + tick).round_down(tick) - @age
  span = rest_of_tick / transport.steps_needed(mesh, flow, rest_of_tick.float_seconds())

  crossing = transport.carried(mesh, flow, @thicknesses(), span.float_seconds())
  move_liquid(edit @film, grid, crossing, area_scale(@recipe))
  before_drying = thicknesses_of(@film.cells, @areas)
  evaporate(edit @film, @areas, dried_by(@recipe, @age), dried_by(@recipe, @age + span))
  drip(edit @film, @areas, grid, max(dripping_thickness, @recipe.thickness))
  @hole = find_hole(@film.cells, @areas, @recipe.breaking, before_drying)

  @swirl.advance(grid, @recipe, flow, @thicknesses(), span.float_seconds())
  for puff in @recipe.puffs {
    if @age <= puff.time < @age + span { @swirl.blow(grid, puff) }
  }

  @age += span
  @steps += 1
}

fn move_liquid(edit liquid: Film, grid: Grid, crossing: [F64], scale: F64) {
  // Draining and stirring take nothing out of the film.
  claim liquid.cells.sum() == old liquid.cells.sum()
  claim liquid.evaporated == old liquid.evaporated and liquid.dripped == old liquid.dripped

  for at, border in grid.finest().borders {
    (from, to) = if crossing[at] > 0 { (border.from, border.to) } else { (border.to, border.from) }
    liquid.move(from, to, whole(crossing[at].abs() * scale))
  }
}

// Rounds the totals since the start, and not each step's share, so that rounding doesn't add up.
fn evaporate(edit liquid: Film, areas: [SquareMicrometers], dried_before: F64, dried_after: F64) {
  // Drying thickens no cell, and none of it is counted as dripping.
  claim every cell, units in old liquid.cells { liquid.cells[cell] <= units }
  claim liquid.dripped == old liquid.dripped

  for cell, area in areas {
    liquid.evaporate(cell, whole(F64(area) * dried_after) - whole(F64(area) * dried_before))
  }
}

fn drip(edit liquid: Film, areas: [SquareMicrometers], grid: Grid, thickest: Int) {
  require liquid.cells.size == grid.finest().centers.size == areas.size

  // The lower half sheds just what it can't hold, and nothing falls from anywhere else.
  claim every cell, center in grid.finest().centers {
    held = (old liquid.cells)[cell]
    liquid.cells[cell] == if center.y < 0 { min(held, thickest * areas[cell]) } else { held }
  }

  claim liquid.evaporated == old liquid.evaporated

  for cell, center in grid.finest().centers {
    if center.y < 0 { liquid.drip(cell, thickest * areas[cell]) }
  }
}

// The thinnest of the cells that are below the breaking thickness. Cells that dry up altogether
// are equally thin, and of those, the one that was thinnest before drying failed first.
fn find_hole(
  cells: [Units],
  areas: [SquareMicrometers],
  breaking: Nanometers,
  before_drying: [F64],
) -> Int? {
  proved require cells.size == areas.size
  claim if result is none {
    every cell, units in cells { units >= breaking * areas[cell] }
  }

  claim if result is some(cell) {
    0 <= cell < cells.size and cells[cell] < breaking * areas[cell]
  }

  claim if result is some(cell) { is_thinnest_failure(cells, areas, breaking, cell) }

  var hole: Int? = none, thinnest = 0.0
  for cell, units in cells {
    invariant if hole is none {
      every seen in 0..cell { cells[seen] >= breaking * areas[seen] }
    }

    invariant if hole is some(found) {
      0 <= found < cell and identical(thinnest, thickness_of(cells[found], areas[found]))
    }

    // No failed cell so far is thinner than the one that's been found.
    invariant every seen in 0..cell {
      if cells[seen] < breaking * areas[seen] {
        not (thickness_of(cells[seen], areas[seen]) < thinnest)
      }
    }

    if units >= breaking * areas[cell] { continue }
    thickness = thickness_of(units, areas[cell])
    was_thinner = hole is some(found) and before_drying[cell] < before_drying[found]
    if hole is none or thickness < thinnest or (thickness == thinnest and was_thinner) {
      hole = cell
      thinnest = thickness
    }
  }

  hole
}

fn thicknesses_of(cells: [Units], areas: [SquareMicrometers]) -> List<F64> {
  List.filled_by(areas.size, cell => thickness_of(cells[cell], areas[cell]))
}

// In nanometers. Rounding never takes it across a whole number, so a cell reads as below the
// breaking thickness exactly when it is.
fn thickness_of(units: Units, area: SquareMicrometers) -> F64 {
  claim never panics
  claim if units < exact_in_a_float { identical(result, F64(units) / F64(area)) }

  if units < exact_in_a_float { return F64(units) / F64(area) }
  nanometers = F64(units / area)
  just_below_next = (nanometers + 1) * (1 - F64.epsilon())
  min(nanometers + F64(units % area) / F64(area), just_below_next)
}

// The nanometers that have evaporated from each cell by that age.
fn dried_by(recipe: Recipe, age: Duration) -> F64 { recipe.evaporation * age.float_seconds() }

// The square micrometers of film in an area of 1 on the unit sphere.
fn area_scale(recipe: Recipe) -> F64 { (recipe.diameter / 2 * 10_000).powi(2) }

fn whole(amount: F64) -> Int {
  amount.round().to_int() else panic("a recipe's limits keep every amount in range")
}
