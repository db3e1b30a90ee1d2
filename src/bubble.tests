import math { pi }
import ./puff { Puff }
import ./samples { ordinary }
import ./sphere { Place }

// A bubble with a given thickness in each cell, which no recipe could place at will.
pub fn uneven(grid: Grid, recipe: Recipe, nanometers: [Int], age: Duration = 0s) -> Bubble {
  even = Bubble(grid, recipe)
  cells = List.filled_by(nanometers.size, cell => Units(even.areas[cell] * nanometers[cell]))
  hole = find_hole(cells, even.areas, recipe.breaking, nanometers.map(thickness => F64(thickness)))
  Bubble { ..even, film: Film(cells), hole, age }
}

// A bubble whose film is even but for one cell.
pub fn spotted(
  grid: Grid,
  recipe: Recipe,
  cell: Int,
  nanometers: Int,
  elsewhere: Int,
  age: Duration = 0s,
) -> Bubble {
  var thicknesses = List.filled(grid.finest().centers.size, elsewhere)
  thicknesses[cell] = nanometers
  uneven(grid, recipe, thicknesses, age)
}

fn gust(time: Duration) -> Puff {
  Puff { time, place: Place { latitude: 40, longitude: 0 }, heading: 0, strength: 10 }
}

fn aged(recipe: Recipe, age: Duration, detail: Int = 2) -> Bubble {
  grid = Grid(detail)
  var bubble = Bubble(grid, recipe)
  while bubble.age < age and not bubble.has_popped() { bubble.step(grid) }
  bubble
}

fn lifetime(recipe: Recipe) -> Duration { aged(recipe, 10m).age }

test "a new bubble holds its area times its thickness" {
  bubble = Bubble(Grid(4), ordinary)
  expect bubble.thicknesses().all(thickness => thickness == 800)
  expect (F64(bubble.film.at_start) / (pi * 1e10 * 800)).is_near(1, 0.002)
}

test "a still bubble drips from below, and pops at the top" {
  bubble = aged(ordinary, 10m)
  expect bubble.hole == 0
  expect bubble.thicknesses()[1] == 3000
  expect bubble.film.dripped > 0
}

test "only the lower half drips" {
  grid = Grid(2)
  areas = Bubble(grid, ordinary).areas
  var liquid = Film(areas.map(area => Units(5000 * area)))
  drip(edit liquid, areas, grid, 3000)
  for cell, center in grid.finest().centers {
    expect liquid.cells[cell] == areas[cell] * if center.y < 0 { 3000 } else { 5000 }
  }
}

test "the underside holds 3,000 nm, or what it began with if that's more" {
  (thickness, held) = each((2990, 3000.0), (3000, 3000.0), (5000, 5000.0))
  bubble = aged(Recipe { ..ordinary, thickness, evaporation: 0 }, 1s)
  expect bubble.thicknesses()[1] == held
  expect bubble.film.dripped > 0 and bubble.film.evaporated == 0
}

test "a very thick film doesn't shed its underside and pop there" {
  bubble = aged(Recipe { ..ordinary, diameter: 500, thickness: 10_000, evaporation: 10_000 }, 1m)
  expect bubble.hole == 0 and bubble.age == 1s
}

// Near the top, the film slides at w times its angle from there, so it thins by exp(-2 w t).
test "the top thins as the exact solution says" {
  bubble = aged(Recipe { ..ordinary, evaporation: 0 }, 5s, detail: 4)
  expect bubble.thicknesses()[0].is_near(800 * (-2 * 0.05 * 5).exp(), 5)
  expect bubble.film.cells.sum() == bubble.film.at_start
}

test "evaporation takes just its rate from the whole surface" {
  bubble = aged(ordinary, 2s)
  expect bubble.film.evaporated == 12 * bubble.areas.sum()
}

test "each setting changes the bubble's life as it should" {
  usual = lifetime(ordinary)
  expect lifetime(Recipe { ..ordinary, diameter: 15 }) > usual
  expect lifetime(Recipe { ..ordinary, thickness: 1200 }) > usual
  expect lifetime(Recipe { ..ordinary, syrupiness: 2 }) > usual
  expect lifetime(Recipe { ..ordinary, evaporation: 20 }) < usual
  expect lifetime(Recipe { ..ordinary, breaking: 50 }) < usual
}

test "a puff changes nothing before its time, and then moves the thinnest spot" {
  puffed = Recipe { ..ordinary, puffs: [gust(3s)] }
  expect aged(puffed, 3s).film.cells == aged(ordinary, 3s).film.cells
  expect aged(ordinary, 6s).thinnest().cell == 0
  expect aged(puffed, 6s).thinnest().cell != 0
}

test "a puff is blown once, wherever in its step it falls" {
  on_the_tick = aged(Recipe { ..ordinary, puffs: [gust(100ms)] }, 200ms).film.cells
  later = aged(Recipe { ..ordinary, puffs: [gust(each(100_001us, 119_999us))] }, 200ms).film.cells
  expect later == on_the_tick and later != aged(ordinary, 200ms).film.cells
}

test "each of several full puffs at one moment adds to the stirring" {
  count = each(2, 3, 100)
  more = aged(Recipe { ..ordinary, puffs: List.filled(count, gust(0s)) }, 200ms)
  fewer = aged(Recipe { ..ordinary, puffs: List.filled(count - 1, gust(0s)) }, 200ms)
  expect more.film.cells != fewer.film.cells
}

test "steps that are cut short still move on, and stop at every 20 ms" {
  grid = Grid(3)
  var bubble = Bubble(grid, Recipe { ..ordinary, puffs: List.filled(10, gust(0s)) })
  var ages = List<Duration>()
  while bubble.age < 1s and not bubble.has_popped() {
    ages.push(bubble.age)
    bubble.step(grid)
    expect bubble.age > ages[ages.size - 1]
  }

  expect ages.size > 100
  for ticks in 0..50 { expect ages.has(ticks * 20ms) }
}

// Draining alone would leave the top 800 exp(-0.1) = 724 nm thick.
test "even violent stirring invents no thin spots" {
  grid = Grid(4)
  puffs = List.filled(5, gust(0s))
  var bubble = Bubble(grid, Recipe { ..ordinary, evaporation: 0, puffs })
  while bubble.age < 1s and not bubble.has_popped() { bubble.step(grid) }
  expect bubble.steps > 200
  expect bubble.thinnest().nanometers > 720
}

test "a film at the breaking thickness holds, and one below it doesn't" {
  expect aged(Recipe { ..ordinary, thickness: 14 }, 1s).steps == 0
  expect aged(Recipe { ..ordinary, thickness: 15 }, 1s).steps == 1
}

test "a huge even film reads as just its thickness, and fails first at the top" {
  huge = Recipe { ..ordinary, diameter: each(407.62056503116946, 450.0, 500.0), thickness: 9999 }
  grid = Grid(each(0, 1))
  holding = Bubble(grid, Recipe { ..huge, breaking: 9999 })
  expect not holding.has_popped() and holding.thicknesses().all(thickness => thickness == 9999)
  expect Bubble(grid, Recipe { ..huge, breaking: 10_000 }).hole == 0
}

// The largest bubble's whole surface is less than this.
type CellArea = Int where 1 <= it <= 100_000_000_000_000

test "a cell that's one unit short reads as thinner" (nanometers: Nanometers, area: CellArea) {
  expect thickness_of(nanometers * area, area) == F64(nanometers)
  expect thickness_of(nanometers * area - 1, area).floor() == F64(nanometers - 1)
  expect thickness_of((2 * nanometers + 1) * area, 2 * area) == F64(nanometers) + 0.5
}

test "the hole is in the thinnest cell, and not in the one with the least liquid" {
  expect find_hole([10, 9, 20, 20], [1, 1, 4, 4], 10, before_drying: [11, 10, 6, 6]) == 2
  expect find_hole([0, 0, 0], [1, 4, 1], 10, before_drying: [3, 2, 3]) == 1
  expect find_hole([10, 40], [1, 4], 10, before_drying: [11, 11]) is none
}

type FastDrying = F64 where 500 <= it <= 10_000

// The film is too big and syrupy to move, and dries evenly, so its thinnest cell fails first.
test "however fast it dries, the hole is where it fails first" (
  spare: [u8; 12],
  breaking: Nanometers,
  evaporation: FastDrying,
) {
  grid = Grid(0)
  recipe = Recipe { diameter: 500, thickness: 10_000, syrupiness: 1000, evaporation, breaking }
  at_first = spare.map(extra => min(breaking + extra, recipe.thickness))  // Any more would drip.
  var bubble = uneven(grid, recipe, at_first)
  while not bubble.has_popped() { bubble.step(grid) }
  expect bubble.hole is some(cell) and at_first[cell] == at_first.min()
  expect bubble.thinnest().cell == bubble.hole  // The chart's last picture looks at this spot.
}

test "any recipe keeps its liquid counted, and pops once a cell is too thin" (recipe: Recipe) {
  grid = Grid(1)
  var bubble = Bubble(grid, recipe)
  poured = bubble.film.cells.sum()
  for _ in 0..60 {
    is_too_thin = bubble.thicknesses().any(thickness => thickness < F64(recipe.breaking))
    expect bubble.has_popped() == is_too_thin
    if bubble.has_popped() { break }
    bubble.step(grid)
    expect bubble.film.cells.sum() + bubble.film.evaporated + bubble.film.dripped == poured
  }
}
