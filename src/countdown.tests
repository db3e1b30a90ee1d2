import colors { Color }
import ./audience { degrees_from }
import ./bubble { spotted }
import ./grid { Grid }
import ./optics { Patch }
import ./recipe { Recipe }
import ./samples { ordinary, seat_at }

fn warnings(recipe: Recipe) -> List<Warning> {
  grid = Grid(1)
  var bubble = Bubble(grid, recipe), countdown = Countdown()
  while not bubble.has_popped() {
    countdown.watch(grid, bubble)
    bubble.step(grid)
  }

  countdown.sightings.map(sighting => sighting.warning)
}

test "an ordinary bubble gives each warning once, in order" {
  expect warnings(ordinary) == [:magenta, :yellow, :blue, :gold, :silver]
}

test "a color that the thinnest spot never had is left out" {
  expect warnings(Recipe { ..ordinary, thickness: 300, breaking: 100 }) == [:blue, :gold]
}

test "a color's first moment is kept, even if stirring thickens the spot again" {
  grid = Grid(0)
  var countdown = Countdown()
  for second, nanometers in [411, 410, 400, 341, 220, 400, 230, 50] {
    countdown.watch(grid, spotted(grid, ordinary, 3, nanometers, elsewhere: 800, age: second * 1s))
  }

  kept = countdown.sightings.map(seen => (seen.warning, seen.age))
  expect kept == [(:magenta, 1s), (:blue, 4s), (:silver, 7s)]
}

// The top is 70° from this seat, where 233 nm looks like 164.9, and 400 nm like 283.
test "from a seat, a color goes by how thick the spot looks, and keeps its real thickness" {
  grid = Grid(0)
  var countdown = Countdown(seat_at(20, 0))
  for nanometers in [400, 234, 233, 220, 330] {
    countdown.watch(grid, spotted(grid, ordinary, 0, nanometers, elsewhere: 800))
  }

  expect countdown.sightings.map(seen => (seen.warning, seen.spot.nanometers)) == [(:gold, 233)]
}

test "a color at the rim or on the far side gives no warning" {
  grid = Grid(0)
  var countdown = Countdown(seat_at(each(19.9, 0.0, -90.0), 0))
  for nanometers in reverse 0..600 by 10 {
    countdown.watch(grid, spotted(grid, ordinary, 0, nanometers, elsewhere: 800))
  }

  expect countdown.sightings.is_empty()
}

// The top is 70° from this seat. The rest of the film looks thinner, and some of it silver.
test "a chosen spot gives the only warnings, by its own angle, and none as it thickens again" {
  grid = Grid(0)
  var countdown = Countdown(Seat { ..seat_at(20, 0), chosen_cell: 0 })
  for nanometers in [800, 560, 400, 233, 330, 560] {
    countdown.watch(grid, spotted(grid, ordinary, 0, nanometers, elsewhere: 80))
  }

  seen = countdown.sightings.map(sighting => (sighting.warning, sighting.spot.nanometers))
  expect seen == [(:magenta, 560), (:gold, 233)]
}

pub fn is_named_for(warning: Warning, seen: Color) -> Bool {
  (r, g, b) = (Int(seen.red()), Int(seen.green()), Int(seen.blue()))
  match warning {
    :magenta => min(r, b) > g + 80
    :yellow | :gold => min(r, g) > b + 60
    :blue => b > max(r, g) + 80
    :silver => min(r, g) > 130 and (r - b).abs() < 50
  }
}

test "each warning is named for the color that it's painted" {
  warning = each(Warning.all)
  seen = optics.color(Patch { nanometers: each(warning.thickest, warning.thinnest), facing: 1 })
  expect is_named_for(warning, seen)
}

test "each warning is named for the color that its spot shows from the seat" {
  (grid, seat) = (Grid(0), seat_at(10 * F64(each(2..=9)), 0))
  facing = degrees_from(seat.place, grid.finest().centers[0]).to_radians().cos()
  var named = List<Warning>()
  for nanometers in reverse 0..600 {
    var countdown = Countdown(seat)
    countdown.watch(grid, spotted(grid, ordinary, 0, nanometers, elsewhere: 1000))
    for seen in countdown.sightings {
      expect is_named_for(seen.warning, optics.color(Patch { nanometers: F64(nanometers), facing }))
      named.push_unique(seen.warning)
    }
  }

  expect named == [:magenta, :yellow, :blue, :gold, :silver]
}
