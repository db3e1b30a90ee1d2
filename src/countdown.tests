import ./bubble { spotted }
import ./grid { Grid }
import ./optics { Patch }
import ./recipe { Recipe }
import ./samples { ordinary }

fn warnings(recipe: Recipe) -> List<Warning> {
  grid = Grid(1)
  var bubble = Bubble(grid, recipe), countdown = Countdown()
  while not bubble.has_popped() {
    countdown.watch(bubble)
    bubble.step(grid)
  }

  countdown.sightings.map(sighting => sighting.warning)
}

test "an ordinary bubble gives each warning once, in order" {
  expect warnings(ordinary) == [:magenta, :yellow, :blue, :gold, :silver]
}

test "a color that the thinnest spot never had is left out" {
  expect warnings(Recipe { ..ordinary, thickness: 300, breaking: 100 }) == [:blue, :gold]
}

test "a color's first moment is kept, even if stirring thickens the spot again" {
  grid = Grid(0)
  var countdown = Countdown()
  for second, nanometers in [411, 410, 400, 341, 220, 400, 230, 50] {
    countdown.watch(spotted(grid, ordinary, 3, nanometers, elsewhere: 800, age: second * 1s))
  }

  kept = countdown.sightings.map(seen => (seen.warning, seen.age))
  expect kept == [(:magenta, 1s), (:blue, 4s), (:silver, 7s)]
}

test "each warning is named for the color that it's painted" {
  warning = each(Warning.all)
  seen = optics.color(Patch { nanometers: each(warning.thickest, warning.thinnest), facing: 1 })
  (r, g, b) = (Int(seen.red()), Int(seen.green()), Int(seen.blue()))
  expect match warning {
    :magenta => min(r, b) > g + 80
    :yellow | :gold => min(r, g) > b + 60
    :blue => b > max(r, g) + 80
    :silver => min(r, g) > 130 and (r - b).abs() < 50
  }
}
