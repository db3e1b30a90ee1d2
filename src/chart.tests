import ./audience { apparent_thickness_at, degrees_from }
import ./bubble { spotted, uneven }
import ./drawing { Drawing }
import ./optics { Patch }
import ./samples {
  about_the_wordiest_seat, can_mislead, go_by_order, ordinary, seat_at, start_at_magenta,
  watch_the_arrow, wordiest_seat,
}

fn new_bubbles_chart() -> Drawing {
  grid = Grid(0)
  Drawing(draw(grid, Bubble(grid, ordinary), Countdown()))
}

test "above each number are that thickness's colors, from the bubble's middle to its rim" {
  seen = new_bubbles_chart()
  band = seen.images[0]
  expect seen.numbers().size == 16
  for (nanometers, x) in seen.numbers() {
    column = min(x, band.left + band.width - 1)  // The last number stands at the band's edge.
    for row in 0..band.height {
      facing = (F64(row) / F64(band.height - 1)).asin().cos()
      expect band.shows(column, band.top + row, Patch { nanometers: F64(nanometers), facing })
    }
  }
}

test "the rows and the warning colors are named where they are" {
  seen = new_bubbles_chart()
  band = seen.images[0]
  for (name, row) in [("middle", 0), ("halfway", band.height / 2), ("rim", band.height)] {
    expect (seen.label(name).y - band.top - row).abs() < 15  // That's the height of the letters.
  }

  for warning in Warning.all {
    patch = Patch { nanometers: warning.thickest, facing: 1 }
    expect band.shows(seen.label(warning.title).x, band.top, patch)
  }
}

// A slanted view shortens the light's path, so faint fringes outlast the scale toward the rim.
test "a film that's off the scale has the gray at its end, or nearly that toward the rim" {
  band = new_bubbles_chart().images[0]
  for row in 0..band.height {
    last = band.color_at(band.left + band.width - 1, band.top + row) else panic("it's opaque")
    facing = (F64(row) / F64(band.height - 1)).asin().cos()
    for nanometers in 3000..=10_000 by 20 {
      film = optics.color(Patch { nanometers: F64(nanometers), facing })
      for (a, b) in [
        (film.red(), last.red()),
        (film.green(), last.green()),
        (film.blue(), last.blue()),
      ] {
        expect (Int(a) - Int(b)).abs() <= if row <= band.height / 2 { 1 } else { 9 }
      }
    }
  }
}

// One picture of a countdown. `apparent` is how thick its spot looks, in nanometers.
data Stage { title: Text, apparent: Int, age: Duration }

// Every color in turn, and then the ending, which is "Pop!" or "Whole".
fn stages_until(ending: Str, apparent: Int) -> List<Stage> {
  [
    Stage { title: "Magenta", apparent: 400, age: 1s },
    Stage { title: "Yellow", apparent: 330, age: 2s },
    Stage { title: "Blue", apparent: 230, age: 4s },
    Stage { title: "Gold", apparent: 150, age: 7s },
    Stage { title: "Silver", apparent: 70, age: 11s },
    Stage { title: ending, apparent, age: 16s },
  ]
}

// `nanometers` is the spot's real thickness.
fn Stage.caption(self, ending: Str, nanometers: F64) -> List<Text> {
  when = if ending == "Pop!" and @title != ending {
    "{16 - @age.seconds()}.00 s left"
  } else {
    "at {@age.seconds()}.00 s"
  }

  [@title, when, "{nanometers} nm"]
}

// The thin spot is in another cell at each moment, so a picture of the wrong one would miss it.
test "each countdown picture looks at the thinnest spot as it was then" {
  (ending, last_thickness) = each(("Pop!", 14), ("Whole", 20))
  stages = stages_until(ending, apparent: last_thickness)
  grid = Grid(0)
  var countdown = Countdown(), bubble = Bubble(grid, ordinary)
  for at, stage in stages {
    elsewhere = stage.apparent * 3 / 2
    bubble = spotted(grid, ordinary, 2 * at + 1, stage.apparent, elsewhere, stage.age)
    countdown.watch(grid, bubble)
  }

  seen = Drawing(draw(grid, bubble, countdown))
  expect seen.images.size == 7
  for at, stage in stages {
    picture = seen.images[1 + at]
    (x, y) = picture.middle()
    nanometers = F64(stage.apparent)
    expect picture.shows(x, y, Patch { nanometers, facing: 1 })
    expect seen.caption_of(picture) == stage.caption(ending, nanometers)
  }

  expect seen.hole_rings == if ending == "Pop!" { [seen.images[6].middle()] } else { [] }
}

test "any countdown with colors says that they repeat, and starts at magenta only if it's shown" {
  grid = Grid(0)
  var countdown = Countdown(), titles = List<Text>()
  for warning in Warning.all {
    if each(false, true) {
      countdown.watch(
        grid,
        spotted(grid, ordinary, 0, warning.thickest.to_int_clamped(), elsewhere: 800),
      )
      titles.push(warning.title)
    }
  }

  (ending, nanometers) = each(("Pop!", 14), ("Whole", 20))
  seen = Drawing(draw(grid, spotted(grid, ordinary, 0, nanometers, elsewhere: 800), countdown))
  expect seen.labels.filter(label => label.y == seen.label(ending).y).map(label => label.words)
    == titles + [ending]

  advice =
    seen.label("Watch the thinnest spot, usually near the top. Each picture looks straight at it.")
  below = seen.labels.filter(label => advice.y < label.y < seen.images[1].top)
  expected: List<Text> = if titles.has("Magenta") {
    [start_at_magenta]
  } else if titles.is_empty() {
    []
  } else {
    [go_by_order]
  }

  expect below.map(line => line.words) == expected
  for line in below {
    expect (line.x, line.size) == (advice.x, advice.size)
    seen.expect_clear(line)
  }
}

test "any spot that thickens into magenta, or later past it, gets the warning, and no other does" {
  grid = Grid(0)
  looks = List.filled_by(4, _ => each(330, 384, 385, 410, 411))
  var countdown = Countdown()
  for look in looks {
    countdown.watch(grid, spotted(grid, ordinary, 0, look, elsewhere: 800))
  }

  moment = looks.find_where(look => look is 330 | 385 | 410) else {
    expect advice_on_order(countdown) is none
    return
  }

  expected: Text = if looks[moment] == 330 {
    go_by_order  // Yellow came first, so the countdown has no magenta.
  } else if looks[..moment].has(384) or looks[moment..].has(411) {
    can_mislead
  } else {
    start_at_magenta
  }

  expect advice_on_order(countdown) == expected
}

// The watched spot is in another cell at each moment. The bottom is thinner, and out of sight.
test "with a seat, each picture is from there, upright, with an arrow at the spot as it was then" {
  (ending, last_at_bottom) = each(("Pop!", 14), ("Whole", 20))
  stages = stages_until(ending, apparent: 120)
  (grid, seat) = (Grid(1), seat_at(12.5, 140))
  centers = grid.finest().centers
  in_sight =
    List.filled_by(42, cell => cell).filter(cell => degrees_from(seat.place, centers[cell]) < 70)

  var countdown = Countdown(seat), bubble = Bubble(grid, ordinary), films = List<List<F64>>()
  for at, stage in stages {
    angle = degrees_from(seat.place, centers[in_sight[at]])
    nanometers = (F64(stage.apparent) / apparent_thickness_at(1, angle)).to_int_clamped()
    var film = List.filled(42, stage.apparent * 3 / 2)
    film[in_sight[at]] = nanometers
    film[1] = if stage.title == ending { last_at_bottom } else { 20 }
    bubble = uneven(grid, ordinary, film, stage.age)
    countdown.watch(grid, bubble)
    films.push(film.map(thickness => F64(thickness)))
  }

  seen = Drawing(draw(grid, bubble, countdown))
  expect seen.images.size == 7 and seen.arrows.size == 6 and seen.hole_rings.is_empty()
  for at, stage in stages {
    picture = seen.images[1 + at]
    spot = picture.position_of(centers[in_sight[at]], seat.place)
    expect seen.arrows[at].points_at(spot) and not seen.arrows[at].covers(spot)

    // A pixel here spans up to 2°, so it shows the film at its own middle and not at the cell's.
    (x, y) = picture.middle()
    (column, row) = (spot.x.floor().to_int_clamped(), spot.y.floor().to_int_clamped())
    (right, up) = ((F64(column - x) + 0.5) / small_radius, (F64(y - row) - 0.5) / small_radius)
    facing = right.hypot(up).asin().cos()
    point = seat.place.east() * right + seat.place.north() * up + seat.place.point() * facing
    patch = Patch { nanometers: grid.locate(point).mix(films[at]), facing }
    expect picture.color_at(column, row) == optics.color(patch)

    expect seen.caption_of(picture) == stage.caption(ending, films[at][in_sight[at]])
  }
}

test "with a seat, the chart names the hole's zone, and rings it unless it's on the far side" {
  (latitude, zone) = each(
    (20.0, "in clear sight"),
    (19.9, "at the rim"),
    (0.0, "at the rim"),
    (-0.1, "on the far side"),
  )
  grid = Grid(0)
  bubble = spotted(grid, ordinary, 0, 14, elsewhere: 800)
  seen = Drawing(draw(grid, bubble, Countdown(seat_at(latitude, -270))))
  seen.expect_clear(seen.label("The hole opens {zone}."))
  expect seen.hole_rings.is_empty() == (zone == "on the far side")
}

test "with a seat, the chart keeps its band, gives the seat and says to watch the arrow" {
  grid = Grid(0)
  seen = Drawing(draw(grid, Bubble(grid, ordinary), Countdown(wordiest_seat)))
  expect seen.images[0] == new_bubbles_chart().images[0]
  for line in [watch_the_arrow, about_the_wordiest_seat] { seen.expect_clear(seen.label(line)) }
  expect not seen.labels.any(
    label => label.words.contains("thinnest") or label.words.contains("The hole")
  )
}

test "a seat makes the page taller by its two rows, and moves no caption" {
  grid = Grid(0)
  bubble = spotted(grid, ordinary, 0, 14, elsewhere: 800)
  plain = Drawing(draw(grid, bubble, Countdown()))
  seated = Drawing(draw(grid, bubble, Countdown(seat_at(90, 0))))
  expect (plain.height, seated.height) == (814, 862)
  expect plain.label("14 nm").y == 775 and seated.label("14 nm").y == 775
  expect seated.labels.map(label => label.y).filter(row => row > 775) == [814, 838]
}
