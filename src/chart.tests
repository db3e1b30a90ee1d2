import ./bubble { spotted }
import ./drawing { Drawing }
import ./optics { Patch }
import ./samples { colors_repeat, ordinary, start_at_magenta }

fn new_bubbles_chart() -> Drawing {
  grid = Grid(0)
  Drawing(draw(grid, Bubble(grid, ordinary), Countdown()))
}

test "above each number are that thickness's colors, from the bubble's middle to its rim" {
  seen = new_bubbles_chart()
  band = seen.images[0]
  expect seen.numbers().size == 16
  for (nanometers, x) in seen.numbers() {
    column = min(x, band.left + band.width - 1)  // The last number stands at the band's edge.
    for row in 0..band.height {
      facing = (F64(row) / F64(band.height - 1)).asin().cos()
      expect band.shows(column, band.top + row, Patch { nanometers: F64(nanometers), facing })
    }
  }
}

test "the rows and the warning colors are named where they are" {
  seen = new_bubbles_chart()
  band = seen.images[0]
  for (name, row) in [("middle", 0), ("halfway", band.height / 2), ("rim", band.height)] {
    expect (seen.label(name).y - band.top - row).abs() < 15  // That's the height of the letters.
  }

  for warning in Warning.all {
    patch = Patch { nanometers: warning.thickest, facing: 1 }
    expect band.shows(seen.label(warning.title).x, band.top, patch)
  }
}

// A slanted view shortens the light's path, so faint fringes outlast the scale toward the rim.
test "a film that's off the scale has the gray at its end, or nearly that toward the rim" {
  band = new_bubbles_chart().images[0]
  for row in 0..band.height {
    last = band.color_at(band.left + band.width - 1, band.top + row) else panic("it's opaque")
    facing = (F64(row) / F64(band.height - 1)).asin().cos()
    for nanometers in 3000..=10_000 by 20 {
      film = optics.color(Patch { nanometers: F64(nanometers), facing })
      for (a, b) in [
        (film.red(), last.red()),
        (film.green(), last.green()),
        (film.blue(), last.blue()),
      ] {
        expect (Int(a) - Int(b)).abs() <= if row <= band.height / 2 { 1 } else { 9 }
      }
    }
  }
}

// The thin spot is in another cell at each moment, so a picture of the wrong one would miss it.
test "each countdown picture looks at the thinnest spot as it was then" {
  (ending, last_thickness) = each(("Pop!", 14), ("Whole", 20))
  moments = [
    ("Magenta", 400, 1s),
    ("Yellow", 330, 2s),
    ("Blue", 230, 4s),
    ("Gold", 150, 7s),
    ("Silver", 70, 11s),
    (ending, last_thickness, 16s),
  ]

  grid = Grid(0)
  var countdown = Countdown(), bubble = Bubble(grid, ordinary)
  for at, (_, nanometers, age) in moments {
    bubble =
      spotted(grid, ordinary, 2 * at + 1, nanometers, elsewhere: nanometers * 3 / 2, age: age)
    countdown.watch(grid, bubble)
  }

  seen = Drawing(draw(grid, bubble, countdown))
  expect seen.images.size == 7
  for at, (title, nanometers, age) in moments {
    picture = seen.images[1 + at]
    (x, y) = picture.middle()
    expect picture.shows(x, y, Patch { nanometers: F64(nanometers), facing: 1 })

    is_counted_down = ending == "Pop!" and title != ending
    when = if is_counted_down {
      "{16 - age.seconds()}.00 s left"
    } else {
      "at {age.seconds()}.00 s"
    }

    below = seen.labels.filter(label => label.x == x and label.y > y).map(label => label.words)
    expect below == [title, when, "{nanometers} nm"]
  }

  expect seen.hole_rings == if ending == "Pop!" { [seen.images[6].middle()] } else { [] }
}

test "any countdown with colors says that they repeat, and starts at magenta only if it's shown" {
  grid = Grid(0)
  var countdown = Countdown(), titles = List<Text>()
  for warning in Warning.all {
    if each(false, true) {
      countdown.watch(
        grid,
        spotted(grid, ordinary, 0, warning.thickest.to_int_clamped(), elsewhere: 800),
      )
      titles.push(warning.title)
    }
  }

  (ending, nanometers) = each(("Pop!", 14), ("Whole", 20))
  seen = Drawing(draw(grid, spotted(grid, ordinary, 0, nanometers, elsewhere: 800), countdown))
  expect seen.labels.filter(label => label.y == seen.label(ending).y).map(label => label.words)
    == titles + [ending]

  advice =
    seen.label("Watch the thinnest spot, usually near the top. Each picture looks straight at it.")
  below = seen.labels.filter(label => advice.y < label.y < seen.images[1].top)
  expected: List<Text> = if titles.has("Magenta") {
    ["{colors_repeat} {start_at_magenta}"]
  } else if titles.is_empty() {
    []
  } else {
    [colors_repeat]
  }

  expect below.map(line => line.words) == expected
  for line in below {
    expect (line.x, line.size) == (advice.x, advice.size)
    seen.expect_clear(line)
  }
}
