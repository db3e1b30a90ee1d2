import ./drawing { Drawing }
import ./optics { Patch }
import ./samples { ordinary }

fn new_bubbles_chart() -> Drawing {
  grid = Grid(0)
  Drawing(draw(grid, Bubble(grid, ordinary), Countdown()))
}

test "above each number are that thickness's colors, from the bubble's middle to its rim" {
  seen = new_bubbles_chart()
  band = seen.images[0]
  expect seen.numbers().size == 16
  for (nanometers, x) in seen.numbers() {
    column = min(x, band.left + band.width - 1)  // The last number stands at the band's edge.
    for row in 0..band.height {
      facing = (F64(row) / F64(band.height - 1)).asin().cos()
      expect band.shows(column, band.top + row, Patch { nanometers: F64(nanometers), facing })
    }
  }
}

test "the rows and the warning colors are named where they are" {
  seen = new_bubbles_chart()
  band = seen.images[0]
  for (name, row) in [("middle", 0), ("halfway", band.height / 2), ("rim", band.height)] {
    expect (seen.label(name).y - band.top - row).abs() < 15  // That's the height of the letters.
  }

  for warning in Warning.all {
    patch = Patch { nanometers: warning.thickest, facing: 1 }
    expect band.shows(seen.label(warning.title).x, band.top, patch)
  }
}

// A slanted view shortens the light's path, so faint fringes outlast the scale toward the rim.
test "a film that's off the scale has the gray at its end, or nearly that toward the rim" {
  band = new_bubbles_chart().images[0]
  for row in 0..band.height {
    last = band.color_at(band.left + band.width - 1, band.top + row) else panic("it's opaque")
    facing = (F64(row) / F64(band.height - 1)).asin().cos()
    for nanometers in 3000..=10_000 by 20 {
      film = optics.color(Patch { nanometers: F64(nanometers), facing })
      for (a, b) in [
        (film.red(), last.red()),
        (film.green(), last.green()),
        (film.blue(), last.blue()),
      ] {
        expect (Int(a) - Int(b)).abs() <= if row <= band.height / 2 { 1 } else { 9 }
      }
    }
  }
}
