import ./audience { degrees_from }
import ./bubble { spotted, uneven }
import ./chart
import ./countdown { Countdown }
import ./drawing { Drawing, Image }
import ./optics { Patch }
import ./recipe { Recipe }
import ./samples {
  about_the_arrows_scale, about_the_scale, about_the_wordiest_seat, ordinary, seat_at,
  wordiest_seat,
}
import ./sphere { Vector }

fn darkest_pixel(image: Image) -> (Int, Int) {
  var darkest = (0, 0), least = Int.max_value()
  for y in image.top..image.top + image.height {
    for x in image.left..image.left + image.width {
      color = image.color_at(x, y) else continue
      light = Int(color.red()) + color.green() + color.blue()
      if light < least { (darkest, least) = ((x, y), light) }
    }
  }

  darkest
}

fn distance(a: (Int, Int), b: (Int, Int)) -> F64 { F64(a.0 - b.0).hypot(F64(a.1 - b.1)) }

// The outermost column of pixels is straight for the square root of the radius each way. So the
// pixel that looks closest to a point on the rim can be that far along it.
fn is_on_darkest(ring: (Int, Int), image: Image) -> Bool {
  radius = F64(image.width / 2)
  is_on_rim = distance(ring, image.middle()) > radius - 1
  distance(ring, darkest_pixel(image)) <= if is_on_rim { radius.sqrt() } else { 3.0 }
}

// The film is silver, and black at the hole. Two of these cells are on the rim of every view.
test "a hole anywhere is ringed in some view, and every ring is on the hole" {
  set_time_limit(120s)
  grid = Grid(1)
  cameras = Cameras(grid)
  for cell, center in grid.finest().centers {
    seen = Drawing(cameras.draw(grid, spotted(grid, ordinary, cell, 0, elsewhere: 100)))
    expect not seen.hole_rings.is_empty()
    for ring in seen.hole_rings {
      view = seen.images.first_where(
        image => distance(ring, image.middle()) <= F64(image.height / 2 + 1)
      )
      expect view is some(image) and is_on_darkest(ring, image)
    }

    expect seen.labels[0].words == "Pop! At 0.00 s the film fails {words.place(center)}"
  }
}

test "a film that only just holds has no ring" {
  grid = Grid(1)
  bubble = spotted(grid, ordinary, 0, ordinary.breaking, elsewhere: 100)
  expect Drawing(Cameras(grid).draw(grid, bubble)).hole_rings.is_empty()
}

test "each small view looks from where its caption says" {
  (caption, eye) = each(
    ("from above", Place { latitude: 90, longitude: 0 }),
    ("from behind and below", Place { latitude: -30, longitude: 180 }),
  )
  grid = Grid(0)
  cell = grid.finest().centers.find_max_by(center => center.dot(eye.point())) else panic("no cells")
  seen = Drawing(Cameras(grid).draw(grid, spotted(grid, ordinary, cell, 0, elsewhere: 100)))
  label = seen.label(caption)
  above = seen.images.first_where(image => image.color_at(label.x, label.y - 40) is not none)
  expect above is some(image) and seen.hole_rings.any(ring => distance(ring, image.middle()) < 10)
}

test "the scale under a frame is the chart's middle row, with the same numbers" {
  grid = Grid(0)
  bubble = Bubble(grid, ordinary)
  frame = Drawing(Cameras(grid).draw(grid, bubble))
  key = Drawing(chart.draw(grid, bubble, Countdown()))
  (strip, band) = (frame.images[3], key.images[0])
  expect (strip.left, strip.width) == (band.left, band.width)
  for y in strip.top..strip.top + strip.height {
    for x in strip.left..strip.left + strip.width {
      expect strip.color_at(x, y) == band.color_at(x, band.top)
    }
  }

  expect frame.numbers() == key.numbers() and frame.numbers().size == 16
}

test "the marker and the breaking line stand at their numbers on the scale" {
  (thinnest, breaking) = each((10, 25), (100, 10), (400, 50), (2000, 300))
  grid = Grid(0)
  bubble = spotted(grid, Recipe { ..ordinary, breaking }, 7, thinnest, elsewhere: 2500)
  seen = Drawing(Cameras(grid).draw(grid, bubble))
  expect seen.lines_in(:bright) == [seen.label("{thinnest}").x]
  expect seen.label("thinnest spot: {thinnest} nm").x == seen.label("{thinnest}").x
  expect seen.lines_in(:alarm) == [seen.label("{breaking}").x]
  expect seen.label("breaks below {breaking} nm").x == seen.label("{breaking}").x
}

// These thicknesses are at the scale's left end, in its middle and past its right end.
test "popped or whole, a frame says what its scale is for, clear of the labels that move" {
  (thinnest, breaking) = (each(0, 750, 10_000), each(1, 750, 10_000))
  grid = Grid(0)
  bubble = spotted(grid, Recipe { ..ordinary, breaking }, 7, thinnest, elsewhere: 10_000)
  seen = Drawing(Cameras(grid).draw(grid, bubble))
  line = seen.label(about_the_scale)
  seen.expect_clear(line)

  number = seen.label("0")
  expect line.size >= number.size
  expect line.x == number.x and 0 < line.y - number.y <= 3 * line.size
}

test "each view of an even film has its thickness's colors, from the middle to the rim" {
  thickness = each(100, 800)
  grid = Grid(1)
  seen = Drawing(Cameras(grid).draw(grid, Bubble(grid, Recipe { ..ordinary, thickness })))
  for view in seen.images[..3] {
    (middle_x, middle_y) = view.middle()
    for y in view.top..view.top + view.height {
      for x in view.left..view.left + view.width {
        pixels_out = (F64(x - middle_x) + 0.5).hypot(F64(y - middle_y) + 0.5)
        toward_rim = pixels_out / F64(view.width / 2)
        if toward_rim > 1 {
          expect view.color_at(x, y) is none
        } else {
          patch = Patch { nanometers: F64(thickness), facing: toward_rim.asin().cos() }
          expect view.color_at(x, y) == optics.color(patch)
        }
      }
    }
  }
}

// The top is on the far side of the first seat, at the second's very rim, and in the third's sight.
test "a seat's views are from there, from above and from the far side, and ring a hole they show" {
  set_time_limit(120s)
  (latitude, longitude) = each((-20.0, 0.0), (0.0, -270.0), (35.0, 140.0))
  (grid, seat) = (Grid(0), seat_at(latitude, longitude))
  far_side = Place { latitude: -latitude, longitude: longitude + 180 }
  eyes = [seat.place, Place { latitude: 90, longitude: 0 }, far_side]
  cameras = Cameras(grid, seat)
  for cell, center in grid.finest().centers {
    seen = Drawing(cameras.draw(grid, spotted(grid, ordinary, cell, 0, elsewhere: 100)))
    var rings = 0
    for at, eye in eyes {
      if degrees_from(eye, center) > 90.001 { continue }
      (x, y) = seen.hole_rings[rings]
      expected = seen.images[at].position_of(center, eye)
      expect (expected.x - F64(x)).hypot(expected.y - F64(y)) < 1
      expect is_on_darkest((x, y), seen.images[at])
      rings += 1
    }

    expect seen.hole_rings.size == rings
    for at, caption in ["from above", "from the far side"] {
      label = seen.label(caption)
      expect seen.images[1 + at].color_at(label.x, label.y - 40) is not none
    }
  }
}

fn expect_watched(seen: Drawing, seat: Seat, center: Vector, nanometers: Int) {
  angle = degrees_from(seat.place, center)
  (view, strip) = (seen.images[0], seen.images[3])
  patch = Patch { nanometers: F64(nanometers), facing: angle.to_radians().cos() }
  spot = view.position_of(center, seat.place)
  expect seen.arrows is [arrow] and arrow.points_at(spot) and not arrow.covers(spot)
  expect view.shows(spot.x.floor().to_int_clamped(), spot.y.floor().to_int_clamped(), patch)

  marker = seen.label("watched spot: {nanometers} nm").x
  expect seen.lines_in(:bright) == [marker] and marker == seen.label("{nanometers}").x
  for y in strip.top..strip.top + strip.height { expect strip.shows(marker, y, patch) }
}

// A chosen spot is the thickest cell, and any other is the thinnest in clear sight. The bottom is
// thinner still and out of sight, and in every third frame it has failed.
test "the arrow and the marker are at the watched spot's color, wherever it is in clear sight" {
  set_time_limit(240s)
  is_chosen = each(false, true)
  (grid, seat) = (Grid(1), seat_at(20, 30))
  var cameras = Cameras(grid, seat)
  for cell, center in grid.finest().centers {
    if degrees_from(seat.place, center) > 70.001 { continue }
    nanometers = [100, 200, 300, 500][cell % 4]
    var film = List.filled(42, if is_chosen { nanometers * 2 / 3 } else { nanometers * 3 / 2 })
    film[cell] = nanometers
    film[1] = if cell % 3 == 0 { 0 } else { 20 }
    if is_chosen {
      cameras = Cameras(grid, seat.watching(grid, sphere.place_of(center)))
    }

    seen = Drawing(cameras.draw(grid, uneven(grid, ordinary, film)))
    expect_watched(seen, seat, center, nanometers)
  }
}

test "popped or whole, a frame gives its seat and says what its scale is for, clear of all else" {
  (thickness, breaking) = (each(1, 750, 10_000), each(1, 750, 10_000))
  grid = Grid(0)
  bubble = Bubble(grid, Recipe { ..ordinary, thickness, breaking })
  seen = Drawing(Cameras(grid, wordiest_seat).draw(grid, bubble))
  for line in [about_the_arrows_scale, about_the_wordiest_seat] {
    seen.expect_clear(seen.label(line))
  }

  expect not seen.labels.any(label => label.words == about_the_scale)
}
