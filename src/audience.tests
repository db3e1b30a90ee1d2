import ./bubble { spotted, uneven }
import ./recipe { Recipe }
import ./samples { ordinary, seat_at }
import ./sphere { Degrees, Latitude }

// These two are the owner's definitions, in angles, and share nothing with the code's cosines.
pub fn degrees_from(place: Place, point: Vector) -> F64 {
  from = place.point()
  from.cross(point).length().atan2(from.dot(point)).to_degrees()
}

pub fn apparent_thickness_at(nanometers: F64, degrees: F64) -> F64 {
  nanometers * (1 - degrees.to_radians().sin().powi(2) / (1.33 * 1.33)).sqrt()
}

test "at eye level, 69,0 is refused at just the details that README.md gives" {
  detail = each(0..=7)
  seat = seat_at(0, 0).watching(Grid(detail), Place { latitude: 69, longitude: 0 })
  expect (seat is none) == (detail is 0 | 2 | 4)
}

test "exactly 70° or 90° is in the nearer zone, and a little more isn't" {
  (degrees, zone) = each(
    (0.0, Zone.clear),
    (70.0, Zone.clear),
    (70.000001, Zone.rim),
    (90.0, Zone.rim),
    (90.000001, Zone.far),
    (180.0, Zone.far),
  )
  [top, bottom, ..] = Grid(0).finest().centers else panic("a grid has cells")
  for turn in -360..=180 {
    longitude = F64(turn)
    expect seat_at(90 - degrees, longitude).zone_of(top) == zone
    expect seat_at(degrees - 90, longitude).zone_of(bottom) == zone
    expect seat_at(0, longitude + degrees).zone_of(Place { latitude: 0, longitude }.point()) == zone
  }
}

test "from any seat, the watched spot is in clear sight, and nothing there looks thinner" (
  latitude: Latitude,
  longitude: Degrees,
  film: [u8; 42],
) {
  (grid, seat) = (Grid(each(0, 1)), seat_at(latitude, longitude))
  angles = grid.finest().centers.map(center => degrees_from(seat.place, center))
  bubble = uneven(grid, ordinary, film[..angles.size].map(nanometers => Int(nanometers)))
  spot = watched_spot(grid, bubble, seat)
  expect angles[spot.cell] <= 70 + 1e-6 and spot.nanometers == F64(film[spot.cell])
  expect spot.apparent_thickness()
    .is_near(apparent_thickness_at(spot.nanometers, angles[spot.cell]), 1e-9)
  for cell, angle in angles {
    if angle <= 70 {
      expect apparent_thickness_at(F64(film[cell]), angle) >= spot.apparent_thickness() - 1e-8
    }
  }
}

test "of cells that have dried up, the hole is watched, but only if it's in clear sight" {
  grid = Grid(1)
  hole = each(0..42)
  var bubble = spotted(grid, Recipe { ..ordinary, evaporation: 10_000 }, hole, 20, elsewhere: 100)
  bubble.step(grid)
  expect bubble.hole == hole and bubble.film.cells.sum() == 0

  seat = seat_at(10, 25)
  is_clear = degrees_from(seat.place, grid.finest().centers[hole]) <= 70
  expect (watched_spot(grid, bubble, seat).cell == hole) == is_clear
}

test "the hole wins a tie with its mirror image" {
  (grid, seat) = (Grid(2), seat_at(0, 0))
  centers = grid.finest().centers
  for cell, center in centers {
    if degrees_from(seat.place, center) > 70 { continue }
    mirrored = Vector { ..center, x: -center.x }
    var film = centers.map(other => if (other - mirrored).length() < 1e-6 { 14 } else { 100 })
    film[cell] = 14
    bubble = uneven(grid, ordinary, film)
    expect watched_spot(grid, bubble, seat).cell == bubble.hole
  }
}

// Cell 2 is 63° from the top, where 16 nm looks like 12.
test "a hole in clear sight isn't watched if another cell looks thinner" {
  grid = Grid(0)
  bubble = uneven(grid, ordinary, [14, 99, 16, 99, 99, 99, 99, 99, 99, 99, 99, 99])
  expect bubble.hole == 0 and watched_spot(grid, bubble, seat_at(90, 0)).cell == 2
}

test "the nearest cell is watched, whatever the film, unless it's out of clear sight" (
  eye: Place,
  place: Place,
  film: [u8; 42],
) {
  (grid, seat) = (Grid(each(0, 1)), Seat { place: eye })
  angles = grid.finest().centers.map(center => degrees_from(seat.place, center))
  gaps = grid.finest().centers.map(center => degrees_from(place, center))
  cells = List.filled_by(gaps.size, cell => cell)
  nearest = cells.filter(cell => gaps.all(gap => gaps[cell] <= gap + 1e-6))
  watching = seat.watching(grid, place) else {
    expect nearest.any(cell => angles[cell] > 70)
    return
  }

  bubble = uneven(grid, ordinary, film[..angles.size].map(nanometers => Int(nanometers)))
  spot = watched_spot(grid, bubble, watching)
  expect nearest.has(spot.cell) and angles[spot.cell] <= 70 + 1e-6
  expect spot.cell == watched_spot(grid, Bubble(grid, ordinary), watching).cell
  expect spot.nanometers == F64(film[spot.cell])
  expect spot.apparent_thickness()
    .is_near(apparent_thickness_at(spot.nanometers, angles[spot.cell]), 1e-9)
}

test "latitude 90 is the very top from any seat, and can be watched from up to 70° away" {
  grid = Grid(each(0, 3))
  top = Place { latitude: 90, longitude: each(0.0, -215.0) }
  longitude = each(0.0, 140.0, -360.0)
  expect seat_at(each(20.0, 55.0, 90.0), longitude).watching(grid, top)?.chosen_cell == 0
  expect seat_at(each(19.999999, 0.0, -90.0), longitude).watching(grid, top) is none
}

// The top is the nearest cell to both places, which are 62° and 85° from their seats.
test "clear sight goes by the nearest cell's middle, and not by the place that's named" {
  grid = Grid(0)
  expect seat_at(0, 0).watching(grid, Place { latitude: 62, longitude: 0 }) is none
  expect seat_at(20, 0).watching(grid, Place { latitude: 75, longitude: 180 })?.chosen_cell == 0
}
