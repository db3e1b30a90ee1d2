// Where the audience sits, what they can see from there, and which spot they should watch.
//
// The watched spot is the cell that the countdown follows. It's the chosen spot if the performer
// gave --watch, and otherwise whichever cell looks thinnest at the time.
import ./bubble { Bubble, Spot }
import ./grid { Grid }
import ./sphere { Place, Vector }

// The cosine of 70°, where clear sight ends.
const least_clear_facing = 0.3420201433256687

// More than rounding can change a cosine, or a thickness in nanometers.
const rounding = 1e-9

pub data Seat {
  place: Place,              // The place on the bubble that faces the audience.
  chosen_cell: Int? = none,  // The cell that they watch throughout, if the performer chose one.
}

pub table Zone | phrase: Str {
  clear        | "in clear sight"
  rim          | "at the rim"
  far          | "on the far side"
}

// `facing` is the cosine of the angle from the place that faces the viewer. A point on a boundary
// is in the nearer zone, however it's rounded.
pub fn zone_at(facing: F64) -> Zone {
  if facing >= least_clear_facing - rounding { return :clear }
  if facing >= -rounding { :rim } else { :far }
}

pub fn Seat.zone_of(self, point: Vector) -> Zone { zone_at(point.dot(@place.point())) }

// This seat, with the cell nearest `place` as its chosen one. It's none if that cell isn't in clear
// sight.
pub fn Seat.watching(self, grid: Grid, place: Place) -> Seat? {
  spec nearest = nearest_cell(grid.finest().centers, place.point())
  claim (result is not none) == (@zone_of(grid.finest().centers[nearest]) == :clear)
  claim if result is some(seat) {
    identical(seat.place, @place) and seat.chosen_cell == nearest
  }

  centers = grid.finest().centers
  cell = nearest_cell(centers, place.point())
  if @zone_of(centers[cell]) != :clear { return none }
  Seat { place: @place, chosen_cell: cell }
}

fn nearest_cell(centers: [Vector], point: Vector) -> Int {
  claim 0 <= result < centers.size
  claim every center in centers { not (center.dot(point) > centers[result].dot(point)) }

  centers.find_max_by(center => center.dot(point)) else panic("a grid has cells")
}

// The seat's chosen cell, or else the cell in clear sight that looks thinnest. With no seat, it's
// the thinnest of all.
pub fn watched_spot(grid: Grid, bubble: Bubble, seen_from: Seat?) -> Spot {
  claim if seen_from is none { identical(result, bubble.thinnest()) }
  claim if seen_from is some(seat) {
    eye = seat.place.point()
    if seat.chosen_cell is some(cell) {
      result.cell == cell and is_seen(result, grid.finest().centers, bubble.thicknesses(), eye)
    } else {
      is_thinnest_in_sight(result, grid.finest().centers, bubble.thicknesses(), bubble.hole, eye)
    }
  }

  // Nobody is told to watch a cell that's out of clear sight. This is the cosine of 70.000003°.
  claim if seen_from is some(seat) {
    grid.finest().centers[result.cell].dot(seat.place.point()) >= 0.3420201
  }

  seat = seen_from else return bubble.thinnest()
  centers = grid.finest().centers
  eye = seat.place.point()
  if seat.chosen_cell is some(cell) { return chosen_spot(centers, bubble.thicknesses(), cell, eye) }
  thinnest_in_sight(centers, bubble.thicknesses(), bubble.hole, eye)
}

fn chosen_spot(centers: [Vector], thicknesses: [F64], cell: Int, eye: Vector) -> Spot {
  require zone_at(centers[cell].dot(eye)) == :clear

  Spot { cell, nanometers: thicknesses[cell], facing: centers[cell].dot(eye) }
}

// The spot has its cell's real thickness and angle, and is in clear sight.
spec fn is_seen(spot: Spot, centers: [Vector], thicknesses: [F64], eye: Vector) -> Bool {
  0 <= spot.cell < centers.size
    and spot.cell < thicknesses.size
    and identical(spot.nanometers, thicknesses[spot.cell])
    and identical(spot.facing, centers[spot.cell].dot(eye))
    and zone_at(spot.facing) == :clear
}

// The spot is seen, and no other cell in clear sight looks thinner.
spec fn is_thinnest_in_sight(
  spot: Spot,
  centers: [Vector],
  thicknesses: [F64],
  hole: Int?,
  eye: Vector,
) -> Bool {
  centers.size <= thicknesses.size
    and is_seen(spot, centers, thicknesses, eye)
    and every cell, center in centers {
      other = Spot { cell, nanometers: thicknesses[cell], facing: center.dot(eye) }
      if zone_at(other.facing) == :clear { not (rank(other, hole) < rank(spot, hole)) }
    }
}

fn thinnest_in_sight(centers: [Vector], thicknesses: [F64], hole: Int?, eye: Vector) -> Spot {
  claim is_thinnest_in_sight(result, centers, thicknesses, hole, eye)

  var thinnest: Spot? = none
  for cell, center in centers {
    invariant if thinnest is some(found) {
      is_thinnest_in_sight(found, centers[..cell], thicknesses, hole, eye)
    } else {
      every earlier in 0..cell { zone_at(centers[earlier].dot(eye)) != :clear }
    }

    spot = Spot { cell, nanometers: thicknesses[cell], facing: center.dot(eye) }
    if zone_at(spot.facing) != :clear { continue }
    if thinnest is some(found) and not (rank(spot, hole) < rank(found, hole)) { continue }
    thinnest = spot
  }

  thinnest else panic("even the coarsest grid has a cell within 38° of any place")
}

// The hole has a head start, so that it wins a tie with its mirror image however that's rounded.
fn rank(spot: Spot, hole: Int?) -> F64 {
  if spot.cell == hole { spot.apparent_thickness() - rounding } else { spot.apparent_thickness() }
}
