// Where the audience sits, what they can see from there, and which spot they should watch.
import ./bubble { Bubble, Spot }
import ./grid { Grid }
import ./sphere { Place, Vector }

// The cosine of 70°, where clear sight ends.
const least_clear_facing = 0.3420201433256687

// More than rounding can change a cosine, or a thickness in nanometers.
const rounding = 1e-9

// The place on the bubble that faces the audience.
pub data Seat { place: Place }

pub table Zone | phrase: Str {
  clear        | "in clear sight"
  rim          | "at the rim"
  far          | "on the far side"
}

// `facing` is the cosine of the angle from the place that faces the viewer. A point on a boundary
// is in the nearer zone, however it's rounded.
pub fn zone_at(facing: F64) -> Zone {
  if facing >= least_clear_facing - rounding { return :clear }
  if facing >= -rounding { :rim } else { :far }
}

pub fn Seat.zone_of(self, point: Vector) -> Zone { zone_at(point.dot(@place.point())) }

// The cell in clear sight that looks thinnest, or with no seat, the thinnest of all.
pub fn watched_spot(grid: Grid, bubble: Bubble, seat: Seat?) -> Spot {
  claim if seat is none { identical(result, bubble.thinnest()) }
  claim if seat is some(chosen) {
    eye = chosen.place.point()
    is_watched(result, grid.finest().centers, bubble.thicknesses(), bubble.hole, eye)
  }

  // Nobody is told to watch a cell that's out of clear sight. This is the cosine of 70.000003°.
  claim if seat is some(chosen) {
    grid.finest().centers[result.cell].dot(chosen.place.point()) >= 0.3420201
  }

  chosen = seat else return bubble.thinnest()
  thinnest_in_sight(grid.finest().centers, bubble.thicknesses(), bubble.hole, chosen.place.point())
}

// The spot has its cell's real thickness and angle, is in clear sight, and nothing there beats it.
spec fn is_watched(
  spot: Spot,
  centers: [Vector],
  thicknesses: [F64],
  hole: Int?,
  eye: Vector,
) -> Bool {
  0 <= spot.cell < centers.size <= thicknesses.size
    and identical(spot.nanometers, thicknesses[spot.cell])
    and identical(spot.facing, centers[spot.cell].dot(eye))
    and zone_at(spot.facing) == :clear
    and every cell, center in centers {
      other = Spot { cell, nanometers: thicknesses[cell], facing: center.dot(eye) }
      if zone_at(other.facing) == :clear { not (rank(other, hole) < rank(spot, hole)) }
    }
}

fn thinnest_in_sight(centers: [Vector], thicknesses: [F64], hole: Int?, eye: Vector) -> Spot {
  claim is_watched(result, centers, thicknesses, hole, eye)

  var thinnest: Spot? = none
  for cell, center in centers {
    invariant if thinnest is some(found) {
      is_watched(found, centers[..cell], thicknesses, hole, eye)
    } else {
      every earlier in 0..cell { zone_at(centers[earlier].dot(eye)) != :clear }
    }

    spot = Spot { cell, nanometers: thicknesses[cell], facing: center.dot(eye) }
    if zone_at(spot.facing) != :clear { continue }
    if thinnest is some(found) and not (rank(spot, hole) < rank(found, hole)) { continue }
    thinnest = spot
  }

  thinnest else panic("even the coarsest grid has a cell within 38° of any place")
}

// The hole has a head start, so that it wins a tie with its mirror image however that's rounded.
fn rank(spot: Spot, hole: Int?) -> F64 {
  if spot.cell == hole { spot.apparent_thickness() - rounding } else { spot.apparent_thickness() }
}
