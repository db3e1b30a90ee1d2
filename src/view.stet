// The bubble as it's seen from one direction, from far away.
import parallel
import vectors { vec2 }
import ./audience
import ./grid { Blend, Grid }
import ./optics { Patch }
import ./picture { Picture }
import ./sphere { Place, Vector }
import ./svg { Page }

// An arrow's corners: how far each is behind its tip and to one side, in twentieths of its length.
const arrow: List<(F64, F64)> = [(0, 0), (9, 5), (9, 2), (20, 2), (20, -2), (9, -2), (9, -5)]

// The film that one pixel looks at.
data Sight { blend: Blend, facing: F64 }

pub type View { right: Vector, up: Vector, forward: Vector, radius: Int, sights: List<Sight?> }

// `eye` is the place on the bubble that appears in the middle. `roll` turns the picture
// counterclockwise around it, in degrees.
pub fn View.new(grid: Grid, eye: Place, radius: Int, roll: F64 = 0) -> View {
  forward = eye.point()
  right = eye.east() * roll.to_radians().cos() - eye.north() * roll.to_radians().sin()
  up = forward.cross(right)
  side = 2 * radius
  sights: List<Sight?> = parallel.filled_by(side * side, pixel => {
    x = (F64(pixel % side) + 0.5) / F64(radius) - 1
    y = 1 - (F64(pixel / side) + 0.5) / F64(radius)
    depth_squared = 1 - x * x - y * y
    if depth_squared < 0 { return none }
    facing = depth_squared.sqrt()
    Sight { blend: grid.locate(right * x + up * y + forward * facing), facing }
  })

  View { right, up, forward, radius, sights }
}

// Draws the bubble around (x, y), and rings the hole if it's on this side.
pub fn View.draw(self, edit page: Page, x: Int, y: Int, thicknesses: [F64], hole: Vector?) {
  page.picture(x - @radius, y - @radius, @paint(thicknesses))
  page.ring(x, y, @radius, :outline)
  if hole is some(point) and @offset_of(point) is some((across, down)) {
    size = 8 + @radius / 25
    page.ring(x + across, y + down, size, :backdrop, width: 6)
    page.ring(x + across, y + down, size, :alarm, width: 3)
  }
}

// Draws an arrow on the bubble around (x, y), which stops just short of the spot. It slants out
// from the middle, so that it stays on the bubble, and comes from the side where the hole isn't.
pub fn View.point_at(self, edit page: Page, x: Int, y: Int, spot: Vector, hole: Vector?) {
  target = @project(spot)
  inward = (-target).normalize() else vec2(0.0, 1.0)
  is_hole_beside =
    hole is some(point) and (@project(point) - target).dot(inward.perpendicular()) > 0
  aside = if is_hole_beside { -inward.perpendicular() } else { inward.perpendicular() }
  backward = (inward + aside) * 0.5.sqrt()

  tip = target + backward * F64(4 + @radius / 50)
  length = F64(16 + @radius / 8)
  corners = arrow.map(((behind, beside)) => {
    corner = tip + (backward * behind + backward.perpendicular() * beside) * (length / 20)
    (x + nearest_pixel(corner.x), y + nearest_pixel(corner.y))
  })

  page.polygon(corners, :white)
}

fn View.paint(self, thicknesses: [F64]) -> Picture {
  patches = @sights.map(pixel => {
    pixel.map(sight => Patch { nanometers: sight.blend.mix(thicknesses), facing: sight.facing })
  })

  picture.paint(2 * @radius, 2 * @radius, patches)
}

// How far right of and below the middle a point appears, or none if it's around the back. A point
// on the rim shows from both sides, however it's rounded.
fn View.offset_of(self, point: Vector) -> (Int, Int)? {
  if audience.zone_at(point.dot(@forward)) == :far { return none }
  offset = @project(point)
  (nearest_pixel(offset.x), nearest_pixel(offset.y))
}

// The same offset before it's rounded, for a point on either side.
fn View.project(self, point: Vector) -> vectors.Vec2<F64> {
  vec2(point.dot(@right), -point.dot(@up)) * F64(@radius)
}

fn nearest_pixel(position: F64) -> Int { position.round().to_int_clamped() }
