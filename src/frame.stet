// One frame: the bubble from three sides, above the scale of colors.
import ./audience { Seat }
import ./bubble { Bubble, Spot }
import ./grid { Grid }
import ./recipe { Nanometers }
import ./scale
import ./sphere { Place }
import ./svg { Page }
import ./view { View }
import ./words

const front_x = 440
const front_y = 405
const scale_top = 745
const scale_height = 36

// `back` is exactly opposite `front`, so one of them always shows the hole.
pub type Cameras { seat: Seat?, front: View, top: View, back: View }

pub fn Cameras.new(grid: Grid, seat: Seat? = none) -> Cameras {
  eye = seat?.place else Place { latitude: 30, longitude: 0 }
  Cameras {
    seat,
    front: View(grid, eye, 290),
    top: View(grid, Place { latitude: 90, longitude: 0 }, 125),
    back: View(grid, eye.opposite(), 125),
  }
}

pub fn Cameras.draw(self, grid: Grid, bubble: Bubble) -> Text {
  thicknesses = bubble.thicknesses()
  hole = bubble.hole_center(grid)
  spot = audience.watched_spot(grid, bubble, @seat)
  var page = Page(1200, if @seat is none { 878 } else { 902 })

  age = words.seconds(bubble.age)
  if hole is some(point) {
    title = "Pop! At {age} the film fails {words.place(point)}"
    page.label(scale.left, 58, title, size: 32, ink: :alarm)
  } else {
    page.label(scale.left, 58, age, size: 32, ink: :bright)
  }

  page.label(scale.left, 88, words.recipe(bubble.recipe), size: 17)

  @front.draw(edit page, front_x, front_y, thicknesses, hole)
  @top.draw(edit page, 975, 240, thicknesses, hole)
  page.label(975, 388, "from above", anchor: :middle)
  @back.draw(edit page, 975, 545, thicknesses, hole)
  back_caption = if @seat is none { "from behind and below" } else { "from the far side" }
  page.label(975, 693, back_caption, anchor: :middle)

  draw_scale(edit page, @seat, spot, bubble.recipe.breaking)
  if @seat is some(seat) {
    @front.point_at(edit page, front_x, front_y, grid.finest().centers[spot.cell], hole)
    page.label(scale.left, scale_top + scale_height + 94, words.seat(seat.place), size: 17)
  }

  page.source()
}

// It's painted for the spot's angle, so that the marker stands on the color that the spot shows.
fn draw_scale(edit page: Page, seat: Seat?, spot: Spot, breaking: Nanometers) {
  scale.draw(edit page, scale_top, List.filled(scale_height, spot.facing), breaking)

  x = scale.x_of(spot.nanometers)
  page.line((x, scale_top - 10), (x, scale_top + scale_height / 2), :bright, width: 3)
  name = if seat is none { "thinnest spot" } else { "watched spot" }
  label = "{name}: {words.thickness(spot.nanometers)}"
  page.label(x, scale_top - 17, label, ink: :bright, anchor: :middle)

  about = if seat is none {
    "This scale is for the middle of each view. Toward the rim, the same color means a thicker film."
  } else {
    "This scale is for the spot at the arrow. Nearer the middle, the same color means a thinner film."
  }

  // This needs a row of its own, since the scale's labels can stand anywhere along it.
  page.label(scale.left, scale_top + scale_height + 70, about, size: 17)
}
