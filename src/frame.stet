// One frame: the bubble from three sides, above the scale of colors.
import ./audience { Seat }
import ./bubble { Bubble, Spot }
import ./grid { Grid }
import ./recipe { Nanometers }
import ./scale
import ./sphere { Place }
import ./svg { Page }
import ./view { View }
import ./words

const front_x = 440
const front_y = 405
const scale_top = 745
const scale_height = 36

// The rows of words under the scale. The first is below the scale's own labels, since those can
// stand anywhere along it.
const about_scale_row = scale_top + scale_height + 70
const about_seat_row = about_scale_row + 24
const bottom_margin = 27

// All that differs between a frame with a seat and one without.
data Layout {
  eye: Place,  // Where the big view looks from.
  back_caption: Text,
  spot_name: Text,
  about_scale: Text,
  has_arrow: Bool,
  about_seat: Text?,
  height: Int,
}

fn Layout.new(seen_from: Seat?) -> Layout {
  match seen_from {
    none => Layout {
      eye: Place { latitude: 30, longitude: 0 },
      back_caption: "from behind and below",
      spot_name: "thinnest spot",
      about_scale: "This scale is for the middle of each view. "
        + "Toward the rim, the same color means a thicker film.",
      has_arrow: false,
      about_seat: none,
      height: about_scale_row + bottom_margin,
    }
    some(seat) => Layout {
      eye: seat.place,
      back_caption: "from the far side",
      spot_name: "watched spot",
      about_scale: "This scale is for the spot at the arrow. "
        + "Nearer the middle, the same color means a thinner film.",
      has_arrow: true,
      about_seat: words.seat(seat.place),
      height: about_seat_row + bottom_margin,
    }
  }
}

// `back` is exactly opposite `front`, so one of them always shows the hole.
pub type Cameras { seat: Seat?, layout: Layout, front: View, top: View, back: View }

pub fn Cameras.new(grid: Grid, seat: Seat? = none) -> Cameras {
  layout = Layout(seat)
  Cameras {
    seat,
    layout,
    front: View(grid, layout.eye, 290),
    top: View(grid, Place { latitude: 90, longitude: 0 }, 125),
    back: View(grid, layout.eye.opposite(), 125),
  }
}

pub fn Cameras.draw(self, grid: Grid, bubble: Bubble) -> Text {
  thicknesses = bubble.thicknesses()
  hole = bubble.hole_center(grid)
  spot = audience.watched_spot(grid, bubble, @seat)
  var page = Page(1200, @layout.height)

  age = words.seconds(bubble.age)
  if hole is some(point) {
    title = "Pop! At {age} the film fails {words.place(point)}"
    page.label(scale.left, 58, title, size: 32, ink: :alarm)
  } else {
    page.label(scale.left, 58, age, size: 32, ink: :bright)
  }

  page.label(scale.left, 88, words.recipe(bubble.recipe), size: 17)

  @front.draw(edit page, front_x, front_y, thicknesses, hole)
  @top.draw(edit page, 975, 240, thicknesses, hole)
  page.label(975, 388, "from above", anchor: :middle)
  @back.draw(edit page, 975, 545, thicknesses, hole)
  page.label(975, 693, @layout.back_caption, anchor: :middle)

  draw_scale(edit page, @layout, spot, bubble.recipe.breaking)
  if @layout.has_arrow {
    @front.point_at(edit page, front_x, front_y, grid.finest().centers[spot.cell], hole)
  }

  if @layout.about_seat is some(line) { page.label(scale.left, about_seat_row, line, size: 17) }
  page.source()
}

// It's painted for the spot's angle, so that the marker stands on the color that the spot shows.
fn draw_scale(edit page: Page, layout: Layout, spot: Spot, breaking: Nanometers) {
  scale.draw(edit page, scale_top, List.filled(scale_height, spot.facing), breaking)

  x = scale.x_of(spot.nanometers)
  page.line((x, scale_top - 10), (x, scale_top + scale_height / 2), :bright, width: 3)
  label = "{layout.spot_name}: {words.thickness(spot.nanometers)}"
  page.label(x, scale_top - 17, label, ink: :bright, anchor: :middle)
  page.label(scale.left, about_scale_row, layout.about_scale, size: 17)
}
