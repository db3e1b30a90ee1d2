// One frame: the bubble from three sides, above the scale of colors.
import ./bubble { Bubble }
import ./grid { Grid }
import ./scale
import ./sphere { Place }
import ./svg { Page }
import ./view { View }
import ./words

const scale_top = 745
const scale_height = 36

// `back` is exactly opposite `front`, so one of them always shows the hole.
pub type Cameras { front: View, top: View, back: View }

pub fn Cameras.new(grid: Grid) -> Cameras {
  Cameras {
    front: View(grid, Place { latitude: 30, longitude: 0 }, 290),
    top: View(grid, Place { latitude: 90, longitude: 0 }, 125),
    back: View(grid, Place { latitude: -30, longitude: 180 }, 125),
  }
}

pub fn Cameras.draw(self, grid: Grid, bubble: Bubble) -> Text {
  thicknesses = bubble.thicknesses()
  hole = bubble.hole_center(grid)
  var page = Page(1200, 878)

  age = words.seconds(bubble.age)
  if hole is some(point) {
    title = "Pop! At {age} the film fails {words.place(point)}"
    page.label(scale.left, 58, title, size: 32, ink: :alarm)
  } else {
    page.label(scale.left, 58, age, size: 32, ink: :bright)
  }

  page.label(scale.left, 88, words.recipe(bubble.recipe), size: 17)

  @front.draw(edit page, 440, 405, thicknesses, hole)
  @top.draw(edit page, 975, 240, thicknesses, hole)
  page.label(975, 388, "from above", anchor: :middle)
  @back.draw(edit page, 975, 545, thicknesses, hole)
  page.label(975, 693, "from behind and below", anchor: :middle)

  scale.draw(edit page, scale_top, List.filled(scale_height, 1.0), bubble.recipe.breaking)
  point_at_thinnest(edit page, bubble.thinnest().nanometers)

  // This needs a row of its own, since the scale's labels can stand anywhere along it.
  page.label(
    scale.left,
    scale_top + scale_height + 70,
    "This scale is for the middle of each view. Toward the rim, the same color means a "
      + "thicker film.",
    size: 17,
  )

  page.source()
}

fn point_at_thinnest(edit page: Page, nanometers: F64) {
  x = scale.x_of(nanometers)
  page.line((x, scale_top - 10), (x, scale_top + scale_height / 2), :bright, width: 3)
  label = "thinnest spot: {words.thickness(nanometers)}"
  page.label(x, scale_top - 17, label, ink: :bright, anchor: :middle)
}
