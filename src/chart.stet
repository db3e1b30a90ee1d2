// The color-to-thickness chart, and below it, how long this bubble had left at each color.
import ./audience { Seat }
import ./bubble { Bubble, Spot }
import ./countdown { Countdown, Warning, thickens }
import ./grid { Grid }
import ./recipe { Nanometers }
import ./scale
import ./sphere { Place, Vector }
import ./svg { Ink, Page }
import ./view { View }
import ./words

const band_top = 150
const band_height = 200
const row_middle = 624
const small_radius = 75
const spacing = 170

// The three rows of each countdown picture's caption, and the space that ends the countdown.
const line_height = 24
const title_row = row_middle + small_radius + 30
const time_row = title_row + line_height
const thickness_row = time_row + 22  // Its letters are smaller.
const space_below_captions = 39

// A seat adds a footer of two rows. The hole's is left empty if the bubble is still whole.
const about_hole_row = thickness_row + space_below_captions
const about_seat_row = about_hole_row + line_height

// A countdown picture looks straight at its spot, or else from the seat, with an arrow at the spot.
type Viewpoint = over_spot | from_seat(Place)

data FooterLine { row: Int, words: Text, ink: Ink }

// All that differs between a chart with a seat and one without.
data Layout { advice: Text, viewpoint: Viewpoint, footer: List<FooterLine>, height: Int }

fn Layout.new(seen_from: Seat?, hole: Vector?) -> Layout {
  match seen_from {
    none => Layout {
      advice: "Watch the thinnest spot, usually near the top. Each picture looks straight at it.",
      viewpoint: :over_spot,
      footer: [],
      height: thickness_row + space_below_captions,
    }
    some(seat) => Layout {
      advice: "Watch the spot at the arrow. Each picture is from your seat.",
      viewpoint: :from_seat(seat.place),
      footer: footer_for(seat, hole),
      height: about_seat_row + line_height,
    }
  }
}

fn footer_for(seat: Seat, hole: Vector?) -> List<FooterLine> {
  about_seat = FooterLine { row: about_seat_row, words: words.seat(seat.place), ink: :quiet }
  point = hole else return [about_seat]
  [FooterLine { row: about_hole_row, words: words.hole_zone(seat, point), ink: :alarm }, about_seat]
}

pub fn draw(grid: Grid, bubble: Bubble, countdown: Countdown) -> Text {
  layout = Layout(countdown.seat, bubble.hole_center(grid))
  var page = Page(1200, layout.height)
  page.label(scale.left, 58, "How thick is the film?", size: 32, ink: :bright)
  page.label(
    scale.left,
    88,
    "A draining film moves from right to left. Toward the bubble's rim, the same color means a "
      + "thicker film.",
    size: 17,
  )

  draw_band(edit page, bubble.recipe.breaking)
  draw_countdown(edit page, layout, grid, bubble, countdown)
  for line in layout.footer {
    page.label(scale.left, line.row, line.words, size: 17, ink: line.ink)
  }

  page.source()
}

// The top row is the middle of the bubble, and the bottom row is its rim.
fn draw_band(edit page: Page, breaking: Nanometers) {
  facings = List.filled_by(band_height, row => (1 - (F64(row) / (band_height - 1)).powi(2)).sqrt())
  scale.draw(edit page, band_top, facings, breaking)
  page.label(scale.left - 10, band_top + 12, "middle", anchor: :end)
  page.label(scale.left - 10, band_top + band_height / 2 + 5, "halfway", anchor: :end)
  page.label(scale.left - 10, band_top + band_height - 2, "rim", anchor: :end)
  page.label(scale.left, band_top - 14, "Black", size: 13, ink: :bright)
  for warning in Warning.all {
    x = scale.x_of(warning.thickest)
    lift = if Int(warning) % 2 == 0 { 10 } else { 28 }  // Staggered, since they're close together.
    page.line((x, band_top - lift), (x, band_top), :quiet)
    page.label(x, band_top - lift - 4, warning.title, size: 13, ink: :bright, anchor: :middle)
  }
}

fn draw_countdown(
  edit page: Page,
  layout: Layout,
  grid: Grid,
  bubble: Bubble,
  countdown: Countdown,
) {
  title = if bubble.has_popped() { "How long until it pops?" } else { "It hasn't popped yet" }
  page.label(scale.left, 462, title, size: 32, ink: :bright)
  page.label(scale.left, 492, layout.advice, size: 17)
  if advice_on_order(countdown) is some(line) { page.label(scale.left, 516, line, size: 17) }

  var x = scale.left + small_radius
  for seen in countdown.sightings {
    draw_moment(edit page, x, grid, layout.viewpoint, seen.spot, seen.thicknesses, none)
    caption(edit page, x, seen.warning.title, seen.spot, seen.when(bubble), :bright)
    x += spacing
  }

  spot = audience.watched_spot(grid, bubble, countdown.seat)
  hole = bubble.hole_center(grid)
  draw_moment(edit page, x, grid, layout.viewpoint, spot, bubble.thicknesses(), hole)
  (ending, ink) = if bubble.has_popped() { ("Pop!", Ink.alarm) } else { ("Whole", Ink.bright) }
  caption(edit page, x, ending, spot, "at {words.seconds(bubble.age)}", ink)
}

// A thicker film has the countdown's colors too, so one color alone doesn't tell the time left.
fn advice_on_order(countdown: Countdown) -> Str? {
  spec has_magenta = countdown.sightings.any(seen => seen.warning == :magenta)

  // There's a line just when there are colors.
  claim (result is none) == countdown.sightings.is_empty()

  // With magenta, the line warns if the spot thickens, and otherwise says where to start. Without
  // magenta, it does neither.
  claim if result is some(line) {
    line.starts_with("Colors repeat")
      and line.contains("can mislead") == (has_magenta and thickens(countdown.looks))
      and line.contains("Start") == (has_magenta and not thickens(countdown.looks))
  }

  // That settles when it says to start, and this where: nowhere but the countdown's first picture.
  claim if result is some(line) and line.contains("Start") {
    line.contains("Start at the bright magenta")
      and countdown.sightings.first()?.warning == :magenta
  }

  if countdown.sightings.is_empty() { return none }
  if not countdown.has_magenta() { return "Colors repeat, so go by their order." }
  if countdown.spot_thickens() {
    "Colors repeat, and this spot thickens at times, so its countdown can mislead."
  } else {
    "Colors repeat, so go by their order. Start at the bright magenta that comes straight after a deep blue."
  }
}

fn draw_moment(
  edit page: Page,
  x: Int,
  grid: Grid,
  viewpoint: Viewpoint,
  spot: Spot,
  thicknesses: [F64],
  hole: Vector?,
) {
  center = grid.finest().centers[spot.cell]
  match viewpoint {
    :over_spot => {
      // The roll keeps the picture from spinning around as the spot wanders across the top.
      eye = sphere.place_of(center)
      view = View(grid, eye, small_radius, roll: eye.longitude)
      view.draw(edit page, x, row_middle, thicknesses, hole)
    }
    :from_seat(eye) => {
      view = View(grid, eye, small_radius)
      view.draw(edit page, x, row_middle, thicknesses, hole)
      view.point_at(edit page, x, row_middle, center, hole)
    }
  }
}

fn caption(edit page: Page, x: Int, title: Str, spot: Spot, when: Str, ink: Ink) {
  page.label(x, title_row, title, size: 20, ink: ink, anchor: :middle)
  page.label(x, time_row, when, size: 17, ink: ink, anchor: :middle)
  page.label(x, thickness_row, words.thickness(spot.nanometers), anchor: :middle)
}
