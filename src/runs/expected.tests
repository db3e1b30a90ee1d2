// Checks a whole run: what it prints, and that its chart and its frames say the same.
import server/scenarios { run_command }
import ../audience { degrees_from }
import ../drawing { Drawing }
import ../grid { Grid }
import ../main { saved }
import ../samples { about_the_arrows_scale, about_the_scale, watch_the_arrow }
import ../sphere { Place, Vector }

pub data Expected {
  summary: Text,
  frames: Int,
  on_colors: Text?,             // The chart's line about repeating colors.
  chosen_spot_nm: Int? = none,  // How thick that spot ends up. A run with --watch has to give it.
}

// The command has to save its pictures in "show".
pub fn expect_show(command: Str, expected: Expected) {
  ran = run_command(command)
  expect ran.exit_code == 0 and ran.stdout == "{expected.summary}\n"

  chart = Drawing(saved("chart.svg"))
  expect_line_with(chart, "repeat", expected.on_colors)

  frames = List.filled_by(expected.frames, at => Drawing(saved("frame-{at.zero_pad(4)}.svg")))
  eye = place_in(command, "--seat") else {
    for frame in frames { frame.expect_clear(frame.label(about_the_scale)) }
    return
  }

  expect_from_seat(chart, frames, eye)
  expect_chart_as_printed(chart, expected.summary)
  if place_in(command, "--watch") is some(place) {
    nearest = nearest_centers(grid_in(command), place)
    expect nearest.any(center => are_arrows_at(chart, frames, eye, center))
    expect_last_thickness(chart, frames, expected.chosen_spot_nm else panic("a spot was chosen"))
  }
}

// The chart has these words in just this line, or nowhere if that's none.
fn expect_line_with(chart: Drawing, words: Str, line: Text?) {
  found = chart.labels.filter(label => label.words.contains(words))
  expect found.size <= 1 and found.first()?.words == line
  for label in found { chart.expect_clear(label) }
}

fn expect_from_seat(chart: Drawing, frames: [Drawing], eye: Place) {
  about_the_seat = "Your seat faces latitude {eye.latitude}°, longitude {eye.longitude}°."
  chart.expect_clear(chart.label(watch_the_arrow))
  chart.expect_clear(chart.label(about_the_seat))
  for frame in frames {
    expect frame.arrows.size == 1
    frame.expect_clear(frame.label(about_the_arrows_scale))
    frame.expect_clear(frame.label(about_the_seat))
  }
}

fn expect_chart_as_printed(chart: Drawing, summary: Str) {
  printed = summary.lines().map(line => copy line.trim())
  expect_line_with(chart, "The hole", printed.first_where(line => line.contains("The hole")))

  captions = chart.images[1..chart.images.size - 1].map(picture => {
    below = chart.caption_of(picture)
    "{below[0]}: {below[1]}, {below[2]}"
  })

  expect captions == printed.filter(line => line.ends_with(" nm"))
  expect chart.arrows.size == captions.size + 1
}

fn are_arrows_at(chart: Drawing, frames: [Drawing], eye: Place, center: Vector) -> Bool {
  for at, arrow in chart.arrows {
    if not arrow.points_at(chart.images[1 + at].position_of(center, eye)) { return false }
  }

  frames.all(frame => frame.arrows[0].points_at(frame.images[0].position_of(center, eye)))
}

fn expect_last_thickness(chart: Drawing, frames: [Drawing], nanometers: Int) {
  frame = frames[frames.size - 1]
  expect frame.lines_in(:bright) == [frame.label("watched spot: {nanometers} nm").x]
  expect chart.label("{nanometers} nm").x == chart.images[chart.images.size - 1].middle().0
}

// There's more than one if the place is midway between cells, as -60,0 is at detail 4. Rounding
// then decides which the program takes.
fn nearest_centers(grid: Grid, place: Place) -> List<Vector> {
  centers = grid.finest().centers
  least = centers.map(center => degrees_from(place, center)).min() else panic("a grid has cells")
  centers.filter(center => degrees_from(place, center) <= least + 1e-9)
}

fn grid_in(command: Str) -> Grid {
  Grid(setting_in(command, "--detail")?.to_int() else panic("the command has no --detail"))
}

fn place_in(command: Str, option: Str) -> Place? {
  Place.read(try setting_in(command, option)) else panic("it isn't a place")
}

fn setting_in(command: Str, option: Str) -> Text? {
  rest = try command.cut_text(" {option} ").1
  rest.cut(' ').0
}
