// What the command prints for the performer when a run is over.
import ./bubble { Bubble }
import ./countdown { Countdown }
import ./folder { chart_name, frame_name }
import ./grid { Grid }
import ./show { Outcome }
import ./words

pub fn text(grid: Grid, outcome: Outcome) -> Text {
  from_seat = lines_from_seat(grid, outcome.bubble, outcome.countdown)
  ([overview(grid, outcome.bubble, outcome.frames)] + from_seat).join("\n")
}

fn overview(grid: Grid, bubble: Bubble, frames: Int) -> Text {
  when = "{words.seconds(bubble.age)} (step {bubble.steps})"
  count = frames.with_noun("frame", "frames")
  ending = if bubble.hole_center(grid) is some(point) {
    "Popped after {when}, {words.place(point)}."
  } else {
    "Still whole after {when}. Raise --time-limit to follow it further."
  }

  """
    {ending}
    Saved {count} and {chart_name}. The last is {frame_name(frames - 1)}.
    Liquid, in attoliters:
      at the start {column(bubble.film.at_start)}
      evaporated   {column(bubble.film.evaporated)}
      dripped      {column(bubble.film.dripped)}
      in the film  {column(bubble.film.cells.sum())}
    """
}

fn column(units: Int) -> Text { units.with_commas().pad_start(23) }

fn lines_from_seat(grid: Grid, bubble: Bubble, countdown: Countdown) -> List<Text> {
  seat = countdown.seat else return []
  var lines: List<Text> = ["From the seat:"]
  for seen in countdown.sightings {
    thickness = words.thickness(seen.spot.nanometers)
    lines.push("  {seen.warning.title}: {seen.when(bubble)}, {thickness}")
  }

  if countdown.sightings.is_empty() { lines.push("  No warning colors.") }
  if bubble.hole_center(grid) is some(point) { lines.push("  {words.hole_zone(seat, point)}") }
  lines
}
