// Follows one bubble to its end, and saves its pictures.
import io
import ./bubble { Bubble }
import ./chart
import ./countdown { Countdown }
import ./frame { Cameras }
import ./grid { Grid }
import ./recipe { Recipe }
import ./words

const chart_name = "chart.svg"

pub type Interval = Duration where it > 0s, "must be more than 0s"

pub data Schedule { between_frames: Interval, time_limit: Interval }

// Returns a summary for the performer.
pub fn perform(folder: Path, grid: Grid, recipe: Recipe, schedule: Schedule) -> Text {
  // No frame follows one of a popped bubble.
  claim before save_frame(_, _, _, _, _) {
    every save_frame(bubble: shown) returned _ { not shown.has_popped() }
  }

  // The last frame is of the pop, unless the time ran out first.
  claim if succeeds {
    last save_frame(bubble: shown) returned _
      and (shown.has_popped() or shown.age >= schedule.time_limit)
  }

  claim never uses io.save except [save_frame, save_chart]

  io.make_folders(folder)
  remove_earlier_pictures(folder)
  cameras = Cameras(grid)
  var bubble = Bubble(grid, recipe), countdown = Countdown(), frames = 0, next_frame = 0s
  loop {
    countdown.watch(bubble)
    is_over = bubble.has_popped() or bubble.age >= schedule.time_limit
    if is_over or bubble.age >= next_frame {
      save_frame(folder, frames, cameras, grid, bubble)
      frames += 1
      next_frame = bubble.age.round_down(schedule.between_frames) + schedule.between_frames
    }

    if is_over { break }
    bubble.step(grid)
  }

  save_chart(folder, chart.draw(grid, bubble, countdown))
  summary(grid, bubble, frames)
}

// Frames left by a longer-lived bubble would seem to follow this one's pop.
fn remove_earlier_pictures(folder: Path) {
  for name in io.list_names(folder) {
    if name == chart_name or is_frame_name(name) { io.remove("{folder}/{name}", durable: false) }
  }
}

fn is_frame_name(name: Str) -> Bool {
  number = name.trim_prefix("frame-").trim_suffix(".svg").to_int() else return false
  number >= 0 and name == frame_name(number)
}

fn frame_name(number: Int) -> Text { "frame-{number.zero_pad(4)}.svg" }

fn save_frame(folder: Path, number: Int, cameras: Cameras, grid: Grid, bubble: Bubble) {
  io.save("{folder}/{frame_name(number)}", cameras.draw(grid, bubble), durable: false)
}

fn save_chart(folder: Path, source: Str) {
  io.save("{folder}/{chart_name}", source, durable: false)
}

fn summary(grid: Grid, bubble: Bubble, frames: Int) -> Text {
  when = "{words.seconds(bubble.age)} (step {bubble.steps})"
  count = frames.with_noun("frame", "frames")
  ending = if bubble.hole_center(grid) is some(point) {
    "Popped after {when}, {words.place(point)}."
  } else {
    "Still whole after {when}. Raise --time-limit to follow it further."
  }

  """
    {ending}
    Saved {count} and {chart_name}. The last is {frame_name(frames - 1)}.
    Liquid, in attoliters:
      at the start {column(bubble.film.at_start)}
      evaporated   {column(bubble.film.evaporated)}
      dripped      {column(bubble.film.dripped)}
      in the film  {column(bubble.film.cells.sum())}
    """
}

fn column(units: Int) -> Text { units.with_commas().pad_start(23) }
