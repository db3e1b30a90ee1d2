// Follows one bubble to its end, and saves its pictures.
import io
import ./audience { Seat }
import ./bubble { Bubble }
import ./chart
import ./countdown { Countdown }
import ./frame { Cameras }
import ./grid { Grid }
import ./recipe { Recipe }
import ./svg
import ./view { View }
import ./words

const chart_name = "chart.svg"

pub type Interval = Duration where it > 0s, "must be more than 0s"

pub data Schedule { between_frames: Interval, time_limit: Interval }

pub type Refusal = folder_in_use | folder_removed(name: Text) | file_in_the_way(name: Text)

pub Refusal is Shown {
  fn text(self) -> LogLine {
    match self {
      :folder_in_use =>
        "another run is saving its pictures in that folder. Wait for it, or choose another"
      :folder_removed(name) => "the folder {name} was removed during the run"
      :file_in_the_way(name) =>
        "{name} is in the way, and isn't from an earlier run. Move it, or choose another folder"
    }
  }
}

// Returns a summary for the performer.
pub fn perform(path: Path, grid: Grid, recipe: Recipe, schedule: Schedule, seat: Seat?) -> Text {
  // The path is looked up only once, since it may later lead to another run's folder.
  claim io.Folder.open_or_create.calls.size <= 1
  claim never uses files except [
    io.Folder.open_or_create,
    io.Folder.lock,
    io.Folder.list_names,
    io.Folder.stat,
    io.Folder.open,
    io.File.read_exact,
    io.Folder.remove,
    io.Folder.sync,
    io.Folder.save_new,
  ]

  // It follows one bubble, as it was asked to, and changes nothing else in the folder.
  claim before follow(_, on, made_by, timed_by, seen_from) {
    follow never called
      and identical(on, grid)
      and identical(made_by, recipe)
      and timed_by == schedule
      and identical(seen_from, seat)
  }

  claim never uses files except [io.Folder.open_or_create, files.read, follow]

  folder = io.Folder.open_or_create(path)
  follow(folder, grid, recipe, schedule, seat) catch e {
    if was_removed(folder) { fail Refusal.folder_removed(folder.name) }
    fail e
  }
}

// A failure's own reason can't tell, since a save that loses its folder may say that it's busy.
fn was_removed(folder: io.Folder) -> Bool {
  _ = folder.list_names() catch e { return e.reason == :missing }
  false
}

fn follow(folder: io.Folder, grid: Grid, recipe: Recipe, schedule: Schedule, seat: Seat?) -> Text {
  // No frame follows one of a popped bubble.
  claim before save_frame(_, _, _, _, _) {
    every save_frame(bubble: shown) returned _ { not shown.has_popped() }
  }

  // The frames are numbered 0, 1, 2 and so on, and a higher number shows a later step.
  claim before save_frame(_, number, _, _, _) { number == save_frame.calls.size }
  claim before save_frame(_, number, _, _, next) {
    every save_frame(_, earlier, _, _, shown) returned _ {
      earlier < number and shown.steps < next.steps
    }
  }

  // The last frame is of the pop, unless the time ran out first.
  claim if succeeds {
    last save_frame(bubble: shown) returned _
      and (shown.has_popped() or shown.age >= schedule.time_limit)
  }

  // If the seat has a chosen cell, every arrow points at it, in the frames and on the chart.
  claim before View.point_at(spot: target) {
    if seat?.chosen_cell is some(cell) { identical(target, grid.finest().centers[cell]) }
  }

  // The seat and its chosen cell have no part in making the bubble or in stepping it.
  claim before Bubble.new(on, made_by) { identical(on, grid) and identical(made_by, recipe) }
  claim before Bubble.step(_, on) { identical(on, grid) }

  // The chart goes by as many looks at the watched spot as there were steps, counting step 0.
  claim before chart.draw(_, ended, counted) { counted.looks.size == ended.steps + 1 }

  // No step begins once the time has run out.
  claim before Bubble.step(stepped, _) { stepped.age < schedule.time_limit }

  // No frame is saved among an earlier run's, and none of this run's is removed.
  claim before save_frame(into, _, _, _, _) {
    identical(into, folder) and remove_earlier_pictures(folder) returned _
  }

  claim before remove_earlier_pictures(_) { save_frame never called and save_chart never called }

  // The folder is locked against other runs before anything in it changes.
  claim before remove_earlier_pictures(_) { lock_folder(folder) returned _ }

  claim never uses io.Folder.save_new except [save_frame, save_chart]
  claim never uses files except [lock_folder, remove_earlier_pictures, save_frame, save_chart]

  _lock = lock_folder(folder)
  remove_earlier_pictures(folder)
  cameras = Cameras(grid, seat)
  var bubble = Bubble(grid, recipe), countdown = Countdown(seat), frames = 0, next_frame = 0s
  loop {
    countdown.watch(grid, bubble)
    is_over = bubble.has_popped() or bubble.age >= schedule.time_limit
    if is_over or bubble.age >= next_frame {
      save_frame(folder, frames, cameras, grid, bubble)
      frames += 1
      next_frame = bubble.age.round_down(schedule.between_frames) + schedule.between_frames
    }

    if is_over { break }
    bubble.step(grid)
  }

  save_chart(folder, chart.draw(grid, bubble, countdown))
  ([summary(grid, bubble, frames)] + lines_from_seat(grid, bubble, countdown)).join("\n")
}

// Keeps other runs out until the lock is dropped. It's none on a disk that has no locks.
fn lock_folder(folder: io.Folder) -> io.Lock? {
  claim if succeeds {
    io.Folder.lock returned _ or io.Folder.lock failed io.Error { reason: :unsupported, .. }
  }

  claim never uses files except [io.Folder.lock]

  folder.lock(0s) catch e {
    match e.reason {
      :unsupported => return none
      :busy => fail Refusal.folder_in_use
      else => fail e
    }
  }
}

// Frames left by a longer-lived bubble would seem to follow this one's pop.
fn remove_earlier_pictures(folder: io.Folder) {
  // It removes nothing but the chart and the frames in this folder.
  claim before io.Folder.remove(from, name, _) {
    identical(from, folder) and (name == chart_name or is_frame_name(name))
  }

  // A name isn't enough, since the performer or another program may have used it too.
  claim before io.Folder.remove(_, name, _) { is_our_picture(folder, name) returned true }

  claim never uses files except [files.read, io.Folder.remove, io.Folder.sync]

  names = folder.list_names().filter(name => name == chart_name or is_frame_name(name))
  for name in names {
    if not is_our_picture(folder, name) { fail Refusal.file_in_the_way(name) }
  }

  for name in names { folder.remove(name, durable: false) }
  folder.sync()  // Otherwise a power cut could undo the removals, and yet keep the new frames.
}

fn is_our_picture(folder: io.Folder, name: Str) -> Bool {
  found = folder.stat(name) else fail folder.error(name, :missing)
  if found.kind != :file { return false }
  folder.open(name).read_exact(0, svg.opening_size) is some(opening) and svg.is_our_opening(opening)
}

fn is_frame_name(name: Str) -> Bool {
  // Only a name that a run could give is a frame's.
  claim if result {
    any given: Int { given >= 0 and name == frame_name(given) }
  }

  digits = name.trim_prefix("frame-").trim_suffix(".svg").trim_chars("x")
  number = digits.to_int() else return false
  number >= 0 and name == frame_name(number)
}

// There's an x for each digit past the fourth, or frame 10000 would be listed before frame 9999.
fn frame_name(number: Int) -> Text {
  digits = number.zero_pad(4)
  marks = "x".repeat(digits.size - 4)
  "frame-{marks}{digits}.svg"
}

fn save_frame(folder: io.Folder, number: Int, cameras: Cameras, grid: Grid, bubble: Bubble) {
  // It saves just this bubble's picture, under this number's name.
  claim before io.Folder.save_new(into, name, contents, _, _) {
    identical(into, folder)
      and name == frame_name(number)
      and contents == cameras.draw(grid, bubble).bytes
  }

  claim if succeeds { io.Folder.save_new returned _ }
  claim never uses files except [io.Folder.save_new]

  folder.save_new(frame_name(number), cameras.draw(grid, bubble))
}

fn save_chart(folder: io.Folder, source: Str) {
  // It saves just the chart, so it can't add a frame after the pop or remove anything.
  claim before io.Folder.save_new(into, name, contents, _, _) {
    identical(into, folder) and name == chart_name and contents == source.bytes
  }

  claim if succeeds { io.Folder.save_new returned _ }
  claim never uses files except [io.Folder.save_new]

  folder.save_new(chart_name, source)
}

fn summary(grid: Grid, bubble: Bubble, frames: Int) -> Text {
  when = "{words.seconds(bubble.age)} (step {bubble.steps})"
  count = frames.with_noun("frame", "frames")
  ending = if bubble.hole_center(grid) is some(point) {
    "Popped after {when}, {words.place(point)}."
  } else {
    "Still whole after {when}. Raise --time-limit to follow it further."
  }

  """
    {ending}
    Saved {count} and {chart_name}. The last is {frame_name(frames - 1)}.
    Liquid, in attoliters:
      at the start {column(bubble.film.at_start)}
      evaporated   {column(bubble.film.evaporated)}
      dripped      {column(bubble.film.dripped)}
      in the film  {column(bubble.film.cells.sum())}
    """
}

fn column(units: Int) -> Text { units.with_commas().pad_start(23) }

fn lines_from_seat(grid: Grid, bubble: Bubble, countdown: Countdown) -> List<Text> {
  seat = countdown.seat else return []
  var lines: List<Text> = ["From the seat:"]
  for seen in countdown.sightings {
    thickness = words.thickness(seen.spot.nanometers)
    lines.push("  {seen.warning.title}: {seen.when(bubble)}, {thickness}")
  }

  if countdown.sightings.is_empty() { lines.push("  No warning colors.") }
  if bubble.hole_center(grid) is some(point) { lines.push("  {words.hole_zone(seat, point)}") }
  lines
}
