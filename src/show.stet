// Follows one bubble to its end, and saves its pictures.
import io
import ./audience { Seat }
import ./bubble { Bubble }
import ./chart
import ./countdown { Countdown }
import ./folder {
  Refusal, lock_folder, remove_earlier_pictures, save_chart, save_frame, was_removed,
}
import ./frame { Cameras }
import ./grid { Grid }
import ./recipe { Recipe }
import ./view { View }

pub type Interval = Duration where it > 0s, "must be more than 0s"

pub data Schedule { between_frames: Interval, time_limit: Interval }

// The bubble as it ended, its countdown, and how many frames were saved.
pub data Outcome { bubble: Bubble, countdown: Countdown, frames: Int }

// One whole run. It gets the folder ready, and keeps other runs out of it while `follow` fills it.
pub fn perform(path: Path, grid: Grid, recipe: Recipe, schedule: Schedule, seat: Seat?) -> Outcome {
  // The path is looked up only once, since it may later lead to another run's folder. The list
  // names every kind of file call that's made, however deep, and only its first takes a path.
  claim io.Folder.open_or_create.calls.size <= 1
  claim never uses files except [
    io.Folder.open_or_create,
    io.Folder.lock,
    io.Folder.list_names,
    io.Folder.stat,
    io.Folder.open,
    io.File.read_exact,
    io.Folder.remove,
    io.Folder.sync,
    io.Folder.save_new,
  ]

  // It follows one bubble, as it was asked to.
  claim before follow(_, on, made_by, timed_by, seen_from) {
    follow never called
      and identical(on, grid)
      and identical(made_by, recipe)
      and timed_by == schedule
      and identical(seen_from, seat)
  }

  // The folder is locked against other runs before anything in it changes.
  claim before remove_earlier_pictures(from) { lock_folder(from) returned _ }

  // No picture is saved among an earlier run's, and none of this run's is removed.
  claim before follow(into, _, _, _, _) { remove_earlier_pictures(into) returned _ }
  claim before remove_earlier_pictures(_) { follow never called }

  // The first list would allow a save or a removal anywhere. This one keeps them to the functions
  // whose claims say what they may change. It lets off all that those call, so both are needed.
  claim never uses files except [
    io.Folder.open_or_create,
    files.read,
    lock_folder,
    remove_earlier_pictures,
    follow,
  ]

  folder = io.Folder.open_or_create(path)
  {
    _lock = lock_folder(folder)
    remove_earlier_pictures(folder)
    follow(folder, grid, recipe, schedule, seat)
  } catch e {
    if was_removed(folder) { fail Refusal.folder_removed(folder.name) }
    fail e
  }
}

// Steps the bubble to its end, and draws its frames and then its chart. `perform` has already
// locked and cleared the folder, so the claims here are about what the pictures show.
fn follow(
  folder: io.Folder,
  grid: Grid,
  recipe: Recipe,
  schedule: Schedule,
  seat: Seat?,
) -> Outcome {
  // No frame follows one of a popped bubble.
  claim before add_frame(_, _, _, _, _) {
    every add_frame(bubble: shown) returned _ { not shown.has_popped() }
  }

  // The frames are numbered 0, 1, 2 and so on, and a higher number shows a later step.
  claim before add_frame(_, number, _, _, _) { number == add_frame.calls.size }
  claim before add_frame(_, number, _, _, next) {
    every add_frame(_, earlier, _, _, shown) returned _ {
      earlier < number and shown.steps < next.steps
    }
  }

  // The last frame is of the pop, unless the time ran out first.
  claim if succeeds {
    last add_frame(bubble: shown) returned _
      and (shown.has_popped() or shown.age >= schedule.time_limit)
  }

  // If the seat has a chosen cell, every arrow points at it, in the frames and on the chart.
  claim before View.point_at(spot: target) {
    if seat?.chosen_cell is some(cell) { identical(target, grid.finest().centers[cell]) }
  }

  // The seat and its chosen cell have no part in making the bubble or in stepping it.
  claim before Bubble.new(on, made_by) { identical(on, grid) and identical(made_by, recipe) }
  claim before Bubble.step(_, on) { identical(on, grid) }

  // The chart goes by as many looks at the watched spot as there were steps, counting step 0.
  claim before chart.draw(_, ended, counted) { counted.looks.size == ended.steps + 1 }

  // No step begins once the time has run out.
  claim before Bubble.step(stepped, _) { stepped.age < schedule.time_limit }

  // All that it does with files is to add its pictures to this folder.
  claim before add_frame(into, _, _, _, _) { identical(into, folder) }
  claim before save_chart(into, _) { identical(into, folder) }
  claim never uses files except [add_frame, save_chart]

  cameras = Cameras(grid, seat)
  var bubble = Bubble(grid, recipe), countdown = Countdown(seat), frames = 0, next_frame = 0s
  loop {
    countdown.watch(grid, bubble)
    is_over = bubble.has_popped() or bubble.age >= schedule.time_limit
    if is_over or bubble.age >= next_frame {
      add_frame(folder, frames, cameras, grid, bubble)
      frames += 1
      next_frame = bubble.age.round_down(schedule.between_frames) + schedule.between_frames
    }

    if is_over { break }
    bubble.step(grid)
  }

  save_chart(folder, chart.draw(grid, bubble, countdown))
  Outcome { bubble, countdown, frames }
}

fn add_frame(folder: io.Folder, number: Int, cameras: Cameras, grid: Grid, bubble: Bubble) {
  // It saves just this bubble's picture, under this number.
  claim before save_frame(into, numbered, source) {
    identical(into, folder) and numbered == number and source == cameras.draw(grid, bubble)
  }

  claim if succeeds { save_frame returned _ }
  claim never uses files except [save_frame]

  save_frame(folder, number, cameras.draw(grid, bubble))
}
