import cli
import io
import ./grid { Detail, Grid }
import ./recipe { Centimeters, Evaporation, Nanometers, Recipe, Syrupiness }
import ./show { Interval, Schedule }

// Draws the colors of a draining soap bubble, up to the moment it pops.
data Options {
  folder: cli.File,              // where to save the pictures
  size: Centimeters = 10,        // the bubble's diameter
  thickness: Nanometers = 700,   // the film's thickness at the start
  syrupiness: Syrupiness = 1,    // 1 is ordinary mix, and 2 drains half as fast
  evaporation: Evaporation = 8,  // the thickness that dries up each second
  breaking: Nanometers = 10,     // the film fails below this thickness
  interval: Interval = 1s,       // the time between frames
  time_limit: Interval = 2m,     // stop here if it hasn't popped
  detail: Detail = 6,            // how fine the grid is
}

Options is cli.Cli {
  folder as "FOLDER",
  size as "--size CM",
  thickness as "--thickness NM",
  evaporation as "--evaporation NM",
  breaking as "--breaking NM"
}

fn Options.recipe(self) -> Recipe {
  Recipe {
    diameter: @size,
    thickness: @thickness,
    syrupiness: @syrupiness,
    evaporation: @evaporation,
    breaking: @breaking,
  }
}

fn main() -> u8 {
  options = cli.read<Options>("bubble") catch e { return cli.report(e) }
  schedule = Schedule { between_frames: options.interval, time_limit: options.time_limit }
  grid = Grid(options.detail)
  summary = show.perform(options.folder.path(), grid, options.recipe(), schedule) catch e {
    return io.report(1, "bubble: {e}")
  }

  Console.print(summary)
  0
}
