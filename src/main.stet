import cli
import io
import ./audience { Seat }
import ./grid { Detail, Grid }
import ./puff { Puff }
import ./recipe { Centimeters, Evaporation, Nanometers, Puffs, Recipe, Syrupiness }
import ./show { Interval, Schedule }
import ./sphere { Place }
import ./summary

const usual_puffs: List<Puff> = [
  Puff { time: 3s, place: Place { latitude: 0, longitude: -35 }, heading: 20, strength: 5 },
  Puff { time: 8s, place: Place { latitude: 45, longitude: 60 }, heading: 230, strength: 5 },
  Puff { time: 14s, place: Place { latitude: -5, longitude: -30 }, heading: 40, strength: 5 },
]

// Draws the colors of a draining soap bubble, up to the moment it pops.
data Options {
  folder: cli.File,              // where to save the pictures
  size: Centimeters = 10,        // the bubble's diameter
  thickness: Nanometers = 700,   // the film's thickness at the start
  syrupiness: Syrupiness = 1,    // 1 is ordinary mix, and 2 drains half as fast
  evaporation: Evaporation = 8,  // the thickness that dries up each second
  breaking: Nanometers = 10,     // the film fails below this thickness
  puffs: Puffs,                  // blow on it: SECONDS,LATITUDE,LONGITUDE,HEADING,STRENGTH
  still: Bool,                   // leave out the three puffs that it gets if there's no --puff
  seat: Place?,                  // show it from the audience's seat: 0,0 is eye level
  watch: Place?,                 // count down at this place, in clear sight of --seat
  interval: Interval = 1s,       // the time between frames
  time_limit: Interval = 2m,     // stop here if it hasn't popped
  detail: Detail = 6,            // how fine the grid is
} where watch is none or seat is not none, "--watch needs --seat"

Options is cli.Cli {
  folder as "FOLDER",
  size as "--size CM",
  thickness as "--thickness NM",
  evaporation as "--evaporation NM",
  breaking as "--breaking NM",
  puffs as "--puff PUFF",
  seat as "--seat LATITUDE,LONGITUDE",
  watch as "--watch LATITUDE,LONGITUDE"
}

fn Options.recipe(self) -> Recipe {
  Recipe {
    diameter: @size,
    thickness: @thickness,
    syrupiness: @syrupiness,
    evaporation: @evaporation,
    breaking: @breaking,
    puffs: if @puffs.is_empty() and not @still { usual_puffs } else { @puffs },
  }
}

fn Options.checked_seat(self, grid: Grid) -> Seat? {
  // --watch is never ignored, and no spot is refused or chosen without it.
  claim if succeeds {
    (result?.chosen_cell is none) == (@watch is none)
  } else {
    @watch is not none
  }

  seat = Seat { place: try @seat }
  place = @watch else return seat
  seat.watching(grid, place) else fail cli.invalid(
    "bubble",
    "--watch must be in clear sight, but its nearest cell is more than 70° from --seat",
  )
}

// A run is one performance, so its claims about frames cover all that the program saves.
claim never uses files except [show.perform]
claim before show.perform(_, _, _, _, _) { show.perform never called }

// A spot that's out of clear sight is refused before the folder is touched.
claim before show.perform(_, on, _, _, seen_from) {
  if seen_from is some(seat) and seat.chosen_cell is some(cell) {
    seat.zone_of(on.finest().centers[cell]) == :clear
  }
}

fn main() -> u8 {
  options = cli.read<Options>("bubble") catch e { return cli.report(e) }
  schedule = Schedule { between_frames: options.interval, time_limit: options.time_limit }
  grid = Grid(options.detail)
  seat = options.checked_seat(grid) catch e { return cli.report(e) }
  folder = options.folder.path()
  outcome = show.perform(folder, grid, options.recipe(), schedule, seat) catch e {
    return io.report(1, "bubble: {e}")
  }

  Console.print(summary.text(grid, outcome))
  0
}
