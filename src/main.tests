// These tests run the real main on a simulated machine, and try its settings. Those in runs/ do the
// same for the pop, the colors, the folder, --seat and --watch.
import server/scenarios { main_host, read_file, run_command }
import ./bubble { Bubble }
import ./runs/expected { Expected, expect_show }
import ./words

pub fn with_tool(scene: fn()) {
  scenarios.run(main, autostart: false, files: [("notes.txt", "mine")], scene)
}

pub fn saved(name: Str) -> Text { read_file("show/{name}") else panic("{name} wasn't saved") }

test "the chart shows the breaking thickness" with scenarios {
  with_tool(() => {
    expect run_command("show --detail 1 --interval 1h --breaking 40").exit_code == 0
    expect saved("chart.svg").contains("breaks below 40 nm")
  })
}

// The film hardly drains, and loses 2 nm in each step. Step 45 takes it from 11 nm to 9.
pub const drying = "show --detail 1 --thickness 99 --syrupiness 1000 --evaporation 100"

test "every setting reaches the bubble, and the summary is that bubble's" with scenarios {
  gust = Puff { time: 1s, place: Place { latitude: 50, longitude: 20 }, heading: 30, strength: 9 }
  grid = Grid(2)
  var bubble = Bubble(grid, Recipe {
    diameter: 6,
    thickness: 2500,
    syrupiness: 0.5,
    evaporation: 90,
    breaking: 900,
    puffs: [gust],
  })

  while not bubble.has_popped() { bubble.step(grid) }
  hole = bubble.hole else panic("it has popped")
  film = bubble.film
  expect hole != 0 and film.dripped > 0

  with_tool(() => {
    settings = "--size 6 --thickness 2500 --syrupiness 0.5 --evaporation 90 --breaking 900"
    ran = run_command("show --detail 2 --interval 1h {settings} --puff 1,50,20,30,9")
    place = words.place(grid.finest().centers[hole])
    expect ran.stdout.lines().map(line => line.words().list().join(" ")) == [
      "Popped after {words.seconds(bubble.age)} (step {bubble.steps}), {place}.",
      "Saved 2 frames and chart.svg. The last is frame-0001.svg.",
      "Liquid, in attoliters:",
      "at the start {film.at_start.with_commas()}",
      "evaporated {film.evaporated.with_commas()}",
      "dripped {film.dripped.with_commas()}",
      "in the film {film.cells.sum().with_commas()}",
    ]
  })
}

test "the performer's puffs replace the usual ones" with scenarios {
  with_tool(() => {
    quick = "show --detail 2 --interval 1h"
    still = run_command("{quick} --still").stdout
    expect run_command("{quick} --puff 1,0,0,0,0").stdout.lines()[0] == still.lines()[0]
    expect run_command("{quick} --puff 1,0,0,0,9").stdout.lines()[0] != still.lines()[0]
    expect run_command(quick).stdout.lines()[0] != still.lines()[0]
  })
}

test "a setting that's out of range is refused by name" with scenarios {
  with_tool(() => {
    for (option, value) in [
      ("--size", "0"),
      ("--size", "nan"),
      ("--size", "501"),
      ("--thickness", "10001"),
      ("--syrupiness", "0"),
      ("--evaporation", "-1"),
      ("--breaking", "0"),
      ("--interval", "0s"),
      ("--time-limit", "0s"),
      ("--detail", "8"),
      ("--puff", "1,2,3"),
    ] {
      ran = run_command("show {option} {value}")
      expect ran.exit_code == 2 and ran.stderr.contains(option)
    }

    expect read_file("show/frame-0000.svg") is none
  })
}

test "a puff that's too strong is refused, and no folder is made" with scenarios {
  with_tool(() => {
    ran = run_command("show --detail 0 --puff 1,0,0,90,11")
    expect ran.exit_code == 2 and ran.stdout == "" and ran.stderr.contains("strength")
    expect not main_host().run_function(() => io.exists("show"))
  })
}

test "a hundred puffs at once are followed, and one more is refused" with scenarios {
  with_tool(() => {
    puff = " --puff 0,0,0,0,10"
    expect run_command(drying + puff.repeat(100)).stdout.starts_with("Popped")
    ran = run_command(drying + puff.repeat(101))
    expect ran.exit_code == 2 and ran.stderr.contains("at most 100 times")
  })
}

test "puffs at the same moment may add up past the strength of one" with scenarios {
  with_tool(() => {
    command = "show --detail 2" + " --puff 1,0,0,90,10".repeat(3) + " --time-limit 2s"
    summary = """
      Still whole after 2.00 s (step 100). Raise --time-limit to follow it further.
      Saved 3 frames and chart.svg. The last is frame-0002.svg.
      Liquid, in attoliters:
        at the start      21,577,235,043,000
        evaporated           493,193,943,840
        dripped                            0
        in the film       21,084,041,099,160
      """
    expect_show(command, Expected { summary, frames: 3, on_colors: none })
  })
}

test "with no evaporation, a thick film loses liquid only by dripping" with scenarios {
  with_tool(() => {
    command = "show --detail 2 --thickness 5000 --evaporation 0 --still --time-limit 2s"
    summary = """
      Still whole after 2.00 s (step 100). Raise --time-limit to follow it further.
      Saved 3 frames and chart.svg. The last is frame-0002.svg.
      Liquid, in attoliters:
        at the start     154,123,107,450,000
        evaporated                         0
        dripped            3,069,565,711,265
        in the film      151,053,541,738,735
      """
    expect_show(command, Expected { summary, frames: 3, on_colors: none })
  })
}
