// These tests run the real main on a simulated machine.
import server/scenarios { read_file, run_command }
import ./bubble { Bubble }
import ./drawing { Drawing }
import ./runs/expected { Expected, expect_show }
import ./samples { go_by_order, start_at_magenta }
import ./words

pub fn with_tool(scene: fn()) {
  scenarios.run(main, autostart: false, files: [("notes.txt", "mine")], scene)
}

pub fn saved(name: Str) -> Text { read_file("show/{name}") else panic("{name} wasn't saved") }

test "the chart shows the breaking thickness" with scenarios {
  with_tool(() => {
    expect run_command("show --detail 1 --interval 1h --breaking 40").exit_code == 0
    expect saved("chart.svg").contains("breaks below 40 nm")
  })
}

// The film hardly drains, and loses 2 nm in each step. Step 45 takes it from 11 nm to 9.
pub const drying = "show --detail 1 --thickness 99 --syrupiness 1000 --evaporation 100"

test "the pop is the last frame, even between two intervals" with scenarios {
  with_tool(() => {
    ran = run_command("{drying} --interval 500ms")
    expect ran.exit_code == 0
    expect ran.stdout.starts_with("Popped after 0.90 s (step 45), at the very top.\nSaved 3 frames")
    expect saved("frame-0000.svg").contains("thinnest spot: 99 nm")
    expect saved("frame-0001.svg").contains(">0.50 s<")
    expect saved("frame-0001.svg").count("<circle") == 3
    expect saved("frame-0002.svg").contains("Pop! At 0.90 s the film fails at the very top")
    expect saved("frame-0002.svg").contains("<circle cx='975' cy='240' r='13'")
    expect read_file("show/frame-0003.svg") is none
  })
}

test "each frame falls on the first step at or after its time" with scenarios {
  with_tool(() => {
    for (interval, times) in [
      ("30ms", "0.00 s, 0.04 s, 0.06 s, 0.10 s, 0.12 s"),
      ("5ms", "0.00 s, 0.02 s, 0.04 s, 0.06 s, 0.08 s, 0.10 s, 0.12 s"),
    ] {
      expect run_command("{drying} --interval {interval} --time-limit 110ms").exit_code == 0
      frames = List.filled_by(10, n => read_file("show/frame-000{n}.svg")).filter_map(file => file)
      expect frames.map(frame => Drawing(frame).labels[0].words).join(", ") == times
    }
  })
}

test "every setting reaches the bubble, and the summary is that bubble's" with scenarios {
  gust = Puff { time: 1s, place: Place { latitude: 50, longitude: 20 }, heading: 30, strength: 9 }
  grid = Grid(2)
  var bubble = Bubble(grid, Recipe {
    diameter: 6,
    thickness: 2500,
    syrupiness: 0.5,
    evaporation: 90,
    breaking: 900,
    puffs: [gust],
  })

  while not bubble.has_popped() { bubble.step(grid) }
  hole = bubble.hole else panic("it has popped")
  film = bubble.film
  expect hole != 0 and film.dripped > 0

  with_tool(() => {
    settings = "--size 6 --thickness 2500 --syrupiness 0.5 --evaporation 90 --breaking 900"
    ran = run_command("show --detail 2 --interval 1h {settings} --puff 1,50,20,30,9")
    place = words.place(grid.finest().centers[hole])
    expect ran.stdout.lines().map(line => line.words().list().join(" ")) == [
      "Popped after {words.seconds(bubble.age)} (step {bubble.steps}), {place}.",
      "Saved 2 frames and chart.svg. The last is frame-0001.svg.",
      "Liquid, in attoliters:",
      "at the start {film.at_start.with_commas()}",
      "evaporated {film.evaporated.with_commas()}",
      "dripped {film.dripped.with_commas()}",
      "in the film {film.cells.sum().with_commas()}",
    ]
  })
}

// A puff has blown the thin cap down the front, and the last step dries up the top as well.
test "a film that dries right through fails where it was thinnest" with scenarios {
  with_tool(() => {
    blown = "show --detail 4 --interval 1h --size 100 --evaporation 200 --puff 2,70,0,180,6"
    place = "at latitude 20°, longitude 0°."
    a_step_before = run_command("{blown} --breaking 5").stdout.lines()[0]
    expect a_step_before == "Popped after 3.44 s (step 184), {place}"
    dried_through = run_command("{blown} --breaking 1").stdout.lines()[0]
    expect dried_through == "Popped after 3.46 s (step 185), {place}"
  })
}

// The film loses 80 nm in each step: 395, 315, 235, 155, 75 and then nothing.
test "a color that lasts for only one step is in the countdown" with scenarios {
  with_tool(() => {
    ran = run_command("show --detail 1 --thickness 395 --syrupiness 1000 --evaporation 4000")
    expect ran.exit_code == 0
    labels = Drawing(saved("chart.svg")).labels.map(label => label.words)
    expect labels.filter(label => label.ends_with(" s left"))
      == ["0.10 s left", "0.06 s left", "0.04 s left", "0.02 s left"]
  })
}

test "the chart counts down from each color to the pop" with scenarios {
  with_tool(() => {
    expect run_command(drying).exit_code == 0
    expect saved("chart.svg").count(" s left<") == 1

    // Silver comes at step 5, when 10 nm have dried and a trace has drained.
    for caption in [">88 nm<", ">0.80 s left<", ">Pop!<", ">at 0.90 s<"] {
      expect saved("chart.svg").contains(caption)
    }
  })
}

test "a pop that falls on an interval and on the time limit is drawn once" with scenarios {
  with_tool(() => {
    ran = run_command("{drying} --interval 900ms --time-limit 900ms")
    expect ran.stdout.starts_with("Popped") and ran.stdout.contains("Saved 2 frames")
  })
}

test "a film that starts too thin has only one frame" with scenarios {
  with_tool(() => {
    ran = run_command("show --detail 1 --thickness 9")
    expect ran.stdout.starts_with("Popped after 0.00 s (step 0)")
    expect ran.stdout.contains("Saved 1 frame ")
  })
}

test "a bubble that outlasts the time limit isn't said to pop" with scenarios {
  with_tool(() => {
    ran = run_command("{drying} --time-limit 880ms")
    expect ran.exit_code == 0 and ran.stdout.starts_with("Still whole after 0.88 s (step 44).")
    expect not saved("frame-0001.svg").contains("Pop!")
    expect not saved("chart.svg").contains("Pop!") and not saved("chart.svg").contains(" s left")
  })
}

test "the performer's puffs replace the usual ones" with scenarios {
  with_tool(() => {
    quick = "show --detail 2 --interval 1h"
    still = run_command("{quick} --still").stdout
    expect run_command("{quick} --puff 1,0,0,0,0").stdout.lines()[0] == still.lines()[0]
    expect run_command("{quick} --puff 1,0,0,0,9").stdout.lines()[0] != still.lines()[0]
    expect run_command(quick).stdout.lines()[0] != still.lines()[0]
  })
}

test "a setting that's out of range is refused by name" with scenarios {
  with_tool(() => {
    for (option, value) in [
      ("--size", "0"),
      ("--size", "nan"),
      ("--size", "501"),
      ("--thickness", "10001"),
      ("--syrupiness", "0"),
      ("--evaporation", "-1"),
      ("--breaking", "0"),
      ("--interval", "0s"),
      ("--time-limit", "0s"),
      ("--detail", "8"),
      ("--puff", "1,2,3"),
    ] {
      ran = run_command("show {option} {value}")
      expect ran.exit_code == 2 and ran.stderr.contains(option)
    }

    expect read_file("show/frame-0000.svg") is none
  })
}

test "a hundred puffs at once are followed, and one more is refused" with scenarios {
  with_tool(() => {
    puff = " --puff 0,0,0,0,10"
    expect run_command(drying + puff.repeat(100)).stdout.starts_with("Popped")
    ran = run_command(drying + puff.repeat(101))
    expect ran.exit_code == 2 and ran.stderr.contains("at most 100 times")
  })
}

test "a bubble that pops after magenta has the whole advice on colors" with scenarios {
  with_tool(() => {
    command = "show --detail 2 --interval 9s"
    summary = """
      Popped after 25.10 s (step 1255), at the very top.
      Saved 4 frames and chart.svg. The last is frame-0003.svg.
      Liquid, in attoliters:
        at the start      21,577,235,043,000
        evaporated         6,189,583,995,156
        dripped              164,193,243,737
        in the film       15,223,457,804,107
      """
    expect_show(command, Expected { summary, frames: 4, on_colors: start_at_magenta })
  })
}

test "a bubble that's still whole after magenta has the whole advice too" with scenarios {
  with_tool(() => {
    command = "show --detail 2 --still --time-limit 6s --interval 3s"
    summary = """
      Still whole after 6.00 s (step 300). Raise --time-limit to follow it further.
      Saved 3 frames and chart.svg. The last is frame-0002.svg.
      Liquid, in attoliters:
        at the start      21,577,235,043,000
        evaporated         1,479,581,831,520
        dripped                            0
        in the film       20,097,653,211,480
      """
    expect_show(command, Expected { summary, frames: 3, on_colors: start_at_magenta })
  })
}

test "a film that starts thinner than magenta isn't said to start there" with scenarios {
  with_tool(() => {
    command = "show --detail 4 --still --thickness 300 --interval 10s"
    summary = """
      Popped after 14.44 s (step 722), at the very top.
      Saved 3 frames and chart.svg. The last is frame-0002.svg.
      Liquid, in attoliters:
        at the start       9,413,515,476,000
        evaporated         3,624,831,025,902
        dripped                            0
        in the film        5,788,684,450,098
      """
    expect_show(command, Expected { summary, frames: 3, on_colors: go_by_order })
  })
}

test "a film that pops at once, at the scale's left end, has no advice on colors" with scenarios {
  with_tool(() => {
    command = "show --detail 0 --size 2 --thickness 9"
    summary = """
      Popped after 0.00 s (step 0), at the very top.
      Saved 1 frame and chart.svg. The last is frame-0000.svg.
      Liquid, in attoliters:
        at the start           8,617,087,260
        evaporated                         0
        dripped                            0
        in the film            8,617,087,260
      """
    expect_show(command, Expected { summary, frames: 1, on_colors: none })
  })
}

test "a film that stays past the scale's right end has no advice on colors" with scenarios {
  with_tool(() => {
    command = "show --detail 0 --size 2 --thickness 3500 --still --time-limit 1s"
    summary = """
      Still whole after 1.00 s (step 50). Raise --time-limit to follow it further.
      Saved 2 frames and chart.svg. The last is frame-0001.svg.
      Liquid, in attoliters:
        at the start       3,351,089,490,000
        evaporated             7,659,633,120
        dripped              172,206,845,330
        in the film        3,171,223,011,550
      """
    expect_show(command, Expected { summary, frames: 2, on_colors: none })
  })
}

test "a film that pops in the scale's middle has no advice on colors" with scenarios {
  with_tool(() => {
    command = "show --detail 4 --still --thickness 800 --breaking 750"
    summary = """
      Popped after 0.60 s (step 30), at the very top.
      Saved 2 frames and chart.svg. The last is frame-0001.svg.
      Liquid, in attoliters:
        at the start      25,102,707,936,000
        evaporated           150,616,247,592
        dripped                            0
        in the film       24,952,091,688,408
      """
    expect_show(command, Expected { summary, frames: 2, on_colors: none })
  })
}

test "puffs at the same moment may add up past the strength of one" with scenarios {
  with_tool(() => {
    command = "show --detail 2" + " --puff 1,0,0,90,10".repeat(3) + " --time-limit 2s"
    summary = """
      Still whole after 2.00 s (step 100). Raise --time-limit to follow it further.
      Saved 3 frames and chart.svg. The last is frame-0002.svg.
      Liquid, in attoliters:
        at the start      21,577,235,043,000
        evaporated           493,193,943,840
        dripped                            0
        in the film       21,084,041,099,160
      """
    expect_show(command, Expected { summary, frames: 3, on_colors: none })
  })
}
