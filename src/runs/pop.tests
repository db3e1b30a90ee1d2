// How a run ends, and which steps get a frame.
import server/scenarios { read_file, run_command }
import ../drawing { Drawing }
import ../main { drying, saved, with_tool }
import ./expected { Expected, expect_show }

test "the pop is the last frame, even between two intervals" with scenarios {
  with_tool(() => {
    ran = run_command("{drying} --interval 500ms")
    expect ran.exit_code == 0
    expect ran.stdout.starts_with("Popped after 0.90 s (step 45), at the very top.\nSaved 3 frames")
    expect saved("frame-0000.svg").contains("thinnest spot: 99 nm")
    expect saved("frame-0001.svg").contains(">0.50 s<")
    expect saved("frame-0001.svg").count("<circle") == 3
    expect saved("frame-0002.svg").contains("Pop! At 0.90 s the film fails at the very top")
    expect saved("frame-0002.svg").contains("<circle cx='975' cy='240' r='13'")
    expect read_file("show/frame-0003.svg") is none
  })
}

test "each frame falls on the first step at or after its time" with scenarios {
  with_tool(() => {
    for (interval, times) in [
      ("30ms", "0.00 s, 0.04 s, 0.06 s, 0.10 s, 0.12 s"),
      ("5ms", "0.00 s, 0.02 s, 0.04 s, 0.06 s, 0.08 s, 0.10 s, 0.12 s"),
    ] {
      expect run_command("{drying} --interval {interval} --time-limit 110ms").exit_code == 0
      frames = List.filled_by(10, n => read_file("show/frame-000{n}.svg")).filter_map(file => file)
      expect frames.map(frame => Drawing(frame).labels[0].words).join(", ") == times
    }
  })
}

test "a pop that falls on an interval and on the time limit is drawn once" with scenarios {
  with_tool(() => {
    ran = run_command("{drying} --interval 900ms --time-limit 900ms")
    expect ran.stdout.starts_with("Popped") and ran.stdout.contains("Saved 2 frames")
  })
}

// A puff has blown the thin cap down the front, and the last step dries up the top as well.
test "a film that dries right through fails where it was thinnest" with scenarios {
  with_tool(() => {
    blown = "show --detail 4 --interval 1h --size 100 --evaporation 200 --puff 2,70,0,180,6"
    place = "at latitude 20°, longitude 0°."
    a_step_before = run_command("{blown} --breaking 5").stdout.lines()[0]
    expect a_step_before == "Popped after 3.44 s (step 184), {place}"
    dried_through = run_command("{blown} --breaking 1").stdout.lines()[0]
    expect dried_through == "Popped after 3.46 s (step 185), {place}"
  })
}

test "a film that starts too thin has only one frame" with scenarios {
  with_tool(() => {
    ran = run_command("show --detail 1 --thickness 9")
    expect ran.stdout.starts_with("Popped after 0.00 s (step 0)")
    expect ran.stdout.contains("Saved 1 frame ")
  })
}

test "a bubble that outlasts the time limit isn't said to pop" with scenarios {
  with_tool(() => {
    ran = run_command("{drying} --time-limit 880ms")
    expect ran.exit_code == 0 and ran.stdout.starts_with("Still whole after 0.88 s (step 44).")
    expect not saved("frame-0001.svg").contains("Pop!")
    expect not saved("chart.svg").contains("Pop!") and not saved("chart.svg").contains(" s left")
  })
}

test "a film that starts exactly at the breaking thickness holds until step 1" with scenarios {
  with_tool(() => {
    command = "show --detail 1 --thickness 15 --breaking 15"
    summary = """
      Popped after 0.02 s (step 1), at the very top.
      Saved 2 frames and chart.svg. The last is frame-0001.svg.
      Liquid, in attoliters:
        at the start         437,472,427,410
        evaporated             4,666,372,560
        dripped                            0
        in the film          432,806,054,850
      """
    expect_show(command, Expected { summary, frames: 2, on_colors: none })
  })
}
