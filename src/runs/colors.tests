// The countdown on the chart, and its line about repeating colors, in runs with no seat.
import server/scenarios { run_command }
import ../drawing { Drawing }
import ../main { drying, saved, with_tool }
import ../samples { go_by_order, start_at_magenta }
import ./expected { Expected, expect_show }

test "the chart counts down from each color to the pop" with scenarios {
  with_tool(() => {
    expect run_command(drying).exit_code == 0
    expect saved("chart.svg").count(" s left<") == 1

    // Silver comes at step 5, when 10 nm have dried and a trace has drained.
    for caption in [">88 nm<", ">0.80 s left<", ">Pop!<", ">at 0.90 s<"] {
      expect saved("chart.svg").contains(caption)
    }
  })
}

// The film loses 80 nm in each step: 395, 315, 235, 155, 75 and then nothing.
test "a color that lasts for only one step is in the countdown" with scenarios {
  with_tool(() => {
    ran = run_command("show --detail 1 --thickness 395 --syrupiness 1000 --evaporation 4000")
    expect ran.exit_code == 0
    labels = Drawing(saved("chart.svg")).labels.map(label => label.words)
    expect labels.filter(label => label.ends_with(" s left"))
      == ["0.10 s left", "0.06 s left", "0.04 s left", "0.02 s left"]
  })
}

test "a bubble that pops after magenta has the whole advice on colors" with scenarios {
  with_tool(() => {
    command = "show --detail 2 --interval 9s"
    summary = """
      Popped after 25.10 s (step 1255), at the very top.
      Saved 4 frames and chart.svg. The last is frame-0003.svg.
      Liquid, in attoliters:
        at the start      21,577,235,043,000
        evaporated         6,189,583,995,156
        dripped              164,193,243,737
        in the film       15,223,457,804,107
      """
    expect_show(command, Expected { summary, frames: 4, on_colors: start_at_magenta })
  })
}

test "a bubble that's still whole after magenta has the whole advice too" with scenarios {
  with_tool(() => {
    command = "show --detail 2 --still --time-limit 6s --interval 3s"
    summary = """
      Still whole after 6.00 s (step 300). Raise --time-limit to follow it further.
      Saved 3 frames and chart.svg. The last is frame-0002.svg.
      Liquid, in attoliters:
        at the start      21,577,235,043,000
        evaporated         1,479,581,831,520
        dripped                            0
        in the film       20,097,653,211,480
      """
    expect_show(command, Expected { summary, frames: 3, on_colors: start_at_magenta })
  })
}

test "a film that starts thinner than magenta isn't said to start there" with scenarios {
  with_tool(() => {
    command = "show --detail 4 --still --thickness 300 --interval 10s"
    summary = """
      Popped after 14.44 s (step 722), at the very top.
      Saved 3 frames and chart.svg. The last is frame-0002.svg.
      Liquid, in attoliters:
        at the start       9,413,515,476,000
        evaporated         3,624,831,025,902
        dripped                            0
        in the film        5,788,684,450,098
      """
    expect_show(command, Expected { summary, frames: 3, on_colors: go_by_order })
  })
}

test "a film that pops at once, at the scale's left end, has no advice on colors" with scenarios {
  with_tool(() => {
    command = "show --detail 0 --size 2 --thickness 9"
    summary = """
      Popped after 0.00 s (step 0), at the very top.
      Saved 1 frame and chart.svg. The last is frame-0000.svg.
      Liquid, in attoliters:
        at the start           8,617,087,260
        evaporated                         0
        dripped                            0
        in the film            8,617,087,260
      """
    expect_show(command, Expected { summary, frames: 1, on_colors: none })
  })
}

test "a film that stays past the scale's right end has no advice on colors" with scenarios {
  with_tool(() => {
    command = "show --detail 0 --size 2 --thickness 3500 --still --time-limit 1s"
    summary = """
      Still whole after 1.00 s (step 50). Raise --time-limit to follow it further.
      Saved 2 frames and chart.svg. The last is frame-0001.svg.
      Liquid, in attoliters:
        at the start       3,351,089,490,000
        evaporated             7,659,633,120
        dripped              172,206,845,330
        in the film        3,171,223,011,550
      """
    expect_show(command, Expected { summary, frames: 2, on_colors: none })
  })
}

test "a film that pops in the scale's middle has no advice on colors" with scenarios {
  with_tool(() => {
    command = "show --detail 4 --still --thickness 800 --breaking 750"
    summary = """
      Popped after 0.60 s (step 30), at the very top.
      Saved 2 frames and chart.svg. The last is frame-0001.svg.
      Liquid, in attoliters:
        at the start      25,102,707,936,000
        evaporated           150,616,247,592
        dripped                            0
        in the film       24,952,091,688,408
      """
    expect_show(command, Expected { summary, frames: 2, on_colors: none })
  })
}
