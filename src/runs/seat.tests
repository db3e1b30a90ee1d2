// Runs with --seat, which watch whichever spot looks thinnest from there.
import server/scenarios { read_file, run_command }
import ../drawing { Drawing }
import ../main { saved, with_tool }
import ../samples { can_mislead, go_by_order, start_at_magenta }
import ./expected { Expected, expect_show }

test "a bad seat is refused with both ranges, and nothing is saved" with scenarios {
  with_tool(() => {
    for seat in [
      "91,0", "-90.1,0", "0,361", "0,-360.5", "0", "0,", "0,0,0", "nan,0", "0,inf", "x,y",
    ] {
      ran = run_command("show --detail 0 --seat {seat}")
      expect ran.exit_code == 2 and ran.stdout == "" and ran.stderr.contains("--seat")
      expect ran.stderr.contains("latitude (-90 to 90) and longitude (-360 to 360)")
    }

    expect read_file("show/frame-0000.svg") is none
  })
}

test "a seat changes neither the summary nor the film that's seen from above" with scenarios {
  set_time_limit(120s)
  with_tool(() => {
    command = "show --detail 2 --interval 1h --evaporation 200 --puff 1,70,0,180,6"
    summary = run_command(command).stdout
    from_above = Drawing(saved("frame-0001.svg")).images[1]
    for seat in ["90,360", "-90,-360", "-20,0"] {
      expect run_command("{command} --seat {seat}").stdout.starts_with("{summary}From the seat:\n")
      expect Drawing(saved("frame-0001.svg")).images[1] == from_above
    }
  })
}

// From this seat the top is 70° away, where 560 nm looks like 396.
test "with or without a seat, a film that starts on magenta has the whole advice" with scenarios {
  with_tool(() => {
    for settings in ["--thickness 400", "--thickness 560 --seat 20,0"] {
      expect run_command("show --detail 0 --time-limit 20ms {settings}").exit_code == 0
      expect saved("chart.svg").contains(">at 0.00 s<")
      expect saved("chart.svg").contains(">{start_at_magenta}<")
    }
  })
}

test "at eye level, gold comes late, and the hole opens at the rim" with scenarios {
  with_tool(() => {
    command = "show --detail 4 --interval 10s --seat 0,0"
    summary = """
      Popped after 22.84 s (step 1142), at latitude 82°, longitude 0°.
      Saved 4 frames and chart.svg. The last is frame-0003.svg.
      Liquid, in attoliters:
        at the start      21,964,869,444,000
        evaporated         5,733,458,492,460
        dripped              196,799,949,867
        in the film       16,034,611,001,673
      From the seat:
        Magenta: 20.06 s left, 574 nm
        Yellow: 15.60 s left, 476 nm
        Blue: 12.46 s left, 343 nm
        Gold: 4.78 s left, 232 nm
        Silver: 3.20 s left, 126 nm
        The hole opens at the rim.
      """
    expect_show(command, Expected { summary, frames: 4, on_colors: start_at_magenta })
  })
}

test "a top that's exactly 70° from the seat is in clear sight" with scenarios {
  with_tool(() => {
    command = "show --detail 3 --still --interval 10s --seat 20,0"
    summary = """
      Popped after 21.92 s (step 1096), at the very top.
      Saved 4 frames and chart.svg. The last is frame-0003.svg.
      Liquid, in attoliters:
        at the start      21,886,362,283,800
        evaporated         5,482,846,414,434
        dripped              129,836,289,738
        in the film       16,273,679,579,628
      From the seat:
        Magenta: 20.20 s left, 579 nm
        Yellow: 18.54 s left, 480 nm
        Blue: 15.74 s left, 345 nm
        Gold: 12.60 s left, 232 nm
        Silver: 8.40 s left, 126 nm
        The hole opens in clear sight.
      """
    expect_show(command, Expected { summary, frames: 4, on_colors: start_at_magenta })
  })
}

test "a film that's magenta only face on isn't said to start there from a seat" with scenarios {
  with_tool(() => {
    command = "show --detail 3 --still --thickness 400 --interval 10s --seat 0,-270"
    summary = """
      Popped after 16.96 s (step 848), at the very top.
      Saved 3 frames and chart.svg. The last is frame-0002.svg.
      Liquid, in attoliters:
        at the start      12,506,492,733,600
        evaporated         4,242,202,335,204
        dripped                            0
        in the film        8,264,290,398,396
      From the seat:
        Blue: 15.18 s left, 345 nm
        Gold: 10.98 s left, 232 nm
        Silver: 6.00 s left, 126 nm
        The hole opens at the rim.
      """
    expect_show(command, Expected { summary, frames: 3, on_colors: go_by_order })
  })
}

test "from below, the hole is around the back, and only the small views ring it" with scenarios {
  with_tool(() => {
    command = "show --detail 4 --interval 10s --seat -20,0"
    summary = """
      Popped after 22.84 s (step 1142), at latitude 82°, longitude 0°.
      Saved 4 frames and chart.svg. The last is frame-0003.svg.
      Liquid, in attoliters:
        at the start      21,964,869,444,000
        evaporated         5,733,458,492,460
        dripped              196,799,949,867
        in the film       16,034,611,001,673
      From the seat:
        Magenta: 17.80 s left, 576 nm
        Yellow: 14.60 s left, 476 nm
        Blue: 4.62 s left, 346 nm
        Gold: 1.14 s left, 231 nm
        The hole opens on the far side.
      """
    expect_show(command, Expected { summary, frames: 4, on_colors: start_at_magenta })

    pop = Drawing(saved("frame-0003.svg"))
    expect pop.hole_rings.size == 2 and pop.hole_rings.all(ring => ring.0 > pop.images[1].left)
    expect Drawing(saved("chart.svg")).hole_rings.is_empty()
  })
}

test "a bubble that's still whole gives each color's time from the seat, and no hole"
    with scenarios {
  with_tool(() => {
    command = "show --detail 3 --time-limit 10s --interval 5s --seat 12.5,140"
    summary = """
      Still whole after 10.00 s (step 500). Raise --time-limit to follow it further.
      Saved 3 frames and chart.svg. The last is frame-0002.svg.
      Liquid, in attoliters:
        at the start      21,886,362,283,800
        evaporated         2,501,298,546,720
        dripped                            0
        in the film       19,385,063,737,080
      From the seat:
        Magenta: at 1.90 s, 576 nm
        Yellow: at 3.62 s, 478 nm
        Blue: at 6.50 s, 344 nm
        Gold: at 9.94 s, 232 nm
      """
    expect_show(command, Expected { summary, frames: 3, on_colors: start_at_magenta })
  })
}

test "a seat overhead counts down by the top's own thickness" with scenarios {
  with_tool(() => {
    command = "show --detail 2 --still --interval 10s --seat 90,0"
    summary = """
      Popped after 22.84 s (step 1142), at the very top.
      Saved 4 frames and chart.svg. The last is frame-0003.svg.
      Liquid, in attoliters:
        at the start      21,577,235,043,000
        evaporated         5,632,274,838,594
        dripped              122,207,354,853
        in the film       15,822,752,849,553
      From the seat:
        Magenta: 17.80 s left, 409 nm
        Yellow: 16.16 s left, 339 nm
        Blue: 13.40 s left, 244 nm
        Gold: 10.40 s left, 164 nm
        Silver: 6.54 s left, 89 nm
        The hole opens in clear sight.
      """
    expect_show(command, Expected { summary, frames: 4, on_colors: start_at_magenta })
  })
}

test "a film that pops at once has no warning colors from the seat" with scenarios {
  with_tool(() => {
    command = "show --detail 0 --size 2 --thickness 9 --seat -90,0"
    summary = """
      Popped after 0.00 s (step 0), at the very top.
      Saved 1 frame and chart.svg. The last is frame-0000.svg.
      Liquid, in attoliters:
        at the start           8,617,087,260
        evaporated                         0
        dripped                            0
        in the film            8,617,087,260
      From the seat:
        No warning colors.
        The hole opens on the far side.
      """
    expect_show(command, Expected { summary, frames: 1, on_colors: none })
  })
}

test "the warning needs neither a pop nor a chosen spot" with scenarios {
  with_tool(() => {
    command = "show --detail 3 --still --thickness 530 --evaporation 0 --time-limit 10s"
      + " --interval 5s --seat -90,0"
    summary = """
      Still whole after 10.00 s (step 500). Raise --time-limit to follow it further.
      Saved 3 frames and chart.svg. The last is frame-0002.svg.
      Liquid, in attoliters:
        at the start      16,571,102,872,020
        evaporated                         0
        dripped                            0
        in the film       16,571,102,872,020
      From the seat:
        Magenta: at 3.30 s, 543 nm
      """
    expect_show(command, Expected { summary, frames: 3, on_colors: can_mislead })
  })
}

test "a run of three steps draws each once, and has no color or hole to report" with scenarios {
  with_tool(() => {
    command = "show --detail 1 --interval 5ms --time-limit 50ms --seat 0,0"
    summary = """
      Still whole after 0.06 s (step 3). Raise --time-limit to follow it further.
      Saved 4 frames and chart.svg. The last is frame-0003.svg.
      Liquid, in attoliters:
        at the start      20,415,379,945,800
        evaporated            13,999,117,668
        dripped                            0
        in the film       20,401,380,828,132
      From the seat:
        No warning colors.
      """
    expect_show(command, Expected { summary, frames: 4, on_colors: none })
  })
}

test "a hole that a puff has blown down the front opens in clear sight" with scenarios {
  with_tool(() => {
    command = "show --detail 4 --interval 1h --size 100 --evaporation 200 --breaking 1"
      + " --puff 2,70,0,180,6 --seat 0,0"
    summary = """
      Popped after 3.46 s (step 185), at latitude 20°, longitude 0°.
      Saved 2 frames and chart.svg. The last is frame-0001.svg.
      Liquid, in attoliters:
        at the start   2,196,486,928,965,000
        evaporated     2,171,324,141,204,111
        dripped                            0
        in the film       25,162,787,760,889
      From the seat:
        Magenta: 2.86 s left, 577 nm
        Yellow: 2.36 s left, 476 nm
        Blue: 1.70 s left, 343 nm
        Gold: 1.16 s left, 230 nm
        Silver: 0.62 s left, 122 nm
        The hole opens in clear sight.
      """
    expect_show(command, Expected { summary, frames: 2, on_colors: start_at_magenta })
  })
}
