// Runs with a spot that's chosen by --watch.
import server/scenarios { read_file, run_command }
import ../drawing { Drawing }
import ../main { saved, with_tool }
import ../samples { can_mislead, start_at_magenta }
import ./expected { Expected, expect_show }

test "a wrong --watch is refused with the reason, and the folder is left as it was" with scenarios {
  with_tool(() => {
    expect run_command("show --detail 0 --thickness 9").exit_code == 0
    earlier = [saved("frame-0000.svg"), saved("chart.svg")]

    ranges = "latitude (-90 to 90) and longitude (-360 to 360)"
    for (settings, reason) in [
      ("--watch 60,0", "--watch needs --seat"),
      ("--seat 0,0 --watch 30,361", ranges),
      ("--seat 0,0 --watch -90.1,0", ranges),
      ("--seat 0,0 --watch 30", ranges),
      ("--seat 0,0 --watch 30,0,0", ranges),
      ("--seat 0,0 --watch nan,0", ranges),
      ("--seat 0,0 --watch 90,0", "more than 70° from --seat"),
      ("--seat 0,0 --watch 0,180", "more than 70° from --seat"),
    ] {
      ran = run_command("show --detail 0 {settings}")
      expect ran.exit_code == 2 and ran.stdout == ""
      expect ran.stderr.contains("--watch") and ran.stderr.contains(reason)
      expect [saved("frame-0000.svg"), saved("chart.svg")] == earlier
      expect read_file("show/frame-0001.svg") is none
    }
  })
}

test "a chosen spot changes neither the summary, the film nor the rings" with scenarios {
  set_time_limit(120s)
  with_tool(() => {
    command = "show --detail 2 --interval 1h --evaporation 200 --puff 1,70,0,180,6"
    summary = run_command(command).stdout
    expect run_command("{command} --seat 30,0").exit_code == 0
    usual = Drawing(saved("frame-0001.svg"))
    for place in ["90,360", "-20,-360"] {
      ran = run_command("{command} --seat 30,0 --watch {place}")
      expect ran.stdout.starts_with("{summary}From the seat:\n")
      pop = Drawing(saved("frame-0001.svg"))
      expect pop.images[..3] == usual.images[..3] and pop.hole_rings == usual.hole_rings
    }
  })
}

test "a chosen spot stays put while the liquid swirls past" with scenarios {
  with_tool(() => {
    command = "show --detail 4 --interval 10s --seat 0,0 --watch 60,10"
    summary = """
      Popped after 22.84 s (step 1142), at latitude 82°, longitude 0°.
      Saved 4 frames and chart.svg. The last is frame-0003.svg.
      Liquid, in attoliters:
        at the start      21,964,869,444,000
        evaporated         5,733,458,492,460
        dripped              196,799,949,867
        in the film       16,034,611,001,673
      From the seat:
        Magenta: 12.12 s left, 542 nm
        Yellow: 9.56 s left, 449 nm
        Blue: 3.02 s left, 323 nm
        Gold: 1.78 s left, 216 nm
        Silver: 0.76 s left, 117 nm
        The hole opens at the rim.
      """
    expect_show(command, Expected {
      summary,
      frames: 4,
      on_colors: start_at_magenta,
      chosen_spot_nm: 59,
    })
  })
}

test "the very top can be chosen, and is watched as the hole opens in it" with scenarios {
  with_tool(() => {
    command = "show --detail 3 --still --interval 10s --seat 30,0 --watch 90,0"
    summary = """
      Popped after 21.92 s (step 1096), at the very top.
      Saved 4 frames and chart.svg. The last is frame-0003.svg.
      Liquid, in attoliters:
        at the start      21,886,362,283,800
        evaporated         5,482,846,414,434
        dripped              129,836,289,738
        in the film       16,273,679,579,628
      From the seat:
        Magenta: 19.58 s left, 540 nm
        Yellow: 17.92 s left, 447 nm
        Blue: 15.16 s left, 322 nm
        Gold: 12.08 s left, 217 nm
        Silver: 7.98 s left, 118 nm
        The hole opens in clear sight.
      """
    expect_show(command, Expected {
      summary,
      frames: 4,
      on_colors: start_at_magenta,
      chosen_spot_nm: 9,
    })
  })
}

test "a chosen spot isn't measured from the seat, and its longitude wraps around" with scenarios {
  with_tool(() => {
    command = "show --detail 3 --time-limit 10s --interval 5s --seat 12.5,140 --watch 62.5,-215"
    summary = """
      Still whole after 10.00 s (step 500). Raise --time-limit to follow it further.
      Saved 3 frames and chart.svg. The last is frame-0002.svg.
      Liquid, in attoliters:
        at the start      21,886,362,283,800
        evaporated         2,501,298,546,720
        dripped                            0
        in the film       19,385,063,737,080
      From the seat:
        Magenta: at 4.18 s, 514 nm
        Yellow: at 6.10 s, 426 nm
        Blue: at 9.24 s, 307 nm
      """
    expect_show(command, Expected {
      summary,
      frames: 3,
      on_colors: start_at_magenta,
      chosen_spot_nm: 286,
    })
  })
}

test "a chosen spot on the underside gives no warning" with scenarios {
  with_tool(() => {
    command = "show --detail 3 --still --interval 10s --seat -20,0 --watch -45,20"
    summary = """
      Popped after 21.92 s (step 1096), at the very top.
      Saved 4 frames and chart.svg. The last is frame-0003.svg.
      Liquid, in attoliters:
        at the start      21,886,362,283,800
        evaporated         5,482,846,414,434
        dripped              129,836,289,738
        in the film       16,273,679,579,628
      From the seat:
        No warning colors.
        The hole opens on the far side.
      """
    expect_show(command, Expected { summary, frames: 4, on_colors: none, chosen_spot_nm: 771 })
  })
}

test "at the pop, the ring goes to the top, and the arrow stays on the chosen spot" with scenarios {
  with_tool(() => {
    command = "show --detail 2 --still --thickness 400 --interval 10s --seat 40,30 --watch 42,33"
    summary = """
      Popped after 17.60 s (step 880), at the very top.
      Saved 3 frames and chart.svg. The last is frame-0002.svg.
      Liquid, in attoliters:
        at the start      12,329,848,596,000
        evaporated         4,340,106,705,756
        dripped                            0
        in the film        7,989,741,890,244
      From the seat:
        Magenta: 17.60 s left, 400 nm
        Yellow: 14.42 s left, 341 nm
        Blue: 8.98 s left, 246 nm
        Gold: 4.06 s left, 165 nm
        The hole opens in clear sight.
      """
    expect_show(command, Expected {
      summary,
      frames: 3,
      on_colors: start_at_magenta,
      chosen_spot_nm: 105,
    })

    pop = Drawing(saved("frame-0002.svg"))
    (x, y) = pop.images[0].middle()
    expect pop.hole_rings[0] == (x, y - 222)  // The top is 50° up a view whose radius is 290.
    tip = pop.arrows[0].corners[0]
    expect (tip.x - F64(x)).hypot(tip.y - F64(y)) < 50
  })
}

test "a spot that turns magenta twice gets a warning in place of the cue" with scenarios {
  with_tool(() => {
    command = "show --detail 4 --interval 10s --seat 0,0 --watch 65,0"
    summary = """
      Popped after 22.84 s (step 1142), at latitude 82°, longitude 0°.
      Saved 4 frames and chart.svg. The last is frame-0003.svg.
      Liquid, in attoliters:
        at the start      21,964,869,444,000
        evaporated         5,733,458,492,460
        dripped              196,799,949,867
        in the film       16,034,611,001,673
      From the seat:
        Magenta: 19.56 s left, 564 nm
        Yellow: 10.96 s left, 468 nm
        Blue: 5.86 s left, 337 nm
        Gold: 3.30 s left, 226 nm
        Silver: 2.08 s left, 122 nm
        The hole opens at the rim.
      """
    expect_show(command, Expected {
      summary,
      frames: 4,
      on_colors: can_mislead,
      chosen_spot_nm: 19,
    })
  })
}

test "a spot that thickens into magenta gets the warning" with scenarios {
  with_tool(() => {
    command = "show --detail 4 --still --thickness 370 --interval 10s --seat -30,0 --watch -60,0"
    summary = """
      Popped after 16.14 s (step 807), at the very top.
      Saved 3 frames and chart.svg. The last is frame-0002.svg.
      Liquid, in attoliters:
        at the start      11,610,002,420,400
        evaporated         4,051,577,060,586
        dripped                            0
        in the film        7,558,425,359,814
      From the seat:
        Magenta: 7.96 s left, 414 nm
        The hole opens on the far side.
      """
    expect_show(command, Expected {
      summary,
      frames: 3,
      on_colors: can_mislead,
      chosen_spot_nm: 431,
    })
  })
}

test "a chosen spot that passes magenta only once keeps the cue" with scenarios {
  with_tool(() => {
    command = "show --detail 4 --interval 10s --seat 0,0 --watch 55,10"
    summary = """
      Popped after 22.84 s (step 1142), at latitude 82°, longitude 0°.
      Saved 4 frames and chart.svg. The last is frame-0003.svg.
      Liquid, in attoliters:
        at the start      21,964,869,444,000
        evaporated         5,733,458,492,460
        dripped              196,799,949,867
        in the film       16,034,611,001,673
      From the seat:
        Magenta: 11.02 s left, 524 nm
        Yellow: 3.26 s left, 434 nm
        Blue: 1.90 s left, 312 nm
        Gold: 0.98 s left, 210 nm
        The hole opens at the rim.
      """
    expect_show(command, Expected {
      summary,
      frames: 4,
      on_colors: start_at_magenta,
      chosen_spot_nm: 115,
    })
  })
}

test "a chosen spot's colors count even if each lasts only one step" with scenarios {
  with_tool(() => {
    command = "show --detail 1 --thickness 395 --syrupiness 1000 --evaporation 4000"
      + " --seat 90,0 --watch 90,0"
    summary = """
      Popped after 0.10 s (step 5), at the very top.
      Saved 2 frames and chart.svg. The last is frame-0001.svg.
      Liquid, in attoliters:
        at the start      11,520,107,255,130
        evaporated        11,520,107,255,130
        dripped                            0
        in the film                        0
      From the seat:
        Magenta: 0.10 s left, 395 nm
        Blue: 0.06 s left, 234 nm
        Gold: 0.04 s left, 154 nm
        Silver: 0.02 s left, 74 nm
        The hole opens in clear sight.
      """
    expect_show(command, Expected {
      summary,
      frames: 2,
      on_colors: start_at_magenta,
      chosen_spot_nm: 0,
    })
  })
}

// The place is 85° from the seat. Its nearest cell is the very top, which is 70° away.
test "a place out of clear sight can be chosen if its nearest cell is in it" with scenarios {
  with_tool(() => {
    command = "show --detail 0 --still --syrupiness 0.5 --interval 1m --seat 20,0 --watch 75,180"
    summary = """
      Popped after 20.68 s (step 1034), at the very top.
      Saved 2 frames and chart.svg. The last is frame-0001.svg.
      Liquid, in attoliters:
        at the start      16,755,447,424,800
        evaporated         3,960,030,317,088
        dripped                            0
        in the film       12,795,417,107,712
      From the seat:
        Magenta: 19.08 s left, 578 nm
        Yellow: 17.56 s left, 480 nm
        Blue: 14.96 s left, 345 nm
        Gold: 12.04 s left, 232 nm
        Silver: 8.10 s left, 126 nm
        The hole opens in clear sight.
      """
    expect_show(command, Expected {
      summary,
      frames: 2,
      on_colors: start_at_magenta,
      chosen_spot_nm: 9,
    })
  })
}
