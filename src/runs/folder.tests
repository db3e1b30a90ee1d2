// What a run does to its folder, and how it shares that with other runs.
import crc
import io
import sim
import server/scenarios {
  CommandResult, check_concurrent, main_host, read_file, run_command, write_file,
}
import ../main { drying, saved, with_tool }

const thin_film = "--detail 2 --thickness 20"

const thin_films_summary = """
  Popped after 1.08 s (step 54), at the very top.
  Saved 3 frames and chart.svg. The last is frame-0002.svg.
  Liquid, in attoliters:
    at the start         616,492,429,800
    evaporated           266,324,729,652
    dripped                            0
    in the film          350,167,700,148

  """

fn files_in(folder: Path) -> List<(Text, u32)> {
  main_host().run_function(() => {
    io.list_names(folder).map(name => (name, crc.crc32(0, io.read("{folder}/{name}"))))
  })
}

test "an earlier run's frames don't follow the pop, and other files are kept" with scenarios {
  with_tool(() => {
    expect run_command("{drying} --interval 500ms").stdout.contains("Saved 3 frames")
    others = ["poster.svg", "frame-1.svg", "frame-best.svg", "frame-0002.png", "frame--001.svg"]
    for name in others { write_file("show/{name}", "mine") }

    expect run_command(drying).stdout.contains("Saved 2 frames")
    expect read_file("show/frame-0002.svg") is none
    for name in others { expect saved(name) == "mine" }
  })
}

test "the performer's own file is kept, even if it's named like a frame" with scenarios {
  with_tool(() => {
    expect run_command(drying).exit_code == 0
    earlier_pop = saved("frame-0001.svg")
    title_card = "<svg xmlns='http://www.w3.org/2000/svg'><text y='20'>The End</text></svg>"
    write_file("show/frame-0100.svg", title_card)

    ran = run_command("show --detail 1 --thickness 9")
    expect read_file("show/frame-0100.svg") == title_card
    expect ran.exit_code == 1 and ran.stderr.contains(`"frame-0100.svg" is in the way`)
    expect read_file("show/frame-0001.svg") == earlier_pop
  })
}

test "a first run that finds a file in the way saves nothing" with scenarios {
  with_tool(() => {
    write_file("show/frame-0100.svg", "my own title card\n")
    ran = run_command("show --detail 0 --thickness 9")
    expect ran.exit_code == 1 and ran.stdout == "" and ran.stderr.contains("frame-0100.svg")
    expect files_in("show").size == 1 and saved("frame-0100.svg") == "my own title card\n"
  })
}

test "a picture that was renamed with a date is kept, and doesn't stop the run" with scenarios {
  with_tool(() => {
    retouched = """
      <svg xmlns='http://www.w3.org/2000/svg' viewBox='0 0 1200 878' font-family='sans-serif'>
      <rect width='1200' height='878' fill='#131926'/>
      <text x='100' y='58' font-size='32' fill='#ff5d52' text-anchor='start'>Bang! At 1.08 s the film fails at the very top</text>
      </svg>

      """
    write_file("show/frame-20270108.svg", retouched)
    expect run_command("show {thin_film}") == CommandResult { stdout: thin_films_summary }
    expect read_file("show/frame-20270108.svg") == retouched

    write_file("show/frame-10000.svg", "my own notes\n")
    expect run_command("show {thin_film}") == CommandResult { stdout: thin_films_summary }

    ran = run_command("show/frame-20270108.svg {thin_film}")
    expect ran.exit_code == 1 and ran.stdout == "" and ran.stderr.contains("frame-20270108.svg")
    expect saved("frame-20270108.svg") == retouched and saved("frame-10000.svg") == "my own notes\n"
  })
}

test "a folder's path may end in a dot, whether it's new, empty or full" with scenarios {
  with_tool(() => {
    expect run_command("plain {thin_film}").exit_code == 0
    main_host().run_function(() => io.make_folders("empty"))
    write_file(
      "full/frame-0007.svg",
      read_file("plain/frame-0002.svg") else panic("it wasn't saved"),
    )

    for name in ["new", "empty", "full"] {
      expect run_command("{name}/. {thin_film}") == CommandResult { stdout: thin_films_summary }
      expect files_in("./{name}") == files_in("plain")
    }
  })
}

test "a folder that can't be made is reported" with scenarios {
  with_tool(() => {
    ran = run_command("notes.txt --detail 1")
    expect ran.exit_code == 1 and ran.stdout == ""
    expect ran.stderr.starts_with("bubble: \"notes.txt\": ")
  })
}

test "two runs at once leave the folder as one of them would alone" with scenarios {
  set_time_limit(120s)
  with_tool(() => {
    check_concurrent("show --detail 0 --thickness 8", "show --detail 0 --thickness 9", busy: [
      "another run",
    ])
  })
}

// What came of a run whose folder was taken away, while a second run used the same path.
data Upset {
  ran: CommandResult,
  was_all_saved: Bool,  // Its pictures were all there when the folder was taken away.
}

// Tries that before each file operation of a rerun in "show", whose pictures are also in "alone".
fn upset_at_each_operation(take_away: concurrent fn(), check: fn(Upset)) {
  expect run_command("alone --detail 0 --thickness 8").exit_code == 0
  opening = read_file("alone/chart.svg") else panic("it wasn't saved")
  var operation = 0
  loop {
    operation += 1
    main_host().run_function(() => io.remove_tree("show"))
    write_file("show/chart.svg", opening.first_bytes(500))

    (ran, meanwhile) = sim.pause_at_file_operation(
      operation,
      1m,
      () => run_command("show --detail 0 --thickness 8"),
      _ => {
        (was_locked, taken) = (is_locked("show/"), files_in("show"))
        main_host().run_function(take_away)
        expect run_command("show --detail 0 --thickness 9").exit_code == 0
        (was_locked, taken, files_in("show"))
      },
    )

    (was_locked, taken, second_runs_files) = meanwhile else break

    // A run that had yet to begin just comes after the second.
    if not was_locked and ran.exit_code == 0 and files_in("show") == files_in("alone") { continue }
    expect files_in("show") == second_runs_files
    check(Upset { ran, was_all_saved: taken == files_in("alone") })
  }
}

fn is_locked(folder: Path) -> Bool {
  main_host().run_function(() => {
    _ = io.lock(folder, 0s) catch io.Error { reason: :busy, .. } { return true }
    false
  })
}

test "whenever its folder is renamed, a run finishes there, and leaves a second run alone"
    with scenarios {
  set_time_limit(240s)
  with_tool(() => {
    upset_at_each_operation(
      () => {
        io.remove_tree("old")
        io.rename("show", "old")
      },
      upset => {
        expect upset.ran.exit_code == 0 and files_in("old") == files_in("alone")
      },
    )
  })
}

test "whenever its folder is removed, a run says so, and leaves a second run alone" with scenarios {
  set_time_limit(240s)
  with_tool(() => {
    upset_at_each_operation(
      () => io.remove_tree("show"),
      upset => {
        if upset.was_all_saved {
          expect upset.ran.exit_code == 0
        } else {
          stderr = "bubble: the folder show was removed during the run\n"
          expect upset.ran == CommandResult { exit_code: 1, stderr }
        }
      },
    )
  })
}
