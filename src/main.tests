// These tests run the real main on a simulated machine.
import server/scenarios { read_file, run_command }

fn with_tool(scene: fn()) {
  scenarios.run(main, autostart: false, files: [("notes.txt", "mine")], scene)
}

fn saved(name: Str) -> Text { read_file("show/{name}") else panic("{name} wasn't saved") }

test "the chart shows the breaking thickness" with scenarios {
  with_tool(() => {
    expect run_command("show --breaking 40").exit_code == 0
    expect saved("chart.svg").contains("breaks below 40 nm")
  })
}

test "a folder that can't be made is reported" with scenarios {
  with_tool(() => {
    ran = run_command("notes.txt")
    expect ran.exit_code == 1 and ran.stdout == ""
    expect ran.stderr.starts_with("bubble: \"notes.txt\": ")
  })
}
