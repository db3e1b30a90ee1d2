import crc
import file_details
import system { FakeDisk }
import ./grid { Grid }
import ./recipe { Recipe }
import ./samples { ordinary }
import ./show { Schedule, perform }

const every_step = Schedule { between_frames: 1us, time_limit: 1m }
const earlier_names: List<Text> = ["chart.svg", "frame-0001.svg", "frame-x10000.svg"]

// It's written out, so that a change of style can't disown the pictures that people already have.
const earlier_picture = """
  <svg xmlns='http://www.w3.org/2000/svg' viewBox='0 0 1200 850' font-family='sans-serif'>
  <rect width='1200' height='850' fill='#131926'/>
  <text x='100' y='58' font-size='32' fill='#f2f4f8' text-anchor='start'>1.00 s</text>
  </svg>
  """

with Fs, Disk, FileInfo, FileControl = FakeDisk.new()

fn leave_earlier_run() {
  io.make_folders("show")
  for name in earlier_names { io.save("show/{name}", earlier_picture) }
}

fn pop_at_once() {
  _ = perform("show", Grid(0), Recipe { ..ordinary, thickness: 1 }, every_step, none)
}

fn are_runs_mixed() -> Bool {
  io.exists("show/frame-0000.svg")
    and earlier_names.any(
      name => io.exists("show/{name}") and io.read_text("show/{name}") == earlier_picture
    )
}

test "a power cut brings back no earlier frame to follow the pop" {
  leave_earlier_run()
  pop_at_once()
  Disk.restart(each(0..12))
  expect not are_runs_mixed()
}

fn saved_files() -> List<(Text, u32)> {
  io.list_names("show").map(name => (name, crc.crc32(0, io.read("show/{name}"))))
}

test "a finished run's pictures are all there, and whole, after a power cut" {
  pop_at_once()
  reported = saved_files()
  Disk.restart(each(0..12))
  expect saved_files() == reported
}

test "no run removes or changes a file that it didn't draw" (number: u16, words: Text) {
  name: Text = each("chart.svg", "frame-0000.svg", frame_name(number))
  mine: Text = each(words, "<svg xmlns='http://www.w3.org/2000/svg'>{words.repeat(50)}</svg>")
  io.make_folders("show")
  io.save("show/{name}", mine)
  pop_at_once() catch _ {}
  expect io.exists("show/{name}") and io.read_text("show/{name}") == mine
}

test "a picture is removed just when a run could have given its name" (number: u32) {
  io.make_folders("show")
  var kept: List<Text> = ["chart.svg", "frame-0000.svg"]
  for marks in 0..=7 {
    for digits in ["{number}", "0{number}", "00{number}", "+{number}", "2027{number}"] {
      name = "frame-{"x".repeat(marks)}{digits}.svg"
      io.save("show/{name}", earlier_picture)
      is_number = digits[0] != '+' and (digits.size == 4 or digits[0] != '0')
      if not (is_number and digits.size == 4 + marks) { kept.push(name) }
    }
  }

  pop_at_once()
  expect io.list_names("show") == kept.sorted()
}

test "on a disk that ignores case, as a Mac's does, chart.svg doesn't replace Chart.svg" {
  Fs.ignores_case = true
  io.make_folders("show")
  io.save("show/Chart.svg", "mine")
  expect pop_at_once() fails io.Error { reason: :exists, .. }
  expect io.read_text("show/Chart.svg") == "mine"
}

test "a folder or a link with a picture's name is kept" {
  leave_earlier_run()
  if each(true, false) {
    io.make_folders("show/frame-0002.svg")
  } else {
    file_details.make_symlink("frame-0001.svg", "show/frame-0002.svg")
  }

  expect pop_at_once() fails Refusal.file_in_the_way("frame-0002.svg")
  expect io.list_names("show").size == earlier_names.size + 1
}

test "a disk that has no locks, links or careful renames can still be used" {
  Fs.has_flock = false
  Fs.supports_links = false
  Fs.supports_new_renames = false
  pop_at_once()
  expect io.list_names("show") == ["chart.svg", "frame-0000.svg"]
}

test "a run fails if it can't remove an earlier picture, and saves no frame beside it" {
  leave_earlier_run()
  if each(true, false) {
    Fs.denied = ["show/{each(earlier_names)}"]
  } else {
    FileControl.remove_in.answer_next(:failed(:denied))  // It can be read, but not removed.
  }

  expect pop_at_once() fails io.Error { reason: :denied, .. }
  expect not io.exists("show/frame-0000.svg")
}

test "a run fails if the disk has no room for the pop, or for the chart" {
  Fs.free_bytes = each(1_000_000, 3_000_000)
  expect pop_at_once() fails io.Error { reason: :full, .. }
}

test "a folder lists the frames in order, even where their numbers gain a digit" {
  first_longer = 10.pow(each(1..=18))
  expect frame_name(first_longer - 1) < frame_name(first_longer)
}

test "any two frames are listed in the order of their numbers" (first: Size, second: Size) {
  expect (frame_name(first) < frame_name(second)) == (first < second)
}

test "any frame is known by its name" (number: Size) { expect is_frame_name(frame_name(number)) }

test is_frame_name {
  "frame-9999.svg"    => true
  "frame-x10000.svg"  => true
  "frame-10000.svg"   => false
  "frame-x0001.svg"   => false
  "frame-xx10000.svg" => false
  "frame-0001x.svg"   => false
  "frame-00001.svg"   => false
  "0001.svg"          => false
}
