// Looks after a run's folder: locks it, clears an earlier run's pictures, and names and saves the
// new ones.
import io
import ./svg

pub const chart_name = "chart.svg"

pub type Refusal = folder_in_use | folder_removed(name: Text) | file_in_the_way(name: Text)

pub Refusal is Shown {
  fn text(self) -> LogLine {
    match self {
      :folder_in_use =>
        "another run is saving its pictures in that folder. Wait for it, or choose another"
      :folder_removed(name) => "the folder {name} was removed during the run"
      :file_in_the_way(name) =>
        "{name} is in the way, and isn't from an earlier run. Move it, or choose another folder"
    }
  }
}

// Keeps other runs out until the lock is dropped. It's none on a disk that has no locks.
pub fn lock_folder(folder: io.Folder) -> io.Lock? {
  claim if succeeds {
    io.Folder.lock returned _ or io.Folder.lock failed io.Error { reason: :unsupported, .. }
  }

  claim never uses files except [io.Folder.lock]

  folder.lock(0s) catch e {
    match e.reason {
      :unsupported => return none
      :busy => fail Refusal.folder_in_use
      else => fail e
    }
  }
}

// Frames left by a longer-lived bubble would seem to follow this one's pop.
pub fn remove_earlier_pictures(folder: io.Folder) {
  // It removes nothing but the chart and the frames in this folder.
  claim before io.Folder.remove(from, name, _) {
    identical(from, folder) and (name == chart_name or is_frame_name(name))
  }

  // A name isn't enough, since the performer or another program may have used it too.
  claim before io.Folder.remove(_, name, _) { is_our_picture(folder, name) returned true }

  claim never uses files except [files.read, io.Folder.remove, io.Folder.sync]

  names = folder.list_names().filter(name => name == chart_name or is_frame_name(name))
  for name in names {
    if not is_our_picture(folder, name) { fail Refusal.file_in_the_way(name) }
  }

  for name in names { folder.remove(name, durable: false) }
  folder.sync()  // Otherwise a power cut could undo the removals, and yet keep the new frames.
}

fn is_our_picture(folder: io.Folder, name: Str) -> Bool {
  found = folder.stat(name) else fail folder.error(name, :missing)
  if found.kind != :file { return false }
  folder.open(name).read_exact(0, svg.opening_size) is some(opening) and svg.is_our_opening(opening)
}

fn is_frame_name(name: Str) -> Bool {
  // Only a name that a run could give is a frame's.
  claim if result {
    any given: Int { given >= 0 and name == frame_name(given) }
  }

  digits = name.trim_prefix("frame-").trim_suffix(".svg").trim_chars("x")
  number = digits.to_int() else return false
  number >= 0 and name == frame_name(number)
}

// There's an x for each digit past the fourth, or frame 10000 would be listed before frame 9999.
pub fn frame_name(number: Int) -> Text {
  digits = number.zero_pad(4)
  marks = "x".repeat(digits.size - 4)
  "frame-{marks}{digits}.svg"
}

pub fn save_frame(folder: io.Folder, number: Int, source: Str) {
  // It saves just this picture, under this number's name.
  claim before io.Folder.save_new(into, name, contents, _, _) {
    identical(into, folder) and name == frame_name(number) and contents == source.bytes
  }

  claim if succeeds { io.Folder.save_new returned _ }
  claim never uses files except [io.Folder.save_new]

  folder.save_new(frame_name(number), source)
}

pub fn save_chart(folder: io.Folder, source: Str) {
  // It saves just the chart, so it can't add a frame after the pop or remove anything.
  claim before io.Folder.save_new(into, name, contents, _, _) {
    identical(into, folder) and name == chart_name and contents == source.bytes
  }

  claim if succeeds { io.Folder.save_new returned _ }
  claim never uses files except [io.Folder.save_new]

  folder.save_new(chart_name, source)
}

// A failure's own reason can't tell, since a save that loses its folder may say that it's busy.
pub fn was_removed(folder: io.Folder) -> Bool {
  _ = folder.list_names() catch e { return e.reason == :missing }
  false
}
