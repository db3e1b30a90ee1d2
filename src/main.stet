import cli
import io
import ./chart
import ./recipe { Nanometers }

// Draws the colors of a draining soap bubble, up to the moment it pops.
data Options {
  folder: cli.File,           // where to save the pictures
  breaking: Nanometers = 15,  // the film fails below this thickness
}

Options is cli.Cli { folder as "FOLDER", breaking as "--breaking NM" }

fn run(options: Options) {
  folder = options.folder.path()
  io.make_folders(folder)
  io.save("{folder}/chart.svg", chart.draw(options.breaking))
}

fn main() -> u8 {
  options = cli.read<Options>("bubble") catch e { return cli.report(e) }
  run(options) catch e { return io.report(1, "bubble: {e}") }
  0
}
