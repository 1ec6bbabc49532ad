// The command line, the files and the exit codes. No other module uses a port.
import cli
import io
import system
import ./motif
import ./rope { Around, Direction, Rope }

// Wraps a painted motif around a crocheted bead rope, and plans a bracelet that closes seamlessly.
data Options {
  motif: cli.File,                           // the painted motif
  around: Around,                            // beads in each round
  direction: Direction = :counterclockwise,  // the way that you work around the tube
}

Options is cli.Cli {
  motif as "MOTIF", around as "-a --around BEADS", direction as "--direction"
}

fn run(options: Options) {
  painting = motif.parse(io.read_text(options.motif.path()))
  demands = Rope { around: options.around, direction: options.direction }.wrap(painting)
  for demand in demands {
    Console.print("{demand.bead.address()} is bead {demand.at + 1}")
  }
}

fn report_error(exit_code: u8, message: Str) -> u8 {
  io.report(exit_code, "beadrope: {system.unquoted_line(message)}")
}

fn main() -> u8 {
  options = cli.read<Options>("beadrope") catch e { return cli.report(e) }
  run(options) catch failure {
    return match failure {
      io.Error(e) => report_error(2, "{e}")
      motif.MotifError(e) => report_error(2, "{options.motif.text()}: {e.message()}")
    }
  }

  0
}
