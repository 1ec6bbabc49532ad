// The command line, the files and the exit codes. No other module uses a port.
import cli
import io
import system
import ./design { Wishes }
import ./distance { Distance, Distances, millimeter }
import ./fit { Fit, Twist }
import ./motif
import ./repaint { Pairs }
import ./report
import ./rope { Around, Direction, Rope }
import ./sheet

// More than the largest bracelet that the other options allow.
type Count = Int where 1 <= it <= 1_000_000

type Wrists = Distances
  where it.list.all(wrist => wrist.microns > 0), "can't be 0",
    it.list.size <= 8, "takes at most eight lengths"

type BeadWidth = Distance where millimeter <= it.microns <= 50 * millimeter, "must be 1mm to 50mm"

// Wraps a painted motif around a crocheted bead rope, and plans a bracelet that closes seamlessly.
data Options {
  motif: cli.File,  // the painted motif
  around: Around,  // beads in each round
  wrist: Wrists,  // around your wrist, such as 16cm or 6.5in, or up to eight for a set: 15cm,18cm
  out: cli.File?,  // where to save the pattern sheet, as SVG
  ease: Distance = Distance { microns: 20_000 },  // extra room, to roll the bracelet on
  tolerance: Distance = Distance { microns: 4000 },  // how far from wrist plus ease will do
  twist: Twist = 90,  // the most that you'll twist the rope for its ends to meet
  bead: BeadWidth = Distance { microns: 2100 },  // a bead's width: 11/0 is about 2.1mm, 8/0 3mm
  round_height: Distance?,  // a tenth of ten rounds of your own work, if you've measured it
  direction: Direction = :counterclockwise,  // the way that you work around the tube
  repaint: Pairs?,  // take one color's unpinned beads as painted in another: g=n, or g=n,b=y
  changes: Size?,  // the most painted beads that may change
  sequence: Count?,  // use a sequence of exactly this many beads
  repeats: Count?,  // use exactly this many repeats
}
  where round_height is not some(height) or bead.microns / 2 <= height.microns <= 2 * bead.microns,
    "--round-height must be from half to twice the width of a bead",
    repeats is none or wrist.list.size == 1, "--repeats can't be used with more than one wrist"

Options is cli.Cli {
  motif as "MOTIF",
  around as "-a --around BEADS",
  wrist as "-w --wrist LENGTH",
  out as "-o --out FILE",
  ease as "--ease LENGTH",
  tolerance as "--tolerance LENGTH",
  twist as "--twist DEGREES",
  bead as "--bead LENGTH",
  round_height as "--round-height LENGTH",
  direction as "--direction",
  repaint as "--repaint PAIRS",
  sequence as "--sequence BEADS"
}

fn Options.fit(self, wrist: Distance) -> Fit {
  Fit {
    rope: Rope { around: @around, direction: @direction },
    bead_width: @bead.microns,
    round_height: @round_height?.microns else fit.usual_round_height(@bead.microns),
    wrist: wrist.microns,
    ease: @ease.microns,
    tolerance: @tolerance.microns,
    max_twist: @twist,
  }
}

type WouldReplaceMotif {}

// The sheet is saved in `run` or not at all, so the claims there cover every write.
claim never uses files except [files.read, run]

fn run(options: Options) {
  // The plan is made for the maker's own measurements and wishes.
  claim before design.plan(painting, sizes, wishes) {
    last motif.parse returned parsed
      and (options.repaint is not none or parsed == painting)
      and last repaint.apply(parsed, options.repaint?.list else []) returned repainted
      and repainted.motif == painting
      and sizes.size == options.wrist.list.size
      and wishes.max_changes == options.changes
      and wishes.length == options.sequence
      and wishes.repeats == options.repeats
      and every at, size in sizes {
        size.rope.around == options.around
          and size.rope.direction == options.direction
          and size.wrist == options.wrist.list[at].microns
          and size.ease == options.ease.microns
          and size.tolerance == options.tolerance.microns
          and size.max_twist == options.twist
          and size.bead_width == options.bead.microns
          and (options.round_height is not some(height) or size.round_height == height.microns)
          and (options.round_height is not none
            or (1000 * size.round_height - 866 * size.bead_width).abs() < 1000)
      }
  }

  // One plan is both printed and saved. A refusal saves nothing, and the motif is never replaced.
  claim design.plan.calls.size <= 1 and repaint.apply.calls.size <= 1
  claim if succeeds {
    any design.plan returned plan {
      any repaint.apply returned repainted {
        io.printed() == "{report.text(plan, repainted.repaints)}\n".bytes
      }
    }
  }

  claim before io.save(path, contents, _) {
    last design.plan returned plan
      and last repaint.apply returned repainted
      and contents == sheet.svg(plan, repainted.repaints).bytes
      and last io.is_same_file(path, options.motif.path()) returned false
  }

  // A run that ends well has saved the sheet that was asked for.
  claim if succeeds and options.out is some(out) { io.save(out.path(), _, _) returned _ }

  claim never uses files except [files.read, io.save]

  original = motif.parse(io.read_text(options.motif.path()))
  repainted = repaint.apply(original, options.repaint?.list else [])
  wishes = Wishes {
    max_changes: options.changes,
    length: options.sequence,
    repeats: options.repeats,
  }

  sizes = options.wrist.list.map(wrist => options.fit(wrist))
  plan = design.plan(repainted.motif, sizes, wishes)
  if options.out is some(out) {
    if io.is_same_file(out.path(), options.motif.path()) { fail WouldReplaceMotif {} }
    io.save(out.path(), sheet.svg(plan, repainted.repaints))
  }

  Console.print(report.text(plan, repainted.repaints))
}

fn report_error(exit_code: u8, message: Str) -> u8 {
  io.report(exit_code, "beadrope: {system.unquoted_line(message)}")
}

fn main() -> u8 {
  options = cli.read<Options>("beadrope", reject_repeats: true) catch e { return cli.report(e) }
  run(options) catch failure {
    return match failure {
      design.Refusal(refusal) => report_error(1, refusal.message())
      motif.MotifError(e) => report_error(2, "{options.motif.text()}: {e.message()}")
      repaint.BadPair(e) => report_error(2, e.message())
      WouldReplaceMotif(_) => report_error(2, "--out would replace the motif")
      io.Error(e) => report_error(2, "{e}")
    }
  }

  0
}
