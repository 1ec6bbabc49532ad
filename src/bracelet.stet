// A closed rope: the beads that are pictured, and the checklist that strings them.
import ./motif { ColorId }
import ./sequence { Sequence }

pub type Repeats = Size where it >= 1

pub data Bracelet { sequence: Sequence, repeats: Repeats }

// Some beads of one color in a row.
pub data Run { color: ColorId, count: Size }

// The maker strings the runs in order, and does that `repeats` times.
pub data Checklist { runs: List<Run>, repeats: Repeats }

pub fn Bracelet.bead_count(self) -> Size { @sequence.size * @repeats }

// Every bead, in stringing order.
pub fn Bracelet.beads(self) -> List<ColorId> {
  claim result.size == @sequence.size * @repeats
  claim every at, color in result { color == @sequence[at % @sequence.size] }
  claim result == repeated(@sequence, @repeats)

  var beads = List<ColorId>()
  for done in 0..@repeats {
    invariant beads == repeated(@sequence, done) and beads.size == @sequence.size * done

    beads.extend(@sequence)
  }

  beads
}

pub fn Bracelet.checklist(self) -> Checklist {
  claim strung(result.runs) == @sequence and result.repeats == @repeats

  var runs = List<Run>()
  for at, color in @sequence {
    invariant strung(runs) == @sequence[..at]

    if edit runs.last() is some(run) and run.color == color {
      run.count += 1
    } else {
      runs.push(Run { color, count: 1 })
    }
  }

  Checklist { runs, repeats: @repeats }
}

// How many beads of this color the whole bracelet takes.
pub fn Checklist.total(self, color: ColorId) -> Int {
  claim result == repeated(strung(@runs), @repeats).count(bead => bead == color)

  proof count_in_runs(@runs, color)
  proof count_in_repeats(strung(@runs), @repeats, color)
  @repeats * @runs.filter(run => run.color == color).sum(run => run.count)
}

// What's on the thread after the maker has ticked off these runs.
pub spec fn strung(runs: [Run]) -> [ColorId] {
  last = runs.last() else return []
  strung(runs[..runs.size - 1]) + repeated([last.color], last.count)
}

pub spec fn repeated(beads: [ColorId], times: Int) -> [ColorId] {
  if times <= 0 { [] } else { repeated(beads, times - 1) + beads }
}

pub proof fn checklist_expands_to_the_beads(bracelet: Bracelet) {
  claim repeated(strung(bracelet.checklist().runs), bracelet.checklist().repeats)
    == bracelet.beads()
}

// However far the string is followed around the closed ring, each bead is the one that an endless
// rope would have there. So the beads that touch across the join are the pattern's own neighbors.
pub proof fn join_is_invisible(bracelet: Bracelet, at: Size) {
  claim bracelet.beads()[at % bracelet.beads().size]
    == bracelet.sequence[at % bracelet.sequence.size]
}

proof fn count_in_repeats(beads: [ColorId], times: Int, color: ColorId) {
  require times >= 0
  claim repeated(beads, times).count(bead => bead == color)
    == times * beads.count(bead => bead == color)
}

proof fn count_in_runs(runs: [Run], color: ColorId) {
  claim strung(runs).count(bead => bead == color)
    == runs.filter(run => run.color == color).sum(run => run.count)

  if runs.last() is some(last) {
    count_in_runs(runs[..runs.size - 1], color)
    count_in_repeats([last.color], last.count, color)
  }
}
