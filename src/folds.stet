// Remembers what each length of sequence does to the motif. That's the slow part of a search, and
// it's the same for every wrist, tolerance and twist.
import ./rope { Demand }
import ./sequence { Length, Sequence }

pub data Outcome { changes: Int, loses_color: Bool }

pub type Folds {
  pub readonly demands: List<Demand>,
  groups: List<List<Demand>>,
  known: Map<Length, Outcome?>,
}
  claim sequence.is_by_color(@groups, @demands)
  claim every length, outcome in @known { is_true_of(outcome, @demands, length) }

// Whether this is the outcome of the best sequence of this length, or none if none keeps the pins.
pub spec fn is_true_of(outcome: Outcome?, demands: [Demand], length: Length) -> Bool {
  known = outcome else return every colors: Sequence {
    colors.size != length or not sequence.keeps_pins(demands, colors)
  }

  known.loses_color == sequence.loses_color(demands, length)
    and (known.changes > 0 or not known.loses_color)
    and any colors: Sequence {
      colors.size == length
        and sequence.keeps_pins(demands, colors)
        and sequence.is_best_of_its_length(demands, colors)
        and sequence.changes(demands, colors) == known.changes
    }
}

pub fn Folds.new(demands: [Demand]) -> Folds {
  claim result.demands == demands

  Folds { demands, groups: sequence.by_color(demands), known: Map() }
}

// Returns none if the pins rule this length out.
pub fn Folds.outcome(edit self, length: Length) -> Outcome? {
  claim is_true_of(result, @demands, length)
  claim @demands == old @demands

  if @known.get(length) is some(outcome) { return outcome }
  worked_out = @work_out(length)
  @known[length] = worked_out
  worked_out
}

fn Folds.work_out(self, length: Length) -> Outcome? {
  claim is_true_of(result, @demands, length)

  colors = sequence.fold(@demands, length) catch _ { return none }
  lost = sequence.lost_colors(@groups, colors)
  proof sequence.lost_at_its_length(lost, @demands, colors)
  Outcome { changes: sequence.count_changes(@demands, colors), loses_color: not lost.is_empty() }
}
