// What a plan promises its maker. `design.plan` claims each of these once, and README.md gives them
// in her words. Only proofs use them, so none of this is built.
import ./bracelet { Bracelet }
import ./design { Design, Wishes }
import ./fit { Fit }
import ./motif { ColorId }
import ./rope { Demand }
import ./search
import ./sequence

// There's a bracelet for each size, in order, and they all have the same sequence.
pub spec fn has_every_size(plan: Design, sizes: [Fit]) -> Bool {
  plan.members.size == sizes.size and every at, member in plan.members {
    member.fit == sizes[at] and member.bracelet.sequence == plan.sequence()
  }
}

// A pinned bead has its painted color in every repeat.
pub spec fn keeps_pins(plan: Design) -> Bool { sequence.keeps_pins(plan.demands, plan.sequence()) }

// Each bracelet is the right size, and needs no more twist than --twist allows.
pub spec fn fits_every_wrist(plan: Design) -> Bool {
  every member in plan.members {
    fit.fits(member.fit, plan.sequence().size, member.bracelet.repeats)
  }
}

// Each bracelet is as --sequence, --repeats and --changes ask, where they're given.
pub spec fn obeys_wishes(plan: Design, wishes: Wishes) -> Bool {
  every member in plan.members { obeys(wishes, plan.demands, member.bracelet) }
}

// No other sequence of that length changes fewer beads, and each position goes to its winner.
pub spec fn changes_fewest(plan: Design) -> Bool {
  sequence.is_best_of_its_length(plan.demands, plan.sequence())
    and sequence.keeps_just_winners(plan.demands, plan.sequence())
}

// No painted bead changes without being among the choices.
pub spec fn lists_every_change(plan: Design) -> Bool {
  every demand in plan.demands {
    if not sequence.keeps(demand, plan.sequence()) {
      sequence.is_listed(demand, plan.sequence(), plan.conflicts)
    }
  }
}

pub spec fn lists_just_the_lost_colors(plan: Design) -> Bool {
  every color: ColorId {
    plan.lost_colors.has(color) == sequence.is_lost(color, plan.demands, plan.sequence())
  }
}

// The sequence has few enough changes, and no shorter one would have, unless it loses a color. No
// color is lost while an allowed length keeps them all.
pub spec fn is_shortest_allowed(plan: Design, max_changes: Size?, sizes: [Fit]) -> Bool {
  changes = sequence.changes(plan.demands, plan.sequence())
  search.is_allowed(changes, max_changes, sizes, plan.demands)
    and search.is_shortest(plan.sequence().size, max_changes, sizes, plan.demands)
    and (plan.lost_colors.is_empty() or search.must_lose_color(max_changes, sizes, plan.demands))
}

// Each bracelet has the repeats with the least twist, and then those that are nearest its size.
pub spec fn closes_best(plan: Design) -> Bool {
  every member in plan.members {
    fit.closes_best(member.fit, plan.sequence().size, member.bracelet.repeats)
  }
}

// The maker is only refused if no bracelet would do for some wrist, or no one sequence for a set.
pub spec fn has_to_refuse(wishes: Wishes, sizes: [Fit], demands: [Demand]) -> Bool {
  (any size in sizes { is_hopeless(wishes, size, demands) })
    or (sizes.size > 1
      and wishes.length is none
      and not search.has_eligible(wishes.max_changes, sizes, demands))
}

// Whether no bracelet at all fits, keeps the pins and is as the maker asked.
pub spec fn is_hopeless(wishes: Wishes, size: Fit, demands: [Demand]) -> Bool {
  every made: Bracelet {
    not (fit.fits(size, made.sequence.size, made.repeats)
      and sequence.keeps_pins(demands, made.sequence)
      and obeys(wishes, demands, made))
  }
}

pub spec fn obeys(wishes: Wishes, demands: [Demand], made: Bracelet) -> Bool {
  (wishes.length is none or wishes.length == made.sequence.size)
    and (wishes.repeats is none or wishes.repeats == made.repeats)
    and (wishes.max_changes is not some(limit) or sequence.changes(demands, made.sequence) <= limit)
}
