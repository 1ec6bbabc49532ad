// The rules for a set that compare one plan with another, and what the plan's own proof needs.
part of design

// Every size of a set is exactly the bracelet that its wrist would get alone with that --sequence.
pub proof fn each_size_is_as_alone(
  painting: Motif,
  sizes: Sizes,
  wishes: Wishes,
  set: Design,
  at: Size,
) {
  require plan(painting, sizes, wishes) returns planned and planned == set
  require at < sizes.size

  spec same_length = Wishes { ..wishes, length: set.sequence().size }
  claim if plan(painting, [sizes[at]], same_length) fails { false }
  claim if plan(painting, [sizes[at]], same_length) returns alone {
    alone.first().bracelet == set.members[at].bracelet
  }
}

// No remedy that's offered is then refused. --repeats is left out, since a set can't have it.
pub proof fn each_remedy_gives_a_plan(
  painting: Motif,
  sizes: Sizes,
  wishes: Wishes,
  offered: Remedy,
  changed: Sizes,
) {
  require plan(painting, sizes, wishes) fails :no_one_sequence(remedies) and remedies.has(offered)
  require wishes.repeats is none, changed == remedy.sizes_after(offered, sizes)

  spec max_changes = remedy.max_changes_after(offered, wishes.max_changes)
  claim if plan(painting, changed, Wishes { ..wishes, max_changes }) fails { false }

  spec demands = sizes[0].rope.wrap(painting)
  eligible_is_not_hopeless(Wishes { ..wishes, max_changes }, changed, demands)
}

// The same wrists in another order aren't refused, and each gets the same bracelet.
pub proof fn order_is_ignored(
  painting: Motif,
  sizes: Sizes,
  reordered: Sizes,
  wishes: Wishes,
  set: Design,
) {
  require plan(painting, sizes, wishes) returns planned and planned == set
  require wishes.repeats is none
  require every size in sizes { reordered.has(size) }
  require every size in reordered { sizes.has(size) }
  claim if plan(painting, reordered, wishes) fails { false }
  claim if plan(painting, reordered, wishes) returns other {
    other.sequence() == set.sequence() and every one in set.members {
      every twin in other.members {
        if twin.fit == one.fit { twin.bracelet == one.bracelet }
      }
    }
  }

  prove reordered[0].rope == sizes[0].rope

  search.order_changes_nothing(wishes.max_changes, sizes, reordered, set.demands)
  has_right_length(painting, sizes, wishes)
  has_right_length(painting, reordered, wishes)
}

// Puts the promise about the length in the search's terms, which don't name the plan.
proof fn has_right_length(painting: Motif, sizes: Sizes, wishes: Wishes) {
  claim if wishes.length is none and plan(painting, sizes, wishes) returns set {
    search.is_right_length(set.sequence().size, wishes.max_changes, sizes, set.demands)
  }

  if plan(painting, sizes, wishes) returns set {
    sequence.lost_at_its_length(set.lost_colors, set.demands, set.sequence())
  }
}

// Only --repeats can stop a size from being made in a sequence that the search may choose.
proof fn eligible_is_not_hopeless(wishes: Wishes, sizes: [Fit], demands: [Demand]) {
  claim if any colors: Sequence { will_do(colors, wishes, sizes, demands) } {
    every size in sizes { not is_hopeless(wishes, size, demands) }
  }

  prove every size in sizes {
    every colors: Sequence {
      every repeats: Int {
        if will_do(colors, wishes, sizes, demands) and fit.fits(size, colors.size, repeats) {
          not is_hopeless(wishes, size, demands)
        }
      }
    }
  } by {
    gives_hope(colors, repeats, wishes, size, demands)
  }
}

spec fn will_do(colors: Sequence, wishes: Wishes, sizes: [Fit], demands: [Demand]) -> Bool {
  wishes.repeats is none
    and (wishes.length is none or wishes.length == colors.size)
    and search.is_eligible(colors, wishes.max_changes, sizes, demands)
}

proof fn gives_hope(colors: Sequence, repeats: Int, wishes: Wishes, size: Fit, demands: [Demand]) {
  require fit.fits(size, colors.size, repeats), sequence.keeps_pins(demands, colors)
  require obeys(wishes, demands, Bracelet { sequence: colors, repeats })
  claim not is_hopeless(wishes, size, demands)
}

// What `make_bracelet` gives each size, from which the plan's promises about them all follow.
spec fn is_made_for(made: Bracelet, size: Fit, wishes: Wishes, demands: [Demand]) -> Bool {
  fit.fits(size, made.sequence.size, made.repeats)
    and obeys(wishes, demands, made)
    and sequence.keeps_pins(demands, made.sequence)
    and sequence.is_best_of_its_length(demands, made.sequence)
    and sequence.keeps_just_winners(demands, made.sequence)
    and (wishes.repeats is not none or fit.closes_best(size, made.sequence.size, made.repeats))
    and is_repeatable(made, size, wishes, demands)
}

// Whether the bracelet depends on nothing but these and the length of its sequence. The promises
// don't say that, since they leave open unpainted positions and exact ties.
spec fn is_repeatable(made: Bracelet, size: Fit, wishes: Wishes, demands: [Demand]) -> Bool {
  length = made.sequence.size
  sequence.fold(demands, length) returns colors
    and made.sequence == colors
    and (wishes.repeats is not none or size.right_sized(length).first()?.repeats == made.repeats)
}

// If any bracelet fits, so does one of as many beads whose sequence is a single bead.
proof fn one_bead_repeats_fit(size: Fit) {
  claim every made: Bracelet {
    if fit.fits(size, made.sequence.size, made.repeats) {
      any count: Int { fit.fits(size, 1, count) }
    }
  }
}
