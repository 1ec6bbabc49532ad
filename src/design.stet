// Settles on a sequence and on a length for the bracelet, or says why there's none.
part proofs/design

import ./bracelet { Bracelet }
import ./distance { Microns }
import ./fit { Closure, Fit, Sizes }
import ./folds { Folds }
import ./motif { ColorId, Motif }
import ./promises { is_hopeless, obeys }
import ./remedy { Remedy }
import ./rope { Demand }
import ./search { Candidate, has_eligible, span }
import ./sequence { Conflict, Length, PinClash, Sequence }

// The choices that the maker has made herself. The search makes the rest.
pub data Wishes { max_changes: Size? = none, length: Length? = none, repeats: Int? = none }

// One size, and the bracelet that's made for it.
pub data Member { fit: Fit, bracelet: Bracelet }

pub type Members = List<Member> where it.size > 0

// What all the sizes share, and then a member for each of them, in the order given.
pub data Design {
  motif: Motif,
  demands: List<Demand>,
  candidates: List<Candidate>,
  conflicts: List<Conflict>,
  lost_colors: List<ColorId>,
  members: Members,
}

pub type Refusal =
  | nothing_fits
  | pins_overlap(PinClash)
  | pins_clash(PinClash)
  | pins_always_clash(twist_needed: Int?)
  | too_many_changes(fewest: Int)
  | length_misses(near_misses: List<Closure>)
  | repeats_miss(length: Length, fitting: List<Closure>)
  | always_twisted(least: Int)
  | length_twisted(least: Int)
  | repeats_twisted(length: Length, wished: Closure)
  | repeats_miss_and_length_twisted(length: Length, best: Closure)
  | for_wrist(wrist: Microns, alone: Refusal)
  | no_one_sequence(remedies: List<Remedy>)

pub fn Refusal.message(self) -> Text {
  match self {
    :nothing_fits => "no number of beads comes that close to the size, so allow more --tolerance"
    :pins_overlap(clash) => "the motif overlaps itself on a rope this narrow, where {both(clash)}"
    :pins_clash(clash) => "in a sequence of that length, {both(clash)}"
    :pins_always_clash(twist_needed) => "the motif is longer than the bracelet, and every sequence "
      + "that fits would change a pinned bead"
      + if twist_needed is some(least) { ", unless --twist is at least {least}" } else { "" }
    :too_many_changes(fewest) =>
      "that takes at least {fewest.with_noun("change")}, " + "which is more than --changes allows"
    :length_misses(near_misses) => "no whole number of that sequence fits: {insides(near_misses)}"
    :repeats_miss(length, fitting) => "that many repeats of the {length}-bead sequence don't fit, "
      + "but {insides(fitting.first_items(3))}"
    :always_twisted(least) => "any bracelet would need {too_much_twist(least)}"
    :length_twisted(least) => "that sequence would need {too_much_twist(least)}"
    :repeats_twisted(length, wished) => "{wished.repeats.with_noun("repeat")} of the {length}-bead "
      + "sequence would need {too_much_twist(wished.twist)}"
    :repeats_miss_and_length_twisted(length, best) =>
      "that many repeats of the {length}-bead sequence don't fit, "
        + "but {best.repeats.with_noun("repeat")} would with --twist {best.twist}"
    :for_wrist(wrist, alone) => "for a wrist of {distance.in_millimeters(wrist)}, {alone.message()}"
    :no_one_sequence(remedies) => "no one sequence suits every wrist{offer(remedies)}"
  }
}

fn offer(remedies: [Remedy]) -> Text {
  if remedies.is_empty() { return "" }
  ", but one would with {remedies.map(it => it.option()).join(", or ")}"
}

fn too_much_twist(least: Int) -> Text {
  "a twist of at least {least}°, which is more than --twist allows"
}

fn both(clash: PinClash) -> Text {
  "{clash.first.bead.address()} and {clash.second.bead.address()} are pinned to different colors "
    + "at one position"
}

fn insides(closures: [Closure]) -> Text {
  closures
    .map(closure => {
      "{closure.repeats.with_noun("repeat")} would be {distance.in_millimeters(closure.inside)} inside"
    })
    .join(", and ")
}

// promises.stet defines the rules that are claimed here. Those that compare one plan with another
// are in proofs/design.stet.
pub fn plan(painting: Motif, sizes: Sizes, wishes: Wishes) -> Design {
  claim if succeeds {
    result.motif == painting and result.demands == sizes[0].rope.wrap(painting)
  }

  claim if succeeds { promises.has_every_size(result, sizes) }
  claim if succeeds { promises.keeps_pins(result) }
  claim if succeeds { promises.fits_every_wrist(result) }
  claim if succeeds { promises.obeys_wishes(result, wishes) }
  claim if succeeds { promises.changes_fewest(result) }
  claim if succeeds { promises.lists_every_change(result) }
  claim if succeeds { promises.lists_just_the_lost_colors(result) }
  claim if succeeds and wishes.repeats is none { promises.closes_best(result) }
  claim if succeeds and wishes.length is none {
    promises.is_shortest_allowed(result, wishes.max_changes, sizes)
  }

  // --repeats alone is left out, since it doesn't affect which sequence is chosen.
  claim if fails and (wishes.repeats is none or wishes.length is not none) {
    promises.has_to_refuse(wishes, sizes, sizes[0].rope.wrap(painting))
  }

  claim if fails :no_one_sequence(remedies) {
    wishes.length is none
      and remedy.are_least(remedies, wishes.max_changes, sizes, sizes[0].rope.wrap(painting))
  }

  // This one isn't a rule. It only serves the proofs that compare two plans.
  claim if succeeds {
    every member in result.members {
      is_repeatable(member.bracelet, member.fit, wishes, result.demands)
    }
  }

  demands = sizes[0].rope.wrap(painting)
  var folds = Folds(demands)
  check_each_wrist(edit folds, sizes, wishes)
  length = wishes.length
    else search.choose_length(edit folds, sizes, wishes.max_changes)
    else fail Refusal.no_one_sequence(remedy.find(edit folds, sizes, wishes.max_changes))

  proof eligible_is_not_hopeless(Wishes { ..wishes, length }, sizes, demands)
  var members = List<Member>()
  for size in sizes {
    invariant every done, member in members {
      member.fit == sizes[done]
        and is_made_for(member.bracelet, member.fit, Wishes { ..wishes, length }, demands)
    }

    members.push(Member { fit: size, bracelet: make_bracelet(demands, size, length, wishes) })
  }

  colors = members[0].bracelet.sequence
  lost_colors = sequence.lost_colors(sequence.by_color(demands), colors)
  proof sequence.lost_at_its_length(lost_colors, demands, colors)
  Design {
    motif: painting,
    demands,
    candidates: search.worth_listing(search.candidates(edit folds, sizes, with_misfits: true)),
    conflicts: sequence.conflicts(demands, colors),
    lost_colors,
    members,
  }
}

// Fails for the first wrist that would be refused alone, since its own reason tells the maker more
// than that no one sequence suits the set.
fn check_each_wrist(edit folds: Folds, sizes: Sizes, wishes: Wishes) {
  claim folds.demands == old folds.demands
  claim if succeeds and wishes.length is none and sizes.size == 1 {
    has_eligible(wishes.max_changes, sizes, folds.demands)
  }

  claim if fails and (wishes.repeats is none or wishes.length is not none) {
    any size in sizes { is_hopeless(wishes, size, folds.demands) }
  }

  claim never fails :no_one_sequence(_)

  for at, size in sizes {
    invariant if at > 0 and wishes.length is none {
      has_eligible(wishes.max_changes, [sizes[0]], folds.demands)
    }

    check_wrist(edit folds, size, wishes) catch refusal {
      if sizes.size == 1 { fail refusal }
      fail Refusal.for_wrist(size.wrist, refusal)
    }
  }
}

fn check_wrist(edit folds: Folds, size: Fit, wishes: Wishes) {
  claim folds.demands == old folds.demands
  claim if succeeds and wishes.length is none {
    has_eligible(wishes.max_changes, [size], folds.demands)
  }

  claim if fails and (wishes.repeats is none or wishes.length is not none) {
    is_hopeless(wishes, size, folds.demands)
  }

  claim never fails :no_one_sequence(_)

  proof one_bead_repeats_fit(size)
  straightest = size.right_sized(1).first() else fail Refusal.nothing_fits

  // A sequence that the maker chose may need more twist than this, so it gets its own refusal.
  if wishes.length is none and not size.accepts_twist(straightest.twist) {
    fail Refusal.always_twisted(straightest.twist)
  }

  demands = folds.demands
  _ = sequence.fold(demands, span(demands)) catch clash {
    proof sequence.unfolded_clash_is_final(demands, search.first_landing(demands), span(demands))
    fail Refusal.pins_overlap(clash)
  }

  length = wishes.length else search.choose_length(edit folds, [size], wishes.max_changes) else {
    fewest = search.fewest_changes(edit folds, [size])
      else fail Refusal.pins_always_clash(twist_to_keep_pins(demands, size))
    fail Refusal.too_many_changes(fewest)
  }

  proof eligible_is_not_hopeless(Wishes { ..wishes, length }, [size], demands)

  // Only a refusal matters here. The bracelet isn't kept, since a set may need another sequence.
  _ = make_bracelet(demands, size, length, wishes)
}

// The bracelet that a size gets with a sequence of this length, whatever other sizes there are.
fn make_bracelet(demands: [Demand], size: Fit, length: Length, wishes: Wishes) -> Bracelet {
  claim if succeeds {
    is_made_for(result, size, Wishes { ..wishes, length }, demands)
  }

  claim if fails { is_hopeless(Wishes { ..wishes, length }, size, demands) }
  claim never fails :no_one_sequence(_)

  repeats = choose_repeats(size, length, wishes.repeats)
  colors = sequence.fold(demands, length) catch clash { fail Refusal.pins_clash(clash) }
  changes = sequence.count_changes(demands, colors)
  if wishes.max_changes is some(limit) and changes > limit {
    fail Refusal.too_many_changes(changes)
  }

  Bracelet { sequence: colors, repeats }
}

// The least twist of any bracelet that's the right size and keeps the pins. It's enough to try
// single repeats, since any bracelet can be strung as one.
fn twist_to_keep_pins(demands: [Demand], size: Fit) -> Int? {
  for closure in size.right_sized(1) {
    if size.accepts_twist(closure.twist) { continue }  // The search has tried these.
    _ = sequence.fold(demands, closure.repeats) catch _ { continue }
    return closure.twist
  }

  none
}

fn choose_repeats(size: Fit, length: Length, wished: Int?) -> Int {
  claim if succeeds {
    fit.fits(size, length, result) and (wished is none or wished == result)
  }

  claim if succeeds and wished is none { fit.closes_best(size, length, result) }
  claim if succeeds and wished is none { size.right_sized(length).first()?.repeats == result }

  claim if fails {
    every repeats: Int {
      if fit.fits(size, length, repeats) { wished is not none and wished != repeats }
    }
  }

  right_sized = size.right_sized(length)
  best = right_sized.first() else fail Refusal.length_misses(size.near_misses(length))
  repeats = wished else {
    if not size.accepts_twist(best.twist) { fail Refusal.length_twisted(best.twist) }
    return best.repeats
  }

  chosen = right_sized.first_where(closure => closure.repeats == repeats) else {
    if size.accepts_twist(best.twist) { fail Refusal.repeats_miss(length, size.closures(length)) }
    fail Refusal.repeats_miss_and_length_twisted(length, best)
  }

  if not size.accepts_twist(chosen.twist) { fail Refusal.repeats_twisted(length, chosen) }
  repeats
}

pub fn Member.closure(self) -> Closure {
  // The twist that the maker is told is the one that `fit.fits` holds to her limit.
  claim result.twist == fit.estimated_twist(@fit, @bracelet.sequence.size * @bracelet.repeats)

  @fit.closure(@bracelet.sequence.size, @bracelet.repeats)
}

// The size that's pictured and described in full.
pub fn Design.first(self) -> read Member { @members[0] }

// Every size is strung from this one sequence.
pub fn Design.sequence(self) -> read Sequence { @members[0].bracelet.sequence }

pub fn Design.is_set(self) -> Bool { @members.size > 1 }

pub fn Design.span(self) -> Length { span(@demands) }

pub fn Design.changes(self) -> Int { sequence.count_changes(@demands, @sequence()) }
