// Finds what one option would have to be, for a set that no one sequence suits.
import ./distance { Distance, Microns, millimeter }
import ./fit { Fit, Sizes, Twist }
import ./folds { Folds }
import ./rope { Demand }
import ./search { has_eligible }

const max_tolerance_millimeters = 20

pub type Remedy = tolerance(Microns) | twist(Twist) | changes(Size)

// As the maker would type it.
pub fn Remedy.option(self) -> Text {
  match self {
    :tolerance(microns) => "--tolerance {Distance { microns }}"
    :twist(degrees) => "--twist {degrees}"
    :changes(count) => "--changes {count}"
  }
}

// The sizes, once the maker has given this option and changed nothing else.
pub spec fn sizes_after(remedy: Remedy, sizes: [Fit]) -> [Fit] {
  match remedy {
    :tolerance(tolerance) => sizes.map(size => Fit { ..size, tolerance })
    :twist(max_twist) => sizes.map(size => Fit { ..size, max_twist })
    :changes(_) => sizes
  }
}

pub spec fn max_changes_after(remedy: Remedy, max_changes: Size?) -> Size? {
  if remedy is :changes(count) { count } else { max_changes }
}

pub spec fn helps(remedy: Remedy, max_changes: Size?, sizes: [Fit], demands: [Demand]) -> Bool {
  has_eligible(max_changes_after(remedy, max_changes), sizes_after(remedy, sizes), demands)
}

// Whether `remedy` is the same option as `other`, with no greater a value.
spec fn is_at_most(remedy: Remedy, other: Remedy) -> Bool {
  match other {
    :tolerance(most) => remedy is :tolerance(microns) and microns <= most
    :twist(most) => remedy is :twist(degrees) and degrees <= most
    :changes(most) => remedy is :changes(count) and count <= most
  }
}

// Whether each of these helps, and no option that helps is left out or would with a smaller value.
pub spec fn are_least(
  remedies: [Remedy],
  max_changes: Size?,
  sizes: [Fit],
  demands: [Demand],
) -> Bool {
  (every remedy in remedies { helps(remedy, max_changes, sizes, demands) })
    and every other: Remedy {
      is_tried = other is not :tolerance(microns) or (microns % 1000 == 0 and microns <= 20_000)
      if is_tried and helps(other, max_changes, sizes, demands) {
        any remedy in remedies { is_at_most(remedy, other) }
      }
    }
}

// The least value of each option that helps.
pub fn find(edit folds: Folds, sizes: Sizes, max_changes: Size?) -> List<Remedy> {
  claim are_least(result, max_changes, sizes, old folds.demands)

  var found = List<Remedy>()
  if least_tolerance(edit folds, sizes, max_changes) is some(microns) {
    found.push(:tolerance(microns))
  }

  if least_twist(edit folds, sizes, max_changes) is some(degrees) { found.push(:twist(degrees)) }
  if search.fewest_changes(edit folds, sizes) is some(count) { found.push(:changes(count)) }
  found
}

// This and `least_twist` try every value from 0, since more isn't always better. It may let a wrist
// manage with fewer changes, and then the whole set is allowed fewer.
fn least_tolerance(edit folds: Folds, sizes: Sizes, max_changes: Size?) -> Microns? {
  claim folds.demands == old folds.demands
  claim if result is some(least) { helps(:tolerance(least), max_changes, sizes, folds.demands) }
  claim every microns: Microns {
    if microns % 1000 == 0
        and microns <= 20_000
        and helps(:tolerance(microns), max_changes, sizes, folds.demands) {
      result is some(least) and least <= microns
    }
  }

  for millimeters in 0..=max_tolerance_millimeters {
    invariant every microns: Microns {
      if microns % 1000 == 0 and microns < 1000 * millimeters {
        not helps(:tolerance(microns), max_changes, sizes, folds.demands)
      }
    }

    tolerance = millimeters * millimeter
    tried = sizes.map(size => Fit { ..size, tolerance })
    if search.choose_length(edit folds, tried, max_changes) is not none { return tolerance }
  }

  none
}

fn least_twist(edit folds: Folds, sizes: Sizes, max_changes: Size?) -> Twist? {
  claim folds.demands == old folds.demands
  claim if result is some(least) { helps(:twist(least), max_changes, sizes, folds.demands) }
  claim every degrees: Twist {
    if helps(:twist(degrees), max_changes, sizes, folds.demands) {
      result is some(least) and least <= degrees
    }
  }

  for max_twist in 0..=180 {
    invariant every degrees: Twist {
      if degrees < max_twist {
        not helps(:twist(degrees), max_changes, sizes, folds.demands)
      }
    }

    tried = sizes.map(size => Fit { ..size, max_twist })
    if search.choose_length(edit folds, tried, max_changes) is not none { return max_twist }
  }

  none
}
