// Finds what one option would have to be, for a set that no one sequence suits.
import ./distance { Distance, Microns, millimeter }
import ./fit { Fit, Sizes, Twist }
import ./folds { Folds }
import ./search

const max_tolerance_millimeters = 20

pub type Remedy = tolerance(Microns) | twist(Twist) | changes(Size)

// As the maker would type it.
pub fn Remedy.option(self) -> Text {
  match self {
    :tolerance(microns) => "--tolerance {Distance { microns }}"
    :twist(degrees) => "--twist {degrees}"
    :changes(count) => "--changes {count}"
  }
}

// The least value of each option that helps.
pub fn find(edit folds: Folds, sizes: Sizes, max_changes: Size?) -> List<Remedy> {
  var found = List<Remedy>()
  if least_tolerance(edit folds, sizes, max_changes) is some(microns) {
    found.push(:tolerance(microns))
  }

  if least_twist(edit folds, sizes, max_changes) is some(degrees) { found.push(:twist(degrees)) }
  if search.fewest_changes(edit folds, sizes) is some(count) { found.push(:changes(count)) }
  found
}

// This and `least_twist` try every value from 0, since more isn't always better. It may let a wrist
// manage with fewer changes, and then the whole set is allowed fewer.
fn least_tolerance(edit folds: Folds, sizes: Sizes, max_changes: Size?) -> Microns? {
  for millimeters in 0..=max_tolerance_millimeters {
    tolerance = millimeters * millimeter
    tried = sizes.map(size => Fit { ..size, tolerance })
    if search.choose_length(edit folds, tried, max_changes) is not none { return tolerance }
  }

  none
}

fn least_twist(edit folds: Folds, sizes: Sizes, max_changes: Size?) -> Twist? {
  for max_twist in 0..=180 {
    tried = sizes.map(size => Fit { ..size, max_twist })
    if search.choose_length(edit folds, tried, max_changes) is not none { return max_twist }
  }

  none
}
