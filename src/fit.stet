// Finds the lengths of rope that close on a whole repeat and fit the wrist. Sizes are in microns.
import ./distance { Microns }
import ./rope { Rope }
import ./sequence { Length }

pub type Positive = Microns where it > 0

// In degrees. Half a turn, one way or the other, closes any rope.
pub type Twist = Int where 0 <= it <= 180

pub data Fit {
  rope: Rope,
  bead_width: Positive,
  round_height: Positive,  // How much longer the rope grows with each round.
  wrist: Microns,
  ease: Microns,  // How much larger than the wrist the inside of the bracelet should be.
  tolerance: Microns,
  max_twist: Twist,
}

// The sizes that one design is made in, all on the same rope. One size alone isn't called a set.
pub type Sizes = List<Fit> where it.size > 0 and it.all(size => size.rope == it[0].rope)

// One way to close the rope.
pub data Closure {
  repeats: Int,
  inside: Int,  // The circumference that touches the wrist.
  twist: Int,   // In degrees, for the two ends of the spiral to meet.
}

// Each round nests in the hollows of the last, so it adds the height of an equilateral triangle.
pub fn usual_round_height(bead_width: Positive) -> Positive { (bead_width * 866).ceil_div(1000) }

pub fn Fit.target(self) -> Int { @wrist + @ease }

// The distance around the outside of the tube. A ring's inside is shorter than its middle by just
// as much, since both are pi times the rope's thickness.
fn Fit.girth(self) -> Int {
  @rope.half_beads_per_round() * @bead_width / 2 + @bead_width * 355 / 113
}

pub fn Fit.rope_length(self, bead_count: Int) -> Int {
  2 * bead_count * @round_height / @rope.half_beads_per_round()
}

pub fn Fit.inside(self, bead_count: Int) -> Int {
  claim result == estimated_inside(self, bead_count)

  @rope_length(bead_count) - @girth()
}

// No bracelet with more beads than this fits.
pub fn Fit.max_beads(self) -> Int {
  too_long = @target() + @tolerance + @girth() + 1
  too_long * @rope.half_beads_per_round() / (2 * @round_height)
}

// Nor does one with fewer than this.
fn Fit.min_beads(self) -> Int {
  shortest = max(@wrist, @target() - @tolerance) + @girth()
  shortest * @rope.half_beads_per_round() / (2 * @round_height)
}

pub fn Fit.accepts_size(self, inside: Int) -> Bool {
  inside >= @wrist and (inside - @target()).abs() <= @tolerance
}

pub fn Fit.accepts_twist(self, twist: Int) -> Bool { twist <= @max_twist }

// The ends meet with no twist after an even number of whole rounds. Otherwise the maker turns one
// end the shorter way.
fn Fit.twist(self, bead_count: Int) -> Int {
  claim if bead_count >= 0 { result == estimated_twist(self, bead_count) }

  turn = @rope.half_beads_per_round()
  past = 2 * bead_count % turn
  360 * min(past, turn - past) / turn
}

pub fn Fit.closure(self, length: Length, repeats: Int) -> Closure {
  Closure { repeats, inside: @inside(length * repeats), twist: @twist(length * repeats) }
}

// The rope's length, less its girth, as NOTES.md has it. A round is `around` and a half beads.
pub spec fn estimated_inside(fit: Fit, bead_count: Int) -> Int {
  half_beads = 2 * fit.rope.around + 1
  girth = half_beads * fit.bead_width / 2 + fit.bead_width * 355 / 113
  2 * bead_count * fit.round_height / half_beads - girth
}

// The degrees from the end of the string to the nearest whole turn.
pub spec fn estimated_twist(fit: Fit, bead_count: Int) -> Int {
  half_beads = 2 * fit.rope.around + 1
  turns = (2 * bead_count + fit.rope.around) / half_beads
  360 * (2 * bead_count - turns * half_beads).abs() / half_beads
}

// Whether this many repeats make a bracelet that the maker can wear.
pub spec fn is_right_size(fit: Fit, length: Int, repeats: Int) -> Bool {
  inside = estimated_inside(fit, length * repeats)
  repeats >= 1 and inside >= fit.wrist and (inside - (fit.wrist + fit.ease)).abs() <= fit.tolerance
}

// Whether she can wear it, and can close it without more twist than she allows.
pub spec fn fits(fit: Fit, length: Int, repeats: Int) -> Bool {
  is_right_size(fit, length, repeats) and estimated_twist(fit, length * repeats) <= fit.max_twist
}

// Whether some number of repeats of this length fits.
pub spec fn fits_length(fit: Fit, length: Int) -> Bool {
  any repeats: Int { fits(fit, length, repeats) }
}

// Whether no other number of repeats is the right size with less twist, or with as much and nearer
// the target.
pub spec fn closes_best(fit: Fit, length: Int, repeats: Int) -> Bool {
  every other: Int {
    if is_right_size(fit, length, other) {
      flaws(fit, length * repeats) <= flaws(fit, length * other)
    }
  }
}

spec fn flaws(fit: Fit, bead_count: Int) -> (Int, Int) {
  (
    estimated_twist(fit, bead_count),
    (estimated_inside(fit, bead_count) - (fit.wrist + fit.ease)).abs(),
  )
}

// No search needs to look past `max_beads`.
pub proof fn fits_within_max_beads(fit: Fit, length: Length, repeats: Int) {
  require is_right_size(fit, length, repeats)
  claim length * repeats <= fit.max_beads()
  claim length <= fit.max_beads() and repeats <= fit.max_beads() / length
}

pub proof fn length_within_max_beads(fit: Fit, length: Length) {
  require fits_length(fit, length)
  claim length <= fit.max_beads()

  prove every repeats: Int {
    if fits(fit, length, repeats) { length <= fit.max_beads() }
  } by {
    fits_within_max_beads(fit, length, repeats)
  }
}

proof fn fits_above_min_beads(fit: Fit, length: Length, repeats: Int) {
  require is_right_size(fit, length, repeats)
  claim length * repeats >= fit.min_beads()
  claim repeats >= fit.min_beads() / length
}

// Returns the closures that are the right size, however twisted. The least twist comes first, and
// then the nearest to the target.
pub fn Fit.right_sized(self, length: Length) -> List<Closure> {
  claim every closure in result {
    is_right_size(self, length, closure.repeats)
      and closure.twist == estimated_twist(self, length * closure.repeats)
  }

  claim every repeats: Int {
    if is_right_size(self, length, repeats) { result.any(closure => closure.repeats == repeats) }
  }

  claim if result.first() is some(best) { closes_best(self, length, best.repeats) }

  var found = List<Closure>()
  for repeats in 1..=@max_beads() / length {
    invariant every closure in found {
      is_right_size(self, length, closure.repeats)
        and closure.twist == estimated_twist(self, length * closure.repeats)
        and closure.inside == estimated_inside(self, length * closure.repeats)
    }

    invariant every fewer in 1..repeats {
      if is_right_size(self, length, fewer) { found.any(closure => closure.repeats == fewer) }
    }

    closure = @closure(length, repeats)
    if @accepts_size(closure.inside) { found.push(closure) }
  }

  prove every repeats: Int {
    if is_right_size(self, length, repeats) { found.any(closure => closure.repeats == repeats) }
  } by {
    fits_within_max_beads(self, length, repeats)
  }

  found.sorted_by(closure => (closure.twist, (closure.inside - @target()).abs()))
}

// Returns the closures that fit, with the best first.
pub fn Fit.closures(self, length: Length) -> List<Closure> {
  claim every closure in result { fits(self, length, closure.repeats) }
  claim every repeats: Int {
    if fits(self, length, repeats) { result.any(closure => closure.repeats == repeats) }
  }

  claim if result.first() is some(best) { closes_best(self, length, best.repeats) }

  @right_sized(length).filter(closure => @accepts_twist(closure.twist))
}

// Whether any closure fits. A search asks this of every length, so it doesn't list them.
pub fn Fit.has_closure(self, length: Length) -> Bool {
  claim result == fits_length(self, length)

  (fewest, most) = (max(@min_beads() / length, 1), @max_beads() / length)
  prove every repeats: Int {
    if is_right_size(self, length, repeats) { fewest <= repeats <= most }
  } by {
    fits_above_min_beads(self, length, repeats)
    fits_within_max_beads(self, length, repeats)
  }

  for repeats in fewest..=most {
    invariant every fewer in fewest..repeats { not fits(self, length, fewer) }

    closure = @closure(length, repeats)
    if @accepts_size(closure.inside) and @accepts_twist(closure.twist) { return true }
  }

  false
}

// Returns the largest closure that's too tight, if there is one, and the smallest that's too loose.
pub fn Fit.near_misses(self, length: Length) -> List<Closure> {
  misses = List
    .filled_by(@max_beads() / length + 1, index => @closure(length, index + 1))
    .filter(closure => closure.inside > 0 and not @accepts_size(closure.inside))
  first_loose = misses.partition_point(closure => closure.inside < @target())
  misses[..first_loose].last_items(1) + misses[first_loose..].first_items(1)
}
