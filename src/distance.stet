// Distances as the maker writes and reads them. All arithmetic is in whole microns.
pub const millimeter = 1000
const inch = 25_400
const meter = 1000 * millimeter

pub type Microns = Int where 0 <= it <= meter
pub data Distance { microns: Microns }

// One distance, or several with commas between them.
pub data Distances { list: List<Distance> } where list.size > 0

type Thousandths = Decimal(3)

table Unit    | suffix: Str | microns: Int {
  millimeters | "mm"        | millimeter
  centimeters | "cm"        | 10 * millimeter
  inches      | "in"        | inch
}

pub Distance is Shown {
  fn text(self) -> Text {
    "{Thousandths.units(@microns).text().without_trailing_zeros()}mm"
  }
}

const what_is_expected =
  "must be a length up to 100cm with its unit, such as 165mm, 16.5cm or 6.5in"

// The unit is required, since a wrist of 7 could be in inches and one of 17 in centimeters.
pub Distance is FromText {
  misfit = what_is_expected

  fn read(text: Str) -> Distance? {
    unit = try Unit.all.first_where(unit => text.ends_with(unit.suffix))
    amount = try text.trim_suffix(unit.suffix).trim().to_float()
    microns = try (amount * F64(unit.microns)).round().to_int()
    Distance { microns: try Microns.of(microns) }
  }
}

pub Distances is Shown {
  fn text(self) -> Text { @list.map(distance => distance.text()).join(",") }
}

pub Distances is FromText {
  misfit = what_is_expected

  fn read(text: Str) -> Distances? {
    var list = List<Distance>()
    for part in text.split(',') { list.push(try Distance.read(part)) }
    Distances { list }
  }
}

pub fn in_millimeters(microns: Int) -> Text { "{(F64(microns) / F64(millimeter)).to_fixed(1)} mm" }

// To the micron, so that it reads back as the same distance.
pub fn in_exact_millimeters(microns: Microns) -> Text {
  amount = Thousandths.units(microns).text().without_trailing_zeros()
  if amount.has('.') { "{amount} mm" } else { "{amount}.0 mm" }
}

pub fn in_inches(microns: Int) -> Text { "{(F64(microns) / F64(inch)).to_fixed(2)} in" }

expect Distance.read(each("165.1mm", "16.51cm", "6.5in", "6.5 in")) == Distance { microns: 165_100 }
expect Distance.read(each("16", "cm", "-1mm", "101cm", "2m", "9000000000000000in")) is none
expect in_millimeters(165_140) == "165.1 mm" and in_inches(165_140) == "6.50 in"

expect [10_000, 2250, 1001].map(it => in_exact_millimeters(it))
  == ["10.0 mm", "2.25 mm", "1.001 mm"]

test "a distance reads back as it's printed" (distance: Distance) {
  expect Distance.read("{distance}") == distance
}

test "distances read back as they're printed" (distances: Distances) {
  expect Distances.read("{distances}") == distances
}

type Whole = Int where 0 <= it < 39
type Billionths = Int where 0 <= it < 1_000_000_000

test "a distance is read to the nearest micron, however many places it has" (
  whole: Whole,
  fraction: Billionths,
) {
  (suffix, microns) = each(("mm", 1000), ("cm", 10_000), ("in", 25_400))
  read = Distance.read("{whole}.{fraction.zero_pad(9)}{suffix}")
  exact = (whole * 1_000_000_000 + fraction) * microns
  expect read is some(distance) and (distance.microns * 1_000_000_000 - exact).abs() <= 500_000_000
}
