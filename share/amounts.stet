// Amounts of groceries, in the units that are printed on packs.

pub type Measure = weight | volume | count

// Sizes are in steps so small that US and metric units are both whole numbers of them. Nothing is
// rounded, so three 16 oz packs cover 3 lb exactly, and 453 g falls short of 1 lb.
const gram = 1_600_000
const ounce = 45_359_237
const milliliter = 16_000_000
const fluid_ounce = 473_176_473

pub type UnitSize = Int where 1 <= it <= 128 * fluid_ounce

pub table Unit | label: Str | measure: Measure | size: UnitSize {
  oz           | "oz"       | :weight          | ounce
  lb           | "lb"       | :weight          | 16 * ounce
  g            | "g"        | :weight          | gram
  kg           | "kg"       | :weight          | 1_000 * gram
  fl_oz        | "fl oz"    | :volume          | fluid_ounce
  pint         | "pt"       | :volume          | 16 * fluid_ounce
  quart        | "qt"       | :volume          | 32 * fluid_ounce
  gallon       | "gal"      | :volume          | 128 * fluid_ounce
  ml           | "mL"       | :volume          | milliliter
  liter        | "L"        | :volume          | 1_000 * milliliter
  count        | "ct"       | :count           | 1
  dozen        | "dozen"    | :count           | 12
}

pub fn Measure.units(self) -> List<Unit> { Unit.all.filter(unit => unit.measure == self) }

pub type Hundredths = Decimal(2)
pub type Quantity = Hundredths where 0.1 <= it <= 9_999, "Enter a number from 0.1 to 9,999."

pub data Amount { quantity: Quantity, unit: Unit }

// Two amounts of the same measure can be compared by their sizes.
pub type ExactSize = Size where it >= 1

pub fn Amount.size(self) -> ExactSize { @quantity.units * @unit.size }

// Half a dozen is fine, but half an egg isn't.
pub fn Amount.splits_an_item(self) -> Bool { @unit.measure == :count and @size() % 100 != 0 }

pub fn whole_number_message(staple_name: Str) -> Text { "Enter a whole number of {staple_name}." }

// The quantity with no needless zeros, as in "1.5".
pub fn Amount.number(self) -> Text {
  digits = @quantity.text()
  digits.strip_suffix(".00") else digits.strip_suffix("0") else digits
}

pub fn Amount.label(self) -> Text { "{@number()} {@unit.label}" }

// Every claim about packs goes by `size`, so this ties that to the units' legal definitions.
pub proof fn units_convert_exactly(quantity: Quantity, unit: Unit) {
  claim Amount { quantity, unit }.size() * 100 == quantity.units * one(unit)

  claim one(:lb) == 16 * one(:oz) and one(:kg) == 1_000 * one(:g)
  claim one(:lb) * 100_000 == 45_359_237 * one(:g)

  claim one(:gallon) == 4 * one(:quart) and one(:quart) == 2 * one(:pint)
  claim one(:pint) == 16 * one(:fl_oz) and one(:liter) == 1_000 * one(:ml)
  claim one(:gallon) * 1_000_000 == 3_785_411_784 * one(:ml)

  claim one(:dozen) == 12 * one(:count)
}

spec fn one(unit: Unit) -> Int { Amount { quantity: 1, unit }.size() }
