// Lengths and sizes, as people write them and as whole micrometers, in which layouts are exact.
import json { Json }

// Nothing on a press is near ten meters long, and the bound keeps areas from overflowing.
pub type Length = Int where 0 <= it <= 10_000_000

pub const millimeter = 1_000

// A guillotine can't safely cut anything narrower than a centimeter.
pub type Side = Length where it >= 10 * millimeter

pub data Dimensions { width: Side, height: Side }

pub Dimensions is Json

table Unit | suffix: Str | micrometers: Int {
  mm       | "mm"        | 1_000
  cm       | "cm"        | 10_000
  inch     | "in"        | 25_400
}

type Amount = Decimal(5)

// Rounds up, so that a piece never gets less room than it needs.
fn in_unit(number: Str, unit: Unit) -> Length? {
  amount = try Amount.read(number.trim())
  if amount.units < 0 { return none }
  Length.of(try amount.units.mul_div(unit.micrometers, 100_000, :ceiling))
}

fn split_unit(text: Str) -> (Str, Unit)? {
  for unit in Unit.all {
    if text.strip_suffix(unit.suffix) is some(numbers) { return (numbers, unit) }
  }

  none
}

// Reads a length such as "3mm" or "0.125 in".
pub fn parse_length(text: Str) -> Length? {
  lower = text.trim().lower_ascii()
  (number, unit) = try split_unit(lower)
  in_unit(number, unit)
}

// Reads a width and a height such as "85 x 55 mm" or "3.5in x 2in". Names aren't accepted, since
// "A7" is 74 x 105 mm to one client and 5 x 7 in to another.
pub fn parse_dimensions(text: Str) -> Dimensions? {
  lower = text.trim().lower_ascii().replace("×", "x")
  (numbers, unit) = try split_unit(lower)
  (width, some(height)) = numbers.cut('x') else return none
  Dimensions {
    width: try Side.of(try (parse_length(width) else in_unit(width, unit))),
    height: try Side.of(try in_unit(height, unit)),
  }
}

type Millimeters = Decimal(3)

// The number of millimeters, with no unit, as in "88.9".
pub fn millimeters(micrometers: Int) -> Text {
  Millimeters.units(micrometers).text().without_trailing_zeros()
}

pub fn Dimensions.describe(self) -> Text { "{millimeters(@width)} x {millimeters(@height)} mm" }

pub fn Dimensions.turned(self) -> Dimensions { Dimensions { width: @height, height: @width } }

pub fn Dimensions.area(self) -> Int { @width * @height }
