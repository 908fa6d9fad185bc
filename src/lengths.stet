// A layout's lengths, which are in points, and what they come to in a font's own units.
import ./lines { Measure }
import ./spacing { UnitsPerEm }

pub type Points = Decimal(2)
pub type Length = Points where 0.01 <= it <= 100_000

pub fn measure_of(size: Length, line_width: Length, units_per_em: UnitsPerEm) -> Measure {
  // Text of this many font units is `units * size / units_per_em` points wide.
  claim every units: Int {
    (units <= result.line_width) == (units * size.units <= line_width.units * units_per_em)
  }

  claim units_per_em - 1 <= 2 * result.missing_width <= units_per_em

  // Rounding down loses nothing, since a line is a whole number of units wide.
  Measure {
    line_width: line_width.units * units_per_em / size.units,
    missing_width: units_per_em / 2,
  }
}
