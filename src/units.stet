// The quantities that describe a foil. They're exact decimals, so that a rule's edge, such as a
// beam that just grazes the foil, doesn't depend on rounding.
import math { tau }

pub type Nanometers = Decimal(3)

// From the size of an atom to far beyond the wavelength of any color.
pub const shortest: Nanometers = 0.1
pub type Length = Nanometers where shortest <= it <= 100_000

pub type Ratio = Decimal(3)

// A refractive index.
pub type Index = Ratio where 1 <= it <= 10

pub fn nanometers(length: Nanometers) -> F64 { F64(length.units) / 1000.0 }

// Rounds a number of nanometers down to a picometer.
pub fn rounded_down(size: F64) -> Nanometers {
  Nanometers.units((size * 1000.0).floor().to_int() else panic("a size that's shown is finite"))
}

pub fn ratio(value: Ratio) -> F64 { F64(value.units) / 1000.0 }

// Time is measured by how far light travels in a vacuum, so a frequency is in radians per
// nanometer.
pub fn frequency(wavelength: Length) -> F64 { tau / nanometers(wavelength) }

// Writes a length without trailing zeros.
pub fn short(length: Nanometers) -> Text { length.text().without_trailing_zeros() }

pub fn percent(millionths: Int) -> Text { "{(F64(millionths) / 10_000.0).to_fixed(2)}%" }
