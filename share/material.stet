// Amounts of a specimen's material. They're exact decimals, so "exactly half" needs no rounding.

pub type Milligrams = Decimal(2)

// What's left of a specimen, which may be nothing. The limit is far above the largest meteorite.
pub type Mass = Milligrams where 0 <= it <= 1_000_000_000_000

// What a specimen starts with, or a request asks for.
pub type Amount = Milligrams
  where 0 < it <= 1_000_000_000_000, "Enter more than 0 mg, and at most 1,000 metric tons."
