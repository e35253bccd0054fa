// Amounts of a specimen's material. They're exact decimals, so "exactly half" needs no rounding.

pub type Milligrams = Decimal(2)

// What's left of a specimen, which may be nothing. The limit is far above the largest meteorite.
pub type Mass = Milligrams where 0 <= it <= 1_000_000_000_000

// What a specimen starts with, or a request asks for.
pub type Amount = Milligrams
  where 0 < it <= 1_000_000_000_000, "Enter more than 0 mg, and at most 1,000 metric tons."

// Gives "1,200 mg" or "0.5 mg". Nothing is rounded away.
pub fn mg(mass: Milligrams) -> Text {
  (whole, hundredths) = ((mass.units / 100).with_commas(), mass.units % 100)
  if hundredths == 0 { return "{whole} mg" }
  if hundredths % 10 == 0 { return "{whole}.{hundredths / 10} mg" }
  "{whole}.{hundredths.zero_pad(2)} mg"
}

// Says how a cut compares with its approval, as the end of a sentence.
pub fn compared(cut: Mass, approved: Amount) -> Text {
  if cut > approved { return "which is {mg(cut - approved)} beyond the approval" }

  if cut < approved { return "which is {mg(approved - cut)} short of the approval" }

  "exactly as approved"
}

// A specimen's material at one time.
pub data Stock { original: Amount, remaining: Mass } where remaining <= original

// What deducting that amount would leave, or none if there isn't that much.
pub fn Stock.after(self, amount: Amount) -> Stock? {
  claim (result is none) == (amount > @remaining)
  claim if result is some(left) {
    left.remaining + amount == @remaining and left.original == @original
  }

  if amount > @remaining { return none }
  Stock { original: @original, remaining: @remaining - amount }
}

pub fn Stock.has_half(self) -> Bool { @remaining * 2 >= @original }

// The largest sample that would leave at least half, or 0 if none would.
pub fn Stock.above_half(self) -> Mass {
  claim every amount: Amount {
    (amount <= result) == (@after(amount) is some(left) and left.has_half())
  }

  Milligrams.units(max(0, @remaining.units - @original.units.ceil_div(2)))
}

// The share that remains, in tenths of a percent.
pub fn Stock.per_mille(self) -> Int {
  // It's rounded down, so that just under half never reads as 50%.
  claim (result >= 500) == @has_half()

  @remaining.units * 1_000 / @original.units
}

// Gives "50%" or "49.9%".
pub fn Stock.percent(self) -> Text {
  tenths = @per_mille()
  if tenths == 0 and @remaining > 0 { return "under 0.1%" }
  if tenths % 10 == 0 { "{tenths / 10}%" } else { "{tenths / 10}.{tenths % 10}%" }
}
