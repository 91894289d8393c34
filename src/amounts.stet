// Exact money and areas. Nothing here uses floating point, and nothing overflows silently.

// An amount in the lease's currency, which may be negative.
pub type Balance = Decimal(2)
pub type Money = Balance where it >= 0, "can't be negative"

// Four places make the smallest area one square meter.
pub type Area = Decimal(4)
pub type Hectares = Area where it >= 0, "can't be negative"

pub data TooLarge {}

TooLarge is Shown {
  fn text(self) -> Text { "an amount or an area is too large to work with" }
}

// Whether `rounded` is `exact / divisor` to the nearest whole number, with a half going up.
pub spec fn is_nearest(rounded: Int, exact: Int, divisor: Int) -> Bool {
  2 * exact - divisor < 2 * rounded * divisor <= 2 * exact + divisor
}

pub spec fn nearest(exact: Int, divisor: Int) -> Int {
  claim if exact >= 0 and divisor > 0 { is_nearest(result, exact, divisor) }

  if divisor > 0 { (2 * exact + divisor) / (2 * divisor) } else { 0 }
}

// Returns `part / whole` of the amount, to the nearest cent.
pub fn share(amount: Money, part: Int, whole: Int) -> Money {
  proved require 0 <= part <= whole and whole > 0

  claim is_nearest(result.units, amount.units * part, whole)
  claim result.units == nearest(amount.units * part, whole)
  claim result <= amount
  claim if part == 0 { result == 0 }
  claim if part == whole { result == amount }

  amount.mul_div(part, whole, :half_up) else never
}

// Returns what a rate comes to over an area, to the nearest cent.
pub fn for_area(per_hectare: Money, area: Hectares) -> Money fails TooLarge {
  claim if succeeds {
    is_nearest(result.units, per_hectare.units * area.units, 10_000)
  }

  per_hectare.mul(area, :half_up) else fail TooLarge {}
}

pub fn total(parts: [Money]) -> Money fails TooLarge {
  claim if succeeds { result == parts.sum() }

  var sum: Money = 0
  for part in parts { sum = sum.checked_add(part) else fail TooLarge {} }
  sum
}

expect total([Balance.units(Int.max_value()), 0.01]) fails TooLarge {}
expect share(1.00, 1, 3) == 0.33
expect share(0.01, 1, 2) == 0.01
