// Exact money and areas. Nothing here uses floating point, and nothing overflows silently.

// An amount in the lease's currency, which may be negative.
pub type Balance = Decimal(2)
pub type Money = Balance where it >= 0, "can't be negative"

// Four places make the smallest area one square meter.
pub type Area = Decimal(4)
pub type Hectares = Area where it >= 0, "can't be negative"

// This is for the claims. Code takes the number from the type, so that one slip can't change both.
pub const square_meters_per_hectare = 10_000

pub data TooLarge {}

TooLarge is Shown {
  fn text(self) -> Text { "an amount or an area is too large to work with" }
}

// Whether `rounded` is `exact / divisor` to the nearest whole number, with a half going up.
pub spec fn is_nearest(rounded: Int, exact: Int, divisor: Int) -> Bool {
  2 * exact - divisor < 2 * rounded * divisor <= 2 * exact + divisor
}

pub spec fn nearest(exact: Int, divisor: Int) -> Int {
  claim if exact >= 0 and divisor > 0 { is_nearest(result, exact, divisor) }

  if divisor > 0 { (2 * exact + divisor) / (2 * divisor) } else { 0 }
}

// Returns `part / whole` of the amount, to the nearest cent.
pub fn share(amount: Money, part: i128, whole: i128) -> Money {
  proved require 0 <= part <= whole and whole > 0

  claim is_nearest(result.units, amount.units * part, whole)
  claim result.units == nearest(amount.units * part, whole)
  claim result <= amount
  claim if part == 0 { result == 0 }
  claim if part == whole { result == amount }

  cents = i128(amount.units).mul_div(part, whole, :half_up) else never
  Balance.units(Int(cents))
}

// What something counts for when an amount is split. An area times a rate can outgrow an Int.
pub type Portion = i128 where it >= 0

// Whether `share` is less than a cent from `part / whole` of the amount. No part gets no share.
pub spec fn is_fair_share(share: Money, cents: Int, part: Int, whole: Int) -> Bool {
  if part == 0 { share == 0 } else { -whole < share.units * whole - cents * part < whole }
}

// Splits an amount by portions, which come to `whole`. Rounding each share by itself could pay out
// more than the amount, so each is rounded down. The spare cents go to the shares that lost most by
// that, or to the earlier of two. Decimal.split_by_weights does the same, but only takes Ints.
pub fn split(amount: Money, portions: [Portion], whole: Portion) -> List<Money> {
  proved require whole == portions.sum() and (whole > 0 or amount == 0)

  claim result.size == portions.size and result.sum() == amount
  claim every i, portion in portions { is_fair_share(result[i], amount.units, portion, whole) }

  if amount == 0 { return List.filled(portions.size, amount) }

  var shares = List<Money>(), losses = List<Portion>()
  for i, portion in portions {
    invariant shares.size == i and losses.size == i
    invariant every k in 0..i {
      shares[k].units * whole + losses[k] == amount.units * portions[k] and losses[k] < whole
    }

    invariant losses.sum() <= losses.count(loss => loss > 0) * whole

    (share, loss) = share_rounded_down(amount, portion, whole)
    shares.push(share)
    losses.push(loss)
  }

  // The losses come to the spare cents, and each is under one, so there are enough to give them to.
  prove (amount.units - shares.sum().units) * whole == losses.sum()
  prove 0 <= amount.units - shares.sum().units <= losses.count(loss => loss > 0)

  spec rounded_down = shares
  spare = amount - (total(shares) catch _ { never })
  winners = largest(losses, spare.units)
  for at, i in winners {
    invariant shares.sum().units == rounded_down.sum().units + at
    invariant every k in 0..shares.size {
      shares[k].units == rounded_down[k].units + if winners[..at].has(k) { 1 } else { 0 }
    }

    shares[i] += 0.01
  }

  shares
}

// Returns the positions of the `count` largest losses. Of two that are equal, the earlier is first.
fn largest(losses: [Portion], count: Int) -> List<Int> {
  proved require 0 <= count <= losses.count(loss => loss > 0)

  claim result.size == count and result.all_distinct(i => i)
  claim every i in result { 0 <= i < losses.size and losses[i] > 0 }

  var losers = List<(i128, Int)>()
  for i, loss in losses {
    invariant losers.size == losses[..i].count(done => done > 0)
    invariant every loser in losers { 0 <= loser.1 < i and losses[loser.1] > 0 }
    invariant losers.all_distinct(loser => loser.1)

    if loss > 0 { losers.push((-loss, i)) }
  }

  losers.sort()
  losers[..count].map(loser => loser.1)
}

// Returns `part / whole` of the amount, and what rounding took off it, in `whole`ths of a cent.
fn share_rounded_down(amount: Money, part: Portion, whole: Portion) -> (Money, Portion) {
  proved require part <= whole and whole > 0

  claim result.0.units * whole + result.1 == amount.units * part and result.1 < whole

  cents = i128(amount.units).mul_div(part, whole, :floor) else never

  // The products may wrap, but their difference is exact, since it's less than `whole`.
  prove 0 <= amount.units * part - cents * whole < whole

  loss = i128(amount.units) *% part -% cents *% whole
  (Balance.units(Int(cents)), loss)
}

// Returns what a rate comes to over an area, to the nearest cent.
pub fn for_area(per_hectare: Money, area: Hectares) -> Money fails TooLarge {
  claim if succeeds {
    is_nearest(result.units, per_hectare.units * area.units, square_meters_per_hectare)
  }

  per_hectare.mul(area, :half_up) else fail TooLarge {}
}

pub fn total(parts: [Money]) -> Money fails TooLarge {
  claim if succeeds { result == parts.sum() }
  claim fails == (parts.sum(part => part.units) > Int.max_value())

  var sum: Money = 0
  for part in parts { sum = sum.checked_add(part) else fail TooLarge {} }
  sum
}

pub fn total_portion(parts: [Portion]) -> Portion fails TooLarge {
  claim if succeeds { result == parts.sum() }

  var sum: Portion = 0
  for part in parts { sum = sum.checked_add(part) else fail TooLarge {} }
  sum
}

// Writes an amount for people to read.
pub fn money(amount: Balance) -> Text { amount.text().with_commas() }

expect total([Balance.units(Int.max_value()), 0.01]) fails TooLarge {}
expect share(1.00, 1, 3) == 0.33
expect share(0.01, 1, 2) == 0.01
