// Shares prepaid rent between the land that's surrendered and the land that's left.
import json { Json }
import time { Date }
import ./amounts { Money, TooLarge, is_nearest, nearest }

// Rent that was paid for all the land, for a period that includes both of these days.
pub data Prepayment is Json { first_day: Date, last_day: Date, amount: Money }
  where first_day <= last_day, "last_day is before first_day"

// The rule for what's unused, as the claims state it: the days that are left, out of those paid
// for.
internal spec fn Prepayment.cents_unused(self, day: Date) -> Int {
  if day > @last_day { return 0 }
  if day <= @first_day { return @amount.units }

  days_left = time.days_between(day, @last_day) + 1
  nearest(@amount.units * days_left, time.days_between(@first_day, @last_day) + 1)
}

// Returns the part of the payment that's for `day` and the days after it.
internal fn Prepayment.unused_from(self, day: Date) -> Money {
  claim result <= @amount
  claim if day <= @first_day { result == @amount }
  claim if day > @last_day { result == 0 }
  claim result.units == @cents_unused(day)

  days = time.days_between(@first_day, @last_day) + 1
  days_used = time.days_between(@first_day, day).clamp(0, days)
  amounts.share(@amount, days - days_used, days)
}

pub data PrepaidRent is Json {
  unused: Money,           // Paid for the days since the land was taken back.
  refunded: Money,         // The part of that for the surrendered land.
  carried_forward: Money,  // The rest, which still stands as rent for the land that's left.
}

// Refunds `lost / whole` of what's unused.
pub fn prepaid(payments: [Prepayment], taken_back_on: Date, lost: Int, whole: Int) -> PrepaidRent
    fails TooLarge {
  proved require 0 <= lost <= whole and whole > 0

  claim if succeeds { result.refunded + result.carried_forward == result.unused }
  claim if succeeds { result.unused <= payments.sum(payment => payment.amount) }
  claim if succeeds and lost == 0 { result.refunded == 0 }
  claim if succeeds and lost == whole { result.carried_forward == 0 }
  claim if succeeds {
    result.unused.units == payments.sum(payment => payment.cents_unused(taken_back_on))
      and is_nearest(result.refunded.units, result.unused.units * lost, whole)
  }

  unused = amounts.total(payments.map(payment => payment.unused_from(taken_back_on)))
  refunded = amounts.share(unused, lost, whole)
  PrepaidRent { unused, refunded, carried_forward: unused - refunded }
}
