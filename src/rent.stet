// Shares prepaid rent between the land that's surrendered and the land that's left, by area.
import json { Json }
import time { Date }
import ./amounts { Money, Portion, TooLarge, is_fair_share, nearest }
import ./land { Division }

// Rent that was paid for all the land, for a period that includes both of these days.
pub data Prepayment is Json { first_day: Date, last_day: Date, amount: Money }
  where first_day <= last_day, "last_day is before first_day"

// The rule for what's unused, as the claims state it: the days that are left, out of those paid
// for.
internal spec fn Prepayment.cents_unused(self, day: Date) -> Int {
  if day > @last_day { return 0 }
  if day <= @first_day { return @amount.units }

  days_left = time.days_between(day, @last_day) + 1
  nearest(@amount.units * days_left, time.days_between(@first_day, @last_day) + 1)
}

// Returns the part of the payment that's for `day` and the days after it.
internal fn Prepayment.unused_from(self, day: Date) -> Money {
  claim result <= @amount
  claim if day <= @first_day { result == @amount }
  claim if day > @last_day { result == 0 }
  claim result.units == @cents_unused(day)

  days = time.days_between(@first_day, @last_day) + 1
  days_used = time.days_between(@first_day, day).clamp(0, days)
  amounts.share(@amount, days - days_used, days)
}

pub data PrepaidRent is Json {
  unused: Money,           // Paid for the days since the land was taken back.
  refunded: Money,         // The part of that for the surrendered land.
  carried_forward: Money,  // The rest, which still stands as rent for the land that's left.
}

pub fn prepaid(payments: [Prepayment], taken_back_on: Date, farm: Division) -> PrepaidRent
    fails TooLarge {
  claim if succeeds { result.refunded + result.carried_forward == result.unused }
  claim if succeeds { result.unused <= payments.sum(payment => payment.amount) }
  claim if succeeds and farm.retained == 0 { result.carried_forward == 0 }
  claim if succeeds {
    result.unused.units == payments.sum(payment => payment.cents_unused(taken_back_on))
      and farm.is_surrendered_share(result.refunded, of: result.unused)
  }

  unused = amounts.total(payments.map(payment => payment.unused_from(taken_back_on)))
  refunded = farm.surrendered_share(unused)
  PrepaidRent { unused, refunded, carried_forward: unused - refunded }
}

// Shares a refund among the fields by their surrendered areas.
pub fn refund_by_field(refund: Money, fields: [Division], farm: Division) -> List<Money> {
  proved require farm.surrendered == fields.sum(field => field.surrendered)
  proved require farm.surrendered > 0

  claim result.size == fields.size and result.sum() == refund
  claim every i, field in fields {
    if field.surrendered == 0 { result[i] == 0 }
  }

  claim every i, field in fields {
    is_fair_share(result[i], refund.units, field.surrendered.units, farm.surrendered.units)
  }

  portions = fields.map(field => Portion(field.surrendered.units))
  amounts.split(refund, portions, farm.surrendered.units)
}
