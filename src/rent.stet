// Works out each field's yearly rent, how far it falls, and the refund of what was prepaid.

must only panic explicitly

import json { Json }
import time { Date }
import ./amounts { Balance, Hectares, Money, Portion, TooLarge, is_fair_share, is_nearest }
import ./land { Division }
import ./rules/land_rules { is_land_of }
import ./rules/rent_rules {
  all_kept, all_lost, are_rates_of, are_rents_of, cents_unused, farm_fall, fixed_fall,
  follows_the_land, goes_by_area, is_rent_of, kept_by, lost_by, shared_cents, shared_fall, weight,
}
import ./rules/tenancy_rules { has_sound_rents, makes_sense }
import ./tenancy { Field, Prepayment, Tenancy }

const one_hectare: Hectares = 1

pub data YearlyRent is Json { before: Money, reduction: Money, after: Money }

// The two needn't be equal, as after a rent review. If they're far apart, a rate may be mistyped.
pub data RentRates is Json {
  total: Money,   // Each field's hectares times its rate.
  shared: Money,  // What the fixed rents leave of the yearly rent.
}

pub data PrepaidRent is Json {
  unused: Money,           // Paid for the days since the land was taken back.
  refunded: Money,         // The part of that for the surrendered land.
  carried_forward: Money,  // The rest, which still stands as rent for the land that's left.
}

// All that a settlement says about rent. Each list has an item for each of the tenancy's fields.
pub data Rents {
  yearly: YearlyRent,
  by_field: List<YearlyRent>,
  rates: RentRates?,
  prepaid: PrepaidRent,
  refunds: List<Money>,
}

// The refund goes by the fall in rent if any field has a rent of its own, and otherwise by area.
// `farm` is all of the tenancy's land.
pub fn rents_for(lease: Tenancy, farm: Division) -> Rents fails TooLarge {
  proved require makes_sense(lease) and is_land_of(farm, lease)

  claim if succeeds { are_rents_of(result, lease, farm) }
  claim if succeeds {
    result.yearly.before == result.by_field.sum(rent => rent.before)
      and result.yearly.reduction == result.by_field.sum(rent => rent.reduction)
      and result.yearly.after == result.by_field.sum(rent => rent.after)
      and result.prepaid.refunded == result.refunds.sum()
  }

  claim if succeeds {
    every i, field in lease.fields { field.surrendered > 0 or result.refunds[i] == 0 }
  }

  fields = by_field(lease)
  yearly = combined(fields)
  proof rent_rules.fields_make_farms_rent(lease, farm, fields, yearly)

  loss = if has_own_rents(lease) {
    Loss.of_rent(fields, yearly)
  } else {
    Loss.of_area(lease.fields, farm)
  }

  prepaid = refund(lease.prepaid_rent, lease.taken_back_on, loss.total, loss.out_of)
  refunds = amounts.split(prepaid.refunded, loss.by_field, loss.total)
  Rents { yearly, by_field: fields, rates: rates(lease), prepaid, refunds }
}

// What a refund goes by: how much each field lost, and the farm, out of all that it had.
data Loss { by_field: List<Portion>, total: Int, out_of: Int }

fn Loss.of_rent(fields: [YearlyRent], farm: YearlyRent) -> Loss {
  by_field = fields.map(field => Portion(field.reduction.units))
  Loss { by_field, total: farm.reduction.units, out_of: farm.before.units }
}

fn Loss.of_area(fields: [Field], farm: Division) -> Loss {
  by_field = fields.map(field => Portion(field.surrendered.units))
  Loss { by_field, total: farm.surrendered.units, out_of: farm.original.units }
}

// Refunds `lost / whole` of what's unused.
fn refund(payments: [Prepayment], taken_back_on: Date, lost: Int, whole: Int) -> PrepaidRent
    fails TooLarge {
  proved require 0 <= lost <= whole and whole > 0

  claim if succeeds { result.refunded + result.carried_forward == result.unused }
  claim if succeeds { result.unused <= payments.sum(payment => payment.amount) }
  claim if succeeds and lost == 0 { result.refunded == 0 }
  claim if succeeds and lost == whole { result.carried_forward == 0 }
  claim if succeeds {
    result.unused.units == payments.sum(payment => cents_unused(payment, taken_back_on))
      and is_nearest(result.refunded.units, result.unused.units * lost, whole)
  }

  unused = amounts.total(payments.map(payment => unused_from(payment, taken_back_on)))
  refunded = amounts.share(unused, lost, whole)
  PrepaidRent { unused, refunded, carried_forward: unused - refunded }
}

// Returns the part of the payment that's for `day` and the days after it.
fn unused_from(payment: Prepayment, day: Date) -> Money {
  claim result <= payment.amount
  claim if day <= payment.first_day { result == payment.amount }
  claim if day > payment.last_day { result == 0 }
  claim result.units == cents_unused(payment, day)

  days = time.days_between(payment.first_day, payment.last_day) + 1
  days_used = time.days_between(payment.first_day, day).clamp(0, days)
  amounts.share(payment.amount, days - days_used, days)
}

// Returns a rent for each of the tenancy's fields. The fall and what's left are split separately,
// so that no spare cent takes rent off a field that's kept, or leaves any on one that's gone.
fn by_field(lease: Tenancy) -> List<YearlyRent> fails TooLarge {
  proved require makes_sense(lease)

  claim if succeeds {
    result.size == lease.fields.size
      and every i, field in lease.fields { is_rent_of(result[i], field, lease) }
  }

  claim if succeeds {
    result.sum(rent => rent.before) == lease.yearly_rent
      and result.sum(rent => rent.reduction.units) == farm_fall(lease)
      and result.sum(rent => rent.after.units) == lease.yearly_rent.units - farm_fall(lease)
  }

  claim if succeeds {
    every i, field in lease.fields { follows_the_land(result[i], field) }
  }

  shared = lease.yearly_rent - fixed_rents(lease)
  lost = lease.fields.map(field => portion_of(field, field.surrendered))
  kept = lease.fields.map(field => portion_of(field, field.division().retained))
  lost_total = amounts.total_portion(lost)
  kept_total = amounts.total_portion(kept)
  whole = amounts.total_portion([lost_total, kept_total])

  prove lost_total == all_lost(lease) and kept_total == all_kept(lease)
  proof rent_rules.shared_rent_is_carried(lease)

  // There may be no shared rent, and then no land need carry it.
  fall = if shared == 0 { 0 } else { amounts.share(shared, lost_total, whole) }
  prove fall.units == shared_fall(lease)

  falls = amounts.split(fall, lost, lost_total)
  rests = amounts.split(shared - fall, kept, kept_total)
  var rents = List<YearlyRent>()
  for i, field in lease.fields {
    invariant rents.size == i
    invariant every k in 0..i { follows_the_land(rents[k], lease.fields[k]) }
    invariant rents.sum(rent => rent.before.units)
      == rents.sum(rent => rent.reduction.units) + rents.sum(rent => rent.after.units)
    invariant every k in 0..i { is_rent_of(rents[k], lease.fields[k], lease) }
    invariant rents.sum(rent => rent.before.units)
      == lease.fields[..i].sum(done => done.fixed_rent?.units else 0)
        + falls[..i].sum().units
        + rests[..i].sum().units
    invariant rents.sum(rent => rent.reduction.units)
      == lease.fields[..i].sum(done => fixed_fall(done)) + falls[..i].sum().units

    prove lost[i] == lost_by(field) and kept[i] == kept_by(field)
    prove is_fair_share(falls[i], shared_fall(lease), lost_by(field), all_lost(lease))
    prove is_fair_share(
      rests[i],
      shared_cents(lease) - shared_fall(lease),
      kept_by(field),
      all_kept(lease),
    )
    prove field.fixed_rent is none or falls[i] == 0 and rests[i] == 0

    // Land that isn't there has no portion, and so gets no share.
    prove (field.surrendered > 0 or falls[i] == 0)
      and (field.surrendered < field.hectares or rests[i] == 0)

    // No part is more than the whole, so the field's two parts fit in an amount.
    prove falls[i] <= fall and rests[i] <= shared - fall

    rents.push(rent_of(field, falls[i], rests[i]))
  }

  rents
}

// `fall` and `rest` are the field's parts of the shared rent, which a fixed one has none of.
fn rent_of(field: Field, fall: Money, rest: Money) -> YearlyRent {
  proved require field.has_sound_areas() and fall.units + rest.units <= Int.max_value()

  claim result.before == result.reduction + result.after
  claim if (field.surrendered > 0 or fall == 0)
      and (field.surrendered < field.hectares or rest == 0) {
    follows_the_land(result, field)
  }

  claim if field.fixed_rent is some(fixed) {
    result.before == fixed and result.reduction.units == fixed_fall(field)
  } else {
    result.reduction == fall and result.after == rest
  }

  fixed = field.fixed_rent
    else return YearlyRent { before: fall + rest, reduction: fall, after: rest }

  reduction = field.division().surrendered_share(fixed)
  YearlyRent { before: fixed, reduction, after: fixed - reduction }
}

fn combined(rents: [YearlyRent]) -> YearlyRent fails TooLarge {
  claim if succeeds {
    result.before == rents.sum(rent => rent.before)
      and result.reduction == rents.sum(rent => rent.reduction)
      and result.after == rents.sum(rent => rent.after)
  }

  YearlyRent {
    before: amounts.total(rents.map(rent => rent.before)),
    reduction: amounts.total(rents.map(rent => rent.reduction)),
    after: amounts.total(rents.map(rent => rent.after)),
  }
}

// Returns none if no field has a rate.
fn rates(lease: Tenancy) -> RentRates? fails TooLarge {
  proved require has_sound_rents(lease)

  claim if succeeds { are_rates_of(result, lease) }

  if not has_rates(lease) { return none }

  exact = amounts.total_portion(lease.fields.map(field => portion_of(field, field.hectares)))
  cents = Int.of(exact.div_round(one_hectare.units, :half_up) else never) else fail TooLarge {}
  RentRates { total: Balance.units(cents), shared: lease.yearly_rent - fixed_rents(lease) }
}

pub fn fixed_rents(lease: Tenancy) -> Money fails TooLarge {
  claim if succeeds {
    result.units == lease.yearly_rent.units - shared_cents(lease)
  }

  claim if fails { shared_cents(lease) < 0 }

  amounts.total(lease.fields.map(field => field.fixed_rent else 0))
}

// Returns what this much of the field counts for in the shared rent. Either every field that shares
// it has a rate or none does, so an area is never weighed against an area times a rate.
pub fn portion_of(field: Field, area: Hectares) -> Portion {
  claim result == area.units * weight(field)

  if field.fixed_rent is not none { return 0 }
  rate = field.rent_per_hectare else return area.units
  i128(area.units) * rate.units
}

pub fn has_own_rents(lease: Tenancy) -> Bool {
  claim result == not goes_by_area(lease)

  lease.fields.any(field => has_own_rent(field))
}

pub fn has_own_rent(field: Field) -> Bool {
  field.fixed_rent is not none or field.rent_per_hectare is not none
}

pub fn has_rates(lease: Tenancy) -> Bool {
  lease.fields.any(field => field.rent_per_hectare is not none)
}
