// The rules for rent. rent.stet is proved to follow them.
import time { Date }
import ../amounts { is_fair_share, is_nearest, nearest }
import ../land { Division }
import ../rent { RentRates, Rents, YearlyRent }
import ../results { FieldSettlement, Settlement }
import ../rotation { Breach }
import ../settlement { settle }
import ../tenancy { Field, Prepayment, Tenancy }
import ./land_rules { is_land_of }
import ./promise_rules { are_breaches_of }
import ./tenancy_rules { has_sound_promises, has_sound_rents }

pub spec fn hold(settled: Settlement, lease: Tenancy) -> Bool {
  are_rents_of(rents_in(settled), lease, settled.hectares) and rents_add_up(settled)
}

// The fields' rents and refunds add up exactly to the farm's.
spec fn rents_add_up(settled: Settlement) -> Bool {
  settled.yearly_rent.before == settled.fields.sum(field => field.yearly_rent.before)
    and settled.yearly_rent.reduction == settled.fields.sum(field => field.yearly_rent.reduction)
    and settled.yearly_rent.after == settled.fields.sum(field => field.yearly_rent.after)
    and settled.prepaid_rent.refunded == settled.fields.sum(field => field.rent_refund)
}

spec fn rents_in(settled: Settlement) -> Rents {
  Rents {
    yearly: settled.yearly_rent,
    by_field: settled.fields.map(field => field.yearly_rent),
    rates: settled.rent_rates,
    prepaid: settled.prepaid_rent,
    refunds: settled.fields.map(field => field.rent_refund),
  }
}

// `farm` is all of the tenancy's land.
pub spec fn are_rents_of(rents: Rents, lease: Tenancy, farm: Division) -> Bool {
  is_farms_rent(rents.yearly, lease, farm)
    and are_fields_rents(rents, lease)
    and are_rates_of(rents.rates, lease)
    and accounts_for_prepaid_rent(rents, lease)
    and if goes_by_area(lease) {
      refunds_by_area(rents, lease, farm)
    } else {
      refunds_by_rent(rents, lease)
    }
}

// The yearly rent falls by the fall in each fixed rent, and that in the shared rent. If no field
// has a rent of its own, that's in proportion to the area, to the nearest cent. The tenant pays no
// rent if no land is left.
pub spec fn is_farms_rent(rent: YearlyRent, lease: Tenancy, farm: Division) -> Bool {
  rent.before == lease.yearly_rent
    and rent.reduction + rent.after == lease.yearly_rent
    and rent.reduction.units == farm_fall(lease)
    and (not goes_by_area(lease)
      or farm.is_surrendered_share(rent.reduction, of: lease.yearly_rent))
    and (farm.retained > 0 or rent.after == 0)
}

// Each field has the rent that the rule gives it.
spec fn are_fields_rents(rents: Rents, lease: Tenancy) -> Bool {
  rents.by_field.size == lease.fields.size and every i, field in lease.fields {
    is_rent_of(rents.by_field[i], field, lease) and follows_the_land(rents.by_field[i], field)
  }
}

// What isn't refunded of the unused rent is carried forward. The tenant never gets back more rent
// than was prepaid.
spec fn accounts_for_prepaid_rent(rents: Rents, lease: Tenancy) -> Bool {
  prepaid = rents.prepaid
  prepaid.unused.units == lease.prepaid_rent.sum(paid => cents_unused(paid, lease.taken_back_on))
    and prepaid.refunded + prepaid.carried_forward == prepaid.unused
    and prepaid.refunded <= lease.prepaid_rent.sum(paid => paid.amount)
}

// The refund is the surrendered land's share, and each field's is within a cent of its own share.
spec fn refunds_by_area(rents: Rents, lease: Tenancy, farm: Division) -> Bool {
  refunded = rents.prepaid.refunded
  farm.is_surrendered_share(refunded, of: rents.prepaid.unused)
    and rents.refunds.size == lease.fields.size
    and every i, field in lease.fields {
      is_fair_share(
        rents.refunds[i],
        refunded.units,
        field.surrendered.units,
        farm.surrendered.units,
      )
    }
}

// Both go by the fall in rent, so land whose rent doesn't fall gets nothing.
spec fn refunds_by_rent(rents: Rents, lease: Tenancy) -> Bool {
  refunded = rents.prepaid.refunded
  fall = rents.yearly.reduction
  is_nearest(refunded.units, rents.prepaid.unused.units * fall.units, lease.yearly_rent.units)
    and rents.refunds.size == rents.by_field.size
    and every i, rent in rents.by_field {
      is_fair_share(rents.refunds[i], refunded.units, rent.reduction.units, fall.units)
    }
}

// What's unused of a prepayment goes by the days that are left, out of those paid for.
pub spec fn cents_unused(payment: Prepayment, day: Date) -> Int {
  if day > payment.last_day { return 0 }
  if day <= payment.first_day { return payment.amount.units }

  days_left = time.days_between(day, payment.last_day) + 1
  nearest(
    payment.amount.units * days_left,
    time.days_between(payment.first_day, payment.last_day) + 1,
  )
}

pub spec fn goes_by_area(lease: Tenancy) -> Bool {
  lease.fields.all(field => field.fixed_rent is none and field.rent_per_hectare is none)
}

// A fixed rent falls by itself. Any other field has its share of the fall in the shared rent, and
// of what's left of it.
pub spec fn is_rent_of(rent: YearlyRent, field: Field, lease: Tenancy) -> Bool {
  opaque
  fall = shared_fall(lease)
  rent.before == rent.reduction + rent.after
    and if field.fixed_rent is some(fixed) {
      rent.before == fixed and rent.reduction.units == fixed_fall(field)
    } else {
      is_fair_share(rent.reduction, fall, lost_by(field), all_lost(lease))
        and is_fair_share(rent.after, shared_cents(lease) - fall, kept_by(field), all_kept(lease))
    }
}

// No rent comes off a field that's kept whole, or stays on one that's gone, and a fixed rent that's
// kept whole stays exactly as agreed, whatever other land goes.
pub spec fn follows_the_land(rent: YearlyRent, field: Field) -> Bool {
  agreed = field.fixed_rent else rent.before
  rent.before == agreed
    and (field.surrendered > 0 or rent.reduction == 0 and rent.after == agreed)
    and (field.surrendered < field.hectares or rent.after == 0)
}

pub spec fn farm_fall(lease: Tenancy) -> Int {
  opaque
  lease.fields.sum(field => fixed_fall(field)) + shared_fall(lease)
}

// A fixed rent falls in proportion to its own field's area.
pub spec fn fixed_fall(field: Field) -> Int {
  fixed = field.fixed_rent else return 0
  nearest(fixed.units * field.surrendered.units, field.hectares.units)
}

// The shared rent falls by the part that the surrendered land carries.
pub spec fn shared_fall(lease: Tenancy) -> Int {
  nearest(shared_cents(lease) * all_lost(lease), all_lost(lease) + all_kept(lease))
}

// What the fixed rents leave of the yearly rent.
pub spec fn shared_cents(lease: Tenancy) -> Int {
  lease.yearly_rent.units - lease.fields.sum(field => field.fixed_rent?.units else 0)
}

// What each of the field's square meters counts for in the shared rent.
pub spec fn weight(field: Field) -> Int {
  if field.fixed_rent is not none { return 0 }
  field.rent_per_hectare?.units else 1
}

pub spec fn lost_by(field: Field) -> Int { field.surrendered.units * weight(field) }

pub spec fn kept_by(field: Field) -> Int {
  (field.hectares.units - field.surrendered.units) * weight(field)
}

pub spec fn all_lost(lease: Tenancy) -> Int { lease.fields.sum(field => lost_by(field)) }

pub spec fn all_kept(lease: Tenancy) -> Int { lease.fields.sum(field => kept_by(field)) }

// The rates' total and the shared rent are shown just if some field has a rate.
pub spec fn are_rates_of(shown: RentRates?, lease: Tenancy) -> Bool {
  opaque
  exact = lease.fields.sum(field => field.hectares.units * (field.rent_per_hectare?.units else 0))
  rates = shown else return lease.fields.all(field => field.rent_per_hectare is none)
  lease.fields.any(field => field.rent_per_hectare is not none)
    and is_nearest(rates.total.units, exact, amounts.square_meters_per_hectare)
    and rates.shared.units == shared_cents(lease)
}

// Once each field has its own rent and refund, what's true of those lists is true of the fields.
pub proof fn fields_carry_the_rents(fields: [FieldSettlement], rents: Rents) {
  require fields.size == rents.by_field.size and fields.size == rents.refunds.size
  require every i, field in fields {
    field.yearly_rent == rents.by_field[i] and field.rent_refund == rents.refunds[i]
  }

  claim fields.map(field => field.yearly_rent) == rents.by_field
  claim fields.map(field => field.rent_refund) == rents.refunds
  claim fields.sum(field => field.yearly_rent.before) == rents.by_field.sum(rent => rent.before)
  claim fields.sum(field => field.yearly_rent.reduction)
    == rents.by_field.sum(rent => rent.reduction)
  claim fields.sum(field => field.yearly_rent.after) == rents.by_field.sum(rent => rent.after)
  claim fields.sum(field => field.rent_refund) == rents.refunds.sum()
}

// The rents that `by_field` gives come to the farm's.
pub proof fn fields_make_farms_rent(
  lease: Tenancy,
  farm: Division,
  fields: [YearlyRent],
  rent: YearlyRent,
) {
  require is_land_of(farm, lease) and lease.fields.all(field => field.has_sound_areas())
  require fields.size == lease.fields.size
  require every i, field in lease.fields { follows_the_land(fields[i], field) }
  require rent.before == lease.yearly_rent and rent.reduction + rent.after == lease.yearly_rent
  require rent.reduction.units == farm_fall(lease) and rent.after == fields.sum(part => part.after)

  claim is_farms_rent(rent, lease, farm)

  if goes_by_area(lease) { falls_by_area(lease, farm) }
}

// If no field has a rent of its own, the farm's rent falls in proportion to its area.
proof fn falls_by_area(lease: Tenancy, farm: Division) {
  require goes_by_area(lease) and is_land_of(farm, lease)

  claim is_nearest(
    farm_fall(lease),
    lease.yearly_rent.units * farm.surrendered.units,
    farm.original.units,
  )

  prove every field in lease.fields { weight(field) == 1 and fixed_fall(field) == 0 }
  prove shared_cents(lease) == lease.yearly_rent.units

  prove all_lost(lease) == farm.surrendered.units
  prove all_kept(lease) == farm.retained.units
}

pub proof fn shared_rent_is_carried(lease: Tenancy) {
  require has_sound_rents(lease) and lease.fields.all(field => field.has_sound_areas())

  claim shared_cents(lease) == 0 or all_lost(lease) + all_kept(lease) > 0
}

// However the rent is divided among the fields, each has the same crop, treatments and deductions.
pub proof fn own_rents_change_no_other_item(one: Tenancy, other: Tenancy, i: Int) {
  require differ_only_in_rent(one, other, i)

  claim if settle(one) returns first and settle(other) returns second {
    first.fields[i].standing_crop == second.fields[i].standing_crop
  }

  claim if settle(one) returns first and settle(other) returns second {
    every j in 0..one.fields[i].treatments.size {
      first.fields[i].treatments[j].value == second.fields[i].treatments[j].value
    }
  }

  // The two can be swapped, so neither has a breach that the other lacks.
  claim if settle(one) returns first and settle(other) returns second {
    every breach in first.fields[i].breaches { second.fields[i].breaches.has(breach) }
  }

  if settle(one) returns first and settle(other) returns second {
    same_field_has_same_breaches(first.fields[i].breaches, second.fields[i].breaches, one, other, i)
  }
}

// The terms are the same, and so is the field at `i`, apart from its rent. The others may differ.
pub spec fn differ_only_in_rent(one: Tenancy, other: Tenancy, i: Int) -> Bool {
  field = one.fields.get(i) else return false
  twin = other.fields.get(i) else return false
  identical(other, Tenancy { ..one, fields: other.fields })
    and twin
      == Field { ..field, fixed_rent: twin.fixed_rent, rent_per_hectare: twin.rent_per_hectare }
}

proof fn same_field_has_same_breaches(
  first: [Breach],
  second: [Breach],
  one: Tenancy,
  other: Tenancy,
  i: Int,
) {
  require differ_only_in_rent(one, other, i) and has_sound_promises(one)

  require are_breaches_of(first, one, one.fields[i])
    and are_breaches_of(second, other, other.fields[i])

  claim every breach in first { second.has(breach) }

  // A breach names its promise, and that name gives just one rate.
  prove every a in one.promises {
    every b in one.promises {
      if a.name == b.name { a.deduction_per_hectare == b.deduction_per_hectare }
    }
  }
}
