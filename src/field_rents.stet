// Works out each field's yearly rent, and how far it falls when land is surrendered.
import json { Json }
import ./amounts { Balance, Money, TooLarge, is_fair_share, is_nearest, nearest }
import ./tenancy { Field, Tenancy }

pub data YearlyRent is Json { before: Money, reduction: Money, after: Money }

// The two needn't be equal, as after a rent review. If they're far apart, a rate may be mistyped.
pub data RentRates is Json {
  total: Money,   // Each field's hectares times its rate.
  shared: Money,  // What the fixed rents leave of the yearly rent.
}

// The rule for the fall in the shared rent, as the claims state it.
pub spec fn shared_fall(lease: Tenancy) -> Int {
  nearest(lease.shared_cents() * all_lost(lease), all_lost(lease) + all_kept(lease))
}

spec fn lost_by(field: Field) -> Int { field.surrendered.units * field.weight() }

spec fn kept_by(field: Field) -> Int {
  (field.hectares.units - field.surrendered.units) * field.weight()
}

spec fn all_lost(lease: Tenancy) -> Int { lease.fields.sum(field => lost_by(field)) }

spec fn all_kept(lease: Tenancy) -> Int { lease.fields.sum(field => kept_by(field)) }

// The rule for the fall in a fixed rent, as the claims state it.
spec fn fixed_fall(field: Field) -> Int {
  fixed = field.fixed_rent else return 0
  nearest(fixed.units * field.surrendered.units, field.hectares.units)
}

pub spec fn farm_fall(lease: Tenancy) -> Int {
  lease.fields.sum(field => fixed_fall(field)) + shared_fall(lease)
}

// The rule for a field's rent, as the claims state it.
internal spec fn YearlyRent.is_rent_of(self, field: Field, lease: Tenancy) -> Bool {
  fall = shared_fall(lease)
  @before == @reduction + @after
    and if field.fixed_rent is some(fixed) {
      @before == fixed and @reduction.units == fixed_fall(field)
    } else {
      is_fair_share(@reduction, fall, lost_by(field), all_lost(lease))
        and is_fair_share(@after, lease.shared_cents() - fall, kept_by(field), all_kept(lease))
    }
}

// Returns a rent for each of the tenancy's fields. The fall and what's left are split separately,
// so that no spare cent takes rent off a field that's kept, or leaves any on one that's gone.
pub fn by_field(lease: Tenancy) -> List<YearlyRent> fails TooLarge {
  proved require lease.makes_sense()

  claim if succeeds {
    result.size == lease.fields.size
      and every i, field in lease.fields { result[i].is_rent_of(field, lease) }
  }

  claim if succeeds {
    result.sum(rent => rent.before) == lease.yearly_rent
      and result.sum(rent => rent.reduction.units) == farm_fall(lease)
  }

  shared = lease.yearly_rent - lease.fixed_rents()
  lost = lease.fields.map(field => field.portion_of(field.surrendered))
  kept = lease.fields.map(field => field.portion_of(field.division().retained))
  lost_total = amounts.total_portion(lost)
  kept_total = amounts.total_portion(kept)
  whole = amounts.total_portion([lost_total, kept_total])

  // There may be no shared rent, and then no land need carry it.
  fall = if shared == 0 { 0 } else { amounts.share(shared, lost_total, whole) }
  falls = amounts.split(fall, lost, lost_total)
  rests = amounts.split(shared - fall, kept, kept_total)
  List.filled_by(lease.fields.size, i => rent_of(lease.fields[i], falls[i], rests[i]))
}

// `fall` and `rest` are the field's parts of the shared rent, which a fixed one has none of.
fn rent_of(field: Field, fall: Money, rest: Money) -> YearlyRent {
  proved require field.has_sound_areas() and fall.units + rest.units <= Int.max_value()

  fixed = field.fixed_rent
    else return YearlyRent { before: fall + rest, reduction: fall, after: rest }

  reduction = field.division().surrendered_share(fixed)
  YearlyRent { before: fixed, reduction, after: fixed - reduction }
}

pub fn combined(rents: [YearlyRent]) -> YearlyRent fails TooLarge {
  claim if succeeds {
    result.before == rents.sum(rent => rent.before)
      and result.reduction == rents.sum(rent => rent.reduction)
      and result.after == rents.sum(rent => rent.after)
  }

  YearlyRent {
    before: amounts.total(rents.map(rent => rent.before)),
    reduction: amounts.total(rents.map(rent => rent.reduction)),
    after: amounts.total(rents.map(rent => rent.after)),
  }
}

// The rule for the rates that a settlement shows, as the claims state it.
pub spec fn are_rates_of(shown: RentRates?, lease: Tenancy) -> Bool {
  exact = lease.fields.sum(field => field.hectares.units * (field.rent_per_hectare?.units else 0))
  rates = shown else return lease.fields.all(field => field.rent_per_hectare is none)
  lease.fields.any(field => field.rent_per_hectare is not none)
    and is_nearest(rates.total.units, exact, 10_000)
    and rates.shared.units == lease.shared_cents()
}

// Returns none if no field has a rate.
pub fn rates(lease: Tenancy) -> RentRates? fails TooLarge {
  proved require lease.has_sound_rents()

  claim if succeeds { are_rates_of(result, lease) }

  if not lease.has_rates() { return none }

  // A hectare is 10,000 units.
  exact = amounts.total_portion(lease.fields.map(field => field.portion_of(field.hectares)))
  cents = Int.of(exact.div_round(10_000, :half_up) else never) else fail TooLarge {}
  RentRates { total: Balance.units(cents), shared: lease.yearly_rent - lease.fixed_rents() }
}
