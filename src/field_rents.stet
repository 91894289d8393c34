// Works out each field's yearly rent, and how far it falls when land is surrendered.
import json { Json }
import ./amounts { Balance, Hectares, Money, TooLarge, is_fair_share, is_nearest, nearest }
import ./land { Division }
import ./rules/tenancy_rules { has_sound_rents, makes_sense }
import ./tenancy { Field, Tenancy }

const one_hectare: Hectares = 1

pub data YearlyRent is Json { before: Money, reduction: Money, after: Money }

// The two needn't be equal, as after a rent review. If they're far apart, a rate may be mistyped.
pub data RentRates is Json {
  total: Money,   // Each field's hectares times its rate.
  shared: Money,  // What the fixed rents leave of the yearly rent.
}

// The rule for the fall in the shared rent, as the claims state it.
pub spec fn shared_fall(lease: Tenancy) -> Int {
  nearest(lease.shared_cents() * all_lost(lease), all_lost(lease) + all_kept(lease))
}

spec fn lost_by(field: Field) -> Int { field.surrendered.units * field.weight() }

spec fn kept_by(field: Field) -> Int {
  (field.hectares.units - field.surrendered.units) * field.weight()
}

spec fn all_lost(lease: Tenancy) -> Int { lease.fields.sum(field => lost_by(field)) }

spec fn all_kept(lease: Tenancy) -> Int { lease.fields.sum(field => kept_by(field)) }

// The rule for the fall in a fixed rent, as the claims state it.
spec fn fixed_fall(field: Field) -> Int {
  fixed = field.fixed_rent else return 0
  nearest(fixed.units * field.surrendered.units, field.hectares.units)
}

pub spec fn farm_fall(lease: Tenancy) -> Int {
  opaque
  lease.fields.sum(field => fixed_fall(field)) + shared_fall(lease)
}

// The rule for a field's rent, as the claims state it.
internal spec fn YearlyRent.is_rent_of(self, field: Field, lease: Tenancy) -> Bool {
  opaque
  fall = shared_fall(lease)
  @before == @reduction + @after
    and if field.fixed_rent is some(fixed) {
      @before == fixed and @reduction.units == fixed_fall(field)
    } else {
      is_fair_share(@reduction, fall, lost_by(field), all_lost(lease))
        and is_fair_share(@after, lease.shared_cents() - fall, kept_by(field), all_kept(lease))
    }
}

// No rent comes off a field that's kept whole, or stays on one that's gone, and a fixed rent that's
// kept whole stays exactly as agreed, whatever other land goes.
internal spec fn YearlyRent.follows_the_land(self, field: Field) -> Bool {
  agreed = field.fixed_rent else @before
  @before == agreed
    and (field.surrendered > 0 or @reduction == 0 and @after == agreed)
    and (field.surrendered < field.hectares or @after == 0)
}

// If no field has a rent of its own, the farm's rent falls in proportion to its area.
pub proof fn falls_by_area(lease: Tenancy, farm: Division) {
  require lease.goes_by_area()
  require farm.original == lease.fields.sum(field => field.hectares)
  require farm.surrendered == lease.fields.sum(field => field.surrendered)

  claim is_nearest(
    farm_fall(lease),
    lease.yearly_rent.units * farm.surrendered.units,
    farm.original.units,
  )

  prove every field in lease.fields { field.weight() == 1 and fixed_fall(field) == 0 }
  prove lease.shared_cents() == lease.yearly_rent.units

  prove all_lost(lease) == farm.surrendered.units
  prove all_kept(lease) == farm.retained.units
}

proof fn shared_rent_is_carried(lease: Tenancy) {
  require has_sound_rents(lease) and lease.fields.all(field => field.has_sound_areas())

  claim lease.shared_cents() == 0 or all_lost(lease) + all_kept(lease) > 0
}

// Returns a rent for each of the tenancy's fields. The fall and what's left are split separately,
// so that no spare cent takes rent off a field that's kept, or leaves any on one that's gone.
pub fn by_field(lease: Tenancy) -> List<YearlyRent> fails TooLarge {
  proved require makes_sense(lease)

  claim if succeeds {
    result.size == lease.fields.size
      and every i, field in lease.fields { result[i].is_rent_of(field, lease) }
  }

  claim if succeeds {
    result.sum(rent => rent.before) == lease.yearly_rent
      and result.sum(rent => rent.reduction.units) == farm_fall(lease)
      and result.sum(rent => rent.after.units) == lease.yearly_rent.units - farm_fall(lease)
  }

  claim if succeeds {
    every i, field in lease.fields { result[i].follows_the_land(field) }
  }

  shared = lease.yearly_rent - lease.fixed_rents()
  lost = lease.fields.map(field => field.portion_of(field.surrendered))
  kept = lease.fields.map(field => field.portion_of(field.division().retained))
  lost_total = amounts.total_portion(lost)
  kept_total = amounts.total_portion(kept)
  whole = amounts.total_portion([lost_total, kept_total])

  prove lost_total == all_lost(lease) and kept_total == all_kept(lease)
  proof shared_rent_is_carried(lease)

  // There may be no shared rent, and then no land need carry it.
  fall = if shared == 0 { 0 } else { amounts.share(shared, lost_total, whole) }
  prove fall.units == shared_fall(lease)

  falls = amounts.split(fall, lost, lost_total)
  rests = amounts.split(shared - fall, kept, kept_total)
  var rents = List<YearlyRent>()
  for i, field in lease.fields {
    invariant rents.size == i
    invariant every k in 0..i { rents[k].follows_the_land(lease.fields[k]) }
    invariant rents.sum(rent => rent.before.units)
      == rents.sum(rent => rent.reduction.units) + rents.sum(rent => rent.after.units)
    invariant every k in 0..i { rents[k].is_rent_of(lease.fields[k], lease) }
    invariant rents.sum(rent => rent.before.units)
      == lease.fields[..i].sum(done => done.fixed_rent?.units else 0)
        + falls[..i].sum().units
        + rests[..i].sum().units
    invariant rents.sum(rent => rent.reduction.units)
      == lease.fields[..i].sum(done => fixed_fall(done)) + falls[..i].sum().units

    prove lost[i] == lost_by(field) and kept[i] == kept_by(field)
    prove is_fair_share(falls[i], shared_fall(lease), lost_by(field), all_lost(lease))
    prove is_fair_share(
      rests[i],
      lease.shared_cents() - shared_fall(lease),
      kept_by(field),
      all_kept(lease),
    )
    prove field.fixed_rent is none or falls[i] == 0 and rests[i] == 0

    // Land that isn't there has no portion, and so gets no share.
    prove (field.surrendered > 0 or falls[i] == 0)
      and (field.surrendered < field.hectares or rests[i] == 0)

    rents.push(rent_of(field, falls[i], rests[i]))
  }

  rents
}

// `fall` and `rest` are the field's parts of the shared rent, which a fixed one has none of.
fn rent_of(field: Field, fall: Money, rest: Money) -> YearlyRent {
  proved require field.has_sound_areas() and fall.units + rest.units <= Int.max_value()

  claim result.before == result.reduction + result.after
  claim if (field.surrendered > 0 or fall == 0)
      and (field.surrendered < field.hectares or rest == 0) {
    result.follows_the_land(field)
  }

  claim if field.fixed_rent is some(fixed) {
    result.before == fixed and result.reduction.units == fixed_fall(field)
  } else {
    result.reduction == fall and result.after == rest
  }

  fixed = field.fixed_rent
    else return YearlyRent { before: fall + rest, reduction: fall, after: rest }

  reduction = field.division().surrendered_share(fixed)
  YearlyRent { before: fixed, reduction, after: fixed - reduction }
}

pub fn combined(rents: [YearlyRent]) -> YearlyRent fails TooLarge {
  claim if succeeds {
    result.before == rents.sum(rent => rent.before)
      and result.reduction == rents.sum(rent => rent.reduction)
      and result.after == rents.sum(rent => rent.after)
  }

  YearlyRent {
    before: amounts.total(rents.map(rent => rent.before)),
    reduction: amounts.total(rents.map(rent => rent.reduction)),
    after: amounts.total(rents.map(rent => rent.after)),
  }
}

// The rule for the rates that a settlement shows, as the claims state it.
pub spec fn are_rates_of(shown: RentRates?, lease: Tenancy) -> Bool {
  opaque
  exact = lease.fields.sum(field => field.hectares.units * (field.rent_per_hectare?.units else 0))
  rates = shown else return lease.fields.all(field => field.rent_per_hectare is none)
  lease.fields.any(field => field.rent_per_hectare is not none)
    and is_nearest(rates.total.units, exact, amounts.square_meters_per_hectare)
    and rates.shared.units == lease.shared_cents()
}

// Returns none if no field has a rate.
pub fn rates(lease: Tenancy) -> RentRates? fails TooLarge {
  proved require has_sound_rents(lease)

  claim if succeeds { are_rates_of(result, lease) }

  if not lease.has_rates() { return none }

  exact = amounts.total_portion(lease.fields.map(field => field.portion_of(field.hectares)))
  cents = Int.of(exact.div_round(one_hectare.units, :half_up) else never) else fail TooLarge {}
  RentRates { total: Balance.units(cents), shared: lease.yearly_rent - lease.fixed_rents() }
}
