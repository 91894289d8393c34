// Works out each field's yearly rent, and how far it falls when land is surrendered.
import json { Json }
import ./amounts { Hectares, Money, Portion, TooLarge, is_fair_share, nearest }
import ./tenancy { Field, Tenancy }

pub data YearlyRent is Json { before: Money, reduction: Money, after: Money }

// The rule for the fall in the shared rent, as the claims state it.
pub spec fn shared_fall(lease: Tenancy) -> Int {
  nearest(lease.shared_cents() * all_lost(lease), all_lost(lease) + all_kept(lease))
}

spec fn lost_by(field: Field) -> Int { field.surrendered.units * field.weight() }

spec fn kept_by(field: Field) -> Int {
  (field.hectares.units - field.surrendered.units) * field.weight()
}

spec fn all_lost(lease: Tenancy) -> Int { lease.fields.sum(field => lost_by(field)) }

spec fn all_kept(lease: Tenancy) -> Int { lease.fields.sum(field => kept_by(field)) }

// The rule for the fall in a fixed rent, as the claims state it.
spec fn fixed_fall(field: Field) -> Int {
  fixed = field.fixed_rent else return 0
  nearest(fixed.units * field.surrendered.units, field.hectares.units)
}

pub spec fn farm_fall(lease: Tenancy) -> Int {
  lease.fields.sum(field => fixed_fall(field)) + shared_fall(lease)
}

// The rule for a field's rent, as the claims state it.
internal spec fn YearlyRent.is_rent_of(self, field: Field, lease: Tenancy) -> Bool {
  fall = shared_fall(lease)
  @before == @reduction + @after
    and if field.fixed_rent is some(fixed) {
      @before == fixed and @reduction.units == fixed_fall(field)
    } else {
      is_fair_share(@reduction, fall, lost_by(field), all_lost(lease))
        and is_fair_share(@after, lease.shared_cents() - fall, kept_by(field), all_kept(lease))
    }
}

// Returns a rent for each of the tenancy's fields. The fall and what's left are split separately,
// so that no spare cent takes rent off a field that's kept, or leaves any on one that's gone.
pub fn by_field(lease: Tenancy) -> List<YearlyRent> fails TooLarge {
  proved require lease.makes_sense()

  claim if succeeds {
    result.size == lease.fields.size
      and every i, field in lease.fields { result[i].is_rent_of(field, lease) }
  }

  claim if succeeds {
    result.sum(rent => rent.before) == lease.yearly_rent
      and result.sum(rent => rent.reduction.units) == farm_fall(lease)
  }

  shared = lease.yearly_rent - lease.fixed_rents()
  lost = lease.fields.map(field => portion(field, field.surrendered))
  kept = lease.fields.map(field => portion(field, field.division().retained))
  lost_total = amounts.total_portion(lost)
  kept_total = amounts.total_portion(kept)
  whole = amounts.total_portion([lost_total, kept_total])

  // There may be no shared rent, and then no land need carry it.
  fall = if shared == 0 { 0 } else { amounts.share(shared, lost_total, whole) }
  falls = amounts.split(fall, lost, lost_total)
  rests = amounts.split(shared - fall, kept, kept_total)
  List.filled_by(lease.fields.size, i => rent_of(lease.fields[i], falls[i], rests[i]))
}

// Returns what this much of a field counts for in the shared rent.
fn portion(field: Field, area: Hectares) -> Portion {
  claim result == area.units * field.weight()

  if field.fixed_rent is none { area.units } else { 0 }
}

// `fall` and `rest` are the field's parts of the shared rent, which a fixed one has none of.
fn rent_of(field: Field, fall: Money, rest: Money) -> YearlyRent {
  proved require field.has_sound_areas() and fall.units + rest.units <= Int.max_value()

  fixed = field.fixed_rent
    else return YearlyRent { before: fall + rest, reduction: fall, after: rest }

  reduction = field.division().surrendered_share(fixed)
  YearlyRent { before: fixed, reduction, after: fixed - reduction }
}

pub fn combined(rents: [YearlyRent]) -> YearlyRent fails TooLarge {
  claim if succeeds {
    result.before == rents.sum(rent => rent.before)
      and result.reduction == rents.sum(rent => rent.reduction)
      and result.after == rents.sum(rent => rent.after)
  }

  YearlyRent {
    before: amounts.total(rents.map(rent => rent.before)),
    reduction: amounts.total(rents.map(rent => rent.reduction)),
    after: amounts.total(rents.map(rent => rent.after)),
  }
}
