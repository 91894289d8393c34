// Works out each field's yearly rent, and how far it falls when land is surrendered.
import json { Json }
import ./amounts { Money, Portion, TooLarge, is_fair_share, nearest }
import ./tenancy { Field, Tenancy }

pub data YearlyRent is Json { before: Money, reduction: Money, after: Money }

// The rule for the fall in the farm's rent, as the claims state it.
pub spec fn cents_of_fall(lease: Tenancy) -> Int {
  nearest(lease.yearly_rent.units * all_lost(lease), all_lost(lease) + all_kept(lease))
}

spec fn all_lost(lease: Tenancy) -> Int { lease.fields.sum(field => field.surrendered.units) }

spec fn all_kept(lease: Tenancy) -> Int {
  lease.fields.sum(field => field.hectares.units - field.surrendered.units)
}

// The rule for a field's rent, as the claims state it.
internal spec fn YearlyRent.is_rent_of(self, field: Field, lease: Tenancy) -> Bool {
  fall = cents_of_fall(lease)
  kept = field.hectares.units - field.surrendered.units
  @before == @reduction + @after
    and is_fair_share(@reduction, fall, field.surrendered.units, all_lost(lease))
    and is_fair_share(@after, lease.yearly_rent.units - fall, kept, all_kept(lease))
}

// Returns a rent for each of the tenancy's fields. The fall and what's left are split separately,
// so that no spare cent takes rent off a field that's kept, or leaves any on one that's gone.
pub fn by_field(lease: Tenancy) -> List<YearlyRent> fails TooLarge {
  proved require lease.makes_sense()

  claim if succeeds {
    result.size == lease.fields.size
      and every i, field in lease.fields { result[i].is_rent_of(field, lease) }
  }

  claim if succeeds {
    result.sum(rent => rent.before) == lease.yearly_rent
      and result.sum(rent => rent.reduction.units) == cents_of_fall(lease)
  }

  lost = lease.fields.map(field => Portion(field.surrendered.units))
  kept = lease.fields.map(field => Portion((field.hectares - field.surrendered).units))
  lost_total = amounts.total_portion(lost)
  kept_total = amounts.total_portion(kept)
  fall =
    amounts.share(lease.yearly_rent, lost_total, amounts.total_portion([lost_total, kept_total]))

  falls = amounts.split(fall, lost, lost_total)
  rests = amounts.split(lease.yearly_rent - fall, kept, kept_total)
  List.filled_by(lease.fields.size, i => YearlyRent {
    before: falls[i] + rests[i],
    reduction: falls[i],
    after: rests[i],
  })
}

pub fn combined(rents: [YearlyRent]) -> YearlyRent fails TooLarge {
  claim if succeeds {
    result.before == rents.sum(rent => rent.before)
      and result.reduction == rents.sum(rent => rent.reduction)
      and result.after == rents.sum(rent => rent.after)
  }

  YearlyRent {
    before: amounts.total(rents.map(rent => rent.before)),
    reduction: amounts.total(rents.map(rent => rent.reduction)),
    after: amounts.total(rents.map(rent => rent.after)),
  }
}
