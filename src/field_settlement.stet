// Settles one field: its standing crop, its treatments and its broken promises.

must only panic explicitly

import ./amounts { Money, TooLarge }
import ./rent { YearlyRent }
import ./results { FieldSettlement, Totals }
import ./rotation { Breach, Cropping, GrownCrop }
import ./rules/crop_rules { pays_for_crop }
import ./rules/land_rules { is_division_of }
import ./rules/promise_rules { are_breaches_of, charges_only_breaches, grown_in, misses_no_breach }
import ./rules/tenancy_rules { can_settle, can_value, has_sound_promises }
import ./rules/total_rules { field_adds_up, is_empty_if_kept }
import ./rules/treatment_rules { cents_due, pays_for_treatments }
import ./tenancy { Field, Tenancy }
import ./treatments { History, Treatment, TreatmentItem }

// The field's rent and its refund depend on the other fields, so they're worked out first.
pub fn settle_field(
  lease: Tenancy,
  field: Field,
  yearly_rent: YearlyRent,
  rent_refund: Money,
) -> FieldSettlement fails TooLarge {
  proved require can_settle(lease, field) and has_sound_promises(lease)

  claim if succeeds {
    result.name == field.name and is_division_of(result.hectares, field)
  }

  claim if succeeds {
    result.yearly_rent == yearly_rent and result.rent_refund == rent_refund
  }

  claim if succeeds {
    pays_for_crop(result, field) and pays_for_treatments(result, lease, field)
  }

  claim if succeeds { are_breaches_of(result.breaches, lease, field) }
  claim if succeeds { field_adds_up(result) }
  claim if succeeds and rent_refund == 0 { is_empty_if_kept(result, field) }

  standing_crop = field.standing_crop.map(crop => crop.valued(field.surrendered))
  treatments = field.treatments.map(treatment => value_treatment(lease, field, treatment))
  breaches = find_breaches(lease, field)
  totals = Totals.of(
    credits: [
      rent_refund,
      standing_crop?.value else 0,
      amounts.total(treatments.map(item => item.value)),
    ],
    deductions: breaches.map(breach => breach.deduction),
  )

  FieldSettlement {
    name: field.name,
    hectares: field.division(),
    yearly_rent,
    rent_refund,
    standing_crop,
    treatments,
    breaches,
    totals,
  }
}

fn value_treatment(lease: Tenancy, field: Field, treatment: Treatment) -> TreatmentItem {
  proved require field.has_sound_areas() and can_value(lease, treatment)

  claim result.value.units == cents_due(lease, field, treatment)

  table = lease.tables.get(treatment.kind) else never
  history = History {
    harvests: field.harvests,
    has_standing_crop: field.standing_crop is not none,
    taken_back_on: lease.taken_back_on,
  }

  treatment.valued(table, history, field.division())
}

fn find_breaches(lease: Tenancy, field: Field) -> List<Breach> fails TooLarge {
  proved require has_sound_promises(lease)

  claim if succeeds { are_breaches_of(result, lease, field) }
  claim if succeeds and field.surrendered == 0 { result.all(breach => breach.deduction == 0) }

  grown_crops = crops_grown(field)
  cropping = Cropping {
    grown_crops,
    lease_began_on: lease.first_day,
    taken_back_on: lease.taken_back_on,
  }

  var breaches = List<Breach>()
  for i, promise in lease.promises {
    invariant charges_only_breaches(breaches, lease, field, lease.promises[..i])
    invariant misses_no_breach(breaches, lease, field, lease.promises[..i])
    invariant breaches.all_distinct(breach => (breach.promise, breach.year))

    if promise.covers(field.name) {
      breaches.append(promise.breaches(cropping, field.surrendered))
    }
  }

  breaches
}

// A promise is about what was grown, whether or not it was cut.
fn crops_grown(field: Field) -> List<GrownCrop> {
  claim result == grown_in(field)

  var grown = field.harvests.map(harvest => GrownCrop { crop: harvest.crop, date: harvest.date })
  grown += field.unharvested_crops.map(uncut => GrownCrop { crop: uncut.crop, date: uncut.date })

  // The tenant chose to sow the standing crop and is paid for it, so it counts as grown.
  if field.standing_crop is some(standing) {
    grown.push(GrownCrop { crop: standing.crop, date: standing.harvest_due })
  }

  grown
}
