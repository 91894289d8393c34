// What a tenancy has to meet to be settled. checks.stet is proved to refuse just the others.
import ../names
import ../rotation { Promise }
import ../tenancy { Field, Tenancy }
import ../treatments { Consent, Treatment }
import ./rent_rules { goes_by_area, shared_cents, weight }

pub spec fn makes_sense(lease: Tenancy) -> Bool {
  lease.first_day <= lease.taken_back_on <= lease.last_day
    and lease.prepaid_rent.all(
      paid => lease.first_day <= paid.first_day and paid.last_day <= lease.last_day
    )
    and lease.fields.any(field => field.surrendered > 0)
    and lease.fields.all_distinct(field => names.key(field.name))
    and lease.fields.all(field => allows_field(lease, field))
    and has_sound_promises(lease)
    and names_only_agreed_crops(lease)
    and has_sound_rents(lease)
}

pub spec fn allows_field(lease: Tenancy, field: Field) -> Bool {
  can_settle(lease, field)
    and field.harvests.all(harvest => harvest.date <= lease.taken_back_on)
    and field.harvests.all_distinct(harvest => (harvest.date, names.key(harvest.crop)))
    and field.unharvested_crops.all(uncut => uncut.date <= lease.taken_back_on)
    and field.treatments.all(treatment => allows_consent(lease, treatment.consent))
    and allows_standing_crop(lease, field)
}

// This is the part of `allows_field` that settling a field relies on.
pub spec fn can_settle(lease: Tenancy, field: Field) -> Bool {
  field.has_sound_areas() and every treatment in field.treatments { can_value(lease, treatment) }
}

pub spec fn can_value(lease: Tenancy, treatment: Treatment) -> Bool {
  treatment.applied_on <= lease.taken_back_on and lease.tables.has(treatment.kind)
}

spec fn allows_consent(lease: Tenancy, consent: Consent?) -> Bool {
  if consent is some(given) { given.given_on <= lease.last_day } else { true }
}

spec fn allows_standing_crop(lease: Tenancy, field: Field) -> Bool {
  standing = field.standing_crop else return true
  lease.taken_back_on <= standing.harvest_due
    and field.harvests.all(
      harvest => (harvest.date, names.key(harvest.crop))
        != (standing.harvest_due, names.key(standing.crop))
    )
}

pub spec fn has_sound_promises(lease: Tenancy) -> Bool {
  lease.promises.all_distinct(promise => names.key(promise.name))
    and lease.promises.all(promise => allows_promise(lease, promise))
}

spec fn allows_promise(lease: Tenancy, promise: Promise) -> Bool {
  if promise.rule is :grow_in(season) {
    if season.year < lease.first_day.year or season.year > lease.last_day.year { return false }
  }

  listed = promise.fields else return true
  every name in listed { lease.fields.any(field => field.name == name) }
}

pub spec fn names_only_agreed_crops(lease: Tenancy) -> Bool {
  lease.fields.all(field => agrees_to_crops_in(lease, field))
    and lease.promises.all(promise => promise.crops.all(crop => agrees_to(lease, crop)))
}

pub spec fn agrees_to_crops_in(lease: Tenancy, field: Field) -> Bool {
  field.harvests.all(harvest => agrees_to(lease, harvest.crop))
    and field.unharvested_crops.all(uncut => agrees_to(lease, uncut.crop))
    and if field.standing_crop is some(standing) { agrees_to(lease, standing.crop) } else { true }
}

spec fn agrees_to(lease: Tenancy, crop: Str) -> Bool {
  agreed = lease.crops else return true
  agreed.any(name => names.key(name) == names.key(crop))
}

pub spec fn has_sound_rents(lease: Tenancy) -> Bool {
  opaque
  lease.fields.all(field => field.fixed_rent is none or field.rent_per_hectare is none)
    and (lease.fields.all(field => field.rent_per_hectare is none)
      or lease.fields.all(
        field => field.rent_per_hectare is not none or field.fixed_rent is not none
      ))
    and shared_cents(lease) >= 0
    and (shared_cents(lease) == 0 or lease.fields.any(field => weight(field) > 0))
    and (lease.yearly_rent > 0 or goes_by_area(lease))
}
