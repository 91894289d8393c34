// Checks that a tenancy makes sense as a whole. The checks are here in the order that they're made,
// which decides the problem that a refusal names.
import time { Date }
import ./crops
import ./names
import ./problems { FieldProblem, Problem }
import ./rent
import ./rules/tenancy_rules {
  agrees_to_crops_in, allows_field, has_sound_promises, has_sound_rents, makes_sense,
  names_only_agreed_crops,
}
import ./tenancy { Field, Tenancy }
import ./treatments

// Fails with the first problem that it finds.
pub fn validate(lease: Tenancy) fails Problem {
  claim succeeds == makes_sense(lease)

  validate_dates(lease)
  validate_fields(lease)
  if not lease.fields.any(field => field.surrendered > 0) { fail :nothing_surrendered }
  validate_promises(lease)
  validate_crops(lease)
  validate_rents(lease)
}

fn validate_dates(lease: Tenancy) fails Problem {
  if not (lease.first_day <= lease.taken_back_on <= lease.last_day) {
    fail :taken_back_outside_lease
  }

  if lease.prepaid_rent.any(
    paid => paid.first_day < lease.first_day or paid.last_day > lease.last_day
  ) {
    fail :prepaid_outside_lease
  }
}

fn validate_fields(lease: Tenancy) fails Problem {
  claim succeeds
    == (lease.fields.all_distinct(field => names.key(field.name))
      and lease.fields.all(field => allows_field(lease, field)))

  // A field that's listed twice would be paid for twice.
  var seen = Set<Text>()
  for i, field in lease.fields {
    invariant every key in seen {
      any k in 0..i { names.key(lease.fields[k].name) == key }
    }

    if not seen.add(names.key(field.name)) { fail :in_field(field.name, :repeated_name) }
    if problem_in(lease, field) is some(problem) { fail :in_field(field.name, problem) }
  }
}

fn problem_in(lease: Tenancy, field: Field) -> FieldProblem? {
  claim (result is none) == allows_field(lease, field)

  area_problem(field)
    else history_problem(lease, field)
    else standing_crop_problem(lease, field)
    else treatment_problem(lease, field)
}

fn area_problem(field: Field) -> FieldProblem? {
  if field.hectares == 0 { return :no_area }
  if field.surrendered > field.hectares { return :surrenders_too_much }
  none
}

fn history_problem(lease: Tenancy, field: Field) -> FieldProblem? {
  if field.harvests.first_where(harvest => harvest.date > lease.taken_back_on) is some(harvest) {
    return :late_harvest(harvest.date)
  }

  if repeated_harvest(field) is some(date) { return :repeated_harvest(date) }
  if field.unharvested_crops.first_where(uncut => uncut.date > lease.taken_back_on) is some(uncut) {
    return :late_unharvested_crop(uncut.date)
  }

  none
}

// Returns the date of a harvest that's listed twice, which would use up the treatments twice.
fn repeated_harvest(field: Field) -> Date? {
  claim (result is none)
    == field.harvests.all_distinct(harvest => (harvest.date, names.key(harvest.crop)))

  var seen = Set<(Date, Text)>()
  for i, harvest in field.harvests {
    invariant every entry in seen {
      any k in 0..i {
        (field.harvests[k].date, names.key(field.harvests[k].crop)) == entry
      }
    }

    invariant every k in 0..i {
      seen.has((field.harvests[k].date, names.key(field.harvests[k].crop)))
    }

    invariant field.harvests[..i].all_distinct(done => (done.date, names.key(done.crop)))

    if not seen.add((harvest.date, names.key(harvest.crop))) { return harvest.date }
  }

  none
}

fn standing_crop_problem(lease: Tenancy, field: Field) -> FieldProblem? {
  standing = try field.standing_crop
  due = standing.harvest_due
  if due < lease.taken_back_on { return :crop_overdue(due) }

  // A harvest of another day may be an earlier cut, as of grass.
  key = names.key(standing.crop)
  if field.harvests.any(harvest => harvest.date == due and names.key(harvest.crop) == key) {
    return :crop_already_harvested(standing.crop, due)
  }

  none
}

fn treatment_problem(lease: Tenancy, field: Field) -> FieldProblem? {
  for treatment in field.treatments {
    if treatment.applied_on > lease.taken_back_on { return :late_treatment(treatment.applied_on) }
    if not lease.tables.has(treatment.kind) { return :no_table(treatment.kind) }
    if treatment.consent is some(consent) and consent.given_on > lease.last_day {
      return :late_consent(consent.given_on)
    }
  }

  none
}

fn validate_promises(lease: Tenancy) fails Problem {
  claim succeeds == has_sound_promises(lease)

  field_names = Set.of(lease.fields.map(field => Text(field.name)))
  var seen = Set<Text>()
  for i, promise in lease.promises {
    invariant every key in seen {
      any k in 0..i { names.key(lease.promises[k].name) == key }
    }

    if not seen.add(names.key(promise.name)) { fail :in_promise(promise.name, :repeated_name) }
    if promise.rule is :grow_in(season)
        and not (lease.first_day.year <= season.year <= lease.last_day.year) {
      fail :in_promise(promise.name, :year_outside_lease)
    }

    listed = promise.fields else continue
    for name in listed {
      if not field_names.has(name) { fail :in_promise(promise.name, :unknown_field(name)) }
    }
  }
}

// A misspelled crop would pass for another one, and so hide a broken promise or make one.
fn validate_crops(lease: Tenancy) fails Problem {
  claim succeeds == names_only_agreed_crops(lease)

  listed = lease.crops else return
  agreed = Set.of(listed.map(crop => names.key(crop)))
  for i, field in lease.fields {
    invariant every k in 0..i { agrees_to_crops_in(lease, lease.fields[k]) }

    if crop_outside(field, agreed) is some(crop) { fail :in_field(field.name, :unknown_crop(crop)) }
  }

  for promise in lease.promises {
    if promise.crops.first_where(crop => not agreed.has(names.key(crop))) is some(crop) {
      fail :in_promise(promise.name, :unknown_crop(crop))
    }
  }
}

// Returns the first crop that the field names whose key isn't one of these.
fn crop_outside(field: Field, keys: Set<Text>) -> Str? {
  if field.harvests.first_where(harvest => not keys.has(names.key(harvest.crop))) is some(harvest) {
    return harvest.crop
  }

  if field.unharvested_crops.first_where(uncut => not keys.has(names.key(uncut.crop)))
      is some(uncut) {
    return uncut.crop
  }

  standing = try field.standing_crop
  if keys.has(names.key(standing.crop)) { none } else { standing.crop }
}

fn validate_rents(lease: Tenancy) fails Problem {
  proved require lease.fields.all(field => field.hectares > 0)

  claim succeeds == has_sound_rents(lease)

  for field in lease.fields {
    if field.fixed_rent is not none and field.rent_per_hectare is not none {
      fail :in_field(field.name, :both_rents)
    }
  }

  if rent.has_rates(lease)
      and lease.fields.first_where(field => not rent.has_own_rent(field)) is some(field) {
    fail :in_field(field.name, :no_rate)
  }

  fixed = rent.fixed_rents(lease) catch _ { fail :fixed_rents_too_high(none, lease.yearly_rent) }
  if fixed > lease.yearly_rent { fail :fixed_rents_too_high(fixed, lease.yearly_rent) }
  if fixed < lease.yearly_rent
      and lease.fields.all(field => rent.portion_of(field, field.hectares) == 0) {
    fail :shared_rent_not_carried(lease.yearly_rent - fixed)
  }

  // The refund would be divided by it.
  if lease.yearly_rent == 0 and rent.has_own_rents(lease) { fail :no_rent_to_divide }
}
