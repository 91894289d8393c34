// What the leasing agent supplies, and the checks that it makes sense as a whole.
import json { Json }
import time { Date }
import ./amounts { Hectares, Money, Portion, TooLarge }
import ./crops { Harvest, StandingCrop, UnharvestedCrop }
import ./land { Division }
import ./names { Name }
import ./problems { FieldProblem, Problem }
import ./rent { Prepayment }
import ./rotation { Crops, Promise }
import ./treatments { BenefitTable, Consent, Treatment }

pub data Tenancy is Json {
  first_day: Date,
  last_day: Date,       // The day on which the lease would have ended.
  taken_back_on: Date,  // The first day on which the owner has the surrendered land.
  yearly_rent: Money,
  prepaid_rent: List<Prepayment> = [],
  crops: Crops? = none,  // The agreed names. Without them, any name is taken to be a crop.
  tables: Map<Text, BenefitTable> = Map(),  // By the kind of treatment.
  promises: List<Promise> = [],
  fields: List<Field>,
}

// Its crops and treatments are taken to cover it evenly, and every part to be worth the same.
pub data Field is Json {
  name: Name,
  hectares: Hectares,
  surrendered: Hectares = 0,
  fixed_rent: Money? = none,        // A yearly sum for the whole field, as for a house or a yard.
  rent_per_hectare: Money? = none,  // Or the rate by which it carries the shared rent.
  harvests: List<Harvest> = [],     // In any order.
  unharvested_crops: List<UnharvestedCrop> = [],
  standing_crop: StandingCrop? = none,
  treatments: List<Treatment> = [],
}

// What a tenancy has to meet to be settled, as the claims state it.
internal spec fn Tenancy.makes_sense(self) -> Bool {
  @first_day <= @taken_back_on <= @last_day
    and @prepaid_rent.all(paid => @first_day <= paid.first_day and paid.last_day <= @last_day)
    and @fields.any(field => field.surrendered > 0)
    and @fields.all_distinct(field => names.key(field.name))
    and @fields.all(field => @allows_field(field))
    and @has_sound_promises()
    and @names_only_agreed_crops()
    and @has_sound_rents()
}

internal spec fn Tenancy.has_sound_rents(self) -> Bool {
  opaque
  @fields.all(field => field.fixed_rent is none or field.rent_per_hectare is none)
    and (@fields.all(field => field.rent_per_hectare is none)
      or @fields.all(field => field.rent_per_hectare is not none or field.fixed_rent is not none))
    and @shared_cents() >= 0
    and (@shared_cents() == 0 or @fields.any(field => field.weight() > 0))
    and (@yearly_rent > 0 or @goes_by_area())
}

// What the fixed rents leave of the yearly rent.
internal spec fn Tenancy.shared_cents(self) -> Int {
  @yearly_rent.units - @fields.sum(field => field.fixed_rent?.units else 0)
}

// What each of the field's square meters counts for in the shared rent.
internal spec fn Field.weight(self) -> Int {
  if @fixed_rent is not none { return 0 }
  @rent_per_hectare?.units else 1
}

internal spec fn Tenancy.goes_by_area(self) -> Bool {
  @fields.all(field => field.fixed_rent is none and field.rent_per_hectare is none)
}

spec fn Tenancy.allows_field(self, field: Field) -> Bool {
  @can_settle(field)
    and field.harvests.all(harvest => harvest.date <= @taken_back_on)
    and field.harvests.all_distinct(harvest => (harvest.date, names.key(harvest.crop)))
    and field.unharvested_crops.all(grown => grown.date <= @taken_back_on)
    and field.treatments.all(treatment => @allows_consent(treatment.consent))
    and @allows_standing_crop(field)
}

spec fn Tenancy.allows_standing_crop(self, field: Field) -> Bool {
  standing = field.standing_crop else return true
  @taken_back_on <= standing.harvest_due
    and field.harvests.all(
      harvest => (harvest.date, names.key(harvest.crop))
        != (standing.harvest_due, names.key(standing.crop))
    )
}

spec fn Tenancy.allows_consent(self, consent: Consent?) -> Bool {
  if consent is some(given) { given.given_on <= @last_day } else { true }
}

spec fn Tenancy.names_only_agreed_crops(self) -> Bool {
  @fields.all(field => @agrees_to_crops_in(field))
    and @promises.all(promise => promise.crops.all(crop => @agrees_to(crop)))
}

spec fn Tenancy.agrees_to_crops_in(self, field: Field) -> Bool {
  field.harvests.all(harvest => @agrees_to(harvest.crop))
    and field.unharvested_crops.all(grown => @agrees_to(grown.crop))
    and if field.standing_crop is some(standing) { @agrees_to(standing.crop) } else { true }
}

spec fn Tenancy.agrees_to(self, crop: Str) -> Bool {
  agreed = @crops else return true
  agreed.any(name => names.key(name) == names.key(crop))
}

internal spec fn Tenancy.has_sound_promises(self) -> Bool {
  @promises.all_distinct(promise => names.key(promise.name))
    and @promises.all(promise => @allows_promise(promise))
}

spec fn Tenancy.allows_promise(self, promise: Promise) -> Bool {
  if promise.rule is :grow_in(season) {
    if season.year < @first_day.year or season.year > @last_day.year { return false }
  }

  listed = promise.fields else return true
  every name in listed { @fields.any(field => field.name == name) }
}

// Fails with the first problem that it finds.
internal fn Tenancy.validate(self) fails Problem {
  claim succeeds == @makes_sense()
  claim if succeeds {
    every field in @fields { @can_settle(field) }
  }

  claim if succeeds { @fields.any(field => field.surrendered > 0) }

  if not (@first_day <= @taken_back_on <= @last_day) { fail :taken_back_outside_lease }
  if @prepaid_rent.any(paid => paid.first_day < @first_day or paid.last_day > @last_day) {
    fail :prepaid_outside_lease
  }

  // A field that's listed twice would be paid for twice.
  var seen = Set<Text>()
  for i, field in @fields {
    invariant every key in seen {
      any k in 0..i { names.key(@fields[k].name) == key }
    }

    invariant every k in 0..i { seen.has(names.key(@fields[k].name)) }
    invariant @fields[..i].all_distinct(done => names.key(done.name))

    if not seen.add(names.key(field.name)) { fail :in_field(field.name, :repeated_name) }
    if @problem_in(field) is some(problem) { fail :in_field(field.name, problem) }
  }

  if not @fields.any(field => field.surrendered > 0) { fail :nothing_surrendered }
  @validate_promises()
  @validate_crops()
  @validate_rents()
}

fn Tenancy.validate_rents(self) fails Problem {
  proved require @fields.all(field => field.hectares > 0)

  claim succeeds == @has_sound_rents()

  for field in @fields {
    if field.fixed_rent is not none and field.rent_per_hectare is not none {
      fail :in_field(field.name, :both_rents)
    }
  }

  if @has_rates() and @fields.first_where(field => not field.has_own_rent()) is some(field) {
    fail :in_field(field.name, :no_rate)
  }

  fixed = @fixed_rents() catch _ { fail :fixed_rents_too_high(none, @yearly_rent) }
  if fixed > @yearly_rent { fail :fixed_rents_too_high(fixed, @yearly_rent) }
  if fixed < @yearly_rent and @fields.all(field => field.portion_of(field.hectares) == 0) {
    fail :shared_rent_not_carried(@yearly_rent - fixed)
  }

  // The refund would be divided by it.
  if @yearly_rent == 0 and @has_own_rents() { fail :no_rent_to_divide }
}

internal fn Tenancy.fixed_rents(self) -> Money fails TooLarge {
  claim if succeeds { result.units == @yearly_rent.units - @shared_cents() }
  claim if fails { @shared_cents() < 0 }

  amounts.total(@fields.map(field => field.fixed_rent else 0))
}

internal fn Tenancy.has_own_rents(self) -> Bool {
  claim result == not @goes_by_area()

  @fields.any(field => field.has_own_rent())
}

fn Field.has_own_rent(self) -> Bool { @fixed_rent is not none or @rent_per_hectare is not none }

internal fn Tenancy.has_rates(self) -> Bool {
  @fields.any(field => field.rent_per_hectare is not none)
}

// Returns what this much of the field counts for in the shared rent. Either every field that shares
// it has a rate or none does, so an area is never weighed against an area times a rate.
internal fn Field.portion_of(self, area: Hectares) -> Portion {
  claim result == area.units * @weight()

  if @fixed_rent is not none { return 0 }
  rate = @rent_per_hectare else return area.units
  i128(area.units) * rate.units
}

fn Tenancy.validate_promises(self) fails Problem {
  claim succeeds == @has_sound_promises()

  field_names = Set.of(@fields.map(field => Text(field.name)))
  var seen = Set<Text>()
  for i, promise in @promises {
    invariant every key in seen {
      any k in 0..i { names.key(@promises[k].name) == key }
    }

    if not seen.add(names.key(promise.name)) { fail :in_promise(promise.name, :repeated_name) }
    if promise.rule is :grow_in(season) and not (@first_day.year <= season.year <= @last_day.year) {
      fail :in_promise(promise.name, :year_outside_lease)
    }

    listed = promise.fields else continue
    for name in listed {
      if not field_names.has(name) { fail :in_promise(promise.name, :unknown_field(name)) }
    }
  }
}

// A misspelled crop would pass for another one, and so hide a broken promise or make one.
fn Tenancy.validate_crops(self) fails Problem {
  claim succeeds == @names_only_agreed_crops()

  listed = @crops else return
  agreed = Set.of(listed.map(crop => names.key(crop)))
  for i, field in @fields {
    invariant every k in 0..i { @agrees_to_crops_in(@fields[k]) }

    if field.crop_outside(agreed) is some(crop) { fail :in_field(field.name, :unknown_crop(crop)) }
  }

  for promise in @promises {
    if promise.crops.first_where(crop => not agreed.has(names.key(crop))) is some(crop) {
      fail :in_promise(promise.name, :unknown_crop(crop))
    }
  }
}

// Returns the first crop that the field names whose key isn't one of these.
fn Field.crop_outside(self, keys: Set<Text>) -> Str? {
  if @harvests.first_where(harvest => not keys.has(names.key(harvest.crop))) is some(harvest) {
    return harvest.crop
  }

  if @unharvested_crops.first_where(grown => not keys.has(names.key(grown.crop))) is some(grown) {
    return grown.crop
  }

  standing = try @standing_crop
  if keys.has(names.key(standing.crop)) { none } else { standing.crop }
}

internal spec fn Field.has_sound_areas(self) -> Bool { @hectares > 0 and @surrendered <= @hectares }

internal fn Field.division(self) -> Division {
  proved require @has_sound_areas()

  Division.of(@hectares, @surrendered) else never
}

internal spec fn Tenancy.can_value(self, treatment: Treatment) -> Bool {
  treatment.applied_on <= @taken_back_on and @tables.has(treatment.kind)
}

internal spec fn Tenancy.can_settle(self, field: Field) -> Bool {
  field.has_sound_areas() and every treatment in field.treatments { @can_value(treatment) }
}

fn Tenancy.problem_in(self, field: Field) -> FieldProblem? {
  claim (result is none) == @allows_field(field)

  if field.hectares == 0 { return :no_area }
  if field.surrendered > field.hectares { return :surrenders_too_much }
  if field.harvests.first_where(harvest => harvest.date > @taken_back_on) is some(harvest) {
    return :late_harvest(harvest.date)
  }

  if field.repeated_harvest() is some(date) { return :repeated_harvest(date) }
  if field.unharvested_crops.first_where(grown => grown.date > @taken_back_on) is some(grown) {
    return :late_unharvested_crop(grown.date)
  }

  if field.standing_crop is some(standing) {
    due = standing.harvest_due
    if due < @taken_back_on { return :crop_overdue(due) }

    // A harvest of another day may be an earlier cut, as of grass.
    key = names.key(standing.crop)
    if field.harvests.any(harvest => harvest.date == due and names.key(harvest.crop) == key) {
      return :crop_already_harvested(standing.crop, due)
    }
  }

  for treatment in field.treatments {
    if treatment.applied_on > @taken_back_on { return :late_treatment(treatment.applied_on) }
    if not @tables.has(treatment.kind) { return :no_table(treatment.kind) }
    if treatment.consent is some(consent) and consent.given_on > @last_day {
      return :late_consent(consent.given_on)
    }
  }

  none
}

// Returns the date of a harvest that's listed twice, which would use up the treatments twice.
fn Field.repeated_harvest(self) -> Date? {
  claim (result is none)
    == @harvests.all_distinct(harvest => (harvest.date, names.key(harvest.crop)))

  var seen = Set<(Date, Text)>()
  for i, harvest in @harvests {
    invariant every entry in seen {
      any k in 0..i { (@harvests[k].date, names.key(@harvests[k].crop)) == entry }
    }

    invariant every k in 0..i { seen.has((@harvests[k].date, names.key(@harvests[k].crop))) }
    invariant @harvests[..i].all_distinct(done => (done.date, names.key(done.crop)))

    if not seen.add((harvest.date, names.key(harvest.crop))) { return harvest.date }
  }

  none
}
