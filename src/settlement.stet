// Turns a Tenancy into a Settlement, and states what's true of every one.

must only panic explicitly

import json { Json }
import time { Date }
import ./amounts { Balance, Money, Portion, TooLarge }
import ./checks
import ./crops { CropItem, Harvest }
import ./land { Division }
import ./names
import ./problems { Problem }
import ./rent { PrepaidRent, RentRates, Rents, YearlyRent }
import ./rotation { Breach, Cropping, GrownCrop, Promise }
import ./rules/rent_rules
import ./rules/tenancy_rules { can_settle, can_value, has_sound_promises, makes_sense }
import ./tenancy { Field, Tenancy }
import ./treatments { BenefitTable, History, Step, Treatment, TreatmentItem }

pub data Settlement is Json {
  taken_back_on: Date,
  fields: List<FieldSettlement>,  // One for each of the tenancy's fields, in the same order.
  hectares: Division,
  prepaid_rent: PrepaidRent,
  yearly_rent: YearlyRent,
  rent_rates: RentRates?,  // It's none if no field has a rate.
  totals: Totals,
}

pub data FieldSettlement is Json {
  name: Text,
  hectares: Division,
  yearly_rent: YearlyRent,
  rent_refund: Money,
  standing_crop: CropItem?,
  treatments: List<TreatmentItem>,  // In the order that they were given.
  breaches: List<Breach>,
  totals: Totals,
}

pub data Totals is Json {
  credits: Money,  // The rent refund, the standing crops and the treatments.
  deductions: Money,
  due_to_tenant: Balance,  // It's negative if the tenant owes the owner.
}

pub fn settle(lease: Tenancy) -> Settlement fails Problem | TooLarge {
  claim never panics

  // A tenancy that makes sense is only ever refused for its size, and no other is settled.
  claim (fails Problem) == not makes_sense(lease)

  // So the rules that are claimed of `work_out` hold here too.
  claim if succeeds { work_out(lease) returns settled and result == settled }

  checks.validate(lease)
  work_out(lease)
}

// This never reads the agreed crops, which is why they can't change an amount.
fn work_out(lease: Tenancy) -> Settlement fails TooLarge {
  proved require makes_sense(lease)

  // No land appears or vanishes, in any field or over the farm.
  claim if succeeds {
    result.fields.size == lease.fields.size and every i, field in lease.fields {
      result.fields[i].hectares.surrendered == field.surrendered
        and result.fields[i].hectares.surrendered + result.fields[i].hectares.retained
          == field.hectares
    }
  }

  claim if succeeds {
    result.hectares.surrendered == lease.fields.sum(field => field.surrendered)
      and result.hectares.surrendered + result.hectares.retained
        == lease.fields.sum(field => field.hectares)
  }

  claim if succeeds {
    every i, field in lease.fields { result.fields[i].pays_for_treatments(lease, field) }
  }

  claim if succeeds {
    every i, field in lease.fields { result.fields[i].pays_for_crop(field) }
  }

  claim if succeeds {
    every i, field in lease.fields { are_breaches_of(result.fields[i].breaches, lease, field) }
  }

  // What's paid is shown under the right day and the right field's name.
  claim if succeeds {
    result.taken_back_on == lease.taken_back_on
      and every i, field in lease.fields { result.fields[i].name == field.name }
  }

  claim if succeeds {
    rent_rules.are_rents_of(rents_in(result), lease, result.hectares)
  }

  // Nobody pays or is paid for a field that the tenant keeps whole.
  claim if succeeds {
    every i, field in lease.fields {
      if field.surrendered == 0 {
        result.fields[i].totals.credits == 0 and result.fields[i].totals.deductions == 0
      }
    }
  }

  // The settlement adds up.
  claim if succeeds {
    every field in result.fields { field.adds_up() }
  }

  claim if succeeds {
    result.totals.credits == result.fields.sum(field => field.totals.credits)
      and result.totals.deductions == result.fields.sum(field => field.totals.deductions)
      and result.totals.due_to_tenant == result.totals.credits - result.totals.deductions
  }

  farm = land.combined(lease.fields.map(field => field.division()))
  rents = rent.rents_for(lease, farm)
  fields = List.filled_by(
    lease.fields.size,
    i => settle_field(lease, lease.fields[i], rents.by_field[i], rents.refunds[i]),
  )
  totals = Totals.of(
    credits: fields.map(field => field.totals.credits),
    deductions: fields.map(field => field.totals.deductions),
  )

  Settlement {
    taken_back_on: lease.taken_back_on,
    fields,
    hectares: farm,
    prepaid_rent: rents.prepaid,
    yearly_rent: rents.yearly,
    rent_rates: rents.rates,
    totals,
  }
}

spec fn rents_in(settled: Settlement) -> Rents {
  Rents {
    yearly: settled.yearly_rent,
    by_field: settled.fields.map(field => field.yearly_rent),
    rates: settled.rent_rates,
    prepaid: settled.prepaid_rent,
    refunds: settled.fields.map(field => field.rent_refund),
  }
}

internal spec fn FieldSettlement.adds_up(self) -> Bool {
  crop = if @standing_crop is some(item) { item.value } else { 0 }
  @totals.credits == @rent_refund + crop + @treatments.sum(item => item.value)
    and @totals.deductions == @breaches.sum(breach => breach.deduction)
    and @totals.due_to_tenant == @totals.credits - @totals.deductions
}

// A field's standing crop is paid for at its value, and no crop is paid for if there was none.
internal spec fn FieldSettlement.pays_for_crop(self, field: Field) -> Bool {
  standing = field.standing_crop else return @standing_crop is none
  @standing_crop is some(item) and item.is_value_of(standing, field.surrendered)
}

// No treatment earns more than it cost, or anything without a consent that it needed. Each earns
// just what its table gives, for its own field's history and area, and shows how.
internal spec fn FieldSettlement.pays_for_treatments(self, lease: Tenancy, field: Field) -> Bool {
  @treatments.size == field.treatments.size and every j, treatment in field.treatments {
    @treatments[j].value <= treatment.cost
      and (is_permitted(lease, treatment) or @treatments[j].value == 0)
      and @treatments[j].value.units == cents_due(lease, field, treatment)
      and lease.tables.get(treatment.kind) is some(table)
      and @treatments[j].shows_working(treatment, table, history_of(lease, field), @hectares)
  }
}

pub spec fn is_permitted(lease: Tenancy, treatment: Treatment) -> Bool {
  lease.tables.get(treatment.kind) is some(table)
    and (not table.needs_consent or treatment.consent is not none)
}

pub spec fn cents_due(lease: Tenancy, field: Field, treatment: Treatment) -> Int {
  table = lease.tables.get(treatment.kind) else return 0
  treatment.cents_due(table, history_of(lease, field), field.surrendered, field.hectares)
}

pub spec fn history_of(lease: Tenancy, field: Field) -> History {
  History {
    harvests: field.harvests,
    has_standing_crop: field.standing_crop is not none,
    taken_back_on: lease.taken_back_on,
  }
}

// Each broken promise is charged at its rate, once for each year, and nothing else is charged.
pub spec fn are_breaches_of(breaches: [Breach], lease: Tenancy, field: Field) -> Bool {
  opaque
  charges_only_breaches(breaches, lease, field, lease.promises)
    and misses_no_breach(breaches, lease, field, lease.promises)
    and breaches.all_distinct(breach => (breach.promise, breach.year))
}

spec fn charges_only_breaches(
  breaches: [Breach],
  lease: Tenancy,
  field: Field,
  promises: [Promise],
) -> Bool {
  every breach in breaches {
    any promise in promises {
      is_broken(lease, field, promise, breach.year)
        and breach.is_charged_under(promise, field.surrendered)
    }
  }
}

spec fn misses_no_breach(
  breaches: [Breach],
  lease: Tenancy,
  field: Field,
  promises: [Promise],
) -> Bool {
  every promise in promises {
    every year: Int {
      if is_broken(lease, field, promise, year) {
        any breach in breaches { breach.promise == promise.name and breach.year == year }
      }
    }
  }
}

spec fn is_broken(lease: Tenancy, field: Field, promise: Promise, year: Int) -> Bool {
  is_covered = if promise.fields is some(listed) { listed.has(field.name) } else { true }
  is_covered and promise.is_broken_in(year, grown_in(field), lease.first_day, lease.taken_back_on)
}

// For a promise, a harvest and an unharvested crop count on their dates, and the standing crop on
// the day that it's due.
spec fn grown_in(field: Field) -> [GrownCrop] {
  past = field.harvests.map(harvest => GrownCrop { crop: harvest.crop, date: harvest.date })
    + field.unharvested_crops.map(uncut => GrownCrop { crop: uncut.crop, date: uncut.date })
  standing = field.standing_crop else return past
  past + [GrownCrop { crop: standing.crop, date: standing.harvest_due }]
}

fn settle_field(
  lease: Tenancy,
  field: Field,
  yearly_rent: YearlyRent,
  rent_refund: Money,
) -> FieldSettlement fails TooLarge {
  proved require can_settle(lease, field) and has_sound_promises(lease)

  claim if succeeds {
    result.adds_up() and result.pays_for_treatments(lease, field) and result.pays_for_crop(field)
  }

  claim if succeeds { are_breaches_of(result.breaches, lease, field) }
  claim if succeeds {
    result.yearly_rent == yearly_rent and result.rent_refund == rent_refund
  }

  claim if succeeds and field.surrendered == 0 and rent_refund == 0 {
    result.totals.credits == 0 and result.totals.deductions == 0
  }

  standing_crop = field.standing_crop.map(crop => crop.valued(field.surrendered))
  treatments = field.treatments.map(treatment => value_treatment(lease, field, treatment))
  breaches = find_breaches(lease, field)
  totals = Totals.of(
    credits: [
      rent_refund,
      standing_crop?.value else 0,
      amounts.total(treatments.map(item => item.value)),
    ],
    deductions: breaches.map(breach => breach.deduction),
  )

  FieldSettlement {
    name: field.name,
    hectares: field.division(),
    yearly_rent,
    rent_refund,
    standing_crop,
    treatments,
    breaches,
    totals,
  }
}

fn Totals.of(credits: [Money], deductions: [Money]) -> Totals fails TooLarge {
  credited = amounts.total(credits)
  deducted = amounts.total(deductions)
  Totals { credits: credited, deductions: deducted, due_to_tenant: credited - deducted }
}

fn value_treatment(lease: Tenancy, field: Field, treatment: Treatment) -> TreatmentItem {
  proved require field.has_sound_areas() and can_value(lease, treatment)

  claim result.value.units == cents_due(lease, field, treatment)

  table = lease.tables.get(treatment.kind) else never
  history = History {
    harvests: field.harvests,
    has_standing_crop: field.standing_crop is not none,
    taken_back_on: lease.taken_back_on,
  }

  treatment.valued(table, history, field.division())
}

fn find_breaches(lease: Tenancy, field: Field) -> List<Breach> fails TooLarge {
  proved require has_sound_promises(lease)

  claim if succeeds { are_breaches_of(result, lease, field) }
  claim if succeeds and field.surrendered == 0 { result.all(breach => breach.deduction == 0) }

  grown_crops = crops_grown(field)
  cropping = Cropping {
    grown_crops,
    lease_began_on: lease.first_day,
    taken_back_on: lease.taken_back_on,
  }

  var breaches = List<Breach>()
  for i, promise in lease.promises {
    invariant charges_only_breaches(breaches, lease, field, lease.promises[..i])
    invariant misses_no_breach(breaches, lease, field, lease.promises[..i])
    invariant breaches.all_distinct(breach => (breach.promise, breach.year))

    if promise.covers(field.name) {
      breaches.append(promise.breaches(cropping, field.surrendered))
    }
  }

  breaches
}

// A promise is about what was grown, whether or not it was cut.
fn crops_grown(field: Field) -> List<GrownCrop> {
  claim result == grown_in(field)

  var grown = field.harvests.map(harvest => GrownCrop { crop: harvest.crop, date: harvest.date })
  grown += field.unharvested_crops.map(uncut => GrownCrop { crop: uncut.crop, date: uncut.date })

  // The tenant chose to sow the standing crop and is paid for it, so it counts as grown.
  if field.standing_crop is some(standing) {
    grown.push(GrownCrop { crop: standing.crop, date: standing.harvest_due })
  }

  grown
}

// If two tenancies differ in a field only by one more harvest, no treatment there is worth more.
pub proof fn another_harvest_raises_no_value(
  before: Tenancy,
  after: Tenancy,
  i: Int,
  added_at: Int,
) {
  require identical(after, Tenancy { ..before, fields: after.fields })
  require 0 <= i < before.fields.size and i < after.fields.size
  require after.fields[i] == Field { ..before.fields[i], harvests: after.fields[i].harvests }
  require 0 <= added_at < after.fields[i].harvests.size
  require after.fields[i].harvests.without(added_at) == before.fields[i].harvests

  claim if settle(before) returns first and settle(after) returns second {
    every j in 0..before.fields[i].treatments.size {
      second.fields[i].treatments[j].value <= first.fields[i].treatments[j].value
    }
  }

  // Each value is what its table gives, so it's enough to compare those.
  prove every treatment in before.fields[i].treatments {
    cents_due(after, after.fields[i], treatment) <= cents_due(before, before.fields[i], treatment)
  }
}

// Nor is any worth more once the standing crop is harvested, on the day that it was last known to
// be standing or on any later one, whenever it was due.
pub proof fn harvesting_the_crop_raises_no_value(
  before: Tenancy,
  after: Tenancy,
  i: Int,
  cut: Harvest,
) {
  require identical(after, Tenancy {
    ..before,
    taken_back_on: after.taken_back_on,
    fields: after.fields,
  })

  require before.taken_back_on <= after.taken_back_on
  require 0 <= i < before.fields.size and i < after.fields.size
  require before.fields[i].standing_crop is not none and cut.date >= before.taken_back_on
  require after.fields[i] == Field {
    ..before.fields[i],
    harvests: before.fields[i].harvests + [cut],
    standing_crop: none,
  }

  claim if settle(before) returns first and settle(after) returns second {
    every j in 0..before.fields[i].treatments.size {
      second.fields[i].treatments[j].value <= first.fields[i].treatments[j].value
    }
  }

  // Each value is what its table gives, so it's enough to compare those.
  prove every treatment in before.fields[i].treatments {
    if treatment.applied_on <= before.taken_back_on {
      cents_due(after, after.fields[i], treatment) <= cents_due(before, before.fields[i], treatment)
    }
  }
}

// If two tenancies differ in a field only by its unharvested crops, each treatment there is worth
// the same.
pub proof fn unharvested_crops_change_no_value(before: Tenancy, after: Tenancy, i: Int) {
  require identical(after, Tenancy { ..before, fields: after.fields })
  require 0 <= i < before.fields.size and i < after.fields.size
  require after.fields[i]
    == Field { ..before.fields[i], unharvested_crops: after.fields[i].unharvested_crops }

  claim if settle(before) returns first and settle(after) returns second {
    every j in 0..before.fields[i].treatments.size {
      second.fields[i].treatments[j].value == first.fields[i].treatments[j].value
    }
  }
}

// On a field with no harvest since a treatment, `harvest_or_year` gives it just what `year` would.
pub proof fn uncropped_land_goes_by_years(either: Tenancy, by_year: Tenancy, i: Int, j: Int) {
  require differ_only_in_step(either, by_year, :year, i, j)
  require every harvest in either.fields[i].harvests {
    harvest.date <= either.fields[i].treatments[j].applied_on
  }

  claim if settle(either) returns first and settle(by_year) returns second {
    first.fields[i].treatments[j] == second.fields[i].treatments[j]
  }

  compare_settled_items(either, by_year, :year, i, j)
}

// Under `harvest_or_year`, the owner never pays more than under `harvest` or under `year`, and the
// tenant always gets what one of them would give, with the same working.
pub proof fn one_table_serves_for_both(
  either: Tenancy,
  by_harvest: Tenancy,
  by_year: Tenancy,
  i: Int,
  j: Int,
) {
  require differ_only_in_step(either, by_harvest, :harvest, i, j)
  require differ_only_in_step(either, by_year, :year, i, j)

  claim if settle(either) returns settled
      and settle(by_harvest) returns first
      and settle(by_year) returns second {
    item = settled.fields[i].treatments[j]
    item.value == min(first.fields[i].treatments[j].value, second.fields[i].treatments[j].value)
      and (item == first.fields[i].treatments[j] or item == second.fields[i].treatments[j])
  }

  compare_settled_items(either, by_harvest, :harvest, i, j)
  compare_settled_items(either, by_year, :year, i, j)
}

proof fn compare_settled_items(either: Tenancy, other: Tenancy, step: Step, i: Int, j: Int) {
  require differ_only_in_step(either, other, step, i, j) and step is :harvest | :year

  claim if settle(either) returns first and settle(other) returns second {
    treatment = either.fields[i].treatments[j]
    history = history_of(either, either.fields[i])
    item = first.fields[i].treatments[j]
    plain = second.fields[i].treatments[j]
    item.value <= plain.value
      and (treatment.step_shown(step, history) != treatment.step_shown(:harvest_or_year, history)
        or item == plain)
  }

  field = either.fields[i]
  treatment = field.treatments[j]
  if settle(either) returns first
      and settle(other) returns second
      and either.tables.get(treatment.kind) is some(table) {
    prove first.fields[i].hectares == second.fields[i].hectares
    treatments.compare_with_plain_table(
      first.fields[i].treatments[j],
      second.fields[i].treatments[j],
      step,
      treatment,
      table,
      history_of(either, field),
      first.fields[i].hectares,
    )
  }
}

// The table for field i's treatment j goes by `harvest_or_year` in one tenancy, and by `step` in
// the other. Nothing else differs, except perhaps other tables.
pub spec fn differ_only_in_step(
  either: Tenancy,
  other: Tenancy,
  step: Step,
  i: Int,
  j: Int,
) -> Bool {
  field = either.fields.get(i) else return false
  treatment = field.treatments.get(j) else return false
  table = either.tables.get(treatment.kind) else return false
  identical(other, Tenancy { ..either, tables: other.tables })
    and table.used_up_by == :harvest_or_year
    and other.tables.get(treatment.kind) == BenefitTable { ..table, used_up_by: step }
}

// A list of agreed crops can get a tenancy refused, but changes nothing in its settlement.
pub proof fn agreed_crops_change_no_amount(listed: Tenancy, unlisted: Tenancy) {
  require identical(unlisted, Tenancy { ..listed, crops: none })

  claim if settle(listed) returns first { settle(unlisted) returns second and first == second }
}

// However the rent is divided among the fields, each has the same crop, treatments and deductions.
pub proof fn own_rents_change_no_other_item(one: Tenancy, other: Tenancy, i: Int) {
  require differ_only_in_rent(one, other, i)

  claim if settle(one) returns first and settle(other) returns second {
    first.fields[i].standing_crop == second.fields[i].standing_crop
  }

  claim if settle(one) returns first and settle(other) returns second {
    every j in 0..one.fields[i].treatments.size {
      first.fields[i].treatments[j].value == second.fields[i].treatments[j].value
    }
  }

  // The two can be swapped, so neither has a breach that the other lacks.
  claim if settle(one) returns first and settle(other) returns second {
    every breach in first.fields[i].breaches { second.fields[i].breaches.has(breach) }
  }

  if settle(one) returns first and settle(other) returns second {
    same_field_has_same_breaches(first.fields[i].breaches, second.fields[i].breaches, one, other, i)
  }
}

// The terms are the same, and so is the field at `i`, apart from its rent. The others may differ.
pub spec fn differ_only_in_rent(one: Tenancy, other: Tenancy, i: Int) -> Bool {
  field = one.fields.get(i) else return false
  twin = other.fields.get(i) else return false
  identical(other, Tenancy { ..one, fields: other.fields })
    and twin
      == Field { ..field, fixed_rent: twin.fixed_rent, rent_per_hectare: twin.rent_per_hectare }
}

proof fn same_field_has_same_breaches(
  first: [Breach],
  second: [Breach],
  one: Tenancy,
  other: Tenancy,
  i: Int,
) {
  require differ_only_in_rent(one, other, i) and has_sound_promises(one)

  require are_breaches_of(first, one, one.fields[i])
    and are_breaches_of(second, other, other.fields[i])

  claim every breach in first { second.has(breach) }

  // A breach names its promise, and that name gives just one rate.
  prove every a in one.promises {
    every b in one.promises {
      if a.name == b.name { a.deduction_per_hectare == b.deduction_per_hectare }
    }
  }
}

// The owner never pays for a standing crop that the field lists as harvested on the day it's due.
pub proof fn no_harvested_crop_is_paid_for(lease: Tenancy, i: Int) {
  require 0 <= i < lease.fields.size

  claim if settle(lease) returns settled
      and settled.fields[i].standing_crop is some(paid_for)
      and lease.fields[i].standing_crop is some(standing) {
    every harvest in lease.fields[i].harvests {
      if harvest.date == standing.harvest_due {
        names.key(harvest.crop) != names.key(paid_for.crop)
      }
    }
  }
}

// Whatever the promises say, the tenant isn't charged for a year that ended before the lease began,
// or for one that isn't over unless the tenant has a crop of that year.
pub proof fn no_year_is_charged_unfairly(lease: Tenancy, i: Int) {
  require 0 <= i < lease.fields.size

  claim if settle(lease) returns settled {
    every breach in settled.fields[i].breaches {
      breach.year >= lease.first_day.year
        and (breach.year < lease.taken_back_on.year
          or any crop in grown_in(lease.fields[i]) { crop.date.year == breach.year })
    }
  }

  // Every breach is of some promise, and no promise can be broken before the lease's first year.
  prove if has_sound_promises(lease) {
    every promise in lease.promises {
      every year: Int {
        if is_broken(lease, lease.fields[i], promise, year) { year >= lease.first_day.year }
      }
    }
  }
}
