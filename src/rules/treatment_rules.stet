// What a settlement pays for treatments. treatments.stet has the rule for a single one.
import ../crops { Harvest }
import ../results { FieldSettlement, Settlement }
import ../settlement { settle }
import ../tenancy { Field, Tenancy }
import ../treatments { BenefitTable, History, Step, Treatment }

pub spec fn hold(settled: Settlement, lease: Tenancy) -> Bool {
  settled.fields.size == lease.fields.size
    and every i, field in lease.fields { pays_for_treatments(settled.fields[i], lease, field) }
}

// No treatment earns more than it cost, or anything without a consent that it needed. Each earns
// just what its table gives, for its own field's history and area, and shows how.
pub spec fn pays_for_treatments(settled: FieldSettlement, lease: Tenancy, field: Field) -> Bool {
  settled.treatments.size == field.treatments.size and every j, treatment in field.treatments {
    settled.treatments[j].value <= treatment.cost
      and (is_permitted(lease, treatment) or settled.treatments[j].value == 0)
      and settled.treatments[j].value.units == cents_due(lease, field, treatment)
      and lease.tables.get(treatment.kind) is some(table)
      and settled.treatments[j].shows_working(
        treatment,
        table,
        history_of(lease, field),
        settled.hectares,
      )
  }
}

pub spec fn is_permitted(lease: Tenancy, treatment: Treatment) -> Bool {
  lease.tables.get(treatment.kind) is some(table)
    and (not table.needs_consent or treatment.consent is not none)
}

pub spec fn cents_due(lease: Tenancy, field: Field, treatment: Treatment) -> Int {
  table = lease.tables.get(treatment.kind) else return 0
  treatment.cents_due(table, history_of(lease, field), field.surrendered, field.hectares)
}

pub spec fn history_of(lease: Tenancy, field: Field) -> History {
  History {
    harvests: field.harvests,
    has_standing_crop: field.standing_crop is not none,
    taken_back_on: lease.taken_back_on,
  }
}

// If two tenancies differ in a field only by one more harvest, no treatment there is worth more.
pub proof fn another_harvest_raises_no_value(
  before: Tenancy,
  after: Tenancy,
  i: Int,
  added_at: Int,
) {
  require identical(after, Tenancy { ..before, fields: after.fields })
  require 0 <= i < before.fields.size and i < after.fields.size
  require after.fields[i] == Field { ..before.fields[i], harvests: after.fields[i].harvests }
  require 0 <= added_at < after.fields[i].harvests.size
  require after.fields[i].harvests.without(added_at) == before.fields[i].harvests

  claim if settle(before) returns first and settle(after) returns second {
    every j in 0..before.fields[i].treatments.size {
      second.fields[i].treatments[j].value <= first.fields[i].treatments[j].value
    }
  }

  // Each value is what its table gives, so it's enough to compare those.
  prove every treatment in before.fields[i].treatments {
    cents_due(after, after.fields[i], treatment) <= cents_due(before, before.fields[i], treatment)
  }
}

// Nor is any worth more once the standing crop is harvested, on the day that it was last known to
// be standing or on any later one, whenever it was due.
pub proof fn harvesting_the_crop_raises_no_value(
  before: Tenancy,
  after: Tenancy,
  i: Int,
  cut: Harvest,
) {
  require identical(after, Tenancy {
    ..before,
    taken_back_on: after.taken_back_on,
    fields: after.fields,
  })

  require before.taken_back_on <= after.taken_back_on
  require 0 <= i < before.fields.size and i < after.fields.size
  require before.fields[i].standing_crop is not none and cut.date >= before.taken_back_on
  require after.fields[i] == Field {
    ..before.fields[i],
    harvests: before.fields[i].harvests + [cut],
    standing_crop: none,
  }

  claim if settle(before) returns first and settle(after) returns second {
    every j in 0..before.fields[i].treatments.size {
      second.fields[i].treatments[j].value <= first.fields[i].treatments[j].value
    }
  }

  // Each value is what its table gives, so it's enough to compare those.
  prove every treatment in before.fields[i].treatments {
    if treatment.applied_on <= before.taken_back_on {
      cents_due(after, after.fields[i], treatment) <= cents_due(before, before.fields[i], treatment)
    }
  }
}

// If two tenancies differ in a field only by its unharvested crops, each treatment there is worth
// the same.
pub proof fn unharvested_crops_change_no_value(before: Tenancy, after: Tenancy, i: Int) {
  require identical(after, Tenancy { ..before, fields: after.fields })
  require 0 <= i < before.fields.size and i < after.fields.size
  require after.fields[i]
    == Field { ..before.fields[i], unharvested_crops: after.fields[i].unharvested_crops }

  claim if settle(before) returns first and settle(after) returns second {
    every j in 0..before.fields[i].treatments.size {
      second.fields[i].treatments[j].value == first.fields[i].treatments[j].value
    }
  }
}

// On a field with no harvest since a treatment, `harvest_or_year` gives it just what `year` would.
pub proof fn uncropped_land_goes_by_years(either: Tenancy, by_year: Tenancy, i: Int, j: Int) {
  require differ_only_in_step(either, by_year, :year, i, j)
  require every harvest in either.fields[i].harvests {
    harvest.date <= either.fields[i].treatments[j].applied_on
  }

  claim if settle(either) returns first and settle(by_year) returns second {
    first.fields[i].treatments[j] == second.fields[i].treatments[j]
  }

  compare_settled_items(either, by_year, :year, i, j)
}

// Under `harvest_or_year`, the owner never pays more than under `harvest` or under `year`, and the
// tenant always gets what one of them would give, with the same working.
pub proof fn one_table_serves_for_both(
  either: Tenancy,
  by_harvest: Tenancy,
  by_year: Tenancy,
  i: Int,
  j: Int,
) {
  require differ_only_in_step(either, by_harvest, :harvest, i, j)
  require differ_only_in_step(either, by_year, :year, i, j)

  claim if settle(either) returns settled
      and settle(by_harvest) returns first
      and settle(by_year) returns second {
    item = settled.fields[i].treatments[j]
    item.value == min(first.fields[i].treatments[j].value, second.fields[i].treatments[j].value)
      and (item == first.fields[i].treatments[j] or item == second.fields[i].treatments[j])
  }

  compare_settled_items(either, by_harvest, :harvest, i, j)
  compare_settled_items(either, by_year, :year, i, j)
}

proof fn compare_settled_items(either: Tenancy, other: Tenancy, step: Step, i: Int, j: Int) {
  require differ_only_in_step(either, other, step, i, j) and step is :harvest | :year

  claim if settle(either) returns first and settle(other) returns second {
    treatment = either.fields[i].treatments[j]
    history = history_of(either, either.fields[i])
    item = first.fields[i].treatments[j]
    plain = second.fields[i].treatments[j]
    item.value <= plain.value
      and (treatment.step_shown(step, history) != treatment.step_shown(:harvest_or_year, history)
        or item == plain)
  }

  field = either.fields[i]
  treatment = field.treatments[j]
  if settle(either) returns first
      and settle(other) returns second
      and either.tables.get(treatment.kind) is some(table) {
    prove first.fields[i].hectares == second.fields[i].hectares
    treatments.compare_with_plain_table(
      first.fields[i].treatments[j],
      second.fields[i].treatments[j],
      step,
      treatment,
      table,
      history_of(either, field),
      first.fields[i].hectares,
    )
  }
}

// The table for field i's treatment j goes by `harvest_or_year` in one tenancy, and by `step` in
// the other. Nothing else differs, except perhaps other tables.
pub spec fn differ_only_in_step(
  either: Tenancy,
  other: Tenancy,
  step: Step,
  i: Int,
  j: Int,
) -> Bool {
  field = either.fields.get(i) else return false
  treatment = field.treatments.get(j) else return false
  table = either.tables.get(treatment.kind) else return false
  identical(other, Tenancy { ..either, tables: other.tables })
    and table.used_up_by == :harvest_or_year
    and other.tables.get(treatment.kind) == BenefitTable { ..table, used_up_by: step }
}
