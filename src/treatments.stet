// Values the unused benefit of lime, fertilizer, drainage and the like, by the agreed tables.
import json { Json }
import time { Date }
import ./amounts { Hectares, Money, nearest }
import ./crops { Harvest }
import ./land { Division }
import ./names { Name }

pub type Percentage = Decimal(2)
pub type Percent = Percentage where 0 <= it <= 100, "must be from 0 to 100"

const all_of_it: Percent = 100

// The same in hundredths of a percent. It's for the claims, so that one slip can't change both.
const hundred_percent = 10_000

// What moves a treatment one step along its table.
pub type Step = harvest | harvest_or_standing_crop | year | harvest_or_year

// What was counted for one treatment. Under `harvest_or_year`, that's one or the other.
pub type CountedStep = harvest | harvest_or_standing_crop | year

pub data BenefitTable is Json {
  needs_consent: Bool,  // It has no default, so that leaving it out can't waive the owner's say.
  used_up_by: Step,
  // After no steps, one step and so on. Past its end, nothing is left.
  percent_left: List<Percent>,
}
  where not percent_left.is_empty(), "percent_left can't be empty",
    every i in 1..percent_left.size { percent_left[i] <= percent_left[i - 1] },
    "percent_left can't rise"

pub data Consent is Json { given_on: Date, reference: Name }

pub data Treatment is Json {
  kind: Name,  // The name of its table.
  applied_on: Date,
  cost: Money,  // For the whole field.
  consent: Consent? = none,
}

// What can use up a field's treatments by the day that it's taken back. Only a crop that was cut is
// a harvest, so an unharvested one has no place here.
pub data History { harvests: [Harvest], has_standing_crop: Bool, taken_back_on: Date }

pub data TreatmentItem is Json {
  kind: Text,
  applied_on: Date,
  surrendered_cost: Money,  // The part of the cost that was spent on the surrendered land.
  used_up_by: CountedStep,
  steps: Size,
  percent_left: Percent,
  lacks_consent: Bool,
  value: Money,
}

internal fn BenefitTable.left_after(self, steps: Size) -> Percent {
  if steps < @percent_left.size { @percent_left[steps] } else { 0 }
}

// Something that's spread on the day of a harvest goes on the stubble, so that harvest took none.
// The standing crop could be cut as early as the day that the land goes, so it counts as a harvest
// of that day would. If it counted for more, cutting it would give a step back.
fn History.steps_since(self, applied_on: Date, step: CountedStep) -> Size {
  require applied_on <= @taken_back_on

  harvests = @harvests.count(harvest => harvest.date > applied_on)
  is_crop_later = @has_standing_crop and @taken_back_on > applied_on
  match step {
    :harvest => harvests
    :harvest_or_standing_crop => if is_crop_later { harvests + 1 } else { harvests }
    :year => applied_on.months_until(@taken_back_on) / 12
  }
}

// Under `harvest_or_year`, the larger count is taken. If any harvest at all meant going by
// harvests, a first cut of an old pasture would give its years back.
fn History.counted_step(self, applied_on: Date, step: Step) -> CountedStep {
  require applied_on <= @taken_back_on

  match step {
    :harvest => :harvest
    :harvest_or_standing_crop => :harvest_or_standing_crop
    :year => :year
    :harvest_or_year => {
      harvests = @steps_since(applied_on, :harvest)
      if harvests > 0 and harvests >= @steps_since(applied_on, :year) { :harvest } else { :year }
    }
  }
}

// How many anniversaries of `start` have come by `day`. That of 29 February comes with 1 March in a
// year that has no leap day.
spec fn anniversaries(start: Date, day: Date) -> Int {
  has_come = day.month > start.month or day.month == start.month and day.day >= start.day
  day.year - start.year - if has_come { 0 } else { 1 }
}

// The rule for how far a treatment has gone along its table, as the claims state it.
internal spec fn Treatment.steps_taken(self, step: Step, history: History) -> Int {
  later_harvests = history.harvests.count(harvest => @applied_on < harvest.date)
  is_on_the_day = @applied_on == history.taken_back_on
  later_crops = if history.has_standing_crop and not is_on_the_day { 1 } else { 0 }
  match step {
    :harvest => later_harvests
    :harvest_or_standing_crop => later_harvests + later_crops
    :year => anniversaries(@applied_on, history.taken_back_on)
    :harvest_or_year => max(later_harvests, anniversaries(@applied_on, history.taken_back_on))
  }
}

// The rule for what a treatment's steps are called, as the claims state it.
internal spec fn Treatment.step_shown(self, step: Step, history: History) -> CountedStep {
  harvests = @steps_taken(:harvest, history)
  match step {
    :harvest => :harvest
    :harvest_or_standing_crop => :harvest_or_standing_crop
    :year => :year
    :harvest_or_year if harvests == 0 or harvests < @steps_taken(:year, history) => :year
    :harvest_or_year => :harvest
  }
}

// The rule for a treatment's value, as the claims state it.
internal spec fn Treatment.cents_due(
  self,
  table: BenefitTable,
  history: History,
  surrendered: Hectares,
  original: Hectares,
) -> Int {
  if table.needs_consent and @consent is none { return 0 }

  percent = table.percent_left.get(@steps_taken(table.used_up_by, history)) else return 0
  nearest(nearest(@cost.units * surrendered.units, original.units) * percent.units, hundred_percent)
}

// Whether the working that's shown beside a treatment is true, and is what gave its value.
internal spec fn TreatmentItem.shows_working(
  self,
  treatment: Treatment,
  table: BenefitTable,
  history: History,
  field: Division,
) -> Bool {
  opaque
  unused = nearest(@surrendered_cost.units * @percent_left.units, hundred_percent)
  @kind == treatment.kind
    and @applied_on == treatment.applied_on
    and field.is_surrendered_share(@surrendered_cost, of: treatment.cost)
    and @used_up_by == treatment.step_shown(table.used_up_by, history)
    and @steps == treatment.steps_taken(table.used_up_by, history)
    and @percent_left == (table.percent_left.get(@steps) else 0)
    and @lacks_consent == (table.needs_consent and treatment.consent is none)
    and @value.units == if @lacks_consent { 0 } else { unused }
}

// How an item under a `harvest_or_year` table compares with that under `harvest` or `year`.
internal proof fn compare_with_plain_table(
  item: TreatmentItem,
  plain: TreatmentItem,
  step: Step,
  treatment: Treatment,
  table: BenefitTable,
  history: History,
  field: Division,
) {
  require table.used_up_by == :harvest_or_year and step is :harvest | :year
  require item.shows_working(treatment, table, history, field)
  require plain.shows_working(treatment, BenefitTable { ..table, used_up_by: step }, history, field)

  claim item.value <= plain.value
  claim if treatment.step_shown(step, history) == treatment.step_shown(:harvest_or_year, history) {
    item == plain
  }
}

internal fn Treatment.valued(
  self,
  table: BenefitTable,
  history: History,
  field: Division,
) -> TreatmentItem {
  require @applied_on <= history.taken_back_on

  claim result.value <= @cost
  claim if table.needs_consent and @consent is none { result.value == 0 }
  claim if field.surrendered == 0 { result.value == 0 }

  claim result.value.units == @cents_due(table, history, field.surrendered, field.original)
  claim result.shows_working(self, table, history, field)

  surrendered_cost = field.surrendered_share(@cost)
  used_up_by = history.counted_step(@applied_on, table.used_up_by)
  steps = history.steps_since(@applied_on, used_up_by)
  percent_left = table.left_after(steps)
  lacks_consent = table.needs_consent and @consent is none
  unused = amounts.share(surrendered_cost, percent_left.units, all_of_it.units)
  TreatmentItem {
    kind: @kind,
    applied_on: @applied_on,
    surrendered_cost,
    used_up_by,
    steps,
    percent_left,
    lacks_consent,
    value: if lacks_consent { 0 } else { unused },
  }
}
