// What the leasing agent supplies, and the checks that it makes sense as a whole.
import json { Json }
import time { Date }
import ./amounts { Hectares, Money }
import ./crops { Harvest, StandingCrop }
import ./names { Name }
import ./rent { Prepayment }
import ./rotation { Promise }
import ./treatments { BenefitTable, Treatment }

pub data Tenancy is Json {
  first_day: Date,
  last_day: Date,       // The day on which the lease would have ended.
  taken_back_on: Date,  // The first day on which the owner has the surrendered land.
  yearly_rent: Money,
  prepaid_rent: List<Prepayment> = [],
  tables: Map<Text, BenefitTable> = Map(),  // By the kind of treatment.
  promises: List<Promise> = [],
  fields: List<Field>,
}

// Its crops and treatments are taken to cover it evenly.
pub data Field is Json {
  name: Name,
  hectares: Hectares,
  surrendered: Hectares = 0,
  harvests: List<Harvest> = [],  // In any order.
  standing_crop: StandingCrop? = none,
  treatments: List<Treatment> = [],
}

// Why a tenancy can't be settled as it's written.
pub type Problem =
  | taken_back_outside_lease
  | prepaid_outside_lease
  | nothing_surrendered
  | in_field(name: Text, FieldProblem)
  | in_promise(name: Text, PromiseProblem)

pub type FieldProblem =
  | repeated_name
  | no_area
  | surrenders_too_much
  | late_harvest(Date)
  | crop_overdue(Date)
  | late_treatment(Date)
  | no_table(kind: Text)

pub type PromiseProblem = repeated_name | unknown_field(name: Text) | year_outside_lease

Problem is Shown {
  fn text(self) -> Text {
    match self {
      :taken_back_outside_lease => "taken_back_on must be from first_day to last_day"
      :prepaid_outside_lease => "rent is prepaid for days that are outside the lease"
      :nothing_surrendered => "no land is surrendered, so there's nothing to settle"
      :in_field(name, problem) => "field {json.quote(name)}: {problem}"
      :in_promise(name, problem) => "promise {json.quote(name)}: {problem}"
    }
  }
}

FieldProblem is Shown {
  fn text(self) -> Text {
    match self {
      :repeated_name => "another field has the same name"
      :no_area => "it has no area"
      :surrenders_too_much => "more is surrendered than the field's area"
      :late_harvest(date) => "the harvest of {date} is after taken_back_on"
      :crop_overdue(date) => "the standing crop is due on {date}, which is before taken_back_on"
      :late_treatment(date) => "the treatment of {date} is after taken_back_on"
      :no_table(kind) => "there's no table for {json.quote(kind)}"
    }
  }
}

PromiseProblem is Shown {
  fn text(self) -> Text {
    match self {
      :repeated_name => "another promise has the same name"
      :unknown_field(name) => "there's no field named {json.quote(name)}"
      :year_outside_lease => "its year is outside the lease"
    }
  }
}

// Fails with the first problem that it finds.
pub fn Tenancy.validate(self) fails Problem {
  claim if succeeds {
    every field in @fields { @can_settle(field) }
  }

  claim if succeeds { @fields.any(field => field.surrendered > 0) }

  if not (@first_day <= @taken_back_on <= @last_day) { fail :taken_back_outside_lease }
  if @prepaid_rent.any(paid => paid.first_day < @first_day or paid.last_day > @last_day) {
    fail :prepaid_outside_lease
  }

  // A field that's listed twice would be paid for twice.
  var seen = Set<Text>()
  for field in @fields {
    if not seen.add(names.key(field.name)) { fail :in_field(field.name, :repeated_name) }
    if @problem_in(field) is some(problem) { fail :in_field(field.name, problem) }
  }

  if not @fields.any(field => field.surrendered > 0) { fail :nothing_surrendered }
  @validate_promises()
}

fn Tenancy.validate_promises(self) fails Problem {
  field_names = Set.of(@fields.map(field => Text(field.name)))
  var seen = Set<Text>()
  for promise in @promises {
    if not seen.add(names.key(promise.name)) { fail :in_promise(promise.name, :repeated_name) }
    if promise.rule is :grow_in(season) and not (@first_day.year <= season.year <= @last_day.year) {
      fail :in_promise(promise.name, :year_outside_lease)
    }

    listed = promise.fields else continue
    for name in listed {
      if not field_names.has(name) { fail :in_promise(promise.name, :unknown_field(name)) }
    }
  }
}

pub spec fn Field.has_sound_areas(self) -> Bool { @hectares > 0 and @surrendered <= @hectares }

pub spec fn Tenancy.can_value(self, treatment: Treatment) -> Bool {
  treatment.applied_on <= @taken_back_on and @tables.has(treatment.kind)
}

pub spec fn Tenancy.can_settle(self, field: Field) -> Bool {
  field.has_sound_areas() and every treatment in field.treatments { @can_value(treatment) }
}

fn Tenancy.problem_in(self, field: Field) -> FieldProblem? {
  claim if result is none { @can_settle(field) }

  if field.hectares == 0 { return :no_area }
  if field.surrendered > field.hectares { return :surrenders_too_much }
  if field.harvests.first_where(harvest => harvest.date > @taken_back_on) is some(harvest) {
    return :late_harvest(harvest.date)
  }

  if field.standing_crop is some(crop) and crop.harvest_due < @taken_back_on {
    return :crop_overdue(crop.harvest_due)
  }

  for treatment in field.treatments {
    if treatment.applied_on > @taken_back_on { return :late_treatment(treatment.applied_on) }
    if not @tables.has(treatment.kind) { return :no_table(treatment.kind) }
  }

  none
}
