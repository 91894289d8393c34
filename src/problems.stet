// Why a tenancy is refused, and the words for that. checks.stet finds the problems.
import json
import time { Date }
import ./amounts { Money, money }

// Why a tenancy can't be settled as it's written.
pub type Problem =
  | taken_back_outside_lease
  | prepaid_outside_lease
  | nothing_surrendered
  | fixed_rents_too_high(fixed: Money?, yearly_rent: Money)  // Their sum is none if it's too large.
  | shared_rent_not_carried(Money)
  | no_rent_to_divide
  | in_field(name: Text, FieldProblem)
  | in_promise(name: Text, PromiseProblem)

Problem is Shown {
  fn text(self) -> Text {
    match self {
      :taken_back_outside_lease => "taken_back_on must be from first_day to last_day"
      :prepaid_outside_lease => "rent is prepaid for days that are outside the lease"
      :nothing_surrendered => "no land is surrendered, so there's nothing to settle"
      :fixed_rents_too_high(fixed, yearly_rent) => {
        sum = if fixed is some(amount) { money(amount) } else { "a sum too large to work with" }
        "the fixed rents come to {sum}, which is more than the yearly_rent of {money(yearly_rent)}"
      }
      :shared_rent_not_carried(shared) => "no field carries the shared rent of {money(shared)}"
      :no_rent_to_divide => "yearly_rent is 0, so no field can give a rent of its own"
      :in_field(name, problem) => "field {json.quote(name)}: {problem}"
      :in_promise(name, problem) => "promise {json.quote(name)}: {problem}"
    }
  }
}

pub type FieldProblem =
  | repeated_name
  | no_area
  | surrenders_too_much
  | late_harvest(Date)
  | repeated_harvest(Date)
  | late_unharvested_crop(Date)
  | crop_overdue(Date)
  | crop_already_harvested(crop: Text, date: Date)
  | late_treatment(Date)
  | no_table(kind: Text)
  | late_consent(Date)
  | unknown_crop(name: Text)
  | both_rents
  | no_rate

FieldProblem is Shown {
  fn text(self) -> Text {
    match self {
      :repeated_name => "another field has the same name"
      :no_area => "it has no area"
      :surrenders_too_much => "more is surrendered than the field's area"
      :late_harvest(date) => "the harvest of {date} is after taken_back_on"
      :repeated_harvest(date) => "the harvest of {date} is listed twice"
      :late_unharvested_crop(date) => "the unharvested crop of {date} is after taken_back_on"
      :crop_overdue(date) => "the standing crop is due on {date}, which is before taken_back_on"
      :crop_already_harvested(crop, date) =>
        "the standing crop {json.quote(crop)} is also listed as harvested on {date}"
      :late_treatment(date) => "the treatment of {date} is after taken_back_on"
      :no_table(kind) => "there's no table for {json.quote(kind)}"
      :late_consent(date) => "the consent of {date} is after last_day"
      :unknown_crop(name) => "{json.quote(name)} isn't one of the agreed crops"
      :both_rents => "it has both a fixed_rent and a rent_per_hectare"
      :no_rate => "it needs a rent_per_hectare or a fixed_rent, since another field has a rate"
    }
  }
}

pub type PromiseProblem =
  | repeated_name
  | unknown_field(name: Text)
  | year_outside_lease
  | unknown_crop(name: Text)

PromiseProblem is Shown {
  fn text(self) -> Text {
    match self {
      :repeated_name => "another promise has the same name"
      :unknown_field(name) => "there's no field named {json.quote(name)}"
      :year_outside_lease => "its year is outside the lease"
      :unknown_crop(name) => "{json.quote(name)} isn't one of the agreed crops"
    }
  }
}
