// What the leasing agent supplies, and the checks that it makes sense as a whole.
import json { Json }
import time { Date }
import unicode
import ./amounts { Hectares, Money }
import ./rent { Prepayment }

pub type Name = Text where not it.is_blank(), "can't be blank"

pub data Tenancy is Json {
  first_day: Date,
  last_day: Date,       // The day on which the lease would have ended.
  taken_back_on: Date,  // The first day on which the owner has the surrendered land.
  yearly_rent: Money,
  prepaid_rent: List<Prepayment> = [],
  fields: List<Field>,
}

pub data Field is Json { name: Name, hectares: Hectares, surrendered: Hectares = 0 }

// Why a tenancy can't be settled as it's written.
pub type Problem =
  | taken_back_outside_lease
  | prepaid_outside_lease
  | nothing_surrendered
  | in_field(name: Text, FieldProblem)

pub type FieldProblem = repeated_name | no_area | surrenders_too_much

Problem is Shown {
  fn text(self) -> Text {
    match self {
      :taken_back_outside_lease => "taken_back_on must be from first_day to last_day"
      :prepaid_outside_lease => "rent is prepaid for days that are outside the lease"
      :nothing_surrendered => "no land is surrendered, so there's nothing to settle"
      :in_field(name, problem) => "field {json.quote(name)}: {problem}"
    }
  }
}

FieldProblem is Shown {
  fn text(self) -> Text {
    match self {
      :repeated_name => "another field has the same name"
      :no_area => "it has no area"
      :surrenders_too_much => "more is surrendered than the field's area"
    }
  }
}

// Fails with the first problem that it finds.
pub fn Tenancy.validate(self) fails Problem {
  claim if succeeds { @fields.all(field => field.has_sound_areas()) }
  claim if succeeds { @fields.any(field => field.surrendered > 0) }

  if not (@first_day <= @taken_back_on <= @last_day) { fail :taken_back_outside_lease }
  if @prepaid_rent.any(paid => paid.first_day < @first_day or paid.last_day > @last_day) {
    fail :prepaid_outside_lease
  }

  // A field that's listed twice would be paid for twice.
  var names = Set<Text>()
  for field in @fields {
    if not names.add(unicode.name_key(field.name)) { fail :in_field(field.name, :repeated_name) }
    if @problem_in(field) is some(problem) { fail :in_field(field.name, problem) }
  }

  if not @fields.any(field => field.surrendered > 0) { fail :nothing_surrendered }
}

pub spec fn Field.has_sound_areas(self) -> Bool { @hectares > 0 and @surrendered <= @hectares }

fn Tenancy.problem_in(self, field: Field) -> FieldProblem? {
  claim if result is none { field.has_sound_areas() }

  if field.hectares == 0 { return :no_area }
  if field.surrendered > field.hectares { return :surrenders_too_much }
  none
}
