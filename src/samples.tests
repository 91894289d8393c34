// Starting points for the tests of every module.
import time { Date }
import ./amounts { Money }
import ./crops { Harvest, StandingCrop, UnharvestedCrop }
import ./rent { YearlyRent }
import ./rotation { Promise, Rule }
import ./settlement
import ./tenancy { Field, Prepayment, Tenancy }
import ./treatments { BenefitTable, Step, Treatment }

pub fn day(text: Str) -> Date { Date.read(text) else panic("a test's date is valid") }

// Ten hectares, all of which are taken back.
pub fn top_field() -> Field { Field { name: "Top", hectares: 10, surrendered: 10 } }

// Thirty hectares, which the tenant keeps.
pub fn home_field() -> Field { Field { name: "Home", hectares: 30 } }

pub fn lease_of(fields: [Field]) -> Tenancy {
  Tenancy {
    first_day: day("2020-10-01"),
    last_day: day("2030-09-30"),
    taken_back_on: day("2026-04-01"),
    yearly_rent: 8000,
    tables: Map.of_pairs([("lime", halving(:harvest))]),
    fields: copy fields,
  }
}

pub fn paid(first_day: Str, last_day: Str, amount: Money) -> Prepayment {
  Prepayment { first_day: day(first_day), last_day: day(last_day), amount }
}

pub fn yearly(before: Money, reduction: Money, after: Money) -> YearlyRent {
  YearlyRent { before, reduction, after }
}

pub fn harvest(crop: Str, date: Str) -> Harvest { Harvest { crop, date: day(date) } }

pub fn grazed(crop: Str, date: Str) -> UnharvestedCrop { UnharvestedCrop { crop, date: day(date) } }

// A crop that's worth 1,200 a hectare.
pub fn standing(crop: Str) -> StandingCrop {
  StandingCrop {
    crop,
    harvest_due: day("2026-08-15"),
    tonnes_per_hectare: 8,
    price_per_tonne: 200,
    costs_to_come_per_hectare: 400,
  }
}

pub fn halving(used_up_by: Step) -> BenefitTable {
  BenefitTable { needs_consent: false, used_up_by, percent_left: [100, 50, 25] }
}

pub fn treatment(kind: Str, applied_on: Str, cost: Money) -> Treatment {
  Treatment { kind, applied_on: day(applied_on), cost }
}

pub fn promise(rule: Rule) -> Promise {
  Promise { name: "Cereals", crops: ["wheat", "barley"], rule, deduction_per_hectare: 80 }
}

// The words in which a tenancy is refused, or none if it's settled.
pub fn refusal(lease: Tenancy) -> Text? {
  _ = settlement.settle(lease) catch e { return "{e}" }
  none
}
