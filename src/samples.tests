// Starting points for the tests of every module.
import time { Date }
import ./amounts { Money }
import ./rent { Prepayment }
import ./tenancy { Field, Tenancy }

pub fn day(text: Str) -> Date { Date.read(text) else panic("a test's date is valid") }

// Ten hectares, all of which are taken back.
pub fn top_field() -> Field { Field { name: "Top", hectares: 10, surrendered: 10 } }

// Thirty hectares, which the tenant keeps.
pub fn home_field() -> Field { Field { name: "Home", hectares: 30 } }

pub fn lease_of(fields: [Field]) -> Tenancy {
  Tenancy {
    first_day: day("2020-10-01"),
    last_day: day("2030-09-30"),
    taken_back_on: day("2026-04-01"),
    yearly_rent: 8000,
    fields: copy fields,
  }
}

pub fn paid(first_day: Str, last_day: Str, amount: Money) -> Prepayment {
  Prepayment { first_day: day(first_day), last_day: day(last_day), amount }
}
