// The owner's consent to a treatment: when it's needed, and what counts as one.
import json
import server/scenarios
import ./checks { validate }
import ./examples { hill_farm, hill_farm_json }
import ./land { Division }
import ./main { expect_refused, with_tool }
import ./samples { day, halving, home_field, lease_of, refusal, top_field, treatment }
import ./settlement { settle }
import ./tenancy { Field, Tenancy }
import ./treatments { BenefitTable, Consent, History, Treatment, TreatmentItem }

test "work that needed consent is paid for only if the consent is recorded" {
  table = BenefitTable { ..halving(:year), needs_consent: true }
  history = History { harvests: [], has_standing_crop: false, taken_back_on: day("2026-04-01") }
  field = Division.of(1, 1) else panic("those areas are valid")
  var drains = treatment("drainage", "2025-09-01", 5000)
  expect drains.valued(table, history, field) is TreatmentItem { lacks_consent: true, value: 0, .. }

  drains.consent = Consent { given_on: day(each("2025-08-01", "2025-10-01")), reference: "letter" }
  expect drains.valued(table, history, field).value == 5000
}

test "consent works under harvest_or_year as under any other table" {
  lime = treatment("lime", "2022-09-05", 2000)
  var lease = lease_of([Field { ..top_field(), surrendered: 2.5, treatments: [lime] }])
  lease.tables["lime"] = BenefitTable {
    needs_consent: true,
    used_up_by: :harvest_or_year,
    percent_left: [100, 80, 60, 40, 20],
  }

  expect settle(lease).fields[0].treatments[0]
    is TreatmentItem { value: 0, used_up_by: :year, steps: 3, .. }

  lease.fields[0].treatments[0].consent = Consent { given_on: day("2022-09-01"), reference: "note" }
  expect settle(lease).fields[0].treatments[0]
    is TreatmentItem { value: 200, used_up_by: :year, steps: 3, .. }
}

test "a table has to say whether it needs consent" {
  expect json.try_decode<BenefitTable>(`{"used_up_by": "year", "percent_left": [100]}`) is none
}

test "a consent has to be recorded in full, and a table can't be overridden" with scenarios {
  with_tool(() => {
    consent = "fields[0].treatments[2].consent"
    expect_refused(
      hill_farm_json([("Owner's letter", " ")]),
      "\"{consent}.reference\": can't be blank",
    )
    expect_refused(
      hill_farm_json([(`"given_on": "2022-06-01", `, "")]),
      "\"{consent}.given_on\": is needed",
    )
    expect_refused(
      hill_farm_json([(`"phosphate":`, `"drainage":`)]),
      `"tables.*, line 20": appears twice`,
    )
  })
}

// Brook Meadow's drainage has a consent of this day.
fn with_consent(date: Str, reference: Str = "letter") -> Tenancy {
  consent = "\{\"given_on\": \"{date}\", \"reference\": \"{reference}\"}"
  hill_farm([("6400}", "6400, \"consent\": {consent}}")])
}

test "a consent counts up to the lease's last day" {
  settled = settle(with_consent("2030-09-30"))
  expect settled.fields[1].treatments[0].value == 2520 and settled.totals.due_to_tenant == 34_966.81
}

test "a consent from after the lease is refused, with its field and date" {
  date = each("2030-10-01", "2062-06-01")
  expect refusal(with_consent(date))
    == "field \"Brook Meadow\": the consent of {date} is after last_day"
}

test "a consent is from no later than the lease's last day, even if it isn't needed" {
  var field = each(top_field(), home_field())
  lime = treatment("lime", "2025-09-01", 1)
  consent = Consent { given_on: day("2030-09-30"), reference: "letter" }
  field.treatments = [lime, Treatment { ..lime, consent }]
  other = Field { ..top_field(), name: "Other" }
  validate(lease_of([other, field]))
  field.treatments[1].consent = Consent {
    ..consent,
    given_on: day(each("2030-10-01", "9999-12-31")),
  }

  expect validate(lease_of([other, field])) fails :in_field(_, :late_consent(_))
}

test "a consent's reference has to be something that can be seen" {
  written = `{"given_on": "2025-08-01", "reference": "letter"}`
  expect json.try_decode<Consent>(written) is not none
  expect json.try_decode<Consent>(written.replace("letter", each("\u{200e}", `\u0000`))) is none
}

test "a consent whose reference is a blank Braille cell is refused, as a space is" {
  expect with_consent("2024-09-01", each(" ", `\u2800`)) fails json.Error {
    path: "fields[1].treatments[0].consent.reference",
    ..,
  }
}

test "any reference that can be seen counts as consent" {
  settled = settle(with_consent("2024-09-01", each(`\u2800Letter`, "N/A")))
  expect settled.totals.due_to_tenant == 34_966.81
}

test "a symbol that some fonts draw as nothing counts as seen" {
  expect settle(with_consent("2024-09-01", "\u{1d159}")).totals.due_to_tenant == 34_966.81
}
