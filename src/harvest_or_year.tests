// Tables that go by `harvest_or_year`, mostly on a limed pasture with one thing changed at a time.
import json
import ./amounts { Money }
import ./examples { hill_farm }
import ./samples { day, grazed, harvest, lease_of, standing, top_field, treatment }
import ./settlement { settle }
import ./statement
import ./tenancy { Field, Tenancy }
import ./treatments { BenefitTable, CountedStep, Step, TreatmentItem }

// The field had 2,000 of lime, and is all taken back on 2026-04-01.
fn pasture(limed_on: Str = "2022-09-05", harvested: [Str] = []) -> Tenancy {
  field = Field {
    ..top_field(),
    name: "Top Pasture",
    harvests: harvested.map(date => harvest("wheat", date)),
    treatments: [treatment("lime", limed_on, 2000)],
  }

  var lease = lease_of([field])
  lease.yearly_rent = 10_000
  lease.tables["lime"] = lime_table(:harvest_or_year)
  lease
}

fn lime_table(used_up_by: Step) -> BenefitTable {
  BenefitTable { needs_consent: false, used_up_by, percent_left: [100, 80, 60, 40, 20] }
}

fn lime(lease: Tenancy) -> TreatmentItem { settle(lease).fields[0].treatments[0] }

// The lime's value, what was counted and how many.
fn worth(lease: Tenancy) -> (Money, CountedStep, Int) {
  item = lime(lease)
  (item.value, item.used_up_by, item.steps)
}

fn printed(lease: Tenancy) -> Text { statement.text(settle(lease)) }

test "lime on a field with no crops wears off by the year" {
  var lease = pasture()
  expect worth(lease) == (800, :year, 3)
  expect printed(lease).contains("40% of 2,000.00 after 3 years")
  expect json.encode(lime(lease)).contains(`"used_up_by":"year","steps":3`)

  lease.tables["lime"] = lime_table(:harvest)
  expect worth(lease) == (2000, :harvest, 0)
}

test "lime on a field that's harvested every year wears off by the harvest" {
  var lease = pasture(harvested: ["2023-08-10", "2024-08-12", "2025-08-08"])
  expect worth(lease) == (800, :harvest, 3)
  expect printed(lease).contains("40% of 2,000.00 after 3 harvests")

  lease.fields[0].harvests.push(harvest("turnips", "2025-11-20"))
  expect worth(lease) == (400, :harvest, 4)
}

test "only whole years are counted" {
  expect worth(pasture("2023-04-01")) == (800, :year, 3)
  expect worth(pasture("2023-04-02")) == (1200, :year, 2)
  expect worth(pasture("2025-04-02")) == (2000, :year, 0)
  expect worth(pasture("2021-04-01")) == (0, :year, 5)
}

test "a harvest counts before a year is up" {
  var lease = pasture("2025-05-01")
  lease.fields[0].harvests = [harvest("hay", "2025-08-08")]
  expect worth(lease) == (1600, :harvest, 1)
}

test "harvests up to the day of the lime, a grazed crop and a standing crop aren't counted" {
  var lease = pasture()
  lease.fields[0].harvests = [harvest("hay", "2022-08-01"), harvest("hay", "2022-09-05")]
  lease.fields[0].unharvested_crops = [grazed("clover", "2024-06-01")]
  lease.fields[0].standing_crop = standing("wheat")
  expect worth(lease) == (800, :year, 3)

  // Here there are no years for one of them to hide behind.
  lease.taken_back_on = day("2023-07-01")
  lease.fields[0].unharvested_crops = [grazed("clover", "2023-06-01")]
  expect worth(lease) == (2000, :year, 0)
}

test "a part field works as under any other table" {
  var lease = pasture()
  lease.fields[0].surrendered = 2.5
  expect worth(lease) == (200, :year, 3)
  expect printed(lease).contains("40% of 500.00 after 3 years")
}

test "harvests in only some years give no years back" {
  expect worth(pasture(harvested: ["2025-08-08"])) == (800, :year, 3)
  expect worth(pasture(harvested: ["2023-08-10", "2023-06-01"])) == (800, :year, 3)
}

test "a field that's harvested every year goes by years from the anniversary until its harvest" {
  var lease = pasture(harvested: ["2023-10-10", "2024-10-10", "2025-10-10"])
  lease.taken_back_on = day("2026-09-04")
  expect worth(lease) == (800, :harvest, 3)

  // With no harvests it would be worth 400 now, and they mustn't raise that.
  lease.taken_back_on = day("2026-09-10")
  expect worth(lease) == (400, :year, 4)

  lease.fields[0].harvests.push(harvest("wheat", "2026-09-10"))
  expect worth(lease) == (400, :harvest, 4)
}

test "one lime table serves the arable and a pasture" {
  either = (`"harvest",`, `"harvest_or_year",`)
  settled = settle(hill_farm([either]))
  arable = settled.fields[0].treatments[0]
  expect arable is TreatmentItem { value: 1080, used_up_by: :harvest, steps: 2, .. }
  expect settled.totals.due_to_tenant == 32_446.81
  expect settled == settle(hill_farm())

  top_pasture = """
    \{"name": "Top Pasture", "hectares": 10, "surrendered": 10,
     "treatments": [\{"kind": "lime", "applied_on": "2022-09-05", "cost": 2000}]}
    """
  fields =
    settle(hill_farm([either, (`"hectares": 20}`, "\"hectares\": 20}, {top_pasture}")])).fields
  expect fields[0].treatments[0] == arable
  expect fields[3].treatments[0] is TreatmentItem { value: 800, used_up_by: :year, steps: 3, .. }
}
