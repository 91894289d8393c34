// A crop that's grazed or plowed in counts for promises, and uses up no treatment.
import ./examples { hill_farm }
import ./rotation { Breach }
import ./samples { grazed, refusal }
import ./settlement { settle }
import ./tenancy { Tenancy }

// Brook Meadow is limed, and its clover is grazed on this day and never cut.
fn with_grazed_clover(date: Str) -> Tenancy {
  lime = `{"kind": "lime", "applied_on": "2025-03-01", "cost": 1600}`
  hill_farm([
    (`"harvests": [{"crop": "clover"`, `"unharvested_crops": [{"crop": "clover"`),
    ("2025-06-10", date),
    ("6400}", "6400}, {lime}"),
  ])
}

test "grazed clover keeps its promise, and uses up no lime" {
  settled = settle(with_grazed_clover("2025-06-10"))
  expect settled.fields[1].treatments[1].value == 700 and settled.fields[1].breaches == []
  expect settled.totals.due_to_tenant == 33_146.81
}

test "clover can't be grazed after the land has gone" {
  expect refusal(with_grazed_clover("2026-04-02"))
    == `field "Brook Meadow": the unharvested crop of 2026-04-02 is after taken_back_on`
}

test "barley that's plowed in still breaks the limit on cereals, and uses up no lime" {
  settled =
    settle(hill_farm([(`, {"crop": "barley"`, `], "unharvested_crops": [{"crop": "barley"`)]))
  lime = settled.fields[0].treatments[0]
  expect lime.value == 1440 and lime.steps == 1
  expect settled.totals.deductions == 900 and settled.totals.due_to_tenant == 32_806.81
}

test "a crop that's in the ground for several years needs an entry in the promised one" {
  var lease = hill_farm()
  lease.fields[1].harvests = []
  lease.fields[1].unharvested_crops = [grazed("clover", "2026-03-01")]
  settled = settle(lease)
  expect settled.fields[1].breaches
    == [Breach { promise: "Clover in 2025", year: 2025, deduction: 140 }]
  expect settled.totals.due_to_tenant == 32_306.81

  lease.fields[1].unharvested_crops.push(grazed("clover", "2025-06-10"))
  expect settle(lease).totals.due_to_tenant == 32_446.81
}
