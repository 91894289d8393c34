// Settles the example with one thing changed at a time. As it stands, the owner pays 32,446.81.
import ./examples { hill_farm, no_agreed_crops }
import ./samples { grazed, harvest, refusal, yearly }
import ./settlement { settle }
import ./tenancy { Tenancy }
import ./treatments { TreatmentItem }

test "the standing crop doesn't use up phosphate that's spread on the day the land goes" {
  settled = settle(hill_farm([("2025-09-20", "2026-04-01")]))
  phosphate = settled.fields[0].treatments[1]
  expect phosphate.value == 960 and phosphate.steps == 0
  expect settled.totals.due_to_tenant == 32_926.81
}

test "the standing crop uses up phosphate that's spread the day before" {
  settled = settle(hill_farm([("2025-09-20", "2026-03-31")]))
  expect settled.fields[0].treatments[1].value == 480
  expect settled.totals.due_to_tenant == 32_446.81
}

test "phosphate earns no more if the standing crop is cut early, on the day the land goes" {
  var lease = hill_farm([("2025-09-20", "2026-04-01")])
  left_standing = settle(lease).fields[0].treatments[1].value
  lease.fields[0].standing_crop = none
  lease.fields[0].harvests.push(harvest("wheat", "2026-04-01"))
  settled = settle(lease)
  expect settled.fields[0].treatments.map(item => item.value) == [720, 960, 16_800]
  expect settled.totals.due_to_tenant == 19_522.81
  expect settled.fields[0].treatments[1].value == left_standing
}

// Brook Meadow is limed, and its clover is grazed on this day and never cut.
fn with_grazed_clover(date: Str) -> Tenancy {
  lime = `{"kind": "lime", "applied_on": "2025-03-01", "cost": 1600}`
  hill_farm([
    (`"harvests": [{"crop": "clover"`, `"unharvested_crops": [{"crop": "clover"`),
    ("2025-06-10", date),
    ("6400}", "6400}, {lime}"),
  ])
}

test "grazed clover keeps its promise, and uses up no lime" {
  settled = settle(with_grazed_clover("2025-06-10"))
  expect settled.fields[1].treatments[1].value == 700 and settled.fields[1].breaches == []
  expect settled.totals.due_to_tenant == 33_146.81
}

test "clover can't be grazed after the land has gone" {
  expect refusal(with_grazed_clover("2026-04-02"))
    == `field "Brook Meadow": the unharvested crop of 2026-04-02 is after taken_back_on`
}

test "barley that's plowed in still breaks the limit on cereals, and uses up no lime" {
  settled =
    settle(hill_farm([(`, {"crop": "barley"`, `], "unharvested_crops": [{"crop": "barley"`)]))
  lime = settled.fields[0].treatments[0]
  expect lime.value == 1440 and lime.steps == 1
  expect settled.totals.deductions == 900 and settled.totals.due_to_tenant == 32_806.81
}

fn with_barley_as(written: Str) -> Tenancy {
  hill_farm([(`"crop": "barley"`, "\"crop\": \"{written}\"")])
}

test "a crop that matches an agreed one is settled as it would be with no list" {
  expect settle(with_barley_as(" Barley")).totals.due_to_tenant == 32_446.81
}

test "a crop that isn't agreed is refused, with its field" {
  written = each("barly", "winter barley")
  expect refusal(with_barley_as(written))
    == "field \"Long Acre\": \"{written}\" isn't one of the agreed crops"
}

test "a promise's crop that isn't agreed is refused, with its promise" {
  expect refusal(hill_farm([(`"oats", "clover"`, `"clover"`)]))
    == `promise "No third cereal in a row": "oats" isn't one of the agreed crops`
}

test "with no agreed crops, a misspelled one is taken as another crop" {
  settled = settle(hill_farm([no_agreed_crops, (`"crop": "barley"`, `"crop": "barly"`)]))
  expect settled.totals.due_to_tenant == 33_346.81
}

// Long Acre has one more harvest on the day of its barley. Any crop is allowed.
fn with_second_harvest(crop: Str) -> Tenancy {
  var lease = hill_farm([no_agreed_crops])
  lease.fields[0].harvests.push(harvest(crop, "2025-07-28"))
  lease
}

test "a harvest that's listed twice is refused, with its field and date" {
  expect refusal(with_second_harvest(each("barley", "Barley")))
    == `field "Long Acre": the harvest of 2025-07-28 is listed twice`
}

test "harvests of different crops on one day each count" {
  settled = settle(with_second_harvest("peas"))
  expect settled.fields[0].treatments[0].value == 720 and settled.totals.due_to_tenant == 32_086.81
}

// The land goes on 2026-08-15, and Long Acre's standing wheat is due on this day.
fn at_harvest_time(due: Str) -> Tenancy {
  hill_farm([("2026-08-15", due), ("2026-04-01", "2026-08-15")])
}

test "a crop that's harvested on the day it's due can't be standing too" {
  var lease = at_harvest_time("2026-08-15")
  lease.fields[0].harvests.push(harvest("Wheat", "2026-08-15"))
  expect refusal(lease)
    == `field "Long Acre": the standing crop "wheat" is also listed as harvested on 2026-08-15`

  lease.fields[0].standing_crop = none
  expect settle(lease).totals.due_to_tenant == 17_598.97
}

test "a crop is still standing after a harvest of another crop, or of another day" {
  (crop, due) = each(("oats", "2026-08-15"), ("Wheat", "2026-08-16"))
  var lease = at_harvest_time(due)
  lease.fields[0].harvests.push(harvest(crop, "2026-08-15"))
  expect settle(lease).totals.due_to_tenant == 30_402.97
}

test "a crop is still standing if it's grazed on the day it's due" {
  var lease = at_harvest_time("2026-08-15")
  lease.fields[0].unharvested_crops.push(grazed("Wheat", "2026-08-15"))
  expect settle(lease).totals.due_to_tenant == 31_002.97
}

test "a blank Braille cell doesn't make another crop" {
  var lease = with_barley_as(`barley\u2800`)
  if each(false, true) { lease.crops = none }
  expect settle(lease).totals.due_to_tenant == 32_446.81
}

test "with no rents of their own, the fields carry the rent by area" {
  settled = settle(hill_farm())
  expect settled.fields.map(field => field.yearly_rent)
    == [yearly(3000, 3000, 0), yearly(2000, 875, 1125), yearly(5000, 0, 5000)]
  expect settled.totals.due_to_tenant == 32_446.81
}

test "rates change the rent and the refunds, and no other item" {
  by_area = settle(hill_farm())
  settled = settle(hill_farm([
    (`"hectares": 12,`, `"hectares": 12, "rent_per_hectare": 400,`),
    (`"hectares": 8,`, `"hectares": 8, "rent_per_hectare": 150,`),
    (`"hectares": 20`, `"hectares": 20, "rent_per_hectare": 200`),
  ]))
  expect settled.yearly_rent == yearly(10_000, 5325, 4675)
  expect settled.fields.map(field => field.rent_refund) == [2406.58, 263.22, 0]
  expect settled.totals.due_to_tenant == 33_173.80
  for i, field in settled.fields {
    expect field.standing_crop == by_area.fields[i].standing_crop
    expect field.treatments == by_area.fields[i].treatments
    expect field.breaches == by_area.fields[i].breaches
  }
}

test "one lime table serves the arable and a pasture" {
  either = (`"harvest",`, `"harvest_or_year",`)
  settled = settle(hill_farm([either]))
  lime = settled.fields[0].treatments[0]
  expect lime is TreatmentItem { value: 1080, used_up_by: :harvest, steps: 2, .. }
  expect settled.totals.due_to_tenant == 32_446.81
  expect settled == settle(hill_farm())

  pasture = """
    \{"name": "Top Pasture", "hectares": 10, "surrendered": 10,
     "treatments": [\{"kind": "lime", "applied_on": "2022-09-05", "cost": 2000}]}
    """
  fields = settle(hill_farm([either, (`"hectares": 20}`, "\"hectares\": 20}, {pasture}")])).fields
  expect fields[0].treatments[0] == lime
  expect fields[3].treatments[0] is TreatmentItem { value: 800, used_up_by: :year, steps: 3, .. }
}
