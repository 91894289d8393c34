// Settles the example with one thing changed at a time. As it stands, the owner pays 32,446.81.
import ./examples { hill_farm, no_agreed_crops }
import ./samples { grazed, harvest, refusal, yearly }
import ./settlement { settle }
import ./tenancy { Tenancy }

fn with_barley_as(written: Str) -> Tenancy {
  hill_farm([(`"crop": "barley"`, "\"crop\": \"{written}\"")])
}

test "a crop that matches an agreed one is settled as it would be with no list" {
  expect settle(with_barley_as(" Barley")).totals.due_to_tenant == 32_446.81
}

test "a crop that isn't agreed is refused, with its field" {
  written = each("barly", "winter barley")
  expect refusal(with_barley_as(written))
    == "field \"Long Acre\": \"{written}\" isn't one of the agreed crops"
}

test "a promise's crop that isn't agreed is refused, with its promise" {
  expect refusal(hill_farm([(`"oats", "clover"`, `"clover"`)]))
    == `promise "No third cereal in a row": "oats" isn't one of the agreed crops`
}

test "with no agreed crops, a misspelled one is taken as another crop" {
  settled = settle(hill_farm([no_agreed_crops, (`"crop": "barley"`, `"crop": "barly"`)]))
  expect settled.totals.due_to_tenant == 33_346.81
}

test "a blank Braille cell doesn't make another crop" {
  var lease = with_barley_as(`barley\u2800`)
  if each(false, true) { lease.crops = none }
  expect settle(lease).totals.due_to_tenant == 32_446.81
}

test "with no rents of their own, the fields carry the rent by area" {
  settled = settle(hill_farm())
  expect settled.fields.map(field => field.yearly_rent)
    == [yearly(3000, 3000, 0), yearly(2000, 875, 1125), yearly(5000, 0, 5000)]
  expect settled.totals.due_to_tenant == 32_446.81
}

test "rates change the rent and the refunds, and no other item" {
  by_area = settle(hill_farm())
  settled = settle(hill_farm([
    (`"hectares": 12,`, `"hectares": 12, "rent_per_hectare": 400,`),
    (`"hectares": 8,`, `"hectares": 8, "rent_per_hectare": 150,`),
    (`"hectares": 20`, `"hectares": 20, "rent_per_hectare": 200`),
  ]))
  expect settled.yearly_rent == yearly(10_000, 5325, 4675)
  expect settled.fields.map(field => field.rent_refund) == [2406.58, 263.22, 0]
  expect settled.totals.due_to_tenant == 33_173.80
  for i, field in settled.fields {
    expect field.standing_crop == by_area.fields[i].standing_crop
    expect field.treatments == by_area.fields[i].treatments
    expect field.breaches == by_area.fields[i].breaches
  }
}
