// A list of agreed crops gets any other crop refused, and changes nothing else.
import ./checks { validate }
import ./examples { hill_farm, no_agreed_crops }
import ./rotation { Promise, Season }
import ./samples { grazed, harvest, home_field, lease_of, promise, refusal, standing, top_field }
import ./settlement { settle }
import ./tenancy { Field, Tenancy }

fn with_barley_as(written: Str) -> Tenancy {
  hill_farm([(`"crop": "barley"`, "\"crop\": \"{written}\"")])
}

test "a crop that matches an agreed one is settled as it would be with no list" {
  expect settle(with_barley_as(" Barley")).totals.due_to_tenant == 32_446.81
}

test "a crop that isn't agreed is refused, with its field" {
  written = each("barly", "winter barley")
  expect refusal(with_barley_as(written))
    == "field \"Long Acre\": \"{written}\" isn't one of the agreed crops"
}

test "a promise's crop that isn't agreed is refused, with its promise" {
  expect refusal(hill_farm([(`"oats", "clover"`, `"clover"`)]))
    == `promise "No third cereal in a row": "oats" isn't one of the agreed crops`
}

test "with no agreed crops, a misspelled one is taken as another crop" {
  settled = settle(hill_farm([no_agreed_crops, (`"crop": "barley"`, `"crop": "barly"`)]))
  expect settled.totals.due_to_tenant == 33_346.81
}

test "every crop in a field has to be an agreed one, even if the field is kept" {
  kept = each(
    Field {
      ..home_field(),
      harvests: [harvest("oats", "2024-08-01"), harvest("Kale", "2025-08-01")],
    },
    Field { ..home_field(), unharvested_crops: [grazed("Kale", "2025-08-01")] },
    Field { ..home_field(), standing_crop: standing("Kale") },
  )

  var lease = lease_of([top_field(), kept])
  validate(lease)
  lease.crops = ["oats"]
  expect validate(lease) fails :in_field("Home", :unknown_crop("Kale"))
  lease.crops = ["oats", " ka\u{200b}le"]
  validate(lease)
}

test "a promise's crops have to be agreed, and an agreed crop may be repeated or unused" {
  var lease = lease_of([top_field()])
  lease.promises = [Promise { ..promise(:grow_in(Season { year: 2025 })), fields: Set.of(["Top"]) }]
  lease.crops = ["wheat", "Wheat", "wheat", "flax", "BARLEY"]
  validate(lease)
  lease.crops = ["wheat"]
  expect validate(lease) fails :in_promise("Cereals", :unknown_crop("barley"))
}
