// What a standing crop earns, and when a crop is no longer standing.
import ./amounts { Balance }
import ./examples { hill_farm }
import ./samples { day, grazed, harvest, home_field, lease_of, refusal, standing, top_field }
import ./settlement { settle }
import ./tenancy { Field, Tenancy }

test "a crop is worth its sale less the costs to come, on the surrendered area" {
  expect standing("wheat").valued(2.5) == CropItem { crop: "wheat", per_hectare: 1200, value: 3000 }
}

test "the sale and the value are each rounded to the nearest cent" {
  crop = StandingCrop { ..standing("wheat"), tonnes_per_hectare: 8.125, price_per_tonne: 190.55 }
  expect crop.valued(0.3333) == CropItem { crop: "wheat", per_hectare: 1148.22, value: 382.70 }
}

test "a crop that isn't worth finishing is worth nothing" {
  expect StandingCrop { ..standing("wheat"), tonnes_per_hectare: 1 }.valued(10).value == 0
}

test "a value that doesn't fit is refused" {
  dear = StandingCrop { ..standing("wheat"), price_per_tonne: Balance.units(Int.max_value()) }
  expect dear.valued(1) fails TooLarge {}
  expect StandingCrop { ..dear, tonnes_per_hectare: 1 }.valued(2) fails TooLarge {}
}

test "only the surrendered part of a standing crop is paid for" {
  field = Field { ..home_field(), surrendered: 5, standing_crop: standing("wheat") }
  settled = settle(lease_of([field, top_field()]))
  expect settled.fields.map(each_field => each_field.standing_crop?.value) == [6000, none]
}

test "a standing crop that's due after the lease's last day is still paid for" {
  var lease = lease_of([Field { ..top_field(), standing_crop: standing("wheat") }])
  lease.last_day = day("2026-06-30")
  expect settle(lease).totals.due_to_tenant == 12_000
}

// The land goes on 2026-08-15, and Long Acre's standing wheat is due on this day.
fn at_harvest_time(due: Str) -> Tenancy {
  hill_farm([("2026-08-15", due), ("2026-04-01", "2026-08-15")])
}

test "a crop that's harvested on the day it's due can't be standing too" {
  var lease = at_harvest_time("2026-08-15")
  lease.fields[0].harvests.push(harvest("Wheat", "2026-08-15"))
  expect refusal(lease)
    == `field "Long Acre": the standing crop "wheat" is also listed as harvested on 2026-08-15`

  lease.fields[0].standing_crop = none
  expect settle(lease).totals.due_to_tenant == 17_598.97
}

test "a crop is still standing after a harvest of another crop, or of another day" {
  (crop, due) = each(("oats", "2026-08-15"), ("Wheat", "2026-08-16"))
  var lease = at_harvest_time(due)
  lease.fields[0].harvests.push(harvest(crop, "2026-08-15"))
  expect settle(lease).totals.due_to_tenant == 30_402.97
}

test "a crop is still standing if it's grazed on the day it's due" {
  var lease = at_harvest_time("2026-08-15")
  lease.fields[0].unharvested_crops.push(grazed("Wheat", "2026-08-15"))
  expect settle(lease).totals.due_to_tenant == 31_002.97
}
