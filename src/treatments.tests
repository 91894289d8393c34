// What a treatment earns. See also consent.tests and harvest_or_year.tests.
import ./crops { StandingCrop }
import ./examples { hill_farm }
import ./samples { day, halving, harvest, home_field, lease_of, standing, top_field, treatment }
import ./settlement { settle }
import ./tenancy { Field }

fn land(original: amounts.Hectares, surrendered: amounts.Hectares) -> Division {
  Division.of(original, surrendered) else panic("a test's areas are valid")
}

// The value of 1,000 that was spent on a field which is wholly taken back on 2026-04-01.
fn value(
  table: BenefitTable,
  applied_on: Str,
  harvested: [Str],
  has_standing_crop: Bool = false,
) -> Money {
  harvests = harvested.map(date => harvest("wheat", date))
  history = History { harvests, has_standing_crop, taken_back_on: day("2026-04-01") }
  treatment("lime", applied_on, 1000).valued(table, history, land(10, 10)).value
}

fn fresh() -> History {
  History { harvests: [], has_standing_crop: false, taken_back_on: day("2026-04-01") }
}

fn years_used(applied_on: Str, by: Str) -> Int {
  history = History { ..fresh(), taken_back_on: day(by) }
  treatment("lime", applied_on, 1000).valued(halving(:year), history, land(1, 1)).steps
}

test "each harvest moves a treatment along its table, until nothing is left" {
  dates = ["2025-08-01", "2023-08-01", "2024-08-01", "2024-08-01"]
  values = List.filled_by(5, n => value(halving(:harvest), "2022-09-01", dates[..n]))
  expect values == [1000, 500, 250, 0, 0]
}

test "only harvests after the day of the treatment use it up" {
  expect value(halving(:harvest), "2025-08-10", ["2024-08-10", "2025-08-10"]) == 1000
  expect value(halving(:harvest), "2025-08-10", ["2025-08-11"]) == 500
}

test "a standing crop counts only if the table says so" {
  expect value(halving(:harvest), "2026-03-01", [], true) == 1000
  expect value(halving(:harvest_or_standing_crop), each("2026-03-01", "2026-03-31"), [], true)
    == 500
  expect value(halving(:harvest_or_standing_crop), "2026-03-01", [], false) == 1000
}

test "a standing crop doesn't use up a treatment of the day that the land goes" {
  expect value(halving(each(Step.all)), "2026-04-01", [], true) == 1000
}

test "a table by the year counts anniversaries, and not harvests" {
  expect value(halving(:year), "2025-04-02", ["2025-08-01"], true) == 1000
  expect value(halving(:year), "2025-04-01", []) == 500
  expect value(halving(:year), "0001-01-01", []) == 0
}

test "the anniversary of 29 February is 1 March, except in a leap year" {
  expect years_used("2024-02-29", by: "2025-02-28") == 0
  expect years_used("2024-02-29", by: "2025-03-01") == 1
  expect years_used("2024-02-29", by: "2028-02-28") == 3
  expect years_used("2024-02-29", by: "2028-02-29") == 4
  expect years_used("2023-03-01", by: "2024-02-29") == 0
}

test "only the cost on the surrendered land is paid for" {
  item = treatment("lime", "2026-04-01", 1000).valued(halving(:year), fresh(), land(9, 6))
  expect item.surrendered_cost == 666.67 and item.value == 666.67
}

fn is_table(percent_left: Str) -> Bool {
  text = "\{\"needs_consent\": false, \"used_up_by\": \"year\", \"percent_left\": {percent_left}}"
  json.try_decode<BenefitTable>(text) is not none
}

test "a table can't rise, be empty or pay more than the cost" {
  expect is_table(each("[100, 100, 33.33, 0]", "[0]"))
  expect not is_table(each("[100, 50, 50.01]", "[]", "[100.01]", "[50, -1]"))
}

test "a treatment is used up by its own field's harvests" {
  lime = treatment("lime", "2024-09-01", 900)
  top = Field { ..top_field(), treatments: [lime], harvests: [harvest("oats", "2025-08-01")] }
  home = Field { ..home_field(), surrendered: 10, treatments: [lime] }
  expect settle(lease_of([top, home])).fields.map(field => field.treatments[0].value) == [450, 300]
}

test "a treatment gains nothing when the crop that's due on its day is harvested" {
  standing_crop = StandingCrop { ..standing("kale"), harvest_due: day("2026-04-01") }
  treated = Field { ..top_field(), treatments: [treatment("phosphate", "2026-04-01", 960)] }
  var lease = lease_of([
    Field { ..treated, name: "Standing", standing_crop },
    Field { ..treated, name: "Cut", harvests: [harvest("kale", "2026-04-01")] },
  ])
  lease.tables["phosphate"] = halving(:harvest_or_standing_crop)
  expect settle(lease).fields.map(field => field.treatments[0].value) == [960, 960]
}

test "the standing crop doesn't use up phosphate that's spread on the day the land goes" {
  settled = settle(hill_farm([("2025-09-20", "2026-04-01")]))
  phosphate = settled.fields[0].treatments[1]
  expect phosphate.value == 960 and phosphate.steps == 0
  expect settled.totals.due_to_tenant == 32_926.81
}

test "the standing crop uses up phosphate that's spread the day before" {
  settled = settle(hill_farm([("2025-09-20", "2026-03-31")]))
  expect settled.fields[0].treatments[1].value == 480
  expect settled.totals.due_to_tenant == 32_446.81
}

test "phosphate earns no more if the standing crop is cut early, on the day the land goes" {
  var lease = hill_farm([("2025-09-20", "2026-04-01")])
  left_standing = settle(lease).fields[0].treatments[1].value
  lease.fields[0].standing_crop = none
  lease.fields[0].harvests.push(harvest("wheat", "2026-04-01"))
  settled = settle(lease)
  expect settled.fields[0].treatments.map(item => item.value) == [720, 960, 16_800]
  expect settled.totals.due_to_tenant == 19_522.81
  expect settled.fields[0].treatments[1].value == left_standing
}
