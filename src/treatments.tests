import ./samples { day, halving, harvest, treatment }

fn land(original: amounts.Hectares, surrendered: amounts.Hectares) -> Division {
  Division.of(original, surrendered) else panic("a test's areas are valid")
}

// The value of 1,000 that was spent on a field which is wholly taken back on 2026-04-01.
fn value(
  table: BenefitTable,
  applied_on: Str,
  harvested: [Str],
  has_standing_crop: Bool = false,
) -> Money {
  harvests = harvested.map(date => harvest("wheat", date))
  history = History { harvests, has_standing_crop, taken_back_on: day("2026-04-01") }
  treatment("lime", applied_on, 1000).valued(table, history, land(10, 10)).value
}

fn fresh() -> History {
  History { harvests: [], has_standing_crop: false, taken_back_on: day("2026-04-01") }
}

fn years_used(applied_on: Str, by: Str) -> Int {
  history = History { ..fresh(), taken_back_on: day(by) }
  treatment("lime", applied_on, 1000).valued(halving(:year), history, land(1, 1)).steps
}

test "each harvest moves a treatment along its table, until nothing is left" {
  dates = ["2025-08-01", "2023-08-01", "2024-08-01", "2024-08-01"]
  values = List.filled_by(5, n => value(halving(:harvest), "2022-09-01", dates[..n]))
  expect values == [1000, 500, 250, 0, 0]
}

test "only harvests after the day of the treatment use it up" {
  expect value(halving(:harvest), "2025-08-10", ["2024-08-10", "2025-08-10"]) == 1000
  expect value(halving(:harvest), "2025-08-10", ["2025-08-11"]) == 500
}

test "a standing crop counts only if the table says so" {
  expect value(halving(:harvest), "2026-03-01", [], true) == 1000
  expect value(halving(:harvest_or_standing_crop), each("2026-03-01", "2026-03-31"), [], true)
    == 500
  expect value(halving(:harvest_or_standing_crop), "2026-03-01", [], false) == 1000
}

test "a standing crop doesn't use up a treatment of the day that the land goes" {
  expect value(halving(each(Step.all)), "2026-04-01", [], true) == 1000
}

test "a table by the year counts anniversaries, and not harvests" {
  expect value(halving(:year), "2025-04-02", ["2025-08-01"], true) == 1000
  expect value(halving(:year), "2025-04-01", []) == 500
  expect value(halving(:year), "0001-01-01", []) == 0
}

test "the anniversary of 29 February is 1 March, except in a leap year" {
  expect years_used("2024-02-29", by: "2025-02-28") == 0
  expect years_used("2024-02-29", by: "2025-03-01") == 1
  expect years_used("2024-02-29", by: "2028-02-28") == 3
  expect years_used("2024-02-29", by: "2028-02-29") == 4
  expect years_used("2023-03-01", by: "2024-02-29") == 0
}

test "only the cost on the surrendered land is paid for" {
  item = treatment("lime", "2026-04-01", 1000).valued(halving(:year), fresh(), land(9, 6))
  expect item.surrendered_cost == 666.67 and item.value == 666.67
}

fn is_table(percent_left: Str) -> Bool {
  text = "\{\"needs_consent\": false, \"used_up_by\": \"year\", \"percent_left\": {percent_left}}"
  json.try_decode<BenefitTable>(text) is not none
}

test "a table can't rise, be empty or pay more than the cost" {
  expect is_table(each("[100, 100, 33.33, 0]", "[0]"))
  expect not is_table(each("[100, 50, 50.01]", "[]", "[100.01]", "[50, -1]"))
}
