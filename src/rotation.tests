// Which promises are broken, and in which years. See also unharvested_crops.tests.
import ./crops { StandingCrop }
import ./samples { day, harvest, lease_of, promise, standing, top_field }
import ./settlement { settle }
import ./tenancy { Field }

// The years in which a promise is broken, under a lease from October 2020 whose land is taken back
// in April 2026.
fn broken(rule: Rule, grown_crops: [GrownCrop], crops: [Name] = ["wheat", "barley"]) -> List<Int> {
  cropping = Cropping {
    grown_crops,
    lease_began_on: day("2020-10-01"),
    taken_back_on: day("2026-04-01"),
  }

  Promise { ..promise(rule), crops: copy crops }.broken_years(cropping)
}

fn grew(crop: Str, date: Str) -> GrownCrop { GrownCrop { crop, date: day(date) } }

fn wheat_in(years: [Int]) -> List<GrownCrop> {
  years.map(year => GrownCrop { crop: "wheat", date: day("{year}-08-01") })
}

fn at_most(times: Int, in_years: Int) -> Rule { :at_most(Limit { times, in_years }) }

test "each year over the limit is a breach, whatever order the history is in" {
  expect broken(at_most(2, 3), wheat_in([2021, 2022, 2024, 2025])) == []
  expect broken(at_most(2, 3), wheat_in([2024, 2021, 2023, 2022])) == [2023, 2024]
  expect broken(at_most(2, 3), []) == []
}

test "a limit can ask for a gap, or forbid a crop" {
  expect broken(at_most(1, 4), wheat_in([2021, 2025])) == []
  expect broken(at_most(1, 4), wheat_in([2021, 2024])) == [2024]
  expect broken(at_most(0, 1), wheat_in([2021, 2024])) == [2021, 2024]
}

test "two harvests in a year count once" {
  expect broken(at_most(1, 2), wheat_in([2022, 2022])) == []
  expect broken(at_most(1, 2), wheat_in([2021, 2022, 2022])) == [2022]
}

test "a promise's crops count together, however they're typed, and others don't count" {
  grown = [grew("Wheat", "2021-08-01"), grew("BARLEY ", "2022-08-01"), grew("beans", "2023-08-01")]
  expect broken(at_most(1, 2), grown) == [2022]
}

test "a promise can type its own crops in any way too" {
  grown = wheat_in([2024, 2025])
  crops: Crops = [each("Wheat", " WHEAT ")]
  expect broken(at_most(1, 2), grown, crops) == [2025]
  expect broken(:grow_in(Season { year: 2025 }), grown, crops) == []
}

test "the tenant isn't charged for harvests before the lease, though they count toward a limit" {
  expect broken(at_most(1, 2), wheat_in([2018, 2019, 2020, 2021])) == [2021]
}

test "a promise to grow a crop is broken only once its year is over" {
  expect broken(:grow_in(Season { year: 2025 }), wheat_in([2024, 2026])) == [2025]
  expect broken(:grow_in(Season { year: 2025 }), wheat_in([2025])) == []
  expect broken(:grow_in(Season { year: each(2026, 2030) }), []) == []
}

test "a harvest from before the lease keeps a promise for the lease's first year" {
  expect broken(:grow_in(Season { year: 2020 }), wheat_in([2020])) == []
  expect broken(:grow_in(Season { year: 2020 }), []) == [2020]
}

test "a limit that could never be broken is refused, since its numbers may be swapped" {
  expect json.try_decode<Rule>(`{"type": "at_most", "times": 2, "in_years": 3}`) == at_most(2, 3)
  expect json.try_decode<Rule>(`{"type": "at_most", "times": 3, "in_years": 2}`) is none
  expect json.try_decode<Rule>(`{"type": "at_most", "times": 3, "in_years": 3}`) is none
  expect json.try_decode<Rule>(`{"type": "at_most", "times": -1, "in_years": 3}`) is none
}

test "a promise's list of fields can't be empty" {
  written = json.encode(Promise { ..promise(at_most(1, 2)), fields: Set.of(["Top"]) })
  expect json.try_decode<Promise>(written) is not none
  expect json.try_decode<Promise>(written.replace(`["Top"]`, "[]")) is none
}

test "a character that can't be seen neither hides a breach nor makes one" {
  pasted = [grew("wheat", "2024-08-01"), grew("barley\u{200b}", "2025-08-01")]
  expect broken(at_most(1, 2), pasted) == [2025]
  expect broken(:grow_in(Season { year: 2025 }), pasted) == []
}

test "a standing crop can break a promise, which is charged on the surrendered land that it covers" {
  harvests = [harvest("barley", "2025-07-20")]
  top = Field { ..top_field(), surrendered: 4, harvests, standing_crop: standing("wheat") }
  var lease = lease_of([top, Field { ..top, name: "Other" }])
  no_second_cereal = promise(:at_most(Limit { times: 1, in_years: 2 }))
  lease.promises = [Promise { ..no_second_cereal, fields: Set.of(["Top"]) }]
  settled = settle(lease)
  expect settled.fields[0].breaches == [Breach { promise: "Cereals", year: 2026, deduction: 320 }]
  expect settled.fields[1].breaches == []
}

// The years in which a second cereal in a row is charged, if land is taken back in the autumn of
// 2026 with next year's wheat already sown.
fn autumn_breaches(barley_cut_on: Str) -> List<Int> {
  wheat = StandingCrop { ..standing("wheat"), harvest_due: day("2027-08-15") }
  harvests = [harvest("barley", barley_cut_on)]
  var lease = lease_of([Field { ..top_field(), harvests, standing_crop: wheat }])
  lease.taken_back_on = day("2026-11-01")
  lease.promises = [promise(:at_most(Limit { times: 1, in_years: 2 }))]
  settle(lease).fields[0].breaches.map(breach => breach.year)
}

test "a standing crop counts in the year that it's due, and not the year that the land goes" {
  expect autumn_breaches(barley_cut_on: "2026-07-20") == [2027]
  expect autumn_breaches(barley_cut_on: "2025-07-20") == []
}

test "a standing crop that's due after the lease's last year can still break a promise" {
  wheat = StandingCrop { ..standing("wheat"), harvest_due: day("2027-08-15") }
  var lease = lease_of([Field { ..top_field(), standing_crop: wheat }])
  lease.last_day = day("2026-12-31")
  lease.promises = [promise(:at_most(Limit { times: 0, in_years: 1 }))]
  expect settle(lease).fields[0].breaches.map(breach => breach.year) == [2027]
}

test "a promise for the year in which the land goes is charged from the first day of the next" {
  clover = Promise {
    name: "Clover in 2026",
    crops: ["clover"],
    rule: :grow_in(Season { year: 2026 }),
    deduction_per_hectare: 75,
  }

  var lease = lease_of([top_field()])
  lease.yearly_rent = 10_000
  lease.promises = [clover]
  lease.taken_back_on = day("2026-12-31")
  expect settle(lease).totals.due_to_tenant == 0
  lease.taken_back_on = day("2027-01-01")
  expect settle(lease).totals.due_to_tenant == -750
}
