// Which tenancies are refused. A rule that has a file of tests has its refusals there.
import server/scenarios
import ./amounts { Balance }
import ./crops { StandingCrop }
import ./examples { Change, hill_farm, hill_farm_json, no_agreed_crops }
import ./main { expect_refused, with_tool }
import ./names { Name }
import ./rotation { Promise, Season }
import ./samples {
  day, grazed, harvest, home_field, lease_of, paid, promise, refusal, standing, top_field,
  treatment,
}
import ./settlement { settle }

test "land can be taken back on any day of the lease, and on no other" {
  lease = lease_of([top_field()])
  validate(Tenancy { ..lease, taken_back_on: day(each("2020-10-01", "2030-09-30")) })
  outside = Tenancy { ..lease, taken_back_on: day(each("2020-09-30", "2030-10-01")) }
  expect validate(outside) fails :taken_back_outside_lease
}

test "some land has to be surrendered" {
  expect validate(lease_of([])) fails :nothing_surrendered
  expect validate(lease_of([home_field()])) fails :nothing_surrendered
}

test "a field can't be listed twice, however it's typed" {
  again = Field { ..top_field(), name: " TOP" }
  expect validate(lease_of([top_field(), again])) fails :in_field(" TOP", :repeated_name)
}

test "a field has an area, and surrenders no more than that" {
  empty = Field { name: "Top", hectares: 0 }
  expect validate(lease_of([empty])) fails :in_field("Top", :no_area)
  over = Field { ..top_field(), surrendered: 10.0001 }
  expect validate(lease_of([over])) fails :in_field("Top", :surrenders_too_much)
}

test "rent can only be prepaid for days of the lease" {
  var lease = lease_of([top_field()])
  lease.prepaid_rent = [paid("2020-10-01", "2030-09-30", 1)]
  validate(lease)
  lease.prepaid_rent = [
    each(paid("2020-09-30", "2026-09-30", 1), paid("2026-01-01", "2030-10-01", 1)),
  ]
  expect validate(lease) fails :prepaid_outside_lease
}

test "a harvest is on or before the day that land is taken back" {
  var field = top_field()
  field.harvests = [harvest("kale", "2026-04-01")]
  validate(lease_of([field]))
  field.harvests.push(harvest("kale", "2026-04-02"))
  expect validate(lease_of([field])) fails :in_field("Top", :late_harvest(_))
}

test "an unharvested crop is on or before the day that land is taken back, and may be repeated" {
  var field = top_field()
  field.harvests = [harvest("kale", "2026-04-01")]
  field.unharvested_crops = [grazed("kale", "2026-04-01"), grazed("kale", "2026-04-01")]
  validate(lease_of([field]))
  field.unharvested_crops.push(grazed("kale", "2026-04-02"))
  expect validate(lease_of([field])) fails :in_field("Top", :late_unharvested_crop(_))
}

test "a standing crop is due on or after the day that land is taken back" {
  var field = top_field()
  field.standing_crop = StandingCrop { ..standing("kale"), harvest_due: day("2026-04-01") }
  validate(lease_of([field]))
  field.standing_crop = StandingCrop { ..standing("kale"), harvest_due: day("2026-03-31") }
  expect validate(lease_of([field])) fails :in_field("Top", :crop_overdue(_))
}

test "a standing crop can't be listed as harvested when it's due, even if the field is kept" {
  var field = each(top_field(), home_field())
  field.standing_crop = StandingCrop { ..standing("rye grass"), harvest_due: day("2026-04-01") }
  field.harvests = [harvest("rye grass", "2026-03-31"), harvest("peas", "2026-04-01")]
  other = Field { ..top_field(), name: "Other", harvests: [harvest("rye grass", "2026-04-01")] }
  validate(lease_of([other, field]))
  field.harvests.insert(each(0..=2), harvest("Rye\u{a0}Grass ", "2026-04-01"))
  expect validate(lease_of([other, field])) fails :in_field(
    _,
    :crop_already_harvested("rye grass", _),
  )
}

test "a treatment has a table, and is on or before the day that land is taken back" {
  var field = top_field()
  field.treatments = [treatment("lime", "2026-04-01", 1)]
  validate(lease_of([field]))
  field.treatments = [treatment("lime", "2026-04-02", 1)]
  expect validate(lease_of([field])) fails :in_field("Top", :late_treatment(_))
  field.treatments = [treatment("marl", "2026-04-01", 1)]
  expect validate(lease_of([field])) fails :in_field("Top", :no_table("marl"))
}

test "a promise is listed once, for fields that exist and a year of the lease" {
  var lease = lease_of([top_field()])
  sound = promise(:grow_in(Season { year: each(2020, 2030) }))
  lease.promises = [Promise { ..sound, fields: Set.of(["Top"]) }]
  validate(lease)
  lease.promises = [sound, sound]
  expect validate(lease) fails :in_promise("Cereals", :repeated_name)
  lease.promises = [Promise { ..sound, fields: Set.of(["Tpo"]) }]
  expect validate(lease) fails :in_promise("Cereals", :unknown_field("Tpo"))
  lease.promises = [promise(:grow_in(Season { year: each(2019, 2031) }))]
  expect validate(lease) fails :in_promise("Cereals", :year_outside_lease)
}

test "a promise can't be listed twice, however it's typed" {
  var lease = lease_of([top_field()])
  cereals = promise(:grow_in(Season { year: 2025 }))
  name: Name = each("cereals", " cereals", "CEREALS ")
  lease.promises = [cereals, Promise { ..cereals, name: "Roots" }, Promise { ..cereals, name }]
  expect validate(lease) fails :in_promise(_, :repeated_name)
}

test "a treatment's kind and a promise's fields have to be spelled exactly" {
  var lease = lease_of([top_field()])
  lease.promises = [Promise { ..promise(:grow_in(Season { year: 2025 })), fields: Set.of(["top"]) }]
  expect validate(lease) fails :in_promise("Cereals", :unknown_field("top"))
  limed = Field { ..top_field(), treatments: [treatment("Lime", "2025-09-01", 1)] }
  expect validate(lease_of([limed])) fails :in_field("Top", :no_table("Lime"))
}

test "a field can't be listed again with another kind of space" {
  fields = ["Long Acre", "Long\u{a0}Acre"].map(name => Field { ..top_field(), name })
  expect validate(lease_of(fields)) fails :in_field(_, :repeated_name)
}

// Long Acre has one more harvest on the day of its barley. Any crop is allowed.
fn with_second_harvest(crop: Str) -> Tenancy {
  var lease = hill_farm([no_agreed_crops])
  lease.fields[0].harvests.push(harvest(crop, "2025-07-28"))
  lease
}

test "a harvest that's listed twice is refused, with its field and date" {
  expect refusal(with_second_harvest(each("barley", "Barley")))
    == `field "Long Acre": the harvest of 2025-07-28 is listed twice`
}

test "harvests of different crops on one day each count" {
  settled = settle(with_second_harvest("peas"))
  expect settled.fields[0].treatments[0].value == 720 and settled.totals.due_to_tenant == 32_086.81
}

test "a harvest can't be listed twice, however it's typed, but a crop can be cut again" {
  var field = top_field()
  field.harvests = [
    harvest("rye grass", "2025-06-01"),
    harvest("peas", "2025-06-01"),
    harvest("rye grass", "2025-06-02"),
  ]
  validate(lease_of([field, Field { ..field, name: "Other" }]))
  field.harvests.push(harvest(each("rye grass", "Rye\u{a0}grass\u{200b} "), "2025-06-01"))
  expect validate(lease_of([field])) fails :in_field("Top", :repeated_harvest(_))
}

test "a date that's long before the lease or long after it is taken as typed" {
  (date, typed, due) = each(
    ("2025-07-28", "2015-07-28", Balance(33_706.81)),  // The barley's harvest.
    ("2026-08-15", "2062-08-15", Balance(33_346.81)),  // When the standing wheat is due.
    ("2023-09-05", "2002-09-05", Balance(32_446.81)),  // The lime.
  )

  expect settle(hill_farm([(date, typed)])).totals.due_to_tenant == due
}

// Makes all the mistakes in the hill farm, and expects each to be named once those before it are
// mended.
fn expect_named_in_order(mistakes: [(Change, Str)]) {
  with_tool(() => {
    for i, (_, message) in mistakes {
      expect_refused(hill_farm_json(mistakes[i..].map(mistake => mistake.0)), message)
    }
  })
}

test "of several mistakes in a tenancy, the same one is always named first" with scenarios {
  expect_named_in_order([
    (
      ("24000", "24.000"),
      `"fields[0].treatments[2].cost": must have at most 2 digits after the point`,
    ),
    (("2026-09-30", "2031-09-30"), "rent is prepaid for days that are outside the lease"),
    ((`"hectares": 20`, `"hectares": 0`), `field "Home Field": it has no area`),
    ((`"year": 2025`, `"year": 2031`), `promise "Clover in 2025": its year is outside the lease`),
    (
      (`"crop": "clover"`, `"crop": "clovr"`),
      `field "Brook Meadow": "clovr" isn't one of the agreed crops`,
    ),
    (
      (`"Long Acre",`, `"Long Acre", "fixed_rent": 100, "rent_per_hectare": 100,`),
      `field "Long Acre": it has both a fixed_rent and a rent_per_hectare`,
    ),
  ])
}

test "of several mistakes in a field, the same one is always named first" with scenarios {
  expect_named_in_order([
    (
      (`"surrendered": 12`, `"surrendered": 13`),
      `field "Long Acre": more is surrendered than the field's area`,
    ),
    (
      (`"2025-07-28"}`, `"2025-07-28"}, {"crop": "oats", "date": "2026-04-02"}`),
      `field "Long Acre": the harvest of 2026-04-02 is after taken_back_on`,
    ),
    (
      (`"2024-08-12"}`, `"2024-08-12"}, {"crop": "barley", "date": "2025-07-28"}`),
      `field "Long Acre": the harvest of 2025-07-28 is listed twice`,
    ),
    (
      ("2026-08-15", "2026-03-31"),
      `field "Long Acre": the standing crop is due on 2026-03-31, which is before taken_back_on`,
    ),
    ((`"kind": "lime"`, `"kind": "marl"`), `field "Long Acre": there's no table for "marl"`),
  ])
}
