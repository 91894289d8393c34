// Each field's yearly rent, and the refund of prepaid rent.
import server/scenarios
import ./amounts { Area, Balance, Hectares }
import ./examples { hill_farm, house_farm_json }
import ./main { expect_refused, with_tool }
import ./samples { day, home_field, lease_of, paid, refusal, top_field, yearly }
import ./settlement { settle }

test "the rent falls with the area" {
  settled = settle(lease_of([top_field(), Field { ..home_field(), surrendered: 3.3333 }]))
  expect settled.fields.map(field => field.hectares.retained) == [0, 26.6667]
  expect settled.hectares.surrendered == 13.3333 and settled.hectares.retained == 26.6667
  expect settled.yearly_rent == YearlyRent { before: 8000, reduction: 2666.66, after: 5333.34 }
}

test "no rent is left when all the land goes" {
  expect settle(lease_of([top_field()])).yearly_rent.after == 0
}

// A, B and C are a hectare each, and C is kept. Their rent of 100 is prepaid for three years.
fn thirds() -> Tenancy {
  a = Field { name: "A", hectares: 1, surrendered: 1 }
  var lease = lease_of([a, Field { ..a, name: "B" }, Field { ..a, name: "C", surrendered: 0 }])
  lease.yearly_rent = 100
  lease.prepaid_rent = [paid("2026-04-01", "2029-03-31", 300)]
  lease
}

test "a spare cent of rent goes to the earlier field, and changes no refund that goes by area" {
  settled = settle(thirds())
  expect settled.fields.map(field => field.yearly_rent)
    == [yearly(33.34, 33.34, 0), yearly(33.33, 33.33, 0), yearly(33.33, 0, 33.33)]
  expect settled.prepaid_rent.refunded == 200
  expect settled.fields.map(field => field.rent_refund) == [100, 100, 0]
}

test "with rates, the refund follows the fall in rent, spare cent and all" {
  var lease = thirds()
  for edit field in lease.fields { field.rent_per_hectare = 10 }
  settled = settle(lease)
  expect settled.fields.map(field => field.yearly_rent)
    == [yearly(33.34, 33.34, 0), yearly(33.33, 33.33, 0), yearly(33.33, 0, 33.33)]
  expect settled.prepaid_rent.refunded == 200.01
  expect settled.fields.map(field => field.rent_refund) == [100.02, 99.99, 0]
}

// House has a fixed rent of 9,000 out of 15,000, and Arable goes. Of the prepaid rent, 7,520.55 is
// unused.
fn farm_with_house() -> Tenancy {
  var lease = lease_of([
    Field { name: "House", hectares: 0.5, fixed_rent: 9000 },
    Field { name: "Arable", hectares: 20, surrendered: 20 },
    Field { name: "Grazing", hectares: 20 },
  ])
  lease.yearly_rent = 15_000
  lease.prepaid_rent = [paid("2025-10-01", "2026-09-30", 15_000)]
  lease
}

fn farm_with_rates(arable: Money?, grazing: Money?) -> Tenancy {
  var lease = farm_with_house()
  lease.fields[1].rent_per_hectare = arable
  lease.fields[2].rent_per_hectare = grazing
  lease
}

test "a fixed rent falls with its own field's area, and the rest is shared by area" {
  var lease = farm_with_house()
  lease.fields[0].surrendered = 0.1
  settled = settle(lease)
  expect settled.fields.map(field => field.yearly_rent)
    == [yearly(9000, 1800, 7200), yearly(3000, 3000, 0), yearly(3000, 0, 3000)]
  expect settled.prepaid_rent.refunded == 2406.58
  expect settled.fields.map(field => field.rent_refund) == [902.47, 1504.11, 0]
  expect settled.rent_rates is none
}

test "a fixed rent of 0 takes its field out of the shared rent and the refund" {
  var lease = thirds()
  lease.fields[0].fixed_rent = 0
  settled = settle(lease)
  expect settled.fields.map(field => field.yearly_rent)
    == [yearly(0, 0, 0), yearly(50, 50, 0), yearly(50, 0, 50)]
  expect settled.fields.map(field => field.rent_refund) == [0, 150, 0]
}

test "each fixed rent's fall is rounded by itself, with a half going up" {
  half = Field { name: "A", hectares: 2, surrendered: 1, fixed_rent: 0.01 }
  lease = Tenancy { ..lease_of([half, Field { ..half, name: "B" }]), yearly_rent: 0.02 }
  expect settle(lease).yearly_rent == yearly(0.02, 0.02, 0)
}

test "the fixed rents may come to the yearly rent, and no more" {
  lease = each(farm_with_house(), farm_with_rates(250, 50))
  expect refusal(Tenancy { ..lease, yearly_rent: 8999.99 })
    == "the fixed rents come to 9,000.00, which is more than the yearly_rent of 8,999.99"
  settled = settle(Tenancy { ..lease, yearly_rent: 9000 })
  expect settled.yearly_rent == yearly(9000, 0, 9000) and settled.prepaid_rent.refunded == 0
}

test "fixed rents that are too large to add up are refused" {
  var lease = farm_with_house()
  lease.fields[1].fixed_rent = Money(Balance.units(Int.max_value()))
  expect refusal(lease)
    == "the fixed rents come to a sum too large to work with, which is more than the "
      + "yearly_rent of 15,000.00"
}

test "if every rent is fixed, they have to come to the yearly rent" {
  var lease = farm_with_house()
  lease.fields[1].fixed_rent = 5000
  lease.fields[2].fixed_rent = 999.99
  expect refusal(lease) == "no field carries the shared rent of 0.01"
  lease.fields[2].fixed_rent = 1000
  expect settle(lease).yearly_rent == yearly(15_000, 5000, 10_000)
}

test "a yearly rent of 0 is refused only if a field gives a rent of its own" {
  no_rent = "yearly_rent is 0, so no field can give a rent of its own"
  var lease = Tenancy { ..each(farm_with_house(), farm_with_rates(250, 50)), yearly_rent: 0 }
  lease.fields[0].fixed_rent = 0
  expect refusal(lease) == no_rent
  lease.fields[0].fixed_rent = none
  for edit field in lease.fields { field.rent_per_hectare = 0 }
  expect refusal(lease) == no_rent
  for edit field in lease.fields { field.rent_per_hectare = none }
  expect settle(lease).prepaid_rent.refunded == 3713.85
}

test "the rent falls by what the surrendered land carries" {
  settled = settle(farm_with_rates(250, 50))
  expect settled.yearly_rent == yearly(15_000, 5000, 10_000)
  expect settled.fields.map(field => field.yearly_rent)
    == [yearly(9000, 0, 9000), yearly(5000, 5000, 0), yearly(1000, 0, 1000)]
  expect settled.prepaid_rent.refunded == 2506.85
    and settled.prepaid_rent.carried_forward == 5013.70
  expect settled.fields.map(field => field.rent_refund) == [0, 2506.85, 0]
  expect settled.rent_rates == RentRates { total: 6000, shared: 6000 }
}

test "the rates still serve after a rent review" {
  var lease = Tenancy { ..farm_with_rates(250, 50), yearly_rent: 16_200 }
  lease.fields[1].surrendered = 5
  lease.fields[2].surrendered = 2.5
  settled = settle(lease)
  expect settled.fields.map(field => field.yearly_rent)
    == [yearly(9000, 0, 9000), yearly(6000, 1500, 4500), yearly(1200, 150, 1050)]
  expect settled.prepaid_rent.refunded == 765.98
  expect settled.fields.map(field => field.rent_refund) == [0, 696.35, 69.63]
  expect settled.rent_rates == RentRates { total: 6000, shared: 7200 }
}

test "land at a rate of 0 takes no rent with it, and gets no refund" {
  var lease = farm_with_rates(250, 0)
  lease.fields[1].surrendered = 0
  lease.fields[2].surrendered = 20
  settled = settle(lease)
  expect settled.yearly_rent == yearly(15_000, 0, 15_000)
  expect settled.fields[1].yearly_rent == yearly(6000, 0, 6000)
  expect settled.prepaid_rent.refunded == 0 and settled.prepaid_rent.carried_forward == 7520.55
}

test "a field can't give both a fixed rent and a rate" {
  var lease = farm_with_rates(250, 50)
  lease.fields[0].rent_per_hectare = each(Money(0), Money(100))
  expect refusal(lease) == `field "House": it has both a fixed_rent and a rent_per_hectare`
}

test "if one field has a rate, the first that has no rent of its own is named" {
  needs_rate = "it needs a rent_per_hectare or a fixed_rent, since another field has a rate"
  expect refusal(farm_with_rates(250, none)) == "field \"Grazing\": {needs_rate}"
  var lease = farm_with_rates(none, 0)
  lease.fields.push(Field { name: "Wood", hectares: 1 })
  expect refusal(lease) == "field \"Arable\": {needs_rate}"
}

test "every rate may be 0 only if there's no shared rent" {
  lease = farm_with_rates(0, 0)
  expect refusal(lease) == "no field carries the shared rent of 6,000.00"
  expect settle(Tenancy { ..lease, yearly_rent: 9000 }).rent_rates
    == RentRates { total: 0, shared: 0 }
}

test "the total of the rates is rounded once, with a half going up" {
  quarter = Field { name: "A", hectares: 0.25, surrendered: 0.25, rent_per_hectare: 0.01 }
  expect settle(lease_of([quarter, Field { ..quarter, name: "B" }])).rent_rates?.total == 0.01
}

test "the largest rates whose total fits are settled" {
  most = Money(Balance.units(Int.max_value()))
  top = Field { name: "Top", hectares: 0.75, surrendered: 0.75, rent_per_hectare: most }
  var lease = lease_of([top, Field { ..top, name: "Kept", hectares: 0.25, surrendered: 0 }])
  settled = settle(lease)
  expect settled.yearly_rent == yearly(8000, 6000, 2000) and settled.rent_rates?.total == most

  lease.fields[1].hectares = each(Hectares(0.2501), Hectares(Area.units(Int.max_value()) - 1))
  expect settle(lease) fails TooLarge {}
}

test "with no rents of their own, the fields carry the rent by area" {
  settled = settle(hill_farm())
  expect settled.fields.map(field => field.yearly_rent)
    == [yearly(3000, 3000, 0), yearly(2000, 875, 1125), yearly(5000, 0, 5000)]
  expect settled.totals.due_to_tenant == 32_446.81
}

test "rates change the rent and the refunds, and no other item" {
  by_area = settle(hill_farm())
  settled = settle(hill_farm([
    (`"hectares": 12,`, `"hectares": 12, "rent_per_hectare": 400,`),
    (`"hectares": 8,`, `"hectares": 8, "rent_per_hectare": 150,`),
    (`"hectares": 20`, `"hectares": 20, "rent_per_hectare": 200`),
  ]))
  expect settled.yearly_rent == yearly(10_000, 5325, 4675)
  expect settled.fields.map(field => field.rent_refund) == [2406.58, 263.22, 0]
  expect settled.totals.due_to_tenant == 33_173.80
  for i, field in settled.fields {
    expect field.standing_crop == by_area.fields[i].standing_crop
    expect field.treatments == by_area.fields[i].treatments
    expect field.breaches == by_area.fields[i].breaches
  }
}

test "a field's rent can't be negative, or a fraction of a cent" with scenarios {
  with_tool(() => {
    expect_refused(house_farm_json([("9000", "-1")]), `"fields[0].fixed_rent": can't be negative`)
    expect_refused(
      house_farm_json([("250", "-1")]),
      `"fields[1].rent_per_hectare": can't be negative`,
    )
    expect_refused(
      house_farm_json([("250", "250.001")]),
      `"fields[1].rent_per_hectare": must have at most 2 digits after the point`,
    )
  })
}

test "a kept field that's left out changes the rent and the refund, with no warning" {
  var lease = hill_farm()
  expect settle(lease).yearly_rent.after == 6125
  expect lease.fields.pop()?.name == "Home Field"
  settled = settle(lease)
  expect settled.yearly_rent.after == 2250 and settled.totals.due_to_tenant == 34_389.62
}

test "the day that land is taken back is the first day that's refunded" {
  april = paid("2026-04-01", "2026-04-30", 300)
  expect unused_from(april, day(each("0001-01-01", "2026-04-01"))) == 300
  expect unused_from(april, day("2026-04-02")) == 290
  expect unused_from(april, day("2026-04-30")) == 10
  expect unused_from(april, day(each("2026-05-01", "9999-12-31"))) == 0
}

test "a leap day is a day of rent" {
  expect unused_from(paid("2028-01-01", "2028-12-31", 366), day("2028-02-29")) == 307
}

test "a period that ends before it starts is refused" {
  backward = `{"first_day": "2026-04-02", "last_day": "2026-04-01", "amount": 1}`
  expect json.try_decode<Prepayment>(backward) is none
}

test "a period can be a single day" {
  one_day =
    json.decode<Prepayment>(`{"first_day": "2026-04-01", "last_day": "2026-04-01", "amount": 1}`)
  expect unused_from(one_day, day("2026-04-01")) == 1
    and unused_from(one_day, day("2026-04-02")) == 0
}

test "unused rent is refunded for the surrendered land, and carried forward for the rest" {
  var lease = lease_of([home_field(), top_field()])
  lease.prepaid_rent = [
    paid("2025-10-01", "2026-09-30", 7300),
    paid("2026-10-01", "2026-12-31", 2000),
  ]
  settled = settle(lease)
  expect settled.prepaid_rent == PrepaidRent { unused: 5660, refunded: 1415, carried_forward: 4245 }
  expect settled.fields.map(field => field.rent_refund) == [0, 1415]
}

test "a refund that doesn't divide evenly loses no cent and gains none" {
  var lease = lease_of(["A", "B", "C"].map(name => Field { ..top_field(), name }))
  lease.prepaid_rent = [paid("2026-04-01", "2026-09-30", 200)]
  expect settle(lease).fields.map(field => field.rent_refund) == [66.67, 66.67, 66.66]
}

test "a spare cent goes to the field that lost most by rounding" {
  // The exact shares are 28.571…, 14.285… and 57.142…, so it's neither the first nor the largest.
  var lease = lease_of([
    Field { ..top_field(), name: "A", surrendered: 2 },
    Field { ..top_field(), name: "B", surrendered: 1 },
    Field { ..top_field(), name: "C", surrendered: 4 },
  ])
  lease.prepaid_rent = [paid("2026-04-01", "2026-09-30", 428.57)]
  expect settle(lease).fields.map(field => field.rent_refund) == [28.57, 14.29, 57.14]
}
