import ./amounts { Area }
import ./crops { StandingCrop }
import ./rotation { Limit, Promise, Season }
import ./samples {
  day, harvest, home_field, lease_of, paid, promise, standing, top_field, treatment,
}

test "the rent falls with the area" {
  settled = settle(lease_of([top_field(), Field { ..home_field(), surrendered: 3.3333 }]))
  expect settled.fields.map(field => field.hectares.retained) == [0, 26.6667]
  expect settled.hectares.surrendered == 13.3333 and settled.hectares.retained == 26.6667
  expect settled.yearly_rent == YearlyRent { before: 8000, reduction: 2666.66, after: 5333.34 }
}

test "no rent is left when all the land goes" {
  expect settle(lease_of([top_field()])).yearly_rent.after == 0
}

test "areas that are too large to add up are refused" {
  vast = Field { name: "Vast", hectares: Area.units(Int.max_value()) }
  expect settle(lease_of([top_field(), vast])) fails TooLarge {}
}

test "unused rent is refunded for the surrendered land, and carried forward for the rest" {
  var lease = lease_of([home_field(), top_field()])
  lease.prepaid_rent = [
    paid("2025-10-01", "2026-09-30", 7300),
    paid("2026-10-01", "2026-12-31", 2000),
  ]
  settled = settle(lease)
  expect settled.prepaid_rent == PrepaidRent { unused: 5660, refunded: 1415, carried_forward: 4245 }
  expect settled.fields.map(field => field.rent_refund) == [0, 1415]
}

test "a refund that doesn't divide evenly loses no cent and gains none" {
  var lease = lease_of(["A", "B", "C"].map(name => Field { ..top_field(), name }))
  lease.prepaid_rent = [paid("2026-04-01", "2026-09-30", 200)]
  expect settle(lease).fields.map(field => field.rent_refund) == [66.67, 66.67, 66.66]
}

test "a spare cent goes to the field that lost most by rounding" {
  // The exact shares are 28.571…, 14.285… and 57.142…, so it's neither the first nor the largest.
  var lease = lease_of([
    Field { ..top_field(), name: "A", surrendered: 2 },
    Field { ..top_field(), name: "B", surrendered: 1 },
    Field { ..top_field(), name: "C", surrendered: 4 },
  ])
  lease.prepaid_rent = [paid("2026-04-01", "2026-09-30", 428.57)]
  expect settle(lease).fields.map(field => field.rent_refund) == [28.57, 14.29, 57.14]
}

test "the credits less the deductions are due to the tenant, and a kept field adds nothing" {
  top = Field {
    ..top_field(),
    standing_crop: standing("beans"),
    treatments: [treatment("lime", "2025-09-01", 700)],
  }

  var lease = lease_of([top, Field { ..top, name: "Kept", surrendered: 0 }])
  lease.prepaid_rent = [paid("2026-04-01", "2026-09-30", 4000)]
  lease.promises = [promise(:grow_in(Season { year: 2025 }))]
  settled = settle(lease)
  expect settled.totals == Totals { credits: 14_700, deductions: 800, due_to_tenant: 13_900 }
  expect settled.fields[0].totals == settled.totals
}

test "the tenant owes the owner if the deductions are larger" {
  var lease = lease_of([top_field()])
  lease.promises = [promise(:grow_in(Season { year: 2025 }))]
  expect settle(lease).totals.due_to_tenant == -800
}

test "amounts that are too large to add up are refused" {
  dear = treatment("lime", "2025-09-01", Balance.units(Int.max_value()))
  top = Field { ..top_field(), treatments: [dear] }
  expect settle(lease_of([top])).totals.due_to_tenant == dear.cost
  expect settle(lease_of([top, Field { ..top, name: "Other" }])) fails TooLarge {}
}

test "the largest area and rent that fit are settled" {
  most = Balance.units(Int.max_value())
  rest = Area.units(Int.max_value()) - 10
  var lease = lease_of([Field { name: "Vast", hectares: rest, surrendered: rest }, top_field()])
  lease.yearly_rent = most
  lease.prepaid_rent = [paid("2026-04-01", "2026-09-30", most)]
  settled = settle(lease)
  expect settled.yearly_rent.reduction == most and settled.totals.due_to_tenant == most

  lease.prepaid_rent.push(paid("2026-04-01", "2026-09-30", 0.01))
  expect settle(lease) fails TooLarge {}
}

test "the largest crop and deduction that fit are settled" {
  most = Balance.units(Int.max_value())
  standing_crop = StandingCrop {
    ..standing("beans"),
    tonnes_per_hectare: 1,
    price_per_tonne: most,
    costs_to_come_per_hectare: 0,
  }

  var lease = lease_of([Field { ..top_field(), surrendered: 1, standing_crop }])
  lease.promises = [
    Promise { ..promise(:grow_in(Season { year: 2025 })), deduction_per_hectare: most },
  ]
  expect settle(lease).totals == Totals { credits: most, deductions: most, due_to_tenant: 0 }

  lease.fields[0].surrendered = 1.0001
  expect settle(lease) fails TooLarge {}
}

test "a treatment or a prepayment that's listed twice counts twice" {
  lime = treatment("lime", "2025-09-01", 700)
  payment = paid("2026-04-01", "2026-09-30", 100)
  var lease = lease_of([Field { ..top_field(), treatments: [lime, lime] }])
  lease.prepaid_rent = [payment, payment]
  expect settle(lease).totals.due_to_tenant == 1600
}
