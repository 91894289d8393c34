// How a settlement's items add up, and the largest ones that fit.
import ./amounts { Area, Balance }
import ./crops { StandingCrop }
import ./rotation { Promise, Season }
import ./samples { lease_of, paid, promise, standing, top_field, treatment }
import ./tenancy { Field }

test "areas that are too large to add up are refused" {
  vast = Field { name: "Vast", hectares: Area.units(Int.max_value()) }
  expect settle(lease_of([top_field(), vast])) fails TooLarge {}
}

test "the credits less the deductions are due to the tenant, and a kept field adds nothing" {
  top = Field {
    ..top_field(),
    standing_crop: standing("beans"),
    treatments: [treatment("lime", "2025-09-01", 700)],
  }

  var lease = lease_of([top, Field { ..top, name: "Kept", surrendered: 0 }])
  lease.prepaid_rent = [paid("2026-04-01", "2026-09-30", 4000)]
  lease.promises = [promise(:grow_in(Season { year: 2025 }))]
  settled = settle(lease)
  expect settled.totals == Totals { credits: 14_700, deductions: 800, due_to_tenant: 13_900 }
  expect settled.fields[0].totals == settled.totals
}

test "the tenant owes the owner if the deductions are larger" {
  var lease = lease_of([top_field()])
  lease.promises = [promise(:grow_in(Season { year: 2025 }))]
  expect settle(lease).totals.due_to_tenant == -800
}

test "amounts that are too large to add up are refused" {
  dear = treatment("lime", "2025-09-01", Balance.units(Int.max_value()))
  top = Field { ..top_field(), treatments: [dear] }
  expect settle(lease_of([top])).totals.due_to_tenant == dear.cost
  expect settle(lease_of([top, Field { ..top, name: "Other" }])) fails TooLarge {}
}

test "the largest area and rent that fit are settled" {
  most = Balance.units(Int.max_value())
  rest = Area.units(Int.max_value()) - 10
  var lease = lease_of([Field { name: "Vast", hectares: rest, surrendered: rest }, top_field()])
  lease.yearly_rent = most
  lease.prepaid_rent = [paid("2026-04-01", "2026-09-30", most)]
  settled = settle(lease)
  expect settled.yearly_rent.reduction == most and settled.totals.due_to_tenant == most

  lease.prepaid_rent.push(paid("2026-04-01", "2026-09-30", 0.01))
  expect settle(lease) fails TooLarge {}
}

test "the largest crop and deduction that fit are settled" {
  most = Balance.units(Int.max_value())
  standing_crop = StandingCrop {
    ..standing("beans"),
    tonnes_per_hectare: 1,
    price_per_tonne: most,
    costs_to_come_per_hectare: 0,
  }

  var lease = lease_of([Field { ..top_field(), surrendered: 1, standing_crop }])
  lease.promises = [
    Promise { ..promise(:grow_in(Season { year: 2025 })), deduction_per_hectare: most },
  ]
  expect settle(lease).totals == Totals { credits: most, deductions: most, due_to_tenant: 0 }

  lease.fields[0].surrendered = 1.0001
  expect settle(lease) fails TooLarge {}
}

test "a treatment or a prepayment that's listed twice counts twice" {
  lime = treatment("lime", "2025-09-01", 700)
  payment = paid("2026-04-01", "2026-09-30", 100)
  var lease = lease_of([Field { ..top_field(), treatments: [lime, lime] }])
  lease.prepaid_rent = [payment, payment]
  expect settle(lease).totals.due_to_tenant == 1600
}
