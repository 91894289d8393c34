import ./amounts { Area }
import ./rotation { Limit, Promise, Season }
import ./samples { harvest, home_field, lease_of, paid, promise, standing, top_field, treatment }

test "the rent falls with the area" {
  settled = settle(lease_of([top_field(), Field { ..home_field(), surrendered: 3.3333 }]))
  expect settled.fields.map(field => field.hectares.retained) == [0, 26.6667]
  expect settled.hectares.surrendered == 13.3333 and settled.hectares.retained == 26.6667
  expect settled.yearly_rent == YearlyRent { before: 8000, reduction: 2666.66, after: 5333.34 }
}

test "no rent is left when all the land goes" {
  expect settle(lease_of([top_field()])).yearly_rent.after == 0
}

test "areas that are too large to add up are refused" {
  vast = Field { name: "Vast", hectares: Area.units(Int.max_value()) }
  expect settle(lease_of([top_field(), vast])) fails TooLarge {}
}

test "unused rent is refunded for the surrendered land, and carried forward for the rest" {
  var lease = lease_of([home_field(), top_field()])
  lease.prepaid_rent = [
    paid("2025-10-01", "2026-09-30", 7300),
    paid("2026-10-01", "2026-12-31", 2000),
  ]
  settled = settle(lease)
  expect settled.prepaid_rent == PrepaidRent { unused: 5660, refunded: 1415, carried_forward: 4245 }
  expect settled.fields.map(field => field.rent_refund) == [0, 1415]
}

test "a refund that doesn't divide evenly loses no cent and gains none" {
  var lease = lease_of(["A", "B", "C"].map(name => Field { ..top_field(), name }))
  lease.prepaid_rent = [paid("2026-04-01", "2026-09-30", 200)]
  expect settle(lease).fields.map(field => field.rent_refund) == [66.67, 66.67, 66.66]
}

test "only the surrendered part of a standing crop is paid for" {
  field = Field { ..home_field(), surrendered: 5, standing_crop: standing("wheat") }
  settled = settle(lease_of([field, top_field()]))
  expect settled.fields.map(each_field => each_field.standing_crop?.value) == [6000, none]
}

test "a treatment is used up by its own field's harvests" {
  lime = treatment("lime", "2024-09-01", 900)
  top = Field { ..top_field(), treatments: [lime], harvests: [harvest("oats", "2025-08-01")] }
  home = Field { ..home_field(), surrendered: 10, treatments: [lime] }
  expect settle(lease_of([top, home])).fields.map(field => field.treatments[0].value) == [450, 300]
}

test "a standing crop can break a promise, which is charged on the surrendered land that it covers" {
  harvests = [harvest("barley", "2025-07-20")]
  top = Field { ..top_field(), surrendered: 4, harvests, standing_crop: standing("wheat") }
  var lease = lease_of([top, Field { ..top, name: "Other" }])
  no_second_cereal = promise(:at_most(Limit { times: 1, in_years: 2 }))
  lease.promises = [Promise { ..no_second_cereal, fields: Set.of(["Top"]) }]
  settled = settle(lease)
  expect settled.fields[0].breaches == [Breach { promise: "Cereals", year: 2026, deduction: 320 }]
  expect settled.fields[1].breaches == []
}

test "the credits less the deductions are due to the tenant, and a kept field adds nothing" {
  top = Field {
    ..top_field(),
    standing_crop: standing("beans"),
    treatments: [treatment("lime", "2025-09-01", 700)],
  }

  var lease = lease_of([top, Field { ..top, name: "Kept", surrendered: 0 }])
  lease.prepaid_rent = [paid("2026-04-01", "2026-09-30", 4000)]
  lease.promises = [promise(:grow_in(Season { year: 2025 }))]
  settled = settle(lease)
  expect settled.totals == Totals { credits: 14_700, deductions: 800, due_to_tenant: 13_900 }
  expect settled.fields[0].totals == settled.totals
}

test "the tenant owes the owner if the deductions are larger" {
  var lease = lease_of([top_field()])
  lease.promises = [promise(:grow_in(Season { year: 2025 }))]
  expect settle(lease).totals.due_to_tenant == -800
}

test "amounts that are too large to add up are refused" {
  dear = treatment("lime", "2025-09-01", Balance.units(Int.max_value()))
  top = Field { ..top_field(), treatments: [dear] }
  expect settle(lease_of([top])).totals.due_to_tenant == dear.cost
  expect settle(lease_of([top, Field { ..top, name: "Other" }])) fails TooLarge {}
}
