import ./samples { lease_of, paid, yearly }
import ./settlement { settle }

// A, B and C are a hectare each, and C is kept. Their rent of 100 is prepaid for three years.
fn thirds() -> Tenancy {
  a = Field { name: "A", hectares: 1, surrendered: 1 }
  var lease = lease_of([a, Field { ..a, name: "B" }, Field { ..a, name: "C", surrendered: 0 }])
  lease.yearly_rent = 100
  lease.prepaid_rent = [paid("2026-04-01", "2029-03-31", 300)]
  lease
}

test "a spare cent of rent goes to the earlier field, and changes no refund that goes by area" {
  settled = settle(thirds())
  expect settled.fields.map(field => field.yearly_rent)
    == [yearly(33.34, 33.34, 0), yearly(33.33, 33.33, 0), yearly(33.33, 0, 33.33)]
  expect settled.prepaid_rent.refunded == 200
  expect settled.fields.map(field => field.rent_refund) == [100, 100, 0]
}
