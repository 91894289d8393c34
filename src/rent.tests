import ./samples { day, home_field, lease_of, paid, top_field }
import ./settlement { settle }
import ./tenancy { Field }

test "the day that land is taken back is the first day that's refunded" {
  april = paid("2026-04-01", "2026-04-30", 300)
  expect april.unused_from(day(each("0001-01-01", "2026-04-01"))) == 300
  expect april.unused_from(day("2026-04-02")) == 290
  expect april.unused_from(day("2026-04-30")) == 10
  expect april.unused_from(day(each("2026-05-01", "9999-12-31"))) == 0
}

test "a leap day is a day of rent" {
  expect paid("2028-01-01", "2028-12-31", 366).unused_from(day("2028-02-29")) == 307
}

test "a period that ends before it starts is refused" {
  backward = `{"first_day": "2026-04-02", "last_day": "2026-04-01", "amount": 1}`
  expect json.try_decode<Prepayment>(backward) is none
}

test "a period can be a single day" {
  one_day =
    json.decode<Prepayment>(`{"first_day": "2026-04-01", "last_day": "2026-04-01", "amount": 1}`)
  expect one_day.unused_from(day("2026-04-01")) == 1 and one_day.unused_from(day("2026-04-02")) == 0
}

test "unused rent is refunded for the surrendered land, and carried forward for the rest" {
  var lease = lease_of([home_field(), top_field()])
  lease.prepaid_rent = [
    paid("2025-10-01", "2026-09-30", 7300),
    paid("2026-10-01", "2026-12-31", 2000),
  ]
  settled = settle(lease)
  expect settled.prepaid_rent == PrepaidRent { unused: 5660, refunded: 1415, carried_forward: 4245 }
  expect settled.fields.map(field => field.rent_refund) == [0, 1415]
}

test "a refund that doesn't divide evenly loses no cent and gains none" {
  var lease = lease_of(["A", "B", "C"].map(name => Field { ..top_field(), name }))
  lease.prepaid_rent = [paid("2026-04-01", "2026-09-30", 200)]
  expect settle(lease).fields.map(field => field.rent_refund) == [66.67, 66.67, 66.66]
}

test "a spare cent goes to the field that lost most by rounding" {
  // The exact shares are 28.571…, 14.285… and 57.142…, so it's neither the first nor the largest.
  var lease = lease_of([
    Field { ..top_field(), name: "A", surrendered: 2 },
    Field { ..top_field(), name: "B", surrendered: 1 },
    Field { ..top_field(), name: "C", surrendered: 4 },
  ])
  lease.prepaid_rent = [paid("2026-04-01", "2026-09-30", 428.57)]
  expect settle(lease).fields.map(field => field.rent_refund) == [28.57, 14.29, 57.14]
}
