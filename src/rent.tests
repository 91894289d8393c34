import ./samples { day, paid }

test "the day that land is taken back is the first day that's refunded" {
  april = paid("2026-04-01", "2026-04-30", 300)
  expect april.unused_from(day(each("0001-01-01", "2026-04-01"))) == 300
  expect april.unused_from(day("2026-04-02")) == 290
  expect april.unused_from(day("2026-04-30")) == 10
  expect april.unused_from(day(each("2026-05-01", "9999-12-31"))) == 0
}

test "a leap day is a day of rent" {
  expect paid("2028-01-01", "2028-12-31", 366).unused_from(day("2028-02-29")) == 307
}

test "a period that ends before it starts is refused" {
  backward = `{"first_day": "2026-04-02", "last_day": "2026-04-01", "amount": 1}`
  expect json.try_decode<Prepayment>(backward) is none
}

test "a period can be a single day" {
  one_day =
    json.decode<Prepayment>(`{"first_day": "2026-04-01", "last_day": "2026-04-01", "amount": 1}`)
  expect one_day.unused_from(day("2026-04-01")) == 1 and one_day.unused_from(day("2026-04-02")) == 0
}
