import ./amounts { Balance }
import ./samples { lease_of, paid, refusal, yearly }
import ./settlement { settle }

// A, B and C are a hectare each, and C is kept. Their rent of 100 is prepaid for three years.
fn thirds() -> Tenancy {
  a = Field { name: "A", hectares: 1, surrendered: 1 }
  var lease = lease_of([a, Field { ..a, name: "B" }, Field { ..a, name: "C", surrendered: 0 }])
  lease.yearly_rent = 100
  lease.prepaid_rent = [paid("2026-04-01", "2029-03-31", 300)]
  lease
}

test "a spare cent of rent goes to the earlier field, and changes no refund that goes by area" {
  settled = settle(thirds())
  expect settled.fields.map(field => field.yearly_rent)
    == [yearly(33.34, 33.34, 0), yearly(33.33, 33.33, 0), yearly(33.33, 0, 33.33)]
  expect settled.prepaid_rent.refunded == 200
  expect settled.fields.map(field => field.rent_refund) == [100, 100, 0]
}

// House has a fixed rent of 9,000 out of 15,000, and Arable goes. Of the prepaid rent, 7,520.55 is
// unused.
fn farm_with_house() -> Tenancy {
  var lease = lease_of([
    Field { name: "House", hectares: 0.5, fixed_rent: 9000 },
    Field { name: "Arable", hectares: 20, surrendered: 20 },
    Field { name: "Grazing", hectares: 20 },
  ])
  lease.yearly_rent = 15_000
  lease.prepaid_rent = [paid("2025-10-01", "2026-09-30", 15_000)]
  lease
}

test "a fixed rent falls with its own field's area, and the rest is shared by area" {
  var lease = farm_with_house()
  lease.fields[0].surrendered = 0.1
  settled = settle(lease)
  expect settled.fields.map(field => field.yearly_rent)
    == [yearly(9000, 1800, 7200), yearly(3000, 3000, 0), yearly(3000, 0, 3000)]
  expect settled.prepaid_rent.refunded == 2406.58
  expect settled.fields.map(field => field.rent_refund) == [902.47, 1504.11, 0]
}

test "a fixed rent of 0 takes its field out of the shared rent and the refund" {
  var lease = thirds()
  lease.fields[0].fixed_rent = 0
  settled = settle(lease)
  expect settled.fields.map(field => field.yearly_rent)
    == [yearly(0, 0, 0), yearly(50, 50, 0), yearly(50, 0, 50)]
  expect settled.fields.map(field => field.rent_refund) == [0, 150, 0]
}

test "each fixed rent's fall is rounded by itself, with a half going up" {
  half = Field { name: "A", hectares: 2, surrendered: 1, fixed_rent: 0.01 }
  lease = Tenancy { ..lease_of([half, Field { ..half, name: "B" }]), yearly_rent: 0.02 }
  expect settle(lease).yearly_rent == yearly(0.02, 0.02, 0)
}

test "the fixed rents may come to the yearly rent, and no more" {
  expect refusal(Tenancy { ..farm_with_house(), yearly_rent: 8999.99 })
    == "the fixed rents come to 9,000.00, which is more than the yearly_rent of 8,999.99"
  settled = settle(Tenancy { ..farm_with_house(), yearly_rent: 9000 })
  expect settled.yearly_rent == yearly(9000, 0, 9000) and settled.prepaid_rent.refunded == 0
}

test "fixed rents that are too large to add up are refused" {
  var lease = farm_with_house()
  lease.fields[1].fixed_rent = Money(Balance.units(Int.max_value()))
  expect refusal(lease)
    == "the fixed rents come to a sum too large to work with, which is more than the "
      + "yearly_rent of 15,000.00"
}

test "if every rent is fixed, they have to come to the yearly rent" {
  var lease = farm_with_house()
  lease.fields[1].fixed_rent = 5000
  lease.fields[2].fixed_rent = 999.99
  expect refusal(lease) == "no field carries the shared rent of 0.01"
  lease.fields[2].fixed_rent = 1000
  expect settle(lease).yearly_rent == yearly(15_000, 5000, 10_000)
}

test "a yearly rent of 0 is refused only if a field gives a rent of its own" {
  var lease = Tenancy { ..farm_with_house(), yearly_rent: 0 }
  lease.fields[0].fixed_rent = 0
  expect refusal(lease) == "yearly_rent is 0, so no field can give a rent of its own"
  lease.fields[0].fixed_rent = none
  expect settle(lease).prepaid_rent.refunded == 3713.85
}
