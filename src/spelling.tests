// Settles a small farm whose names are typed in different ways.
import ./amounts { Balance }
import ./rotation { Promise, Season }
import ./samples { harvest, lease_of, refusal, top_field }
import ./settlement { settle }
import ./tenancy { Field, Tenancy }

// Its one promise asks for a crop in 2024, and costs 750.00 if the one harvest is of another.
fn small_farm(promised: Str, harvested: Str) -> Tenancy {
  field = Field { ..top_field(), harvests: [harvest(harvested, "2024-08-01")] }
  promise = Promise {
    name: "Crop in 2024",
    crops: [promised],
    rule: :grow_in(Season { year: 2024 }),
    deduction_per_hectare: 75,
  }

  Tenancy { ..lease_of([field]), yearly_rent: 10_000, promises: [promise] }
}

fn tenant_pays(lease: Tenancy) -> Balance { -settle(lease).totals.due_to_tenant }

fn expect_same_crop(promised: Str, harvested: Str) {
  lease = small_farm(promised, harvested)
  expect tenant_pays(lease) == 0
  expect tenant_pays(Tenancy { ..lease, crops: [promised] }) == 0
}

fn expect_same_field(first: Str, second: Str) {
  var lease = small_farm("wheat", "wheat")
  lease.fields[0].name = first
  lease.fields.push(Field { name: second, hectares: 1 })
  expect refusal(lease) == "field \"{second}\": another field has the same name"
}

test "a Greek name matches its capitals" {
  expect_same_crop("Σιτάρι", "ΣΙΤΑΡΙ")
  expect_same_crop("Τσάι", "ΤΣΑΪ")
  expect_same_field("Κάμπος", "ΚΑΜΠΟΣ")
}

test "an accent in another alphabet makes another crop" {
  (promised, harvested) = each(("blé", "BLE"), ("Şalgam", "salgam"), ("лён", "ЛЕН"))
  expect tenant_pays(small_farm(promised, harvested)) == 750
}
