import ./rotation { Season }
import ./samples { lease_of, promise, top_field, treatment }
import ./tenancy { Field }
import ./treatments { BenefitTable }

test "the statement says when it's the tenant who pays" {
  var lease = lease_of([top_field()])
  lease.promises = [promise(:grow_in(Season { year: 2025 }))]
  lines = text(settlement.settle(lease)).lines().map(line => line.words().list().join(" "))
  expect lines.has("Balance -800.00") and lines.has("The tenant pays the owner 800.00")
}

test "the tenant isn't told to pay when nothing is owed" {
  expect text(settlement.settle(lease_of([top_field()]))).contains("The owner pays the tenant")
}

test "a percentage is shown in full, beside the cost on the surrendered land" {
  limed = Field {
    ..top_field(),
    surrendered: 5,
    treatments: [treatment("lime", "2025-09-01", 600)],
  }

  var lease = lease_of([limed])
  lease.tables["lime"] = BenefitTable {
    needs_consent: false,
    used_up_by: :year,
    percent_left: [33.33],
  }

  expect text(settlement.settle(lease)).contains("lime, 2025-09-01: 33.33% of 300.00 after 0 years")
}

test "the total of the rates is shown beside the shared rent" {
  lease = lease_of([Field { ..top_field(), rent_per_hectare: 8000 }])
  lines = text(settlement.settle(lease)).lines().map(line => line.words().list().join(" "))
  expect lines.has("Shared rent, for rates that total 80,000.00 8,000.00")
}

test "a name can't add a line to the statement" {
  forged = Field { ..top_field(), name: "Top\n  Balance 9,999.00" }
  expect text(settlement.settle(lease_of([forged]))).count("\n  Balance") == 1
}
