import ./rotation { Season }
import ./samples { lease_of, promise, top_field }
import ./tenancy { Field }

test "the statement says when it's the tenant who pays" {
  var lease = lease_of([top_field()])
  lease.promises = [promise(:grow_in(Season { year: 2025 }))]
  lines = text(settlement.settle(lease)).lines().map(line => line.words().list().join(" "))
  expect lines.has("Balance -800.00") and lines.has("The tenant pays the owner 800.00")
}

test "a name can't add a line to the statement" {
  forged = Field { ..top_field(), name: "Top\n  Balance 9,999.00" }
  expect text(settlement.settle(lease_of([forged]))).count("\n  Balance") == 1
}
