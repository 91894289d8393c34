// A settlement adds up, and has nothing in it for a field that's kept.
import ../results { FieldSettlement, Settlement }
import ../tenancy { Field, Tenancy }

pub spec fn hold(settled: Settlement, lease: Tenancy) -> Bool {
  farm_adds_up(settled)
    and settled.fields.size == lease.fields.size
    and every i, field in lease.fields {
      field_adds_up(settled.fields[i]) and is_empty_if_kept(settled.fields[i], field)
    }
}

spec fn farm_adds_up(settled: Settlement) -> Bool {
  settled.totals.credits == settled.fields.sum(field => field.totals.credits)
    and settled.totals.deductions == settled.fields.sum(field => field.totals.deductions)
    and settled.totals.due_to_tenant == settled.totals.credits - settled.totals.deductions
}

pub spec fn field_adds_up(settled: FieldSettlement) -> Bool {
  crop = if settled.standing_crop is some(item) { item.value } else { 0 }
  settled.totals.credits == settled.rent_refund + crop + settled.treatments.sum(item => item.value)
    and settled.totals.deductions == settled.breaches.sum(breach => breach.deduction)
    and settled.totals.due_to_tenant == settled.totals.credits - settled.totals.deductions
}

// Nobody pays or is paid for a field that the tenant keeps whole.
pub spec fn is_empty_if_kept(settled: FieldSettlement, field: Field) -> Bool {
  field.surrendered > 0 or settled.totals.credits == 0 and settled.totals.deductions == 0
}
