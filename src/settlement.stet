// Turns a Tenancy into a Settlement.

must only panic explicitly

import ./amounts { TooLarge }
import ./checks
import ./field_settlement { settle_field }
import ./land
import ./problems { Problem }
import ./rent
import ./results { FieldSettlement, Settlement, Totals }
import ./rules/crop_rules
import ./rules/land_rules
import ./rules/promise_rules
import ./rules/rent_rules
import ./rules/tenancy_rules { makes_sense }
import ./rules/total_rules
import ./rules/treatment_rules
import ./tenancy { Tenancy }

pub fn settle(lease: Tenancy) -> Settlement fails Problem | TooLarge {
  claim never panics

  // A tenancy that makes sense is only ever refused for its size, and no other is settled.
  claim (fails Problem) == not makes_sense(lease)

  // So the rules that are claimed of `work_out` hold here too.
  claim if succeeds { work_out(lease) returns settled and result == settled }

  checks.validate(lease)
  work_out(lease)
}

// This never reads the agreed crops, which is why they can't change an amount.
fn work_out(lease: Tenancy) -> Settlement fails TooLarge {
  proved require makes_sense(lease)

  // Each of these is spelled out in its file in rules/.
  claim if succeeds { land_rules.hold(result, lease) }
  claim if succeeds { rent_rules.hold(result, lease) }
  claim if succeeds { crop_rules.hold(result, lease) }
  claim if succeeds { treatment_rules.hold(result, lease) }
  claim if succeeds { promise_rules.hold(result, lease) }
  claim if succeeds { total_rules.hold(result, lease) }

  // What's paid is shown under the right day and the right field's name.
  claim if succeeds {
    result.taken_back_on == lease.taken_back_on
      and every i, field in lease.fields { result.fields[i].name == field.name }
  }

  farm = land.combined(lease.fields.map(field => field.division()))
  rents = rent.rents_for(lease, farm)
  var fields = List<FieldSettlement>()
  for i, field in lease.fields {
    fields.push(settle_field(lease, field, rents.by_field[i], rents.refunds[i]))
  }

  proof rent_rules.fields_carry_the_rents(fields, rents)

  totals = Totals.of(
    credits: fields.map(field => field.totals.credits),
    deductions: fields.map(field => field.totals.deductions),
  )

  Settlement {
    taken_back_on: lease.taken_back_on,
    fields,
    hectares: farm,
    prepaid_rent: rents.prepaid,
    yearly_rent: rents.yearly,
    rent_rates: rents.rates,
    totals,
  }
}
