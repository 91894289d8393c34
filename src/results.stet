// What a settlement says. settlement.stet works one out.

must only panic explicitly

import json { Json }
import time { Date }
import ./amounts { Balance, Money, TooLarge }
import ./crops { CropItem }
import ./land { Division }
import ./rent { PrepaidRent, RentRates, YearlyRent }
import ./rotation { Breach }
import ./treatments { TreatmentItem }

pub data Settlement is Json {
  taken_back_on: Date,
  fields: List<FieldSettlement>,  // One for each of the tenancy's fields, in the same order.
  hectares: Division,
  prepaid_rent: PrepaidRent,
  yearly_rent: YearlyRent,
  rent_rates: RentRates?,  // It's none if no field has a rate.
  totals: Totals,
}

pub data FieldSettlement is Json {
  name: Text,
  hectares: Division,
  yearly_rent: YearlyRent,
  rent_refund: Money,
  standing_crop: CropItem?,
  treatments: List<TreatmentItem>,  // In the order that they were given.
  breaches: List<Breach>,
  totals: Totals,
}

pub data Totals is Json {
  credits: Money,  // The rent refund, the standing crops and the treatments.
  deductions: Money,
  due_to_tenant: Balance,  // It's negative if the tenant owes the owner.
}

internal fn Totals.of(credits: [Money], deductions: [Money]) -> Totals fails TooLarge {
  credited = amounts.total(credits)
  deducted = amounts.total(deductions)
  Totals { credits: credited, deductions: deducted, due_to_tenant: credited - deducted }
}
