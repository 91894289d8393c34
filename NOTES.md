# Notes

## Open questions about the spec
- Should other characters that some fonts draw as nothing, such as U+1D159, the null notehead, count as spaces too? The owner named only U+2800, so they count as seen, and one of them alone is a consent's reference, as "N/A" is.

## Rules that must always hold
1. No land appears or vanishes: the surrendered and retained areas add up exactly to the original area, in each field and over the farm.
2. A treatment's remaining value never rises with another harvest, and never exceeds its cost. Nor does it rise when the standing crop is harvested, on `taken_back_on` or any later day.
3. An improvement that needed the owner's consent earns nothing unless that consent is recorded.
4. The tenant pays no rent for land that's gone, and never gets back more rent than was prepaid.
5. Nobody pays or is paid for a field that the tenant keeps whole.
6. The settlement adds up: each field's balance is its items less its deductions, and the total is the sum of the fields.
7. An unharvested crop changes no treatment's value.
8. A list of agreed crops can get a tenancy refused, but never changes an amount.
9. The fields' rents add up exactly to the farm's, before and after. A field that's kept whole loses none of its rent, and one that's wholly surrendered keeps none.
10. A fixed rent that's kept whole stays exactly as agreed, whatever other land goes.
11. Fixed rents and rates change no crop, treatment or deduction. With neither, the fall in the farm's rent and every refund go by area.
12. On a field with no harvest since a treatment, a `harvest_or_year` table gives it exactly what `year` would.
13. The command never settles a sum of money that's written like `24.000`.
14. No crop is paid for as standing if its field lists it as harvested on the day that it's due.
15. Writing a crop's name in capitals, by the custom of Greek or Turkish, never changes an amount.

## Other rules
- A field's crops and treatments cover it evenly. If they don't, as with drains under only the part that's kept, the agent lists it as two fields.
- Each step that a person would write down is rounded to the nearest cent, with a half going up: a treatment's cost on the surrendered land and then its value, a crop's sale per hectare and then its value, each prepayment's unused part and then the refund, each deduction, the fall in each fixed rent, the farm's fall in shared rent, and the total of the rates.
- The fall in the shared rent is divided among its fields by surrendered hectares times rate, and what's left by retained hectares times rate. With no rates, both go by area. A field's rent before is the sum of the two, so it can move by a cent or so with the land that goes.
- If any field gives a fixed rent or a rate, even of 0, the refund is the unused prepaid rent times the farm's reduction, divided by `yearly_rent`, and it's divided among the fields by their reductions. Otherwise both go by surrendered area.
- The fields' parts of a refund, of the fall in the shared rent and of what's left of it each add up exactly to the whole. A spare cent goes to the field that lost most by rounding, or to the earlier of two.
- Prepayments may overlap, as installments do, and may exceed the rent for their days. What's unused on the retained land is carried forward, and isn't part of the payment.
- A harvest on the day of a treatment doesn't use it up. Each later harvest does, even two in a year.
- Each table says whether a standing crop uses up a treatment. It never uses up one that was applied on `taken_back_on`, whenever it's due.
- Harvests of different crops on one day each count, as do repeated treatments and prepayments. A repeated unharvested crop is accepted, and changes nothing.
- A year is used up on each anniversary of the treatment. That of 29 February is 1 March in other years.
- A `harvest_or_year` table counts the harvests since a treatment or its whole years, whichever are more. A standing crop isn't a harvest there. The item's `used_up_by` says which was counted: a tie is `harvest`, unless both are 0.
- The larger count stands on a field that's harvested every year, so it goes by years while the treatment's anniversary has come and that year's harvest hasn't. Lime of 2022-09-05, with harvests each October from 2023 to 2025 and land that goes on 2026-09-10, has had 4 years and not 3 harvests.
- It stands too on a field that's harvested in only some years. Two harvests in the first year and none in the next two are 3 years, and not 4 steps.
- A treatment from before the lease's first day is valued like any other, since the lease may be a renewal.
- Consent counts if it's given after the work, even after `taken_back_on`.
- A standing crop is valued at its sale less the costs to come, and not at what the tenant has spent on it. One that would cost more to finish than it would sell for is worth nothing.
- A standing crop may be due on `taken_back_on` or any later day. One that's due after the lease's last day is still paid for, and can break a promise.
- For promises, a crop belongs to the calendar year of its harvest, and the standing crop counts as grown in the year that it's due. An unharvested crop counts exactly as a harvest of its date would, here and in the rules below. A year with none of these listed had no crop.
- Harvests from before the lease count toward an `at_most` limit, but are never charged.
- A `grow_in` promise isn't broken if the land is taken back before its year is over.
- A `grow_in` promise for the lease's first year is kept by any harvest of that year, even one from before the lease. With no such harvest it's broken and charged, however late in that year the lease began.
- Crop names match whatever their case, the spaces around their words, and any characters that can't be seen. A treatment's `kind` and a promise's `fields` have to be spelled exactly.
- Every combining mark on a Greek letter is ignored, since capitals drop the older breathings too. The exception is an iota under a letter, which counts as an iota after it, so "ᾳ" is "ΑΙ" and not "Α". An accent that stands by itself, as in "Α΄", still counts.
- Deductions aren't capped at the compensation, so the tenant can end up owing money.
- A field that's kept whole is in the JSON with its items at zero. The statement has one line for its area, and one for its rent.
- Old tenancy files must still open, though they're refused for the reasons below as new ones are. An old settlement's JSON needn't decode, since nobody reads one back.
- A tenancy is refused, with the first problem found, if:
  - it surrenders no land, or a field has no area or surrenders more than it has
  - two fields or two promises have names that match as crop names do
  - a name or a consent's `reference` has nothing that can be seen
  - `taken_back_on`, a prepaid day or a promise's year is outside the lease
  - a harvest, an unharvested crop or a treatment is after `taken_back_on`, or a standing crop is due before it
  - a field has two harvests with the same date and matching crop names
  - a field, even a kept one, has a harvest on its standing crop's `harvest_due` with a matching crop name. The field, the standing crop and the date are named
  - a consent is dated after `last_day`, whether or not it's needed
  - a treatment has no table, or a promise names a field that isn't there
  - it has agreed `crops`, and a crop in a promise or in any field, even a kept one, matches none of them. An agreed crop may be repeated or unused
  - a field gives both `fixed_rent` and `rent_per_hectare`
  - of the fields with no fixed rent, some have a rate and some don't. The first that doesn't is named
  - the fixed rents come to more than `yearly_rent`. Both sums are given, unless the first doesn't fit in 64 bits
  - there's shared rent above 0 and no field to carry it, because all are fixed or every rate is 0. The amount is given
  - `yearly_rent` is 0 and any field gives either amount, even of 0
  - the agreed `crops`, a table's `percent_left` or a promise's `crops` or `fields` is an empty list, or a limit's `times` isn't less than its `in_years`
  - its JSON has an unknown name, a negative amount or too many decimal places. Zeros at the end count only in a sum of money that has no exponent
  - an amount or an area doesn't fit in 64 bits, counted in cents or square meters. The total of the rates is such an amount
