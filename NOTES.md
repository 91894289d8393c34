# Notes

## Rules that must always hold
1. No land appears or vanishes: the surrendered and retained areas add up exactly to the original area, in each field and over the farm.
2. A treatment's remaining value never exceeds its cost. It never rises with another harvest, including that of the standing crop on `taken_back_on` or any later day, and an unharvested crop doesn't change it.
3. On a field with no harvest since a treatment, a `harvest_or_year` table gives it exactly what `year` would.
4. An improvement that needed the owner's consent earns nothing unless that consent is recorded.
5. No crop is paid for as standing if its field lists it as harvested on the day that it's due.
6. Nobody pays or is paid for a field that the tenant keeps whole, and it loses none of its rent. If that rent is fixed, it stays exactly as agreed, whatever other land goes.
7. The tenant pays no rent for land that's gone, and never gets back more rent than was prepaid.
8. The settlement adds up: each field's balance is its items less its deductions, and the total is the sum of the fields. The fields' rents add up exactly to the farm's, before and after.
9. Fixed rents and rates change no crop, treatment or deduction.
10. A list of agreed crops can get a tenancy refused, but never changes an amount.
11. Writing a crop's name in capitals, by the custom of Greek or Turkish, never changes an amount.
12. The command never settles a sum of money that's written like `24.000`.

## Other rules
These are the rules that neither SPEC.md nor README.md gives.

### Amounts and rent
- Each step that a person would write down is rounded to the nearest cent, with a half going up: a treatment's cost on the surrendered land and then its value, a crop's sale per hectare and then its value, each prepayment's unused part and then the refund, each deduction, the fall in each fixed rent, the farm's fall in shared rent, and the total of the rates.
- The fall in the shared rent is divided among its fields by surrendered hectares times rate, and what's left by retained hectares times rate. With no rates, both go by area. A field's rent before is the sum of the two, so it can move by a cent or so with the land that goes.
- A refund that goes by the fall in rent is the unused prepaid rent times the farm's reduction, divided by `yearly_rent`, and it's divided among the fields by their reductions. One that goes by area is divided by their surrendered areas.
- When a refund, the fall in the shared rent or what's left of it is divided, a spare cent goes to the field that lost most by rounding, or to the earlier of two.
- Prepayments may overlap, as installments do, and may exceed the rent for their days. What's carried forward isn't part of the payment.
- Deductions aren't capped at the compensation, so the tenant can end up owing money.
- A field that's kept whole is in the JSON with its items at zero. The statement has one line for its area, and one for its rent.

### Treatments
- A harvest on the day of a treatment doesn't use it up. Each later harvest does, even two in a year, or two of different crops on one day.
- A standing crop never uses up a treatment that was applied on `taken_back_on`, whenever it's due.
- A year is used up on each anniversary of the treatment. That of 29 February is 1 March in other years.
- Under `harvest_or_year`, the two counts are never added, however the harvests fall: two harvests in the first year and none in the next two are 3 years. A tie is shown as `harvest`, unless both counts are 0.
- A treatment from before the lease's first day is valued like any other, since the lease may be a renewal.
- Consent counts if it's given after the work, even after `taken_back_on`.

### Crops and promises
- A standing crop may be due on `taken_back_on` or any later day. One that's due after the lease's last day is still paid for, and can break a promise.
- For promises, a harvest belongs to the calendar year of its date, whenever it was sown.
- A repeated unharvested crop is accepted, and changes nothing.
- Crops from before the lease are never charged, but they count toward an `at_most` limit, and keep a `grow_in` promise for the lease's first year.
- A `grow_in` promise isn't broken if the land is taken back before its year is over.

### Names
- Every combining mark on a Greek letter is ignored, since capitals drop the older breathings too. The exception is an iota under a letter, which counts as an iota after it, so "ᾳ" is "ΑΙ" and not "Α". An accent that stands by itself, as in "Α΄", still counts.
- U+2800 is the only symbol that counts as a space. Others that some fonts draw as nothing, such as U+1D159, count as seen, so one of them alone can be a name or a consent's `reference`.

### Refusals
A tenancy file of any age has to open, though a settlement's JSON from an earlier version needn't. A tenancy is refused, with the first problem found, if:
- it surrenders no land, or a field has no area or surrenders more than it has
- two fields or two promises have names that match as crop names do
- a name or a consent's `reference` has nothing that can be seen
- `taken_back_on`, a prepaid day or a promise's year is outside the lease
- a harvest, an unharvested crop or a treatment is after `taken_back_on`, or a standing crop is due before it
- a field has two harvests with the same date and matching crop names
- a field lists its standing crop as harvested on the day that it's due. The field, the crop and the date are named
- a consent is dated after `last_day`, whether or not it's needed
- a treatment has no table, or a promise names a field that isn't there
- it has agreed `crops`, and a crop in a promise or in any field, even a kept one, matches none of them. An agreed crop may be repeated or unused
- a field gives both `fixed_rent` and `rent_per_hectare`
- of the fields with no fixed rent, some have a rate and some don't. The first that doesn't is named
- the fixed rents come to more than `yearly_rent`. Both sums are given, unless the first doesn't fit in 64 bits
- there's shared rent above 0 and no field to carry it, because all are fixed or every rate is 0. The amount is given
- `yearly_rent` is 0 and any field gives either amount, even of 0
- the agreed `crops`, a table's `percent_left` or a promise's `crops` or `fields` is an empty list, or a limit's `times` isn't less than its `in_years`
- its JSON has an unknown name, a negative amount or too many decimal places. Zeros at the end count only in a sum of money that has no exponent
- an amount or an area doesn't fit in 64 bits, counted in cents or square meters. The total of the rates is such an amount
