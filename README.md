# Farm Lease Cut Short

Farm Lease Cut Short works out who owes what when a landowner takes back some fields before a farm's lease ends. It's meant for the leasing agent, who describes the tenancy and gets a settlement for each field.

The tenant has already spent money on that land. So the settlement refunds prepaid rent, pays for the standing crop and for the unused benefit of lime, fertilizer and drainage, and deducts for broken rotation promises. It also gives the rent for the land that's left. You can run it as a command, or call it as a library from Stet.

## Settling a tenancy

You describe the tenancy in JSON. In this one, [examples/small-farm.json](examples/small-farm.json), the owner takes back Top on 1 April 2026, and the tenant keeps Home. The tenant has paid the next half year's rent, and has had one harvest from Top since liming it.

```json
{
  "first_day": "2020-10-01",
  "last_day": "2030-09-30",
  "taken_back_on": "2026-04-01",
  "yearly_rent": 8000,
  "prepaid_rent": [{"first_day": "2026-04-01", "last_day": "2026-09-30", "amount": 4000}],
  "tables": {
    "lime": {"needs_consent": false, "used_up_by": "harvest", "percent_left": [100, 50, 25]}
  },
  "fields": [
    {
      "name": "Top",
      "hectares": 10,
      "surrendered": 10,
      "harvests": [{"crop": "barley", "date": "2025-08-01"}],
      "treatments": [{"kind": "lime", "applied_on": "2024-09-05", "cost": 1500}]
    },
    {"name": "Home", "hectares": 30}
  ]
}
```

From this folder, build the command and give it the file:

```sh
stet build -o tmp/farm-lease
tmp/farm-lease examples/small-farm.json
```

It prints this statement:

```text
Settlement for land taken back on 2026-04-01

Top: 10 ha, 10 ha surrendered, 0 ha retained
  Prepaid rent refunded                               1,000.00
  lime, 2024-09-05: 50% of 1,500.00 after 1 harvest     750.00
  Balance                                             1,750.00

Home: 30 ha, 0 ha surrendered, 30 ha retained

All fields: 40 ha, 10 ha surrendered, 30 ha retained
  Credits                                             1,750.00
  Deductions                                              0.00
  The owner pays the tenant                           1,750.00

Rent
  Yearly rent before                                  8,000.00
  Yearly rent for the land that's left                6,000.00
    Top, which was 2,000.00                               0.00
    Home, which was 6,000.00                          6,000.00
  Unused prepaid rent, before the refund              4,000.00
  Prepaid rent that still stands for that land        3,000.00
```

Top is a quarter of the farm, so a quarter of the prepaid rent comes back, and the yearly rent falls by a quarter. The lime's table leaves half of its cost after one harvest.

With `--json`, the command prints the same settlement as JSON. With no file, it reads standard input. It exits with 1 if the tenancy is refused, and says why. It exits with 2 for a wrong option or a file that can't be read, and with 3 if the settlement couldn't all be written, as to a full disk or a closed pipe.

There are two more examples:
- [examples/hill-farm.json](examples/hill-farm.json) adds a standing crop, consent, promises and agreed crops. You can read its [statement](examples/hill-farm.txt) and its [JSON](examples/hill-farm-settled.json).
- [examples/house-farm.json](examples/house-farm.json) has a fixed rent and rates. It has its [statement](examples/house-farm.txt) and its [JSON](examples/house-farm-settled.json) too.

Before you settle a real tenancy, read the [limits](#limits), since some mistakes change the payment with no warning.

## Using the library

`farm_lease.settle` takes a `Tenancy`, and returns a `Settlement` or fails with the reason. It reads no files and no clock. [farm_lease.stet](farm_lease.stet) has all that a caller can use. In your own project, run `stet add DIR farm/farm_lease`, where DIR is this folder, and then write:

```stet
import time { Date }
import farm/farm_lease { Field, Tenancy }

fn date(text: Str) -> Date { Date.read(text) else panic("that's a date") }

fn main() {
  settled = farm_lease.settle(Tenancy {
    first_day: date("2020-10-01"),
    last_day: date("2030-09-30"),
    taken_back_on: date("2026-04-01"),
    yearly_rent: 8000,
    fields: [Field { name: "Top", hectares: 10, surrendered: 2.5 }],
  })

  Console.print("The rent is now {settled.yearly_rent.after}")  // 6000.00
}
```

## What the agent supplies

The names are the same in JSON and in the library. Money has up to two decimal places, percentages two, tonnes three and hectares four. A name with `?` may be left out.

| Record | Has |
|-|-|
| The tenancy | `first_day`, `last_day`, `taken_back_on` (the owner's first day), `yearly_rent`, `prepaid_rent`?, `crops`?, `tables`?, `promises`?, and all its `fields`, including those that are kept |
| A prepayment | `first_day`, `last_day` (both included), `amount` for all the land |
| A field | `name`, `hectares`, `surrendered`? (in hectares), `fixed_rent`? or `rent_per_hectare`?, `harvests`?, `unharvested_crops`?, `standing_crop`?, `treatments`? |
| A harvest | `crop`, `date` |
| An unharvested crop | `crop`, `date` (when it was grazed or plowed in) |
| A standing crop | `crop`, `harvest_due`, `tonnes_per_hectare`, `price_per_tonne`, `costs_to_come_per_hectare` |
| A treatment | `kind` (its table's name), `applied_on`, `cost` for the whole field, `consent`? (`given_on`, `reference`) |
| A table | `needs_consent`, `used_up_by` (`harvest`, `harvest_or_standing_crop`, `year` or `harvest_or_year`), `percent_left` |
| A promise | `name`, `crops`, `rule`, `deduction_per_hectare`, `fields`? (otherwise all of them) |

- **A treatment** earns a percentage of what was spent on the surrendered land. `"percent_left": [100, 50, 25]` gives 100% at first, 50% after one harvest or whole year, 25% after two, and then nothing. A table that rises is refused.
- **A `harvest_or_year` table** suits something that wears off whether or not a crop is taken, as lime does, so that one table serves both arable and pasture. It counts the harvests since the treatment or its whole years, whichever are more. So a pasture goes by years, and a field that's harvested every year goes by harvests, except between the treatment's anniversary and a harvest that has yet to catch up with it. A standing or unharvested crop isn't counted. The item's `used_up_by`, a `CountedStep` in the library, is then `harvest` or `year`, and the statement reads "after 3 harvests" or "after 3 years" to match.
- **A consent** has to be recorded on a treatment whose table has `needs_consent`, or that treatment earns nothing.
- **A standing crop** earns its yield times its price, less the costs to come, on the surrendered land, whatever the tenant has spent on it. For promises, it counts in the year that it's due. The tenancy is refused if any field, even a kept one, lists a harvest of its standing crop on that crop's `harvest_due`.
- **An unharvested crop**, such as grazed clover, keeps or breaks a promise as a harvest would, and uses up no treatment.
- **A promise's rule** is `{"type": "at_most", "times": 2, "in_years": 3}`, which limits how often its crops are grown, or `{"type": "grow_in", "year": 2025}`, which asks for one of them in that year. Each year in which it's broken is charged on the surrendered land.
- **The agreed `crops`** are the only names that a harvest, an unharvested crop, a standing crop or a promise may use, in any spelling that matches, as below. Any other gets the tenancy refused.
- **A fixed rent** is a yearly sum for the whole field, as for a house or a yard. It comes out of `yearly_rent` first, and falls in proportion to its own field's surrendered area.
- **The shared rent** is what the fixed rents leave. The other fields carry it by hectares times `rent_per_hectare`, or by area if none has a rate. If one of them has a rate, they all need one. The statement and the JSON's `rent_rates` show the rates' total beside the shared rent.
- **Prepaid rent** is unused for the days from `taken_back_on`. If any field has a fixed rent or a rate, even of 0, the refund goes by the fall in rent. Otherwise it goes by area.

### How names match

Names match whatever their case, spacing and unseen characters. That goes for the crops in promises, in the agreed list and in a field, and for two fields or two promises with one name. A treatment's `kind` and a promise's `fields` are spelled exactly, and every name is printed as it was typed.
- An accent or a diaeresis on a Greek letter doesn't tell two names apart, whether it's typed with the letter or as a combining mark after it. So "Σιτάρι" is "ΣΙΤΑΡΙ". Accents in other alphabets still count, so "blé" isn't "BLE".
- The Turkish I, ı, İ and i count as one letter, in any name, so "Mısır" is "MISIR". Its other letters stay apart, so "Şalgam" isn't "salgam".
- U+2800, the blank Braille cell, counts as a space. A name or a consent's `reference` with nothing that can be seen is refused.

[NOTES.md](NOTES.md) has the finer rules, and every reason for which a tenancy is refused.

## Limits

The program knows only what the tenancy says, so it can't catch every mistake.

### Fields and rent
- A kept field that's left out changes the rent and the refund, with no warning. List every field.
- Every part of a field is taken to be worth the same, and its crops and treatments to cover it evenly. So list a house and its paddock as two fields, and likewise a field that's drained only in part.
- The rates needn't add up to the shared rent, so that they still serve after a rent review. A mistyped rate shows only in their total.
- A prepayment or a treatment that's listed twice counts twice.

### Crops, dates and consent
- Without the agreed `crops`, a misspelled crop can change the payment with no warning. Any name is then accepted, and "barly" or "winter barley" is taken to be a different crop from "barley". So a broken promise can go uncharged, or a kept one be charged.
- A year with no crop listed breaks a `grow_in` promise, so a crop that's in the ground for several years needs an entry in each.
- A promise's year is a calendar year, and not a year of the lease. If a lease begins in October 2020, a `grow_in` promise for 2020 is charged unless the field had the crop by the end of that December. For a crop that's sown that autumn and harvested the next summer, write 2021.
- A harvest or a treatment from long before the lease, or a standing crop that's due long after it, is taken as typed.
- A standing crop is checked against the harvests of its due day only, since grass can be cut again. So a crop that was harvested on another day is still paid for if it's left as standing, and so is one that's listed under another name or as unharvested.
- Any reference that can be seen counts as consent, even "N/A" or "refused". If the owner gave none, leave `consent` out.

### Names and numbers
- Two Greek words that differ only by an accent are one name, and so are "Kır" and "Kir". They can't be two fields.
- A point is always a decimal point, and never separates thousands. The command refuses a sum of money with more than two digits after it, even zeros, in quotes or not, so write `24000` and not `24.000`. A number with an exponent, such as `2.4000e4`, goes by its value. So do areas, tonnes and percentages, and an area of `1.200` is 1.2 ha, with no warning.
- The library only sees values, so a program that decodes its own JSON gets 24.00 for `24.000`.
- Single values, such as a negative cost or a table that rises, are checked at run time. JSON that has one is refused, and code that builds one panics.
- An amount or an area has to fit in 64 bits, counted in cents or square meters. An estate of 20,000 fields settles in about a second.

## What's proved

The compiler proves these for every tenancy. The rules that it proves are in [src/rules/](src/rules), with a file for each subject.

`settle` never panics. It refuses every tenancy whose dates, areas, names, crops, rents or tables don't fit together, or that lists a harvest twice or also as standing, as NOTES.md lists. It refuses no other, except as too large.

These are proved of every settlement that it returns:
- **Land.** Surrendered and retained areas add up exactly to the original area, in each field and over the farm.
- **Treatments.** A treatment earns its table's percentage of what was spent on the surrendered land, and never more than it cost. Its harvests or whole years are counted as its table says, and so is the standing crop. The working beside it is right, and is what gave its value.
- **More harvests never raise a treatment's value.** That includes harvesting the standing crop, on `taken_back_on` or any later day. Unharvested crops don't change the value at all.
- **`harvest_or_year`.** A treatment earns the lesser of what `harvest` and `year` would give it, and shows the working of one of them. With no harvest since the treatment, its value and working are just those of `year`.
- **Consent.** A treatment that needed consent earns nothing unless a consent is recorded.
- **Standing crops.** A standing crop earns its sale less the costs to come, on the surrendered land, or nothing if those costs are larger. No crop is paid for as standing if its field lists it as harvested on the day that it's due.
- **Promises.** Each year in which a promise was broken is charged once, at its rate on the surrendered land, and nothing else is. An unharvested crop counts as a harvest of its date, and the standing crop counts in the year that it's due. A year that ended before the lease began is never charged. A year that isn't over can be charged only if the field has a crop of that year.
- **Agreed crops.** A tenancy that's settled with a list of them has just the same settlement without it.
- **Yearly rent.** With no fixed rents or rates, the farm's rent falls in proportion to its area. Otherwise each fixed rent falls in proportion to its own field's surrendered area, and the shared rent falls by the part that the surrendered land carries. Each fall is to the nearest cent. The fall in the shared rent and what's left of it are divided so that each field is less than a cent from its exact share. If no land is left, no rent is.
- **Each field's rent.** The fields' rents add up exactly to the farm's, before and after. A field that's kept whole loses none of its rent, and one that's wholly surrendered keeps none. A fixed rent that's kept whole stays exactly as agreed.
- **Fixed rents and rates** change no standing crop's value, treatment's value or deduction. If any field has a rate, `rent_rates` gives the rates' total and the shared rent. Otherwise it's absent.
- **Prepaid rent.** What's unused goes by the days that are left. The surrendered land's share of it is refunded, to the nearest cent, and the rest is carried forward. That share is by the fall in rent if any field has a fixed rent or a rate, and otherwise by area. The fields' refunds add up exactly to the farm's, and each is less than a cent from its exact share. Together they're never more than the prepayments that are listed, though one that's listed twice counts twice.
- **Kept fields.** A field that's kept whole has no credits and no deductions.
- **Totals.** Each field's totals are the sums of its items, and the farm's are the sums of the fields'.

The proofs start at a `Tenancy` and stop at a `Settlement`. They rely on the standard library for dates and decimals, and assume that memory doesn't run out and that `names.key` always returns.

## What's only tested

These are checked by tests, and not proved:
- Which spellings count as the same name, as `names.key` decides. The proofs about promises, agreed crops, repeated names, repeated harvests and harvested standing crops take that on trust. So if two spellings of a crop fail to match, a deduction can still be wrong, or a harvested crop be paid for.
- That only an amount or an area beyond 64 bits is refused as too large. The proofs alone would let any tenancy be refused that way.
- Which fields get the spare cents of a refund or of the shared rent.
- Which problem a refusal names, and its words.
- That the command's example above runs as shown, and that another project can add the library and run its example.
- The statement, whether from `statement_text` or the command, and the rest of the command: reading and printing JSON, refusing money that's written like `24.000`, and the exit codes. On generated farms, the statement's lines are added up, and settlements are compared with a slow model.
