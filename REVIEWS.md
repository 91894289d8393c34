# Reviews

The bugs below are fixed, and the owner has answered the questions. A standing crop that's also harvested on its due day is now refused, and so is money that's written like `24.000`. On all the others, the program's answers stand.

## 2027-01-09, of f9b557e

One small bug, in how names match. Nothing wrong was found in the arithmetic.

### What was tried
- 10,000 random farms against a separate model in exact fractions, through both the statement and the JSON. They had all four kinds of table, fixed rents and rates, promises, ties, leap days and the lease's first and last days. All agreed to the cent.
- Odd JSON: repeated and unknown names, nulls, exponents, bad dates, empty consents, a byte-order mark, and a file that's cut short, doubled, linked or the command's own output. Each was read rightly or refused.
- Names with line breaks, escapes, unseen characters and other alphabets. None could forge a line of the statement.
- Amounts and areas at the edge of 64 bits, a lease from year 0 to 9999, a full disk and a closed output.
- 20,000 fields with a promise each, and 20,000 treatments on a field with 20,000 harvests. Each took under 2 seconds.
- A caller in another project. A rising table or a negative cost panics there, as README.md says.

### Bug: Turkish names don't match across case
It only affects names with a dotless ı or a dotted İ.

```json
{"first_day": "2020-10-01", "last_day": "2030-09-30", "taken_back_on": "2026-04-01",
 "yearly_rent": 10000,
 "promises": [{"name": "Maize in 2024", "crops": ["Mısır"], "deduction_per_hectare": 75,
               "rule": {"type": "grow_in", "year": 2024}}],
 "fields": [{"name": "Top", "hectares": 10, "surrendered": 10,
             "harvests": [{"crop": "MISIR", "date": "2024-08-01"}]}]}
```

- **Right answer:** nothing is owed. "MISIR" is "Mısır" (maize) in capitals, and NOTES.md says that crop names match whatever their case. With the harvest written as "mısır", nothing is owed.
- **What it did:** it printed "Promise broken in 2024" and "The tenant pays the owner 750.00", and exited with 0.
- "İncir" and "incir" don't match either. With `"crops": ["Mısır"]`, the tenancy is wrongly refused. Fields named "Işık" and "IŞIK" are both settled, where "Top" and "TOP" are refused as a repeat.

### For the owner to decide
Each of these follows README.md or NOTES.md, but could cost someone money. Unless it says otherwise, the farm is one field of 10 ha, all taken back on 2026-04-01, under the lease above. Its lime cost 2,000 on 2022-09-05, and its table leaves 100, 80, 60, 40 and 20 percent.

1. **Should an exact repeat of a prepayment or a treatment be refused, as a repeated harvest is?** A prepayment of 10,000 for the year from 2025-10-01 refunds 5,013.70. Pasted twice, it refunds 10,027.40, which is more than the yearly rent, and the statement doesn't list the prepayments. Lime that's listed twice is paid twice.
2. **Should a standing crop's due date have a limit?** Wheat that's due in 2062, typed for 2026, is paid its 12,000.00 in full, and escapes a deduction of 750.00 for following wheat in 2025. The statement doesn't show the date.
3. **Should a crop be refused if it's both harvested and standing?** With land taken back on 2026-08-15, wheat that was harvested that day and is also listed as due that day is paid 12,000.00.
4. **May a field that's harvested every year go by years under `harvest_or_year`?** This is NOTES.md's first open question, and departs from the ticket. With harvests each October from 2023 to 2025, and land taken back on 2026-09-10, the lime earns 400.00 after 4 years. The ticket's words give 800.00 after 3 harvests, but then harvests would have raised its value, which SPEC.md forbids.
5. **Is the larger count right for a field that's harvested in only some years?** This is the second open question. Two hay cuts in 2023 and none since leave the lime at 800.00, just as with no cuts.
6. **Should two crops that are cut on one day be two harvests?** Oats and peas, grown together and cut once in 2023 and once in 2024, are "4 harvests". The lime earns 400.00, where one name for the mixture would give 800.00.
7. **Should a missing history be charged as a broken promise?** A field with no crops listed is charged 750.00 under a `grow_in` promise at 75 a hectare. That's so even for 2020, when the tenant only had the land from October.
8. **Should a promise for the current year be charged once it can hardly be kept?** With clover promised for 2026 and only wheat grown, nothing is charged if the land goes on 2026-12-31, and 750.00 if it goes a day later.
9. **Should a treatment from long before the lease be paid for?** Under a `harvest` table with no harvests listed, lime of 2002 earns all 2,000.00 on a lease that began in 2025.
10. **Should promises need a list of agreed `crops`?** Without one, a promise of "bird's-foot" isn't kept by a harvest of "bird’s-foot", with a curly apostrophe, and 750.00 is charged. With one, the tenancy is refused.
11. **Should rates that are far from the shared rent be refused?** In examples/house-farm.json, 500 typed for Grazing's 50 cuts the refund from 2,506.85 to 1,002.74. The only sign is the rates' total of 15,000.00 beside 6,000.00.

## 2027-01-09, of e8d54a7

A second look at the same code, where the review above didn't go. Two small bugs, both in names. Nothing wrong was found in the arithmetic.

### What was tried
- Older versions, each on 2,000 random farms that it can read. That from before `harvest_or_year` (ca41133) prints the same statement and JSON, byte for byte. That from before each field's own rent (6b9edd3) has every amount the same. Three old copies of examples/hill-farm.json still give 32,446.81.
- One thing changed at a time, on 2,000 more farms. Shuffling the fields, histories and promises changed none of the farm's figures. A later `taken_back_on` raised no treatment's value, nor the refund. Surrendering more never raised the rent that's left, or cut the credits.
- A caller in another project that builds every kind of record, and tells a `Problem` from `TooLarge`. Its tenancy and settlement read back from JSON, and the command gives the same payment for that JSON. A `Division` that doesn't add up can't be decoded.
- A rule's `type` last, repeated or escaped, limits near 64 bits, amounts in quotes or with 400 digits, and other ways to write a date. Names full of quotes and backslashes come back whole from `--json`.
- Input that arrives slowly, UTF-16, Latin-1, CRLF, a folder, a closed input, odd file names and options, and a limit on the output's size. Each was read rightly, or refused with the right code.
- Names in Greek, German, Russian, Georgian, Korean, Japanese and Vietnamese, with accents typed either way.
- 200,000 fields that tie for spare cents, 200,000 prepayments, 50,000 tables and a table of 100,000 steps. Each took under a second. The slowest case was 100 promises over 20,000 fields of 25 harvests each: 5 seconds, or 13 with crops named in Russian.

### Bug 1: Greek names don't match their capitals
Greek drops its accent in capitals, and nearly every word has one. This is akin to the Turkish bug above, which is still there.

```json
{"first_day": "2020-10-01", "last_day": "2030-09-30", "taken_back_on": "2026-04-01",
 "yearly_rent": 10000,
 "promises": [{"name": "Wheat in 2024", "crops": ["Σιτάρι"], "deduction_per_hectare": 75,
               "rule": {"type": "grow_in", "year": 2024}}],
 "fields": [{"name": "Top", "hectares": 10, "surrendered": 10,
             "harvests": [{"crop": "ΣΙΤΑΡΙ", "date": "2024-08-01"}]}]}
```

- **Right answer:** nothing is owed. "ΣΙΤΑΡΙ" is how "Σιτάρι" (wheat) is written in capitals, and NOTES.md says that crop names match whatever their case. With "σιτάρι", or the misspelling "ΣΙΤΆΡΙ", nothing is owed.
- **What it did:** it printed "Promise broken in 2024" and "The tenant pays the owner 750.00", and exited with 0.
- With `"crops": ["Σιτάρι"]`, the tenancy is wrongly refused. Fields named "Κάμπος" and "ΚΑΜΠΟΣ" are both settled.

### Bug 2: a blank consent can earn compensation
It takes U+2800, the blank Braille cell, which people paste to get past a box that can't be empty. So it's unlikely by accident.

```json
{"first_day": "2020-10-01", "last_day": "2030-09-30", "taken_back_on": "2026-04-01",
 "yearly_rent": 10000,
 "tables": {"drains": {"needs_consent": true, "used_up_by": "year", "percent_left": [100]}},
 "fields": [{"name": "Top", "hectares": 10, "surrendered": 10,
             "treatments": [{"kind": "drains", "applied_on": "2026-01-01", "cost": 24000,
                             "consent": {"given_on": "2025-12-01", "reference": "\u2800"}}]}]}
```

- **Right answer:** a refusal. NOTES.md refuses a `reference` that has nothing that can be seen, and `" "` and `"\u3164"` both get "can't be blank".
- **What it did:** it printed "The owner pays the tenant 24,000.00", and exited with 0.
- A field may have that blank as its whole name too. And in examples/hill-farm.json without its agreed `crops`, Long Acre's harvest written as `"barley\u2800"` escapes the deduction of 900.00.

### For the owner to decide
Each of these could cost someone money, and was settled with no warning. The first four are changes to examples/hill-farm.json, where the owner pays 32,446.81.

1. **Should the statement show the consent that it relied on?** Give Brook Meadow's drainage a consent whose `reference` is "refused", and it earns 2,520.00. "N/A" and "-" count as consent too. Neither the statement nor the JSON shows a consent's date or reference, so the owner can't check it there.
2. **Should a tenancy state its total area?** Leave out Home Field, which is kept, and the yearly rent falls to 2,250.00 in place of 6,125.00, and the owner pays 34,389.62. README.md asks for every field, but nothing can tell that one is missing.
3. **Should a harvest from long before the lease be refused?** Long Acre's barley, dated 2015 or even 0025 in place of 2025, raises the lime by 360.00 and escapes the deduction of 900.00. The statement doesn't list the harvests.
4. **Should money with three decimal places be refused even if the last is 0?** A cost of `24.000`, as much of Europe writes 24,000, is read as 24.00, and the owner pays 15,663.61. `24.001` is refused. The statement does show the 24.00.
5. **Should a crop count in every year that it's in the ground?** Clover that's grazed through 2025, and listed once for the day that it's plowed in, 2026-03-01, breaks a promise of clover in 2025. That's 750.00 on 10 ha at 75 a hectare. The agent has to list a grazing in each year, which README.md doesn't say.
6. **Are calendar years right where harvest falls around New Year?** With wheat allowed once in two years, harvests of 2023-12-20 and 2025-01-05 are two summers running, and aren't charged. Those of 2023-01-05 and 2024-12-20 have a summer between them, and are charged 750.00.
7. **Should two tables be refused if their names look the same,** as two fields are? With "drains", which needs consent, and "drains " with a space, which doesn't, a treatment of the second kind is paid 24,000.00 with no consent.

The owner has already answered questions 1, 2 and 6 of the review above, and the part of 7 about the lease's first year, in the ticket of 84447a7. The program does as that ticket says.
