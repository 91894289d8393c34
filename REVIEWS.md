# Reviews

## 2027-01-09, of f9b557e

One small bug, in how names match. Nothing wrong was found in the arithmetic.

### What was tried
- 10,000 random farms against a separate model in exact fractions, through both the statement and the JSON. They had all four kinds of table, fixed rents and rates, promises, ties, leap days and the lease's first and last days. All agreed to the cent.
- Odd JSON: repeated and unknown names, nulls, exponents, bad dates, empty consents, a byte-order mark, and a file that's cut short, doubled, linked or the command's own output. Each was read rightly or refused.
- Names with line breaks, escapes, unseen characters and other alphabets. None could forge a line of the statement.
- Amounts and areas at the edge of 64 bits, a lease from year 0 to 9999, a full disk and a closed output.
- 20,000 fields with a promise each, and 20,000 treatments on a field with 20,000 harvests. Each took under 2 seconds.
- A caller in another project. A rising table or a negative cost panics there, as README.md says.

### Bug: Turkish names don't match across case
It only affects names with a dotless ı or a dotted İ.

```json
{"first_day": "2020-10-01", "last_day": "2030-09-30", "taken_back_on": "2026-04-01",
 "yearly_rent": 10000,
 "promises": [{"name": "Maize in 2024", "crops": ["Mısır"], "deduction_per_hectare": 75,
               "rule": {"type": "grow_in", "year": 2024}}],
 "fields": [{"name": "Top", "hectares": 10, "surrendered": 10,
             "harvests": [{"crop": "MISIR", "date": "2024-08-01"}]}]}
```

- **Right answer:** nothing is owed. "MISIR" is "Mısır" (maize) in capitals, and NOTES.md says that crop names match whatever their case. With the harvest written as "mısır", nothing is owed.
- **What it did:** it printed "Promise broken in 2024" and "The tenant pays the owner 750.00", and exited with 0.
- "İncir" and "incir" don't match either. With `"crops": ["Mısır"]`, the tenancy is wrongly refused. Fields named "Işık" and "IŞIK" are both settled, where "Top" and "TOP" are refused as a repeat.

### For the owner to decide
Each of these follows README.md or NOTES.md, but could cost someone money. Unless it says otherwise, the farm is one field of 10 ha, all taken back on 2026-04-01, under the lease above. Its lime cost 2,000 on 2022-09-05, and its table leaves 100, 80, 60, 40 and 20 percent.

1. **Should an exact repeat of a prepayment or a treatment be refused, as a repeated harvest is?** A prepayment of 10,000 for the year from 2025-10-01 refunds 5,013.70. Pasted twice, it refunds 10,027.40, which is more than the yearly rent, and the statement doesn't list the prepayments. Lime that's listed twice is paid twice.
2. **Should a standing crop's due date have a limit?** Wheat that's due in 2062, typed for 2026, is paid its 12,000.00 in full, and escapes a deduction of 750.00 for following wheat in 2025. The statement doesn't show the date.
3. **Should a crop be refused if it's both harvested and standing?** With land taken back on 2026-08-15, wheat that was harvested that day and is also listed as due that day is paid 12,000.00.
4. **May a field that's harvested every year go by years under `harvest_or_year`?** This is NOTES.md's first open question, and departs from the ticket. With harvests each October from 2023 to 2025, and land taken back on 2026-09-10, the lime earns 400.00 after 4 years. The ticket's words give 800.00 after 3 harvests, but then harvests would have raised its value, which SPEC.md forbids.
5. **Is the larger count right for a field that's harvested in only some years?** This is the second open question. Two hay cuts in 2023 and none since leave the lime at 800.00, just as with no cuts.
6. **Should two crops that are cut on one day be two harvests?** Oats and peas, grown together and cut once in 2023 and once in 2024, are "4 harvests". The lime earns 400.00, where one name for the mixture would give 800.00.
7. **Should a missing history be charged as a broken promise?** A field with no crops listed is charged 750.00 under a `grow_in` promise at 75 a hectare. That's so even for 2020, when the tenant only had the land from October.
8. **Should a promise for the current year be charged once it can hardly be kept?** With clover promised for 2026 and only wheat grown, nothing is charged if the land goes on 2026-12-31, and 750.00 if it goes a day later.
9. **Should a treatment from long before the lease be paid for?** Under a `harvest` table with no harvests listed, lime of 2002 earns all 2,000.00 on a lease that began in 2025.
10. **Should promises need a list of agreed `crops`?** Without one, a promise of "bird's-foot" isn't kept by a harvest of "bird’s-foot", with a curly apostrophe, and 750.00 is charged. With one, the tenancy is refused.
11. **Should rates that are far from the shared rent be refused?** In examples/house-farm.json, 500 typed for Grazing's 50 cuts the refund from 2,506.85 to 1,002.74. The only sign is the rates' total of 15,000.00 beside 6,000.00.
