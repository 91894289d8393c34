# Notes

## Open questions about the spec
SPEC.md is a short brief, so these were decided without the owner.
- **Is the rent the same on every hectare?** It's taken to be. A lease has one yearly rent, and both it and prepaid rent are shared by area, whatever the land's quality.
- **How is a standing crop valued?** At what it's expected to sell for, less the costs still to come, and not at what the tenant has spent on it.
- **Does a standing crop use up a treatment?** The tenant is paid for that crop, so paying in full for the fertilizer under it may pay twice. Each agreed table says whether it counts.
- **Does consent count if it was given after the work?** It does, since the spec only asks that it's recorded.
- **Can the tenant end up owing money?** Yes. Deductions aren't capped at the compensation.

## Rules that must always hold
1. No land appears or vanishes: the surrendered and retained areas add up exactly to the original area, in each field and over the farm.
2. A treatment's remaining value never rises with another harvest, and never exceeds its cost.
3. An improvement that needed the owner's consent earns nothing unless that consent is recorded.
4. The tenant pays no rent for land that's gone, and never gets back more rent than was prepaid.
5. Nobody pays or is paid for a field that the tenant keeps whole.
6. The settlement adds up: each field's balance is its items less its deductions, and the total is the sum of the fields.
