// Compares whole settlements with a slow model, which counts days and years one by one and calls
// nothing of the library's. Values come from small sets, so that dates and crops often coincide.
import time { Date }
import ./amounts { Area, Balance }
import ./crops { Harvest, StandingCrop }
import ./rotation { Limit, Rule, Season }
import ./samples { day, halving, lease_of, paid, promise, standing }
import ./settlement { settle }
import ./tenancy { Field, Tenancy }
import ./treatments { BenefitTable, Consent, Step, Treatment }

type Crop = wheat | barley | beans
type HalfYear = Int where 0 <= it <= 14  // From 2019-04-01 to 2026-04-01, when the land goes.
type Small = Int where 0 <= it <= 3

data Work { kind: Step, when: HalfYear, cents: u32, has_consent: Bool }

data Plot {
  kept: u16,  // In square meters, as is `lost`.
  lost: u16,
  harvests: List<(Crop, HalfYear)>,
  standing: (Crop, Small)?,  // With its yield in tonnes.
  works: List<Work>,
}

data Terms {
  rent: u32,
  prepaid: u32,
  times: Small,
  spare_years: Small,
  year: Small,
  needs_consent: Bool,
}

fn date(when: HalfYear) -> Date {
  day("2019-04-01").plus_months(6 * when) else panic("it's near")
}

fn field_for(plot: Plot, name: Str) -> Field {
  consent = Consent { given_on: date(0), reference: "letter" }
  Field {
    name,
    hectares: Area.units(Int(plot.kept) + plot.lost),
    surrendered: Area.units(plot.lost),
    harvests: plot.harvests.map(((crop, when)) => Harvest { crop: crop.name, date: date(when) }),
    standing_crop: plot.standing.map(((crop, tonnes)) => StandingCrop {
      ..standing(crop.name),
      tonnes_per_hectare: crops.Weight(tonnes),
    }),
    treatments: plot.works.map(work => Treatment {
      kind: work.kind.name,
      applied_on: date(work.when),
      cost: Balance.units(work.cents),
      consent: if work.has_consent { consent } else { none },
    }),
  }
}

fn lease_for(terms: Terms, plots: [Plot]) -> Tenancy {
  var lease = lease_of(List.filled_by(plots.size, i => field_for(plots[i], "Field {i}")))
  lease.yearly_rent = Balance.units(terms.rent)
  lease.prepaid_rent = [paid("2026-01-01", "2026-12-31", Balance.units(terms.prepaid))]
  for step in Step.all {
    lease.tables[step.name] = BenefitTable { ..halving(step), needs_consent: terms.needs_consent }
  }

  limit = Limit { times: terms.times, in_years: terms.times + terms.spare_years + 1 }
  lease.promises = [promise(:at_most(limit)), promise(:grow_in(Season { year: 2023 + terms.year }))]
  lease.promises[1].name = "Season"
  lease
}

fn rounded(exact: Int, divisor: Int) -> Int {
  exact / divisor + if 2 * (exact % divisor) >= divisor { 1 } else { 0 }
}

fn work_cents(terms: Terms, plot: Plot, work: Work) -> Int {
  if terms.needs_consent and not work.has_consent { return 0 }

  var steps = 0
  if work.kind == :year {
    while work.when + 2 * (steps + 1) <= 14 { steps += 1 }
  } else {
    for (_, when) in plot.harvests {
      if when > work.when { steps += 1 }
    }

    if work.kind == :harvest_or_standing_crop and plot.standing is not none { steps += 1 }
  }

  spent = rounded(Int(work.cents) * plot.lost, Int(plot.kept) + plot.lost)
  if steps > 2 { 0 } else { rounded(spent, 1 << steps) }
}

fn crop_cents(plot: Plot) -> Int {
  (_, tonnes) = plot.standing else return 0
  rounded(max(tonnes * 20_000 - 40_000, 0) * plot.lost, 10_000)
}

fn grew_cereal(plot: Plot, year: Int, since: HalfYear) -> Bool {
  if year == 2026 and plot.standing is some((sown, _)) and sown != :beans { return true }
  plot.harvests.any(((crop, when)) => crop != :beans and 2019 + when / 2 == year and when >= since)
}

fn broken_years(terms: Terms, plot: Plot) -> List<Int> {
  var broken = List<Int>()
  for year in 2019..=2026 {
    var times = 0
    for back in 0..=terms.times + terms.spare_years {
      if grew_cereal(plot, year - back, since: 0) { times += 1 }
    }

    // The lease began in the fourth half year.
    if times > terms.times and grew_cereal(plot, year, since: 3) { broken.push(year) }
  }

  promised = 2023 + terms.year
  if promised < 2026 and not grew_cereal(plot, promised, since: 0) { broken.push(promised) }
  broken
}

test "a settlement matches the model" (terms: Terms, drawn: List<Plot>) {
  // A field with no area is refused, as is a tenancy that surrenders nothing. See tenancy.tests.
  plots = drawn.filter(plot => plot.kept > 0 or plot.lost > 0)
  lost = plots.sum(plot => plot.lost)
  if lost == 0 { return }

  settled = settle(lease_for(terms, plots))
  all = lost + plots.sum(plot => plot.kept)
  unused_days = day("2026-04-01").through(day("2026-12-31")).size
  unused = rounded(terms.prepaid * unused_days, 365)
  refund = rounded(unused * lost, all)
  expect settled.yearly_rent.after.units == terms.rent - rounded(terms.rent * lost, all)
  expect settled.prepaid_rent.carried_forward.units == unused - refund

  var due = refund
  for i, plot in plots {
    field = settled.fields[i]
    values = plot.works.map(work => work_cents(terms, plot, work))
    broken = broken_years(terms, plot)
    expect (field.rent_refund.units * lost - refund * plot.lost).abs() < lost  // Within a cent.
    expect field.treatments.map(item => item.value.units) == values
    expect field.breaches.map(breach => breach.year) == broken

    balance = values.sum() + crop_cents(plot) - broken.size * rounded(8000 * Int(plot.lost), 10_000)
    expect (field.totals.due_to_tenant - field.rent_refund).units == balance
    due += balance
  }

  expect settled.totals.due_to_tenant.units == due
}
