// Compares whole settlements with a slow model, which counts days and years one by one and calls
// nothing of the library's.
import ./amounts { Balance, Money }
import ./drawn_farms { Crop, HalfYear, Plot, Terms, Work, last_half_year, lease_for, sound_plots }
import ./names { Name }
import ./samples { day, top_field }
import ./settlement { settle }
import ./tenancy { Tenancy }
import ./treatments { CountedStep }

const hectare = 10_000  // In square meters.

fn rounded(exact: Int, divisor: Int) -> Int {
  exact / divisor + if 2 * (exact % divisor) >= divisor { 1 } else { 0 }
}

// What's counted for a work, and how many.
fn work_steps(plot: Plot, work: Work) -> (CountedStep, Int) {
  var years = 0, harvests = 0
  while work.when + 2 * (years + 1) <= last_half_year { years += 1 }
  for (_, when) in plot.harvests {
    if when > work.when { harvests += 1 }
  }

  is_crop_later = plot.standing is not none and work.when != last_half_year
  match work.kind {
    :year => (:year, years)
    :harvest => (:harvest, harvests)
    :harvest_or_standing_crop if is_crop_later => (:harvest_or_standing_crop, harvests + 1)
    :harvest_or_standing_crop => (:harvest_or_standing_crop, harvests)
    :harvest_or_year if harvests == 0 => (:year, years)
    :harvest_or_year if harvests < years => (:year, years)  // Harvests can't give steps back.
    :harvest_or_year => (:harvest, harvests)
  }
}

fn work_cents(terms: Terms, plot: Plot, work: Work) -> Int {
  if terms.needs_consent and not work.has_consent { return 0 }

  (_, steps) = work_steps(plot, work)
  spent = rounded(Int(work.cents) * plot.lost, Int(plot.kept) + plot.lost)
  if steps > 2 { 0 } else { rounded(spent, 1 << steps) }
}

fn crop_cents(plot: Plot) -> Int {
  sown = plot.standing else return 0
  rounded(max(sown.tonnes * 20_000 - 40_000, 0) * plot.lost, hectare)
}

// The half years in `year` in which a cereal was harvested, grazed or plowed in, or is due.
fn cereals_in(terms: Terms, plot: Plot, year: Int) -> List<Int> {
  var grown = (plot.harvests + plot.unharvested).map(((crop, when)) => (crop, Int(when)))
  if plot.standing is some(sown) {
    grown.push((sown.crop, last_half_year + sown.half_years_to_go))
  }

  grown
    .filter(((crop, when)) => crop != :beans and terms.year(when) == year)
    .map(((_, when)) => when)
}

fn broken_years(terms: Terms, plot: Plot) -> List<Int> {
  var broken = List<Int>()
  for year in 2019..=2030 {
    var times = 0
    for back in 0..=terms.times + terms.spare_years {
      if not cereals_in(terms, plot, year - back).is_empty() { times += 1 }
    }

    is_tenants = cereals_in(terms, plot, year).any(when => terms.is_in_lease(when))
    if times > terms.times and is_tenants { broken.push(year) }
  }

  promised = terms.year(last_half_year) - terms.years_ago
  if terms.years_ago > 0 and cereals_in(terms, plot, promised).is_empty() { broken.push(promised) }
  broken
}

// Rounds each share down, and hands out the spare cents one by one to whoever is then owed most.
fn split_cents(cents: Int, weights: [Int]) -> List<Int> {
  if cents == 0 { return weights.map(_ => 0) }

  whole = weights.sum()
  var shares = weights.map(weight => cents * weight / whole)
  while shares.sum() < cents {
    owed = List.filled_by(weights.size, i => cents * weights[i] - shares[i] * whole)
    first =
      owed.find_where(amount => owed.all(other => other <= amount)) else panic("one is largest")
    shares[first] += 1
  }

  shares
}

test "a field is refused just if it lists a harvest twice, or also as its standing crop" (
  terms: Terms,
  drawn: Plot,
) {
  // Few drawn plots have a harvest on the day that the land goes.
  last_cuts: List<(Crop, HalfYear)> =
    each([], Crop.all.map(crop => (crop, HalfYear(last_half_year))))

  // The field is kept, and every other harvest is typed in capitals.
  plot = Plot { ..drawn, kept: 1, lost: 0, harvests: drawn.harvests + last_cuts }
  var lease = lease_for(terms, [plot])
  lease.fields.push(top_field())
  for i, edit harvest in lease.fields[0].harvests {
    if i % 2 == 1 { harvest.crop = harvest.crop.upper_ascii() }
  }

  if plot.harvests.any(entry => plot.harvests.count(other => other == entry) > 1) {
    expect settle(lease) fails :in_field("Field 0", _)
  } else if plot.harvests.any(entry => plot.is_standing(entry)) {
    expect settle(lease) fails :in_field("Field 0", :crop_already_harvested(_, _))
  } else {
    _ = settle(lease)
  }
}

test "a settlement matches the model" (terms: Terms, drawn: List<Plot>) {
  plots = sound_plots(drawn)
  lost = plots.sum(plot => plot.lost)
  if lost == 0 { return }

  settled = settle(lease_for(terms, plots))
  all = lost + plots.sum(plot => plot.kept)
  unused_days = terms.date(last_half_year).through(day("{terms.year(last_half_year)}-12-31")).size
  unused = rounded(terms.prepaid * unused_days, 365)
  refund = rounded(unused * lost, all)
  expect settled.yearly_rent.after.units == terms.rent - rounded(terms.rent * lost, all)
  expect settled.prepaid_rent.carried_forward.units == unused - refund
  expect settled.fields.map(field => field.rent_refund.units)
    == split_cents(refund, plots.map(plot => Int(plot.lost)))

  fall = rounded(terms.rent * lost, all)
  expect settled.fields.map(field => field.yearly_rent.reduction.units)
    == split_cents(fall, plots.map(plot => Int(plot.lost)))
  expect settled.fields.map(field => field.yearly_rent.after.units)
    == split_cents(terms.rent - fall, plots.map(plot => Int(plot.kept)))

  var due = refund
  for i, plot in plots {
    field = settled.fields[i]
    values = plot.works.map(work => work_cents(terms, plot, work))
    broken = broken_years(terms, plot)
    expect (field.rent_refund.units * lost - refund * plot.lost).abs() < lost  // Within a cent.
    expect field.treatments.map(item => item.value.units) == values
    expect field.treatments.map(item => (item.used_up_by, Int(item.steps)))
      == plot.works.map(work => work_steps(plot, work))
    expect field.breaches.map(breach => breach.year) == broken

    balance =
      values.sum() + crop_cents(plot) - broken.size * rounded(8000 * Int(plot.lost), hectare)
    expect (field.totals.due_to_tenant - field.rent_refund).units == balance
    due += balance
  }

  expect settled.totals.due_to_tenant.units == due
}

type Cents = Int where 0 <= it <= 10_000_000

// A plot and its rent. One that has a fixed rent doesn't use its rate.
data Lot { plot: Plot, fixed: Cents?, rate: u8 }

// The plots' fixed rents leave `shared` cents of the yearly rent.
fn lease_with_rents(terms: Terms, lots: [Lot], shared: Int, has_rates: Bool) -> Tenancy {
  var lease = lease_for(terms, lots.map(lot => lot.plot))
  lease.yearly_rent = Balance.units(shared + lots.sum(lot => lot.fixed else 0))
  for i, lot in lots {
    if lot.fixed is some(cents) {
      lease.fields[i].fixed_rent = Money(Balance.units(cents))
    } else if has_rates {
      lease.fields[i].rent_per_hectare = Money(Balance.units(lot.rate))
    }
  }

  lease
}

// Each plot's reduction, and what's left to it. It's none if no plot can carry the shared rent.
fn rent_cents(lots: [Lot], shared: Int, has_rates: Bool) -> (List<Int>, List<Int>)? {
  var lost = List<Int>(), kept = List<Int>()
  for lot in lots {
    rate: Int = if lot.fixed is not none { 0 } else if has_rates { lot.rate } else { 1 }
    lost.push(rate * lot.plot.lost)
    kept.push(rate * lot.plot.kept)
  }

  all = lost.sum() + kept.sum()
  if all == 0 and shared > 0 { return none }

  fall = if all == 0 { 0 } else { rounded(shared * lost.sum(), all) }
  var reductions = split_cents(fall, lost), afters = split_cents(shared - fall, kept)
  for i, lot in lots {
    fixed = lot.fixed else continue
    reductions[i] = rounded(fixed * lot.plot.lost, Int(lot.plot.lost) + lot.plot.kept)
    afters[i] = fixed - reductions[i]
  }

  (reductions, afters)
}

test "a farm with fixed rents or rates matches the model" (
  terms: Terms,
  drawn: List<Lot>,
  shared: Cents,
  has_rates: Bool,
) {
  lots = drawn.flat_map(lot => sound_plots([lot.plot]).map(plot => Lot { ..lot, plot }))
  if lots.all(lot => lot.plot.lost == 0) { return }

  // A farm with neither is in the test above.
  if not has_rates and lots.all(lot => lot.fixed is none) { return }

  lease = lease_with_rents(terms, lots, shared, has_rates)
  (reductions, afters) = rent_cents(lots, shared, has_rates) else {
    expect settle(lease) fails :shared_rent_not_carried(_)
    return
  }

  if lease.yearly_rent == 0 {
    expect settle(lease) fails :no_rent_to_divide
    return
  }

  settled = settle(lease)
  by_area = settle(lease_for(terms, lots.map(lot => lot.plot)))
  refund = rounded(by_area.prepaid_rent.unused.units * reductions.sum(), lease.yearly_rent.units)
  expect settled.fields.map(field => field.yearly_rent.reduction.units) == reductions
  expect settled.fields.map(field => field.yearly_rent.after.units) == afters
  expect settled.fields.map(field => field.rent_refund.units) == split_cents(refund, reductions)
  expect settled.yearly_rent.after.units == afters.sum()
  expect settled.prepaid_rent.carried_forward.units == by_area.prepaid_rent.unused.units - refund
  expect settled.totals.due_to_tenant - settled.prepaid_rent.refunded
    == by_area.totals.due_to_tenant - by_area.prepaid_rent.refunded

  rated = lots.filter(lot => has_rates and lot.fixed is none)
  total = rounded(rated.sum(lot => (Int(lot.plot.lost) + lot.plot.kept) * lot.rate), hectare)
  expect settled.rent_rates?.total.units == if rated.is_empty() { none } else { total }
}

// Every crop that a plot names, whether or not any of it is surrendered.
fn crops_in(plot: Plot) -> List<Crop> {
  var named = (plot.harvests + plot.unharvested).map(((crop, _)) => crop)
  if plot.standing is some(sown) { named.push(sown.crop) }
  named
}

test "agreed crops refuse a farm that names another, and change nothing otherwise" (
  terms: Terms,
  drawn: List<Plot>,
) {
  plots = sound_plots(drawn)
  if plots.all(plot => plot.lost == 0) { return }

  // The promises name wheat and barley.
  agreed: List<Crop> = each([:wheat, :barley, :beans], [:wheat, :barley], [:barley, :beans])
  unlisted = lease_for(terms, plots)
  listed = Tenancy { ..unlisted, crops: agreed.map(crop => Name(" " + crop.name.upper_ascii())) }
  if plots.flat_map(crops_in).any(crop => not agreed.has(crop)) {
    expect settle(listed) fails :in_field(_, _)
  } else if not agreed.has(:wheat) {
    expect settle(listed) fails :in_promise("Cereals", _)
  } else {
    expect settle(listed) == settle(unlisted)
  }
}
