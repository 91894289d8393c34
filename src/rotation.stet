// Finds the rotation promises that were broken in a field, and what each breach costs the tenant.
import json { Json }
import time { Date, Year }
import ./amounts { Hectares, Money, TooLarge, is_nearest, square_meters_per_hectare }
import ./names { Name }

pub type Crops = List<Name> where not it.is_empty(), "can't be empty"

// An empty list could be meant as every field or as none.
pub type FieldNames = Set<Text>
  where not it.is_empty(), "can't be empty. Leave it out for all fields"

pub data Promise is Json {
  name: Name,
  crops: Crops,  // The rule treats these as one crop, such as all the cereals.
  rule: Rule,
  deduction_per_hectare: Money,  // For each year in which it's broken.
  fields: FieldNames? = none,  // The names of the fields that it covers, if that isn't all of them.
}

// A crop belongs to the calendar year in which it was harvested, grazed or plowed in, or is due.
pub type Rule = at_most(Limit) | grow_in(Season)

pub Rule is Json { tag = :member("type") }

// The crops are grown in no more than `times` of any `in_years` years in a row.
pub data Limit { times: Int, in_years: Int }
  where 0 <= times < in_years, "times must be at least 0, and less than in_years"

pub data Season { year: Year }

pub data Breach is Json { promise: Text, year: Int, deduction: Money }

// Any crop that counts for a promise: a harvest, an unharvested crop, or the standing crop on the
// day that it's due. Unlike a Harvest, it says nothing about what uses up a treatment.
pub data GrownCrop { crop: Str, date: Date }

// What was grown in a field, and when the tenant had it.
pub data Cropping { grown_crops: [GrownCrop], lease_began_on: Date, taken_back_on: Date }

internal fn Promise.covers(self, field_name: Str) -> Bool {
  if @fields is some(listed) { listed.has(field_name) } else { true }
}

// The rule for a breach, as the claims state it.
internal spec fn Promise.is_broken_in(
  self,
  year: Int,
  grown_crops: [GrownCrop],
  lease_began_on: Date,
  taken_back_on: Date,
) -> Bool {
  opaque

  claim if result and year >= taken_back_on.year {
    any grown in grown_crops { grown.date.year == year }
  }

  dates = grown_crops.filter(grown => @is_about(grown.crop)).map(grown => grown.date)
  match @rule {
    :at_most(limit) => limit.is_exceeded_in(year, dates, lease_began_on)
    :grow_in(season) => year == season.year
      and year < taken_back_on.year
      and every date in dates { date.year != year }
  }
}

spec fn Promise.is_about(self, crop: Str) -> Bool {
  @crops.any(listed => names.key(listed) == names.key(crop))
}

internal spec fn Breach.is_charged_under(self, promise: Promise, surrendered: Hectares) -> Bool {
  @promise == promise.name
    and is_nearest(
      @deduction.units,
      promise.deduction_per_hectare.units * surrendered.units,
      square_meters_per_hectare,
    )
}

internal fn Promise.breaches(self, cropping: Cropping, surrendered: Hectares) -> List<Breach>
    fails TooLarge {
  claim if succeeds and surrendered == 0 { result.all(breach => breach.deduction == 0) }
  claim if succeeds {
    result.all(breach => breach.is_charged_under(self, surrendered))
  }

  claim if succeeds { is_rising(result.map(breach => breach.year)) }
  claim if succeeds {
    every year: Int {
      result.any(breach => breach.year == year) == @is_broken_in(
        year, cropping.grown_crops, cropping.lease_began_on, cropping.taken_back_on,
      )
    }
  }

  @broken_years(cropping).map(year => Breach {
    promise: @name,
    year,
    deduction: amounts.for_area(@deduction_per_hectare, surrendered),
  })
}

fn Promise.broken_years(self, cropping: Cropping) -> List<Int> {
  claim is_rising(result)
  claim every year: Int {
    result.has(year)
      == @is_broken_in(year, cropping.grown_crops, cropping.lease_began_on, cropping.taken_back_on)
  }

  keys = Set.of(@crops.map(crop => names.key(crop)))
  dates =
    cropping.grown_crops.filter(grown => keys.has(names.key(grown.crop))).map(grown => grown.date)

  prove every grown in cropping.grown_crops {
    keys.has(names.key(grown.crop)) == @is_about(grown.crop)
  }

  prove dates
    == cropping.grown_crops.filter(grown => @is_about(grown.crop)).map(grown => grown.date)

  match @rule {
    :at_most(limit) => limit.exceeded_years(dates, cropping.lease_began_on)
    :grow_in(season) => {
      // Until the year is over, the tenant might still have kept the promise.
      is_over = season.year < cropping.taken_back_on.year
      if is_over and not dates.any(date => date.year == season.year) { [season.year] } else { [] }
    }
  }
}

// The rule for a limit, as the claims state it: the tenant grew one of its crops in `year`, and
// too many of the years that end with it had one. `dates` are those of its crops.
spec fn Limit.is_exceeded_in(self, year: Int, dates: [Date], lease_began_on: Date) -> Bool {
  dates.any(date => date.year == year and date >= lease_began_on)
    and range_list(year + 1 - @in_years, year + 1).count(y => dates.any(date => date.year == y))
      > @times
}

// Crops from before the lease count toward the limit, but aren't the tenant's breaches.
fn Limit.exceeded_years(self, dates: [Date], lease_began_on: Date) -> List<Int> {
  claim every year: Int {
    result.has(year) == @is_exceeded_in(year, dates, lease_began_on)
  }

  claim is_rising(result)

  tenants_years = Set.of(dates.filter(date => date >= lease_began_on).map(date => date.year))
  var years = dates.map(date => date.year).sorted()
  years.dedup()

  var exceeded = List<Int>()
  for i, year in years {
    // The years are taken in order, so those that are kept stay in order.
    invariant is_rising(exceeded)
    invariant every y: Int {
      exceeded.has(y)
        == (years[..i].any(done => done == y) and @is_exceeded_in(y, dates, lease_began_on))
    }

    is_one_too_many = i >= @times and year - years[i - @times] < @in_years
    prove (is_one_too_many and tenants_years.has(year))
        == @is_exceeded_in(year, dates, lease_began_on) by {
      years_are_counted_once(dates, years, year + 1 - @in_years, year + 1)
      window_holds(years, i, @times, year + 1 - @in_years)
    }

    if is_one_too_many and tenants_years.has(year) { exceeded.push(year) }
  }

  exceeded
}

pub spec fn is_rising(years: [Int]) -> Bool {
  every j in 0..years.size {
    every i in 0..j { years[i] < years[j] }
  }
}

// Counting the years that had a crop is the same as counting in a list that has each once.
proof fn years_are_counted_once(dates: [Date], years: [Int], from: Int, to: Int) {
  require is_rising(years)
  require every date in dates { years.has(date.year) }
  require every year in years { dates.any(date => date.year == year) }
  decreases to - from

  claim range_list(from, to).count(y => dates.any(date => date.year == y))
    == years.count(y => from <= y < to)

  if from < to {
    years_are_counted_once(dates, years, from, to - 1)
    prove years.count(y => y == to - 1) == if years.has(to - 1) { 1 } else { 0 }
  }
}

// More than `times` of the years are from `from` to `years[i]` just if the one `times` back is.
proof fn window_holds(years: [Int], i: Int, times: Int, from: Int) {
  require is_rising(years), 0 <= i < years.size, times >= 0

  claim (years.count(y => from <= y < years[i] + 1) > times)
    == (i >= times and years[i - times] >= from)

  spec to = years[i] + 1
  if i >= times {
    if years[i - times] >= from {
      // That year and each one up to `years[i]` are in the window.
      prove years[i - times..i + 1].count(y => from <= y < to) == times + 1
    } else {
      // That year and each one before it are too early, which leaves at most `times`.
      prove years[..i - times + 1].count(y => from <= y < to) == 0
    }
  }
}
