// Finds the rotation promises that were broken in a field, and what each breach costs the tenant.
import json { Json }
import time { Date, Year }
import ./amounts { Hectares, Money, TooLarge }
import ./crops { Harvest }
import ./names { Name }

pub type Crops = List<Name> where not it.is_empty(), "can't be empty"

// An empty list could be meant as every field or as none.
pub type FieldNames = Set<Text>
  where not it.is_empty(), "can't be empty. Leave it out for all fields"

pub data Promise is Json {
  name: Name,
  crops: Crops,  // The rule treats these as one crop, such as all the cereals.
  rule: Rule,
  deduction_per_hectare: Money,  // For each year in which it's broken.
  fields: FieldNames? = none,  // The names of the fields that it covers, if that isn't all of them.
}

// A crop belongs to the calendar year of its harvest.
pub type Rule = at_most(Limit) | grow_in(Season)

pub Rule is Json { tag = :member("type") }

// The crops are grown in no more than `times` of any `in_years` years in a row.
pub data Limit { times: Int, in_years: Int }
  where 0 <= times < in_years, "times must be at least 0, and less than in_years"

pub data Season { year: Year }

pub data Breach is Json { promise: Text, year: Int, deduction: Money }

// What the tenant grew in a field. The standing crop is among these, on the day that it's due.
pub data Cropping { harvests: [Harvest], lease_began_on: Date, taken_back_on: Date }

pub fn Promise.covers(self, field_name: Str) -> Bool {
  if @fields is some(listed) { listed.has(field_name) } else { true }
}

pub fn Promise.breaches(self, cropping: Cropping, surrendered: Hectares) -> List<Breach>
    fails TooLarge {
  claim if succeeds and surrendered == 0 { result.all(breach => breach.deduction == 0) }

  @broken_years(cropping).map(year => Breach {
    promise: @name,
    year,
    deduction: amounts.for_area(@deduction_per_hectare, surrendered),
  })
}

// Returns each year once, in order.
fn Promise.broken_years(self, cropping: Cropping) -> List<Int> {
  keys = Set.of(@crops.map(crop => names.key(crop)))
  dates = cropping.harvests
    .filter(harvest => keys.has(names.key(harvest.crop)))
    .map(harvest => harvest.date)

  match @rule {
    :at_most(limit) => limit.exceeded_years(dates, cropping.lease_began_on)
    :grow_in(season) => {
      // Until the year is over, the tenant might still have kept the promise.
      is_over = season.year < cropping.taken_back_on.year
      if is_over and not dates.any(date => date.year == season.year) { [season.year] } else { [] }
    }
  }
}

// Harvests from before the lease count toward the limit, but aren't the tenant's breaches.
fn Limit.exceeded_years(self, dates: [Date], lease_began_on: Date) -> List<Int> {
  tenants_years = Set.of(dates.filter(date => date >= lease_began_on).map(date => date.year))
  var years = dates.map(date => date.year).sorted()
  years.dedup()

  var exceeded = List<Int>()
  for i, year in years {
    is_one_too_many = i >= @times and year - years[i - @times] < @in_years
    if is_one_too_many and tenants_years.has(year) { exceeded.push(year) }
  }

  exceeded
}
