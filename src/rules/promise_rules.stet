// What a settlement charges for broken promises. rotation.stet has the rule for a single promise.
import ../results { Settlement }
import ../rotation { Breach, GrownCrop, Promise }
import ../settlement { settle }
import ../tenancy { Field, Tenancy }
import ./tenancy_rules { has_sound_promises }

pub spec fn hold(settled: Settlement, lease: Tenancy) -> Bool {
  settled.fields.size == lease.fields.size
    and every i, field in lease.fields { are_breaches_of(settled.fields[i].breaches, lease, field) }
}

// Each broken promise is charged at its rate, once for each year, and nothing else is charged.
pub spec fn are_breaches_of(breaches: [Breach], lease: Tenancy, field: Field) -> Bool {
  opaque
  charges_only_breaches(breaches, lease, field, lease.promises)
    and misses_no_breach(breaches, lease, field, lease.promises)
    and breaches.all_distinct(breach => (breach.promise, breach.year))
}

pub spec fn charges_only_breaches(
  breaches: [Breach],
  lease: Tenancy,
  field: Field,
  promises: [Promise],
) -> Bool {
  every breach in breaches {
    any promise in promises {
      is_broken(lease, field, promise, breach.year)
        and breach.is_charged_under(promise, field.surrendered)
    }
  }
}

pub spec fn misses_no_breach(
  breaches: [Breach],
  lease: Tenancy,
  field: Field,
  promises: [Promise],
) -> Bool {
  every promise in promises {
    every year: Int {
      if is_broken(lease, field, promise, year) {
        any breach in breaches { breach.promise == promise.name and breach.year == year }
      }
    }
  }
}

spec fn is_broken(lease: Tenancy, field: Field, promise: Promise, year: Int) -> Bool {
  is_covered = if promise.fields is some(listed) { listed.has(field.name) } else { true }
  is_covered and promise.is_broken_in(year, grown_in(field), lease.first_day, lease.taken_back_on)
}

// For a promise, a harvest and an unharvested crop count on their dates, and the standing crop on
// the day that it's due.
pub spec fn grown_in(field: Field) -> [GrownCrop] {
  past = field.harvests.map(harvest => GrownCrop { crop: harvest.crop, date: harvest.date })
    + field.unharvested_crops.map(uncut => GrownCrop { crop: uncut.crop, date: uncut.date })
  standing = field.standing_crop else return past
  past + [GrownCrop { crop: standing.crop, date: standing.harvest_due }]
}

// Whatever the promises say, the tenant isn't charged for a year that ended before the lease began,
// or for one that isn't over unless the tenant has a crop of that year.
pub proof fn no_year_is_charged_unfairly(lease: Tenancy, i: Int) {
  require 0 <= i < lease.fields.size

  claim if settle(lease) returns settled {
    every breach in settled.fields[i].breaches {
      breach.year >= lease.first_day.year
        and (breach.year < lease.taken_back_on.year
          or any crop in grown_in(lease.fields[i]) { crop.date.year == breach.year })
    }
  }

  // Every breach is of some promise, and no promise can be broken before the lease's first year.
  prove if has_sound_promises(lease) {
    every promise in lease.promises {
      every year: Int {
        if is_broken(lease, lease.fields[i], promise, year) { year >= lease.first_day.year }
      }
    }
  }
}
