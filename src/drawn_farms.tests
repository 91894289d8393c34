// Builds tenancies from generated values. They come from small sets, so that dates and crops often
// coincide.
import time { Date }
import ./amounts { Area, Balance }
import ./crops { Harvest, StandingCrop, UnharvestedCrop }
import ./rotation { Limit, Season }
import ./samples { day, halving, lease_of, paid, promise, standing }
import ./tenancy { Field, Tenancy }
import ./treatments { BenefitTable, Consent, Step, Treatment }

// A farm's history is seven years long, and the land goes at the end of it.
pub const last_half_year = 14

pub type Crop = wheat | barley | beans
pub type HalfYear = Int where 0 <= it <= last_half_year
pub type Small = Int where 0 <= it <= 3

pub data Work { kind: Step, when: HalfYear, cents: u32, has_consent: Bool }

pub data Sown { crop: Crop, tonnes: Small, half_years_to_go: Small }

pub data Plot {
  kept: u16,  // In square meters, as is `lost`.
  lost: u16,
  harvests: List<(Crop, HalfYear)>,
  unharvested: List<(Crop, HalfYear)>,
  standing: Sown?,
  works: List<Work>,
}

pub data Terms {
  delay: Small,  // The half years from 2019-04-01 to the start of the history.
  rent: u32,
  prepaid: u32,
  times: Small,
  spare_years: Small,
  years_ago: Small,  // When a cereal was promised.
  needs_consent: Bool,
}

pub fn Terms.date(self, when: Int) -> Date {
  day("2019-04-01").plus_months(6 * (@delay + when)) else panic("it's near")
}

pub fn Terms.year(self, when: Int) -> Int { 2019 + (@delay + when) / 2 }

// The lease began on 2020-10-01.
pub fn Terms.is_in_lease(self, when: Int) -> Bool { @delay + when >= 3 }

fn field_for(terms: Terms, plot: Plot, name: Str) -> Field {
  consent = Consent { given_on: terms.date(0), reference: "letter" }
  Field {
    name,
    hectares: Area.units(Int(plot.kept) + plot.lost),
    surrendered: Area.units(plot.lost),
    harvests: plot.harvests.map(((crop, when)) => Harvest {
      crop: crop.name,
      date: terms.date(when),
    }),
    unharvested_crops: plot.unharvested.map(((crop, when)) => UnharvestedCrop {
      crop: crop.name,
      date: terms.date(when),
    }),
    standing_crop: plot.standing.map(sown => StandingCrop {
      ..standing(sown.crop.name),
      harvest_due: terms.date(last_half_year + sown.half_years_to_go),
      tonnes_per_hectare: crops.Weight(sown.tonnes),
    }),
    treatments: plot.works.map(work => Treatment {
      kind: work.kind.name,
      applied_on: terms.date(work.when),
      cost: Balance.units(work.cents),
      consent: if work.has_consent { consent } else { none },
    }),
  }
}

pub fn lease_for(terms: Terms, plots: [Plot]) -> Tenancy {
  var lease = lease_of(List.filled_by(plots.size, i => field_for(terms, plots[i], "Field {i}")))
  year = terms.year(last_half_year)
  lease.taken_back_on = terms.date(last_half_year)
  lease.yearly_rent = Balance.units(terms.rent)
  lease.prepaid_rent = [paid("{year}-01-01", "{year}-12-31", Balance.units(terms.prepaid))]
  for step in Step.all {
    lease.tables[step.name] = BenefitTable { ..halving(step), needs_consent: terms.needs_consent }
  }

  limit = Limit { times: terms.times, in_years: terms.times + terms.spare_years + 1 }
  lease.promises = [
    promise(:at_most(limit)),
    promise(:grow_in(Season { year: year - terms.years_ago })),
  ]
  lease.promises[1].name = "Season"
  lease
}

// Whether this harvest is of the standing crop, on the day that it's due.
pub fn Plot.is_standing(self, harvest: (Crop, HalfYear)) -> Bool {
  @standing is some(sown)
    and harvest.0 == sown.crop
    and harvest.1 == last_half_year + sown.half_years_to_go
}

// A field with no area is refused, as is a tenancy that surrenders nothing. See checks.tests. So
// is a harvest that's listed twice, or also as standing, which model.tests tries.
pub fn sound_plots(drawn: [Plot]) -> List<Plot> {
  drawn.filter(plot => plot.kept > 0 or plot.lost > 0).map(plot => Plot {
    ..plot,
    harvests: Set.of(plot.harvests.filter(entry => not plot.is_standing(entry))).keys(),
  })
}
