// What the leasing agent supplies. checks.stet decides whether it makes sense as a whole.
import json { Json }
import time { Date }
import ./amounts { Hectares, Money, Portion, TooLarge }
import ./crops { Harvest, StandingCrop, UnharvestedCrop }
import ./land { Division }
import ./names { Name }
import ./rent { Prepayment }
import ./rotation { Crops, Promise }
import ./treatments { BenefitTable, Consent, Treatment }

pub data Tenancy is Json {
  first_day: Date,
  last_day: Date,       // The day on which the lease would have ended.
  taken_back_on: Date,  // The first day on which the owner has the surrendered land.
  yearly_rent: Money,
  prepaid_rent: List<Prepayment> = [],
  crops: Crops? = none,  // The agreed names. Without them, any name is taken to be a crop.
  tables: Map<Text, BenefitTable> = Map(),  // By the kind of treatment.
  promises: List<Promise> = [],
  fields: List<Field>,
}

// Its crops and treatments are taken to cover it evenly, and every part to be worth the same.
pub data Field is Json {
  name: Name,
  hectares: Hectares,
  surrendered: Hectares = 0,
  fixed_rent: Money? = none,        // A yearly sum for the whole field, as for a house or a yard.
  rent_per_hectare: Money? = none,  // Or the rate by which it carries the shared rent.
  harvests: List<Harvest> = [],     // In any order.
  unharvested_crops: List<UnharvestedCrop> = [],
  standing_crop: StandingCrop? = none,
  treatments: List<Treatment> = [],
}

// What the fixed rents leave of the yearly rent.
internal spec fn Tenancy.shared_cents(self) -> Int {
  @yearly_rent.units - @fields.sum(field => field.fixed_rent?.units else 0)
}

// What each of the field's square meters counts for in the shared rent.
internal spec fn Field.weight(self) -> Int {
  if @fixed_rent is not none { return 0 }
  @rent_per_hectare?.units else 1
}

internal spec fn Tenancy.goes_by_area(self) -> Bool {
  @fields.all(field => field.fixed_rent is none and field.rent_per_hectare is none)
}

internal fn Tenancy.fixed_rents(self) -> Money fails TooLarge {
  claim if succeeds { result.units == @yearly_rent.units - @shared_cents() }
  claim if fails { @shared_cents() < 0 }

  amounts.total(@fields.map(field => field.fixed_rent else 0))
}

internal fn Tenancy.has_own_rents(self) -> Bool {
  claim result == not @goes_by_area()

  @fields.any(field => field.has_own_rent())
}

internal fn Field.has_own_rent(self) -> Bool {
  @fixed_rent is not none or @rent_per_hectare is not none
}

internal fn Tenancy.has_rates(self) -> Bool {
  @fields.any(field => field.rent_per_hectare is not none)
}

// Returns what this much of the field counts for in the shared rent. Either every field that shares
// it has a rate or none does, so an area is never weighed against an area times a rate.
internal fn Field.portion_of(self, area: Hectares) -> Portion {
  claim result == area.units * @weight()

  if @fixed_rent is not none { return 0 }
  rate = @rent_per_hectare else return area.units
  i128(area.units) * rate.units
}

internal spec fn Field.has_sound_areas(self) -> Bool { @hectares > 0 and @surrendered <= @hectares }

internal fn Field.division(self) -> Division {
  proved require @has_sound_areas()

  Division.of(@hectares, @surrendered) else never
}
