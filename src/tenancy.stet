// What the leasing agent supplies. checks.stet decides whether it makes sense as a whole.
import json { Json }
import time { Date }
import ./amounts { Hectares, Money }
import ./crops { Harvest, StandingCrop, UnharvestedCrop }
import ./land { Division }
import ./names { Name }
import ./rotation { Crops, Promise }
import ./treatments { BenefitTable, Treatment }

pub data Tenancy is Json {
  first_day: Date,
  last_day: Date,       // The day on which the lease would have ended.
  taken_back_on: Date,  // The first day on which the owner has the surrendered land.
  yearly_rent: Money,
  prepaid_rent: List<Prepayment> = [],
  crops: Crops? = none,  // The agreed names. Without them, any name is taken to be a crop.
  tables: Map<Text, BenefitTable> = Map(),  // By the kind of treatment.
  promises: List<Promise> = [],
  fields: List<Field>,
}

// Rent that was paid for all the land, for a period that includes both of these days.
pub data Prepayment is Json { first_day: Date, last_day: Date, amount: Money }
  where first_day <= last_day, "last_day is before first_day"

// Its crops and treatments are taken to cover it evenly, and every part to be worth the same.
pub data Field is Json {
  name: Name,
  hectares: Hectares,
  surrendered: Hectares = 0,
  fixed_rent: Money? = none,        // A yearly sum for the whole field, as for a house or a yard.
  rent_per_hectare: Money? = none,  // Or the rate by which it carries the shared rent.
  harvests: List<Harvest> = [],     // In any order.
  unharvested_crops: List<UnharvestedCrop> = [],
  standing_crop: StandingCrop? = none,
  treatments: List<Treatment> = [],
}

internal spec fn Field.has_sound_areas(self) -> Bool { @hectares > 0 and @surrendered <= @hectares }

internal fn Field.division(self) -> Division {
  proved require @has_sound_areas()

  Division.of(@hectares, @surrendered) else never
}
