// A field's cropping history, and the value of the crop that's still growing in it.
import json { Json }
import time { Date }
import ./amounts { Hectares, Money, TooLarge, is_nearest, nearest, square_meters_per_hectare }
import ./names { Name }

// A crop that was cut and taken off the land. Each cut of a crop such as grass is a harvest.
pub data Harvest is Json { crop: Name, date: Date }

// A crop that was grazed or plowed in on `date`. It counts for promises, and uses up no treatment.
pub data UnharvestedCrop is Json { crop: Name, date: Date }

pub type Weight = Decimal(3)
pub type Tonnes = Weight where it >= 0, "can't be negative"

const kilograms_per_tonne = 1000

pub data StandingCrop is Json {
  crop: Name,
  harvest_due: Date,
  tonnes_per_hectare: Tonnes,
  price_per_tonne: Money,
  costs_to_come_per_hectare: Money,  // What the tenant is spared, such as spraying and combining.
}

pub data CropItem is Json { crop: Text, per_hectare: Money, value: Money }

// The rule for a crop's value, as the claims state it.
internal spec fn CropItem.is_value_of(self, standing: StandingCrop, surrendered: Hectares) -> Bool {
  sale =
    nearest(standing.price_per_tonne.units * standing.tonnes_per_hectare.units, kilograms_per_tonne)
  @crop == standing.crop
    and @per_hectare.units == max(sale - standing.costs_to_come_per_hectare.units, 0)
    and is_nearest(@value.units, @per_hectare.units * surrendered.units, square_meters_per_hectare)
}

// The tenant gets what the crop would have sold for, less the costs still to come. A crop that
// isn't worth finishing earns nothing, and costs the tenant nothing.
internal fn StandingCrop.valued(self, surrendered: Hectares) -> CropItem fails TooLarge {
  claim if succeeds { result.is_value_of(self, surrendered) }
  claim if succeeds and surrendered == 0 { result.value == 0 }

  sale = @price_per_tonne.mul(@tonnes_per_hectare, :half_up) else fail TooLarge {}
  per_hectare: Money = max(sale - @costs_to_come_per_hectare, 0)
  CropItem { crop: @crop, per_hectare, value: amounts.for_area(per_hectare, surrendered) }
}
