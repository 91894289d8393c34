import ./amounts { Balance }
import ./samples { standing }

test "a crop is worth its sale less the costs to come, on the surrendered area" {
  expect standing("wheat").valued(2.5) == CropItem { crop: "wheat", per_hectare: 1200, value: 3000 }
}

test "the sale and the value are each rounded to the nearest cent" {
  crop = StandingCrop { ..standing("wheat"), tonnes_per_hectare: 8.125, price_per_tonne: 190.55 }
  expect crop.valued(0.3333) == CropItem { crop: "wheat", per_hectare: 1148.22, value: 382.70 }
}

test "a crop that isn't worth finishing is worth nothing" {
  expect StandingCrop { ..standing("wheat"), tonnes_per_hectare: 1 }.valued(10).value == 0
}

test "a value that doesn't fit is refused" {
  dear = StandingCrop { ..standing("wheat"), price_per_tonne: Balance.units(Int.max_value()) }
  expect dear.valued(1) fails TooLarge {}
  expect StandingCrop { ..dear, tonnes_per_hectare: 1 }.valued(2) fails TooLarge {}
}
