import ./amounts { Area }
import ./samples { home_field, lease_of, top_field }

test "the rent falls with the area" {
  settled = settle(lease_of([top_field(), Field { ..home_field(), surrendered: 3.3333 }]))
  expect settled.fields.map(field => field.hectares.retained) == [0, 26.6667]
  expect settled.hectares.surrendered == 13.3333 and settled.hectares.retained == 26.6667
  expect settled.yearly_rent == YearlyRent { before: 8000, reduction: 2666.66, after: 5333.34 }
}

test "no rent is left when all the land goes" {
  expect settle(lease_of([top_field()])).yearly_rent.after == 0
}

test "areas that are too large to add up are refused" {
  vast = Field { name: "Vast", hectares: Area.units(Int.max_value()) }
  expect settle(lease_of([top_field(), vast])) fails TooLarge {}
}
