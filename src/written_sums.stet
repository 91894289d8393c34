// Checks how a tenancy's JSON writes its money. Decoding takes 24.000 for 24.00, but much of Europe
// means 24,000 by it. A Tenancy doesn't keep the spelling, so the sums are read again as text.
import json { Json, RawJson }

type Sum = RawJson where not has_extra_places(it), "must have at most 2 digits after the point"

// A Sum can't be optional, since null is one of its values.
const left_out: Sum = json.encode_raw(0)

// These have every sum of money that the library's records of the same names have.
data Tenancy is Json {
  yearly_rent: Sum,
  prepaid_rent: List<Prepayment> = [],
  promises: List<Promise> = [],
  fields: List<Field>,
}

data Field {
  fixed_rent: Sum = left_out,
  rent_per_hectare: Sum = left_out,
  standing_crop: StandingCrop? = none,
  treatments: List<Treatment> = [],
}

data Prepayment { amount: Sum }
data Promise { deduction_per_hectare: Sum }
data StandingCrop { price_per_tonne: Sum, costs_to_come_per_hectare: Sum }
data Treatment { cost: Sum }

// Fails at the first sum with more than two digits after its point, and says where that is.
pub fn check(tenancy_json: [u8]) fails json.Error { _ = json.decode<Tenancy>(tenancy_json) }

// A number with an exponent, such as 2.4000e4, goes by its value.
fn has_extra_places(sum: RawJson) -> Bool {
  written = json.unquote(sum.text()) else Text(sum.text())
  (_, some(places)) = written.cut('.') else return false
  places.size > 2 and places.bytes.all(c => c.is_digit())
}
