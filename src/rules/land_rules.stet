// No land appears or vanishes, in any field or over the farm.
import ../land { Division }
import ../results { Settlement }
import ../tenancy { Field, Tenancy }

pub spec fn hold(settled: Settlement, lease: Tenancy) -> Bool {
  is_land_of(settled.hectares, lease)
    and settled.fields.size == lease.fields.size
    and every i, field in lease.fields { is_division_of(settled.fields[i].hectares, field) }
}

// The farm's areas are the sums of its fields'.
pub spec fn is_land_of(farm: Division, lease: Tenancy) -> Bool {
  farm.surrendered == lease.fields.sum(field => field.surrendered)
    and farm.surrendered + farm.retained == lease.fields.sum(field => field.hectares)
}

pub spec fn is_division_of(land: Division, field: Field) -> Bool {
  land.surrendered == field.surrendered and land.surrendered + land.retained == field.hectares
}
