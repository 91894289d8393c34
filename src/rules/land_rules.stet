// No land appears or vanishes.
import ../land { Division }
import ../tenancy { Tenancy }

// The farm's areas are the sums of its fields'.
pub spec fn is_land_of(farm: Division, lease: Tenancy) -> Bool {
  farm.surrendered == lease.fields.sum(field => field.surrendered)
    and farm.surrendered + farm.retained == lease.fields.sum(field => field.hectares)
}
