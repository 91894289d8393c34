// The library's entry point: `settle` turns a Tenancy into a Settlement.
import json { Json }
import time { Date }
import ./amounts { TooLarge }
import ./land { Division }
import ./rent { YearlyRent }
import ./tenancy { Field, Problem, Tenancy }

pub data Settlement is Json {
  taken_back_on: Date,
  fields: List<FieldSettlement>,  // One for each of the tenancy's fields, in the same order.
  hectares: Division,
  yearly_rent: YearlyRent,
}

pub data FieldSettlement is Json { name: Text, hectares: Division }

pub fn settle(lease: Tenancy) -> Settlement fails Problem | TooLarge {
  // No land appears or vanishes, in any field or over the farm.
  claim if succeeds {
    result.fields.size == lease.fields.size and every i, field in lease.fields {
      result.fields[i].hectares.surrendered == field.surrendered
        and result.fields[i].hectares.surrendered + result.fields[i].hectares.retained
          == field.hectares
    }
  }

  claim if succeeds {
    result.hectares.surrendered == lease.fields.sum(field => field.surrendered)
      and result.hectares.surrendered + result.hectares.retained
        == lease.fields.sum(field => field.hectares)
  }

  lease.validate()
  divisions = lease.fields.map(divide)
  farm = land.combined(divisions)
  Settlement {
    taken_back_on: lease.taken_back_on,
    fields: lease.fields.map(field => FieldSettlement {
      name: field.name,
      hectares: divide(field),
    }),
    hectares: farm,
    yearly_rent: rent.reduced(lease.yearly_rent, farm),
  }
}

fn divide(field: Field) -> Division {
  Division.of(field.hectares, field.surrendered) else panic("the areas were validated")
}
