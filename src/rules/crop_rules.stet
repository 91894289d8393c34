// What a settlement pays for standing crops, and what a list of agreed crops can do. crops.stet has
// the rule for a single crop's value.
import ../names
import ../results { FieldSettlement, Settlement }
import ../settlement { settle }
import ../tenancy { Field, Tenancy }

pub spec fn hold(settled: Settlement, lease: Tenancy) -> Bool {
  settled.fields.size == lease.fields.size
    and every i, field in lease.fields { pays_for_crop(settled.fields[i], field) }
}

// A field's standing crop is paid for at its value, and no crop is paid for if there was none.
pub spec fn pays_for_crop(settled: FieldSettlement, field: Field) -> Bool {
  standing = field.standing_crop else return settled.standing_crop is none
  settled.standing_crop is some(item) and item.is_value_of(standing, field.surrendered)
}

// The owner never pays for a standing crop that the field lists as harvested on the day it's due.
pub proof fn no_harvested_crop_is_paid_for(lease: Tenancy, i: Int) {
  require 0 <= i < lease.fields.size

  claim if settle(lease) returns settled
      and settled.fields[i].standing_crop is some(paid_for)
      and lease.fields[i].standing_crop is some(standing) {
    every harvest in lease.fields[i].harvests {
      if harvest.date == standing.harvest_due {
        names.key(harvest.crop) != names.key(paid_for.crop)
      }
    }
  }
}

// A list of agreed crops can get a tenancy refused, but changes nothing in its settlement.
pub proof fn agreed_crops_change_no_amount(listed: Tenancy, unlisted: Tenancy) {
  require identical(unlisted, Tenancy { ..listed, crops: none })

  claim if settle(listed) returns first { settle(unlisted) returns second and first == second }
}
