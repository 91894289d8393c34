// Shares the rent between the land that's surrendered and the land that's left, by area.
import json { Json }
import ./amounts { Money, is_nearest }
import ./land { Division }

pub data YearlyRent is Json { before: Money, reduction: Money, after: Money }

pub fn reduced(yearly_rent: Money, farm: Division) -> YearlyRent {
  claim result.before == yearly_rent and result.after + result.reduction == yearly_rent
  claim is_nearest(
    result.reduction.units,
    yearly_rent.units * farm.surrendered.units,
    farm.original.units,
  )
  claim if farm.retained == 0 { result.after == 0 }

  reduction = farm.surrendered_share(yearly_rent)
  YearlyRent { before: yearly_rent, reduction, after: yearly_rent - reduction }
}
