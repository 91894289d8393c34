// Divides land into the part that goes back to the owner and the part that the tenant keeps.
import json { Json }
import ./amounts { Hectares, Money, TooLarge, is_nearest }

pub type Division {
  pub readonly original: Hectares,
  pub readonly surrendered: Hectares,
  pub readonly retained: Hectares,
}
  claim @original > 0
  claim @surrendered + @retained == @original

pub Division is Json

// Returns none if there's no land, or if more is surrendered than there is.
internal fn Division.of(original: Hectares, surrendered: Hectares) -> Division? {
  claim (result is not none) == (original > 0 and surrendered <= original)
  claim if result is some(made) {
    made.original == original and made.surrendered == surrendered
  }

  if original == 0 or surrendered > original { return none }
  Division { original, surrendered, retained: original - surrendered }
}

// Whether `part` is in proportion to the surrendered area, to the nearest cent.
internal spec fn Division.is_surrendered_share(self, part: Money, of: Money) -> Bool {
  is_nearest(part.units, of.units * @surrendered.units, @original.units)
}

// Returns the part of an amount for all the land that belongs to the surrendered land.
internal fn Division.surrendered_share(self, amount: Money) -> Money {
  claim @is_surrendered_share(result, of: amount)
  claim result <= amount
  claim if @surrendered == 0 { result == 0 }
  claim if @retained == 0 { result == amount }

  amounts.share(amount, @surrendered.units, @original.units)
}

pub fn combined(parts: [Division]) -> Division fails TooLarge {
  require not parts.is_empty()

  claim if succeeds {
    result.original == parts.sum(part => part.original)
      and result.surrendered == parts.sum(part => part.surrendered)
      and result.retained == parts.sum(part => part.retained)
  }

  var whole = parts[0]
  for part in parts[1..] {
    whole = Division {
      original: whole.original.checked_add(part.original) else fail TooLarge {},
      surrendered: whole.surrendered + part.surrendered,
      retained: whole.retained + part.retained,
    }
  }

  whole
}

expect Division.of(10, 2.5)?.retained == 7.5
expect Division.of(10, 10.0001) is none
expect Division.of(0, 0) is none
