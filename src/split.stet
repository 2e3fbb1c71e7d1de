// Divides a sale into installments.
pub module

import ./money { Amount, Reais }

pub type Count = Int where it >= 1, "must be at least 1"

// Where a contract puts the centavos that are left over from an even division.
pub table Remainder | description: Str {
  first             | "on the first installment"
  last              | "on the last installment"
  spread            | "one to an installment, starting with the first"
}

// The centavos in the installment at `index`, which counts from 0.
pub spec fn share(centavos: Int, count: Count, remainder: Remainder, index: Int) -> Int {
  leftover = centavos % count
  centavos / count + match remainder {
    :first => if index == 0 { leftover } else { 0 }
    :last => if index == count - 1 { leftover } else { 0 }
    :spread => if index < leftover { 1 } else { 0 }
  }
}

internal fn divide(amount: Amount, count: Count, remainder: Remainder) -> List<Amount> {
  claim result.size == count
  claim result.sum(part => part.units) == amount.units
  claim every index, part in result { part.units == share(amount.units, count, remainder, index) }

  even = amount.units / count
  leftover = amount.units % count
  var parts = List<Amount>(), unplaced = leftover
  for index in 0..count {
    invariant parts.sum(part => part.units) + unplaced == index * even + leftover
    invariant unplaced == match remainder {
      :first => if index == 0 { leftover } else { 0 }
      :last => if index == count { 0 } else { leftover }
      :spread => max(leftover - index, 0)
    }

    extra = match remainder {
      :first => unplaced
      :last => if index == count - 1 { unplaced } else { 0 }
      :spread => min(unplaced, 1)
    }

    parts.push(Reais.units(even + extra))
    unplaced -= extra
  }

  parts
}
