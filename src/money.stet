// Amounts in reais and percentages. Both are exact, and only `portion` rounds.
pub module

pub type Reais = Decimal(2)
pub type Amount = Reais where it >= 0, "can't be negative"
pub type Rate = Decimal(4)
pub type Percent = Rate where 0 <= it <= 100, "must be a percentage from 0 to 100"

// 100%, counted in a Percent's units.
internal const whole = 1_000_000

// What a contract does with a fraction of a centavo.
pub table Rounding | mode: Round | description: Str {
  half_up          | :half_up    | "to the nearest centavo, with halves going up"
  half_even        | :half_even  | "to the nearest centavo, with halves going to the even one"
  down             | :down       | "down to a whole centavo"
}

// Whether `centavos` is what `numerator / denominator` rounds to.
pub spec fn is_rounded(
  centavos: Int,
  numerator: Int,
  denominator: Int,
  rounding: Rounding,
) -> Bool {
  excess = centavos * denominator - numerator
  match rounding {
    :half_up => -denominator < 2 * excess <= denominator
    :half_even => -denominator < 2 * excess < denominator
      or ((2 * excess).abs() == denominator and centavos % 2 == 0)
    :down => -denominator < excess <= 0
  }
}

// Returns the fraction `numerator / denominator` of an amount, which is rounded just once.
internal fn portion(
  amount: Amount,
  numerator: Int,
  denominator: Int,
  rounding: Rounding,
) -> Amount {
  require 0 <= numerator <= denominator and denominator > 0
  claim is_rounded(result.units, amount.units * numerator, denominator, rounding)
  claim result <= amount

  Reais.units(amount.units.mul_div(numerator, denominator, rounding.mode) else never)
}
