// 1.250 is over a thousand reais to a Brazilian. Once it's decoded, it can't be told from 1.25, so
// an amount in JSON is checked as it's written.
import json

const digits = ascii_set("0123456789")

// Fails if the amount could mean thousands.
pub fn check(amount: json.Node) fails json.Error {
  if amount.value() is :number(written) | :text(written) and has_three_places(written) {
    fail amount.error(
      "has three digits after its point, so it could mean thousands. Write it with no thousands separator and two decimal places, as in 1250.00 or 1.25"
    )
  }
}

// Lets 0.500 through, since nobody writes thousands that way.
pub fn check_unless_below_one(amount: json.Node) fails json.Error {
  if amount.value() is :number(written) | :text(written) and written.starts_with("0.") { return }
  check(amount)
}

fn has_three_places(number: Str) -> Bool {
  number.cut('.') is (_, some(fraction)) and fraction.skip(0, digits) == 3
}
