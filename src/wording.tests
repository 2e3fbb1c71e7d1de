// The tests of the report take its figures from `wording`, so these spell them out another way.
import ./money

// Writes a number a digit at a time, from its last.
fn spelled(units: Int, places: Int) -> Text {
  var text = "", left = units, position = -places
  while left > 0 or position <= 0 {
    separator = if position == 0 {
      ","
    } else if position > 0 and position % 3 == 0 {
      "."
    } else {
      ""
    }

    text = "{left % 10}{separator}{text}"
    left /= 10
    position += 1
  }

  text
}

test "an amount is written to the centavo" (amount: money.Amount) {
  expect reais(amount) == "R$ {spelled(amount.units, 2)}"
}

test "an amount of any length has its thousands marked" {
  units = Int.max_value() / 10.pow(each(0..=18))
  expect reais(Reais.units(units)) == "R$ {spelled(units, 2)}"
}

test "a percentage loses only its trailing zeros" (rate: money.Percent) {
  var digits = spelled(rate.units, 4)
  while digits.ends_with("0") { _ = digits.pop() }
  expect percent(rate) == "{digits.trim_suffix(",")}%"
}

test "each day of the week has its name" {
  monday = Date { year: 2027, month: 3, day: 1 }
  expect monday.through(monday.with_day(7)).map(date => day(date)).join(", ")
    == "Mon 2027-03-01, Tue 2027-03-02, Wed 2027-03-03, Thu 2027-03-04, Fri 2027-03-05, "
      + "Sat 2027-03-06, Sun 2027-03-07"
}
