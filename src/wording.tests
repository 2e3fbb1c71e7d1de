// The tests of the report take its figures from `wording`, so these spell them out another way.
import random
import ./contract { Contract, FeeBand, Intervals }
import ./explanation
import ./money
import ./payout { Sale }
import ./record { Line, Record }
import ./samples { early, holidays, sale, terms }
import ./verdict

// Writes a number a digit at a time, from its last.
fn spelled(units: Int, places: Int) -> Text {
  var text = "", left = units, position = -places
  while left > 0 or position <= 0 {
    separator = if position == 0 {
      ","
    } else if position > 0 and position % 3 == 0 {
      "."
    } else {
      ""
    }

    text = "{left % 10}{separator}{text}"
    left /= 10
    position += 1
  }

  text
}

test "an amount is written to the centavo" (amount: money.Amount) {
  expect reais(amount) == "R$ {spelled(amount.units, 2)}"
}

test "an amount of any length has its thousands marked" {
  units = Int.max_value() / 10.pow(each(0..=18))
  expect reais(Reais.units(units)) == "R$ {spelled(units, 2)}"
}

test "a percentage loses only its trailing zeros" (rate: money.Percent) {
  var digits = spelled(rate.units, 4)
  while digits.ends_with("0") { _ = digits.pop() }
  expect percent(rate) == "{digits.trim_suffix(",")}%"
}

test "each day of the week has its name" {
  monday = Date { year: 2027, month: 3, day: 1 }
  expect monday.through(monday.with_day(7)).map(date => day(date)).join(", ")
    == "Mon 2027-03-01, Tue 2027-03-02, Wed 2027-03-03, Thu 2027-03-04, Fri 2027-03-05, "
      + "Sat 2027-03-06, Sun 2027-03-07"
}

// The numbers that have a comma, but are neither an amount nor a percentage.
fn stray_commas(text: Str) -> List<Text> {
  text.replace("R$ ", "R$")
    .words()
    .filter(word => {
      has_comma = word.cut(',') is (_, some(after)) and after.get(0) is some('0'..='9')
      has_comma and not word.starts_with("R$") and not word.contains("%")
    })
    .map(word => "{word}")
}

test "however large a count is, staff see a comma only as a decimal one" (seed: u64) {
  var rng = random.new(seed)
  count = rng.between(1000, 1100)
  long = Sale { ..sale(), installments: count, early: [early(count, count, "2027-01-20")] }
  long_terms = Contract {
    ..terms(),
    fees: [FeeBand { from: 1, to: count, percent: 2.99 }],
    schedule: :days(Intervals { first: rng.between(1, 9999), then: rng.between(1, 2000) }),
    early_percent_per_month: 0.0001,
  }

  rebuilt = payout.rebuild(long, long_terms, holidays())
  expect stray_commas(explanation.explain(rebuilt)).first() is none

  lines = rebuilt.installments.map(it => Line { number: it.number, days_early: -count })
  expect stray_commas(verdict.of(rebuilt, Record { installments: lines }).text) == []
  expect stray_commas("{payout.Problem.no_fee_band(count)}") == []
}
