import ./samples { Group, contract_text, contract_with_fixed_fee, date, terms }

test "a fee band includes both of its ends" {
  percents = [1, 2, 6, 7, 12, 13].map(count => terms().fee_percent(count))
  expect percents == [2.39, 2.99, 2.99, 3.49, 3.49, none]
}

test "a fee table may be unsorted, and may have gaps" {
  contract = parse(`
    {"remainder": "last",
     "fees": [{"from": 7, "to": 9, "percent": 4}, {"from": 1, "to": 2, "percent": 0}]}
    `)
  expect [2, 3, 7].map(count => contract.fee_percent(count)) == [0, none, 4]
}

test "unless a contract says otherwise, it pays every 30 days and rounds halves up" {
  contract = parse(contract_text)
  expect contract.schedule == :days(Intervals { first: 30, then: 30 })
  expect contract.rounding == :half_up
}

test "a contract can choose its schedule and its rounding" {
  text = `{"fees": [], "remainder": "spread", "rounding": "down", "schedule": SCHEDULE}`
  expect parse(text.replace("SCHEDULE", `{"type": "monthly"}`))
    == Contract { fees: [], remainder: :spread, rounding: :down, schedule: :monthly }
  expect parse(text.replace("SCHEDULE", `{"type": "days", "first": 31, "then": 30}`)).schedule
    == :days(Intervals { first: 31, then: 30 })
}

fn refusal_of(text: Str) -> Text {
  _ = parse(text) catch e { return "{e}" }
  "accepted"
}

fn refusal(from: Str, to: Str) -> Text { refusal_of(contract_text.replace(from, to)) }

test "a mistake in a contract is refused, with its place" {
  expect refusal(`"to": 6`, `"to": 7`) == `"fees": has two bands that overlap`
  expect refusal(`"to": 6`, `"to": 1`) == `"fees[1]": has a "from" that's above its "to"`
  expect refusal("2.99", "100.01") == `"fees[1].percent": must be a percentage from 0 to 100`
  expect refusal(`"remainder": "first",`, "") == `"remainder": is needed`
  expect refusal("early_percent", "erly_percent").contains("erly_percent_per_month")
}

fn read_fixed_fee(written: Str) -> Amount { parse(contract_with_fixed_fee(written)).fixed_fee }

test "a fixed fee is in reais, and is 0 if it's left out" {
  expect ["0.50", `"0.5"`, "2", "0"].map(written => read_fixed_fee(written)) == [0.50, 0.50, 2, 0]
  expect parse(contract_text).fixed_fee == 0
}

test "a fixed fee that isn't a whole number of centavos from 0 up is refused, by its name" {
  written = each("-0.50", "-0.01", "0.3951", "0.395", "1e-3", "1e30", `"0,50"`, "null")
  expect refusal_of(contract_with_fixed_fee(written)).starts_with(`"fixed_fee": `)
}

type Thousands = Int where 1 <= it <= 999

test "a fixed fee that could mean thousands is never read" (high: Thousands, low: Group) {
  for quote in ["", `"`] {
    written = "{quote}{high}.{low.zero_pad(3)}{quote}"
    expect refusal_of(contract_with_fixed_fee(written)).starts_with(`"fixed_fee": `)
  }
}

test "a fixed fee of 1.250 is refused with the way to write it" {
  written = each("1.250", "1.000", `"1\u002e25\u0030"`)
  expect refusal_of(contract_with_fixed_fee(written))
    .starts_with(`"fixed_fee": has three digits after its point`)
  expect refusal(`"remainder"`, `"fixed\u005ffee": 1.250, "remainder"`).contains("three digits")
}

test "any other mistake in a contract is named before a fixed fee that could mean thousands" {
  expect refusal_of(contract_with_fixed_fee("1.250").replace("2.99", "101"))
    .starts_with(`"fees[1].percent": `)
  expect refusal_of(contract_with_fixed_fee("1.251"))
    == refusal_of(contract_with_fixed_fee("1.2511"))
}

test "a fixed fee that couldn't mean thousands may have trailing zeros" {
  expect ["0.500", `"0.500"`, "0.000", "1.2500"].map(written => read_fixed_fee(written))
    == [0.50, 0.50, 0, 1.25]
}

test "a schedule in days counts from the sale" {
  schedule = Schedule.days(Intervals { first: 31, then: 30 })
  expect schedule.date_of(date("2027-01-07"), 1) == date("2027-02-07")
  expect schedule.date_of(date("2027-01-07"), 3) == date("2027-04-08")
}

test "a monthly schedule returns to the sale's day after a short month" {
  expect Schedule.monthly.date_of(date("2027-12-31"), 2) == date("2028-02-29")
  expect Schedule.monthly.date_of(date("2027-12-31"), 3) == date("2028-03-31")
}

test "no schedule runs past the year 9999" {
  schedule = each(Schedule.monthly, terms().schedule)
  expect schedule.date_of(date("2027-01-07"), each(100_000, Int.max_value())) is none
}
