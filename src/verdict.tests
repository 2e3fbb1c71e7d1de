import ./bank
import ./model
import ./samples { date, deposit, early_payout, four_sales_payout, holidays, record_text, terms }

// The verdict's lines, without its heading or their indents.
fn lines_of(rebuilt: Payout, recorded: Record) -> List<Text> {
  of(rebuilt, recorded).text.lines()[1..].map(line => "{line.trim()}")
}

fn lines_for(text: Str) -> List<Text> { lines_of(early_payout(), record.parse(text)) }

fn bundle_lines_for(text: Str) -> List<Text> { lines_of(four_sales_payout(), record.parse(text)) }

test "a complete and correct record agrees" {
  expect lines_for(record_text) == [
    "Every figure in the record agrees.",
    "The bank's deposits come to R$ 943,49, which is the right total.",
  ]
}

test "a difference is shown from both sides, with what it cost the merchant" {
  expect lines_for(record_text.replace("10.08", "10.39").replace("620.12", "619.81")) == [
    "First difference: the early-payment discount of installment 2",
    "Rebuilt:  R$ 10,08",
    "Recorded: R$ 10,39",
    "The bank's deposits come to R$ 943,18, which is R$ 0,31 short.",
  ]
}

test "a single centavo either way isn't called the right total" {
  expect lines_for(record_text.replace("620.12", "620.11"))
    .has("The bank's deposits come to R$ 943,48, which is R$ 0,01 short.")
  expect lines_for(record_text.replace("620.12", "620.13"))
    .has("The bank's deposits come to R$ 943,50, which is R$ 0,01 too much.")
}

test "each kind of figure is written in its own way" {
  expect lines_for(record_text.replace("2.99", "3.5")).has("Recorded: 3,5%")
  expect lines_for(record_text.replace("47", "1")).has("Recorded: 1 day")
  expect lines_for(record_text.replace("03-08", "03-07")).has("Recorded: Sun 2027-03-07")
}

test "a missing, repeated or extra installment is named" {
  expect lines_for(record_text.replace(`"number": 2`, `"number": 3`))[..3] == [
    "First difference: the entry for installment 2",
    "Rebuilt:  listed once",
    "Recorded: not listed",
  ]
  expect lines_for(`{"installments": [{"number": 4, "fee": 1}, {"number": 4}]}`)[1..3]
    == ["Rebuilt:  not listed", "Recorded: listed 2 times"]
}

test "a statement is compared only as far as it goes" {
  statement =
    `{"deposits": [{"date": "2027-01-20", "amount": 621}], "deposits_through": "2027-01-31"}`
  expect lines_for(statement) == [
    "First difference: the deposit on Wed 2027-01-20",
    "Rebuilt:  R$ 620,12",
    "Recorded: R$ 621,00",
    "The bank's deposits come to R$ 621,00, which is R$ 0,88 too much.",
    "Not in the record, so not checked: installments, deposits after Sun 2027-01-31.",
  ]
}

test "a record that agrees says what it left out" {
  expect lines_for(`{"installments": [{"number": 1, "fee": 9.97}, {"number": 2}, {"number": 3}]}`)
    == [
      "Every figure in the record agrees.",
      "Not in the record, so not checked: share of the sale, card fee rate, card fee (2 of 3), "
        + "due date, payment date, days early, early-payment rate, early-payment discount, "
        + "net amount, deposits.",
    ]
}

test "an early-payment rate is a figure to compare only on an early installment" {
  on_early =
    `{"installments": [{"number": 1}, {"number": 2, "discount_percent": 1.99}, {"number": 3}]}`
  expect lines_for(on_early)[0] == "Every figure in the record agrees."

  on_time =
    `{"installments": [{"number": 1, "discount_percent": 1.99}, {"number": 2}, {"number": 3}]}`
  expect lines_for(on_time) fails NothingToCompare(:only_ignored_rates)
  expect lines_for(on_time.replace(`, {"number": 3}`, ""))[0]
    == "First difference: the entry for installment 3"
}

test "installments name their sales if there are many, and otherwise can't" {
  mixed = `{"installments": [{"number": 1, "fee": 1}, {"sale": "A17", "number": 2}]}`
  expect lines_for(mixed) fails WrongForm(:sale_unexpected(1))
  expect bundle_lines_for(mixed) fails WrongForm(:sale_needed(0))
}

test "a record of many sales that has only ignored rates is refused" {
  only = `{"deposits_from": "2027-03-01", "installments": [{"sale": "C-9", "number": 2, FIGURE}]}`
  expect bundle_lines_for(only.replace("FIGURE", `"discount_percent": 5`)) fails NothingToCompare(
    :only_ignored_rates
  )
  expect bundle_lines_for(only.replace("FIGURE", `"discount": 0`))[0]
    == "Every figure in the record agrees."
}

// An empty statement for days on which none of the sample sales is paid.
fn quiet_days() -> Record {
  Record { deposits: [], deposits_from: date("2027-01-21"), deposits_through: date("2027-02-09") }
}

test "an empty statement is compared as soon as its period has a deposit" {
  rebuilt = early_payout()
  expect of(rebuilt, quiet_days()) fails NothingToCompare(:empty_period)
  expect lines_of(rebuilt, Record { ..quiet_days(), deposits_from: date("2027-01-20") })[0]
    == "First difference: the deposit on Wed 2027-01-20"
  expect lines_of(rebuilt, Record { ..quiet_days(), deposits_through: date("2027-02-10") })[0]
    == "First difference: the deposit on Wed 2027-02-10"
}

test "a deposit that's listed is compared, even if nothing was due" {
  nothing = Record { ..quiet_days(), deposits: [deposit("2027-02-01", 0)] }
  expect lines_of(early_payout(), nothing)[0] == "Every figure in the record agrees."

  centavo = Record { ..quiet_days(), deposits: [deposit("2027-02-01", 0.01)] }
  expect lines_of(early_payout(), centavo)[0] == "First difference: the deposit on Mon 2027-02-01"
}

test "an empty statement isn't saved by an ignored rate, but a wrong list is still named" {
  rate = Line { sale: "B2", number: 1, discount_percent: 5 }
  ignored = Record { ..quiet_days(), installments: [rate] }
  expect of(four_sales_payout(), ignored) fails NothingToCompare(:empty_period)

  unknown = Record { ..quiet_days(), installments: [Line { ..rate, sale: "Z9" }] }
  expect lines_of(four_sales_payout(), unknown)[0]
    == "First difference: the entry for installment 1 of sale Z9"
  expect lines_of(early_payout(), Record { ..quiet_days(), installments: [] })[0]
    == "First difference: the entry for installment 1"
}

test "an empty statement doesn't agree just because its period has a deposit of nothing" {
  centavo = payout.rebuild(payout.Sale { ..samples.sale(), amount: 0.01 }, terms(), holidays())
  expect centavo.deposits.map(deposit => deposit.amount) == [0.01, 0, 0]
  expect of(centavo, Record {
    deposits: [],
    deposits_from: centavo.deposits[1].date,
  }) fails NothingToCompare(:empty_period)
}

fn expect_true_verdict(rebuilt: Payout, seed: u64) {
  books = bank.keep_books(rebuilt, seed)
  if books.are_blank() {
    expect of(rebuilt, books.record) fails NothingToCompare(:empty_period)
    return
  }

  var expected: List<Text> = if books.mistake is some(mistake) {
    [
      "First difference: {mistake.subject}",
      "Rebuilt:  {mistake.rebuilt}",
      "Recorded: {mistake.recorded}",
    ]
  } else {
    ["Every figure in the record agrees."]
  }

  final_day = (rebuilt.deposits.last() else never).date
  from = books.record.deposits_from else rebuilt.deposits[0].date
  through = books.record.deposits_through else final_day
  owed = rebuilt.installments.filter(it => from <= it.paid_on <= through).sum(it => it.net())
  paid = (books.record.deposits else never).sum(credit => credit.amount)
  outcome = bank.outcome(owed, paid)
  expected.push("The bank's deposits come to {reais(paid)}, which is {outcome}.")

  var gaps = List<Text>()
  if books.unchecked_count > 0 {
    gaps.push("{wording.installments(books.unchecked_count)} outside the statement")
  }

  if from > rebuilt.deposits[0].date { gaps.push("deposits before {day(from)}") }
  if through < final_day { gaps.push("deposits after {day(through)}") }
  if not gaps.is_empty() {
    expected.push("Not in the record, so not checked: {gaps.join(", ")}.")
  }

  expect lines_of(rebuilt, books.record) == expected
}

test "a verdict has the bank's mistake, if it made one, and the true shortfall" (seed: u64) {
  expect_true_verdict(model.rebuilt(model.busy_case(seed)), seed)
}

test "a verdict on many sales has the bank's mistake and the true shortfall too" (seed: u64) {
  expect_true_verdict(model.busy_bundle(seed), seed)
}

test "any day is truly called right, short, too much or not checked" (seed: u64) {
  rebuilt = model.busy_bundle(seed)
  books = bank.keep_books(rebuilt, seed)
  no_deposits = Record {
    ..books.record,
    installments: [Line { sale: "b", number: 1, fee: 0 }],
    deposits: none,
  }

  for draw in 0..10 {
    shown = bank.day_to_show(rebuilt, books, seed +% u64(draw))
    for recorded in [books.record, no_deposits] {
      expect of_day(rebuilt, recorded, shown) == bank.said_of_day(rebuilt, recorded, shown)
    }
  }
}

test "a day with nothing due or paid has the right total, if the period includes it" {
  expect of_day(four_sales_payout(), Record { deposits: [] }, date("2027-02-09")).lines() == [
    "On Tue 2027-02-09 the bank deposited R$ 0,00, which is the right total.",
    "The comparison below covers other days too.",
  ]
}
