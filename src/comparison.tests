import ./samples { date, deposit, early_payout, four_sales_payout, record_text }

fn compared(record: Record) -> Difference? { first_difference(early_payout(), record) }

// Compares the correct record, after making some replacements in its text.
fn with_mistakes(mistakes: [(Str, Str)]) -> Difference? {
  var text: Text = record_text
  for (right, wrong) in mistakes {
    expect text.contains(right)
    text = text.replace(right, wrong)
  }

  compared(record.parse(text))
}

fn step_of(difference: Difference?) -> (Step, Int)? {
  if difference is some(:figure(wrong)) { (wrong.step, wrong.number) } else { none }
}

test "a correct record has no difference" { expect with_mistakes([]) is none }

test "a mistake at any step is found" {
  expect step_of(with_mistakes([("333.34", "333.33")])) == (Step.gross, 1)
  expect step_of(with_mistakes([("2.99", "3.49")])) == (Step.fee_percent, 1)
  expect step_of(with_mistakes([("9.97", "9.96")])) == (Step.fee, 1)
  expect step_of(with_mistakes([("2027-04-07", "2027-04-08")])) == (Step.due_on, 3)
  expect step_of(with_mistakes([("2027-01-20", "2027-01-21")])) == (Step.paid_on, 2)
  expect step_of(with_mistakes([("47", "48")])) == (Step.days_early, 2)
  expect step_of(with_mistakes([("1.99", "2")])) == (Step.discount_percent, 2)
  expect step_of(with_mistakes([(`"discount": 0`, `"discount": 1`)])) == (Step.discount, 1)
  expect step_of(with_mistakes([("306.84", "306.83")])) == (Step.net, 3)
}

test "a discount on the gross is named, and not the net and the deposit that follow from it" {
  expect with_mistakes([("10.08", "10.39"), ("313.28", "312.97"), ("620.12", "619.81")])
    == :figure(WrongFigure {
      step: :discount,
      number: 2,
      rebuilt: :amount(10.08),
      recorded: :amount(10.39),
    })
}

test "an earlier step comes before an earlier installment" {
  expect step_of(with_mistakes([("323.37", "323"), ("2027-04-07", "2027-04-08")]))
    == (Step.due_on, 3)
}

test "a rate that's noted on an installment paid on time isn't a difference" {
  expect with_mistakes([(`"discount_percent": 0`, `"discount_percent": 1.99`)]) is none
}

fn mislisted(sale: SaleId?, number: Count, times: Size) -> Difference {
  :listing(WrongListing { sale, number, times })
}

fn listed(numbers: [Count]) -> Difference? {
  compared(Record {
    ..record.parse(record_text),
    installments: numbers.map(number => Line { number }),
  })
}

test "each installment has to be listed once, in any order" {
  expect listed([3, 1, 2]) is none
  expect listed([]) == mislisted(none, 1, 0)
  expect listed([1, 3]) == mislisted(none, 2, 0)
  expect listed([1, 2, 2, 3]) == mislisted(none, 2, 2)
  expect listed([1, 2, 3, 4]) == mislisted(none, 4, 1)
}

test "of two installments that the sale doesn't have, the lower number is named" {
  expect listed([1, 2, 3, 4, 5]) == mislisted(none, 4, 1)
  expect listed([5, 4, 3, 2, 1]) == mislisted(none, 4, 1)
}

test "of two installments that differ at one step, the lower number is named" {
  lines: List<Line> = [Line { number: 3, fee: 1 }, Line { number: 2, fee: 1 }, Line { number: 1 }]
  expect step_of(compared(Record { installments: lines })) == (Step.fee, 2)
}

test "a day's credits are added up, in any order" {
  credits = [
    deposit("2027-01-20", 313.28),
    deposit("2027-02-10", 323.37),
    deposit("2027-01-20", 306.84),
  ]
  expect compared(Record { deposits: credits }) is none
}

fn differs(on: Str, rebuilt: Amount, recorded: Amount) -> Difference {
  :deposit(WrongDeposit { date: date(on), rebuilt, recorded })
}

test "a deposit that's short, missing or on another day is found" {
  first = deposit("2027-01-20", 620.12)
  expect with_mistakes([("620.12", "620.11")]) == differs("2027-01-20", 620.12, 620.11)
  expect compared(Record { deposits: [first] }) == differs("2027-02-10", 323.37, 0)
  expect compared(Record { deposits: [first, deposit("2027-02-06", 323.37)] })
    == differs("2027-02-06", 0, 323.37)
}

test "a deposit isn't missing from a statement that ends before it" {
  statement = Record { deposits: [deposit("2027-01-20", 620.12)] }
  expect compared(Record { ..statement, deposits_through: date("2027-02-09") }) is none
  expect compared(Record { ..statement, deposits_through: date("2027-02-10") })
    == differs("2027-02-10", 323.37, 0)
}

test "a deposit isn't missing from a statement that starts after it" {
  statement = Record { deposits: [deposit("2027-02-10", 323.37)] }
  expect compared(Record { ..statement, deposits_from: date("2027-01-21") }) is none
  expect compared(Record { ..statement, deposits_from: date("2027-01-20") })
    == differs("2027-01-20", 620.12, 0)
}

test "a single sale's list has to be complete, whatever the period" {
  lines: List<Line> = [Line { number: 1, fee: 9.97 }]
  expect compared(Record { installments: lines, deposits_from: date("2027-02-10") })
    == mislisted(none, 2, 0)
}

test "the shortfall counts only the deposits that a statement's period includes" {
  rebuilt = early_payout()
  statement = Record { deposits: [deposit("2027-01-20", 621)] }
  expect shortfall(rebuilt, statement) == 322.49
  expect shortfall(rebuilt, Record { ..statement, deposits_through: date("2027-02-09") }) == -0.88
  expect shortfall(rebuilt, Record { installments: [Line { number: 1, fee: 9.97 }] }) is none
}

test "an empty statement has a figure to compare only if its period includes a deposit" {
  empty = Record { deposits: [], deposits_through: date("2027-01-20") }
  expect has_figure_to_compare(early_payout(), empty)

  too_soon = Record { ..empty, deposits_through: date("2027-01-19") }
  expect not has_figure_to_compare(early_payout(), too_soon)
}

fn entry(sale: SaleId, number: Count) -> Line { Line { sale, number } }

// The installments of `four_sales` that are paid on 2027-02-10.
fn shared_day() -> List<Line> {
  [entry("C-9", 1), entry("B3", 1), entry("A17", 3), entry("A17", 1), entry("B2", 1)]
}

// Compares a statement for that day alone, which has the right deposit.
fn compared_on_shared_day(lines: List<Line>) -> Difference? {
  first_difference(four_sales_payout(), Record {
    installments: lines,
    deposits: [deposit("2027-02-10", 1171.26)],
    deposits_from: date("2027-02-10"),
    deposits_through: date("2027-02-10"),
  })
}

test "a list for many sales needs only the period's installments" {
  expect compared_on_shared_day(shared_day()) is none
  expect compared_on_shared_day(shared_day()[1..]) == mislisted("C-9", 1, 0)
  expect compared_on_shared_day([]) == mislisted("B2", 1, 0)
}

test "an installment outside the period is compared if it's listed, and can't be repeated" {
  outside = entry("A17", 2)
  expect compared_on_shared_day(shared_day() + [outside]) is none
  expect compared_on_shared_day(shared_day() + [outside, outside]) == mislisted("A17", 2, 2)
  expect step_of(compared_on_shared_day(shared_day() + [Line { ..outside, fee: 1 }]))
    == (Step.fee, 2)
}

test "wrong entries are named by their kind, their sale and then their number" {
  unknown = [entry("10", 2), entry("10", 11), entry("9", 1), entry("Z", 1), entry("a17", 1)]
  too_high = [entry("B2", 5), entry("B2", 6), entry("A17", 4)]
  repeated = [entry("B2", 1), entry("A17", 1), entry("A17", 3), entry("B3", 1)]
  wrong = (unknown[..] + too_high + repeated)[each(0..12)..]
  lines = shared_day()[1..] + wrong
  expect compared_on_shared_day(each(lines, lines.reversed())) is some(:listing(first))
    and (first.sale, first.number) == (wrong[0].sale, wrong[0].number)
}

test "an earlier step comes before an earlier sale, and that before a lower number" {
  var lines = shared_day()
  lines[4].net = 1
  for at in 0..lines.size {
    lines[at].fee = 1
    expect compared_on_shared_day(lines) is some(:figure(first))
      and (first.step, first.sale, first.number) == (Step.fee, lines[at].sale, lines[at].number)
  }
}
