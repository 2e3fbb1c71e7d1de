// Finds the first step at which the bank's record differs from a rebuilt payout.
import time { Date }
import ./deposits { Deposit }
import ./money { Amount, Percent }
import ./payout { Installment, Payout }
import ./record { Line, Record }
import ./split { Count }

// The steps of one installment's calculation. None of them depends on a later one.
pub table Step     | title: Str {
  gross            | "share of the sale"
  fee_percent      | "card fee rate"
  fee              | "card fee"
  due_on           | "due date"
  paid_on          | "payment date"
  days_early       | "days early"
  discount_percent | "early-payment rate"
  discount         | "early-payment discount"
  net              | "net amount"
}

pub type Figure = amount(Amount) | percent(Percent) | date(Date) | days(Int)

// Returns none if the step plays no part. A bank may note its early-payment rate on every
// installment, which does no harm on one that's paid on time.
pub fn rebuilt_figure(installment: Installment, step: Step) -> Figure? {
  match step {
    :gross => :amount(installment.gross)
    :fee_percent => :percent(installment.fee_percent)
    :fee => :amount(installment.fee)
    :due_on => :date(installment.due_on)
    :paid_on => :date(installment.paid_on)
    :days_early => :days(installment.days_early())
    :discount_percent => if installment.days_early() > 0 {
      :percent(installment.discount_percent)
    } else {
      none
    }
    :discount => :amount(installment.discount)
    :net => :amount(installment.net())
  }
}

pub fn recorded_figure(line: Line, step: Step) -> Figure? {
  match step {
    :gross => :amount(try line.gross)
    :fee_percent => :percent(try line.fee_percent)
    :fee => :amount(try line.fee)
    :due_on => :date(try line.due_on)
    :paid_on => :date(try line.paid_on)
    :days_early => :days(try line.days_early)
    :discount_percent => :percent(try line.discount_percent)
    :discount => :amount(try line.discount)
    :net => :amount(try line.net)
  }
}

pub data WrongFigure { step: Step, number: Count, rebuilt: Figure, recorded: Figure }

// An amount is 0 if that side has no deposit on the day.
pub data WrongDeposit { date: Date, rebuilt: Amount, recorded: Amount }

// These come in the order in which they're looked for.
pub type Difference =
  | listing(number: Count, times: Size)  // An installment is missing, repeated or not in the sale.
  | figure(WrongFigure)
  | deposit(WrongDeposit)

// Each step is checked on every installment before the next step is checked on any, so that a cause
// is found before its effects.
pub fn first_difference(payout: Payout, record: Record) -> Difference? {
  if record.installments is some(lines) {
    if wrong_listing(payout.installments.size, lines) is some((number, times)) {
      return :listing(number, times)
    }

    if wrong_figure(payout.installments, lines) is some(wrong) { return :figure(wrong) }
  }

  recorded = try record.deposits
  :deposit(try wrong_deposit(deposits_reached(payout, record), recorded))
}

// The rebuilt deposits that the record ought to have.
pub fn deposits_reached(payout: Payout, record: Record) -> List<Deposit> {
  payout.deposits.filter(deposit => record.reaches(deposit.date))
}

fn wrong_listing(count: Size, lines: [Line]) -> (Count, Size)? {
  var times = List<Size>.filled(count, 0)
  for line in lines {
    if line.number > count {
      return (line.number, lines.count(other => other.number == line.number))
    }

    times[line.number - 1] += 1
  }

  index = try times.find_where(listed => listed != 1)
  (index + 1, times[index])
}

fn wrong_figure(installments: [Installment], lines: [Line]) -> WrongFigure? {
  require every line in lines { line.number <= installments.size }

  for step in Step.all {
    wrong = lines.filter_map(line => compare(installments[line.number - 1], line, step))
    if wrong.min_by(figure => figure.number) is some(first) { return first }
  }

  none
}

fn compare(installment: Installment, line: Line, step: Step) -> WrongFigure? {
  rebuilt = try rebuilt_figure(installment, step)
  recorded = try recorded_figure(line, step)
  if rebuilt == recorded {
    none
  } else {
    WrongFigure { step, number: line.number, rebuilt, recorded }
  }
}

// Compares each day's total, since a bank may credit one day's installments separately.
fn wrong_deposit(rebuilt: [Deposit], recorded: [Deposit]) -> WrongDeposit? {
  ours = deposits.DailyTotals(rebuilt)
  theirs = deposits.DailyTotals(recorded)
  dates = rebuilt.map(deposit => deposit.date) + recorded.map(deposit => deposit.date)
  date = try dates.filter(day => ours.on(day) != theirs.on(day)).min_by(day => day.day_number())
  WrongDeposit { date, rebuilt: ours.on(date), recorded: theirs.on(date) }
}
