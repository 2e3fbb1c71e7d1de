// A bank that records a payout, with at most one mistake, and knows what should be said about it.
import random { Rng }
import time { Date }
import ./comparison { Step }
import ./deposits { Deposit }
import ./money { Rate, Reais }
import ./payout { Installment, Payout }
import ./record { Line, Record }
import ./wording { day, days, percent, reais }

pub data Mistake { subject: Text, rebuilt: Text, recorded: Text }
pub data Books { record: Record, mistake: Mistake?, unchecked_count: Int }

// Correct books for a period in which nothing is due may leave out every installment of many sales.
pub fn Books.are_blank(self) -> Bool {
  @mistake is none and @record.installments == [] and @record.deposits == []
}

pub fn keep_books(payout: Payout, seed: u64) -> Books {
  var rng = random.stream(seed, 1)
  var lines = payout.installments.map(it => correct_line(it))

  (from, through) = period(payout, edit rng)
  within = payout.installments.filter(
    it => (from else it.paid_on) <= it.paid_on <= (through else it.paid_on)
  )
  var credits = within.map(it => Deposit { date: it.paid_on, amount: it.net() })

  // Of many sales, some of the installments outside the period are left out.
  optional = payout.installments
    .filter(it => it.sale is not none and not within.has(it))
    .map(it => correct_line(it))
  lines.retain(line => not optional.has(line) or rng.chance(0.5))

  mistake = match rng.below(4) {
    0 => none
    1 => mislist(edit lines, optional, edit rng)
    2 => miscalculate(edit lines, edit rng)
    else => mispay(edit credits, edit rng)
  }

  rng.shuffle(edit lines)
  rng.shuffle(edit credits)
  unchecked_count = optional.count(it => not lines.any(line => name_of(line) == name_of(it)))
  Books {
    record: Record {
      installments: lines,
      deposits: credits,
      deposits_from: from,
      deposits_through: through,
    },
    mistake,
    unchecked_count,
  }
}

// A statement starts and ends on a deposit's day or right beside it, where a slip would show.
fn period(payout: Payout, edit rng: Rng) -> (Date?, Date?) {
  ends = List.filled_by(2, _ => {
    shifted((rng.choice(payout.deposits) else never).date, rng.between(-1, 1))
  })

  from = if rng.chance(0.5) { ends.min() } else { none }
  (from, if rng.chance(0.5) { ends.max() } else { none })
}

fn shifted(date: Date, by: Int) -> Date { date.plus_days(by) else panic("sales stay near 2028") }

fn correct_line(it: Installment) -> Line {
  Line {
    sale: it.sale,
    number: it.number,
    gross: it.gross,
    fee_percent: it.fee_percent,
    fee: it.fee,
    due_on: it.due_on,
    paid_on: it.paid_on,
    days_early: it.days_early(),
    discount_percent: it.discount_percent,
    discount: it.discount,
    net: it.net(),
  }
}

fn name_of(line: Line) -> Text {
  "installment {line.number}{line.sale.map(id => " of sale {id}") else ""}"
}

// Drops an installment, repeats one, or adds one that the sale doesn't have.
fn mislist(edit lines: List<Line>, optional: [Line], edit rng: Rng) -> Mistake? {
  if lines.is_empty() { return none }

  index = rng.below(lines.size)
  var line = copy lines[index]
  (rebuilt, recorded) = match rng.below(3) {
    0 => {
      if optional.has(lines.remove(index)) { return none }
      ("listed once", "not listed")
    }
    1 => {
      lines.push(line)
      ("listed once", "listed 2 times")
    }
    else => {
      own = (lines + optional).filter(other => other.sale == line.sale)
      line.number = (own.map(other => other.number).max() else panic("it has its own")) + 1
      lines.push(line)
      ("not listed", "listed once")
    }
  }

  Mistake { subject: "the entry for {name_of(line)}", rebuilt, recorded }
}

// Raises one figure of one installment by the least that it can.
fn miscalculate(edit lines: List<Line>, edit rng: Rng) -> Mistake? {
  if lines.is_empty() { return none }

  edit line = lines[rng.below(lines.size)]
  step = rng.choice(Step.all) else never
  rebuilt = written(line, step)
  centavo = Reais.units(1)
  match step {
    :gross => line.gross = (try line.gross) + centavo
    :fee_percent => line.fee_percent = (try line.fee_percent) + Rate.units(1)
    :fee => line.fee = (try line.fee) + centavo
    :due_on => line.due_on = shifted(try line.due_on, 1)
    :paid_on => line.paid_on = shifted(try line.paid_on, 1)
    :days_early => line.days_early = (try line.days_early) + 1
    :discount_percent => line.discount_percent = (try line.discount_percent) + Rate.units(1)
    :discount => line.discount = (try line.discount) + centavo
    :net => line.net = (try line.net) + centavo
  }

  // The rate plays no part in an installment that's paid on time.
  if step == :discount_percent and line.days_early == 0 { return none }

  Mistake {
    subject: "the {step.title} of {name_of(line)}",
    rebuilt: try rebuilt,
    recorded: try written(line, step),
  }
}

fn written(line: Line, step: Step) -> Text? {
  match step {
    :gross => reais(try line.gross)
    :fee_percent => percent(try line.fee_percent)
    :fee => reais(try line.fee)
    :due_on => day(try line.due_on)
    :paid_on => day(try line.paid_on)
    :days_early => days(try line.days_early)
    :discount_percent => percent(try line.discount_percent)
    :discount => reais(try line.discount)
    :net => reais(try line.net)
  }
}

// Pays anything from none of one credit to twice as much.
fn mispay(edit credits: List<Deposit>, edit rng: Rng) -> Mistake? {
  if credits.is_empty() { return none }

  index = rng.below(credits.size)
  date = credits[index].date
  owed = total_on(credits, date)
  credits[index].amount = Reais.units(rng.between(0, 2 * credits[index].amount.units))
  paid = total_on(credits, date)
  if paid == owed { return none }

  Mistake { subject: "the deposit on {day(date)}", rebuilt: reais(owed), recorded: reais(paid) }
}

fn total_on(credits: [Deposit], date: Date) -> Reais {
  credits.filter(credit => credit.date == date).sum(credit => credit.amount)
}

// Any day on which a slip would show: a deposit's or an end of the period, or one beside it.
pub fn day_to_show(payout: Payout, books: Books, seed: u64) -> Date {
  var rng = random.stream(seed, 3)
  ends = [books.record.deposits_from, books.record.deposits_through].filter_map(end => end)
  dates = payout.deposits.map(deposit => deposit.date) + ends
  shifted(rng.choice(dates) else never, rng.choice([-1, 0, 0, 1]) else never)
}

// What staff should be told about one day, worked out from its installments and its credits.
pub fn said_of_day(payout: Payout, record: Record, date: Date) -> Text {
  is_before = record.deposits_from is some(first) and date < first
  is_after = record.deposits_through is some(last) and date > last
  if record.deposits is none or is_before or is_after {
    return "Warning: the record's deposits don't cover {day(date)}, so that day's total wasn't checked.\n"
  }

  owed = payout.installments.filter(it => it.paid_on == date).sum(it => it.net())
  paid = total_on(record.deposits else never, date)
  line = "On {day(date)} the bank deposited {reais(paid)}, which is {outcome(owed, paid)}.\n"
  is_alone = [record.deposits_from, record.deposits_through].all(end => end == date)
  if is_alone { line } else { line + "The comparison below covers other days too.\n" }
}

pub fn outcome(owed: Reais, paid: Reais) -> Text {
  if paid == owed {
    "the right total"
  } else if paid < owed {
    "{reais(owed - paid)} short"
  } else {
    "{reais(paid - owed)} too much"
  }
}
