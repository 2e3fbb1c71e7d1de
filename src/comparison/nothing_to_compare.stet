// A record mustn't agree by saying nothing, and that's checked in two stages. `flaw` in record.stet
// refuses one that says nothing of any payout, since it has no figure and no list of deposits. This
// is the second stage, for one that says nothing of this payout. `verdict.of` refuses that, unless
// its list of installments is wrong.
part of comparison

pub type NothingToCompare =
  | only_ignored_rates  // It has no list of deposits, so the first stage found some figure.
  | empty_period        // Its list of deposits is empty, and nothing was owed in its period.

pub NothingToCompare is Shown {
  fn text(self) -> LogLine {
    match self {
      :only_ignored_rates => "has no figure to compare, since an early-payment rate is ignored on an installment that's paid on time"
      :empty_period => "has no figure to compare, since nothing was due or paid in its period"
    }
  }
}

// Returns none if the record has a figure that could have differed.
internal fn nothing_to_compare(payout: Payout, record: Record) -> NothingToCompare? {
  claim (result is none) == gives_figure(payout, record)

  reason: NothingToCompare = match record.deposits {
    none => :only_ignored_rates
    some(recorded) if recorded.is_empty() and not is_owed_in_period(payout, record) => :empty_period
    some(_) => return none
  }

  if has_installment_figure(payout, record) { none } else { reason }
}

// For callers of `first_difference`. If this is false, finding no difference says nothing about the
// bank's calculation.
pub fn has_figure_to_compare(payout: Payout, record: Record) -> Bool {
  claim result == gives_figure(payout, record)

  nothing_to_compare(payout, record) is none
}

fn is_owed_in_period(payout: Payout, record: Record) -> Bool {
  payout.deposits.any(deposit => deposit.amount > 0 and record.period().includes(deposit.date))
}

fn has_installment_figure(payout: Payout, record: Record) -> Bool {
  claim result == gives_installment_figure(payout, record)

  record.installments is some(lines) and lines.any(line => {
    payout.position(line.sale, line.number) is some(at)
      and shares_step(payout.installments[at], line)
  })
}

// Whether both sides have a figure for some step.
fn shares_step(ours: Installment, line: Line) -> Bool {
  claim result == line_gives_figure(ours, line)

  Step.all.any(
    step => rebuilt_figure(ours, step) is not none and recorded_figure(line, step) is not none
  )
}

// Whether the record gives a figure that could have differed. An empty list of deposits says that
// nothing was paid, which is a figure only if something was owed.
pub spec fn gives_figure(payout: Payout, record: Record) -> Bool {
  (record.deposits is some(recorded) and (recorded.size > 0 or is_anything_owed(payout, record)))
    or gives_installment_figure(payout, record)
}

spec fn is_anything_owed(payout: Payout, record: Record) -> Bool {
  any deposit in payout.deposits {
    deposit.amount > 0 and not is_outside_statement(deposit.date, record)
  }
}

// An installment's number isn't a figure, and nor is the early-payment rate of one that's paid on
// time.
pub spec fn gives_installment_figure(payout: Payout, record: Record) -> Bool {
  record.installments is some(lines) and any line in lines {
    any ours in payout.installments { is_for(line, ours) and line_gives_figure(ours, line) }
  }
}

spec fn line_gives_figure(ours: Installment, line: Line) -> Bool {
  ignored_rate = if ours.days_early() <= 0 { line.discount_percent } else { none }
  line != Line { sale: line.sale, number: line.number, discount_percent: ignored_rate }
}
