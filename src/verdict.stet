// Puts a comparison with the bank's record into words.
pub module

import time { Date }
import ./comparison { DayTotals, Difference, Figure, Step }
import ./money { Reais }
import ./payout { Payout, SaleId }
import ./record { Line, Record }
import ./wording { day, days, percent, reais }

pub data Verdict { difference: Difference?, text: Text }

pub type NothingToCompare = comparison.NothingToCompare

// The record is of a single sale and the payout is of many, or the other way around. The index is
// that of the first such line in the record's installments.
pub type WrongForm = sale_needed(index: Size) | sale_unexpected(index: Size)

pub WrongForm is Shown {
  fn text(self) -> Text {
    match self {
      :sale_needed(index) => "\"installments[{index}].sale\": is needed with a list of sales"
      :sale_unexpected(index) => "\"installments[{index}].sale\": is only for a list of sales"
    }
  }
}

pub fn of(payout: Payout, record: Record) -> Verdict fails NothingToCompare | WrongForm {
  claim if succeeds {
    result.difference == comparison.first_difference(payout, record)
  }

  // Staff are told that the record agrees exactly when there's no difference.
  claim if succeeds {
    result.text.starts_with(
      "Comparison with the bank's record\n  Every figure in the record agrees.\n"
    ) == (result.difference is none)
  }

  claim if succeeds {
    result.text.starts_with("Comparison with the bank's record\n  First difference: ")
      == (result.difference is not none)
  }

  // Whatever its period, a record can't agree by saying nothing. The bank wrote down a deposit, or
  // a figure of one of the merchant's installments.
  claim if succeeds and result.difference is none {
    (record.deposits is some(recorded) and recorded.size > 0)
      or comparison.gives_installment_figure(payout, record)
  }

  // A record is refused unless its installments name their sales just if the payout's do.
  claim (fails WrongForm(_))
    == (record.installments is some(lines) and any line in lines {
      (line.sale is not none) != payout.sales.any(sale => sale.id is not none)
    })

  // Any other record gets its verdict.
  claim if fails NothingToCompare(_) {
    not comparison.gives_figure(payout, record)
      and comparison.first_difference(payout, record) is none
  }

  difference = compare_or_refuse(payout, record)
  Verdict { difference, text: describe_comparison(difference, payout, record) }
}

// The paragraph that goes between one day's explanation and the verdict, which may be about other
// days.
pub fn of_day(payout: Payout, record: Record, date: Date) -> Text {
  // Staff get a warning exactly when the day wasn't checked.
  claim result.starts_with("Warning: ") == (comparison.totals_on(payout, record, date) is none)

  // Otherwise they're told what the bank deposited, and how that stands against what it owed.
  claim if comparison.totals_on(payout, record, date) is some(DayTotals { rebuilt, recorded }) {
    opening = "On {day(date)} the bank deposited {reais(recorded)}, which is "
    if recorded < rebuilt {
      result.starts_with("{opening}{reais(rebuilt - recorded)} short.\n")
    } else if recorded > rebuilt {
      result.starts_with("{opening}{reais(recorded - rebuilt)} too much.\n")
    } else {
      result.starts_with("{opening}the right total.\n")
    }
  }

  totals = comparison.totals_on(payout, record, date)
    else return "Warning: the record's deposits don't cover {day(date)}, so that day's total wasn't checked.\n"

  outcome = describe_outcome(totals.rebuilt - totals.recorded)
  line = "On {day(date)} the bank deposited {reais(totals.recorded)}, which is {outcome}.\n"
  if record.period().is_only(date) { return line }
  line + "The comparison below covers other days too.\n"
}

fn compare_or_refuse(payout: Payout, record: Record) -> Difference?
    fails NothingToCompare | WrongForm {
  if wrong_form(payout, record) is some(wrong) { fail wrong }
  if comparison.first_difference(payout, record) is some(first) { return first }
  if comparison.nothing_to_compare(payout, record) is some(reason) { fail reason }
  none
}

fn wrong_form(payout: Payout, record: Record) -> WrongForm? {
  has_ids = payout.has_ids()
  index = try (try record.installments).find_where(line => (line.sale is not none) != has_ids)
  if has_ids { :sale_needed(index) } else { :sale_unexpected(index) }
}

fn describe_comparison(difference: Difference?, payout: Payout, record: Record) -> Text {
  // The two openings part at their first letter after the heading, which the claims of `of` need.
  claim result.get("Comparison with the bank's record\n  ".size)
    == if difference is none { 'E' } else { 'F' }

  var text = "Comparison with the bank's record\n"
  text += if difference is some(first) {
    describe_difference(first, payout)
  } else {
    "  Every figure in the record agrees.\n"
  }

  if describe_shortfall(payout, record) is some(shortfall) { text += "  {shortfall}\n" }

  // The true first difference could be in one of these, so staff have to know about them.
  gaps = installments_left_out(payout, record) + deposits_left_out(payout, record)
  if not gaps.is_empty() {
    text += "  Not in the record, so not checked: {gaps.join(", ")}.\n"
  }

  text
}

fn describe_difference(difference: Difference, payout: Payout) -> Text {
  (subject, rebuilt, recorded) = match difference {
    :listing(wrong) => (
      "the entry for {describe_installment(wrong.sale, wrong.number)}",
      describe_listing(if payout.position(wrong.sale, wrong.number) is none { 0 } else { 1 }),
      describe_listing(wrong.times),
    )
    :figure(wrong) => (
      "the {wrong.step.title} of {describe_installment(wrong.sale, wrong.number)}",
      describe_figure(wrong.rebuilt),
      describe_figure(wrong.recorded),
    )
    :deposit(wrong) =>
      ("the deposit on {day(wrong.date)}", reais(wrong.rebuilt), reais(wrong.recorded))
  }

  "  First difference: {subject}\n    Rebuilt:  {rebuilt}\n    Recorded: {recorded}\n"
}

fn describe_installment(sale: SaleId?, number: Int) -> Text {
  if sale is some(id) { "installment {number} of sale {id}" } else { "installment {number}" }
}

table describe_listing(times: Int) -> Text {
  0    => "not listed"
  1    => "listed once"
  else => "listed {times} times"
}

fn describe_figure(figure: Figure) -> Text {
  match figure {
    :amount(amount) => reais(amount)
    :percent(rate) => percent(rate)
    :date(date) => day(date)
    :days(count) => days(count)
  }
}

// Answers the merchant's own question, which is whether any money is missing.
fn describe_shortfall(payout: Payout, record: Record) -> Text? {
  recorded = (try record.deposits).sum(deposit => deposit.amount)
  outcome = describe_outcome(try comparison.shortfall(payout, record))
  "The bank's deposits come to {reais(recorded)}, which is {outcome}."
}

fn describe_outcome(short: Reais) -> Text {
  if short > 0 {
    "{reais(short)} short"
  } else if short < 0 {
    "{reais(-short)} too much"
  } else {
    "the right total"
  }
}

fn installments_left_out(payout: Payout, record: Record) -> List<Text> {
  lines = record.installments else return ["installments"]
  var gaps = Step.all.filter_map(step => figure_left_out(lines, step))
  unlisted = comparison.count_left_out(payout, record, lines)
  if unlisted > 0 {
    gaps.push("{wording.installments(unlisted)} outside the statement")
  }

  gaps
}

fn figure_left_out(lines: [Line], step: Step) -> Text? {
  missing = lines.count(line => comparison.recorded_figure(line, step) is none)
  if missing == 0 { return none }
  if missing == lines.size { step.title } else { "{step.title} ({missing} of {lines.size})" }
}

fn deposits_left_out(payout: Payout, record: Record) -> List<Text> {
  if record.deposits is none { return ["deposits"] }

  period = record.period()
  var gaps = List<Text>()
  if period.from is some(first) and payout.deposits.any(due => period.starts_after(due.date)) {
    gaps.push("deposits before {day(first)}")
  }

  if period.through is some(last) and payout.deposits.any(due => period.ends_before(due.date)) {
    gaps.push("deposits after {day(last)}")
  }

  gaps
}
