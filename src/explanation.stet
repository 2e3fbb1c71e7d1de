// Explains a payout, deposit by deposit, in words that can be read out to the merchant.
pub module

import printf
import time { Date }
import ./calendar { Calendar }
import ./money { Amount, Reais }
import ./payout { Installment, Payout }
import ./wording { day, days, percent, reais }

pub fn explain(payout: Payout) -> Text {
  // It ends with a warning whenever a due date or a payment is later than the calendar reaches.
  claim every installment in payout.installments {
    (payout.calendar.reaches(installment.due_on) and payout.calendar.reaches(installment.paid_on))
      or ends_with_warning(result)
  }

  var sections: List<Text> = [describe_terms(payout)]
  by_date = payout.installments.group_by(installment => installment.paid_on)
  for deposit in payout.deposits {
    var section = "Deposit of {reais(deposit.amount)} on {day(deposit.date)}\n"
    for installment in by_date.get(deposit.date) else panic("a deposit has an installment") {
      section += describe_installment(installment, payout)
    }

    sections.push(section)
  }

  sections.push(describe_totals(payout))

  // A calendar that stops short would make a correct deposit look like the bank's mistake.
  warnings = missing_years_warning(payout) + short_year_warning(payout)
  if not warnings.is_empty() { sections.push(warnings) }
  sections.join("\n")
}

// States every term that was used, since the contract may have left some to their defaults.
fn describe_terms(payout: Payout) -> Text {
  sale = payout.sales[0]
  contract = payout.contract
  count = wording.installments(sale.installments)
  var text = "Sale of {reais(sale.amount)} on {day(sale.date)}, in {count}\n"

  leftover = Reais.units(sale.amount.units % sale.installments)
  if leftover > 0 {
    text += "  The leftover {reais(leftover)} goes {contract.remainder.description}.\n"
  }

  text += match contract.schedule {
    :days(intervals) => "  Installments are due {days(intervals.first)} after the sale, and then every {days(intervals.then)}.\n"
    :monthly => "  Installments are due monthly, on the sale's day of the month.\n"
  }

  text + "  Fees and discounts are rounded {contract.rounding.description}.\n"
}

fn describe_installment(installment: Installment, payout: Payout) -> Text {
  var text = "  Installment {installment.number} of {payout.sales[0].installments}\n"
  for note in date_notes(installment, payout.calendar) { text += "    {note}\n" }

  text += row(payout, " ", installment.gross, "share of the sale")
  text += row(payout, "-", installment.fee, "card fee, {percent(installment.fee_percent)}")
  if installment.days_early() > 0 {
    rate = "{percent(installment.discount_percent)} a month"
    basis = "{reais(installment.after_fee())} for {days(installment.days_early())}"
    text += row(payout, "-", installment.discount, "early-payment discount, {rate} on {basis}")
  }

  text + row(payout, "=", installment.net(), "net")
}

fn date_notes(installment: Installment, calendar: Calendar) -> List<Text> {
  var notes: List<Text> = [
    "Due on {describe_move(installment.scheduled_on, installment.due_on, calendar)}.",
  ]
  if installment.requested_on is some(requested) {
    notes.push(
      if installment.days_early() > 0 {
        "Paid early by request, on {describe_move(requested, installment.paid_on, calendar)}."
      } else {
        "Requested for {day(requested)}, which gains no days, so there's no discount."
      }
    )
  }

  notes
}

// Gives a date, and the reasons if it was moved there from an earlier one.
fn describe_move(from: Date, to: Date, calendar: Calendar) -> Text {
  if from == to { return day(to) }

  var reasons = from.through(to).filter(date => date != to).map(date => why_closed(date, calendar))
  reasons.dedup()
  "{day(to)}, moved from {day(from)} ({reasons.join(", ")})"
}

fn why_closed(date: Date, calendar: Calendar) -> Text {
  name = calendar.holidays.get(date) else return "weekend"
  if name.is_empty() { "holiday" } else { printf.replace_control_chars(name) }
}

fn describe_totals(payout: Payout) -> Text {
  "In all\n"
    + row(payout, " ", payout.sales[0].amount, "sale")
    + row(payout, "-", payout.installments.sum(installment => installment.fee), "card fees")
    + row(
      payout,
      "-",
      payout.installments.sum(installment => installment.discount),
      "early-payment discounts",
    )
    + row(payout, "=", payout.deposits.sum(deposit => deposit.amount), "deposited")
}

// No amount is larger than the sale, so its width lines them all up.
fn row(payout: Payout, sign: Str, amount: Amount, label: Str) -> Text {
  "    {sign} {reais(amount).pad_start(reais(payout.sales[0].amount).size)}  {label}\n"
}

fn missing_years_warning(payout: Payout) -> Text {
  claim result.is_empty() or ends_with_warning(result)
  claim if result.is_empty() {
    every installment in payout.installments {
      payout.calendar.covers(installment.paid_on.year)
        and payout.calendar.covers(installment.due_on.year)
    }
  }

  var years = Set<Int>()
  for at, installment in payout.installments {
    invariant every done in payout.installments[..at] {
      years.has(done.paid_on.year) and years.has(done.due_on.year)
    }

    years.extend([installment.paid_on.year, installment.due_on.year])
  }

  missing = years.keys().filter(year => not payout.calendar.covers(year)).sorted()
  if missing.is_empty() { return "" }

  listed = missing.map(year => "{year}").join(", ")
  calendar_warning("in {listed}")
}

// The years after the latest holiday's have no holidays, so `missing_years_warning` names those.
fn short_year_warning(payout: Payout) -> Text {
  latest = payout.calendar.latest_holiday() else return ""
  is_short = payout.installments.any(installment => {
    [installment.paid_on, installment.due_on].any(
      date => date.year == latest.year and date.month > latest.month
    )
  })

  if is_short { calendar_warning("after {latest}") } else { "" }
}

fn calendar_warning(period: Str) -> Text {
  "Warning: the calendar lists no holidays {period}, so dates and discounts may be wrong.\n"
}

spec fn ends_with_warning(text: [u8]) -> Bool {
  text.ends_with(", so dates and discounts may be wrong.\n")
}
