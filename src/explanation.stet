// Explains a payout, deposit by deposit, in words that can be read out to the merchant.
pub module

import printf
import time { Date }
import ./calendar { Calendar }
import ./money { Amount, Reais }
import ./payout { Installment, Payout, Sale }
import ./wording { day, days, percent, reais }

// With `on`, only that day's deposit is shown and totaled, but the warnings still cover every day.
pub fn explain(payout: Payout, on: Date? = none) -> Text {
  // It ends with a warning whenever a due date or a payment is later than the calendar reaches.
  claim every installment in payout.installments {
    (payout.calendar.reaches(installment.due_on) and payout.calendar.reaches(installment.paid_on))
      or ends_with_warning(result)
  }

  var sections: List<Text> = [describe_terms(payout)]
  sections.append(describe_deposits(payout, on))

  // A calendar that stops short would make a correct deposit look like the bank's mistake.
  warnings = missing_years_warning(payout) + short_year_warning(payout)
  if not warnings.is_empty() { sections.push(warnings) }
  sections.join("\n")
}

// States every term that was used, since the contract may have left some to their defaults.
fn describe_terms(payout: Payout) -> Text {
  contract = payout.contract
  var text = describe_sales(payout)
  text += match contract.schedule {
    :days(intervals) => "  Installments are due {days(intervals.first)} after the sale, and then every {days(intervals.then)}.\n"
    :monthly => "  Installments are due monthly, on the sale's day of the month.\n"
  }

  text + "  Fees and discounts are rounded {contract.rounding.description}.\n"
}

fn describe_sales(payout: Payout) -> Text {
  place = payout.contract.remainder.description
  if payout.has_ids() {
    return "{wording.sales(payout.sales.size)}\n  Leftover centavos go {place}.\n"
  }

  sale = payout.sales[0]
  count = wording.installments(sale.installments)
  text = "Sale of {reais(sale.amount)} on {day(sale.date)}, in {count}\n"
  leftover = Reais.units(sale.amount.units % sale.installments)
  if leftover > 0 { "{text}  The leftover {reais(leftover)} goes {place}.\n" } else { text }
}

// Returns a section for each deposit that's shown, and one for their totals.
fn describe_deposits(payout: Payout, on: Date?) -> List<Text> {
  by_date = payout.installments.group_by(installment => installment.paid_on)
  totaled = match on {
    some(date) => by_date.get(date) else return ["No deposit on {day(date)}.\n"]
    none => payout.installments
  }

  // No amount is larger than all the sales' total, so its width lines them all up.
  width = reais(payout.sales.sum(sale => sale.amount)).size
  sales = Map.of(payout.sales, sale => (sale.id, sale))
  var sections = List<Text>()
  for deposit in payout.deposits.filter(deposit => on is none or deposit.date == on) {
    var section = "Deposit of {reais(deposit.amount)} on {day(deposit.date)}\n"
    for installment in by_date.get(deposit.date) else panic("a deposit has an installment") {
      sale = sales.get(installment.sale) else panic("an installment has a sale")
      section += describe_installment(installment, sale, payout.calendar, width)
    }

    sections.push(section)
  }

  is_whole_sale = on is none and not payout.has_ids()
  sections.push(
    describe_totals(totaled, if is_whole_sale { "sale" } else { "shares of sales" }, width)
  )
  sections
}

fn describe_installment(
  installment: Installment,
  sale: Sale,
  calendar: Calendar,
  width: Size,
) -> Text {
  var text = "  Installment {installment.number} of {sale.installments}"
  if sale.id is some(id) {
    text += " of sale {id} ({reais(sale.amount)} on {day(sale.date)})"
  }

  text += "\n"
  for note in date_notes(installment, calendar) { text += "    {note}\n" }

  text += row(width, " ", installment.gross, "share of the sale")
  text += row(width, "-", installment.fee, describe_fee(installment))
  if installment.days_early() > 0 {
    rate = "{percent(installment.discount_percent)} a month"
    basis = "{reais(installment.after_fee())} for {days(installment.days_early())}"
    text += row(width, "-", installment.discount, "early-payment discount, {rate} on {basis}")
  }

  text + row(width, "=", installment.net(), "net")
}

fn describe_fee(installment: Installment) -> Text {
  rate = "card fee, {percent(installment.fee_percent)}"
  if installment.fixed_fee > 0 {
    "{rate} plus a fixed {reais(installment.fixed_fee)}"
  } else {
    rate
  }
}

fn date_notes(installment: Installment, calendar: Calendar) -> List<Text> {
  var notes: List<Text> = [
    "Due on {describe_move(installment.scheduled_on, installment.due_on, calendar)}.",
  ]
  if installment.requested_on is some(requested) {
    notes.push(
      if installment.days_early() > 0 {
        "Paid early by request, on {describe_move(requested, installment.paid_on, calendar)}."
      } else {
        "Requested for {day(requested)}, which gains no days, so there's no discount."
      }
    )
  }

  notes
}

// Gives a date, and the reasons if it was moved there from an earlier one.
fn describe_move(from: Date, to: Date, calendar: Calendar) -> Text {
  if from == to { return day(to) }

  var reasons = from.through(to).filter(date => date != to).map(date => why_closed(date, calendar))
  reasons.dedup()
  "{day(to)}, moved from {day(from)} ({reasons.join(", ")})"
}

fn why_closed(date: Date, calendar: Calendar) -> Text {
  name = calendar.holidays.get(date) else return "weekend"
  if name.is_empty() { "holiday" } else { printf.replace_control_chars(name) }
}

fn describe_totals(installments: [Installment], gross_label: Str, width: Size) -> Text {
  discounts = installments.sum(installment => installment.discount)
  "In all\n"
    + row(width, " ", installments.sum(installment => installment.gross), gross_label)
    + row(width, "-", installments.sum(installment => installment.fee), "card fees")
    + row(width, "-", discounts, "early-payment discounts")
    + row(width, "=", installments.sum(installment => installment.net()), "deposited")
}

fn row(width: Size, sign: Str, amount: Amount, label: Str) -> Text {
  "    {sign} {reais(amount).pad_start(width)}  {label}\n"
}

fn missing_years_warning(payout: Payout) -> Text {
  claim result.is_empty() or ends_with_warning(result)
  claim if result.is_empty() {
    every installment in payout.installments {
      payout.calendar.covers(installment.paid_on.year)
        and payout.calendar.covers(installment.due_on.year)
    }
  }

  var years = Set<Int>()
  for at, installment in payout.installments {
    invariant every done in payout.installments[..at] {
      years.has(done.paid_on.year) and years.has(done.due_on.year)
    }

    years.extend([installment.paid_on.year, installment.due_on.year])
  }

  missing = years.keys().filter(year => not payout.calendar.covers(year)).sorted()
  if missing.is_empty() { return "" }

  listed = missing.map(year => "{year}").join(", ")
  calendar_warning("in {listed}")
}

// The years after the latest holiday's have no holidays, so `missing_years_warning` names those.
fn short_year_warning(payout: Payout) -> Text {
  latest = payout.calendar.latest_holiday() else return ""
  is_short = payout.installments.any(installment => {
    [installment.paid_on, installment.due_on].any(
      date => date.year == latest.year and date.month > latest.month
    )
  })

  if is_short { calendar_warning("after {latest}") } else { "" }
}

fn calendar_warning(period: Str) -> Text {
  "Warning: the calendar lists no holidays {period}, so dates and discounts may be wrong.\n"
}

spec fn ends_with_warning(text: [u8]) -> Bool {
  text.ends_with(", so dates and discounts may be wrong.\n")
}
