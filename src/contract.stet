// The terms that a merchant has agreed to, including the fee table.
pub module

import format
import json { Json }
import time { Date }
import ./money { Amount, Percent, Rounding }
import ./split { Count, Remainder }
import ./thousands

// The card fee on sales that have between `from` and `to` installments, inclusive.
pub data FeeBand { from: Count, to: Count, percent: Percent }
  where from <= to, "has a \"from\" that's above its \"to\""

fn FeeBand.covers(self, count: Int) -> Bool { @from <= count <= @to }

fn are_disjoint(bands: [FeeBand]) -> Bool {
  every i in 0..bands.size {
    every j in 0..i { bands[i].to < bands[j].from or bands[j].to < bands[i].from }
  }
}

pub type FeeTable = List<FeeBand> where are_disjoint(it), "has two bands that overlap"

pub type Days = Int where it >= 1, "must be at least 1"

// The days from the sale to the first installment, and then from each one to the next.
pub data Intervals { first: Days, then: Days }

pub type Schedule =
  | days(Intervals)
  | monthly  // On the sale's day of the month, or on the last day of a month that's too short.

pub Schedule is Json { tag = :member("type") }

// Whether the schedule puts this installment on `date`.
pub spec fn Schedule.gives(self, sold_on: Date, number: Int, date: Date) -> Bool {
  match self {
    :days(intervals) =>
      date.day_number() - sold_on.day_number() == intervals.first + intervals.then * (number - 1)
    :monthly => (date.year - sold_on.year) * 12 + date.month - sold_on.month == number
      and date.day == min(sold_on.day, time.days_in_month(date.year, date.month))
  }
}

// Returns an installment's date before weekends and holidays are considered, or none if that's past
// the year 9999. It counts from the sale, so a short month doesn't shift the later installments.
pub fn Schedule.date_of(self, sold_on: Date, number: Count) -> Date? {
  // It finds the schedule's date if there is one, and no other.
  claim every date: Date { (result == date) == @gives(sold_on, number, date) }

  // Nothing is due on or before the day of the sale.
  claim if result is some(date) { date > sold_on }

  match self {
    :days(intervals) => {
      days = i128(intervals.first) + i128(intervals.then) * (number - 1)
      sold_on.plus_days(try Int.of(days))
    }
    :monthly => sold_on.plus_months(number)
  }
}

// A later installment is never scheduled for the same day as an earlier one, or before it.
pub proof fn dates_rise(schedule: Schedule, sold_on: Date, earlier: Count, later: Count) {
  require earlier < later
  claim if schedule.date_of(sold_on, later) is some(second) {
    schedule.date_of(sold_on, earlier) is some(first) and first < second
  }
}

pub data Contract {
  fees: FeeTable,
  remainder: Remainder,
  schedule: Schedule = :days(Intervals { first: 30, then: 30 }),
  rounding: Rounding = :half_up,
  early_percent_per_month: Percent? = none,  // None if the contract doesn't offer early payment.
  fixed_fee: Amount = 0,  // Charged once on each sale, beside the fee table's percentage.
}

pub fn Contract.fee_percent(self, count: Count) -> Percent? {
  claim every band in @fees {
    if band.from <= count <= band.to { result == band.percent }
  }

  claim (result is none) == @fees.all(band => count < band.from or band.to < count)

  @fees.first_where(band => band.covers(count))?.percent
}

// An unknown name is refused, since a misspelled term would otherwise take its default.
pub fn parse(text: Str) -> Contract fails json.Error {
  written = json.decode_strict<Written>(text)

  // Unlike in `record.parse`, this comes after decoding, so any other mistake is named first. That
  // includes a fraction of a centavo, as in 1.251, which is the likelier slip in a fee of a few
  // reais.
  thousands.check_unless_below_one(json.parse(text).at("fixed_fee"))
  written.contract()
}

// Stet's own reader would take 1.250 for R$ 1,25, and it's used even on a Contract that's inside a
// caller's own type. This replaces it, so that every way of decoding goes through `parse`.
pub Contract is Json {
  fn put_to(self, edit out: json.Out, depth: format.Levels) {
    Json.put_to(Written.of_contract(self), edit out, depth)
  }

  fn get_from<I: format.Reader of json.In>(edit input: I, _: format.Levels) -> Contract? {
    parsed: Contract? = try input.json(text => some(parse(text) catch _ { none }))
    input.read_or_unfit(parsed, "isn't a valid contract. contract.parse says why")
  }
}

// The language forces this copy of Contract's fields. A type has only one reader and writer for
// JSON, and Contract's are replaced above, so it takes a second type to get Stet's own. Nor can one
// type be spread into another, so a new field goes here and in both conversions.
data Written is Json {
  fees: FeeTable,
  remainder: Remainder,
  schedule: Schedule = defaults.schedule,
  rounding: Rounding = defaults.rounding,
  early_percent_per_month: Percent?,
  fixed_fee: Amount = defaults.fixed_fee,
}

// Only its fields that have defaults are read.
const defaults = Contract { fees: [], remainder: :first }

fn Written.contract(take self) -> Contract {
  Contract {
    fees: @fees,
    remainder: @remainder,
    schedule: @schedule,
    rounding: @rounding,
    early_percent_per_month: @early_percent_per_month,
    fixed_fee: @fixed_fee,
  }
}

fn Written.of_contract(contract: Contract) -> Written {
  Written {
    fees: contract.fees,
    remainder: contract.remainder,
    schedule: contract.schedule,
    rounding: contract.rounding,
    early_percent_per_month: contract.early_percent_per_month,
    fixed_fee: contract.fixed_fee,
  }
}
