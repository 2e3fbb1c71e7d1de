// The bank's recorded calculation. It may be wrong in any way, so this checks only its form.
pub module

import format
import json { Json }
import time { Date }
import ./deposits { Deposit }
import ./money { Amount, Percent }
import ./payout { SaleId }
import ./period { Period }
import ./split { Count }
import ./thousands

// The bank's figures for one installment. Those that it didn't record are left out.
pub data Line {
  sale: SaleId? = none,  // Given if, and only if, the sales have ids.
  number: Count,
  gross: Amount? = none,
  fee_percent: Percent? = none,
  fee: Amount? = none,
  due_on: Date? = none,
  paid_on: Date? = none,
  days_early: Int? = none,
  discount_percent: Percent? = none,
  discount: Amount? = none,
  net: Amount? = none,
}

pub type Deposits = List<Deposit>
  where it.sum(deposit => deposit.amount.units) <= Int.max_value(), "add up to too much"

// A list that's given is taken to be complete, so that something missing from it is a difference.
// Deposits, and the installments of many sales, have to be complete only for the period.
pub data Record {
  installments: List<Line>? = none,
  deposits: Deposits? = none,
  deposits_from: Date? = none,     // For a statement that starts after the first deposit was due.
  deposits_through: Date? = none,  // For a statement that ends before the last deposit is due.
}
  where flaw(installments, deposits, Period { from: deposits_from, through: deposits_through })
    is none

pub fn Record.period(self) -> Period { Period { from: @deposits_from, through: @deposits_through } }

// Says why these can't be a Record's fields.
fn flaw(installments: List<Line>?, deposits: Deposits?, period: Period) -> LogLine? {
  if deposits is none and not has_figure(installments) {
    "has no figure to compare. It needs \"installments\" or \"deposits\", and the installments' numbers aren't enough"
  } else if period.ends_before_it_starts() {
    "has a \"deposits_through\" that's before its \"deposits_from\""
  } else if deposits is some(listed) and listed.any(deposit => period.starts_after(deposit.date)) {
    "has a deposit before \"deposits_from\""
  } else if deposits is some(listed) and listed.any(deposit => period.ends_before(deposit.date)) {
    "has a deposit after \"deposits_through\""
  } else {
    none
  }
}

// Whether a figure counts for a given payout is decided later, in
// comparison/nothing_to_compare.stet.
fn has_figure(installments: List<Line>?) -> Bool {
  installments is some(lines)
    and lines.any(line => line != Line { sale: line.sale, number: line.number })
}

// An unknown name is refused, since a misspelled figure would otherwise go unchecked.
pub fn parse(text: Str) -> Record fails json.Error {
  // Unlike in `contract.parse`, this comes before decoding. A deposit of 1.251 is likely to mean
  // thousands, and decoding would only call it too precise.
  check_as_written(text)
  json.decode_strict<Written>(text).record()
}

// Looks for the mistakes that decoding would hide. The parsed document is large, so it's kept to
// this function, and is freed before decoding starts. Using it any later would take a full record
// of 300000 sales from 3.5 GB to 4 GB.
fn check_as_written(text: Str) fails json.Error {
  // A repeated name is left to `decode_strict`, which says where it is.
  document = json.parse_with(text, json.Options { allow_duplicates: true })
  check_amounts(document.at("installments"), ["gross", "fee", "discount", "net"])
  check_amounts(document.at("deposits"), ["amount"])
  check_no_null_sale(document.at("installments"))
}

fn check_amounts(list: json.Node, names: [Str]) {
  :list(items) = list.value() else return
  for item in items {
    for name in names { thousands.check(item.at(name)) }
  }
}

// Once it's decoded, a null would pass for a single sale's line, which can't have the name at all.
fn check_no_null_sale(list: json.Node) {
  :list(items) = list.value() else return
  for item in items {
    sale = item.at("sale")
    if sale.value() is :null { fail sale.error("can't be null") }
  }
}

// This replaces Stet's own reader, so that every way of decoding goes through `parse`, even for a
// Record that's inside a caller's own type.
pub Record is Json {
  fn put_to(self, edit out: json.Out, depth: format.Levels) {
    Json.put_to(Written.of_record(self), edit out, depth)
  }

  fn get_from<I: format.Reader of json.In>(edit input: I, _: format.Levels) -> Record? {
    parsed: Record? = try input.json(text => some(parse(text) catch _ { none }))
    input.read_or_unfit(parsed, "isn't a valid record. record.parse says why")
  }
}

// The language forces this copy of Record's fields, for the reason that's given at contract.stet's
// `Written`. A new field goes here and in both conversions.
data Written is Json {
  installments: List<Line>?,
  deposits: Deposits?,
  deposits_from: Date?,
  deposits_through: Date?,
}

fn Written.record(take self) -> Record fails json.Error {
  period = Period { from: @deposits_from, through: @deposits_through }
  if flaw(@installments, @deposits, period) is some(reason) { fail json.Error { path: "", reason } }

  Record {
    installments: @installments,
    deposits: @deposits,
    deposits_from: @deposits_from,
    deposits_through: @deposits_through,
  }
}

fn Written.of_record(record: Record) -> Written {
  Written {
    installments: record.installments,
    deposits: record.deposits,
    deposits_from: record.deposits_from,
    deposits_through: record.deposits_through,
  }
}
