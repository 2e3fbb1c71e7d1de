// Reads a merchant's sales from a file that has one on each line.
pub module

import time { Date }
import ./payout { Sale, SaleId, Sales }
import ./typed { TypedAmount, TypedRequest }

const header = "id;date;amount;installments;early"

pub table Mistake | message: Str {
  header          | "expected the header {header}"
  fields          | "expected five fields, with a ; between each two"
  id              | "the id {payout.id_hint}"
  repeated_id     | "the id is on an earlier line too"
  date            | "the date must be written like 2027-01-07"
  amount          | "the amount {typed.amount_hint}"
  installments    | "the installments must be a whole number, and at least 1"
  early           | "early requests must be written like 3:2027-01-20 or 2-3:2027-01-20"
}

pub type Refusal = bad_line(line_number: Int, Mistake) | no_sales | total_too_large

pub Refusal is Shown {
  fn text(self) -> Text {
    match self {
      :bad_line(line_number, mistake) => "line {line_number}: {mistake.message}"
      :no_sales => "the file has no sales"
      :total_too_large => "the sales add up to too much"
    }
  }
}

// After the header, a line is like "A17;2027-01-07;1.000,00;3;2:2027-01-20 3:2027-02-10".
pub fn parse(text: Str) -> Sales fails Refusal {
  // No sale is lost or made up: each line that isn't blank gives one, apart from the header.
  claim if succeeds {
    result.size == text.lines().count(line => not line.trim().is_empty()) - 1
  }

  var sales = List<Sale>(), ids = Set<SaleId?>(), has_header = false
  for index, line in text.lines() {
    invariant text.lines()[..index].count(done => not done.trim().is_empty())
      == sales.size + if has_header { 1 } else { 0 }

    if line.trim().is_empty() { continue }

    fields = line.split(';').map(field => field.trim())
    if not has_header {
      if fields.join(";") != header { fail Refusal.bad_line(index + 1, :header) }
      has_header = true
      continue
    }

    sale = read_sale(fields) catch mistake { fail Refusal.bad_line(index + 1, mistake) }
    if ids.has(sale.id) { fail Refusal.bad_line(index + 1, :repeated_id) }
    ids.add(sale.id)
    sales.push(sale)
  }

  if sales.is_empty() { fail Refusal.no_sales }
  if sales.sum(sale => i128(sale.amount.units)) > Int.max_value() { fail Refusal.total_too_large }
  sales
}

fn read_sale(fields: [Str]) -> Sale fails Mistake {
  [id, date, amount, installments, early] = fields else fail Mistake.fields
  Sale {
    id: SaleId.of(id) else fail Mistake.id,
    date: Date.parse(date) else fail Mistake.date,
    amount: TypedAmount.read(amount)?.amount else fail Mistake.amount,
    installments: typed.read_count(installments) else fail Mistake.installments,
    early: early.words().map(word => TypedRequest.read(word)?.request else fail Mistake.early),
  }
}
