// Values as support staff type them on the command line, or in a sales file.
import time { Date }
import ./money { Reais }
import ./payout { EarlyRequest, SaleAmount }
import ./split { Count }

pub const amount_hint = "must be above zero, and written like 1234.56, 1234,56 or 1.234,56"

pub data TypedAmount { amount: SaleAmount }

pub TypedAmount is Shown, FromText {
  misfit = amount_hint

  fn text(self) -> Text { "{@amount}" }

  // "1.000" is refused, since it's a thousand reais to a Brazilian and one real to a computer.
  fn read(text: Str) -> TypedAmount? {
    (whole, fraction) = if text.has(',') { text.cut(',') } else { text.cut('.') }
    centavos = fraction else "00"
    if not is_whole_number(whole) or not is_digits(centavos) or centavos.size > 2 { return none }

    amount = try Reais.read("{whole.replace(".", "")}.{centavos}")
    TypedAmount { amount: try SaleAmount.of(amount) }
  }
}

fn is_digits(text: Str) -> Bool {
  not text.is_empty() and text.bytes.all(byte => byte.is_digit())
}

// Accepts plain digits, or thousands that are separated by points.
fn is_whole_number(text: Str) -> Bool {
  (head, some(tail)) = text.cut('.') else return is_digits(text)
  is_digits(head)
    and head.size <= 3
    and tail.split('.').all(group => is_digits(group) and group.size == 3)
}

pub data TypedRequest { request: EarlyRequest }

pub TypedRequest is Shown, FromText {
  misfit = "must be written like 3:2027-01-20, or 2-3:2027-01-20 for several installments"

  fn text(self) -> Text { "{@request.first}-{@request.last}:{@request.date}" }

  fn read(text: Str) -> TypedRequest? {
    (numbers, date) = text.cut(':')
    (from, to) = numbers.cut('-')
    first = try read_count(from)
    last = try read_count(to else from)
    if first > last { return none }

    TypedRequest { request: EarlyRequest { first, last, date: try Date.parse(try date) } }
  }
}

pub fn read_count(text: Str) -> Count? { Count.of(try text.to_int()) }
