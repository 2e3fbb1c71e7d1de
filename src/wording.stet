// How figures are written for support staff. Numbers have the Brazilian separators.
import time { Date }
import ./money { Rate, Reais }

const weekdays = ["Mon", "Tue", "Wed", "Thu", "Fri", "Sat", "Sun"]

pub fn reais(amount: Reais) -> Text { "R$ {swap_separators(amount.text().with_commas())}" }

pub fn percent(rate: Rate) -> Text { "{swap_separators(rate.text().without_trailing_zeros())}%" }

pub fn day(date: Date) -> Text { "{weekdays[date.weekday() - 1]} {date}" }

pub fn days(count: Int) -> Text { counted(count, "day") }

pub fn installments(count: Int) -> Text { counted(count, "installment") }

pub fn sales(count: Int) -> Text { counted(count, "sale") }

// `with_noun` would write "1,069 days", which a Brazilian reads as about one.
fn counted(count: Int, noun: Str) -> Text {
  if count == 1 { "1 {noun}" } else { "{count} {noun}s" }
}

fn swap_separators(number: Str) -> Text {
  number.split('.').map(part => part.replace(",", ".")).join(",")
}

expect reais(1_234_567.80) == "R$ 1.234.567,80"
expect reais(0.05) == "R$ 0,05"
expect percent(2.99) == "2,99%"
expect percent(100) == "100%"
expect percent(0) == "0%"
expect [days(1), days(1069), installments(0)] == ["1 day", "1069 days", "0 installments"]
expect day(Date { year: 2027, month: 2, day: 7 }) == "Sun 2027-02-07"
