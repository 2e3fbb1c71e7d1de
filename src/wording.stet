// How figures are written for support staff. Numbers have the Brazilian separators.
import time { Date }
import ./money { Rate, Reais }

const weekdays = ["Mon", "Tue", "Wed", "Thu", "Fri", "Sat", "Sun"]

pub fn reais(amount: Reais) -> Text { "R$ {swap_separators(amount.text().with_commas())}" }

pub fn percent(rate: Rate) -> Text { "{swap_separators(rate.text().without_trailing_zeros())}%" }

pub fn day(date: Date) -> Text { "{weekdays[date.weekday() - 1]} {date}" }

pub fn days(count: Int) -> Text { count.with_noun("day", "days") }

fn swap_separators(number: Str) -> Text {
  number.split('.').map(part => part.replace(",", ".")).join(",")
}

expect reais(1_234_567.80) == "R$ 1.234.567,80"
expect reais(0.05) == "R$ 0,05"
expect percent(2.99) == "2,99%"
expect percent(100) == "100%"
expect percent(0) == "0%"
expect day(Date { year: 2027, month: 2, day: 7 }) == "Sun 2027-02-07"
