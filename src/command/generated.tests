// The command, on generated sales and a generated bank's books for them.
import json
import time { Date }
import server/scenarios { CommandResult }
import ../bank
import ../explanation
import ../model
import ../payout { Payout, Sale }
import ../verdict
import ../wording
import ./tool { Files, empty_period, refused, run_tool }

// The options that staff would type for a sale.
fn typed_options(entered: Sale) -> Text {
  amount = wording.reais(entered.amount).trim_prefix("R$ ")
  early = entered.early.map(asked => "--early {asked.first}-{asked.last}:{asked.date}").join(" ")
  "--date {entered.date} --amount {amount} --installments {entered.installments} {early}"
}

fn typed_line(entered: Sale) -> Text {
  early = entered.early.map(asked => "{asked.first}-{asked.last}:{asked.date}").join(" ")
  "{entered.id else ""};{entered.date};{entered.amount};{entered.installments};{early}\n"
}

// Runs the command on the payout's contract and calendar, and on a bank's books for it.
fn expect_own_report(options: Str, sales: Text?, rebuilt: Payout, seed: u64, on: Date? = none) {
  books = bank.keep_books(rebuilt, seed)
  result = run_tool(options, Files {
    contract: json.encode(rebuilt.contract),
    holidays: rebuilt.calendar.holidays.map((date, _) => "{date}\n").join(""),
    sales,
    record: json.encode(books.record),
  })

  if books.are_blank() {
    expect result == refused(empty_period)
    return
  }

  of_day = on.map(date => "{bank.said_of_day(rebuilt, books.record, date)}\n") else ""
  expect result == CommandResult {
    exit_code: if books.mistake is none { 0 } else { 1 },
    stdout: "{explanation.explain(rebuilt, on)}\n{of_day}{verdict.of(rebuilt, books.record).text}",
  }
}

test "any sale gets its own report, and exits with 1 just if the bank erred" (seed: u64)
    with scenarios {
  rebuilt = model.rebuilt(model.busy_case(seed))
  expect_own_report(typed_options(rebuilt.sales[0]), none, rebuilt, seed)
}

test "any file of sales gets its own report, and the truth about any one day" (seed: u64)
    with scenarios {
  rebuilt = model.busy_bundle(seed)
  lines = rebuilt.sales.map(entered => typed_line(entered))
  on = bank.day_to_show(rebuilt, bank.keep_books(rebuilt, seed), seed)
  sales = "id;date;amount;installments;early\n{lines.join("")}"
  expect_own_report("", sales, rebuilt, seed)
  expect_own_report("--on {on}", sales, rebuilt, seed, on)
}
