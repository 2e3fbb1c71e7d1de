// These tests run the real main on a simulated machine.
import json
import server/scenarios { CommandResult, run_command, write_file }
import ./bank
import ./model
import ./samples
import ./wording

const files = "--contract contract.json --holidays holidays.txt"
const sale = "--date 2027-01-07 --amount 1.000,00 --installments 3 {files}"

fn with_tool(scene: fn()) {
  inputs = [
    ("contract.json", samples.contract_text.bytes),
    ("holidays.txt", samples.holidays_text.bytes),
    ("sales.csv", samples.sales_text.bytes),
  ]
  scenarios.run(main, autostart: false, files: inputs, scene)
}

fn refused(message: Str) -> CommandResult {
  CommandResult { exit_code: 2, stderr: "payout-check: {message}\n" }
}

test "a mistyped option is refused" with scenarios {
  with_tool(() => {
    result = run_command("--date 2027-01-07 --amount 1.000 --installments 3 {files}")
    expect result.exit_code == 2 and result.stdout == ""
    expect result.stderr.contains("--amount") and result.stderr.contains("1.234,56")
    expect run_command("--date 2027-01-07 --amount 10 --installments 0 {files}").exit_code == 2
  })
}

test "a second calendar can't replace the first, and lose its holidays" with scenarios {
  with_tool(() => {
    write_file("city.txt", "2027-01-25 Aniversário de São Paulo\n")
    expect run_command("{sale} --holidays city.txt")
      == refused("--holidays was given twice (see --help)")
  })
}

test "no option that takes one value may be given twice" with scenarios {
  (option, value) = each(
    ("--date", "2027-01-08"),
    ("--amount", "5"),
    ("--installments", "2"),
    ("--contract", "contract.json"),
    ("--record", "bank.json"),
  )
  with_tool(() => {
    write_file("bank.json", samples.record_text)
    expect run_command("{sale} --record bank.json {option} {value}")
      == refused("{option} was given twice (see --help)")
  })
}

test "a bad file is refused, by its option" with scenarios {
  with_tool(() => {
    expect run_command(sale.replace("holidays.txt", "x"))
      == refused(`--holidays: "x": no such file or folder`)

    write_file("holidays.txt", "2027-01-01\n25/12/2027\n")
    expect run_command(sale) == refused(
      "--holidays: line 2 should start with a date, as in 2027-12-25 Natal, "
        + "and have no other number that could be a day"
    )

    write_file("contract.json", `{"fees": []}`)
    expect run_command(sale) == refused(`--contract: "remainder": is needed`)
  })
}

const empty_period =
  "--record: has no figure to compare, since nothing was due or paid in its period"

// The options that staff would type for a sale.
fn typed_options(entered: Sale) -> Text {
  amount = wording.reais(entered.amount).trim_prefix("R$ ")
  early = entered.early.map(asked => "--early {asked.first}-{asked.last}:{asked.date}").join(" ")
  "--date {entered.date} --amount {amount} --installments {entered.installments} {early}"
}

// Runs the command on the payout's contract and calendar, and on a bank's books for it.
fn expect_own_report(options: Str, rebuilt: payout.Payout, seed: u64, on: Date? = none) {
  books = bank.keep_books(rebuilt, seed)
  write_file("contract.json", json.encode(rebuilt.contract))
  write_file("holidays.txt", rebuilt.calendar.holidays.map((date, _) => "{date}\n").join(""))
  write_file("bank.json", json.encode(books.record))
  result = run_command("{options} {files} --record bank.json")
  if books.are_blank() {
    expect result == refused(empty_period)
    return
  }

  of_day = on.map(date => "{bank.said_of_day(rebuilt, books.record, date)}\n") else ""
  expect result == CommandResult {
    exit_code: if books.mistake is none { 0 } else { 1 },
    stdout: "{explanation.explain(rebuilt, on)}\n{of_day}{verdict.of(rebuilt, books.record).text}",
  }
}

test "any sale gets its own report, and exits with 1 just if the bank erred" (seed: u64)
    with scenarios {
  rebuilt = model.rebuilt(model.busy_case(seed))
  with_tool(() => expect_own_report(typed_options(rebuilt.sales[0]), rebuilt, seed))
}

fn typed_line(entered: Sale) -> Text {
  early = entered.early.map(asked => "{asked.first}-{asked.last}:{asked.date}").join(" ")
  "{entered.id else ""};{entered.date};{entered.amount};{entered.installments};{early}\n"
}

test "any file of sales gets its own report, and the truth about any one day" (seed: u64)
    with scenarios {
  rebuilt = model.busy_bundle(seed)
  lines = rebuilt.sales.map(entered => typed_line(entered))
  on = bank.day_to_show(rebuilt, bank.keep_books(rebuilt, seed), seed)
  with_tool(() => {
    write_file("sales.csv", "id;date;amount;installments;early\n{lines.join("")}")
    expect_own_report("--sales sales.csv", rebuilt, seed)
    expect_own_report("--sales sales.csv --on {on}", rebuilt, seed, on)
  })
}

test "a file of sales can't be mixed with a single sale's options" with scenarios {
  option = each("--date 2027-01-07", "--amount 5", "--installments 1", "--early 1:2027-01-20")
  with_tool(() => {
    expect run_command("--sales sales.csv {option} {files}") == refused(
      "--sales can't be mixed with --date, --amount, --installments or --early (see --help)"
    )
  })
}

test "a single sale needs all three of its options, and can't have --on" with scenarios {
  with_tool(() => {
    for option in ["--date 2027-01-07", "--amount 1.000,00", "--installments 3"] {
      expect run_command(sale.replace(option, ""))
        == refused("{option.cut(' ').0} is needed (see --help)")
    }

    expect run_command("{sale} --on 2027-02-10") == refused("--on needs --sales (see --help)")
  })
}
