// The command that drives the library. Only this file reads files or prints.
import cli
import io
import system
import time { Date }
import ./calendar
import ./contract
import ./explanation
import ./payout { Payout, Sale }
import ./record { Record }
import ./sales
import ./split { Count }
import ./typed { TypedAmount, TypedRequest }
import ./verdict

// Rebuilds a merchant's payout for card sales in installments, and explains each deposit.
// Give one sale by --date, --amount and --installments, or many by --sales.
// Exits with 1 if the bank's record differs, and with 2 if an input is refused.
data Options {
  date: Date?,                // the day of the sale, as in 2027-01-07
  amount: TypedAmount?,       // the whole sale, as in 1000.00 or 1.000,00
  installments: Count?,       // how many installments it has
  early: List<TypedRequest>,  // installments that were asked for early, as in 2-3:2027-01-20
  sales: cli.File?,           // a sale on each line, under id;date;amount;installments;early
  on: Date?,                  // with --sales, the one day whose deposit is shown
  contract: cli.File,         // the merchant's fee table and terms, in JSON
  holidays: cli.File,         // the holiday calendar, with a date on each line
  record: cli.File?,          // the bank's recorded calculation to compare with, in JSON
}
  where sales is none
      or (date is none and amount is none and installments is none and early.is_empty()),
    "--sales can't be mixed with --date, --amount, --installments or --early",
    sales is not none or on is none, "--on needs --sales",
    sales is not none or date is not none, "--date is needed",
    sales is not none or amount is not none, "--amount is needed",
    sales is not none or installments is not none, "--installments is needed"

Options is cli.Cli {
  date as "--date DATE", amount as "--amount REAIS", early as "--early N-M:DATE", on as "--on DATE"
}

fn Options.sale(self) -> Sale? {
  Sale {
    date: try @date,
    amount: (try @amount).amount,
    installments: try @installments,
    early: @early.map(typed => typed.request),
  }
}

type BadFile { message: Text }

// Takes the reading and parsing of a file. A failure names the option, since there are several
// files.
fn load<T: Owned, E: Shown>(option: Str, read_file: fn() -> T fails E) -> T {
  read_file() catch e { fail BadFile { message: "{option}: {e}" } }
}

data Outcome { output: Text, exit_code: u8 = 0 }

fn run(options: Options) -> Outcome {
  // The payout comes from the sale that was typed and from files that were accepted, so nothing
  // can stand in for one that's refused.
  claim before payout.rebuild(entered, terms, holidays) {
    options.sales is none
      and entered.id is none
      and entered.date == options.date
      and entered.amount == options.amount?.amount
      and entered.installments == options.installments
      and entered.early == options.early.map(typed => typed.request)
      and (any contract.parse(_) returned parsed { parsed == terms })
      and any calendar.parse(_) returned parsed { identical(parsed, holidays) }
  }

  claim before payout.rebuild_all(entered, terms, holidays) {
    (any sales.parse(_) returned parsed { parsed == entered })
      and (any contract.parse(_) returned parsed { parsed == terms })
      and any calendar.parse(_) returned parsed { identical(parsed, holidays) }
  }

  claim payout.rebuild.calls.size + payout.rebuild_all.calls.size <= 1

  claim before verdict.of(compared, recorded) {
    ((any payout.rebuild(_, _, _) returned rebuilt { identical(rebuilt, compared) })
        or any payout.rebuild_all(_, _, _) returned rebuilt { identical(rebuilt, compared) })
      and any record.parse(_) returned parsed { parsed == recorded }
  }

  // The output opens with that payout's explanation.
  claim if succeeds {
    any explanation.explain(explained, on) returned text {
      on == options.on
        and result.output.starts_with(text)
        and ((any payout.rebuild(_, _, _) returned rebuilt { identical(rebuilt, explained) })
          or any payout.rebuild_all(_, _, _) returned rebuilt { identical(rebuilt, explained) })
    }
  }

  // A record that's given is always compared. Its verdict ends the output, and sets the exit code.
  claim if succeeds and options.record is not none {
    any verdict.of(_, _) returned found {
      result.output.ends_with(found.text)
        and result.exit_code == if found.difference is none { 0 } else { 1 }
    }
  }

  // A day that's shown with a record is checked against the same payout and record, and what's
  // said of it comes just before the verdict.
  claim if succeeds and options.record is not none and options.on is some(shown) {
    any verdict.of(compared, recorded) returned found {
      result.output.ends_with("\n{verdict.of_day(compared, recorded, shown)}\n{found.text}")
    }
  }

  claim if succeeds and options.record is none { result.exit_code == 0 }

  rebuilt = load_payout(options)
  explained = explanation.explain(rebuilt, options.on)
  file = options.record else return Outcome { output: explained }
  bank = load("--record", () => record.parse(io.read_text(file.path())))
  with_verdict(explained, rebuilt, bank, options.on)
}

fn load_payout(options: Options) -> Payout {
  terms = load("--contract", () => contract.parse(io.read_text(options.contract.path())))
  holidays = load("--holidays", () => calendar.parse(io.read_text(options.holidays.path())))
  file = options.sales
    else return payout.rebuild(options.sale() else panic("one form is given"), terms, holidays)

  // A byte that isn't UTF-8 makes its line a bad one, so that the refusal can say which.
  listed = load("--sales", () => sales.parse(io.read(file.path()).utf8_lossy()))
  payout.rebuild_all(listed, terms, holidays)
}

// Follows the explanation with the paragraph on the day that's shown, if any, and the verdict.
fn with_verdict(take output: Text, rebuilt: Payout, bank: Record, on: Date?) -> Outcome {
  found = verdict.of(rebuilt, bank)
  if on is some(date) { output += "\n{verdict.of_day(rebuilt, bank, date)}" }

  Outcome {
    output: "{output}\n{found.text}",
    exit_code: if found.difference is none { 0 } else { 1 },
  }
}

fn report_error(exit_code: u8, message: Str) -> u8 {
  io.report(exit_code, "payout-check: {system.unquoted_line(message)}")
}

// Returns the exit code.
fn print_outcome(outcome: Outcome) -> u8 {
  io.with_stdout(add => add(outcome.output)) catch e {
    return report_error(3, "the output is incomplete: {e}")
  }

  outcome.exit_code
}

fn main() -> u8 {
  // The exit code is 1 only if a difference was found, and is never 0 if one was.
  claim if result == 1 {
    any verdict.of(_, _) returned found { found.difference is not none }
  }

  claim if result == 0 {
    every verdict.of(_, _) returned found { found.difference is none }
  }

  // With either of those codes, a report was made if the options were valid, and was all printed.
  claim if result <= 1 {
    after cli.read(_, _, _, _, _) returned _ { run returned _ }
  }

  claim if result <= 1 {
    every run(_) returned outcome { io.printed() == outcome.output }
  }

  // Whatever is printed, losing it gives 3. So it all goes one way, and nothing else ends the
  // program.
  claim Console.print never called and Console.line never called and Exit.quit never called
  claim (result == 3) == (io.with_stdout failed _)

  // A refused sale or file can't pass for a verdict.
  claim if run failed _ { result == 2 }

  // Without `reject_repeats`, the first of two calendars or records would be ignored.
  options = cli.read<Options>("payout-check", reject_repeats: true, prints_help: false) catch e {
    if e.reason is not :help { return cli.report(e) }
    return print_outcome(Outcome { output: e.help.map(line => "{line}\n").join("") })
  }

  outcome = run(options) catch e {
    return match e {
      BadFile(file) => report_error(2, file.message)
      payout.Problem(problem) => report_error(2, "{problem}")
      payout.RefusedSale(refused) => report_error(2, "{refused}")
      verdict.WrongForm(reason) => report_error(2, "--record: {reason}")
      verdict.NothingToCompare(reason) => report_error(2, "--record: {reason}")
    }
  }

  print_outcome(outcome)
}
