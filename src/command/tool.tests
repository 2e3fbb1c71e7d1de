// Runs the real main on a simulated machine. Each run gets a new one, with just the files that the
// test gives it.
import server/scenarios { CommandResult, run_command }
import ../main
import ../samples

// What each file holds. The contract and the calendar are the samples, unless a test gives its own.
pub data Files {
  contract: Text = samples.contract_text,
  holidays: Text = samples.holidays_text,
  sales: Text? = none,
  record: Text? = none,
}

// Each of the files is passed by its own option, so `options` has only the others.
pub fn run_tool(options: Str, files: Files = Files {}) -> CommandResult {
  var disk: List<(Str, [u8])> = [
    ("contract", files.contract.bytes),
    ("holidays", files.holidays.bytes),
  ]
  if files.sales is some(text) { disk.push(("sales", text.bytes)) }
  if files.record is some(text) { disk.push(("record", text.bytes)) }

  file_options = disk.map(((name, _)) => "--{name} {name}").join(" ")
  run_on_disk("{options} {file_options}", disk)
}

// For a test that needs the whole command line, or a file that isn't text.
pub fn run_on_disk(arguments: Str, disk: [(Str, [u8])]) -> CommandResult {
  var result = CommandResult {}
  scenarios.run(main.main, autostart: false, files: disk, () => result = run_command(arguments))
  result
}

pub fn report(exit_code: u8, sections: [Str]) -> CommandResult {
  CommandResult { exit_code, stdout: sections.join("\n\n") + "\n" }
}

pub fn refused(message: Str) -> CommandResult {
  CommandResult { exit_code: 2, stderr: "payout-check: {message}\n" }
}

// The options for `samples.sale()`.
pub const sample_sale = "--date 2027-01-07 --amount 1.000,00 --installments 3"

// A calendar that reaches to the end of 2027.
pub const to_christmas = "2027-02-08 Carnaval\n2027-02-09 Carnaval\n2027-12-25 Natal\n"

// It has one card fee for any sale, and doesn't offer early payment.
pub const flat_contract = `{"fees": [{"from": 1, "to": 12, "percent": 2.99}], "remainder": "first"}`

pub const empty_period =
  "--record: has no figure to compare, since nothing was due or paid in its period"
