// The command's options, and how it names a bad file. The tests of its reports are in command/, by
// subject.
import server/scenarios
import ./command/tool { Files, refused, run_on_disk, run_tool, sample_sale }
import ./samples

test "a mistyped option is refused" with scenarios {
  result = run_tool("--date 2027-01-07 --amount 1.000 --installments 3")
  expect result.exit_code == 2 and result.stdout == ""
  expect result.stderr.contains("--amount") and result.stderr.contains("1.234,56")
  expect run_tool("--date 2027-01-07 --amount 10 --installments 0").exit_code == 2
}

test "a single sale needs all three of its options, and can't have --on" with scenarios {
  for option in ["--date 2027-01-07", "--amount 1.000,00", "--installments 3"] {
    expect run_tool(sample_sale.replace(option, ""))
      == refused("{option.cut(' ').0} is needed (see --help)")
  }

  expect run_tool("{sample_sale} --on 2027-02-10") == refused("--on needs --sales (see --help)")
}

test "a file of sales can't be mixed with a single sale's options" with scenarios {
  option = each("--date 2027-01-07", "--amount 5", "--installments 1", "--early 1:2027-01-20")
  expect run_tool(option, Files { sales: samples.sales_text }) == refused(
    "--sales can't be mixed with --date, --amount, --installments or --early (see --help)"
  )
}

test "no option that takes one value may be given twice" with scenarios {
  (option, value) = each(
    ("--date", "2027-01-08"),
    ("--amount", "5"),
    ("--installments", "2"),
    ("--contract", "contract"),
    ("--record", "record"),
  )
  expect run_tool("{sample_sale} {option} {value}", Files { record: samples.record_text })
    == refused("{option} was given twice (see --help)")
}

test "a second calendar can't replace the first, and lose its holidays" with scenarios {
  disk = [
    ("contract.json", samples.contract_text.bytes),
    ("holidays.txt", samples.holidays_text.bytes),
    ("city.txt", "2027-01-25 Aniversário de São Paulo\n".bytes),
  ]
  files = "--contract contract.json --holidays holidays.txt --holidays city.txt"
  expect run_on_disk("{sample_sale} {files}", disk)
    == refused("--holidays was given twice (see --help)")
}

test "a bad file is refused, by its option" with scenarios {
  disk = [("contract.json", samples.contract_text.bytes)]
  expect run_on_disk("{sample_sale} --contract contract.json --holidays x", disk)
    == refused(`--holidays: "x": no such file or folder`)

  holidays = "2027-01-01\n25/12/2027\n"
  expect run_tool(sample_sale, Files { holidays }) == refused(
    "--holidays: line 2 should start with a date, as in 2027-12-25 Natal, "
      + "and have no other number that could be a day"
  )

  expect run_tool(sample_sale, Files { contract: `{"fees": []}`, holidays })
    == refused(`--contract: "remainder": is needed`)
}
