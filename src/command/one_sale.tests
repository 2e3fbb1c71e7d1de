// The command, on a single sale and the bank's record of it.
import server/scenarios { CommandResult }
import ../explanation
import ../payout
import ../samples { record_text }
import ./tool { Files, flat_contract, refused, report, run_tool, sample_sale }

test "the command explains the sale that it's given" with scenarios {
  requests = [samples.early(2, 2, "2027-01-20"), samples.early(3, 3, "2027-02-06")]
  rebuilt = payout.rebuild(samples.sale_with(requests), samples.terms(), samples.holidays())
  expect run_tool("{sample_sale} --early 2:2027-01-20 --early 3:2027-02-06")
    == CommandResult { stdout: explanation.explain(rebuilt) }
}

test "a sale that can't be rebuilt is refused, with the reason" with scenarios {
  expect run_tool("--date 2027-01-07 --amount 10 --installments 13")
    == refused("the fee table has no rate for a sale in 13 installments")
  expect run_tool("{sample_sale} --early 4:2027-01-20")
    == refused("the sale has no installment 4 to pay early")
}

test "the exit code says whether the bank's record agrees" with scenarios {
  options = "{sample_sale} --early 2-3:2027-01-20"
  agreed = run_tool(options, Files { record: record_text })
  expect agreed.exit_code == 0 and agreed.stdout.contains("Every figure in the record agrees.")

  differed = run_tool(options, Files { record: record_text.replace("16.52", "17.03") })
  expect differed.exit_code == 1 and differed.stdout.contains("Deposit of R$ 620,12")
  expect differed.stdout.contains("First difference: the early-payment discount of installment 3")

  unread = run_tool(options, Files { record: `{}` })
  expect unread.exit_code == 2 and unread.stdout == "" and unread.stderr.contains("--record")
}

test "a single sale's statement may start after its first deposit" with scenarios {
  record = `
    {"deposits_from": "2027-03-08", "deposits": [
      {"date": "2027-03-08", "amount": 323.36},
      {"date": "2027-04-07", "amount": 320.00}
    ]}
    `

  expected = """
    Sale of R$ 1.000,00 on Thu 2027-01-07, in 3 installments
      The leftover R$ 0,01 goes on the first installment.
      Installments are due 30 days after the sale, and then every 30 days.
      Fees and discounts are rounded to the nearest centavo, with halves going up.

    Deposit of R$ 323,37 on Wed 2027-02-10
      Installment 1 of 3
        Due on Wed 2027-02-10, moved from Sat 2027-02-06 (weekend, Carnaval).
            R$ 333,34  share of the sale
        -     R$ 9,97  card fee, 2,99%
        =   R$ 323,37  net

    Deposit of R$ 323,36 on Mon 2027-03-08
      Installment 2 of 3
        Due on Mon 2027-03-08.
            R$ 333,33  share of the sale
        -     R$ 9,97  card fee, 2,99%
        =   R$ 323,36  net

    Deposit of R$ 323,36 on Wed 2027-04-07
      Installment 3 of 3
        Due on Wed 2027-04-07.
            R$ 333,33  share of the sale
        -     R$ 9,97  card fee, 2,99%
        =   R$ 323,36  net

    In all
          R$ 1.000,00  sale
        -    R$ 29,91  card fees
        -     R$ 0,00  early-payment discounts
        =   R$ 970,09  deposited

    Comparison with the bank's record
      First difference: the deposit on Wed 2027-04-07
        Rebuilt:  R$ 323,36
        Recorded: R$ 320,00
      The bank's deposits come to R$ 643,36, which is R$ 3,36 short.
      Not in the record, so not checked: installments, deposits before Mon 2027-03-08.
    """

  expect run_tool(sample_sale, Files { record }) == report(1, [expected])
}

test "a deposit of 1.250 is refused, and one of 1250 agrees" with scenarios {
  options = "--date 2027-01-07 --amount 1.288,53 --installments 1"
  unclear = `{"deposits": [{"date": "2027-02-10", "amount": 1.250}]}`
  expect run_tool(options, Files { contract: flat_contract, record: unclear }) == refused(
    `--record: "deposits[0].amount": has three digits after its point, so it could mean thousands. `
      + "Write it with no thousands separator and two decimal places, as in 1250.00 or 1.25"
  )

  clear = `
    {"installments": [{"number": 1, "fee_percent": 2.990, "fee": 38.5300}],
     "deposits": [{"date": "2027-02-10", "amount": 1250}]}
    `

  agreed = run_tool(options, Files { contract: flat_contract, record: clear })
  expect agreed.exit_code == 0
  expect agreed.stdout.contains("come to R$ 1.250,00, which is the right total.")
}

test "a record of the other form is refused" with scenarios {
  record = record_text.replace(`"number": 2`, `"sale": "A17", "number": 2`)
  expect run_tool(sample_sale, Files { record })
    == refused(`--record: "installments[1].sale": is only for a list of sales`)
  expect run_tool("", Files { sales: samples.sales_text, record })
    == refused(`--record: "installments[0].sale": is needed with a list of sales`)
}
