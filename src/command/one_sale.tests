// The command, on a single sale and the bank's record of it.
import server/scenarios { CommandResult }
import ../explanation
import ../payout
import ../samples { record_text }
import ./tool { Files, flat_contract, refused, report, run_tool, sample_sale, to_christmas }

test "the command explains the sale that it's given" with scenarios {
  requests = [samples.early(2, 2, "2027-01-20"), samples.early(3, 3, "2027-02-06")]
  rebuilt = payout.rebuild(samples.sale_with(requests), samples.terms(), samples.holidays())
  expect run_tool("{sample_sale} --early 2:2027-01-20 --early 3:2027-02-06")
    == CommandResult { stdout: explanation.explain(rebuilt) }
}

test "a monthly schedule, a spread remainder and halves to even are all explained" with scenarios {
  contract = `
    {"fees": [{"from": 1, "to": 12, "percent": 2.5}], "remainder": "spread",
     "rounding": "half_even", "schedule": {"type": "monthly"}}
    `

  expected = """
    Sale of R$ 300,62 on Sun 2027-01-31, in 3 installments
      The leftover R$ 0,02 goes one to an installment, starting with the first.
      Installments are due monthly, on the sale's day of the month.
      Fees and discounts are rounded to the nearest centavo, with halves going to the even one.

    Deposit of R$ 97,70 on Tue 2027-03-02
      Installment 1 of 3
        Due on Tue 2027-03-02, moved from Sun 2027-02-28 (weekend, holiday).
          R$ 100,21  share of the sale
        -   R$ 2,51  card fee, 2,5%
        =  R$ 97,70  net

    Deposit of R$ 97,70 on Wed 2027-03-31
      Installment 2 of 3
        Due on Wed 2027-03-31.
          R$ 100,21  share of the sale
        -   R$ 2,51  card fee, 2,5%
        =  R$ 97,70  net

    Deposit of R$ 97,70 on Fri 2027-04-30
      Installment 3 of 3
        Due on Fri 2027-04-30.
          R$ 100,20  share of the sale
        -   R$ 2,50  card fee, 2,5%
        =  R$ 97,70  net

    In all
          R$ 300,62  sale
        -   R$ 7,52  card fees
        -   R$ 0,00  early-payment discounts
        = R$ 293,10  deposited
    """

  files = Files { contract, holidays: to_christmas + "2027-03-01\n" }
  expect run_tool("--date 2027-01-31 --amount 300,62 --installments 3", files)
    == report(0, [expected])
}

const two_payments = "--date 2027-01-07 --amount 1.000,00 --installments 2"

const flat_with_early_rate = Files {
  contract: `
    {"fees": [{"from": 1, "to": 12, "percent": 2.99}], "remainder": "first",
     "early_percent_per_month": 1.99}
    `,
  holidays: to_christmas,
}

test "one request can gain days for one installment, and none for another" with scenarios {
  expected = """
    Sale of R$ 1.000,00 on Thu 2027-01-07, in 2 installments
      Installments are due 30 days after the sale, and then every 30 days.
      Fees and discounts are rounded to the nearest centavo, with halves going up.

    Deposit of R$ 961,73 on Wed 2027-02-10
      Installment 1 of 2
        Due on Wed 2027-02-10, moved from Sat 2027-02-06 (weekend, Carnaval).
        Requested for Sat 2027-02-06, which gains no days, so there's no discount.
            R$ 500,00  share of the sale
        -    R$ 14,95  card fee, 2,99%
        =   R$ 485,05  net
      Installment 2 of 2
        Due on Mon 2027-03-08.
        Paid early by request, on Wed 2027-02-10, moved from Sat 2027-02-06 (weekend, Carnaval).
            R$ 500,00  share of the sale
        -    R$ 14,95  card fee, 2,99%
        -     R$ 8,37  early-payment discount, 1,99% a month on R$ 485,05 for 26 days
        =   R$ 476,68  net

    In all
          R$ 1.000,00  sale
        -    R$ 29,90  card fees
        -     R$ 8,37  early-payment discounts
        =   R$ 961,73  deposited
    """

  expect run_tool("{two_payments} --early 1-2:2027-02-06", flat_with_early_rate)
    == report(0, [expected])
}

test "a sale that can't be rebuilt is refused, with the reason" with scenarios {
  expect run_tool("--date 2027-01-07 --amount 10 --installments 13")
    == refused("the fee table has no rate for a sale in 13 installments")
  expect run_tool("{sample_sale} --early 4:2027-01-20")
    == refused("the sale has no installment 4 to pay early")
}

test "the exit code says whether the bank's record agrees" with scenarios {
  options = "{sample_sale} --early 2-3:2027-01-20"
  agreed = run_tool(options, Files { record: record_text })
  expect agreed.exit_code == 0 and agreed.stdout.contains("Every figure in the record agrees.")

  differed = run_tool(options, Files { record: record_text.replace("16.52", "17.03") })
  expect differed.exit_code == 1 and differed.stdout.contains("Deposit of R$ 620,12")
  expect differed.stdout.contains("First difference: the early-payment discount of installment 3")

  unread = run_tool(options, Files { record: `{}` })
  expect unread.exit_code == 2 and unread.stdout == "" and unread.stderr.contains("--record")
}

test "a single sale's statement may start after its first deposit" with scenarios {
  record = `
    {"deposits_from": "2027-03-08", "deposits": [
      {"date": "2027-03-08", "amount": 323.36},
      {"date": "2027-04-07", "amount": 320.00}
    ]}
    `

  expected = """
    Sale of R$ 1.000,00 on Thu 2027-01-07, in 3 installments
      The leftover R$ 0,01 goes on the first installment.
      Installments are due 30 days after the sale, and then every 30 days.
      Fees and discounts are rounded to the nearest centavo, with halves going up.

    Deposit of R$ 323,37 on Wed 2027-02-10
      Installment 1 of 3
        Due on Wed 2027-02-10, moved from Sat 2027-02-06 (weekend, Carnaval).
            R$ 333,34  share of the sale
        -     R$ 9,97  card fee, 2,99%
        =   R$ 323,37  net

    Deposit of R$ 323,36 on Mon 2027-03-08
      Installment 2 of 3
        Due on Mon 2027-03-08.
            R$ 333,33  share of the sale
        -     R$ 9,97  card fee, 2,99%
        =   R$ 323,36  net

    Deposit of R$ 323,36 on Wed 2027-04-07
      Installment 3 of 3
        Due on Wed 2027-04-07.
            R$ 333,33  share of the sale
        -     R$ 9,97  card fee, 2,99%
        =   R$ 323,36  net

    In all
          R$ 1.000,00  sale
        -    R$ 29,91  card fees
        -     R$ 0,00  early-payment discounts
        =   R$ 970,09  deposited

    Comparison with the bank's record
      First difference: the deposit on Wed 2027-04-07
        Rebuilt:  R$ 323,36
        Recorded: R$ 320,00
      The bank's deposits come to R$ 643,36, which is R$ 3,36 short.
      Not in the record, so not checked: installments, deposits before Mon 2027-03-08.
    """

  expect run_tool(sample_sale, Files { record }) == report(1, [expected])
}

const two_payments_explained = """
  Sale of R$ 1.000,00 on Thu 2027-01-07, in 2 installments
    Installments are due 30 days after the sale, and then every 30 days.
    Fees and discounts are rounded to the nearest centavo, with halves going up.

  Deposit of R$ 485,05 on Wed 2027-02-10
    Installment 1 of 2
      Due on Wed 2027-02-10, moved from Sat 2027-02-06 (weekend, Carnaval).
          R$ 500,00  share of the sale
      -    R$ 14,95  card fee, 2,99%
      =   R$ 485,05  net

  Deposit of R$ 485,05 on Mon 2027-03-08
    Installment 2 of 2
      Due on Mon 2027-03-08.
          R$ 500,00  share of the sale
      -    R$ 14,95  card fee, 2,99%
      =   R$ 485,05  net

  In all
        R$ 1.000,00  sale
      -    R$ 29,90  card fees
      -     R$ 0,00  early-payment discounts
      =   R$ 970,10  deposited
  """

test "a due date is named before the net that's wrong too" with scenarios {
  record = `
    {"installments": [
      {"number": 2, "fee": 14.95, "net": 485.05},
      {"number": 1, "fee": 14.95, "due_on": "2027-02-08", "net": 480.00}
    ]}
    `

  verdict = """
    Comparison with the bank's record
      First difference: the due date of installment 1
        Rebuilt:  Wed 2027-02-10
        Recorded: Mon 2027-02-08
      Not in the record, so not checked: share of the sale, card fee rate, due date (1 of 2), payment date, days early, early-payment rate, early-payment discount, deposits.
    """

  expect run_tool(two_payments, Files { ..flat_with_early_rate, record })
    == report(1, [two_payments_explained, verdict])
}

test "a repeated entry is named before a wrong fee" with scenarios {
  record = `
    {"installments": [
      {"number": 1, "fee": 15.00}, {"number": 2, "fee": 14.95}, {"number": 2, "fee": 14.95}
    ]}
    `

  verdict = """
    Comparison with the bank's record
      First difference: the entry for installment 2
        Rebuilt:  listed once
        Recorded: listed 2 times
      Not in the record, so not checked: share of the sale, card fee rate, due date, payment date, days early, early-payment rate, early-payment discount, net amount, deposits.
    """

  expect run_tool(two_payments, Files { ..flat_with_early_rate, record })
    == report(1, [two_payments_explained, verdict])
}

test "a deposit before the period, or a sale of null, is refused" with scenarios {
  outside =
    `{"deposits_from": "2027-02-11", "deposits": [{"date": "2027-02-10", "amount": 485.05}]}`
  expect run_tool(two_payments, Files { ..flat_with_early_rate, record: outside })
    == refused(`--record: has a deposit before "deposits_from"`)

  null_sale = `
    {"installments": [{"number": 1, "fee": 14.95}, {"sale": null, "number": 2, "fee": 14.95}]}
    `

  expect run_tool(two_payments, Files { ..flat_with_early_rate, record: null_sale })
    == refused(`--record: "installments[1].sale": can't be null`)
}

test "a deposit of 1.250 is refused, and one of 1250 agrees" with scenarios {
  options = "--date 2027-01-07 --amount 1.288,53 --installments 1"
  unclear = `{"deposits": [{"date": "2027-02-10", "amount": 1.250}]}`
  expect run_tool(options, Files { contract: flat_contract, record: unclear }) == refused(
    `--record: "deposits[0].amount": has three digits after its point, so it could mean thousands. `
      + "Write it with no thousands separator and two decimal places, as in 1250.00 or 1.25"
  )

  clear = `
    {"installments": [{"number": 1, "fee_percent": 2.990, "fee": 38.5300}],
     "deposits": [{"date": "2027-02-10", "amount": 1250}]}
    `

  agreed = run_tool(options, Files { contract: flat_contract, record: clear })
  expect agreed.exit_code == 0
  expect agreed.stdout.contains("come to R$ 1.250,00, which is the right total.")
}

test "a record of the other form is refused" with scenarios {
  record = record_text.replace(`"number": 2`, `"sale": "A17", "number": 2`)
  expect run_tool(sample_sale, Files { record })
    == refused(`--record: "installments[1].sale": is only for a list of sales`)
  expect run_tool("", Files { sales: samples.sales_text, record })
    == refused(`--record: "installments[0].sale": is needed with a list of sales`)
}
