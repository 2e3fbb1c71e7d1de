// The command refuses a record that could only agree by saying nothing.
import server/scenarios
import ../samples
import ./tool { Files, empty_period, flat_contract, refused, report, run_tool, to_christmas }

// It's paid on 2027-02-10.
const single_payment = "--date 2027-01-07 --amount 1.000,00 --installments 1"

test "a record with only its installments' numbers is refused" with scenarios {
  thin = each(
    `{"installments": [{"number": 1}, {"number": 2}]}`,
    `{"installments": [{"number": 1, "fee": null}, {"number": 2}], "deposits": null}`,
    `{"installments": [{"number": 1}, {"number": 2}], "deposits_through": "2027-01-31"}`,
    `{"installments": [{"number": 3}]}`,
    `{"installments": []}`,
    `{}`,
  )
  options = "--date 2027-01-07 --amount 1.000,00 --installments 2"
  expect run_tool(options, Files { contract: flat_contract, record: thin }) == refused(
    `--record: has no figure to compare. It needs "installments" or "deposits", `
      + "and the installments' numbers aren't enough"
  )
}

test "a record with only a rate that's ignored isn't said to agree" with scenarios {
  record = `{"installments": [{"number": 1, "discount_percent": 50}]}`
  expect run_tool(single_payment, Files { contract: flat_contract, record }) == refused(
    "--record: has no figure to compare, "
      + "since an early-payment rate is ignored on an installment that's paid on time"
  )
}

test "an empty list of deposits says that nothing was paid, where one was owed" with scenarios {
  so_far = `{"installments": [{"number": 1}], "deposits": [], "deposits_through": "2027-01-31"}`
  expect run_tool(single_payment, Files { contract: flat_contract, record: so_far })
    == refused(empty_period)

  ever = `{"installments": [{"number": 1}], "deposits": []}`
  result = run_tool(single_payment, Files { contract: flat_contract, record: ever })
  expect result.exit_code == 1 and result.stdout.contains("R$ 0,00, which is R$ 970,10 short.")
}

test "an empty statement for the wrong period is refused, for one sale or many" with scenarios {
  last_year = `{"deposits_from": "2026-02-01", "deposits_through": "2026-02-28", "deposits": []}`
  expect run_tool(single_payment, Files { record: last_year }) == refused(empty_period)

  between_deposits = `
    {"deposits_from": "2027-01-21", "deposits_through": "2027-02-09",
     "installments": [], "deposits": []}
    `

  expect run_tool("", Files { sales: samples.sales_text, record: between_deposits })
    == refused(empty_period)
}

test "an empty statement agrees if one of its installments has a figure" with scenarios {
  record = `{"deposits_through": "2027-02-09", "installments": [{"number": 1, "fee": 23.90}], "deposits": []}`

  expected = """
    Sale of R$ 1.000,00 on Thu 2027-01-07, in 1 installment
      Installments are due 30 days after the sale, and then every 30 days.
      Fees and discounts are rounded to the nearest centavo, with halves going up.

    Deposit of R$ 976,10 on Wed 2027-02-10
      Installment 1 of 1
        Due on Wed 2027-02-10, moved from Sat 2027-02-06 (weekend, Carnaval).
          R$ 1.000,00  share of the sale
        -    R$ 23,90  card fee, 2,39%
        =   R$ 976,10  net

    In all
          R$ 1.000,00  sale
        -    R$ 23,90  card fees
        -     R$ 0,00  early-payment discounts
        =   R$ 976,10  deposited

    Comparison with the bank's record
      Every figure in the record agrees.
      The bank's deposits come to R$ 0,00, which is the right total.
      Not in the record, so not checked: share of the sale, card fee rate, due date, payment date, days early, early-payment rate, early-payment discount, net amount, deposits after Tue 2027-02-09.
    """

  expect run_tool(single_payment, Files { record }) == report(0, [expected])
}

test "a deposit of R$ 0,00 has to be listed for its statement to agree" with scenarios {
  options = "--date 2027-01-07 --amount 1,02 --installments 2"
  files = Files {
    contract: `
      {"fees": [{"from": 1, "to": 12, "percent": 2.99}], "remainder": "first", "fixed_fee": 0.490}
      `,
    holidays: to_christmas,
  }

  empty = `{"deposits_through": "2027-02-28", "deposits": []}`
  expect run_tool(options, Files { ..files, record: empty }) == refused(empty_period)

  expected = """
    Sale of R$ 1,02 on Thu 2027-01-07, in 2 installments
      Installments are due 30 days after the sale, and then every 30 days.
      Fees and discounts are rounded to the nearest centavo, with halves going up.

    Deposit of R$ 0,00 on Wed 2027-02-10
      Installment 1 of 2
        Due on Wed 2027-02-10, moved from Sat 2027-02-06 (weekend, Carnaval).
          R$ 0,51  share of the sale
        - R$ 0,51  card fee, 2,99% plus a fixed R$ 0,49
        = R$ 0,00  net

    Deposit of R$ 0,49 on Mon 2027-03-08
      Installment 2 of 2
        Due on Mon 2027-03-08.
          R$ 0,51  share of the sale
        - R$ 0,02  card fee, 2,99%
        = R$ 0,49  net

    In all
          R$ 1,02  sale
        - R$ 0,53  card fees
        - R$ 0,00  early-payment discounts
        = R$ 0,49  deposited

    Comparison with the bank's record
      Every figure in the record agrees.
      The bank's deposits come to R$ 0,00, which is the right total.
      Not in the record, so not checked: installments, deposits after Sun 2027-02-28.
    """

  listed = `{"deposits_through": "2027-02-28", "deposits": [{"date": "2027-02-10", "amount": 0}]}`
  expect run_tool(options, Files { ..files, record: listed }) == report(0, [expected])
}
