// The command, under a contract that has a fixed fee.
import server/scenarios
import ../samples
import ./tool { Files, refused, report, run_tool, sample_sale, to_christmas }

fn with_fixed_fee(written: Str) -> Files {
  Files { contract: samples.contract_with_fixed_fee(written), holidays: to_christmas }
}

// For the sample sale, with a fixed fee of R$ 0,50.
const fixed_fee_report = """
  Sale of R$ 1.000,00 on Thu 2027-01-07, in 3 installments
    The leftover R$ 0,01 goes on the first installment.
    Installments are due 30 days after the sale, and then every 30 days.
    Fees and discounts are rounded to the nearest centavo, with halves going up.

  Deposit of R$ 322,87 on Wed 2027-02-10
    Installment 1 of 3
      Due on Wed 2027-02-10, moved from Sat 2027-02-06 (weekend, Carnaval).
          R$ 333,34  share of the sale
      -    R$ 10,47  card fee, 2,99% plus a fixed R$ 0,50
      =   R$ 322,87  net

  Deposit of R$ 323,36 on Mon 2027-03-08
    Installment 2 of 3
      Due on Mon 2027-03-08.
          R$ 333,33  share of the sale
      -     R$ 9,97  card fee, 2,99%
      =   R$ 323,36  net

  Deposit of R$ 323,36 on Wed 2027-04-07
    Installment 3 of 3
      Due on Wed 2027-04-07.
          R$ 333,33  share of the sale
      -     R$ 9,97  card fee, 2,99%
      =   R$ 323,36  net

  In all
        R$ 1.000,00  sale
      -    R$ 30,41  card fees
      -     R$ 0,00  early-payment discounts
      =   R$ 969,59  deposited
  """

test "a fixed fee is shown in installment 1's card fee" with scenarios {
  expect run_tool(sample_sale, with_fixed_fee("0.50")) == report(0, [fixed_fee_report])
}

test "a fixed fee comes off before an early-payment discount" with scenarios {
  contract = `
    {"fees": [{"from": 1, "to": 1, "percent": 2.39}, {"from": 2, "to": 6, "percent": 2.99}],
     "remainder": "last", "rounding": "down", "early_percent_per_month": 1.99, "fixed_fee": 2}
    `

  expected = """
    Sale of R$ 1.000,01 on Thu 2027-01-07, in 2 installments
      The leftover R$ 0,01 goes on the last installment.
      Installments are due 30 days after the sale, and then every 30 days.
      Fees and discounts are rounded down to a whole centavo.

    Deposit of R$ 938,56 on Fri 2027-01-08
      Installment 1 of 2
        Due on Wed 2027-02-10, moved from Sat 2027-02-06 (weekend, Carnaval).
        Paid early by request, on Fri 2027-01-08.
            R$ 500,00  share of the sale
        -    R$ 16,95  card fee, 2,99% plus a fixed R$ 2,00
        -    R$ 10,57  early-payment discount, 1,99% a month on R$ 483,05 for 33 days
        =   R$ 472,48  net
      Installment 2 of 2
        Due on Mon 2027-03-08.
        Paid early by request, on Fri 2027-01-08.
            R$ 500,01  share of the sale
        -    R$ 14,95  card fee, 2,99%
        -    R$ 18,98  early-payment discount, 1,99% a month on R$ 485,06 for 59 days
        =   R$ 466,08  net

    In all
          R$ 1.000,01  sale
        -    R$ 31,90  card fees
        -    R$ 29,55  early-payment discounts
        =   R$ 938,56  deposited
    """

  options = "--date 2027-01-07 --amount 1.000,01 --installments 2 --early 1-2:2027-01-08"
  expect run_tool(options, Files { contract, holidays: to_christmas }) == report(0, [expected])
}

test "a bank that takes the fixed fee from every installment differs at the second" with scenarios {
  record = `
    {"installments": [
      {"number": 1, "fee_percent": 2.9900, "fee": 10.47, "net": 322.87},
      {"number": 2, "fee_percent": 2.9900, "fee": 10.47, "net": 322.86},
      {"number": 3, "fee_percent": 2.9900, "fee": 10.47, "net": 322.86}
    ], "deposits": [
      {"date": "2027-02-10", "amount": 322.87},
      {"date": "2027-03-08", "amount": 322.86},
      {"date": "2027-04-07", "amount": 322.86}
    ]}
    `

  rest = """
    Comparison with the bank's record
      First difference: the card fee of installment 2
        Rebuilt:  R$ 9,97
        Recorded: R$ 10,47
      The bank's deposits come to R$ 968,59, which is R$ 1,00 short.
      Not in the record, so not checked: share of the sale, due date, payment date, days early, early-payment rate, early-payment discount.
    """

  expect run_tool(sample_sale, Files { ..with_fixed_fee("0.50"), record })
    == report(1, [fixed_fee_report, rest])
}

test "a statement agrees if each sale bears its own fixed fee" with scenarios {
  sales = """
    id;date;amount;installments;early
    A17;2027-01-07;1.000,00;3;3:2027-02-10
    B2;2027-01-11;250,00;1;
    C-9;2027-01-08;99,99;2;
    """

  record = `
    {"deposits_from": "2027-02-10", "deposits_through": "2027-02-10", "installments": [
      {"sale": "A17", "number": 1, "fee_percent": 2.9900, "fee": 10.36, "net": 322.98},
      {"sale": "A17", "number": 3, "fee_percent": 2.9900, "fee": 9.97, "net": 311.35},
      {"sale": "B2", "number": 1, "fee_percent": 2.3900, "fee": 6.37, "net": 243.63},
      {"sale": "C-9", "number": 1, "fee_percent": 2.9900, "fee": 1.89, "net": 48.11}
    ], "deposits": [
      {"date": "2027-02-10", "amount": 926.07}
    ]}
    `

  expected = """
    3 sales
      Leftover centavos go on the first installment.
      Installments are due 30 days after the sale, and then every 30 days.
      Fees and discounts are rounded to the nearest centavo, with halves going up.

    Deposit of R$ 926,07 on Wed 2027-02-10
      Installment 1 of 3 of sale A17 (R$ 1.000,00 on Thu 2027-01-07)
        Due on Wed 2027-02-10, moved from Sat 2027-02-06 (weekend, Carnaval).
            R$ 333,34  share of the sale
        -    R$ 10,36  card fee, 2,99% plus a fixed R$ 0,39
        =   R$ 322,98  net
      Installment 3 of 3 of sale A17 (R$ 1.000,00 on Thu 2027-01-07)
        Due on Wed 2027-04-07.
        Paid early by request, on Wed 2027-02-10.
            R$ 333,33  share of the sale
        -     R$ 9,97  card fee, 2,99%
        -    R$ 12,01  early-payment discount, 1,99% a month on R$ 323,36 for 56 days
        =   R$ 311,35  net
      Installment 1 of 1 of sale B2 (R$ 250,00 on Mon 2027-01-11)
        Due on Wed 2027-02-10.
            R$ 250,00  share of the sale
        -     R$ 6,37  card fee, 2,39% plus a fixed R$ 0,39
        =   R$ 243,63  net
      Installment 1 of 2 of sale C-9 (R$ 99,99 on Fri 2027-01-08)
        Due on Wed 2027-02-10, moved from Sun 2027-02-07 (weekend, Carnaval).
             R$ 50,00  share of the sale
        -     R$ 1,89  card fee, 2,99% plus a fixed R$ 0,39
        =    R$ 48,11  net

    In all
            R$ 966,67  shares of sales
        -    R$ 28,59  card fees
        -    R$ 12,01  early-payment discounts
        =   R$ 926,07  deposited

    On Wed 2027-02-10 the bank deposited R$ 926,07, which is the right total.

    Comparison with the bank's record
      Every figure in the record agrees.
      The bank's deposits come to R$ 926,07, which is the right total.
      Not in the record, so not checked: share of the sale, due date, payment date, days early, early-payment rate, early-payment discount, 2 installments outside the statement, deposits after Wed 2027-02-10.
    """

  expect run_tool("--on 2027-02-10", Files { ..with_fixed_fee("0.39"), sales, record })
    == report(0, [expected])
}

test "a fixed fee of 0 is the same as none" with scenarios {
  expected = """
    Sale of R$ 250,00 on Mon 2027-01-11, in 1 installment
      Installments are due 30 days after the sale, and then every 30 days.
      Fees and discounts are rounded to the nearest centavo, with halves going up.

    Deposit of R$ 244,02 on Wed 2027-02-10
      Installment 1 of 1
        Due on Wed 2027-02-10.
          R$ 250,00  share of the sale
        -   R$ 5,98  card fee, 2,39%
        = R$ 244,02  net

    In all
          R$ 250,00  sale
        -   R$ 5,98  card fees
        -   R$ 0,00  early-payment discounts
        = R$ 244,02  deposited
    """

  files = each(with_fixed_fee("0"), Files { holidays: to_christmas })
  expect run_tool("--date 2027-01-11 --amount 250,00 --installments 1", files)
    == report(0, [expected])
}

test "a fixed fee that's negative, too precise or like thousands is refused" with scenarios {
  written = each("-0.50", "0.3951", "1.250")
  result = run_tool(sample_sale, with_fixed_fee(written))
  expect result.exit_code == 2 and result.stdout == ""
  expect result.stderr.starts_with(`payout-check: --contract: "fixed_fee": `)
}

test "a sale whose installment 1 can't bear the fixed fee is refused" with scenarios {
  reason = "with the contract's fixed_fee, "
    + "the card fee on installment 1 would be more than its share of the sale"
  files = with_fixed_fee("0.50")
  expect run_tool("--date 2027-01-07 --amount 3,00 --installments 6", files) == refused(reason)

  sales = "{samples.sales_text}\nK77;2027-01-07;3,00;6;"
  expect run_tool("", Files { ..files, sales }) == refused("sale K77: {reason}")
}
