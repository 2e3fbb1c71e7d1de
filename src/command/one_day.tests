// What the command says of the one day that --on shows.
import server/scenarios
import ./tool { Files, report, run_tool, to_christmas }

// They're paid R$ 313,28 on 2027-01-20, and R$ 878,74 on 2027-02-10.
const two_sales = Files {
  holidays: to_christmas,
  sales: """
    id;date;amount;installments;early
    A17;2027-01-07;1.000,00;3;2:2027-01-20 3:2027-02-10
    B2;2027-01-11;250,00;1;
    """,
}

// Expects the day's report to be what it is without the record, and then this ending.
fn expect_day(on: Str, files: Files, exit_code: u8, ending: Str) {
  explained = run_tool("--on {on}", Files { ..files, record: none }).stdout.trim_end()
  expect run_tool("--on {on}", files) == report(exit_code, [explained, ending])
}

test "a day outside the statement is said not to be checked" with scenarios {
  record = `
    {"deposits_from": "2027-02-10", "deposits_through": "2027-02-10",
     "deposits": [{"date": "2027-02-10", "amount": 878.74}]}
    `

  ending = """
    Warning: the record's deposits don't cover Wed 2027-01-20, so that day's total wasn't checked.

    Comparison with the bank's record
      Every figure in the record agrees.
      The bank's deposits come to R$ 878,74, which is the right total.
      Not in the record, so not checked: installments, deposits before Wed 2027-02-10.
    """

  expect_day("2027-01-20", Files { ..two_sales, record }, 0, ending)
}

test "a day's right total is told apart from another day's shortfall" with scenarios {
  record = `{"deposits": [{"date": "2027-02-10", "amount": 878.74}]}`
  ending = """
    On Wed 2027-02-10 the bank deposited R$ 878,74, which is the right total.
    The comparison below covers other days too.

    Comparison with the bank's record
      First difference: the deposit on Wed 2027-01-20
        Rebuilt:  R$ 313,28
        Recorded: R$ 0,00
      The bank's deposits come to R$ 878,74, which is R$ 313,28 short.
      Not in the record, so not checked: installments.
    """

  expect_day("2027-02-10", Files { ..two_sales, record }, 1, ending)
}

test "a day is short if an empty statement's period includes it" with scenarios {
  record = `{"deposits_from": "2027-01-21", "deposits_through": "2027-02-10", "deposits": []}`
  ending = """
    On Wed 2027-02-10 the bank deposited R$ 0,00, which is R$ 878,74 short.
    The comparison below covers other days too.

    Comparison with the bank's record
      First difference: the deposit on Wed 2027-02-10
        Rebuilt:  R$ 878,74
        Recorded: R$ 0,00
      The bank's deposits come to R$ 0,00, which is R$ 878,74 short.
      Not in the record, so not checked: installments, deposits before Thu 2027-01-21.
    """

  expect_day("2027-02-10", Files { ..two_sales, record }, 1, ending)
}

test "credits on a day with nothing due are added up, and are too much" with scenarios {
  record = `
    {"deposits_from": "2027-02-09", "deposits_through": "2027-02-09", "deposits": [
      {"date": "2027-02-09", "amount": 634.72},
      {"date": "2027-02-09", "amount": 244.02}
    ]}
    `

  ending = """
    On Tue 2027-02-09 the bank deposited R$ 878,74, which is R$ 878,74 too much.

    Comparison with the bank's record
      First difference: the deposit on Tue 2027-02-09
        Rebuilt:  R$ 0,00
        Recorded: R$ 878,74
      The bank's deposits come to R$ 878,74, which is R$ 878,74 too much.
      Not in the record, so not checked: installments, deposits before Tue 2027-02-09, deposits after Tue 2027-02-09.
    """

  expect_day("2027-02-09", Files { ..two_sales, record }, 1, ending)
}

test "a day's total comes after the calendar's warning" with scenarios {
  sales = "id;date;amount;installments;early\nA17;2027-12-30;1.000,00;1;"
  record = `{"deposits": [{"date": "2028-01-31", "amount": 976.10}]}`
  ending = """
    On Mon 2028-01-31 the bank deposited R$ 976,10, which is the right total.
    The comparison below covers other days too.

    Comparison with the bank's record
      Every figure in the record agrees.
      The bank's deposits come to R$ 976,10, which is the right total.
      Not in the record, so not checked: installments.
    """

  files = Files { holidays: to_christmas, sales }
  expect_day("2028-01-31", Files { ..files, record }, 0, ending)
  expect run_tool("--on 2028-01-31", files).stdout
    .ends_with("no holidays in 2028, so dates and discounts may be wrong.\n")
}

test "a day with no deposit keeps the warning and the comparison" with scenarios {
  record = `
    {"deposits_through": "2027-02-10", "installments": [
      {"sale": "B2", "number": 2, "net": 244.02},
      {"sale": "c-9", "number": 1, "net": 48.50}
    ]}
    `

  expected = """
    2 sales
      Leftover centavos go on the first installment.
      Installments are due 30 days after the sale, and then every 30 days.
      Fees and discounts are rounded to the nearest centavo, with halves going up.

    No deposit on Tue 2027-02-09.

    Warning: the calendar lists no holidays after 2027-02-09, so dates and discounts may be wrong.

    Warning: the record's deposits don't cover Tue 2027-02-09, so that day's total wasn't checked.

    Comparison with the bank's record
      First difference: the entry for installment 1 of sale c-9
        Rebuilt:  not listed
        Recorded: listed once
      Not in the record, so not checked: share of the sale, card fee rate, card fee, due date, payment date, days early, early-payment rate, early-payment discount, 1 installment outside the statement, deposits.
    """

  files = Files {
    holidays: "2027-02-08 Carnaval\n2027-02-09 Carnaval\n",
    sales: "id;date;amount;installments;early\nB2;2027-01-11;250,00;1;\nC-9;2027-01-08;99,99;2;\n",
    record,
  }

  expect run_tool("--on 2027-02-09", files) == report(1, [expected])
}
