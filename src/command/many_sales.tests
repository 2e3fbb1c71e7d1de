// The command, on a file of sales and the bank's statement for them.
import server/scenarios
import ../samples
import ./tool { Files, refused, report, run_on_disk, run_tool }

// These three are sections of the report on `samples.sales_text`.
const four_sales_terms = """
  4 sales
    Leftover centavos go on the first installment.
    Installments are due 30 days after the sale, and then every 30 days.
    Fees and discounts are rounded to the nearest centavo, with halves going up.
  """

const january_deposit = """
  Deposit of R$ 313,28 on Wed 2027-01-20
    Installment 2 of 3 of sale A17 (R$ 1.000,00 on Thu 2027-01-07)
      Due on Mon 2027-03-08.
      Paid early by request, on Wed 2027-01-20.
          R$ 333,33  share of the sale
      -     R$ 9,97  card fee, 2,99%
      -    R$ 10,08  early-payment discount, 1,99% a month on R$ 323,36 for 47 days
      =   R$ 313,28  net
  """

const february_deposit = """
  Deposit of R$ 1.171,26 on Wed 2027-02-10
    Installment 1 of 1 of sale B2 (R$ 250,00 on Mon 2027-01-11)
      Due on Wed 2027-02-10.
          R$ 250,00  share of the sale
      -     R$ 5,98  card fee, 2,39%
      =   R$ 244,02  net
    Installment 1 of 3 of sale A17 (R$ 1.000,00 on Thu 2027-01-07)
      Due on Wed 2027-02-10, moved from Sat 2027-02-06 (weekend, Carnaval).
          R$ 333,34  share of the sale
      -     R$ 9,97  card fee, 2,99%
      =   R$ 323,37  net
    Installment 3 of 3 of sale A17 (R$ 1.000,00 on Thu 2027-01-07)
      Due on Wed 2027-04-07.
      Paid early by request, on Wed 2027-02-10.
          R$ 333,33  share of the sale
      -     R$ 9,97  card fee, 2,99%
      -    R$ 12,01  early-payment discount, 1,99% a month on R$ 323,36 for 56 days
      =   R$ 311,35  net
    Installment 1 of 1 of sale B3 (R$ 250,00 on Mon 2027-01-11)
      Due on Wed 2027-02-10.
          R$ 250,00  share of the sale
      -     R$ 5,98  card fee, 2,39%
      =   R$ 244,02  net
    Installment 1 of 2 of sale C-9 (R$ 99,99 on Fri 2027-01-08)
      Due on Wed 2027-02-10, moved from Sun 2027-02-07 (weekend, Carnaval).
           R$ 50,00  share of the sale
      -     R$ 1,50  card fee, 2,99%
      =    R$ 48,50  net
  """

test "a file of sales gets one deposit a day" with scenarios {
  rest = """
    Deposit of R$ 48,50 on Tue 2027-03-09
      Installment 2 of 2 of sale C-9 (R$ 99,99 on Fri 2027-01-08)
        Due on Tue 2027-03-09.
             R$ 49,99  share of the sale
        -     R$ 1,49  card fee, 2,99%
        =    R$ 48,50  net

    In all
          R$ 1.599,99  shares of sales
        -    R$ 44,86  card fees
        -    R$ 22,09  early-payment discounts
        = R$ 1.533,04  deposited
    """

  sales = "\u{feff}id;date;amount;installments;early\r\nB2;2027-01-11;250,00;1;\r\n"
    + "A17;2027-01-07;1.000,00;3;2:2027-01-20 3:2027-02-10\r\n\r\n"
    + "B3; 2027-01-11 ;250.00;1; \r\nC-9;2027-01-08;99,99;2;\r\n"
  expect run_tool("", Files { sales })
    == report(0, [four_sales_terms, january_deposit, february_deposit, rest])
}

test "one day's statement agrees, and what's outside it isn't checked" with scenarios {
  record = `
    {"deposits_from": "2027-02-10", "deposits_through": "2027-02-10", "installments": [
      {"sale": "C-9", "number": 1, "gross": 50.00, "fee": 1.50, "discount": 0.00, "net": 48.50},
      {"sale": "B3", "number": 1, "gross": 250.00, "fee": 5.98, "discount": 0.00, "net": 244.02},
      {"sale": "A17", "number": 3, "gross": 333.33, "fee": 9.97, "discount": 12.01, "net": 311.35},
      {"sale": "A17", "number": 1, "gross": 333.34, "fee": 9.97, "discount": 0.00, "net": 323.37},
      {"sale": "B2", "number": 1, "gross": 250.00, "fee": 5.98, "discount": 0.00, "net": 244.02}
    ], "deposits": [
      {"date": "2027-02-10", "amount": 1171.26}
    ]}
    `

  rest = """
    In all
          R$ 1.216,67  shares of sales
        -    R$ 33,40  card fees
        -    R$ 12,01  early-payment discounts
        = R$ 1.171,26  deposited

    On Wed 2027-02-10 the bank deposited R$ 1.171,26, which is the right total.

    Comparison with the bank's record
      Every figure in the record agrees.
      The bank's deposits come to R$ 1.171,26, which is the right total.
      Not in the record, so not checked: card fee rate, due date, payment date, days early, early-payment rate, 2 installments outside the statement, deposits before Wed 2027-02-10, deposits after Wed 2027-02-10.
    """

  expect run_tool("--on 2027-02-10", Files { sales: samples.sales_text, record })
    == report(0, [four_sales_terms, february_deposit, rest])
}

test "mistakes that cancel out are found, whichever day is shown" with scenarios {
  record = `
    {"deposits_from": "2027-02-10", "deposits_through": "2027-02-10", "installments": [
      {"sale": "B2", "number": 1, "fee": 5.98, "net": 245.52},
      {"sale": "A17", "number": 1, "fee": 9.97, "net": 323.37},
      {"sale": "A17", "number": 3, "fee": 9.97, "net": 311.35},
      {"sale": "B3", "number": 1, "fee": 7.48, "net": 242.52},
      {"sale": "C-9", "number": 1, "fee": 1.50, "net": 48.50}
    ], "deposits": [
      {"date": "2027-02-10", "amount": 1171.26}
    ]}
    `

  rest = """
    In all
            R$ 333,33  shares of sales
        -     R$ 9,97  card fees
        -    R$ 10,08  early-payment discounts
        =   R$ 313,28  deposited

    Warning: the record's deposits don't cover Wed 2027-01-20, so that day's total wasn't checked.

    Comparison with the bank's record
      First difference: the card fee of installment 1 of sale B3
        Rebuilt:  R$ 5,98
        Recorded: R$ 7,48
      The bank's deposits come to R$ 1.171,26, which is the right total.
      Not in the record, so not checked: share of the sale, card fee rate, due date, payment date, days early, early-payment rate, early-payment discount, 2 installments outside the statement, deposits before Wed 2027-02-10, deposits after Wed 2027-02-10.
    """

  expect run_tool("--on 2027-01-20", Files { sales: samples.sales_text, record })
    == report(1, [four_sales_terms, january_deposit, rest])
}

test "a sale that the bank left out of a deposit is named" with scenarios {
  record = `
    {"deposits_from": "2027-02-10", "deposits_through": "2027-02-10", "installments": [
      {"sale": "B2", "number": 1, "net": 244.02},
      {"sale": "A17", "number": 1, "net": 323.37},
      {"sale": "A17", "number": 3, "net": 311.35},
      {"sale": "C-9", "number": 1, "net": 48.50}
    ], "deposits": [
      {"date": "2027-02-10", "amount": 927.24}
    ]}
    `

  rest = """
    In all
          R$ 1.216,67  shares of sales
        -    R$ 33,40  card fees
        -    R$ 12,01  early-payment discounts
        = R$ 1.171,26  deposited

    On Wed 2027-02-10 the bank deposited R$ 927,24, which is R$ 244,02 short.

    Comparison with the bank's record
      First difference: the entry for installment 1 of sale B3
        Rebuilt:  listed once
        Recorded: not listed
      The bank's deposits come to R$ 927,24, which is R$ 244,02 short.
      Not in the record, so not checked: share of the sale, card fee rate, card fee, due date, payment date, days early, early-payment rate, early-payment discount, 2 installments outside the statement, deposits before Wed 2027-02-10, deposits after Wed 2027-02-10.
    """

  expect run_tool("--on 2027-02-10", Files { sales: samples.sales_text, record })
    == report(1, [four_sales_terms, february_deposit, rest])
}

test "a repeated id is refused by its line, and a sale that can't be rebuilt by its id"
    with scenarios {
  repeated = """
    id;date;amount;installments;early
    B2;2027-01-11;250,00;1;

    A17;2027-01-07;1.000,00;3;2:2027-01-20 3:2027-02-10
    B2;2027-01-11;250,00;1;
    """

  too_long = """
    id;date;amount;installments;early
    B2;2027-01-11;250,00;1;
    K77;2027-01-12;1.200,00;12;
    C-9;2027-01-08;99,99;2;
    """

  expect run_tool("", Files { sales: repeated })
    == refused("--sales: line 5: the id is on an earlier line too")

  contract = `{"fees": [{"from": 1, "to": 6, "percent": 2.99}], "remainder": "first"}`
  expect run_tool("", Files { contract, sales: too_long })
    == refused("sale K77: the fee table has no rate for a sale in 12 installments")
}

test "a line of sales that isn't UTF-8 is refused by its number" with scenarios {
  sales = concat([samples.sales_text, "\nA", [0xe7], ";2027-01-11;5;1;"])
  disk = [
    ("contract.json", samples.contract_text.bytes),
    ("holidays.txt", samples.holidays_text.bytes),
    ("sales.csv", sales[..]),
  ]
  expect run_on_disk("--sales sales.csv --contract contract.json --holidays holidays.txt", disk)
    == refused("--sales: line 6: the id must be one or more ASCII letters, digits, - or _")
}
