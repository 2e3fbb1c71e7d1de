// Values that the tests of several modules share.
import time { Date }
import ./calendar { Calendar }
import ./contract { Contract }
import ./deposits { Deposit }
import ./money { Amount }
import ./payout { EarlyRequest, Payout, Sale, Sales }
import ./split { Count }

pub fn date(text: Str) -> Date { Date.parse(text) else panic("a test's date is valid") }

// Its installments are scheduled for a Saturday before Carnival, a Monday and a Wednesday.
pub fn sale() -> Sale {
  Sale { date: date("2027-01-07"), amount: 1000, installments: 3 }
}

pub fn early(first: Count, last: Count, on: Str) -> EarlyRequest {
  EarlyRequest { first, last, date: date(on) }
}

pub fn sale_with(requests: [EarlyRequest]) -> Sale { Sale { ..sale(), early: copy requests } }

// All four have an installment that's paid on 2027-02-10, and A17 has two.
pub fn four_sales() -> Sales {
  [
    Sale { id: "B2", date: date("2027-01-11"), amount: 250, installments: 1 },
    Sale { ..sale_with([early(2, 2, "2027-01-20"), early(3, 3, "2027-02-10")]), id: "A17" },
    Sale { id: "B3", date: date("2027-01-11"), amount: 250, installments: 1 },
    Sale { id: "C-9", date: date("2027-01-08"), amount: 99.99, installments: 2 },
  ]
}

pub const sales_text = """
  id;date;amount;installments;early
  B2;2027-01-11;250,00;1;
  A17;2027-01-07;1.000,00;3;2:2027-01-20 3:2027-02-10
  B3;2027-01-11;250,00;1;
  C-9;2027-01-08;99,99;2;
  """

pub fn deposit(on: Str, amount: Amount) -> Deposit { Deposit { date: date(on), amount } }

pub fn holidays() -> Calendar {
  calendar.parse(holidays_text) catch _ { panic("the sample calendar is valid") }
}

pub const holidays_text = """
  # Some of Brazil's bank holidays
  2027-02-08 Carnaval
  2027-02-09 Carnaval

  2027-03-26 Sexta-feira Santa
  2027-04-21 Tiradentes
  """

pub fn terms() -> Contract {
  contract.parse(contract_text) catch _ { panic("the sample contract is valid") }
}

pub const contract_text = `
  {
    "fees": [
      {"from": 1, "to": 1, "percent": 2.39},
      {"from": 2, "to": 6, "percent": 2.99},
      {"from": 7, "to": 12, "percent": 3.49}
    ],
    "remainder": "first",
    "early_percent_per_month": 1.99
  }
  `

// The sample contract, with a fixed fee that's written in just this way.
pub fn contract_with_fixed_fee(written: Str) -> Text {
  contract_text.replace(`"remainder"`, "\"fixed_fee\": {written}, \"remainder\"")
}

// The sample sale, with installments 2 and 3 paid early on 2027-01-20.
pub fn early_payout() -> Payout {
  payout.rebuild(sale_with([early(2, 3, "2027-01-20")]), terms(), holidays())
}

pub fn four_sales_payout() -> Payout { payout.rebuild_all(four_sales(), terms(), holidays()) }

// A correct record of `early_payout()`.
pub const record_text = `
  {
    "installments": [
      {"number": 1, "gross": 333.34, "fee_percent": 2.99, "fee": 9.97, "due_on": "2027-02-10",
       "paid_on": "2027-02-10", "days_early": 0, "discount_percent": 0, "discount": 0, "net": 323.37},
      {"number": 2, "gross": 333.33, "fee_percent": 2.99, "fee": 9.97, "due_on": "2027-03-08",
       "paid_on": "2027-01-20", "days_early": 47, "discount_percent": 1.99, "discount": 10.08, "net": 313.28},
      {"number": 3, "gross": 333.33, "fee_percent": 2.99, "fee": 9.97, "due_on": "2027-04-07",
       "paid_on": "2027-01-20", "days_early": 77, "discount_percent": 1.99, "discount": 16.52, "net": 306.84}
    ],
    "deposits": [{"date": "2027-01-20", "amount": 620.12}, {"date": "2027-02-10", "amount": 323.37}]
  }
  `

// The digits on either side of a thousands separator.
pub type Group = Int where 0 <= it <= 999
