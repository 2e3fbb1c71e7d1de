#!/bin/sh
# Adds the library to a new project, as README.md says to, and runs README.md's example there.
set -eu
project=$(cd "$(dirname "$0")/.." && pwd)

stet new user tool empty > /dev/null
cd user
stet add "$project/src" bank/payout

cp "$project"/examples/* src/
sed -n '/^## The library/,/^## /p' "$project/README.md" |
  sed -n 's/^    //p; /^$/p' > src/support.stet

cat > src/main.stet <<'END'
import io
import time { Date }
import bank/payout { EarlyRequest, Sale }
import bank/payout/calendar
import bank/payout/contract
import ./support

const terms: Str = embed "contract.json"
const holidays: Str = embed "holidays.txt"
const record: Str = embed "record.json"
const sales: Str = embed "sales.csv"
const statement: Str = embed "statement.json"

fn main() {
  sale = Sale {
    date: Date { year: 2027, month: 1, day: 7 },
    amount: 1000,
    installments: 3,
    early: [EarlyRequest { first: 2, last: 3, date: Date { year: 2027, month: 1, day: 20 } }],
  }

  io.write_stdout(support.report(sale, terms, holidays, record))
  io.write_stdout(support.report_all(sales, terms, holidays, statement))

  rebuilt = payout.rebuild(sale, contract.parse(terms), calendar.parse(holidays))
  io.write_stdout(support.report_day(rebuilt, record, Date { year: 2027, month: 1, day: 20 }))
}
END

stet run > out
grep -q '^Deposit of R\$ 620,12 on Wed 2027-01-20' out
grep -q 'First difference: the early-payment discount of installment 2' out
grep -q '^Deposit of R\$ 878,74 on Wed 2027-02-10' out
grep -q 'First difference: the card fee of installment 1 of sale B2' out
grep -q '^On Wed 2027-01-20 the bank deposited R\$ 619,30, which is R\$ 0,82 short' out
