#!/bin/sh
# Adds the library to a new project, as README.md says to, and runs README.md's example there.
set -eu
project=$(cd "$(dirname "$0")/.." && pwd)

stet new user tool empty > /dev/null
cd user
stet add "$project/src" bank/payout

cp "$project"/examples/* src/
sed -n '/^## The library/,/^## /p' "$project/README.md" |
  sed -n 's/^    //p; /^$/p' > src/support.stet

cat > src/main.stet <<'END'
import io
import json { Json }
import time { Date }
import bank/payout { EarlyRequest, Sale }
import bank/payout/calendar
import bank/payout/contract { Contract }
import bank/payout/record { Record }
import ./support

const terms: Str = embed "contract.json"
const holidays: Str = embed "holidays.txt"
const recorded: Str = embed "record.json"
const sales: Str = embed "sales.csv"
const statement: Str = embed "statement.json"

data Call is Json { terms: Contract, bank: Record? }

fn read_call(terms_part: Str, bank_part: Str) -> Text {
  _ = json.decode<Call>("\{\"terms\": {terms_part}, \"bank\": {bank_part}}") catch e { return "{e}\n" }
  "The call was read.\n"
}

fn main() {
  sale = Sale {
    date: Date { year: 2027, month: 1, day: 7 },
    amount: 1000,
    installments: 3,
    early: [EarlyRequest { first: 2, last: 3, date: Date { year: 2027, month: 1, day: 20 } }],
  }

  io.write_stdout(support.report(sale, terms, holidays, recorded))
  io.write_stdout(support.report_all(sales, terms, holidays, statement))

  rebuilt = payout.rebuild(sale, contract.parse(terms), calendar.parse(holidays))
  io.write_stdout(support.report_day(rebuilt, recorded, Date { year: 2027, month: 1, day: 20 }))

  io.write_stdout(read_call(terms, statement))
  io.write_stdout(read_call(terms, "null"))
  io.write_stdout(read_call(terms.replace(`"fees"`, `"fixed_fee": 1.250, "fees"`), statement))
  io.write_stdout(read_call(terms, statement.replace("877.24", "1.250")))
}
END

stet run > out
grep -q '^Deposit of R\$ 620,12 on Wed 2027-01-20' out
grep -q 'First difference: the early-payment discount of installment 2' out
grep -q '^Deposit of R\$ 878,74 on Wed 2027-02-10' out
grep -q 'First difference: the card fee of installment 1 of sale B2' out
grep -q '^On Wed 2027-01-20 the bank deposited R\$ 619,30, which is R\$ 0,82 short' out
test "$(grep -c '^The call was read' out)" = 2
grep -q '^"terms": .*valid contract' out
grep -q '^"bank": .*valid record' out
