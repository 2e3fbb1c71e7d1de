#!/bin/sh
# Adds the library to a new project, as README.md says to, and runs README.md's example there.
set -eu
project=$(cd "$(dirname "$0")/.." && pwd)

stet new user tool empty > /dev/null
cd user
stet add "$project/src" bank/payout

cp "$project"/examples/* src/
sed -n '/^## The library/,/^## /p' "$project/README.md" |
  sed -n '/^    import/,/^    }/{s/^    //; p;}' > src/support.stet

cat > src/main.stet <<'END'
import io
import time { Date }
import bank/payout { EarlyRequest, Sale }
import ./support

const terms: Str = embed "contract.json"
const holidays: Str = embed "holidays.txt"
const record: Str = embed "record.json"

fn main() {
  sale = Sale {
    date: Date { year: 2027, month: 1, day: 7 },
    amount: 1000,
    installments: 3,
    early: [EarlyRequest { first: 2, last: 3, date: Date { year: 2027, month: 1, day: 20 } }],
  }

  io.write_stdout(support.report(sale, terms, holidays, record))
}
END

stet run > out
grep -q '^Deposit of R\$ 620,12 on Wed 2027-01-20' out
grep -q 'First difference: the early-payment discount of installment 2' out
