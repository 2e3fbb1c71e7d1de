#!/bin/sh
# Runs the built program, $PROGRAM, on the largest sale that a 30-day schedule allows.
set -eu

cat > contract.json <<'END'
{"fees": [{"from": 1, "to": 100000, "percent": 2.5}], "remainder": "spread",
 "early_percent_per_month": 0.0001}
END
echo '2027-12-25 Natal' > holidays.txt

check() {
  "$PROGRAM" --date 2027-01-07 --amount 92233720368547758.07 \
    --contract contract.json --holidays holidays.txt "$@"
}

# The last of these installments falls in December 9999.
check --installments 97069 --early 50001-97069:2027-01-20 > out
test "$(grep -c '^  Installment [0-9]' out)" = 97069
test "$(grep -c '^Deposit of' out)" = 50001
test "$(grep -c 'early-payment discount,' out)" = 47069
test "$(grep -cE '^Deposit of .* on (Sat |Sun |... 2027-12-25)' out)" = 0

# Turns the report into a statement of its deposits, which agrees until one of them is dropped.
statement() {
  echo '{"deposits": ['
  sed -n '/^Deposit of/{s/\.//g; s/.*\$ \(.*\),\(..\) on ... \(.*\)/{"date": "\3", "amount": \1.\2},/p;}' out |
    sed "$1" | sed '$s/,$//'
  echo ']}'
}

statement '' > bank.json
check --installments 97069 --early 50001-97069:2027-01-20 --record bank.json > compared
grep -q 'which is the right total' compared

statement 2d > bank.json
code=0
check --installments 97069 --early 50001-97069:2027-01-20 --record bank.json > compared || code=$?
test "$code" = 1
grep -q 'First difference: the deposit on Mon 2027-02-08' compared

code=0
check --installments 97070 > out 2> err || code=$?
test "$code" = 2
grep -q 'after the year 9999' err

# A report that couldn't be written mustn't pass for a verdict.
code=0
check --installments 3 --record bank.json > /dev/full 2> err || code=$?
test "$code" = 3
grep -q 'the output is incomplete' err

# Nor is help that couldn't be written a crash.
for option in --help -h; do
  "$PROGRAM" "$option" > out
  grep -q '^usage: payout-check' out
  test "$(tail -n 1 out)" = '  -h, --help'

  code=0
  "$PROGRAM" "$option" > /dev/full 2> err || code=$?
  test "$code" = 3
  grep -q 'the output is incomplete' err
done
