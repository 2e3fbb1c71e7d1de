#!/bin/sh
# Runs the built program, $PROGRAM, on a busy merchant's 20000 sales in 12 installments.
set -eu

cat > contract.json <<'END'
{"fees": [{"from": 1, "to": 12, "percent": 2}], "remainder": "first",
 "schedule": {"type": "days", "first": 7, "then": 7}}
END
echo '2027-12-25 Natal' > holidays.txt

# Sale N is for 12 times N reais, on a weekday from 2027-01-04 to 2027-01-08. So no date moves, and
# the bank's full record can be worked out here.
awk 'BEGIN {
  print "id;date;amount;installments;early"
  for (sale = 1; sale <= 20000; sale++) printf "S%d;2027-01-%02d;%d;12;\n", sale, 4 + sale % 5, 12 * sale
}' > sales.csv

awk 'BEGIN {
  split("31 28 31 30", days_in)
  printf "{\"installments\": ["
  for (number = 12; number >= 1; number--) for (sale = 20000; sale >= 1; sale--) {
    day = 4 + sale % 5 + 7 * number
    for (month = 1; day > days_in[month]; month++) day -= days_in[month]
    date = sprintf("\"2027-%02d-%02d\"", month, day)
    centavos[date] += 98 * sale
    printf "%s\n{\"sale\": \"S%d\", \"number\": %d, \"gross\": %d, ", lines++ ? "," : "", sale, number, sale
    printf "\"fee_percent\": 2, \"fee\": %.2f, \"due_on\": %s, \"paid_on\": %s, ", sale / 50, date, date
    printf "\"days_early\": 0, \"discount_percent\": 0, \"discount\": 0, \"net\": %.2f}", 0.98 * sale
  }

  printf "], \"deposits\": ["
  for (date in centavos) {
    printf "%s\n{\"date\": %s, \"amount\": %.2f}", deposits++ ? "," : "", date, centavos[date] / 100
  }

  print "]}"
}' > bank.json

# A run takes about a second, and one that searched the sales for each line would take minutes.
check() {
  timeout 30 "$PROGRAM" --sales sales.csv --contract contract.json --holidays holidays.txt "$@"
}

check --record bank.json > out
test "$(grep -c '^  Installment [0-9]' out)" = 240000
test "$(grep -c '^Deposit of' out)" = 60
grep -q 'Every figure in the record agrees' out
tail -n 1 out | grep -q 'come to R\$ 2.352.117.600,00, which is the right total'

# Takes an edit of the record, and the difference that should be named.
expect_difference() {
  sed "$1" bank.json > wrong.json
  code=0
  check --on 2027-01-11 --record wrong.json > out || code=$?
  test "$code" = 1
  grep -q "First difference: $2\$" out
  grep -q '^On Mon 2027-01-11 the bank deposited R\$ 39.209.800,00, which is the right total' out
}

# These two sales are paid on the same days, so swapping them changes no deposit.
expect_difference 's/"S19995"/"S20000"/; t
  s/"S20000"/"S19995"/' 'the share of the sale of installment 1 of sale S19995'
expect_difference 's/"S/"T/' 'the entry for installment 1 of sale T1'

# Under a contract with a fixed fee, the same bank has overpaid each sale by just that much.
sed 's/"remainder"/"fixed_fee": 0.50, &/' contract.json > fixed.json
mv fixed.json contract.json
code=0
check --record bank.json > out || code=$?
test "$code" = 1
test "$(grep -c 'card fee, 2% plus a fixed R\$ 0,50$' out)" = 20000
grep -q 'First difference: the card fee of installment 1 of sale S1$' out
tail -n 1 out | grep -q 'which is R\$ 10.000,00 '
