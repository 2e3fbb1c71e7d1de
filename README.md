# Card Installment Payout Check

This program is for the support staff of a Brazilian bank, when a merchant calls about a deposit
that looks short. It works out what the merchant should have been paid for card sales in
installments, and explains each deposit. Then it names the first step at which the bank's own
calculation differs. It's a command, and also a library for other Stet programs.

## Checking a deposit that looks short

Besides the sale, you need three files, and examples/ has one of each.

- The merchant's **contract** gives the card fees, the schedule and the rate for early payment.
- The **holiday calendar** lists the days, other than weekends, on which the bank makes no deposits.
- The bank's **record** says what it calculated or deposited. Without one, the deposits are only
  explained.

Build the command once, from this folder:

    stet build -o tmp/payout-check

### One sale

A merchant sold R$ 1.000,00 in three installments, and asked for the last two on January 20.

    tmp/payout-check --date 2027-01-07 --amount 1.000,00 --installments 3 \
      --early 2-3:2027-01-20 --contract examples/contract.json \
      --holidays examples/holidays.txt --record examples/record.json

The report explains each deposit, and ends with a verdict. This bank took its discount before the
card fee:

    Comparison with the bank's record
      First difference: the early-payment discount of installment 2
        Rebuilt:  R$ 10,08
        Recorded: R$ 10,39
      The bank's deposits come to R$ 942,67, which is R$ 0,82 short.

You can leave `--early` out, or give it once for each request. No other option can be repeated.
`--amount` takes 1234.56, 1234,56 or 1.234,56. It refuses 1.000 and 1,000, which could be misread.

### Many sales

If a deposit bundles several sales, list them in a file. Give that as `--sales`, in place of
`--date`, `--amount`, `--installments` and `--early`. Each day then has one deposit, whose
installments name their sales. Add `--on` if you want to show and total only one day's.

    tmp/payout-check --sales examples/sales.csv --on 2027-02-10 --contract examples/contract.json \
      --holidays examples/holidays.txt --record examples/statement.json

Here the bank charged too high a fee on one sale:

    On Wed 2027-02-10 the bank deposited R$ 877,24, which is R$ 1,50 short.

    Comparison with the bank's record
      First difference: the card fee of installment 1 of sale B2
        Rebuilt:  R$ 5,98
        Recorded: R$ 7,48

`--on` never changes the calendar's warnings, the comparison or the exit code. So unless the record
is for just that day, the day's paragraph adds "The comparison below covers other days too". If the
record has no `deposits`, or is only for other days, the paragraph warns instead that the day's
total wasn't checked.

### Exit codes

The command exits with 1 if the record differs, 2 if an input is refused, 3 if the output couldn't
be written, and otherwise 0. If a pipe is closed early, it ends with 141, as other tools do.

## The files

Every file has to be in UTF-8, so a calendar in Latin-1 with an accented name is refused. Dates are
written as 2027-01-20, and numbers in JSON have a decimal point.

A sales file or a calendar is taken to be whole, with or without a last line ending. So one that's
cut short can go unnoticed, and make a correct deposit look wrong.

### The contract

The contract is a JSON object with these names.

| Name | Meaning |
|-|-|
| `fees` | The fee table. Each band has the `percent` for sales of `from` to `to` installments. |
| `fixed_fee` | Reais charged once on each sale, in installment 1's card fee, as in 0.50. The default is 0. |
| `remainder` | Where leftover centavos go: `first`, `last`, or `spread` one each from the first. |
| `schedule` | `{"type": "days", "first": 30, "then": 30}`, the default, or `{"type": "monthly"}`. |
| `rounding` | For fees and discounts: `half_up`, the default, `half_even` or `down`. |
| `early_percent_per_month` | Simple interest, by the day, on a 30-day month. Needed only for early payment. |

A sale is refused if the fixed fee would make installment 1's card fee more than its share. A
`fixed_fee` is refused if it's negative, has a fraction of a centavo, or could mean thousands, as
1.250 could.

### The holiday calendar

Each line has a date, and may have a name after it. A line that starts with # is a comment.

Each day needs its own line, so "2027-02-08 e 09/02 Carnaval" is refused. But a second day with no
number of its own, as in "e terça", passes for part of the name, and isn't a holiday. So does
"e 20270209", or "e 8 de março" on the line of an 8th.

No holiday is built in. A calendar is taken to reach to the end of the month of its latest holiday.
The report warns if a due date or a payment is later than that, or in a year for which the calendar
lists no holiday. Otherwise, a holiday that's missing before that point goes unnoticed. A warning
changes neither a figure nor the exit code.

### The sales

The file starts with the header `id;date;amount;installments;early`, and every line has those five
fields, unquoted. Values are written as in the options, with spaces between early requests. An id is
one or more ASCII letters, digits, hyphens or underscores, and is matched exactly. CR LF, a
byte-order mark, blank lines and spaces around fields are allowed.

A bad line or a repeated id is refused by its line's number, and a sale that can't be rebuilt by its
id. A file with no sales, or with a total above R$ 92.233.720.368.547.758,07, is refused too.

### The bank's record

The record is a JSON object with `installments`, `deposits` or both. A list that's given has to be
complete, so an empty `deposits` says that nothing was paid. An installment needs only its `number`,
and the report lists the figures that were left out.

If a statement is for only some days, give its **period** as `deposits_from` and `deposits_through`.
Both days are included, and an end that's left out is open. A deposit outside the period is refused.

With `--sales`, every installment also needs `sale`, which is its sale's id as text. Without
`--sales`, that name is refused. A list for many sales needs only the installments whose rebuilt
payment is in the period. Others are compared if they're listed, and otherwise count as not checked.

These steps are compared in order, each on every installment before the next: which installments
there are, `gross`, `fee_percent`, `fee`, `due_on`, `paid_on`, `days_early`, `discount_percent`,
`discount`, `net`, and then each day's total deposit. `fee` is the whole card fee, with any fixed
part, and `fee_percent` is the fee table's rate.

A record has to give something to compare. It's refused if no installment has a figure to compare,
and it either has no `deposits` or has an empty list for a period in which nothing was owed, as when
the year is mistyped. A wrong list of installments may be named as a difference instead.

An amount with exactly three digits after its point is refused, since 1.250 could mean R$ 1.250,00
or R$ 1,25. Write 1250, 1250.00 or 1.25.

## The library

The library reads no files and prints nothing. To add it to another Stet project, run
`stet add PATH/src bank/payout` there, where PATH is this folder. Then:

    import time { Date }
    import bank/payout { Payout, Sale }
    import bank/payout/calendar
    import bank/payout/contract
    import bank/payout/explanation
    import bank/payout/record
    import bank/payout/sales
    import bank/payout/verdict

    pub fn report(sale: Sale, terms: Str, holidays: Str, bank: Str) -> Text {
      rebuilt = payout.rebuild(sale, contract.parse(terms), calendar.parse(holidays))
      explanation.explain(rebuilt) + verdict.of(rebuilt, record.parse(bank)).text
    }

    pub fn report_all(listed: Str, terms: Str, holidays: Str, bank: Str) -> Text {
      all = sales.parse(listed)
      rebuilt = payout.rebuild_all(all, contract.parse(terms), calendar.parse(holidays))
      explanation.explain(rebuilt) + verdict.of(rebuilt, record.parse(bank)).text
    }

    pub fn report_day(rebuilt: Payout, bank: Str, on: Date) -> Text {
      recorded = record.parse(bank)
      explanation.explain(rebuilt, on)
        + verdict.of_day(rebuilt, recorded, on)
        + verdict.of(rebuilt, recorded).text
    }

To build sales in code, give each an `id`, and pass them to `payout.Sales.of`, which returns none
unless they can go together.

For figures in place of words, read `rebuilt.installments` and `rebuilt.deposits`, and call
`comparison.first_difference`, `comparison.shortfall` or, for one day, `comparison.totals_on`.
Finding no difference means that the record agrees only if `comparison.has_figure_to_compare` is
true. Otherwise `verdict.of` fails. An installment's `fee` includes its `fixed_fee`.

A `Contract` or a `Record` may be a field of your own JSON document, though not a flattened one.
It's still read by `parse`, but an error then names only the field. For the reason, make the field a
`json.RawJson`, and pass its `text()` to `parse`. Amounts that you decode outside those two types,
as in your own list of `Deposit`s, aren't checked for thousands.

## What's proved and what's only tested

- **The payout is proved** to follow the contract to the centavo, and to fall on business days.
- **The comparison is proved** to agree only if the figures match, and to name a real difference.
- **Wording the figures is only tested,** and so is reading the values in the options and in every
  file but the calendar.

The exact terms follow. The proofs take Stet's own library on trust, including its dates and how it
splits text into lines.

### Proved of a payout

- The installments add up to the sale, with the remainder where the contract says, and each is
  scheduled for the contract's day.
- Each card fee is the fee table's rate on its installment, rounded as the contract says. The fixed
  fee is added to installment 1's alone, so a sale's fees grow by exactly that much.
- Only an installment that was asked for early, and is paid before its due date, bears a discount.
  It's the contract's rate for the days gained, on what's left after the card fee.
- No deposit is dated on a weekend or a listed holiday, and such a date moves to the very next
  business day. No installment is paid before the sale or after its due date.
- Each day with a payment has one deposit, which is the net of its installments. Deposits, fees and
  discounts add up to the sale, and none is negative.
- A sale is refused, with a true reason, in just these cases. Any other gets its payout, given
  enough memory.
  - The fee table has no band for it, or installment 1 is too small for the fixed fee.
  - A due date is after the year 9999.
  - An installment is paid early, and the contract has no rate for that or the discount is over
    100%.
  - An early request is before the sale, overlaps another or names an installment that the sale
    doesn't have.
- All this holds for many sales. Each has just the installments that it would have alone, in the
  sales' order and then by number, and each deposit is the sum of what they'd be paid alone. If any
  would be refused, they all are, with its id. That the first such sale is named is only tested.

### Proved of a comparison

- A record agrees only if every figure that it gives matches, apart from an early-payment rate on an
  installment that isn't early. A figure that it leaves out isn't checked.
- If it lists installments, it agrees only if each is there just once, though with many sales those
  paid outside the period may be left out. Each is compared with its own sale's, so mistakes can't
  cancel out.
- If it lists deposits, it agrees only if each day of the period has the right total. Totals alone
  won't show mistakes that cancel out.
- It never agrees unless it lists a deposit, or has an installment's figure that was compared. It's
  refused for having nothing to compare only if it has neither, and no difference was found.
- It's refused if an installment has `sale` for a single sale, or lacks it for many.
- The difference that's named is real, its two figures are each side's own, and no earlier step
  differs. The order of the steps from `gross` to `net` is only tested.
- Of several installments that differ at one step, the first by sale and then by number is named,
  whatever the record's order. Of wrong entries in the list, one for an unknown sale is named first,
  by id and number. Next is a number that its sale doesn't have, and then one that's missing or
  repeated.
- The shortfall is what should have been deposited in the period, less the record's deposits.
- The verdict opens with "Every figure in the record agrees" if there's no difference, and otherwise
  with "First difference".
- The paragraph on one day is a warning exactly if the record has no deposits, or the day is outside
  its period. Otherwise it gives the record's total for that day, and truly says how that differs
  from the rebuilt deposit. How its amounts and date are written, and its second line, are only
  tested.

### Proved of the calendar and the sales file

- Every date in the form 2027-02-09, outside a comment, is kept as a holiday, or else the calendar
  is refused. Every holiday is a date that starts a line.
- A calendar in UTF-8 is refused just if it has a bad line, and the first is named. A good line is
  blank, a comment or a date, which may be followed by a space and a name. The name has no date, and
  no day but its own, once. A day is a number from 1 to 31 in one or two digits, and the 14 in
  "Lei 14.759" isn't one.
- An explanation ends with a warning whenever a due date or a payment is later than the calendar
  reaches. Which warning it is, and that there's no needless one, is only tested.
- An accepted sales file gives one sale for each line, apart from its header and blank lines. That
  they keep their order and their own values is only tested.

### Proved of the command

- A report opens by explaining a payout that's rebuilt only from accepted inputs. A record is
  compared with that same payout, and its verdict ends the report. With `--on`, that day's paragraph
  comes just before the verdict, for the same payout and record.
- The command exits with 1 only if a difference was found, and never with 0 if one was. With either
  code, the report was printed in full. A refused sale or file gives 2.
- Unless a closed pipe ends it, it exits with 3 exactly when writing a report or the help fails.

### Only tested

- Generated sales and records with planted mistakes check the report's amounts, rates and dates, and
  that the command passes on each option's file unchanged. They also compare whole payouts with a
  plain model. All of that is done for one sale and for many.
- Tests check what `--on` shows and totals, the count of installments outside a statement, and that
  no fixed fee is mentioned unless the contract has one.
- Tests check how sales, contracts, records and options are read or refused. Generated ones try
  amounts like 1.250 in each place in a record and as a fixed fee, and check that decoding directly,
  even inside a larger document, gives what the command would.
- Scripts run this page's examples, and check 20000 sales in 12 installments, with a full record, in
  seconds.
- Examples alone check the exit code for a mistyped option, the wording of refusals, holidays'
  names, the reasons why a date moved, and which figures a record left out.

### Checked at run time

The types check that no amount in a record is negative, that a percentage is from 0 to 100, that a
record has more than its installments' numbers, that its period is in order and includes its
deposits, that fee bands don't overlap, and that sales have ids of their own and a total that fits.
The code that reads, compares and explains isn't proved free of panics. If one of its checks failed,
the command would stop with code 101 and print no report.
