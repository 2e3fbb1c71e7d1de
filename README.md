# Card Installment Payout Check

A library, with a small command, that rebuilds a merchant's payout for card sales in installments.
It explains each deposit, and names the first step at which the bank's recorded calculation differs.

## Running it

    stet build -o tmp/payout-check
    tmp/payout-check --date 2027-01-07 --amount 1.000,00 --installments 3 \
      --early 2-3:2027-01-20 --contract examples/contract.json \
      --holidays examples/holidays.txt --record examples/record.json

This prints each deposit, with its installments' dates, fees and discounts. The sample bank took its
discount before the card fee, so the report ends:

    Comparison with the bank's record
      First difference: the early-payment discount of installment 2
        Rebuilt:  R$ 10,08
        Recorded: R$ 10,39
      The bank's deposits come to R$ 942,67, which is R$ 0,82 short.

`--early` gives the installments that the merchant asked for early, and the date. It can be left
out, and no other option can be repeated. Without `--record`, the deposits are only explained.
The exit code is 1 if the record differs, 2 if an input is refused, 3 if the output couldn't be
written, and otherwise 0. If a pipe is closed early, it ends with 141, as other tools do.

To check a deposit that bundles many sales, give `--sales` in place of `--date`, `--amount`,
`--installments` and `--early`:

    tmp/payout-check --sales examples/sales.csv --on 2027-02-10 --contract examples/contract.json \
      --holidays examples/holidays.txt --record examples/statement.json

Each day has one deposit, whose installments name their sales. `--on` is optional, and shows and
totals only that day's deposit. It never changes the calendar's warnings, the comparison or the exit
code, which may be about other days. So with a record, a paragraph on that day comes before the
comparison:

    On Wed 2027-02-10 the bank deposited R$ 877,24, which is R$ 1,50 short.

It adds "The comparison below covers other days too", unless the record's period is just that day. If
the record has no `deposits`, or the day is outside its period, the paragraph is instead a warning
that the day's total wasn't checked.

## The files

examples/ has one of each. They have to be in UTF-8, so a calendar that's saved in Latin-1 with an
accented name is refused. Dates are written as 2027-01-20, and numbers in JSON have a decimal point.

A sales file or a calendar is taken to be whole, with or without a last line ending. So one that's cut
short can go unnoticed, and make a correct deposit look wrong.

**The sales** start with the header `id;date;amount;installments;early`, and every line has those
five fields, unquoted. Values are written as in the options, with spaces between early requests. An
id is one or more ASCII letters, digits, hyphens or underscores, and is matched exactly. CR LF, a
byte-order mark, blank lines and spaces around fields are allowed. A bad line or a repeated id is
refused by its line's number, and a sale that can't be rebuilt by its id. A file with no sales, or
with a total above R$ 92.233.720.368.547.758,07, is refused too.

**The contract**

| Name | Meaning |
|-|-|
| `fees` | The fee table. Each band has the `percent` for sales of `from` to `to` installments. |
| `fixed_fee` | Reais charged once on each sale, in installment 1's card fee, as in 0.50. The default is 0. |
| `remainder` | Where leftover centavos go: `first`, `last`, or `spread` one each from the first. |
| `schedule` | `{"type": "days", "first": 30, "then": 30}`, the default, or `{"type": "monthly"}`. |
| `rounding` | For fees and discounts: `half_up`, the default, `half_even` or `down`. |
| `early_percent_per_month` | Simple interest, by the day, on a 30-day month. Needed only for early payment. |

A sale is refused if the fixed fee would make installment 1's card fee more than its share. A
`fixed_fee` is refused if it's negative, has a fraction of a centavo, or could mean thousands, as
1.250 could.

**The holiday calendar** has a date on each line, with an optional name. A line that starts with #
is a comment. Each day needs its own line, so "2027-02-08 e 09/02 Carnaval" is refused. But a second
day with no number of its own, as in "e terça", passes for part of the name, and isn't a holiday. So
does "e 20270209", or "e 8 de março" on the line of an 8th.

No holiday is built in. A calendar is taken to reach to the end of the month of its latest holiday.
The report warns if a due date or a payment is later than that, or in a year for which the calendar
lists no holiday. Otherwise, a holiday that's missing before that point goes unnoticed. A warning
changes neither a figure nor the exit code.

**The bank's record** has `installments`, `deposits` or both, and a list that's given has to be
complete. For a statement that covers only some days, give its first as `deposits_from` and its last
as `deposits_through`. An end that's left out is open, and a deposit outside the period is refused.
An installment needs only its `number`, and the report lists the figures that were left out. But a
record with no `deposits` is refused unless some installment has a figure to compare. An empty
`deposits` says that nothing was paid. If nothing was owed in its period either, as when its year is
mistyped, it's refused in the same way, unless a wrong list of installments is named as a difference.

With `--sales`, every installment also needs `sale`, its sale's id as text, which is otherwise
refused. The list then has to have only the installments whose rebuilt payment is in the period.
Others are compared if they're listed, and are otherwise counted as not checked.

The steps are compared in this order, each on every installment before the next: which installments
there are, `gross`, `fee_percent`, `fee`, `due_on`, `paid_on`, `days_early`, `discount_percent`,
`discount`, `net`, and then each day's total deposit. `fee` is the whole card fee, with any fixed
part, and `fee_percent` is the fee table's rate.

A record's amount with exactly three digits after its point is refused, since 1.250 could mean
R$ 1.250,00 or R$ 1,25. Write 1250, 1250.00 or 1.25.

## The library

The library reads no files and prints nothing. To add it to another Stet project, run
`stet add PATH/src bank/payout` there, where PATH is this folder. Then:

    import time { Date }
    import bank/payout { Payout, Sale }
    import bank/payout/calendar
    import bank/payout/contract
    import bank/payout/explanation
    import bank/payout/record
    import bank/payout/sales
    import bank/payout/verdict

    pub fn report(sale: Sale, terms: Str, holidays: Str, bank: Str) -> Text {
      rebuilt = payout.rebuild(sale, contract.parse(terms), calendar.parse(holidays))
      explanation.explain(rebuilt) + verdict.of(rebuilt, record.parse(bank)).text
    }

    pub fn report_all(listed: Str, terms: Str, holidays: Str, bank: Str) -> Text {
      all = sales.parse(listed)
      rebuilt = payout.rebuild_all(all, contract.parse(terms), calendar.parse(holidays))
      explanation.explain(rebuilt) + verdict.of(rebuilt, record.parse(bank)).text
    }

    pub fn report_day(rebuilt: Payout, bank: Str, on: Date) -> Text {
      recorded = record.parse(bank)
      explanation.explain(rebuilt, on)
        + verdict.of_day(rebuilt, recorded, on)
        + verdict.of(rebuilt, recorded).text
    }

To build sales in code, give each an `id`, and pass them to `payout.Sales.of`, which returns none
unless they can go together.

A `Contract` or a `Record` may be a field of your own JSON document, though not a flattened one.
However that's decoded, the field is read by `parse`, so what the command refuses is refused there
too. The error then says only which field it was. For the reason, make the field a `json.RawJson`, and
pass its `text()` to `parse`. Amounts that you decode outside of those two types, as in a list of
`Deposit`s of your own, aren't checked for thousands.

For figures in place of words, read `rebuilt.installments` and `rebuilt.deposits`, and call
`comparison.first_difference`, `comparison.shortfall` and, for one day, `comparison.totals_on`.
Finding no difference means that the record agrees only if `comparison.has_figure_to_compare` is
true. Otherwise `verdict.of` fails. An installment's `fee` is its whole card fee, and its `fixed_fee`
is the fixed part of that.

## What's proved

The proofs are about figures. Putting those into words is only tested, and so is reading the values
in the options and in every file but the calendar. The proofs also take Stet's own library on trust,
including its dates and how it splits text into lines.

**The holiday calendar**

- Every date in the form 2027-02-09, anywhere outside a comment, is kept as a holiday, or else the
  file is refused. Every holiday is a date that starts a line.
- A line is refused if the holiday's name has a day other than its own, or has its own day twice. A
  day is a number from 1 to 31, in one or two digits. The 14 in "Lei 14.759" isn't one.
- A calendar in UTF-8 is refused only if it has a bad line, and the first of those is named. A good
  line is blank, a comment or a date. The date may be followed by a space and a name that has no
  second date or day.
- An explanation ends with a warning whenever a due date or a payment is later than the calendar
  reaches. Which warning it is, and that there's no needless one, is only tested.

**A payout**

- The installments add up to the sale to the centavo, with the remainder where the contract says.
- Each card fee is the fee table's rate on its installment, rounded as the contract says. The
  contract's fixed fee is added to installment 1's, and to no other.
- A sale's card fees come to exactly one fixed fee more than they would without it, however many
  installments it has and whenever they're paid.
- Each installment is scheduled for the day that the contract's days or months give.
- Only an installment that was asked for early, and is paid before its due date, bears a discount.
  It's the contract's rate for the days gained, on what's left after the card fee.
- No deposit is dated on a weekend or a listed holiday. A date that has to move goes to the very
  next business day, and no installment is paid before the sale or after its due date.
- Each day with a payment has one deposit, which is the net of the installments paid on that day.
  Deposits, fees and discounts add up to the sale, and none of them is negative.
- A sale is refused if it has one of these problems, and the reason that's given is true. Any other
  sale gets its payout, given enough memory.
  - The fee table has no band for it.
  - The contract has a fixed fee, and installment 1 is too small for it.
  - A due date is after the year 9999.
  - An installment is paid early, and the contract has no rate for that or the discount is over 100%.
  - An early request is before the sale, overlaps another or names an installment that the sale
    doesn't have.

**Many sales**

- A sales file that's accepted gives as many sales as it has lines, apart from its header and blank
  lines. That they keep the file's order, each with its own line's values, is only tested.
- Each day's deposit is exactly the sum of what the sales would each be paid that day alone.
- The installments are just those that each sale would have alone, in the sales' order and then by
  number. So all that's proved of one sale's installments holds for them.
- Each day with a payment has one deposit, and none is on a weekend or a listed holiday. Deposits,
  fees and discounts add up to the sales.
- If any sale would be refused alone, they're all refused, with that sale's id and a true reason.
  Otherwise they get their payout, given enough memory. That the first such sale is the one named is
  only tested.

**A comparison**

- A record agrees only if every figure that it gives matches, apart from an early-payment rate on an
  installment that isn't early. A figure that it leaves out isn't checked.
- If it lists installments, it agrees only if each is there just once. With many sales, those that
  are paid outside the statement's period may be left out.
- Each listed installment is compared with its own sale's, so mistakes in their figures can't cancel
  out. Deposits are compared only by each day's total, so they alone won't show such mistakes.
- If it lists deposits, it agrees only if each day of the period, including the first and the last,
  has the right total.
- A record never agrees unless it lists a deposit, or has an installment's figure that was compared.
  It's refused for having nothing to compare only if it has neither, and no difference was found.
- A record is refused if an installment has `sale` for a single sale, or lacks it for many.
- The step that's named really differs, and no earlier step does. That an installment's steps, from
  `gross` to `net`, come in the order given under "The files" is only tested.
- The rebuilt and the recorded figure are each side's own. An installment that's named as missing,
  repeated or extra really is.
- If several installments differ at that step, the one named is the first by the order of the sales,
  and then by number. The order of the record's lists plays no part.
- Of several wrong entries in the list, one for an unknown sale is named first, by id and number.
  Next is a number that its sale doesn't have, and then one that's missing or repeated.
- The shortfall is what should have been deposited in the period, less the record's deposits.
- The verdict opens with "Every figure in the record agrees" if there's no difference, and otherwise
  with "First difference".
- The paragraph on one day is a warning exactly if the record has no deposits, or the day is outside
  its period. Otherwise it gives the total of the record's deposits on that day, and truly calls it
  right, or short or too much by its difference from the rebuilt deposit. How its amounts and its date
  are written, and when it has its second line, are only tested.

**The command**

- A report opens by explaining a payout, which is rebuilt only from inputs that were accepted. The
  record is compared with that same payout, whatever `--on` says.
- If a record was given, the report ends with the verdict. With `--on`, that comes straight after the
  paragraph on that day, for the same payout and record.
- The command exits with 1 only if a difference was found, and never with 0 if one was. A report
  that ends with either code was printed in full. A refused sale or file gives 2.
- Unless a closed pipe ends it, it exits with 3 exactly when writing its output fails, whether that's
  a report or the help.

## What's only tested

- That the amounts, rates and dates in the report are the payout's and the comparison's. Generated
  sales have every figure of their explanation checked, and generated records with a planted mistake
  have their whole verdict checked. Both are done for one sale and for many.
- That `--on` shows and totals the right deposit, and the count of installments outside a statement.
- That the command passes on the file that each option names, unchanged, on generated sales.
- Reading sales, a contract, a record and the options, and which of those are refused. Generated
  amounts with three digits after the point are tried in each place in a record, and as a fixed fee.
- That a contract or a record that's decoded directly, alone or inside a larger document, is read or
  refused just as the command would. Generated ones have a member changed or misspelled.
- That a report under a contract with no fixed fee doesn't mention one.
- That another project can add the library and run the examples above.
- That 20000 sales in 12 installments, with a full record, are checked in seconds.
- By examples alone: the exit code for a mistyped option, the wording of refusals, holidays' names,
  the reasons why a date moved, and which figures a record left out.

Beside the proofs, whole payouts are compared with a plain model, on generated sales that have
several fee bands, a fixed fee and requests for several installments, alone and together.

## What's checked at run time

The types check each value as it's read or built: that no amount in a record is negative, that a
percentage is from 0 to 100, that a record has more than its installments' numbers, that its
period is in order and holds its deposits, that fee bands don't overlap, and that sales have ids of
their own and a total that fits. The code that reads, compares and explains isn't proved free of
panics. If one of its checks failed, the command would stop with code 101 and print no report.
