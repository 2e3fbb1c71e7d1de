# Notes

## Open questions

1. **Should an empty statement agree if its period's only rebuilt deposits are of R$ 0,00,** as when
   the fixed fee takes all of installment 1? Such a period has a deposit, but nothing was owed in it,
   so rule 11 refuses the statement. One that lists the deposit of R$ 0,00 agrees.

## Rules that must always hold

1. My installments add up to my sale to the centavo, and the leftover centavos are where my
   contract puts them.
2. I only bear a discount on an installment that I asked for early and that really arrives early.
3. That discount is worked out on what's left after the card fee.
4. No deposit of mine is dated on a weekend or a listed holiday.
5. Every centavo of my sale is a card fee, a discount or part of a deposit, and no deposit is
   negative.
6. I'm never told that the bank's figures agree when one of them differs, and the step that's named
   is the first that does. The one exception is the early-payment rate that's ignored, below.
7. A date in the holiday file, outside a comment, is never dropped: it's kept, or the file is
   refused. README.md says what isn't taken for a date.
8. My sale is never refused for a reason that isn't true.
9. The figures in the report are my payout's, and its verdict, shortfall and exit code follow from
   the comparison.
10. I'm warned whenever one of my due dates or payments is later than my calendar reaches.
11. I'm never told that a record agrees when it gave nothing to compare. An empty list of deposits
    gives nothing if I was owed nothing in its period.
12. However the library reads my contract or record, an amount that could be meant as thousands of
    reais is never read as a few reais.
13. Each day's deposit is exactly the sum of what my sales would each be paid that day alone: none
    is lost, counted twice or changed by another.
14. I'm never told that a record agrees when its list lacks an installment of the period, or when
    its mistakes cancel out between sales.
15. Every rule that holds for one sale holds for many.
16. I'm charged the fixed fee once for each sale, however many installments it has and whenever
    they're paid.
17. If my contract has no fixed fee, nothing changes for me.
18. When I'm shown one day with a record, I'm truly told whether that day's total was right, short,
    too much or not checked.

## Other rules

- The discount is simple interest on a 30-day month: the monthly rate, times the calendar days
  gained, over 30. The days run to the due date after that has been moved to a business day.
- The card fee is rounded on each installment, so the fees can add up to a few centavos more or less
  than the rate on the whole sale.
- A fixed fee is part of installment 1's card fee, even if another installment is paid first. It's
  added to the rounded percentage on the whole share, and only that installment's line mentions it.
- A card fee may take all of installment 1. If it would take more, the sale is refused, and so is any
  sales file that it's in, since the contract doesn't say what the bank would do.
- A date on a weekend or a holiday moves forward, to the next business day.
- A record's early-payment rate on an installment that's paid on time is ignored, whatever it is,
  since it moves no money. A record with no other figure is refused, for one sale or many, unless it
  lists the wrong installments, which is named as a difference.
- A record with nothing to compare is refused over its period only if it has `deposits`. Without
  them, it doesn't say that nothing was paid, so the reason is the figures that it lacks.
- Fees are compared before dates, so a record with both wrong is said to differ at the fee.
- A requested early date moves to a business day first. If that's on or after the due date, the
  installment is paid on its due date with no discount, and the report says why.
- Every request is taken to have been granted. If the bank turned one down, its record differs at
  the payment date.
- A request is refused if it's dated before the sale, names an installment that the sale doesn't
  have, or overlaps another request. The day of the sale itself is allowed.
- A discount of over 100% is refused, and not capped.
- A fee table's bands can't overlap. A sale whose number of installments is in no band is refused.
- Every installment's date counts from the sale, so moving one doesn't shift the next. A monthly
  schedule uses the last day of a month that's too short.
- The number of installments has no limit, but a payment after the year 9999 is refused.
- A sale has to be above zero. With fewer centavos than installments, some installments are R$ 0,00.
- `--amount` takes 1234.56, 1234,56 or 1.234,56. It refuses 1.000 and 1,000, which could be misread.
- If both warnings about the calendar apply, the one for years with no holiday comes first.
- A calendar line with no date at its start is refused, and so is one that may have a second day.
  So a name's only number from 1 to 31 is its own day, once, as in "1º de Maio". "Lei 14.759" and
  "1822" are larger numbers.
- A calendar's lines end with LF or CR LF. A comment with any other line break in it is refused.
- A contract or a record with an unknown name is refused, and so is a figure that's negative or too
  precise: amounts have two decimal places, and percentages four, apart from trailing zeros. Only
  `days_early` may be negative.
- A record's amount with exactly three digits after its point is refused even if it's quoted, is
  0.000 or has an exponent, as in 1.250e0. 1.2500 is valid, and so is a percentage of 2.990.
- A contract's `fixed_fee` is refused in the same way, unless it starts with "0.", as 0.500 does.
- A record's `sale` that can't be an id, such as "" or "A 17", is refused with its place.
- A record's credits on one day are added up, and its lists may be in any order.
- A statement's period runs from `deposits_from` to `deposits_through`, with both days. An end that's
  left out is open. A deposit outside it is refused, and so is a period that ends before it starts.
- With `--sales`, a record's list needs the installments whose rebuilt payment is in the period,
  whatever day the bank gives them. Others are compared if they're listed, and are otherwise counted
  as not checked. A single sale's list has to be complete.
- A recorded installment needs `sale` with `--sales`, and can't have it without, even as null.
- Of several installments that differ at one step, the one of the file's earliest sale is named, and
  then the lowest.
- Of several wrong entries, one for an unknown sale is named first, by the lowest id in ASCII order
  and then the lowest number. Next is a number that its sale doesn't have, and then one that's
  missing or repeated. Both of those go by the file's order, and then by number.
- A sales file's header is its first line that isn't blank, in lower case. Line numbers count blank
  lines too, and a repeated id is refused at its second line. A tab counts as a space.
- A sales file is refused at its first bad line, or else if it has no sales or its total is too large
  to hold, or else for its first sale that can't be rebuilt.
- A file with one sale is reported and compared as a file with many is.
- A report on many sales always says where leftover centavos go. A single sale's says so only if
  there are some.
- `--on` changes which deposit is shown and totaled, and adds a paragraph on that day if there's a
  record. It never changes the widths, the calendar's warnings, the comparison or the exit code. A
  day whose installments net R$ 0,00 still has a deposit.
- The report is in English, with Brazilian separators in amounts and percentages. Counts of days
  and installments have none.
