# Notes

## Open questions

1. **Should a record be refused if its only figures are early-payment rates that are ignored?** It
   gives more than its installments' numbers, but if those installments are paid on time, no figure
   is compared. To keep rule 11, it's refused where it would otherwise be said to agree. If it lists
   the wrong installments, that's still named as a difference.

## Rules that must always hold

1. My installments add up to my sale to the centavo, and the leftover centavos are where my
   contract puts them.
2. I only bear a discount on an installment that I asked for early and that really arrives early.
3. That discount is worked out on what's left after the card fee.
4. No deposit of mine is dated on a weekend or a listed holiday.
5. Every centavo of my sale is a card fee, a discount or part of a deposit, and no deposit is
   negative.
6. I'm never told that the bank's figures agree when one of them differs, and the step that's named
   is the first that does. The one exception is the early-payment rate that's ignored, below.
7. A date in the holiday file, outside a comment, is never dropped: it's kept, or the file is
   refused. README.md says what isn't taken for a date.
8. My sale is never refused for a reason that isn't true.
9. The figures in the report are my payout's, and its verdict, shortfall and exit code follow from
   the comparison.
10. I'm warned whenever one of my due dates or payments is later than my calendar reaches.
11. I'm never told that a record agrees when it gave nothing to compare.
12. An amount that could be meant as thousands of reais is never read as a few reais.

## Other rules

- The discount is simple interest on a 30-day month: the monthly rate, times the calendar days
  gained, over 30. The days run to the due date after that has been moved to a business day.
- The card fee is rounded on each installment, so the fees can add up to a few centavos more or less
  than the rate on the whole sale. A fee is a percentage, with no fixed part.
- A date on a weekend or a holiday moves forward, to the next business day.
- A record's early-payment rate on an installment that's paid on time is ignored, whatever it is,
  since it moves no money.
- Fees are compared before dates, so a record with both wrong is said to differ at the fee.
- A requested early date moves to a business day first. If that's on or after the due date, the
  installment is paid on its due date with no discount, and the report says why.
- Every request is taken to have been granted. If the bank turned one down, its record differs at
  the payment date.
- A request is refused if it's dated before the sale, names an installment that the sale doesn't
  have, or overlaps another request. The day of the sale itself is allowed.
- A discount of over 100% is refused, and not capped.
- A fee table's bands can't overlap. A sale whose number of installments is in no band is refused.
- Every installment's date counts from the sale, so moving one doesn't shift the next. A monthly
  schedule uses the last day of a month that's too short.
- The number of installments has no limit, but a payment after the year 9999 is refused.
- A sale has to be above zero. With fewer centavos than installments, some installments are R$ 0,00.
- `--amount` takes 1234.56, 1234,56 or 1.234,56. It refuses 1.000 and 1,000, which could be misread.
- If both warnings about the calendar apply, the one for years with no holiday comes first.
- A calendar line with no date at its start is refused, and so is one that may have a second day.
  So a name's only number from 1 to 31 is its own day, once, as in "1º de Maio". "Lei 14.759" and
  "1822" are larger numbers.
- A calendar's lines end with LF or CR LF. A comment with any other line break in it is refused.
- A contract or a record with an unknown name is refused, and so is a figure that's negative or too
  precise: amounts have two decimal places, and percentages four, apart from trailing zeros. Only
  `days_early` may be negative.
- A record's amount with exactly three digits after its point is refused even if it's quoted, is
  0.000 or has an exponent, as in 1.250e0. 1.2500 is valid, and so is a percentage of 2.990.
- A record covers one sale. Its credits on one day are added up, and its lists may be in any order.
- Of several installments that differ at one step, the lowest is named. One that the sale doesn't
  have is named before one that's missing or repeated.
- The report is in English, with Brazilian separators in amounts and percentages. Counts of days
  and installments have none.
