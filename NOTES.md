# Notes

## Rules that must always hold

These are in the merchant's words, and they hold for one sale or many.

1. My installments add up to my sale to the centavo, and the leftover centavos are where my
   contract puts them.
2. I only bear a discount on an installment that I asked for early and that really arrives early.
   It's worked out on what's left after the card fee.
3. I'm charged the fixed fee once for each sale, however many installments it has and whenever
   they're paid.
4. No deposit of mine is dated on a weekend or a listed holiday.
5. Every centavo of my sale is a card fee, a discount or part of a deposit, and no deposit is
   negative.
6. Each day's deposit is exactly the sum of what my sales would each be paid that day alone: none
   is lost, counted twice or changed by another.
7. My sale is never refused for a reason that isn't true.
8. I'm never told that a record agrees if it gave nothing to compare, if its list lacks an
   installment of the period, or if one of its figures differs, even when mistakes cancel out
   between sales. The step that's named is the first that differs. An early-payment rate on an
   installment that's paid on time isn't a figure, and nor is an empty list of deposits for a period
   in which I was owed nothing.
9. The figures in the report are my payout's, and its verdict, shortfall and exit code follow from
   the comparison. When I'm shown one day with a record, I'm truly told whether that day's total was
   right, short, too much or not checked.
10. A date in the holiday file, outside a comment, is never dropped: it's kept, or the file is
    refused. README.md says what isn't taken for a date.
11. I'm warned whenever one of my due dates or payments is later than my calendar reaches.
12. However the library reads my contract or record, an amount that could be meant as thousands of
    reais is never read as a few reais.

## Other rules

These are the ones that neither SPEC.md nor README.md gives.

**A payout**

- A sale has to be above zero. With fewer centavos than installments, some installments are R$ 0,00.
- Every installment's date counts from the sale, so moving one doesn't shift the next. A monthly
  schedule uses the last day of a month that's too short.
- The days that an early payment gains are calendar days, counted after both the requested date and
  the due date have moved to business days. If it gains none, the installment is paid on its due
  date, and the report says why.
- Every request is taken to have been granted. If the bank turned one down, its record differs at
  the payment date.

**Reading input**

- A sales file's header is its first line that isn't blank, in lower case. Line numbers count blank
  lines too, and a repeated id is refused at its second line. A tab counts as a space.
- A sales file is refused at its first bad line, or else for having no sales or too large a total,
  or else for a sale that can't be rebuilt.
- A calendar's lines end with LF or CR LF. A comment with any other line break in it is refused.
- A contract or a record with an unknown name is refused, and so is a figure that's negative or too
  precise: amounts have two decimal places, and percentages four, apart from trailing zeros. Only
  `days_early` may be negative.
- A record's amount with exactly three digits after its point is refused even if it's quoted, is
  0.000 or has an exponent, as in 1.250e0. So is a `fixed_fee`, unless it starts with "0.", as 0.500
  does. 1.2500 is valid, and so is a percentage of 2.990.
- A record's `sale` is refused with its place if it's null or can't be an id, such as "" or "A 17".

**A comparison**

- An empty statement is refused if its period's only rebuilt deposits are of R$ 0,00, since nothing
  was owed. One that lists such a deposit agrees.
- A record with nothing to compare is refused over its period only if it has `deposits`. Without
  them, the reason is the figures that it lacks. If it has only installments' numbers, it's refused
  even when those are wrong.
- Unknown sales are named in the ASCII order of their ids. Other wrong entries of one kind go by the
  sales file's order, and then by number.

**The report**

- It's in English, with Brazilian separators in amounts and percentages. Counts of days and
  installments have none.
- A file with one sale is reported and compared as a file with many is.
- A report on many sales always says where leftover centavos go. A single sale's says so only if
  there are some.
- Only installment 1's line mentions the fixed fee.
- A day whose installments net R$ 0,00 still has a deposit.
- `--on` doesn't change the widths of the columns.
- If both warnings about the calendar apply, the one for years with no holiday comes first.
