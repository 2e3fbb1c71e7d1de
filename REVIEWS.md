# Reviews

## 2027-01-07, at 58b6f94

No bug was found.

### What was tried

- 6000 generated runs of the built command, for one sale and for many, against a model that was
  written separately in exact fractions. They varied the fixed fee, rounding, remainder, schedule,
  holidays, early requests, `--on` and the statement's period, and planted mistakes in the record.
  Every deposit, amount, first difference, count of warnings and exit code matched.
- Edges: a fixed fee that takes all of installment 1 and one centavo more, the largest amount, the
  years 0 and 9999, requests on closed days, and mistakes that cancel out between sales.
- Odd text: amounts that look like thousands, exponents, escaped and repeated names, nulls,
  byte-order marks, CR alone, Latin-1, UTF-16 and control characters in a holiday's name.
- Files: a contract and a record cut at every byte, a repeated sale or header, a link, a pipe, the
  report fed back as sales, and a full or closed output. The library was called from another project.
- Size: 20000 sales in 12 installments, with early requests and a full record, took under 3 s, and
  so did eight ways of spoiling that record. One sale in 2900000 installments took 8 s.

### For the owner to decide

README.md or NOTES.md allows each of these, but each could hurt a user. They use
examples/contract.json and, unless another is given, a sale of R$ 1.000,00 on 2027-01-07 in one
installment. Its deposit is rightly R$ 976,10 on 2027-02-10, after Carnival.

1. **A statement for the wrong period agrees.** Take a record with the year mistyped:
   `{"deposits_from": "2026-02-01", "deposits_through": "2026-02-28", "deposits": []}`. It gets "Every
   figure in the record agrees", "R$ 0,00, which is the right total" and exit code 0. Only the last
   line says that later deposits weren't checked, so an unpaid merchant could be told that all is
   well. Should it be refused when neither side has a deposit in the period, as a record with
   nothing to compare is?
2. **A calendar with a hole gives no warning.** With only 2027-09-07 and 2027-12-25 listed, the
   deposit is dated 2027-02-08, which is Carnival, and the bank's correct record differs. One later
   line also silences the warning for a calendar that stops short. Add 2028-01-01 and 2029-01-01 to
   examples/holidays.txt, and a sale on 2027-12-30 in 2 installments is paid on 2028-02-28, Carnival
   again, with no warning. Should a date before the calendar's first month, or after its own year's
   last, get one?
3. **A second day in words is lost.** With "2027-02-08 Carnaval, segunda e terça", the deposit is
   dated on the Tuesday, and the bank's correct record differs, with no warning. "e 20270209" and
   "e 0902" are lost too. An earlier ticket accepted the form in words.
4. **One small sale stops the check of a whole file.** With a `fixed_fee` of 0.50, a sale of R$ 3,00
   in 12 installments, or of R$ 0,50 in one, gets the file refused with 2. The sale is named, but if
   staff delete it, the deposits that it's part of can't be checked. This is open question 1 in
   NOTES.md.

## 2027-01-07, at a23fc72

No bug was found. This review looked where the one above didn't.

### What was tried

- The report's words: 4000 generated runs with a correct, partial record, against a new model. All
  that follows the opening terms matched to the byte, including the reasons why a date moved, the
  widths, which warnings are given, and the list of what wasn't checked. They had calendars in any
  order and with repeats, a rate for each number of installments, and the years 2100 and 2400.
- Shapes: about 80 odd contracts and records, such as a monthly schedule with `first`, a list for an
  object, a date with a time, two documents in one file, and numbers that would wrap around.
- About 60 odd command lines, such as an empty `--record`, a shortened option and `--early 2,3:…`.
- Files: the sales and the calendar cut at every byte, sales replaced during 400 runs, a
  spreadsheet's extra rows, a slow pipe that doesn't block, a limit on file size, and a full stderr.
- The library: `on` for one sale, a lone sale with an id, `Sales.of`, a record of the wrong form, and
  contracts and records that were encoded and read back.
- Size, one thing at a time: 20000 fee bands, 100000 holidays, 960000 early requests and a million
  credits each took under 3 s. 300000 sales in 12 installments took 7 s and 2.7 GB.

### For the owner to decide

The four above are still open. These use examples/contract.json, holidays.txt and sales.csv, whose
deposits are rightly R$ 313,28 on 2027-01-20 and R$ 878,74 on 2027-02-10.

5. **With `--on`, the verdict can be about other days than the one that's shown.** README.md says
   that `--on` never changes the comparison, but the report doesn't.
   - Give `--on 2027-01-20` and a correct statement whose period is just 2027-02-10. The deposit of
     R$ 313,28 is followed by "Every figure in the record agrees" and exit code 0, though it wasn't
     checked. Only the end of the last line says so, as "deposits before Wed 2027-02-10".
   - Give `--on 2027-02-10` and `{"deposits": [{"date": "2027-02-10", "amount": 878.74}]}`, with no
     period. That deposit is right, but the report ends "R$ 313,28 short", over a deposit that it
     doesn't show.

   Should a day outside the period get a warning, and should the shortfall name the days it covers?
6. **A file that's cut short can be taken for whole.** Cut sales.csv after `1.000,00;3;`, and A17's
   early requests are lost along with B2. The bank's correct deposits are then "R$ 221,93 too much".
   Cut holidays.txt after its first Carnival line, and a sale on 2027-01-07 is paid on the second
   day of Carnival. Neither gets a warning. Should a last line with no line ending get one? That
   wouldn't catch a cut between two lines.
7. **A library caller can get around the rule on thousands.** `Record` and `Contract` can be decoded
   directly, as they would be inside a caller's own JSON. `json.decode_strict` then reads an `amount`
   or a `fixed_fee` of 1.250 as R$ 1,25, which rule 12 in NOTES.md is meant to prevent. The command,
   `record.parse` and `contract.parse` refuse it, and README.md shows only those. Should every way of
   reading them refuse it, or should README.md warn of this one?
