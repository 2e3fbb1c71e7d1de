# Reviews

## 2027-01-07, at 58b6f94

No bug was found.

### What was tried

- 6000 generated runs of the built command, for one sale and for many, against a model that was
  written separately in exact fractions. They varied the fixed fee, rounding, remainder, schedule,
  holidays, early requests, `--on` and the statement's period, and planted mistakes in the record.
  Every deposit, amount, first difference, count of warnings and exit code matched.
- Edges: a fixed fee that takes all of installment 1 and one centavo more, the largest amount, the
  years 0 and 9999, requests on closed days, and mistakes that cancel out between sales.
- Odd text: amounts that look like thousands, exponents, escaped and repeated names, nulls,
  byte-order marks, CR alone, Latin-1, UTF-16 and control characters in a holiday's name.
- Files: a contract and a record cut at every byte, a repeated sale or header, a link, a pipe, the
  report fed back as sales, and a full or closed output. The library was called from another project.
- Size: 20000 sales in 12 installments, with early requests and a full record, took under 3 s, and
  so did eight ways of spoiling that record. One sale in 2900000 installments took 8 s.

### For the owner to decide

README.md or NOTES.md allows each of these, but each could hurt a user. They use
examples/contract.json and, unless another is given, a sale of R$ 1.000,00 on 2027-01-07 in one
installment. Its deposit is rightly R$ 976,10 on 2027-02-10, after Carnival.

1. **A statement for the wrong period agrees.** Take a record with the year mistyped:
   `{"deposits_from": "2026-02-01", "deposits_through": "2026-02-28", "deposits": []}`. It gets "Every
   figure in the record agrees", "R$ 0,00, which is the right total" and exit code 0. Only the last
   line says that later deposits weren't checked, so an unpaid merchant could be told that all is
   well. Should it be refused when neither side has a deposit in the period, as a record with
   nothing to compare is?
2. **A calendar with a hole gives no warning.** With only 2027-09-07 and 2027-12-25 listed, the
   deposit is dated 2027-02-08, which is Carnival, and the bank's correct record differs. One later
   line also silences the warning for a calendar that stops short. Add 2028-01-01 and 2029-01-01 to
   examples/holidays.txt, and a sale on 2027-12-30 in 2 installments is paid on 2028-02-28, Carnival
   again, with no warning. Should a date before the calendar's first month, or after its own year's
   last, get one?
3. **A second day in words is lost.** With "2027-02-08 Carnaval, segunda e terça", the deposit is
   dated on the Tuesday, and the bank's correct record differs, with no warning. "e 20270209" and
   "e 0902" are lost too. An earlier ticket accepted the form in words.
4. **One small sale stops the check of a whole file.** With a `fixed_fee` of 0.50, a sale of R$ 3,00
   in 12 installments, or of R$ 0,50 in one, gets the file refused with 2. The sale is named, but if
   staff delete it, the deposits that it's part of can't be checked. This is open question 1 in
   NOTES.md.
