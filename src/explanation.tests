import ./contract { Contract }
import ./payout { Sale }
import ./samples { date, early, holidays, sale, sale_with, terms }

fn explained(sale: Sale) -> Text { explain(payout.rebuild(sale, terms(), holidays())) }

test "each deposit is explained from its installments" {
  expect explained(sale_with([early(2, 3, "2027-01-20")])) == """
    Sale of R$ 1.000,00 on Thu 2027-01-07, in 3 installments
      The leftover R$ 0,01 goes on the first installment.
      Installments are due 30 days after the sale, and then every 30 days.
      Fees and discounts are rounded to the nearest centavo, with halves going up.

    Deposit of R$ 620,12 on Wed 2027-01-20
      Installment 2 of 3
        Due on Mon 2027-03-08.
        Paid early by request, on Wed 2027-01-20.
            R$ 333,33  share of the sale
        -     R$ 9,97  card fee, 2,99%
        -    R$ 10,08  early-payment discount, 1,99% a month on R$ 323,36 for 47 days
        =   R$ 313,28  net
      Installment 3 of 3
        Due on Wed 2027-04-07.
        Paid early by request, on Wed 2027-01-20.
            R$ 333,33  share of the sale
        -     R$ 9,97  card fee, 2,99%
        -    R$ 16,52  early-payment discount, 1,99% a month on R$ 323,36 for 77 days
        =   R$ 306,84  net

    Deposit of R$ 323,37 on Wed 2027-02-10
      Installment 1 of 3
        Due on Wed 2027-02-10, moved from Sat 2027-02-06 (weekend, Carnaval).
            R$ 333,34  share of the sale
        -     R$ 9,97  card fee, 2,99%
        =   R$ 323,37  net

    In all
          R$ 1.000,00  sale
        -    R$ 29,91  card fees
        -    R$ 26,60  early-payment discounts
        =   R$ 943,49  deposited

    """
}

test "a request that moved, or that gained nothing, says so" {
  text = explained(sale_with([early(1, 2, "2027-02-09")]))
  expect text.contains("Requested for Tue 2027-02-09, which gains no days, so there's no discount.")
  expect text.contains("by request, on Wed 2027-02-10, moved from Tue 2027-02-09 (Carnaval).")
}

test "the terms are the contract's own" {
  monthly = Contract { ..terms(), schedule: :monthly, rounding: :down }
  text = explain(payout.rebuild(Sale { ..sale(), amount: 900 }, monthly, holidays()))
  expect text.contains("due monthly") and text.contains("rounded down")
  expect not text.contains("leftover")
}

test "a holiday may have no name, and its name can't control the terminal" {
  unusual = calendar.parse("2027-03-08\n2027-04-07 A\u{1b}[2J")
  text = explain(payout.rebuild(sale(), terms(), unusual))
  expect text.contains("moved from Mon 2027-03-08 (holiday).")
  expect text.contains("moved from Wed 2027-04-07 (A") and not text.contains("\u{1b}")
}

test "a year that the calendar leaves out gets a warning" {
  long = Sale { ..sale(), date: date("2027-06-01"), installments: 12 }
  expect explained(long).contains("Warning: the calendar lists no holidays in 2028,")

  // The due date sets the discount, so its year matters even if everything is paid before it.
  expect explained(Sale { ..long, early: [early(1, 12, "2027-06-02")] }).contains("in 2028,")
}
