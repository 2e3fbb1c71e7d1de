# Notes

## Open questions

SPEC.md is silent on these. A wrong answer would make the check blame the bank for a correct
deposit, so the owner should confirm them.

1. **Is the early-payment discount simple or compound?** It's taken as simple: the monthly rate,
   times the calendar days gained, over 30. The days run to the due date after that has been moved
   to a business day. A contract that compounds will differ at the discount step.
2. **Is the card fee worked out on each installment, or on the whole sale?** On each installment,
   so the fees can add up to a few centavos more or less than the rate on the whole sale. A fee is
   a percentage, with no fixed part.
3. **Which way does a date move off a weekend or a holiday?** Forward, to the next business day.

## Rules that must always hold

1. My installments add up to my sale to the centavo, and the leftover centavos are where my
   contract puts them.
2. I only bear a discount on an installment that I asked for early and that really arrives early.
3. That discount is worked out on what's left after the card fee.
4. No deposit of mine is dated on a weekend or a listed holiday.
5. Every centavo of my sale is a card fee, a discount or part of a deposit, and no deposit is
   negative.
6. I'm never told that the bank's figures agree when one of them differs, and the step that's named
   is the first that does.
