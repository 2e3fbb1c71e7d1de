// The last stage of a comparison, which is whether the deposits have the right totals.
part of comparison

// Compares each day's total, since a bank may credit one day's installments separately.
fn wrong_deposit(rebuilt: [Deposit], recorded: [Deposit]) -> WrongDeposit? {
  claim if result is none {
    every date: Date {
      deposits.centavos_on(rebuilt, date) == deposits.centavos_on(recorded, date)
    }
  }

  claim if result is some(wrong) { is_first_deposit(wrong, rebuilt, recorded) }

  ours = deposits.Ledger(rebuilt)
  theirs = deposits.Ledger(recorded)
  dates = rebuilt.map(deposit => deposit.date) + recorded.map(deposit => deposit.date)
  date = try dates.filter(day => ours.on(day) != theirs.on(day)).min_by(day => day.day_number())
  WrongDeposit { date, rebuilt: ours.on(date), recorded: theirs.on(date) }
}

// The rebuilt deposits that the record ought to have.
fn deposits_in_period(payout: Payout, record: Record) -> List<Deposit> {
  claim result.sum(deposit => deposit.amount.units) == total_owed(payout, record)
  claim every date: Date {
    deposits.centavos_on(result, date) == centavos_owed(payout, record, date)
  }

  payout.deposits.filter(deposit => record.period().includes(deposit.date))
}

// What the record's deposits ought to come to on a day.
spec fn centavos_owed(payout: Payout, record: Record, date: Date) -> Int {
  if is_outside_statement(date, record) { 0 } else { deposits.centavos_on(payout.deposits, date) }
}

spec fn total_owed(payout: Payout, record: Record) -> Int {
  payout.deposits.sum(deposit => if is_outside_statement(deposit.date, record) {
    0
  } else {
    deposit.amount.units
  })
}

spec fn is_first_deposit(wrong: WrongDeposit, rebuilt: [Deposit], recorded: [Deposit]) -> Bool {
  wrong.rebuilt != wrong.recorded
    and wrong.rebuilt.units == deposits.centavos_on(rebuilt, wrong.date)
    and wrong.recorded.units == deposits.centavos_on(recorded, wrong.date)
    and every date: Date {
      date >= wrong.date
        or deposits.centavos_on(rebuilt, date) == deposits.centavos_on(recorded, date)
    }
}
