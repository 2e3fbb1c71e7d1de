// Rebuilds a merchant's sales together, so that each day has one deposit.
part of payout

pub type Sales = List<Sale>
  where not it.is_empty(), "can't be empty",
    have_own_ids(it), "each need an id of their own",
    it.sum(sale => sale.amount.units) <= Int.max_value(), "add up to too much"

fn have_own_ids(sales: [Sale]) -> Bool {
  claim result == every i in 0..sales.size {
    sales[i].id is not none and every j in 0..i { sales[j].id != sales[i].id }
  }

  var seen = Set<SaleId>()
  for at, sale in sales {
    invariant every known in seen {
      any j in 0..at { sales[j].id == known }
    }

    id = sale.id else return false
    if seen.has(id) { return false }
    seen.add(id)
  }

  true
}

pub data RefusedSale { id: SaleId, problem: Problem }

pub RefusedSale is Shown {
  fn text(self) -> Text { "sale {@id}: {@problem}" }
}

pub fn rebuild_all(sales: Sales, contract: Contract, calendar: Calendar) -> Payout
    fails RefusedSale {
  // Each day's deposit is the sum of what the sales would each be paid that day alone.
  claim if succeeds {
    every date: Date {
      deposits.centavos_on(result.deposits, date)
        == sales.sum(sale => paid_alone(sale, contract, calendar, date))
    }
  }

  // Each sale has just the installments that it would have alone, so all their rules carry over.
  claim if succeeds {
    result.installments == sales.flat_map(sale => installments_alone(sale, contract, calendar))
  }

  claim if succeeds {
    result.sales == sales and result.contract == contract and identical(result.calendar, calendar)
  }

  // The sales are refused just if one of them would be alone, and the id and the reason are true.
  claim if succeeds {
    every sale in sales {
      every problem: Problem { not has_problem(sale, contract, calendar, problem) }
    }
  }

  claim if fails refused {
    any sale in sales {
      sale.id == refused.id and has_problem(sale, contract, calendar, refused.problem)
    }
  }

  claim never panics
  claim terminates

  claim if succeeds { has_one_deposit_a_day(result.deposits, result.installments) }

  // No deposit is dated on a weekend or a listed holiday.
  claim if succeeds {
    every deposit in result.deposits {
      deposit.date.weekday() is not (6 | 7) and not calendar.holidays.has(deposit.date)
    }
  }

  // Every centavo of the sales is a fee, a discount or part of a deposit.
  claim if succeeds {
    result.deposits.sum(deposit => deposit.amount.units)
        + result.installments.sum(installment => installment.fee.units + installment.discount.units)
      == sales.sum(sale => sale.amount.units)
  }

  var installments = List<Installment>(), starts = Map<SaleId?, Size>()
  for at, sale in sales {
    invariant installments
      == sales[..at].flat_map(done => installments_alone(done, contract, calendar))
    invariant every date: Date {
      net_on(installments, date)
        == sales[..at].sum(done => paid_alone(done, contract, calendar, date))
    }

    invariant installments.sum(installment => installment.gross.units)
      == sales[..at].sum(done => done.amount.units)
    invariant every installment in installments { calendar.is_business_day(installment.paid_on) }
    invariant are_indexed(installments, starts)
    invariant every later in at..sales.size { not starts.has(sales[later].id) }
    invariant every done in sales[..at] {
      every problem: Problem { not has_problem(done, contract, calendar, problem) }
    }

    own = installments_of(sale, contract, calendar) catch problem {
      fail RefusedSale { id: sale.id else panic("each of the Sales has an id"), problem }
    }

    prove rebuild(sale, contract, calendar) returns alone and alone.installments == own
    prove installments_alone(sale, contract, calendar) == own
    starts[sale.id] = installments.size
    installments.append(own)
  }

  Payout { sales, contract, calendar, deposits: deposits_of(installments), installments, starts }
}

spec fn installments_alone(
  sale: Sale,
  contract: Contract,
  calendar: Calendar,
) -> List<Installment> {
  if rebuild(sale, contract, calendar) returns alone { alone.installments } else { [] }
}

spec fn paid_alone(sale: Sale, contract: Contract, calendar: Calendar, date: Date) -> Int {
  if rebuild(sale, contract, calendar) returns alone {
    deposits.centavos_on(alone.deposits, date)
  } else {
    0
  }
}
