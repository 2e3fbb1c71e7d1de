// Rebuilds a merchant's sales together, so that each day has one deposit.
part of payout

pub type Sales = List<Sale>
  where not it.is_empty(), "can't be empty",
    have_own_ids(it), "each need an id of their own",
    it.sum(sale => sale.amount.units) <= Int.max_value(), "add up to too much"

fn have_own_ids(sales: [Sale]) -> Bool {
  claim result == every i in 0..sales.size {
    sales[i].id is not none and every j in 0..i { sales[j].id != sales[i].id }
  }

  var seen = Set<SaleId>()
  for sale in sales {
    id = sale.id else return false
    if seen.has(id) { return false }
    seen.add(id)
  }

  true
}

pub data RefusedSale { id: SaleId, problem: Problem }

pub RefusedSale is Shown {
  fn text(self) -> Text { "sale {@id}: {@problem}" }
}

pub fn rebuild_all(sales: Sales, contract: Contract, calendar: Calendar) -> Payout
    fails RefusedSale {
  var installments = List<Installment>(), starts = Map<SaleId?, Size>()
  for sale in sales {
    own = installments_of(sale, contract, calendar) catch problem {
      fail RefusedSale { id: sale.id else panic("each of the Sales has an id"), problem }
    }

    starts[sale.id] = installments.size
    installments.append(own)
  }

  Payout { sales, contract, calendar, deposits: deposits_of(installments), installments, starts }
}
