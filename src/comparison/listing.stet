// The first stage of a comparison, which is whether the record lists each installment just once.
part of comparison

fn wrong_listing(payout: Payout, record: Record, lines: [Line]) -> WrongListing? {
  claim (result is none) == lists_each_once(payout, record, lines)
  claim if result is some(wrong) { is_first_listing(wrong, payout, record, lines) }

  if extra_listing(payout, lines) is some(extra) { return extra }

  times = times_listed(payout, lines)
  for at, ours in payout.installments {
    if times[at] > 1 or (times[at] == 0 and not may_leave_out(record, ours)) {
      return WrongListing { sale: ours.sale, number: ours.number, times: times[at] }
    }
  }

  none
}

// A single sale's list has to be complete, whatever the period.
fn may_leave_out(record: Record, ours: Installment) -> Bool {
  ours.sale is not none and not record.period().includes(ours.paid_on)
}

// Counts the installments that the record's lines may leave out, and do.
internal fn count_left_out(payout: Payout, record: Record, lines: [Line]) -> Int {
  var count = 0
  for at, times in times_listed(payout, lines) {
    if times == 0 and may_leave_out(record, payout.installments[at]) { count += 1 }
  }

  count
}

// Finds the first entry for an installment that the payout doesn't have.
fn extra_listing(payout: Payout, lines: [Line]) -> WrongListing? {
  claim (result is none) == has_no_extra(payout, lines)
  claim if result is some(wrong) {
    wrong.times == count_of(lines, wrong.sale, wrong.number)
      and is_first_extra(wrong, payout, lines)
  }

  extras = lines.filter(line => payout.position(line.sale, line.number) is none)
  first = try extras.min_by(line => naming_order(payout, line))
  times = lines.count(line => line.sale == first.sale and line.number == first.number)
  WrongListing { sale: first.sale, number: first.number, times }
}

// Of several extra entries, the least by these fields, in turn, is the one that's named.
data NamingOrder {
  is_known_sale: Bool,  // An unknown sale comes first.
  place: Size,          // Known sales go by their order in the file. Unknown ones all have 0.
  id: Str,              // That leaves unknown ones to go by id. A single sale's line has "".
  number: Count,
}

NamingOrder is Ordered

fn naming_order(payout: Payout, line: Line) -> NamingOrder {
  place = payout.place_of_sale(line.sale)
  NamingOrder {
    is_known_sale: place is not none,
    place: place else 0,
    id: line.sale else "",
    number: line.number,
  }
}

// How often the lines list each of the payout's installments.
fn times_listed(payout: Payout, lines: [Line]) -> List<Size> {
  claim result.size == payout.installments.size
  claim every at, ours in payout.installments {
    result[at] == count_of(lines, ours.sale, ours.number)
  }

  var times = List<Size>.filled(payout.installments.size, 0)
  for line in lines {
    if payout.position(line.sale, line.number) is some(at) { times[at] += 1 }
  }

  times
}

spec fn count_of(lines: [Line], sale: SaleId?, number: Int) -> Int {
  lines.count(line => line.sale == sale and line.number == number)
}

// The claims of `Payout.position` say exactly what it returns.
spec fn has_no_extra(payout: Payout, lines: [Line]) -> Bool {
  every line in lines { payout.position(line.sale, line.number) is not none }
}

// Of many sales, an installment that's paid outside the statement may be left out.
spec fn is_listed_once(ours: Installment, record: Record, lines: [Line]) -> Bool {
  times = count_of(lines, ours.sale, ours.number)
  times == 1
    or (times == 0 and ours.sale is not none and is_outside_statement(ours.paid_on, record))
}

spec fn lists_each_once(payout: Payout, record: Record, lines: [Line]) -> Bool {
  has_no_extra(payout, lines)
    and every ours in payout.installments { is_listed_once(ours, record, lines) }
}

// An installment that the payout doesn't have is named before one that's missing or repeated. The
// order of the lines plays no part.
spec fn is_first_listing(
  wrong: WrongListing,
  payout: Payout,
  record: Record,
  lines: [Line],
) -> Bool {
  wrong.times == count_of(lines, wrong.sale, wrong.number)
    and match payout.position(wrong.sale, wrong.number) {
      none => is_first_extra(wrong, payout, lines)
      some(at) => has_no_extra(payout, lines)
        and not is_listed_once(payout.installments[at], record, lines)
        and every earlier in 0..at { is_listed_once(payout.installments[earlier], record, lines) }
    }
}

spec fn is_first_extra(wrong: WrongListing, payout: Payout, lines: [Line]) -> Bool {
  wrong.times > 0 and payout.position(wrong.sale, wrong.number) is none and every line in lines {
    payout.position(line.sale, line.number) is not none or not is_named_before(line, wrong, payout)
  }
}

// Unknown sales come first, by id, and then the payout's own, in its order. Then it's by number.
// A sale is known if it has an installment 1, and the sales are in the order of those.
spec fn is_named_before(line: Line, wrong: WrongListing, payout: Payout) -> Bool {
  if line.sale == wrong.sale { return line.number < wrong.number }

  match (payout.position(line.sale, 1), payout.position(wrong.sale, 1)) {
    (none, none) => (line.sale else "") < (wrong.sale else "")
    (none, some(_)) => true
    (some(_), none) => false
    (some(start), some(other)) => start < other
  }
}
