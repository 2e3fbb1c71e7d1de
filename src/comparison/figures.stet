// The second stage of a comparison, which is whether each installment's figures agree.
part of comparison

fn wrong_figure(payout: Payout, lines: [Line]) -> WrongFigure? {
  proved require has_no_extra(payout, lines)
  claim if result is none {
    every step: Step { all_agree(payout, lines, step) }
  }

  claim if result is some(wrong) { is_first_figure(wrong, payout, lines) }
  claim if result is some(wrong) { shows_both_sides(wrong, payout, lines) }

  for step in Step.all {
    wrong = lines.filter_map(line => {
      at = payout.position(line.sale, line.number) else panic("no line is extra")
      compare(payout.installments[at], line, step)
    })

    first = wrong.min_by(figure => {
      payout.position(figure.sale, figure.number) else panic("no line is extra")
    })

    if first is some(found) { return found }
  }

  none
}

fn compare(installment: Installment, line: Line, step: Step) -> WrongFigure? {
  claim (result is none) == agrees(installment, line, step)
  claim if result is some(wrong) { has_figures_of(wrong, installment, line) }

  rebuilt = try rebuilt_figure(installment, step)
  recorded = try recorded_figure(line, step)
  if rebuilt == recorded {
    none
  } else {
    WrongFigure { step, sale: line.sale, number: line.number, rebuilt, recorded }
  }
}

// Returns none if the step plays no part. A bank may note its early-payment rate on every
// installment, which does no harm on one that's paid on time.
internal fn rebuilt_figure(installment: Installment, step: Step) -> Figure? {
  match step {
    :gross => :amount(installment.gross)
    :fee_percent => :percent(installment.fee_percent)
    :fee => :amount(installment.fee)
    :due_on => :date(installment.due_on)
    :paid_on => :date(installment.paid_on)
    :days_early => :days(installment.days_early())
    :discount_percent => if installment.days_early() > 0 {
      :percent(installment.discount_percent)
    } else {
      none
    }
    :discount => :amount(installment.discount)
    :net => :amount(installment.net())
  }
}

internal fn recorded_figure(line: Line, step: Step) -> Figure? {
  match step {
    :gross => :amount(try line.gross)
    :fee_percent => :percent(try line.fee_percent)
    :fee => :amount(try line.fee)
    :due_on => :date(try line.due_on)
    :paid_on => :date(try line.paid_on)
    :days_early => :days(try line.days_early)
    :discount_percent => :percent(try line.discount_percent)
    :discount => :amount(try line.discount)
    :net => :amount(try line.net)
  }
}

// This reads the fields for itself, so that a slip in `rebuilt_figure` or `recorded_figure` can't
// change the claims too.
spec fn agrees(ours: Installment, line: Line, step: Step) -> Bool {
  match step {
    :gross => line.gross is none or line.gross == ours.gross
    :fee_percent => line.fee_percent is none or line.fee_percent == ours.fee_percent
    :fee => line.fee is none or line.fee == ours.fee
    :due_on => line.due_on is none or line.due_on == ours.due_on
    :paid_on => line.paid_on is none or line.paid_on == ours.paid_on
    :days_early => line.days_early is none or line.days_early == ours.days_early()
    :discount_percent => line.discount_percent is none
      or line.discount_percent == ours.discount_percent
      or ours.days_early() <= 0
    :discount => line.discount is none or line.discount == ours.discount
    :net => line.net is none or line.net == ours.net()
  }
}

spec fn line_agrees(payout: Payout, line: Line, step: Step) -> Bool {
  payout.position(line.sale, line.number) is some(at)
    and agrees(payout.installments[at], line, step)
}

spec fn all_agree(payout: Payout, lines: [Line], step: Step) -> Bool {
  every line in lines { line_agrees(payout, line, step) }
}

spec fn is_first_figure(wrong: WrongFigure, payout: Payout, lines: [Line]) -> Bool {
  named = payout.position(wrong.sale, wrong.number) else return false
  (any line in lines {
    payout.position(line.sale, line.number) == named and not line_agrees(payout, line, wrong.step)
  })
    and (every line in lines {
      (payout.position(line.sale, line.number) is some(at) and at >= named)
        or line_agrees(payout, line, wrong.step)
    })
    and every step: Step {
      Int(step) >= Int(wrong.step) or all_agree(payout, lines, step)
    }
}

// Like `agrees`, this reads the fields for itself.
spec fn has_figures_of(wrong: WrongFigure, ours: Installment, line: Line) -> Bool {
  match (wrong.step, wrong.rebuilt, wrong.recorded) {
    (:gross, :amount(a), :amount(b)) => a == ours.gross and b == line.gross
    (:fee_percent, :percent(a), :percent(b)) => a == ours.fee_percent and b == line.fee_percent
    (:fee, :amount(a), :amount(b)) => a == ours.fee and b == line.fee
    (:due_on, :date(a), :date(b)) => a == ours.due_on and b == line.due_on
    (:paid_on, :date(a), :date(b)) => a == ours.paid_on and b == line.paid_on
    (:days_early, :days(a), :days(b)) => a == ours.days_early() and b == line.days_early
    (:discount_percent, :percent(a), :percent(b)) =>
      a == ours.discount_percent and b == line.discount_percent
    (:discount, :amount(a), :amount(b)) => a == ours.discount and b == line.discount
    (:net, :amount(a), :amount(b)) => a == ours.net() and b == line.net
    else => false
  }
}

spec fn shows_both_sides(wrong: WrongFigure, payout: Payout, lines: [Line]) -> Bool {
  at = payout.position(wrong.sale, wrong.number) else return false
  ours = payout.installments[at]
  wrong.rebuilt != wrong.recorded
    and any line in lines { is_for(line, ours) and has_figures_of(wrong, ours, line) }
}
