// Why a run that is fitted again, once the order is covered, keeps it covered and can only shrink,
// and why cutting whole stacks yields the most.
part of runs

proof fn complete_run_yields_its_copies(order: Order, run: Run, card: Text, good: Int) {
  require good <= survivors(order.press.spoilage, run.sheets, run.inks.size)
  claim if completes(order, run, card) {
    copies_on(order, run.paper, card) * good <= run_yield(order, run, card)
  }
}

proof fn making_up_is_enough(order: Order, others: [Run], run: Run, inks: Set<Text>, good: Int) {
  require run.inks == inks.keys()
  require good <= survivors(order.press.spoilage, run.sheets, run.inks.size)
  require every card: Text { makes_up_for(order, others, run.paper, card, inks, good) }
  claim is_enough(order, others, run.paper, run)

  prove every card: Text {
    if copies_on(order, run.paper, card) > 0 and deficit(order, others, card) > 0 {
      deficit(order, others, card) <= run_yield(order, run, card)
    }
  } by {
    prove completes(order, run, card)
    complete_run_yields_its_copies(order, run, card, good)
  }
}

// A run that is enough has every pass that is needed, and at least as many good sheets.
proof fn enough_has_what_is_needed(
  order: Order,
  others: [Run],
  enough: Run,
  inks: [Text],
  good: Int,
) {
  require is_enough(order, others, enough.paper, enough)
  require needs_passes(order, others, enough.paper, inks)
  require needs_more_than(order, others, enough.paper, good - 1)
  claim every ink in inks { enough.inks.has(ink) }
  claim inks.size <= enough.inks.size
  claim good <= survivors(order.press.spoilage, enough.sheets, enough.inks.size)

  pigeonhole(inks, ink => ink, enough.inks)
}

// If some run on a stack is enough, the stack has room for just the passes and sheets needed.
proof fn stack_has_room(order: Order, others: [Run], name: Text, inks: [Text], good: Int) {
  require can_be_enough(order, others, :stack(name))
  require needs_passes(order, others, :stack(name), inks)
  require needs_more_than(order, others, :stack(name), good - 1)
  claim order.work.stacks.get(name) is some(stack)
    and good <= survivors(order.press.spoilage, stack.sheets, inks.size)

  stock = order.work.stacks.get(name)?.sheets else 0
  prove every run: Run {
    if run.paper == :stack(name)
        and is_in_stock(order, run)
        and is_enough(order, others, run.paper, run) {
      good <= survivors(order.press.spoilage, stock, inks.size)
    }
  } by {
    enough_has_what_is_needed(order, others, run, inks, good)
    more_sheets_leave_more(order.press.spoilage, run.sheets, stock, run.inks.size)
    more_passes_leave_fewer(order.press.spoilage, stock, inks.size, run.inks.size)
  }
}

proof fn needed_run_yields_least(order: Order, others: [Run], needed: Run, enough: Run) {
  require needed.paper == enough.paper, is_all_needed(order, others, needed)
  require is_enough(order, others, enough.paper, enough)
  claim every card: Text {
    run_yield(order, needed, card) <= run_yield(order, enough, card)
  }

  good = survivors(order.press.spoilage, needed.sheets, needed.inks.size)
  more_sheets_leave_more(order.press.spoilage, needed.sheets - 1, needed.sheets, needed.inks.size)
  enough_has_what_is_needed(order, others, enough, needed.inks, good)
}

proof fn needed_run_is_smallest(order: Order, others: [Run], needed: Run, enough: Run) {
  require needed.paper == enough.paper, is_all_needed(order, others, needed)
  require is_enough(order, others, enough.paper, enough)
  claim is_trimmed_from(needed, enough)

  allowance = order.press.spoilage
  too_few = survivors(allowance, needed.sheets - 1, needed.inks.size)
  enough_has_what_is_needed(order, others, enough, needed.inks, too_few + 1)
  if enough.sheets < needed.sheets {
    more_sheets_leave_more(allowance, enough.sheets, needed.sheets - 1, needed.inks.size)
  }
}

proof fn run_stays_needed(order: Order, others: [Run], fewer: [Run], run: Run) {
  require is_all_needed(order, others, run)
  require every card: Text { deficit(order, others, card) <= deficit(order, fewer, card) }
  claim is_all_needed(order, fewer, run)
}

proof fn deficit_without(order: Order, runs: [Run], at: Int) {
  require 0 <= at < runs.size
  claim every card: Text {
    deficit(order, runs.without(at), card)
      == deficit(order, runs, card) + run_yield(order, runs[at], card)
  }
}

// When one run shrinks, the others are needed at least as much as they were.
proof fn run_stays_trimmed(order: Order, was: [Run], now: [Run], paper: Paper) {
  require is_trimmed(order, was, paper)
  require every run in now { run.paper != paper or was.has(run) }
  require every card: Text { deficit(order, was, card) <= deficit(order, now, card) }
  claim is_trimmed(order, now, paper)

  prove every at, run in now {
    if run.paper == paper { is_all_needed(order, now.without(at), run) }
  } by {
    if was.find(run) is some(from) {
      run_stays_needed(order, was.without(from), now.without(at), run)
    }
  }
}

proof fn trimmed_runs_waste_nothing(order: Order, runs: [Run]) {
  claim if every run in runs { is_trimmed(order, runs, run.paper) } { wastes_nothing(order, runs) }
}

internal proof fn runs_are_for_the_shortfall(order: Order, runs: [Run]) {
  require wastes_nothing(order, runs)
  claim every run in runs { is_all_needed(order, [], run) }

  prove every at, run in runs { is_all_needed(order, [], run) } by {
    run_stays_needed(order, runs.without(at), [], run)
  }
}

// No way of cutting stacks beside the kept runs yields more than cutting all of the others whole.
internal proof fn whole_stacks_yield_most(order: Order, kept: [Run], cuts: [Run], other: [Run]) {
  require cuts_other_stacks(order, kept, cuts), uses_only_what_exists(order, other)
  require every run: Run { kept.has(run) == (other.has(run) and not only_cuts(run)) }
  claim every card: Text {
    deficit(order, kept + cuts, card) <= deficit(order, other, card)
  } by {
    prove every run in other {
      any large in kept + cuts { yields_no_more(order, run, large, card) }
    } by {
      cut_yields_no_more(order, kept, cuts, other, run, card)
    }

    smaller_runs_yield_less(order, other, kept + cuts, card)
  }
}

spec fn yields_no_more(order: Order, small: Run, large: Run, card: Text) -> Bool {
  small.paper == large.paper and run_yield(order, small, card) <= run_yield(order, large, card)
}

proof fn cut_yields_no_more(
  order: Order,
  kept: [Run],
  cuts: [Run],
  other: [Run],
  run: Run,
  card: Text,
) {
  require cuts_other_stacks(order, kept, cuts), uses_only_what_exists(order, other), other.has(run)
  require every each_run: Run {
    kept.has(each_run) == (other.has(each_run) and not only_cuts(each_run))
  }

  claim any large in kept + cuts { yields_no_more(order, run, large, card) }

  if only_cuts(run) {
    prove every paid in kept { paid.paper != run.paper }
  }
}

proof fn smaller_runs_yield_less(order: Order, few: [Run], many: [Run], card: Text) {
  require uses_only_what_exists(order, few)
  require every small in few {
    any large in many { yields_no_more(order, small, large, card) }
  }

  claim deficit(order, many, card) <= deficit(order, few, card)
  decreases few.size

  if few.last() is some(small)
      and many.find_where(large => yields_no_more(order, small, large, card)) is some(at) {
    smaller_runs_yield_less(order, few[..few.size - 1], many.without(at), card)
  }
}
