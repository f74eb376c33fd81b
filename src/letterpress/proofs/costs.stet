// Why runs cost no more once they're trimmed.
part of costs

internal proof fn trimmed_plan_costs_no_more(order: Order, runs: [Run], plan: Plan) {
  require is_priced_exactly(order, plan), uses_only_what_exists(order, plan.runs)
  claim if are_trimmed_from(plan.runs, runs) { is_no_dearer_than(order, runs, plan) }

  prove every untrimmed: Plan {
    if are_trimmed_from(plan.runs, untrimmed.runs) and is_priced_exactly(order, untrimmed) {
      plan.cost.total <= untrimmed.cost.total
    }
  } by {
    trimming_saves(order, plan, untrimmed)
  }
}

// Each of the `few` runs only cuts a stack, or is trimmed from one of the `many`.
internal spec fn are_paid_for_by(few: [Run], many: [Run]) -> Bool {
  every small in few {
    only_cuts(small) or any large in many { is_trimmed_from(small, large) }
  }
}

internal proof fn trimming_saves(order: Order, small: Plan, large: Plan) {
  require is_priced_exactly(order, small), is_priced_exactly(order, large)
  require are_paid_for_by(small.runs, large.runs), uses_only_what_exists(order, small.runs)
  claim small.cost.total <= large.cost.total

  fewer_plates_cost_less(order, small.plates, large.plates)
  smaller_runs_cost_less(order, small.runs, large.runs)
  prove every few: Set<Plate> {
    every many: Set<Plate> {
      if are_plates_of(order, small.runs, few) and are_plates_of(order, large.runs, many) {
        order.press.setup_price.units * few.size <= order.press.setup_price.units * many.size
      }
    }
  } by {
    pigeonhole(few.keys(), plate => plate, many.keys())
  }
}

proof fn smaller_runs_cost_less(order: Order, few: [Run], many: [Run]) {
  require are_paid_for_by(few, many), uses_only_what_exists(order, few)
  claim few.sum(run => paper_cents(order, run)) <= many.sum(run => paper_cents(order, run))
  claim few.sum(run => impression_cents(order.press, run.sheets, run.inks.size))
    <= many.sum(run => impression_cents(order.press, run.sheets, run.inks.size))
  decreases few.size

  if few.last() is some(free) and only_cuts(free) {
    smaller_runs_cost_less(order, few[..few.size - 1], many)
  } else if few.last() is some(small)
      and many.find_where(run => is_trimmed_from(small, run)) is some(at) {
    large = many[at]
    fewer_impressions_cost_less(
      order.press, small.sheets, small.inks.size, large.sheets, large.inks.size,
    )
    smaller_runs_cost_less(order, few[..few.size - 1], many.without(at))
  }
}

proof fn fewer_impressions_cost_less(
  press: Press,
  sheets: Int,
  passes: Int,
  more_sheets: Int,
  more_passes: Int,
) {
  require 0 <= sheets <= more_sheets, 0 <= passes <= more_passes
  claim impression_cents(press, sheets, passes) <= impression_cents(press, more_sheets, more_passes)
  decreases more_passes

  if more_passes > 0 {
    more_sheets_leave_more(press.spoilage, sheets, more_sheets, more_passes - 1)
    fewer_impressions_cost_less(
      press,
      sheets,
      min(passes, more_passes - 1),
      more_sheets,
      more_passes - 1,
    )
  }
}
