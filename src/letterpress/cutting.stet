// The search gives a stack every pass that a lacking card needs, so it can miss that the cards are
// correct on stacks that only need cutting. This cuts them wherever that saves a layout's runs.
part proofs/cutting

import ./costs { Plan, are_paid_for_by, price_runs, trimming_saves }
import ./orders { Order }
import ./runs {
  Run, are_paid_runs_off, cut_other_stacks, cuts_other_stacks, paid_runs_off, shortfall,
  whole_stacks_yield_most,
}
import ./searching { cheaper_plan, layout_groups, runs_on, stacks_of, use_more_stacks }
import ./terms {
  cuts_instead, deficit, fills_order, is_no_dearer_than_cutting, is_no_dearer_without,
  is_priced_exactly, is_sound, is_trimmed_from, only_cuts, paper_layout, uses_only_what_exists,
}

// Returns the plan as it is, unless cutting stacks in place of some layout's runs costs less.
internal fn cut_before_printing(order: Order, start: Plan) -> Plan {
  proved require is_sound(order, start)
  claim if succeeds {
    is_sound(order, result) and result.cost.total <= start.cost.total
  }

  claim if succeeds { is_no_dearer_than_cutting(order, result) }

  var best = start
  loop {
    needless = order.layouts.keys().filter(layout => is_needless(order, best, layout))
    if needless.is_empty() {
      proof only_its_layouts_matter(order, best)
      return best
    }

    runs = cut_in_place_of(order, best.runs, needless)
    cheaper = trim_and_sort(order, best, runs) else panic("cutting finishes the order for less")
    best = use_more_stacks(order, cheaper)
  }
}

// Returns whether cutting the stacks in place of the layout's runs would finish the order for less.
fn is_needless(order: Order, planned: Plan, layout: Text) -> Bool {
  proved require is_sound(order, planned)
  claim if succeeds and not result { is_no_dearer_without(order, planned, layout) }

  proof free_layout_saves_nothing(order, planned, layout)
  if planned.runs.all(run => run.is_cut_only() or run.paper.layout(order) != layout) {
    return false
  }

  kept = paid_runs_off(order, planned.runs, layout)
  cuts = cut_other_stacks(order, kept)
  proof needed_layout_saves_nothing(order, planned, layout, kept, cuts)
  runs = kept + cuts
  if order.layouts[layout].cards.any((card, _) => shortfall(order, runs, card) > 0) { return false }

  rest = price_runs(order, kept)
  proof dearer_rest_saves_nothing(order, planned, layout, rest)
  rest.cost.total < planned.cost.total
}

// Replaces the runs on just one needless layout of each group, since the others may then be needed,
// with runs that cut whole stacks. Runs are trimmed in turn, so the paid ones go first here, and
// the stacks that the order lists first go last, to be drawn on most.
fn cut_in_place_of(order: Order, runs: [Run], needless: [Text]) -> List<Run> {
  layout_groups(order).flat_map(group => {
    own = runs_on(order, runs, group)
    layout = group.first_where(layout => needless.has(layout)) else return own
    kept = paid_runs_off(order, own, layout)
    kept + runs_on(order, cut_other_stacks(order, kept), group).reversed()
  })
}

// Makes a plan of the runs, if that beats `rival`, with its stacks as the order lists them.
fn trim_and_sort(order: Order, rival: Plan, runs: [Run]) -> Plan? {
  proved require is_sound(order, rival)
  claim if succeeds and result is some(found) {
    is_sound(order, found) and found.cost.total < rival.cost.total
  }

  trimmed = try cheaper_plan(order, rival, runs)
  cheaper_plan(order, rival, stacks_as_listed(order, trimmed.runs))
}

// Puts the runs on stacks in the order's own order, ahead of those on blank paper.
fn stacks_as_listed(order: Order, runs: [Run]) -> List<Run> {
  stacks = stacks_of(order, order.layouts.keys())
  runs.sorted_by(run => stacks.find(run.paper) else stacks.size)
}
