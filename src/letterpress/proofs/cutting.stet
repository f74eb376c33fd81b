// Why no way of cutting stacks saves a layout's runs, if cutting all of them whole doesn't.
part of cutting

proof fn free_layout_saves_nothing(order: Order, planned: Plan, layout: Text) {
  require is_sound(order, planned)
  claim if every run in planned.runs {
    only_cuts(run) or paper_layout(order, run.paper) != layout
  } {
    is_no_dearer_without(order, planned, layout)
  }

  prove every other: Plan {
    if are_paid_for_by(planned.runs, other.runs) and is_priced_exactly(order, other) {
      planned.cost.total <= other.cost.total
    }
  } by {
    trimming_saves(order, planned, other)
  }

  prove every run: Run { is_trimmed_from(run, run) }
}

proof fn needed_layout_saves_nothing(
  order: Order,
  planned: Plan,
  layout: Text,
  kept: [Run],
  cuts: [Run],
) {
  require are_paid_runs_off(order, planned.runs, layout, kept), cuts_other_stacks(order, kept, cuts)
  claim if any card, _ in order.cards { deficit(order, kept + cuts, card) > 0 } {
    is_no_dearer_without(order, planned, layout)
  }

  prove every other: Plan {
    if cuts_instead(order, planned.runs, layout, other.runs) and fills_order(order, other.runs) {
      every card, _ in order.cards { deficit(order, kept + cuts, card) <= 0 }
    }
  } by {
    whole_stacks_yield_most(order, kept, cuts, other.runs)
  }
}

proof fn dearer_rest_saves_nothing(order: Order, planned: Plan, layout: Text, rest: Plan) {
  require are_paid_runs_off(order, planned.runs, layout, rest.runs)
  require is_priced_exactly(order, rest), uses_only_what_exists(order, rest.runs)
  claim if planned.cost.total <= rest.cost.total { is_no_dearer_without(order, planned, layout) }

  prove every other: Plan {
    if cuts_instead(order, planned.runs, layout, other.runs) and is_priced_exactly(order, other) {
      rest.cost.total <= other.cost.total
    }
  } by {
    trimming_saves(order, rest, other)
  }
}

proof fn only_its_layouts_matter(order: Order, planned: Plan) {
  require is_sound(order, planned)
  require every layout, _ in order.layouts { is_no_dearer_without(order, planned, layout) }
  claim is_no_dearer_than_cutting(order, planned)

  prove every layout: Text {
    if not order.layouts.has(layout) { is_no_dearer_without(order, planned, layout) }
  } by {
    free_layout_saves_nothing(order, planned, layout)
  }
}
