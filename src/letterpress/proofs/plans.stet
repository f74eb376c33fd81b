// Why a plan for one order holds for a nearly equal one: for the same cards, and for fewer of them.
part of plans

// Any run yields the same and costs the same for both orders. The numbers ordered may differ.
spec fn same_press_work(before: Order, after: Order) -> Bool {
  before.layouts == after.layouts
    and before.press == after.press
    and same_paper(before, after)
    and same_plates(before, after)
}

// Each card needs the same inks, and each paper offers it the same places and passes.
spec fn same_paper(before: Order, after: Order) -> Bool {
  (every card: Text {
    every ink: Text { uses_ink(before, card, ink) == uses_ink(after, card, ink) }
  })
    and (every card: Text {
      before.work.finished.get(card) == after.work.finished.get(card)
    })
    and (every paper: Paper {
      every card: Text {
        copies_on(before, paper, card) == copies_on(after, paper, card)
      }
    })
    and (every paper: Paper {
      every ink: Text { has_had(before, paper, ink) == has_had(after, paper, ink) }
    })
    and (every paper: Paper { paper_layout(before, paper) == paper_layout(after, paper) })
    and every run: Run { is_in_stock(before, run) == is_in_stock(after, run) }
}

spec fn same_plates(before: Order, after: Order) -> Bool {
  every plate: Plate {
    if layout_uses_ink(before, plate.layout, plate.ink) {
      before.work.plates.has(plate) == after.work.plates.has(plate)
    }
  }
}

spec fn has_no_empty_pass(order: Order, runs: [Run]) -> Bool {
  every run in runs {
    every ink in run.inks { paper_uses_ink(order, run.paper, ink) }
  }
}

// The lemmas below carry a plan from one order to another by this one.
proof fn plan_will_do(before: Order, after: Order, plan: Plan) {
  require same_press_work(before, after), has_no_empty_pass(before, plan.runs)
  require every name, card in after.cards {
    card.ordered <= (before.cards.get(name)?.ordered else 0)
  }

  require fills_order(before, plan.runs), is_priced_exactly(before, plan)
  claim fills_order(after, plan.runs) and is_priced_exactly(after, plan)

  runs_yield_the_same(before, after, plan.runs)
  prove every run: Run {
    every plate: Plate {
      puts_on_press(before, run, plate) == puts_on_press(after, run, plate)
    }
  }

  prove every run in plan.runs {
    every plate: Plate {
      if puts_on_press(before, run, plate) { layout_uses_ink(before, plate.layout, plate.ink) }
    }
  }

  sum_same(plan.plates, plate => plate_cents(before, plate), plate => plate_cents(after, plate))
  prove charges_missing_plates_once(after, plan)
}

proof fn runs_yield_the_same(before: Order, after: Order, runs: [Run]) {
  require before.press == after.press, same_paper(before, after)
  claim every card: Text {
    deficit(before, runs, card) - (before.cards.get(card)?.ordered else 0)
      == deficit(after, runs, card) - (after.cards.get(card)?.ordered else 0)
  }
}

proof fn needed_passes_print_something(order: Order, runs: [Run]) {
  require wastes_nothing(order, runs)
  claim has_no_empty_pass(order, runs)

  runs_are_for_the_shortfall(order, runs)
}

proof fn plan_for_more_will_do(revised: Order, larger: Order, plan: Plan) {
  require differ_only_in_numbers(revised, larger), is_sound(larger, plan)
  require every name, card in revised.cards {
    card.ordered <= (larger.cards.get(name)?.ordered else 0)
  }

  claim fills_order(revised, plan.runs) and is_priced_exactly(revised, plan)

  same_design_prints_the_same(revised, revised, larger)
  needed_passes_print_something(larger, plan.runs)
  plan_will_do(larger, revised, plan)
}

proof fn approved_plan_stands(order: Order, revised: Order, plan: Plan) {
  require changes_nothing(order, revised), carries_over(order, revised, revised.work)
  require is_sound(order, plan), is_no_dearer_than_cutting(order, plan)
  claim keeps_the_rules(revised, plan, plan)

  paper_stays_as_it_was(order, revised)
  plates_stay_as_they_were(order, revised)
  needed_passes_print_something(order, plan.runs)
  plan_will_do(order, revised, plan)
  prove every at, run in plan.runs { is_all_needed(revised, plan.runs.without(at), run) } by {
    same_run_is_needed(order, revised, plan.runs.without(at), run)
  }

  cutting_still_saves_nothing(order, revised, plan)
  plan_keeps_its_own_runs(revised, plan)
}

proof fn same_run_is_needed(before: Order, after: Order, others: [Run], run: Run) {
  require same_terms(before, after), same_paper(before, after), is_all_needed(before, others, run)
  claim is_all_needed(after, others, run)

  runs_yield_the_same(before, after, others)
}

// Any plan that cut stacks for less after the change would have done so before it.
proof fn cutting_still_saves_nothing(before: Order, after: Order, plan: Plan) {
  require same_terms(before, after), same_press_work(before, after)
  require wastes_nothing(after, plan.runs), is_no_dearer_than_cutting(before, plan)
  claim is_no_dearer_than_cutting(after, plan)

  needed_passes_print_something(after, plan.runs)
  layouts_use_the_same_inks(before, after)
  prove same_press_work(after, before)
  prove every layout: Text {
    every other: Plan {
      if cuts_instead(after, plan.runs, layout, other.runs)
          and fills_order(after, other.runs)
          and is_priced_exactly(after, other) {
        plan.cost.total <= other.cost.total
      }
    }
  } by {
    prove every run in other.runs { only_cuts(run) or plan.runs.has(run) }
    plan_will_do(after, before, other)
    prove cuts_instead(before, plan.runs, layout, other.runs)
    prove is_no_dearer_without(before, plan, layout)
  }
}

// Every pass of the plan prints something, so keeping to its runs drops none of them.
proof fn plan_keeps_its_own_runs(order: Order, plan: Plan) {
  require is_sound(order, plan)
  claim is_no_dearer_than_keeping(order, plan.runs, plan)

  needed_passes_print_something(order, plan.runs)
  trimmed_plan_costs_no_more(order, plan.runs, plan)
}

proof fn paper_stays_as_it_was(before: Order, after: Order) {
  require same_terms(before, after),
    carries_over(before, after, after.work),
    same_images(before, after)
  claim same_paper(before, after)

  prove every name: Text {
    every card: Text {
      copies_on(before, :blank(name), card) == copies_on(after, :blank(name), card)
    }
  }

  prove every name, was in before.work.stacks {
    every card: Text {
      if copies_on(before, :blank(was.layout), card) > 0 {
        after.work.stacks.get(name) is some(now)
          and now.layout == was.layout
          and now.spoiled_cards.has(card) == was.spoiled_cards.has(card)
      }
    }
  }
}

proof fn plates_stay_as_they_were(before: Order, after: Order) {
  require same_terms(before, after),
    carries_over(before, after, after.work),
    same_images(before, after)
  claim same_plates(before, after)

  // The prover can do without this step, but only by a long search.
  layouts_use_the_same_inks(before, after)
  prove every made in before.work.plates {
    every ink: Text {
      if layout_uses_ink(before, made.layout, ink) and plate_serves(before, made, after, ink) {
        ink == made.ink
      }
    }
  } by {
    plate_serves_only_one_ink(before, made, after, ink, made.ink)
  }
}

proof fn layouts_use_the_same_inks(before: Order, after: Order) {
  require before.layouts == after.layouts
  require every card: Text {
    every ink: Text { uses_ink(before, card, ink) == uses_ink(after, card, ink) }
  }

  claim every layout: Text {
    every ink: Text {
      layout_uses_ink(before, layout, ink) == layout_uses_ink(after, layout, ink)
    }
  }

  // Equal maps may list their entries in different orders, so this goes by their keys.
  prove every layout: Text {
    every card: Text {
      before.layouts.get(layout)?.cards.has(card) == after.layouts.get(layout)?.cards.has(card)
    }
  }
}

proof fn larger_order_is_unique(order: Order, revised: Order, larger: Order) {
  require restores_lowered_numbers(order, revised, larger)
  claim every other: Order {
    if restores_lowered_numbers(order, revised, other) { identical(other.cards, larger.cards) }
  } by {
    prove every card: Text { larger.cards.get(card) == other.cards.get(card) }
    maps_go_by_entries()
    prove identical(larger.cards, other.cards)
  }
}

internal proof fn fewer_is_planned_for_no_more(
  order: Order,
  approved: Plan,
  smaller: Order,
  larger: Order,
) {
  require is_sound(order, approved), is_no_dearer_than_cutting(order, approved)
  require same_prices(order, smaller), carries_over(order, smaller, smaller.work)
  require same_prices(order, larger), carries_over(order, larger, larger.work)
  require restores_lowered_numbers(order, smaller, larger)
  claim if plan_revised(order, approved, smaller) returns fewer
      and plan_revised(order, approved, larger) returns more {
    fewer.cost.total <= more.cost.total
  }

  larger_order_is_unique(order, smaller, larger)
  prove every card: Text { not is_lowered(order, larger, card) }
  if every card: Text { not is_lowered(order, smaller, card) } {
    prove restores_lowered_numbers(order, smaller, smaller)
  } else if plan_revised(order, approved, smaller) returns fewer
      and plan_revised(order, approved, larger) returns more {
    prove fewer.cost.total <= more.cost.total
  }
}
