// Why a plan stands if no card changes, and why it will do for fewer cards.
part of plans

proof fn approved_plan_stands(order: Order, revised: Order, plan: Plan) {
  require same_terms(order, revised), carries_over(order, revised, revised.work)
  require every card, _ in order.cards { same_card(order, revised, card) }
  require fills_order(order, plan.runs), wastes_nothing(order, plan.runs)
  require is_priced_exactly(order, plan)
  claim fills_order(revised, plan.runs) and wastes_nothing(revised, plan.runs)
  claim is_priced_exactly(revised, plan)
  claim if is_no_dearer_than_cutting(order, plan) { is_no_dearer_than_cutting(revised, plan) }

  paper_is_as_it_was(order, revised)
  plates_are_as_they_were(order, revised)
  deficits_are_the_same(order, revised, plan.runs)
  prove every at, run in plan.runs { is_all_needed(revised, plan.runs.without(at), run) } by {
    is_still_needed(order, revised, plan.runs.without(at), run)
  }

  runs_are_for_the_shortfall(order, plan.runs)
  plates_cost_the_same(order, revised, plan)
  runs_cost_the_same(order, revised, plan)
  if is_no_dearer_than_cutting(order, plan) { cutting_is_as_it_was(order, revised, plan) }
}

proof fn cutting_is_as_it_was(before: Order, after: Order, plan: Plan) {
  require same_terms(before, after), same_paper(before, after), same_plates(before, after)
  require wastes_nothing(after, plan.runs), is_no_dearer_than_cutting(before, plan)
  require every paper: Paper { paper_layout(before, paper) == paper_layout(after, paper) }

  claim is_no_dearer_than_cutting(after, plan)

  runs_are_for_the_shortfall(after, plan.runs)
  layouts_use_the_same_inks(before, after)
  prove same_plates(after, before)
  prove same_terms(after, before)
  prove every layout: Text {
    every other: Plan {
      if cuts_instead(after, plan.runs, layout, other.runs)
          and fills_order(after, other.runs)
          and is_priced_exactly(after, other) {
        plan.cost.total <= other.cost.total
      }
    }
  } by {
    deficits_are_the_same(before, after, other.runs)
    prove every run in other.runs { only_cuts(run) or plan.runs.has(run) }
    prove every run in other.runs { only_cuts(run) or is_all_needed(after, [], run) }
    plates_cost_the_same(after, before, other)
    runs_cost_the_same(after, before, other)
    prove fills_order(before, other.runs)
    prove cuts_instead(before, plan.runs, layout, other.runs)
    prove is_no_dearer_without(before, plan, layout)
  }
}

// Every pass of the plan prints something, so keeping to its runs drops none of them.
proof fn plan_keeps_its_own_runs(order: Order, plan: Plan) {
  require fills_order(order, plan.runs), wastes_nothing(order, plan.runs)
  require is_priced_exactly(order, plan)
  claim is_no_dearer_than_keeping(order, plan.runs, plan)

  runs_are_for_the_shortfall(order, plan.runs)
  prove every run in plan.runs {
    every ink in run.inks { paper_uses_ink(order, run.paper, ink) }
  }

  prove every kept: Plan {
    if keeps_runs(order, plan.runs, kept.runs) { kept.runs == plan.runs }
  }

  is_no_dearer_once_trimmed(order, plan.runs, plan)
}

// Each card needs the same inks, and each paper offers it the same places and passes.
spec fn same_paper(before: Order, after: Order) -> Bool {
  (every card: Text {
    every ink: Text { uses_ink(before, card, ink) == uses_ink(after, card, ink) }
  })
    and (every card: Text {
      before.work.finished.get(card) == after.work.finished.get(card)
    })
    and (every paper: Paper {
      every card: Text {
        copies_on(before, paper, card) == copies_on(after, paper, card)
      }
    })
    and (every paper: Paper {
      every ink: Text { has_had(before, paper, ink) == has_had(after, paper, ink) }
    })
    and every run: Run { is_in_stock(before, run) == is_in_stock(after, run) }
}

spec fn same_plates(before: Order, after: Order) -> Bool {
  every plate: Plate {
    (every run: Run {
      puts_on_press(before, run, plate) == puts_on_press(after, run, plate)
    })
      and (not layout_uses_ink(before, plate.layout, plate.ink)
        or before.work.plates.has(plate) == after.work.plates.has(plate))
  }
}

proof fn paper_is_as_it_was(before: Order, after: Order) {
  require same_terms(before, after),
    carries_over(before, after, after.work),
    same_images(before, after)
  claim same_paper(before, after)

  prove every name: Text {
    every card: Text {
      copies_on(before, :blank(name), card) == copies_on(after, :blank(name), card)
    }
  }

  prove every name, was in before.work.stacks {
    every card: Text {
      if copies_on(before, :blank(was.layout), card) > 0 {
        after.work.stacks.get(name) is some(now)
          and now.layout == was.layout
          and now.spoiled_cards.has(card) == was.spoiled_cards.has(card)
      }
    }
  }
}

proof fn layouts_use_the_same_inks(before: Order, after: Order) {
  require before.layouts == after.layouts
  require every card: Text {
    every ink: Text { uses_ink(before, card, ink) == uses_ink(after, card, ink) }
  }

  claim every layout: Text {
    every ink: Text {
      layout_uses_ink(before, layout, ink) == layout_uses_ink(after, layout, ink)
    }
  }

  // Equal maps may list their entries in different orders, so this goes by their keys.
  prove every layout: Text {
    every card: Text {
      before.layouts.get(layout)?.cards.has(card) == after.layouts.get(layout)?.cards.has(card)
    }
  }
}

proof fn plates_are_as_they_were(before: Order, after: Order) {
  require same_terms(before, after),
    carries_over(before, after, after.work),
    same_images(before, after)
  claim same_plates(before, after)

  // The prover can do without this step, but only by a long search.
  layouts_use_the_same_inks(before, after)
  prove every made in before.work.plates {
    every ink: Text {
      if layout_uses_ink(before, made.layout, ink) and plate_serves(before, made, after, ink) {
        ink == made.ink
      }
    }
  } by {
    serves_only_one_ink(before, made, after, ink, made.ink)
  }
}

proof fn deficits_are_the_same(before: Order, after: Order, runs: [Run]) {
  require same_terms(before, after), same_paper(before, after)
  claim every card: Text { deficit(before, runs, card) == deficit(after, runs, card) }
}

proof fn is_still_needed(before: Order, after: Order, others: [Run], run: Run) {
  require same_terms(before, after), same_paper(before, after), is_all_needed(before, others, run)
  claim is_all_needed(after, others, run)

  deficits_are_the_same(before, after, others)
}

proof fn plates_cost_the_same(before: Order, after: Order, plan: Plan) {
  require same_terms(before, after), same_plates(before, after)
  require charges_missing_plates_once(before, plan)
  require every run in plan.runs { only_cuts(run) or is_all_needed(before, [], run) }
  claim charges_missing_plates_once(after, plan)

  prove every run in plan.runs {
    every plate: Plate {
      if puts_on_press(before, run, plate) { layout_uses_ink(before, plate.layout, plate.ink) }
    }
  }

  sum_same(plan.plates, plate => plate_cents(before, plate), plate => plate_cents(after, plate))
}

proof fn runs_cost_the_same(before: Order, after: Order, plan: Plan) {
  require same_terms(before, after), same_plates(before, after)
  require is_priced_exactly(before, plan), charges_missing_plates_once(after, plan)
  claim is_priced_exactly(after, plan)
}

proof fn plan_for_more_will_do(revised: Order, larger: Order, plan: Plan) {
  require differ_only_in_numbers(revised, larger), is_sound(larger, plan)
  require every name, card in revised.cards {
    card.ordered <= (larger.cards.get(name)?.ordered else 0)
  }

  claim fills_order(revised, plan.runs) and is_priced_exactly(revised, plan)

  prove every card: Text { lines_of(revised, card) == lines_of(larger, card) }
  prove every card: Text {
    every ink: Text { uses_ink(revised, card, ink) == uses_ink(larger, card, ink) }
  }

  prove every card: Text {
    every run: Run {
      run_yield(revised, run, card) == run_yield(larger, run, card)
    }
  }

  prove every card: Text {
    deficit(revised, plan.runs, card) <= deficit(larger, plan.runs, card)
  }
}

proof fn is_the_only_larger_order(order: Order, revised: Order, larger: Order) {
  require restores_lowered_numbers(order, revised, larger)
  claim every other: Order {
    if restores_lowered_numbers(order, revised, other) { identical(other.cards, larger.cards) }
  } by {
    prove every card: Text { larger.cards.get(card) == other.cards.get(card) }
    maps_go_by_entries()
    prove identical(larger.cards, other.cards)
  }
}

internal proof fn fewer_is_planned_for_no_more(
  order: Order,
  approved: Plan,
  smaller: Order,
  larger: Order,
) {
  require is_sound(order, approved), is_no_dearer_than_cutting(order, approved)
  require same_prices(order, smaller), carries_over(order, smaller, smaller.work)
  require same_prices(order, larger), carries_over(order, larger, larger.work)
  require restores_lowered_numbers(order, smaller, larger)
  claim if plan_revised(order, approved, smaller) returns fewer
      and plan_revised(order, approved, larger) returns more {
    fewer.cost.total <= more.cost.total
  }

  is_the_only_larger_order(order, smaller, larger)
  prove every card: Text { not is_lowered(order, larger, card) }
  if every card: Text { not is_lowered(order, smaller, card) } {
    prove restores_lowered_numbers(order, smaller, smaller)
  } else if plan_revised(order, approved, smaller) returns fewer
      and plan_revised(order, approved, larger) returns more {
    prove fewer.cost.total <= more.cost.total
  }
}
