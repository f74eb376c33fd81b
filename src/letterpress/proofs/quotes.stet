// Why a plan makes no plate that is on hand, why it stands if no card changes, and why it will
// do for fewer cards.
part of quotes

proof fn charged_plates_are_new(order: Order, revised: Order, plan: Plan) {
  require carries_over(order, revised, revised.work), charges_missing_plates_once(revised, plan)
  require every run in plan.runs { is_all_needed(revised, [], run) }
  claim makes_no_plate_on_hand(order, revised, plan)

  prove every plate in plan.plates { layout_uses_ink(revised, plate.layout, plate.ink) }
}

proof fn approved_plan_stands(order: Order, revised: Order, plan: Plan) {
  require same_terms(order, revised), carries_over(order, revised, revised.work)
  require every card, _ in order.cards { same_card(order, revised, card) }
  require fills_order(order, plan.runs), wastes_nothing(order, plan.runs)
  require is_priced_exactly(order, plan)
  claim fills_order(revised, plan.runs) and wastes_nothing(revised, plan.runs)
  claim is_priced_exactly(revised, plan)
  claim if is_no_dearer_than_cutting(order, plan) { is_no_dearer_than_cutting(revised, plan) }

  paper_is_as_it_was(order, revised)
  plates_are_as_they_were(order, revised)
  deficits_are_the_same(order, revised, plan.runs)
  prove every at, run in plan.runs { is_all_needed(revised, plan.runs.without(at), run) } by {
    is_still_needed(order, revised, plan.runs.without(at), run)
  }

  runs_are_for_the_shortfall(order, plan.runs)
  plates_cost_the_same(order, revised, plan)
  runs_cost_the_same(order, revised, plan)
  if is_no_dearer_than_cutting(order, plan) { cutting_is_as_it_was(order, revised, plan) }
}

proof fn cutting_is_as_it_was(before: Order, after: Order, plan: Plan) {
  require same_terms(before, after), same_paper(before, after), same_plates(before, after)
  require wastes_nothing(after, plan.runs), is_no_dearer_than_cutting(before, plan)
  require every layout: Text {
    every run: Run {
      is_on_layout(before, run, layout) == is_on_layout(after, run, layout)
    }
  }

  claim is_no_dearer_than_cutting(after, plan)

  runs_are_for_the_shortfall(after, plan.runs)
  layouts_use_the_same_inks(before, after)
  prove same_plates(after, before)
  prove same_terms(after, before)
  prove every layout: Text {
    every other: Plan {
      if cuts_instead(after, plan.runs, layout, other.runs)
          and fills_order(after, other.runs)
          and is_priced_exactly(after, other) {
        plan.cost.total <= other.cost.total
      }
    }
  } by {
    deficits_are_the_same(before, after, other.runs)
    prove every run in other.runs { only_cuts(run) or plan.runs.has(run) }
    prove every run in other.runs { only_cuts(run) or is_all_needed(after, [], run) }
    plates_cost_the_same(after, before, other)
    runs_cost_the_same(after, before, other)
    prove fills_order(before, other.runs)
    prove cuts_instead(before, plan.runs, layout, other.runs)
    prove is_no_dearer_without(before, plan, layout)
  }
}

// Every pass of the plan prints something, so keeping to its runs drops none of them.
proof fn plan_keeps_its_own_runs(order: Order, plan: Plan) {
  require fills_order(order, plan.runs), wastes_nothing(order, plan.runs)
  require is_priced_exactly(order, plan)
  claim is_no_dearer_than_keeping(order, plan.runs, plan)

  runs_are_for_the_shortfall(order, plan.runs)
  prove every run in plan.runs {
    every ink in run.inks { paper_uses_ink(order, run.paper, ink) }
  }

  prove every kept: Plan {
    if keeps_runs(order, plan.runs, kept.runs) { kept.runs == plan.runs }
  }

  is_no_dearer_once_trimmed(order, plan.runs, plan)
}

spec fn same_images(before: Order, after: Order) -> Bool {
  every card: Text {
    same_card(before, after, card) and every ink: Text {
      same_image(before, ink, after, ink, card)
        and uses_ink(before, card, ink) == uses_ink(after, card, ink)
    }
  }
}

// Each card needs the same inks, and each paper offers it the same places and passes.
spec fn same_paper(before: Order, after: Order) -> Bool {
  (every card: Text {
    every ink: Text { uses_ink(before, card, ink) == uses_ink(after, card, ink) }
  })
    and (every card: Text {
      before.work.finished.get(card) == after.work.finished.get(card)
    })
    and (every paper: Paper {
      every card: Text {
        copies_on(before, paper, card) == copies_on(after, paper, card)
      }
    })
    and (every paper: Paper {
      every ink: Text { has_had(before, paper, ink) == has_had(after, paper, ink) }
    })
    and every run: Run { is_in_stock(before, run) == is_in_stock(after, run) }
}

spec fn same_plates(before: Order, after: Order) -> Bool {
  every plate: Plate {
    (every run: Run {
      puts_on_press(before, run, plate) == puts_on_press(after, run, plate)
    })
      and (not layout_uses_ink(before, plate.layout, plate.ink)
        or before.work.plates.has(plate) == after.work.plates.has(plate))
  }
}

proof fn paper_is_as_it_was(before: Order, after: Order) {
  require same_terms(before, after),
    carries_over(before, after, after.work),
    same_images(before, after)
  claim same_paper(before, after)

  prove every name: Text {
    every card: Text {
      copies_on(before, :blank(name), card) == copies_on(after, :blank(name), card)
    }
  }

  prove every name, was in before.work.stacks {
    every card: Text {
      if copies_on(before, :blank(was.layout), card) > 0 {
        after.work.stacks.get(name) is some(now)
          and now.layout == was.layout
          and now.spoiled_cards.has(card) == was.spoiled_cards.has(card)
      }
    }
  }
}

proof fn layouts_use_the_same_inks(before: Order, after: Order) {
  require before.layouts == after.layouts
  require every card: Text {
    every ink: Text { uses_ink(before, card, ink) == uses_ink(after, card, ink) }
  }

  claim every layout: Text {
    every ink: Text {
      layout_uses_ink(before, layout, ink) == layout_uses_ink(after, layout, ink)
    }
  }

  // Equal maps may list their entries in different orders, so this goes by their keys.
  prove every layout: Text {
    every card: Text {
      before.layouts.get(layout)?.cards.has(card) == after.layouts.get(layout)?.cards.has(card)
    }
  }
}

proof fn plates_are_as_they_were(before: Order, after: Order) {
  require same_terms(before, after),
    carries_over(before, after, after.work),
    same_images(before, after)
  claim same_plates(before, after)

  // The prover can do without this step, but only by a long search.
  layouts_use_the_same_inks(before, after)
  prove every made in before.work.plates {
    every ink: Text {
      if layout_uses_ink(before, made.layout, ink) and plate_serves(before, made, after, ink) {
        ink == made.ink
      }
    }
  } by {
    serves_only_one_ink(before, made, after, ink, made.ink)
  }
}

proof fn deficits_are_the_same(before: Order, after: Order, runs: [Run]) {
  require same_terms(before, after), same_paper(before, after)
  claim every card: Text { deficit(before, runs, card) == deficit(after, runs, card) }
}

proof fn is_still_needed(before: Order, after: Order, others: [Run], run: Run) {
  require same_terms(before, after), same_paper(before, after), is_all_needed(before, others, run)
  claim is_all_needed(after, others, run)

  deficits_are_the_same(before, after, others)
}

proof fn plates_cost_the_same(before: Order, after: Order, plan: Plan) {
  require same_terms(before, after), same_plates(before, after)
  require charges_missing_plates_once(before, plan)
  require every run in plan.runs { only_cuts(run) or is_all_needed(before, [], run) }
  claim charges_missing_plates_once(after, plan)

  prove every run in plan.runs {
    every plate: Plate {
      if puts_on_press(before, run, plate) { layout_uses_ink(before, plate.layout, plate.ink) }
    }
  }

  sum_same(plan.plates, plate => plate_cents(before, plate), plate => plate_cents(after, plate))
}

proof fn runs_cost_the_same(before: Order, after: Order, plan: Plan) {
  require same_terms(before, after), same_plates(before, after)
  require is_priced_exactly(before, plan), charges_missing_plates_once(after, plan)
  claim is_priced_exactly(after, plan)
}

proof fn plan_for_more_will_do(revised: Order, larger: Order, plan: Plan) {
  require differ_only_in_numbers(revised, larger), is_sound(larger, plan)
  require every name, card in revised.cards {
    card.ordered <= (larger.cards.get(name)?.ordered else 0)
  }

  claim fills_order(revised, plan.runs) and is_priced_exactly(revised, plan)

  prove every card: Text { lines_of(revised, card) == lines_of(larger, card) }
  prove every card: Text {
    every ink: Text { uses_ink(revised, card, ink) == uses_ink(larger, card, ink) }
  }

  prove every card: Text {
    every run: Run {
      run_yield(revised, run, card) == run_yield(larger, run, card)
    }
  }

  prove every card: Text {
    deficit(revised, plan.runs, card) <= deficit(larger, plan.runs, card)
  }
}

proof fn new_cards_are_printed_afresh(order: Order, revised: Order, plan: Plan) {
  require carries_over(order, revised, revised.work), charges_missing_plates_once(revised, plan)
  claim every card, _ in revised.cards {
    order.cards.has(card) or is_printed_afresh(revised, plan, card)
  }

  prove every card: Text {
    every ink: Text {
      every run in plan.runs {
        if not order.cards.has(card)
            and uses_ink(revised, card, ink)
            and run_yield(revised, run, card) != 0 {
          any plate in plan.plates { plate.ink == ink and puts_on_press(revised, run, plate) }
        }
      }
    }
  } by {
    pass_is_from_a_new_plate(order, revised, run, card, ink)
    prove plan.plates.has(Plate { layout: layout_name(revised, run.paper), ink })
  }
}

spec fn layout_name(order: Order, paper: Paper) -> Text {
  match paper {
    :blank(layout) => layout
    :stack(name) => order.work.stacks.get(name)?.layout else ""
  }
}

proof fn pass_is_from_a_new_plate(order: Order, revised: Order, run: Run, card: Text, ink: Text) {
  require carries_over(order, revised, revised.work), not order.cards.has(card)
  require uses_ink(revised, card, ink), run_yield(revised, run, card) != 0
  claim puts_on_press(revised, run, Plate { layout: layout_name(revised, run.paper), ink })
  claim not revised.work.plates.has(Plate { layout: layout_name(revised, run.paper), ink })

  prove copies_on(revised, run.paper, card) > 0
  prove not same_image(order, ink, revised, ink, card)
  prove not has_had(revised, run.paper, ink)
}

proof fn recounts_spoil_nothing(order: Order, changes: [Change], revised: Order) {
  require is_as_requested(order, changes, revised), same_prices(order, revised)
  require carries_over(order, revised, revised.work)
  require every plate in order.work.plates { order.layouts.has(plate.layout) }
  claim if changes.all(change => change is :recount(_)) { spoils_nothing(order, revised.work) }

  if changes.all(change => change is :recount(_)) {
    recounts_keep_the_design(order, changes, revised)
    prove same_images(order, revised)
  }
}

proof fn is_the_only_larger_order(order: Order, revised: Order, larger: Order) {
  require restores_lowered_numbers(order, revised, larger)
  claim every other: Order {
    if restores_lowered_numbers(order, revised, other) { identical(other.cards, larger.cards) }
  } by {
    prove every card: Text { larger.cards.get(card) == other.cards.get(card) }
    maps_go_by_entries()
    prove identical(larger.cards, other.cards)
  }
}

proof fn fewer_is_planned_for_no_more(order: Order, approved: Plan, smaller: Order, larger: Order) {
  require is_sound(order, approved), is_no_dearer_than_cutting(order, approved)
  require same_prices(order, smaller), carries_over(order, smaller, smaller.work)
  require same_prices(order, larger), carries_over(order, larger, larger.work)
  require restores_lowered_numbers(order, smaller, larger)
  claim if plan_revised(order, approved, smaller) returns fewer
      and plan_revised(order, approved, larger) returns more {
    fewer.cost.total <= more.cost.total
  }

  is_the_only_larger_order(order, smaller, larger)
  prove every card: Text { not is_lowered(order, larger, card) }
  if every card: Text { not is_lowered(order, smaller, card) } {
    prove restores_lowered_numbers(order, smaller, smaller)
  } else if plan_revised(order, approved, smaller) returns fewer
      and plan_revised(order, approved, larger) returns more {
    prove fewer.cost.total <= more.cost.total
  }
}

proof fn fewer_adds_no_fee(order: Order, revised: Order, larger: Order) {
  require restores_lowered_numbers(order, revised, larger)
  claim calls_for_the_fee(order, revised) == calls_for_the_fee(order, larger)

  same_design_prints_the_same(order, revised, larger)
}
