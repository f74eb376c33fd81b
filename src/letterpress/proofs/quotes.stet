// Why a plan makes no plate that is on hand, and why it stands if no card changes.
part of quotes

proof fn charged_plates_are_new(order: Order, revised: Order, plan: Plan) {
  require carries_over(order, revised, revised.work), charges_missing_plates_once(revised, plan)
  require every run in plan.runs { is_all_needed(revised, [], run) }
  claim makes_no_plate_on_hand(order, revised, plan)

  prove every plate in plan.plates { layout_uses_ink(revised, plate.layout, plate.ink) }
}

proof fn approved_plan_stands(order: Order, revised: Order, plan: Plan) {
  require same_terms(order, revised), carries_over(order, revised, revised.work)
  require every card, _ in order.cards { same_card(order, revised, card) }
  require fills_order(order, plan.runs), wastes_nothing(order, plan.runs)
  require is_priced_exactly(order, plan)
  claim fills_order(revised, plan.runs) and wastes_nothing(revised, plan.runs)
  claim is_priced_exactly(revised, plan)

  paper_is_as_it_was(order, revised)
  plates_are_as_they_were(order, revised)
  deficits_are_the_same(order, revised, plan.runs)
  prove every at, run in plan.runs { is_all_needed(revised, plan.runs.without(at), run) } by {
    is_still_needed(order, revised, plan.runs.without(at), run)
  }

  runs_are_for_the_shortfall(order, plan.runs)
  plates_cost_the_same(order, revised, plan)
  runs_cost_the_same(order, revised, plan)
}

// Every pass of the plan prints something, so keeping to its runs drops none of them.
proof fn plan_keeps_its_own_runs(order: Order, plan: Plan) {
  require fills_order(order, plan.runs), wastes_nothing(order, plan.runs)
  require is_priced_exactly(order, plan)
  claim is_no_dearer_than_keeping(order, plan.runs, plan)

  runs_are_for_the_shortfall(order, plan.runs)
  prove every run in plan.runs {
    every ink in run.inks { paper_uses_ink(order, run.paper, ink) }
  }

  prove every kept: Plan {
    if keeps_runs(order, plan.runs, kept.runs) { kept.runs == plan.runs }
  }

  is_no_dearer_once_cut(order, plan.runs, plan)
}

spec fn same_images(before: Order, after: Order) -> Bool {
  every card: Text {
    same_card(before, after, card) and every ink: Text {
      same_image(before, ink, after, ink, card)
        and uses_ink(before, card, ink) == uses_ink(after, card, ink)
    }
  }
}

// Each card needs the same inks, and each paper offers it the same places and passes.
spec fn same_paper(before: Order, after: Order) -> Bool {
  (every card: Text {
    every ink: Text { uses_ink(before, card, ink) == uses_ink(after, card, ink) }
  })
    and (every card: Text {
      before.work.finished.get(card) == after.work.finished.get(card)
    })
    and (every paper: Paper {
      every card: Text {
        copies_on(before, paper, card) == copies_on(after, paper, card)
      }
    })
    and (every paper: Paper {
      every ink: Text { has_had(before, paper, ink) == has_had(after, paper, ink) }
    })
    and every run: Run { is_in_stock(before, run) == is_in_stock(after, run) }
}

spec fn same_plates(before: Order, after: Order) -> Bool {
  every plate: Plate {
    (every run: Run {
      puts_on_press(before, run, plate) == puts_on_press(after, run, plate)
    })
      and (not layout_uses_ink(before, plate.layout, plate.ink)
        or before.work.plates.has(plate) == after.work.plates.has(plate))
  }
}

proof fn paper_is_as_it_was(before: Order, after: Order) {
  require same_terms(before, after),
    carries_over(before, after, after.work),
    same_images(before, after)
  claim same_paper(before, after)
}

proof fn plates_are_as_they_were(before: Order, after: Order) {
  require same_terms(before, after),
    carries_over(before, after, after.work),
    same_images(before, after)
  claim same_plates(before, after)

  prove every made in before.work.plates {
    every ink: Text {
      if layout_uses_ink(before, made.layout, ink) and plate_serves(before, made, after, ink) {
        ink == made.ink
      }
    }
  } by {
    serves_only_one_ink(before, made, after, ink, made.ink)
  }
}

proof fn deficits_are_the_same(before: Order, after: Order, runs: [Run]) {
  require same_terms(before, after), same_paper(before, after)
  claim every card: Text { deficit(before, runs, card) == deficit(after, runs, card) }
}

proof fn is_still_needed(before: Order, after: Order, others: [Run], run: Run) {
  require same_terms(before, after), same_paper(before, after), is_all_needed(before, others, run)
  claim is_all_needed(after, others, run)

  deficits_are_the_same(before, after, others)
}

proof fn plates_cost_the_same(before: Order, after: Order, plan: Plan) {
  require same_terms(before, after), same_plates(before, after)
  require charges_missing_plates_once(before, plan)
  require every run in plan.runs { is_all_needed(before, [], run) }
  claim charges_missing_plates_once(after, plan)

  prove every run in plan.runs {
    every plate: Plate {
      if puts_on_press(before, run, plate) { layout_uses_ink(before, plate.layout, plate.ink) }
    }
  }

  sum_same(plan.plates, plate => plate_cents(before, plate), plate => plate_cents(after, plate))
}

proof fn runs_cost_the_same(before: Order, after: Order, plan: Plan) {
  require same_terms(before, after), same_plates(before, after)
  require is_priced_exactly(before, plan), charges_missing_plates_once(after, plan)
  claim is_priced_exactly(after, plan)
}
