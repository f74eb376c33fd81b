// Why a plan makes no plate that is on hand, why a new card is printed afresh, and why recounts
// spoil nothing and add no fee by lowering a number.
part of quotes

proof fn charged_plates_are_new(order: Order, revised: Order, plan: Plan) {
  require carries_over(order, revised, revised.work), charges_missing_plates_once(revised, plan)
  require every run in plan.runs { is_all_needed(revised, [], run) }
  claim makes_no_plate_on_hand(order, revised, plan)

  prove every plate in plan.plates { layout_uses_ink(revised, plate.layout, plate.ink) }
}

proof fn new_cards_are_printed_afresh(order: Order, revised: Order, plan: Plan) {
  require carries_over(order, revised, revised.work), charges_missing_plates_once(revised, plan)
  claim every card, _ in revised.cards {
    order.cards.has(card) or is_printed_afresh(revised, plan, card)
  }

  prove every card: Text {
    every ink: Text {
      every run in plan.runs {
        if not order.cards.has(card)
            and uses_ink(revised, card, ink)
            and run_yield(revised, run, card) != 0 {
          any plate in plan.plates { plate.ink == ink and puts_on_press(revised, run, plate) }
        }
      }
    }
  } by {
    pass_is_from_a_new_plate(order, revised, run, card, ink)
    if paper_layout(revised, run.paper) is some(layout) {
      prove plan.plates.has(Plate { layout, ink })
    }
  }
}

proof fn pass_is_from_a_new_plate(order: Order, revised: Order, run: Run, card: Text, ink: Text) {
  require carries_over(order, revised, revised.work), not order.cards.has(card)
  require uses_ink(revised, card, ink), run_yield(revised, run, card) != 0
  claim paper_layout(revised, run.paper) is some(layout)
    and puts_on_press(revised, run, Plate { layout, ink })
    and not revised.work.plates.has(Plate { layout, ink })

  prove copies_on(revised, run.paper, card) > 0
  prove not same_image(order, ink, revised, ink, card)
  prove not has_had(revised, run.paper, ink)
}

proof fn recounts_spoil_nothing(order: Order, changes: [Change], revised: Order) {
  require is_as_requested(order, changes, revised), same_prices(order, revised)
  require carries_over(order, revised, revised.work)
  require every plate in order.work.plates { order.layouts.has(plate.layout) }
  claim if changes.all(change => change is :recount(_)) { spoils_nothing(order, revised.work) }

  if changes.all(change => change is :recount(_)) {
    recounts_keep_the_design(order, changes, revised)
    prove same_images(order, revised)
  }
}

proof fn fewer_adds_no_fee(order: Order, revised: Order, larger: Order) {
  require restores_lowered_numbers(order, revised, larger)
  claim calls_for_the_fee(order, revised) == calls_for_the_fee(order, larger)

  same_design_prints_the_same(order, revised, larger)
}
