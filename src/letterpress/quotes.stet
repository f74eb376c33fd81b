// Prices a set of changes to an approved order.
part proofs/quotes

import json { Json }
import ./amounts { Count, Price, add }
import ./changes { Change, is_as_requested, recounts_keep_the_design }
import ./costs { Plan, both_totals_cover_shared_plates }
import ./orders { Order, Plate, Work }
import ./plans { fewer_is_planned_for_no_more, plan_revised }
import ./revisions { carries_over, is_same_card, revise, same_design_prints_the_same }
import ./runs { Run, cards_from, runs_are_for_the_shortfall, shortfall }
import ./terms {
  changes_nothing, charges_missing_plates_once, copies_on, fills_order, has_had,
  has_one_name_per_ink, is_all_needed, is_no_dearer_than_cutting, is_no_dearer_than_keeping,
  is_priced_exactly, layout_uses_ink, paper_layout, plate_serves, puts_on_press,
  restores_lowered_numbers, run_yield, same_card, same_image, same_images, same_prices,
  shared_plate_cents, uses_ink, wastes_nothing,
}
import ./tracing { Alteration, alterations }

pub data Quote {
  // What the couple pays on top of the approved price, including the handling fee.
  price: Price,
  // The fee that is charged for this submission, which may be 0 though the order has one.
  handling_fee: Price,
  // What it would have cost to finish the order unchanged, which the approved price includes.
  already_covered: Price,
  alterations: List<Alteration>,
  cards: Map<Text, CardCount>,
  // All that it takes to finish the revised order.
  plan: Plan,
  // Those of the plan's plates that had been made before.
  remade_plates: List<Plate>,
  // The order as it will stand if the couple accepts.
  revised: Order,
}

pub Quote is Json

pub data CardCount {
  approved: Count,  // how many were ordered before the changes, or 0 for a new card
  ordered: Count,
  usable: Count,     // finished, and still correct
  spoiled: Count,    // finished, and made wrong by the changes
  shortfall: Count,  // how far the usable cards fall short of the order
  planned: Count,    // what the plan's runs yield, after spoilage
}

// Quotes changes that are submitted together.
pub fn quote(order: Order, changes: [Change]) -> Quote {
  // What's quoted is what the couple asked for.
  claim if succeeds { is_as_requested(order, changes, result.revised) }

  // No ink passes for another by its spelling, in the design or in the completed work.
  claim if succeeds { has_one_name_per_ink(order, result.revised) }

  // A plate is charged again only if something printed by it changed, and only once.
  claim if succeeds { makes_no_plate_on_hand(order, result.revised, result.plan) }
  claim if succeeds { charges_missing_plates_once(result.revised, result.plan) }

  // Finished cards that remain correct count toward the order, and no others do.
  claim if succeeds { carries_over(order, result.revised, result.revised.work) }
  claim if succeeds {
    counts_every_card(order, result.revised, result.plan, result.cards)
  }

  // A new card is never counted from a sheet that lacks any of its words.
  claim if succeeds {
    every card, _ in result.revised.cards {
      order.cards.has(card) or is_printed_afresh(result.revised, result.plan, card)
    }
  }

  // Usable cards aren't reprinted. No run has a sheet or a pass more than their shortfall calls
  // for, or one that the other runs make unnecessary.
  claim if succeeds {
    every run in result.plan.runs { is_all_needed(result.revised, [], run) }
  }

  claim if succeeds { wastes_nothing(result.revised, result.plan.runs) }

  // Planned sheets yield at least the ordered number of every card.
  claim if succeeds { fills_order(result.revised, result.plan.runs) }
  claim if succeeds {
    every name, card in result.revised.cards {
      result.cards.get(name) is some(count) and count.usable + count.planned >= card.ordered
    }
  }

  // The cost to finish is just what the plan uses, at the approved prices.
  claim if succeeds { same_prices(order, result.revised) }
  claim if succeeds { is_priced_exactly(result.revised, result.plan) }

  // The price is what the changes add to the cost of finishing the approved order, and then the
  // handling fee.
  claim if succeeds { result.already_covered == plans.plan(order).cost.total }
  claim if succeeds {
    press_cents(result) == max(result.plan.cost.total.units - result.already_covered.units, 0)
  }

  claim if succeeds {
    result.handling_fee
      == if calls_for_the_fee(order, result.revised) { order.handling_fee } else { 0 }
  }

  // The next submission is charged in its turn.
  claim if succeeds { result.revised.handling_fee == order.handling_fee }

  // However many changes are sent together, the couple pays the fee at most once.
  claim if succeeds {
    result.price.units
      <= max(result.plan.cost.total.units - result.already_covered.units, 0)
        + order.handling_fee.units
  }

  // Apart from the fee, the couple never pays for more than the work that is left, or for a plate
  // that the approved price covers.
  claim if succeeds { 0 <= press_cents(result) <= result.plan.cost.total.units }
  claim if succeeds {
    press_cents(result)
      <= result.plan.cost.total.units - shared_plate_cents(order, plans.plan(order), result.plan)
  }

  // If the approved runs still finish the changed order, the press work never costs more than
  // sticking to them would.
  claim if succeeds {
    is_no_dearer_than_keeping(result.revised, plans.plan(order).runs, result.plan)
  }

  // Neither plan pays for a layout's runs when cutting the stacks would do instead.
  claim if succeeds { is_no_dearer_than_cutting(result.revised, result.plan) }
  claim if succeeds { is_no_dearer_than_cutting(order, plans.plan(order)) }

  // Changes that leave every card and its number as they were cost nothing.
  claim if succeeds and changes_nothing(order, result.revised) { result.price == 0 }

  // A recount spoils no plate, sheet or card.
  claim if succeeds and changes.all(change => change is :recount(_)) {
    spoils_nothing(order, result.revised.work)
  }

  revised = revise(order, changes)
  approved = plans.plan(order)
  plan = plan_revised(order, approved, revised)
  proof runs_are_for_the_shortfall(revised, plan.runs)
  proof charged_plates_are_new(order, revised, plan)
  proof new_cards_are_printed_afresh(order, revised, plan)
  proof recounts_spoil_nothing(order, changes, revised)
  proof both_totals_cover_shared_plates(order, approved, revised, plan)
  handling_fee = fee_for(order, revised)
  Quote {
    price: add(price_of_change(approved.cost.total, plan.cost.total), handling_fee),
    handling_fee,
    already_covered: approved.cost.total,
    alterations: alterations(order, revised),
    cards: count_cards(order, revised, plan),
    remade_plates: plan.plates.filter(plate => revised.work.retired_plates.has(plate)),
    plan,
    revised,
  }
}

// Ordering fewer never costs more than changes that come to the same order, but leave those cards
// at their approved numbers.
pub proof fn fewer_never_costs_more(order: Order, changes: [Change], others: [Change]) {
  claim if quote(order, changes) returns fewer
      and quote(order, others) returns more
      and restores_lowered_numbers(order, fewer.revised, more.revised) {
    fewer.price <= more.price
  }

  if quote(order, changes) returns fewer
      and quote(order, others) returns more
      and restores_lowered_numbers(order, fewer.revised, more.revised) {
    fewer_adds_no_fee(order, fewer.revised, more.revised)
    prove more.plan == plan_revised(order, plans.plan(order), more.revised)
    prove fewer.plan == plan_revised(order, plans.plan(order), fewer.revised)
    fewer_is_planned_for_no_more(order, plans.plan(order), fewer.revised, more.revised)
    prove fewer.plan.cost.total <= more.plan.cost.total
  }
}

// The fee never changes which plates are made or which sheets are printed, or what they cost.
pub proof fn fee_never_changes_the_plan(order: Order, changes: [Change], handling_fee: Price) {
  claim if quote(order, changes) returns one
      and quote(Order { ..order, handling_fee }, changes) returns other {
    one.plan == other.plan and one.already_covered == other.already_covered
  }

  with_fee = Order { ..order, handling_fee }
  if quote(order, changes) returns one and quote(with_fee, changes) returns other {
    prove plans.plan(order) == plans.plan(with_fee)
    prove identical(other.revised, Order { ..one.revised, handling_fee })
  }
}

// The approved price stands, so a change that saves work is free but earns no refund.
fn price_of_change(cost_before: Price, cost_after: Price) -> Price {
  if cost_after > cost_before { cost_after - cost_before } else { 0 }
}

// Leaving every card as it was is free, and ordering fewer can't cost more than that would. So
// neither pays the fee.
fn fee_for(order: Order, revised: Order) -> Price {
  claim result == if calls_for_the_fee(order, revised) { order.handling_fee } else { 0 }

  is_charged = revised.cards.any((name, card) => {
    was = order.cards.get(name)
      else return card.ordered > 0 or not revised.card_inks(name).is_empty()

    card.ordered > was.ordered or not is_same_card(order, revised, name)
  })

  if is_charged { order.handling_fee } else { 0 }
}

// Some card is ordered in a greater number, or shows other words or colors. A new card was blank,
// and none were ordered.
spec fn calls_for_the_fee(order: Order, revised: Order) -> Bool {
  any name, card in revised.cards {
    if order.cards.get(name) is some(was) {
      card.ordered > was.ordered or not same_card(order, revised, name)
    } else {
      card.ordered > 0 or any ink: Text { uses_ink(revised, name, ink) }
    }
  }
}

// The part of the price that is for press work.
spec fn press_cents(quoted: Quote) -> Int { quoted.price.units - quoted.handling_fee.units }

// All of the plates, sheets and finished cards are as good as they were.
spec fn spoils_nothing(order: Order, work: Work) -> Bool {
  (every plate in order.work.plates { work.plates.has(plate) })
    and (every card, count in order.work.finished { work.finished.get(card) == count })
    and every name, was in order.work.stacks {
      work.stacks.get(name) is some(now)
        and now.sheets == was.sheets
        and every card in now.spoiled_cards { was.spoiled_cards.has(card) }
    }
}

// The studio doesn't have the image of any plate that the plan makes, under any ink.
spec fn makes_no_plate_on_hand(order: Order, revised: Order, plan: Plan) -> Bool {
  every charged in plan.plates {
    every made in order.work.plates {
      made.layout != charged.layout or not plate_serves(order, made, revised, charged.ink)
    }
  }
}

// Every copy that is counted gets each of the card's inks in its own run, from a plate that the
// plan makes.
spec fn is_printed_afresh(revised: Order, plan: Plan, card: Text) -> Bool {
  every ink: Text {
    if uses_ink(revised, card, ink) {
      not revised.work.finished.has(card) and every run in plan.runs {
        run_yield(revised, run, card) == 0
          or any plate in plan.plates { plate.ink == ink and puts_on_press(revised, run, plate) }
      }
    }
  }
}

spec fn counts_every_card(
  order: Order,
  revised: Order,
  plan: Plan,
  counts: Map<Text, CardCount>,
) -> Bool {
  every name, card in revised.cards {
    counts.get(name) is some(count)
      and count.approved == (order.cards.get(name)?.ordered else 0)
      and count.ordered == card.ordered
      and is_right_count(order, revised, plan, name, count)
  }
}

spec fn is_right_count(
  order: Order,
  revised: Order,
  plan: Plan,
  card: Text,
  count: CardCount,
) -> Bool {
  finished = order.work.finished.get(card) else 0
  count.usable == (if same_card(order, revised, card) { finished } else { 0 })
    and count.usable + count.spoiled == finished
    and count.shortfall == max(count.ordered - count.usable, 0)
    and count.planned == plan.runs.sum(run => run_yield(revised, run, card))
}

fn count_cards(order: Order, revised: Order, plan: Plan) -> Map<Text, CardCount> {
  proved require carries_over(order, revised, revised.work)
  claim if succeeds { counts_every_card(order, revised, plan, result) }

  var counts = Map<Text, CardCount>()
  for name, card in revised.cards {
    usable = revised.work.finished_count(name)
    counts[name] = CardCount {
      approved: order.cards.get(name)?.ordered else 0,
      ordered: card.ordered,
      usable,
      spoiled: order.work.finished_count(name) - usable,
      shortfall: shortfall(revised, [], name),
      planned: cards_from(revised, plan.runs, name),
    }
  }

  counts
}
