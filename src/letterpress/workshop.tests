// Tries quotes on generated orders. The model, the generators and the checks are in workshop/.
import random
import ./changes { Change, Recount }
import ./orders { Card, Layout }
import ./quotes { quote }
import ./samples { pick }
import ./workshop/checks {
  expect_cutting_is_no_cheaper, expect_keeping_is_no_cheaper, expect_no_needless_work,
  expect_order_filled, expect_traced,
}
import ./workshop/comparisons {
  cost_without_stacks, expect_consistent, expect_fewer_is_no_dearer, expect_free_extras,
  expect_fresh_unless_cheaper, expect_one_fee,
}
import ./workshop/generators {
  do_some_work, draw_change, draw_changes, draw_design, draw_fee, draw_half_printed, draw_recounts,
  draw_shared_cards, one_line_changes,
}
import ./workshop/model { Workshop }
import ./workshop/trials { Trial }

test "over three rounds of changes, each quote delivers correct cards at its cost" (seed: u32) {
  var rng = random.new(seed), order = draw_design(edit rng), workshop = Workshop(order)
  order.handling_fee = draw_fee(edit rng)
  for _ in 0..3 {
    do_some_work(edit rng, edit order)
    workshop.take_on(order)
    trial = Trial(workshop, draw_changes(edit rng, order))
    expect_order_filled(trial)
    expect_keeping_is_no_cheaper(trial)
    expect_fresh_unless_cheaper(trial)
    expect_fewer_is_no_dearer(trial)
    expect_cutting_is_no_cheaper(trial)
    expect_one_fee(trial)
    expect_traced(trial)
    expect_no_needless_work(trial)
    expect_consistent(trial)
    order = trial.quoted.revised
  }
}

test "where layouts share cards, no change costs more than keeping to the approved runs" (
  seed: u32,
) {
  var rng = random.new(seed), order = draw_shared_cards(edit rng)
  if rng.below(2) == 0 { do_some_work(edit rng, edit order) }
  for change in one_line_changes(order) {
    trial = Trial(Workshop(order), [change])
    expect_order_filled(trial)
    expect_keeping_is_no_cheaper(trial)
    expect_fresh_unless_cheaper(trial)
  }
}

test "where layouts share cards, ordering fewer never raises the price" (seed: u32) {
  var rng = random.new(seed), order = draw_shared_cards(edit rng)
  if rng.below(2) == 0 { do_some_work(edit rng, edit order) }
  order.handling_fee = draw_fee(edit rng)
  for change in one_line_changes(order) {
    changes = [change] + order.cards.map((card, found) => {
      Change.recount(Recount { card, ordered: found.ordered + 5 - rng.below(25) })
    })

    trial = Trial(Workshop(order), changes)
    expect_order_filled(trial)
    expect_keeping_is_no_cheaper(trial)
    expect_fresh_unless_cheaper(trial)
    expect_fewer_is_no_dearer(trial)
    expect_one_fee(trial)
  }
}

test "where layouts share cards, the extra ones are free beside an unrelated change" (seed: u32) {
  var rng = random.new(seed), order = draw_shared_cards(edit rng)
  if rng.below(2) == 0 { do_some_work(edit rng, edit order) }
  order.cards["backing"] = Card { ordered: 0, lines: [] }
  order.layouts["backings"] = Layout {
    cards: Map.of_pairs([("backing", 1)]),
    plate_price: 0,
    sheet_price: 1,
  }

  backings = Change.recount(Recount { card: "backing", ordered: 1000 })
  for card, count in quote(order, []).cards {
    extras = Change.recount(Recount { card, ordered: count.usable + count.planned })
    expect quote(order, [extras]).price == 0
    expect quote(order, [extras, backings]).price <= 1000
  }
}

test "extra cards that both plans yield are free, whichever are sent together" (seed: u32) {
  var rng = random.new(seed), order = draw_shared_cards(edit rng, 5)
  if rng.below(2) == 0 { do_some_work(edit rng, edit order) }
  (extras, others) = draw_recounts(edit rng, order)
  changes = one_line_changes(order)
  expect_free_extras(order, others + [changes[rng.below(changes.size)]], extras)
}

test "no layout's runs are paid for when cutting the stacks would do" (seed: u32) {
  var rng = random.new(seed), order = draw_half_printed(edit rng)
  expect_cutting_is_no_cheaper(Trial(Workshop(order), []))
  for _ in 0..3 {
    card = pick(edit rng, order.cards.keys())
    changes = [draw_change(edit rng, order), :recount(Recount { card, ordered: rng.below(200) })]
    trial = Trial(Workshop(order), changes)
    expect_order_filled(trial)
    expect_keeping_is_no_cheaper(trial)
    expect_fresh_unless_cheaper(trial)
    expect_cutting_is_no_cheaper(trial)
  }
}

test "a plan never costs more than ignoring the stacks would" (seed: u32) {
  var rng = random.new(seed)
  for _ in 0..3 {
    var order = draw_design(edit rng)
    for _ in 0..2 { do_some_work(edit rng, edit order) }
    quoted = quote(order, [draw_change(edit rng, order)])
    expect quoted.already_covered <= cost_without_stacks(order)
    expect quoted.plan.cost.total <= cost_without_stacks(quoted.revised)
  }
}
