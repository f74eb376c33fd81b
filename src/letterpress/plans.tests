import random { Rng }
import ./costs { price_runs }
import ./orders { Stack }
import ./revisions { revise }
import ./runs { allot }
import ./samples { approved, blank_run, card_of, completed, layout_of, plate_of, reword }

test "a new order needs all of its plates, and a finished one needs nothing" {
  expect plan(approved()).plates.size == 4 and plan(approved()).cost.total == 695
  expect plan(completed()).runs == [] and plan(completed()).cost.total == 0
}

test "an order with no cards needs nothing" {
  expect plan(Order { ..approved(), cards: Map(), layouts: Map() }).runs == []
}

test "an unprinted card needs paper and no passes" {
  var order = completed()
  order.cards["backing"] = card_of(100, [])
  order.layouts["backings"] = layout_of([("backing", 3)])
  expect plan(order).runs == [blank_run("backings", [], 34)]
}

// Every card is on the last layout, and some are on others too. Each layout has a stack.
fn draw_racks(edit rng: Rng) -> Order {
  var order = Order { ..approved(), layouts: Map() }
  names = order.cards.keys()
  for card in names { order.cards[card].ordered = 1 + rng.below(200) }
  for number in 0..3 {
    name = "layout {number}"
    cards = names.filter(card => number == 2 or card == names[number] or rng.below(2) == 0)
    order.layouts[name] = layout_of(cards.map(card => (card[..], 1 + rng.below(4))))
    made = order.layout_inks(name).keys().filter(_ => rng.below(4) > 0)
    for ink in made { order.work.plates.push(plate_of(name, ink)) }
    order.work.stacks[name] = Stack {
      layout: name,
      sheets: rng.below(40),
      printed: made.filter(_ => rng.below(4) > 0),
      spoiled_cards: cards.filter(_ => rng.below(3) == 0),
    }
  }

  order
}

// One stack has only just enough sheets for a card that is on no other layout, so that it can't
// afford the spoilage of a second pass.
fn draw_tight_racks(edit rng: Rng) -> Order {
  var order = approved()
  order.cards["menu"] = card_of(0, [("dinner", "navy")])
  for card in order.cards.keys() { order.cards[card].ordered = 20 + rng.below(100) }
  for (name, cards) in [("suite", 2), ("menus", 3)] {
    order.layouts[name] =
      layout_of(order.cards.keys()[..cards].map(card => (card[..], 1 + rng.below(4))))
    for ink in ["gold", "navy"] {
      if name == "suite" or rng.below(2) == 0 { order.work.plates.push(plate_of(name, ink)) }
    }
  }

  printed: List<Text> = ["gold", "navy"]
  order.work.stacks["small"] = Stack {
    layout: "suite",
    sheets: rng.below(20),
    printed: printed.filter(_ => rng.below(4) > 0),
  }

  needed = order.cards["menu"].ordered.ceil_div(order.layouts["menus"].cards["menu"])
  sheets = order.press.spoilage.sheets_for(needed, 1) + rng.below(3)
  order.work.stacks["tight"] = Stack { layout: "menus", sheets, printed: [] }
  order
}

fn expect_no_stack_worth_adding(order: Order, planned: Plan) {
  papers = planned.runs.map(run => run.paper)
  for name, _ in order.work.stacks {
    if papers.has(:stack(name)) { continue }
    runs = allot(order, [Paper.stack(name)] + papers, order.layouts.keys())
    expect planned.cost.total <= price_runs(order, runs).cost.total
  }
}

test "a stack is left out only if starting the plan with it would save nothing" (seed: u32) {
  var rng = random.new(seed)
  for _ in 0..5 {
    order = draw_racks(edit rng)
    expect_no_stack_worth_adding(order, plan(order))
  }
}

test "no stack is left out at a cost on tight racks, or once a phrase is taken off" (seed: u32) {
  var rng = random.new(seed)
  for order in [draw_tight_racks(edit rng), draw_racks(edit rng)] {
    planned = plan(order)
    expect_no_stack_worth_adding(order, planned)
    for phrase, _ in order.wording {
      revised = revise(order, [reword(phrase, "")])
      expect_no_stack_worth_adding(revised, search_or_keep(revised, planned.runs))
    }
  }
}
