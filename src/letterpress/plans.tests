import random { Rng }
import ./changes { Change }
import ./costs { Cost, price_runs }
import ./orders { Stack, Work }
import ./quotes { quote }
import ./revisions { revise }
import ./runs { allot }
import ./samples {
  approved, blank_run, card_of, completed, cut_run, layout_of, plate_of, plates_of, press_of,
  recolor_line, recount, reword, stack_run,
}

test "a new order needs all of its plates, and a finished one needs nothing" {
  expect plan(approved()).plates.size == 4 and plan(approved()).cost.total == 695
  expect plan(completed()).runs == [] and plan(completed()).cost.total == 0
}

test "an order with no cards needs nothing" {
  expect plan(Order { ..approved(), cards: Map(), layouts: Map() }).runs == []
}

test "an unprinted card needs paper and no passes" {
  var order = completed()
  order.cards["backing"] = card_of(100, [])
  order.layouts["backings"] = layout_of([("backing", 3)])
  expect plan(order).runs == [blank_run("backings", [], 34)]
}

const wording: Map<Text, Text> = Map.of_pairs([
  ("names", "Zoé & Sam"),
  ("venue", "The Old Mill"),
  ("rsvp", "Kindly reply"),
  ("dinner", "Trout"),
  ("date", "June 12"),
])

// Replies and menus are on both layouts, and nothing has been made.
fn two_layouts() -> Order {
  Order {
    wording,
    cards: Map.of_pairs([
      ("invitation", card_of(40, [("names", "navy"), ("date", "gold")])),
      ("reply", card_of(150, [("rsvp", "navy")])),
      ("menu", card_of(60, [("venue", "navy"), ("dinner", "gold")])),
    ]),
    layouts: Map.of_pairs([
      ("suite", layout_of([("reply", 2), ("menu", 2)], 55, 3)),
      ("menus", layout_of([("invitation", 2), ("reply", 1), ("menu", 3)], 55, 2)),
    ]),
    press: press_of(setup_price: 20, impression_price: 0.35, setup_sheets: 8, percent: 4),
  }
}

test "a change is free if the approved runs still finish the order at the same cost" {
  quoted = quote(two_layouts(), [reword("date", "")])
  expect quoted.price == 0 and quoted.already_covered == 581.40
  expect quoted.plan == Plan {
    plates: [plate_of("suite", "navy"), plate_of("menus", "navy"), plate_of("menus", "gold")],
    runs: [blank_run("suite", ["navy"], 76), blank_run("menus", ["navy", "gold"], 39)],
    cost: Cost { plates: 165, setups: 60, paper: 306, impressions: 50.40, total: 581.40 },
  }
}

test "a fresh plan stands if it's no dearer than the approved runs" {
  quoted = quote(two_layouts(), [reword("rsvp", "")])
  expect quoted.price == 0 and quoted.plan.cost.total == 446.80
  expect quoted.plan.runs == [blank_run("suite", [], 65), blank_run("menus", ["navy", "gold"], 39)]
  expect quoted.plan == plan(quoted.revised)
}

// Invitations and replies are on both layouts, and all of the plates have been made.
fn two_plated_layouts() -> Order {
  Order {
    wording,
    cards: Map.of_pairs([
      ("invitation", card_of(150, [("names", "navy"), ("date", "navy")])),
      ("reply", card_of(120, [("rsvp", "navy")])),
      ("menu", card_of(120, [("venue", "gold"), ("dinner", "navy")])),
    ]),
    layouts: Map.of_pairs([
      ("suite", layout_of([("invitation", 3), ("reply", 1)], 55, 3)),
      ("menus", layout_of([("invitation", 1), ("reply", 4), ("menu", 2)], 65, 2)),
    ]),
    press: press_of(setup_price: 30, impression_price: 0.35, setup_sheets: 8, percent: 4),
    work: Work { plates: plates_of("suite", ["navy"]) + plates_of("menus", ["gold", "navy"]) },
  }
}

test "a change that spoils only plates costs only those plates" {
  quoted = quote(two_plated_layouts(), [recolor_line("menu", "dinner", "gold")])
  expect quoted.price == 130 and quoted.already_covered == 441.55
  expect quoted.plan == Plan {
    plates: [plate_of("menus", "navy"), plate_of("menus", "gold")],
    runs: [blank_run("suite", ["navy"], 40), blank_run("menus", ["navy", "gold"], 82)],
    cost: Cost { plates: 130, setups: 90, paper: 284, impressions: 67.55, total: 571.55 },
  }
}

test "a fresh plan stands if the approved runs no longer finish the order" {
  quoted = quote(two_plated_layouts(), [recolor_line("invitation", "names", "gold")])
  expect quoted.price == 229.20 and quoted.plan.cost.total == 670.75
  expect quoted.plan.runs == [blank_run("menus", ["gold", "navy"], 180)]
  expect quoted.plan == plan(quoted.revised)
}

test "an approved run loses a pass that would print nothing, and the sheets that it can spare" {
  order = Order {
    wording,
    cards: Map.of_pairs([
      ("invitation", card_of(150, [("names", "navy"), ("date", "gold")])),
      ("reply", card_of(120, [("rsvp", "navy")])),
      ("menu", card_of(120, [("venue", "navy"), ("dinner", "navy")])),
    ]),
    layouts: Map.of_pairs([
      ("suite", layout_of([("reply", 1)], 40, 3)),
      ("menus", layout_of([("invitation", 1), ("reply", 3), ("menu", 2)], 65, 3)),
      ("mixed", layout_of([("invitation", 4), ("menu", 4)], 55, 2)),
    ]),
    press: press_of(setup_price: 30, impression_price: 0.35, setup_sheets: 8, percent: 4),
    work: Work {
      plates: plates_of("suite", ["navy"])
        + plates_of("menus", ["navy"])
        + plates_of("mixed", ["navy"]),
    },
  }

  quoted = quote(order, [reword("date", "")])
  expect quoted.price == 0 and quoted.already_covered == 465.60
  expect quoted.plan == Plan {
    plates: [],
    runs: [blank_run("menus", ["navy"], 50), blank_run("mixed", ["navy"], 38)],
    cost: Cost { plates: 0, setups: 60, paper: 226, impressions: 30.80, total: 316.80 },
  }
}

test "the approved runs don't leave out a stack that the change makes worth using" {
  order = Order {
    wording,
    cards: Map.of_pairs([
      ("invitation", card_of(60, [("names", "navy"), ("date", "navy")])),
      ("reply", card_of(40, [("rsvp", "gold")])),
      ("menu", card_of(40, [("venue", "gold"), ("dinner", "navy")])),
    ]),
    layouts: Map.of_pairs([
      ("suite", layout_of([("invitation", 2), ("reply", 1), ("menu", 2)], 65, 2)),
      ("menus", layout_of([("reply", 1), ("menu", 4)], 55, 3)),
      ("mixed", layout_of([("invitation", 2), ("reply", 2), ("menu", 1)], 65, 3)),
    ]),
    press: press_of(setup_price: 30, impression_price: 0.35, setup_sheets: 8, percent: 4),
    work: Work {
      plates: plates_of("menus", ["gold", "navy"]) + plates_of("mixed", ["gold", "navy"]),
      stacks: Map.of_pairs([
        ("menus", Stack { layout: "menus", sheets: 10, printed: ["gold"] }),
        ("mixed", Stack { layout: "mixed", sheets: 20, printed: ["gold"] }),
      ]),
    },
  }

  // A fresh plan costs 321.50, and the approved runs 309.80. They leave out the stack of menus,
  // which now only needs cutting.
  quoted = quote(order, [reword("dinner", "")])
  expect plan(quoted.revised).cost.total == 321.50
  expect quoted.plan.cost.total == 269.10
    and quoted.plan.runs == [
      cut_run("menus", 3),
      stack_run("mixed", ["navy"], 20),
      blank_run("mixed", ["navy", "gold"], 38),
    ]
}

test "ordering fewer doesn't raise the price, though a fresh plan for fewer is dearer" {
  order = Order {
    wording,
    cards: Map.of_pairs([
      ("invitation", card_of(80, [("names", "gold"), ("date", "navy")])),
      ("reply", card_of(40, [("rsvp", "navy")])),
      ("menu", card_of(60, [("venue", "gold"), ("dinner", "gold")])),
    ]),
    layouts: Map.of_pairs([
      ("suite", layout_of([("invitation", 4), ("reply", 2), ("menu", 4)], 55, 3)),
      ("menus", layout_of([("reply", 1), ("menu", 2)], 40, 1)),
    ]),
    press: press_of(setup_price: 30, impression_price: 0.35, setup_sheets: 8, percent: 4),
    work: Work {
      plates: plates_of("suite", ["navy", "gold"]) + plates_of("menus", ["gold", "navy"]),
    },
  }

  quoted = quote(order, [reword("names", ""), recount("invitation", 70)])
  expect quoted.price == 10.35 and quote(order, [reword("names", "")]).price == 10.35
  expect quoted.plan == Plan {
    plates: [],
    runs: [blank_run("suite", ["navy"], 29), blank_run("menus", ["gold"], 40)],
    cost: Cost { plates: 0, setups: 60, paper: 127, impressions: 24.15, total: 211.15 },
  }

  expect plan(quoted.revised).cost.total > quoted.plan.cost.total
}

// The approved runs yield 73 replies, but a fresh plan for 70 is dearer.
fn extra_replies() -> Order {
  Order {
    wording,
    cards: Map.of_pairs([
      ("invitation", card_of(70, [("names", "navy"), ("date", "navy")])),
      ("reply", card_of(30, [("rsvp", "navy")])),
      ("menu", card_of(60, [("venue", "navy"), ("dinner", "gold")])),
      ("backing", card_of(10, [])),
    ]),
    layouts: Map.of_pairs([
      ("suite", layout_of([("invitation", 4), ("reply", 1)], 65, 3)),
      ("menus", layout_of([("invitation", 2), ("menu", 1), ("reply", 1)], 65, 3)),
      ("mixed", layout_of([("invitation", 1), ("menu", 3), ("reply", 3)], 65, 3)),
      ("backings", layout_of([("backing", 1)], 65, 1)),
    ]),
    press: press_of(setup_price: 20, impression_price: 0.35, setup_sheets: 8, percent: 4),
  }
}

test "extra cards that the approved runs yield stay free beside a change that has to be planned" {
  order = extra_replies()
  expect quote(order, []).cards["reply"].planned == 73

  quoted = quote(order, [recount("reply", 70), recount("backing", 20)])
  expect quoted.price == 10 and quote(order, [recount("backing", 20)]).price == 10
  expect plan(quoted.revised).cost.total == quoted.plan.cost.total + 40.40
}

test "any number of extra cards are free if the plan without them yields them all" {
  var order = extra_replies()
  var changes: List<Change> = [recount("reply", 70), recount("backing", 20)]
  for number in 0..each(3, 4, 40) {
    order.cards["tag {number}"] = card_of(1, [])
    order.layouts["tags {number}"] = layout_of([("tag {number}", 2)])
    changes.push(recount("tag {number}", 2))
  }

  expect quote(order, changes).price == 10
}

test "a plan that keeps the rule on cutting stays, though the fresh plan cuts other stacks" {
  order = Order {
    wording,
    cards: Map.of_pairs([
      ("invitation", card_of(80, [("names", "gold")])),
      ("reply", card_of(20, [("rsvp", "navy")])),
      ("menu", card_of(120, [("names", "gold"), ("dinner", "navy")])),
    ]),
    layouts: Map.of_pairs([
      ("suite", layout_of([("reply", 2), ("invitation", 1)], 60, 2)),
      ("menus", layout_of([("menu", 4)], 60, 2)),
    ]),
    press: press_of(setup_price: 40, impression_price: 0.5, setup_sheets: 5, percent: 0),
    work: Work {
      plates: plates_of("suite", ["gold", "navy"]) + plates_of("menus", ["gold", "navy"]),
      stacks: Map.of_pairs([
        ("top", Stack { layout: "suite", sheets: 28, printed: ["navy"] }),
        ("middle", Stack { layout: "suite", sheets: 21, printed: ["navy"] }),
        ("low", Stack { layout: "suite", sheets: 76, printed: ["gold"] }),
      ]),
      finished: Map.of_pairs([("menu", 120)]),
    },
  }

  quoted = quote(order, [recount("invitation", 50)])
  expect quoted.plan.runs == [cut_run("middle", 10), cut_run("low", 50)]
  expect plan(quoted.revised).runs == [cut_run("top", 10), cut_run("low", 50)]
}

test "a draft that a rival beats ends up no dearer than the fresh one" {
  order = Order {
    wording,
    cards: Map.of_pairs([
      ("invitation", card_of(100, [("venue", "navy")])),
      ("reply", card_of(50, [("rsvp", "gold")])),
      ("menu", card_of(40, [("dinner", "gold")])),
      ("tag", card_of(20, [("names", "gold")])),
    ]),
    layouts: Map.of_pairs([
      ("A", layout_of([("invitation", 3), ("menu", 3), ("tag", 4)], 60, 3)),
      ("B", layout_of([("invitation", 2), ("reply", 2), ("menu", 1), ("tag", 2)], 0, 1)),
      ("C", layout_of([("invitation", 1), ("reply", 4), ("menu", 3)], 55, 3)),
    ]),
    press: press_of(setup_price: 45, impression_price: 0, setup_sheets: 0, percent: 0),
    work: Work {
      plates: plates_of("A", ["gold"])
        + plates_of("B", ["gold", "navy"])
        + plates_of("C", ["gold", "navy"]),
      stacks: Map.of_pairs([
        ("gold", Stack { layout: "A", sheets: 98, printed: ["gold"] }),
        ("plain", Stack { layout: "A", sheets: 18, printed: [] }),
        ("both", Stack { layout: "C", sheets: 67, printed: ["gold", "navy"] }),
      ]),
    },
  }

  // The search finds a plan for 176.00, and a rival with fewer extra cards leads to 116.00.
  quoted = quote(order, [
    recolor_line("reply", "rsvp", "navy"),
    recount("reply", 52),
    recount("menu", 126),
  ])
  expect quoted.plan == plan(quoted.revised) and quoted.plan.cost.total == 71
}

// Every card is on the last layout, and some are on others too. Each layout has a stack.
fn draw_racks(edit rng: Rng) -> Order {
  var order = Order { ..approved(), layouts: Map() }
  names = order.cards.keys()
  for card in names { order.cards[card].ordered = 1 + rng.below(200) }
  for number in 0..3 {
    name = "layout {number}"
    cards = names.filter(card => number == 2 or card == names[number] or rng.below(2) == 0)
    order.layouts[name] = layout_of(cards.map(card => (card[..], 1 + rng.below(4))))
    made = order.layout_inks(name).keys().filter(_ => rng.below(4) > 0)
    for ink in made { order.work.plates.push(plate_of(name, ink)) }
    order.work.stacks[name] = Stack {
      layout: name,
      sheets: rng.below(40),
      printed: made.filter(_ => rng.below(4) > 0),
      spoiled_cards: cards.filter(_ => rng.below(3) == 0),
    }
  }

  order
}

// One stack has only just enough sheets for a card that is on no other layout, so that it can't
// afford the spoilage of a second pass.
fn draw_tight_racks(edit rng: Rng) -> Order {
  var order = approved()
  order.cards["menu"] = card_of(0, [("dinner", "navy")])
  for card in order.cards.keys() { order.cards[card].ordered = 20 + rng.below(100) }
  for (name, cards) in [("suite", 2), ("menus", 3)] {
    order.layouts[name] =
      layout_of(order.cards.keys()[..cards].map(card => (card[..], 1 + rng.below(4))))
    for ink in ["gold", "navy"] {
      if name == "suite" or rng.below(2) == 0 { order.work.plates.push(plate_of(name, ink)) }
    }
  }

  printed: List<Text> = ["gold", "navy"]
  order.work.stacks["small"] = Stack {
    layout: "suite",
    sheets: rng.below(20),
    printed: printed.filter(_ => rng.below(4) > 0),
  }

  needed = order.cards["menu"].ordered.ceil_div(order.layouts["menus"].cards["menu"])
  sheets = order.press.spoilage.sheets_for(needed, 1) + rng.below(3)
  order.work.stacks["tight"] = Stack { layout: "menus", sheets, printed: [] }
  order
}

fn expect_no_stack_worth_adding(order: Order, planned: Plan) {
  papers = planned.runs.map(run => run.paper)
  for name, _ in order.work.stacks {
    if papers.has(:stack(name)) { continue }
    runs = allot(order, [Paper.stack(name)] + papers, order.layouts.keys())
    expect planned.cost.total <= price_runs(order, runs).cost.total
  }
}

test "a stack is left out only if starting the plan with it would save nothing" (seed: u32) {
  var rng = random.new(seed)
  for _ in 0..5 {
    order = draw_racks(edit rng)
    expect_no_stack_worth_adding(order, plan(order))
  }
}

test "no stack is left out at a cost on tight racks, or once a phrase is taken off" (seed: u32) {
  var rng = random.new(seed)
  for order in [draw_tight_racks(edit rng), draw_racks(edit rng)] {
    planned = plan(order)
    expect_no_stack_worth_adding(order, planned)
    for phrase, _ in order.wording {
      revised = revise(order, [reword(phrase, "")])
      expect_no_stack_worth_adding(revised, search_or_keep(revised, planned.runs))
    }
  }
}
