import json
import random { Rng }
import ./amounts { Money }
import ./changes { Change }
import ./orders { Stack }
import ./plans { plan }
import ./revisions { revise }
import ./runs { shortfall }
import ./samples {
  approved, blank_run, card_of, completed, cut_run, demo, half_printed, layout_of, plate_of,
  stack_run,
}

const more_replies_json: [u8] = embed "../../demo/more-replies.json"

fn papers_used(order: Order) -> List<Paper> { plan(order).runs.map(run => run.paper) }

test "a card on two layouts is reprinted on the cheaper one" {
  var order = completed()
  order.layouts["replies"] = layout_of([("reply", 3)])
  order.work.finished["reply"] = 0

  // The sheets that it would save don't pay for a plate.
  expect papers_used(order) == [Paper.blank("suite")]
  order.work.plates.push(plate_of("replies", "navy"))
  expect papers_used(order) == [Paper.blank("replies")]
}

test "the stack that is closest to finished is used first" {
  var order = half_printed("gold")
  order.work.stacks["drying"] = Stack { layout: "suite", sheets: 50, printed: ["gold", "navy"] }
  expect papers_used(order) == [Paper.stack("drying")]
}

test "a partly spoiled stack is finished for the cards that are still good" {
  var order = half_printed("gold")
  order.work.stacks["rack"].spoiled_cards = ["invitation"]
  order.work.finished["invitation"] = 100
  expect plan(order).runs == [stack_run("rack", ["navy"], 55)]
}

test "a stack isn't used if its spoilage costs more than it saves" {
  var order = half_printed("gold")
  order.press.impression_price = 1
  order.work.stacks["rack"].sheets = 6
  expect papers_used(order) == [Paper.blank("suite")]
}

// README.md gives this limit, with these figures.
test "a layout's blank sheets share their inks, even where two runs would cost less" {
  var order = revise(demo(), json.decode<List<Change>>(more_replies_json))
  order.work.finished["menu"] = 150  // This leaves only the suite to plan.
  expect plan(order).runs == [blank_run("suite", ["gold", "navy"], 180)]
  expect plan(order).cost.total == 707.75

  split = [blank_run("suite", ["gold", "navy"], 23), blank_run("suite", ["navy"], 160)]
  expect order.cards.all((card, _) => shortfall(order, split, card) == 0)
  expect price_runs(order, split).cost.total == 663.15
}

test "correct sheets aren't reprinted because of a layout that the plan doesn't use" {
  var order = completed()
  order.cards["reply"].ordered = 150
  order.cards["menu"].ordered = 20
  order.layouts = Map.of_pairs([
    ("singles", layout_of([("invitation", 3)])),
    ("suite", layout_of([("reply", 1), ("invitation", 3), ("menu", 2)])),
  ])
  order.work.plates = [plate_of("suite", "gold"), plate_of("suite", "navy")]
  order.work.finished.clear()
  order.work.stacks["rack"] = Stack {
    layout: "suite",
    sheets: 23,
    printed: ["gold", "navy"],
    spoiled_cards: ["invitation"],
  }

  expect plan(order).runs == [cut_run("rack", 23), blank_run("suite", ["navy", "gold"], 137)]
}

// The unprinted stack has just enough sheets for the menus, which share them with some invitations.
fn two_stacks(invitations: Int) -> Order {
  var order = approved()
  order.cards["invitation"].ordered = 120
  order.cards["reply"].ordered = 120
  order.cards["menu"] = card_of(70, [("dinner", "navy")])
  order.layouts["suite"] = layout_of([("invitation", 4), ("reply", 3)])
  order.layouts["menus"] = layout_of([("invitation", invitations), ("reply", 1), ("menu", 2)])
  order.work.plates = [
    plate_of("suite", "gold"),
    plate_of("suite", "navy"),
    plate_of("menus", "navy"),
  ]
  order.work.stacks["printed"] = Stack { layout: "suite", sheets: 10, printed: ["gold", "navy"] }
  order.work.stacks["unprinted"] = Stack { layout: "menus", sheets: 40, printed: [] }
  order
}

fn runs_on_both_stacks() -> List<Run> {
  [
    cut_run("printed", 10),
    stack_run("unprinted", ["navy"], 40),
    blank_run("suite", ["gold", "navy"], 30),
  ]
}

test "correct sheets aren't reprinted because of blank paper that the plan doesn't use" {
  expect plan(two_stacks(invitations: 2)).runs == runs_on_both_stacks()
}

// README.md gives this limit.
test "starting with a stack sizes every run anew, even where trimming them would cost less" {
  order = two_stacks(invitations: 3)
  expect papers_used(order) == [Paper.stack("unprinted"), :blank("suite")]
  expect plan(order).cost.total == 257.50
  expect finishes(order, runs_on_both_stacks())
  expect price_runs(order, runs_on_both_stacks()).cost.total == 227.50
}

// Many layouts compete for a few cards, so that there are plenty of wrong turns for the search.
fn draw_tangle(edit rng: Rng) -> Order {
  var order = Order { ..approved(), cards: Map(), layouts: Map() }
  order.press.setup_price = Money.units(rng.below(2000))
  order.press.spoilage.setup_sheets = rng.below(4)
  for number in 0..4 {
    order.cards["card {number}"] = card_of(1 + rng.below(40), [("venue", "navy")])
  }

  for number in 0..6 {
    var layout = layout_of([("card {number % 4}", 1 + rng.below(6))])
    for _ in 0..rng.below(4) { layout.cards["card {rng.below(4)}"] = 1 + rng.below(6) }
    layout.plate_price = Money.units(rng.below(6000))
    layout.sheet_price = Money.units(rng.below(200))
    name = "layout {number}"
    order.layouts[name] = layout
    if rng.below(2) == 0 {
      order.work.stacks[name] = Stack { layout: name, sheets: rng.below(30), printed: [] }
    }
  }

  order
}

// About one tangle in twenty misleads a search that starts from the stacks.
test "stacks never make a tangled order cost more" (seed: u32) {
  var rng = random.new(seed)
  for _ in 0..3 {
    var order = draw_tangle(edit rng)
    with_stacks = plan(order).cost.total
    order.work.stacks.clear()
    expect with_stacks <= plan(order).cost.total
  }
}

test "the search stops only when no paper is worth moving" (seed: u32) {
  var rng = random.new(seed)
  order = draw_tangle(edit rng)
  layouts = order.layouts.keys()
  stacks = order.work.stacks.map((name, _) => Paper.stack(name))
  best = improve(order, stacks + layouts.map(layout => Paper.blank(layout)), layouts)
  for paper in best.papers {
    others = best.papers.filter(other => other != paper)
    expect best.cost <= try_ranking(order, [paper] + others, layouts).cost
    expect best.cost <= try_ranking(order, others + [paper], layouts).cost
  }
}
