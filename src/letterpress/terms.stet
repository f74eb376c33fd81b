// The terms that the claims are stated in. They only read the data, and call none of the code that
// they judge. They take it from spelling.stet which texts print nothing, and which names are of
// one ink.
import ./costs { Cost, Plan }
import ./orders { Card, Line, Order, Plate, Press, Stack }
import ./runs { Paper, Run }
import ./spelling { ink_key, prints_nothing }
import ./spoilage { survivors }

pub spec fn lines_of(order: Order, card: Text) -> [Line] {
  if order.cards.get(card) is some(found) { found.lines } else { [] }
}

// The text that a line shows in an ink.
pub spec fn mark(order: Order, line: Line, ink: Text) -> Text? {
  text = try order.wording.get(line.phrase)
  if line.ink != ink or prints_nothing(text) { none } else { text }
}

// `new_ink` now puts on the card just what `ink` did, in the same places. On a new card, that was
// nothing.
pub spec fn same_image(before: Order, ink: Text, after: Order, new_ink: Text, card: Text) -> Bool {
  if not before.cards.has(card) { return not uses_ink(after, card, new_ink) }

  was = lines_of(before, card)
  now = lines_of(after, card)
  was.size == now.size
    and every at in 0..was.size { mark(before, was[at], ink) == mark(after, now[at], new_ink) }
}

// The plate that was made has just the image that its layout now needs in `ink`.
pub spec fn plate_serves(before: Order, plate: Plate, after: Order, ink: Text) -> Bool {
  layout = after.layouts.get(plate.layout) else return false
  every card, _ in layout.cards { same_image(before, plate.ink, after, ink, card) }
}

// The card shows the same words in the same colors.
pub spec fn same_card(before: Order, after: Order, card: Text) -> Bool {
  was = lines_of(before, card)
  now = lines_of(after, card)
  was.size == now.size and every at in 0..was.size {
    mark(before, was[at], was[at].ink) == mark(after, now[at], was[at].ink)
      and mark(before, was[at], now[at].ink) == mark(after, now[at], now[at].ink)
  }
}

// All that has been printed on the stack's copies of the card is still right.
pub spec fn right_so_far(before: Order, stack: Stack, after: Order, card: Text) -> Bool {
  not stack.spoiled_cards.has(card)
    and every ink in stack.printed { same_image(before, ink, after, ink, card) }
}

pub spec fn uses_ink(order: Order, card: Text, ink: Text) -> Bool {
  any line in lines_of(order, card) { mark(order, line, ink) is not none }
}

pub spec fn layout_uses_ink(order: Order, name: Text, ink: Text) -> Bool {
  layout = order.layouts.get(name) else return false
  any card, _ in layout.cards { uses_ink(order, card, ink) }
}

// The other terms tell inks apart by their names, which is right only if this holds.
pub spec fn has_one_name_per_ink(before: Order, after: Order) -> Bool {
  every one: Text {
    every other: Text {
      if (names_ink(before, one) or names_ink(after, one))
          and (names_ink(before, other) or names_ink(after, other)) {
        one == other or ink_key(one) != ink_key(other)
      }
    }
  }
}

pub spec fn names_ink(order: Order, ink: Text) -> Bool {
  (any _, card in order.cards {
    any line in card.lines { line.ink == ink }
  })
    or (any plate in order.work.plates { plate.ink == ink })
    or (any plate in order.work.retired_plates { plate.ink == ink })
    or any _, stack in order.work.stacks { stack.printed.has(ink) }
}

// The paper has already been through the pass for this ink.
pub spec fn has_had(order: Order, paper: Paper, ink: Text) -> Bool {
  paper is :stack(name) and order.work.stacks.get(name) is some(stack) and stack.printed.has(ink)
}

// How many unspoiled copies of the card each sheet of the paper has room for.
pub spec fn copies_on(order: Order, paper: Paper, card: Text) -> Int {
  match paper {
    :blank(layout) => copies_in(order, layout, card)
    :stack(name) => {
      stack = order.work.stacks.get(name) else return 0
      if stack.spoiled_cards.has(card) { 0 } else { copies_in(order, stack.layout, card) }
    }
  }
}

spec fn copies_in(order: Order, layout: Text, card: Text) -> Int {
  found = order.layouts.get(layout) else return 0
  found.cards.get(card) else 0
}

// After the run, the card has all of its inks.
pub spec fn completes(order: Order, run: Run, card: Text) -> Bool {
  every ink: Text {
    if uses_ink(order, card, ink) { run.inks.has(ink) or has_had(order, run.paper, ink) }
  }
}

pub spec fn run_yield(order: Order, run: Run, card: Text) -> Int {
  claim result >= 0

  if not completes(order, run, card) { return 0 }
  copies_on(order, run.paper, card) * survivors(order.press.spoilage, run.sheets, run.inks.size)
}

// How many more of the card were ordered than the finished ones and the runs come to.
pub spec fn deficit(order: Order, runs: [Run], card: Text) -> Int {
  (order.cards.get(card)?.ordered else 0)
    - (order.work.finished.get(card) else 0)
    - runs.sum(run => run_yield(order, run, card))
}

// No two runs take the same paper, and none takes more sheets than its stack has.
pub spec fn uses_only_what_exists(order: Order, runs: [Run]) -> Bool {
  (every run in runs { is_in_stock(order, run) }) and every later in 0..runs.size {
    every earlier in 0..later { runs[earlier].paper != runs[later].paper }
  }
}

pub spec fn is_in_stock(order: Order, run: Run) -> Bool {
  :stack(name) = run.paper else return true
  order.work.stacks.get(name) is some(stack) and run.sheets <= stack.sheets
}

// The layout that the paper is for, or none for a stack that the order doesn't have.
pub spec fn paper_layout(order: Order, paper: Paper) -> Text? {
  match paper {
    :blank(layout) => layout
    :stack(name) => order.work.stacks.get(name)?.layout
  }
}

pub spec fn puts_on_press(order: Order, run: Run, plate: Plate) -> Bool {
  run.inks.has(plate.ink) and paper_layout(order, run.paper) == plate.layout
}

pub spec fn plate_cents(order: Order, plate: Plate) -> Int {
  if order.layouts.get(plate.layout) is some(layout) { layout.plate_price.units } else { 0 }
}

// The plan makes just the plates that its runs need and the studio lacks, and charges each once.
pub spec fn charges_missing_plates_once(order: Order, plan: Plan) -> Bool {
  plan.cost.plates.units == plan.plates.sum(plate => plate_cents(order, plate))
    and (every plate in plan.plates { plan.plates.count(other => other == plate) == 1 })
    and every plate: Plate {
      plan.plates.has(plate)
        == (not order.work.plates.has(plate)
          and any run in plan.runs { puts_on_press(order, run, plate) })
    }
}

pub spec fn paper_cents(order: Order, run: Run) -> Int {
  :blank(name) = run.paper else return 0
  layout = order.layouts.get(name) else return 0
  layout.sheet_price.units * run.sheets
}

// What the first `passes` of a run cost, for the sheets that each is fed.
pub spec fn impression_cents(press: Press, sheets: Int, passes: Int) -> Int {
  claim if sheets >= 0 { result >= 0 }

  if passes <= 0 { return 0 }
  impression_cents(press, sheets, passes - 1)
    + press.impression_price.units * survivors(press.spoilage, sheets, passes - 1)
}

// One setup is charged for each plate that goes on the press, however many runs use it.
pub spec fn charges_each_setup_once(order: Order, runs: [Run], cents: Int) -> Bool {
  any used: Set<Plate> {
    are_plates_of(order, runs, used) and cents == order.press.setup_price.units * used.size
  }
}

pub spec fn are_plates_of(order: Order, runs: [Run], plates: Set<Plate>) -> Bool {
  every plate: Plate {
    plates.has(plate) == any run in runs { puts_on_press(order, run, plate) }
  }
}

// The total is the plan's plates, setups, paper and impressions, each counted once.
pub spec fn is_priced_exactly(order: Order, plan: Plan) -> Bool {
  Cost { plates, setups, paper, impressions, total } = plan.cost
  charges_missing_plates_once(order, plan)
    and charges_each_setup_once(order, plan.runs, setups.units)
    and paper.units == plan.runs.sum(run => paper_cents(order, run))
    and impressions.units
      == plan.runs.sum(run => impression_cents(order.press, run.sheets, run.inks.size))
    and total.units == plates.units + setups.units + paper.units + impressions.units
}

// The price of the plates that both plans make.
pub spec fn shared_plate_cents(order: Order, one: Plan, other: Plan) -> Int {
  other.plates.filter(plate => one.plates.has(plate)).sum(plate => plate_cents(order, plate))
}

// With the finished cards, the runs yield at least the ordered number of every card.
pub spec fn fills_order(order: Order, runs: [Run]) -> Bool {
  uses_only_what_exists(order, runs)
    and every card, _ in order.cards { deficit(order, runs, card) <= 0 }
}

// No run has a sheet or a pass that the finished cards and the other runs make unnecessary.
pub spec fn wastes_nothing(order: Order, runs: [Run]) -> Bool {
  every at, run in runs { is_all_needed(order, runs.without(at), run) }
}

// The plan finishes the order, has nothing to spare, and is priced exactly.
pub spec fn is_sound(order: Order, plan: Plan) -> Bool {
  fills_order(order, plan.runs)
    and wastes_nothing(order, plan.runs)
    and is_priced_exactly(order, plan)
}

pub spec fn is_all_needed(order: Order, others: [Run], run: Run) -> Bool {
  good_with_one_fewer = survivors(order.press.spoilage, run.sheets - 1, run.inks.size)
  run.sheets > 0
    and needs_more_than(order, others, run.paper, good_with_one_fewer)
    and needs_passes(order, others, run.paper, run.inks)
}

// With only `good` sheets of the paper, one of the cards on it would be short.
pub spec fn needs_more_than(order: Order, others: [Run], paper: Paper, good: Int) -> Bool {
  any card: Text {
    copies_on(order, paper, card) > 0
      and copies_on(order, paper, card) * good < deficit(order, others, card)
  }
}

// No ink is printed twice, and each is for a card on the paper that is lacking.
pub spec fn needs_passes(order: Order, others: [Run], paper: Paper, inks: [Text]) -> Bool {
  inks.all_distinct(ink => ink) and every ink in inks { needs_pass(order, others, paper, ink) }
}

pub spec fn needs_pass(order: Order, others: [Run], paper: Paper, ink: Text) -> Bool {
  not has_had(order, paper, ink) and any card: Text {
    copies_on(order, paper, card) > 0
      and deficit(order, others, card) > 0
      and uses_ink(order, card, ink)
  }
}

// Each of the `few` runs is one of the `many`, or a part of its sheets and passes.
pub spec fn are_trimmed_from(few: [Run], many: [Run]) -> Bool {
  every small in few {
    any large in many { is_trimmed_from(small, large) }
  }
}

pub spec fn is_trimmed_from(small: Run, large: Run) -> Bool {
  small.paper == large.paper
    and small.sheets <= large.sheets
    and small.inks.size <= large.inks.size
    and every ink in small.inks { large.inks.has(ink) }
}

// The plan costs no more than these runs would, with any plates that they lack.
pub spec fn is_no_dearer_than(order: Order, runs: [Run], plan: Plan) -> Bool {
  every other: Plan {
    if other.runs == runs and is_priced_exactly(order, other) {
      plan.cost.total <= other.cost.total
    }
  }
}

// If keeping to the approved runs would finish the revised order, the plan costs no more.
pub spec fn is_no_dearer_than_keeping(revised: Order, approved: [Run], plan: Plan) -> Bool {
  every kept: Plan {
    if keeps_runs(revised, approved, kept.runs)
        and fills_order(revised, kept.runs)
        and is_priced_exactly(revised, kept) {
      plan.cost.total <= kept.cost.total
    }
  }
}

// The runs have the same paper and sheets, and every pass whose plate still prints something.
pub spec fn keeps_runs(revised: Order, approved: [Run], kept: [Run]) -> Bool {
  kept.size == approved.size and every at, run in approved {
    kept[at].paper == run.paper
      and kept[at].sheets == run.sheets
      and kept[at].inks == run.inks.filter(ink => paper_uses_ink(revised, run.paper, ink))
  }
}

pub spec fn paper_uses_ink(order: Order, paper: Paper, ink: Text) -> Bool {
  paper_layout(order, paper) is some(layout) and layout_uses_ink(order, layout, ink)
}

// If cutting stacks would finish the order in place of one layout's runs, the plan costs no more.
pub spec fn is_no_dearer_than_cutting(order: Order, plan: Plan) -> Bool {
  every layout: Text { is_no_dearer_without(order, plan, layout) }
}

pub spec fn is_no_dearer_without(order: Order, plan: Plan, layout: Text) -> Bool {
  every other: Plan {
    if cuts_instead(order, plan.runs, layout, other.runs)
        and fills_order(order, other.runs)
        and is_priced_exactly(order, other) {
      plan.cost.total <= other.cost.total
    }
  }
}

// `other` leaves out the runs on the layout, and prints what the rest do. It may cut any stacks.
pub spec fn cuts_instead(order: Order, runs: [Run], layout: Text, other: [Run]) -> Bool {
  every run: Run {
    only_cuts(run) or other.has(run) == (runs.has(run) and paper_layout(order, run.paper) != layout)
  }
}

pub spec fn only_cuts(run: Run) -> Bool { run.paper is :stack(_) and run.inks.size == 0 }

// The approved prices and spoilage allowance still hold.
pub spec fn same_prices(before: Order, after: Order) -> Bool {
  before.press == after.press and every name, was in before.layouts {
    after.layouts.get(name) is some(now)
      and now.plate_price == was.plate_price
      and now.sheet_price == was.sheet_price
  }
}

// The quantities, the layouts, the prices and the spoilage allowance are as they were approved.
pub spec fn same_terms(before: Order, after: Order) -> Bool {
  before.layouts == after.layouts
    and before.press == after.press
    and same_quantities(before.cards, after.cards)
}

pub spec fn same_quantities(before: Map<Text, Card>, after: Map<Text, Card>) -> Bool {
  every card: Text { before.get(card)?.ordered == after.get(card)?.ordered }
}

// The wording, the layouts and each card's lines are just the same. The numbers may differ.
pub spec fn same_design(one: Order, other: Order) -> Bool {
  identical(one.wording, other.wording)
    and identical(one.layouts, other.layouts)
    and one.cards.keys() == other.cards.keys()
    and every card: Text { one.cards.get(card)?.lines == other.cards.get(card)?.lines }
}

pub spec fn changes_nothing(order: Order, revised: Order) -> Bool {
  same_terms(order, revised) and every card, _ in order.cards { same_card(order, revised, card) }
}

pub spec fn is_lowered(order: Order, revised: Order, card: Text) -> Bool {
  order.cards.get(card) is some(was)
    and revised.cards.get(card) is some(now)
    and now.ordered < was.ordered
}

// `larger` is the revised order, with each lowered number back as approved.
pub spec fn restores_lowered_numbers(order: Order, revised: Order, larger: Order) -> Bool {
  differ_only_in_numbers(revised, larger) and every card: Text {
    larger.cards.get(card)?.ordered
      == if is_lowered(order, revised, card) {
        order.cards.get(card)?.ordered
      } else {
        revised.cards.get(card)?.ordered
      }
  }
}

// This leaves the handling fee aside, as every plan does.
pub spec fn differ_only_in_numbers(one: Order, other: Order) -> Bool {
  same_design(one, other) and identical(one.press, other.press) and identical(one.work, other.work)
}

pub spec fn same_images(before: Order, after: Order) -> Bool {
  every card: Text {
    same_card(before, after, card) and every ink: Text {
      same_image(before, ink, after, ink, card)
        and uses_ink(before, card, ink) == uses_ink(after, card, ink)
    }
  }
}
