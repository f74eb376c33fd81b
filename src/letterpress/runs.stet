// Sizes the press runs that finish an order, given which paper to try first.
import ./amounts { Count, TooLarge }
import ./orders { Order }
import ./spoilage { survivors }
import ./terms {
  completes, copies_on, deficit, has_had, is_in_stock, run_yield, uses_ink, uses_only_what_exists,
}

pub type Paper = blank(layout: Text) | stack(name: Text)

// `sheets` of one paper go through a pass for each of `inks`. They include the spoilage allowance.
pub data Run { paper: Paper, inks: List<Text>, sheets: Count }

pub fn Paper.layout(self, order: Order) -> Text {
  match self {
    :blank(layout) => layout
    :stack(name) => order.work.stacks[name].layout
  }
}

// Returns runs that cover every card on `layouts`. `preferred` only affects what they cost.
internal fn allot(order: Order, preferred: [Paper], layouts: [Text]) -> List<Run> {
  claim if succeeds { uses_only_what_exists(order, result) }
  claim if succeeds {
    every layout in layouts { covers_layout(order, result, layout) }
  }

  var runs = List<Run>()
  for paper in preferred { refit(order, edit runs, paper) }

  // A run for one card also prints its neighbors, so an earlier run may now be larger than it
  // needs to be. Blank paper goes last, since it never runs out.
  for paper in preferred {
    if paper is :stack(_) { refit(order, edit runs, paper) }
  }

  for at, layout in layouts {
    invariant every done in layouts[..at] { covers_layout(order, runs, done) }

    refit(order, edit runs, :blank(layout))
  }

  runs
}

internal spec fn covers_layout(order: Order, runs: [Run], layout: Text) -> Bool {
  every card: Text {
    if copies_on(order, :blank(layout), card) > 0 { deficit(order, runs, card) <= 0 }
  }
}

// Replaces the run on this paper with one for what the other runs leave lacking.
fn refit(order: Order, edit runs: List<Run>, paper: Paper) {
  proved require uses_only_what_exists(order, runs)
  claim uses_only_what_exists(order, runs)
  claim if succeeds and paper is :blank(_) {
    every card: Text {
      if copies_on(order, paper, card) > 0 or deficit(order, old runs, card) <= 0 {
        deficit(order, runs, card) <= 0
      }
    }
  }

  if runs.find_where(run => run.paper == paper) is some(at) { _ = runs.remove(at) }
  if fit(order, runs, paper) is some(run) { runs.push(run) }
}

// Returns the smallest run on this paper that makes up for what `others` lack, or as much of it as
// a stack can. It skips any ink that none of the lacking cards use.
fn fit(order: Order, others: [Run], paper: Paper) -> Run? {
  claim if succeeds and result is some(run) { run.paper == paper and is_in_stock(order, run) }
  claim if succeeds and paper is :blank(_) {
    every card: Text {
      if copies_on(order, paper, card) > 0 {
        deficit(order, others, card)
          <= if result is some(run) { run_yield(order, run, card) } else { 0 }
      }
    }
  }

  var inks = Set<Text>(), good: Count = 0
  cards = order.layouts[paper.layout(order)].cards.keys()
  for at, card in cards {
    invariant every done in cards[..at] { makes_up_for(order, others, paper, done, inks, good) }

    copies = usable_copies(order, paper, card)
    lacking = shortfall(order, others, card)
    if copies == 0 or lacking == 0 { continue }
    good = max(good, lacking.ceil_div(copies))
    inks.extend(inks_left(order, paper, card))
  }

  allowance = order.press.spoilage
  if paper is :stack(name) {
    good = min(good, allowance.good_sheets(order.work.stacks[name].sheets, inks.size))
  }

  if good == 0 { return none }
  run = Run { paper, inks: inks.keys(), sheets: allowance.sheets_for(good, inks.size) }
  prove every card: Text {
    if makes_up_for(order, others, paper, card, inks, good) {
      deficit(order, others, card) <= run_yield(order, run, card)
        or copies_on(order, paper, card) == 0
    }
  } by {
    yields_at_least(order, run, card, good)
  }

  run
}

proof fn yields_at_least(order: Order, run: Run, card: Text, good: Int) {
  require good <= survivors(order.press.spoilage, run.sheets, run.inks.size)
  claim if completes(order, run, card) {
    copies_on(order, run.paper, card) * good <= run_yield(order, run, card)
  }
}

// If the card is lacking and is on this paper, then `good` sheets in `inks` are enough for it.
spec fn makes_up_for(
  order: Order,
  others: [Run],
  paper: Paper,
  card: Text,
  inks: Set<Text>,
  good: Int,
) -> Bool {
  copies = copies_on(order, paper, card)
  lacking = deficit(order, others, card)
  if copies == 0 or lacking <= 0 { return true }
  lacking <= copies * good and every ink: Text {
    if uses_ink(order, card, ink) { inks.has(ink) or has_had(order, paper, ink) }
  }
}

// Returns how many of a card the finished ones and these runs leave lacking.
internal fn shortfall(order: Order, runs: [Run], card: Text) -> Count {
  claim if succeeds { result == max(deficit(order, runs, card), 0) }

  unfinished = max(order.cards[card].ordered - order.work.finished_count(card), 0)
  max(unfinished - cards_from(order, runs, card), 0)
}

internal fn cards_from(order: Order, runs: [Run], card: Text) -> Count {
  claim if succeeds { result == runs.sum(run => run_yield(order, run, card)) }

  var total: Count = 0
  for run in runs {
    total = total.checked_add(run.cards(order, card)) else fail TooLarge {}
  }

  total
}

fn Run.cards(self, order: Order, card: Text) -> Count {
  claim if succeeds { result == run_yield(order, self, card) }

  copies = usable_copies(order, @paper, card)
  if copies == 0 or inks_left(order, @paper, card).any(ink => not @inks.has(ink)) { return 0 }
  order.press.spoilage.good_sheets(@sheets, @inks.size).checked_mul(copies) else fail TooLarge {}
}

fn usable_copies(order: Order, paper: Paper, card: Text) -> Count {
  claim result == copies_on(order, paper, card)

  if paper is :stack(name) and order.work.stacks[name].spoiled_cards.has(card) { return 0 }
  order.layouts[paper.layout(order)].cards.get(card) else 0
}

fn inks_left(order: Order, paper: Paper, card: Text) -> List<Text> {
  claim every ink: Text {
    result.has(ink) == (uses_ink(order, card, ink) and not has_had(order, paper, ink))
  }

  inks = order.card_inks(card)
  :stack(name) = paper else return inks
  printed = order.work.stacks[name].printed
  inks.filter(ink => not printed.has(ink))
}
