// Sizes the press runs that finish an order, given which paper to try first.
part proofs/runs

import ./amounts { Count, TooLarge }
import ./orders { Order }
import ./spoilage { more_passes_leave_fewer, more_sheets_leave_more, survivors }
import ./terms {
  are_trimmed_from, completes, copies_on, deficit, fills_order, has_had, is_all_needed, is_in_stock,
  is_trimmed_from, keeps_runs, needs_more_than, needs_pass, needs_passes, only_cuts, paper_layout,
  run_yield, uses_ink, uses_only_what_exists, wastes_nothing,
}

pub type Paper = blank(layout: Text) | stack(name: Text)

// `sheets` of one paper go through a pass for each of `inks`. They include the spoilage allowance.
pub data Run { paper: Paper, inks: List<Text>, sheets: Count }

pub fn Paper.layout(self, order: Order) -> Text {
  match self {
    :blank(layout) => layout
    :stack(name) => order.work.stacks[name].layout
  }
}

// Returns runs that cover every card on `layouts`. `preferred` only affects what they cost.
internal fn allot(order: Order, preferred: [Paper], layouts: [Text]) -> List<Run> {
  claim if succeeds { uses_only_what_exists(order, result) }
  claim if succeeds {
    every layout in layouts { covers_layout(order, result, layout) }
  }

  claim if succeeds and ranks_every_blank(order, preferred) and layouts == order.layouts.keys() {
    wastes_nothing(order, result)
  }

  var runs = first_fit(order, preferred)

  // If every blank was ranked, the order is covered already. From here on runs only shrink, so one
  // that has been trimmed stays needed.
  spec is_whole = ranks_every_blank(order, preferred)

  // A run for one card also prints its neighbors, so an earlier run may now be larger than it
  // needs to be. Blank paper goes last, since it never runs out.
  for at, paper in preferred {
    invariant if is_whole { covers_all(order, runs) }
    invariant if is_whole {
      every name: Text {
        preferred[at..].has(:stack(name)) or is_trimmed(order, runs, :stack(name))
      }
    }

    invariant if is_whole {
      every name: Text {
        order.layouts.has(name) or is_trimmed(order, runs, :blank(name))
      }
    }

    if paper is :stack(_) { refit(order, edit runs, paper) }
  }

  for at, layout in layouts {
    // This is why the layouts end up covered, whatever the ranking was.
    invariant every done in layouts[..at] { covers_layout(order, runs, done) }
    invariant if is_whole { covers_all(order, runs) }
    invariant if is_whole {
      every name: Text { is_trimmed(order, runs, :stack(name)) }
    }

    invariant if is_whole {
      every name: Text {
        if layouts[..at].has(name) or not order.layouts.has(name) {
          is_trimmed(order, runs, :blank(name))
        }
      }
    }

    refit(order, edit runs, :blank(layout))
  }

  proof trimmed_runs_waste_nothing(order, runs)
  runs
}

// Returns runs that were planned before a change, less any pass whose plate would now print
// nothing.
internal fn without_empty_passes(order: Order, runs: [Run]) -> List<Run> {
  claim keeps_runs(order, runs, result)

  runs.map(run => {
    inks = order.layout_inks(run.paper.layout(order))
    Run { ..run, inks: run.inks.filter(ink => inks.has(ink)) }
  })
}

// Returns the runs that cost something and aren't on the layout.
internal fn paid_runs_off(order: Order, runs: [Run], layout: Text) -> List<Run> {
  claim are_paid_runs_off(order, runs, layout, result)
  claim if uses_only_what_exists(order, runs) { uses_only_what_exists(order, result) }

  runs.filter(run => not run.is_cut_only() and run.paper.layout(order) != layout)
}

internal spec fn are_paid_runs_off(order: Order, runs: [Run], layout: Text, kept: [Run]) -> Bool {
  every run: Run {
    kept.has(run)
      == (runs.has(run) and not only_cuts(run) and paper_layout(order, run.paper) != layout)
  }
}

// Such a run is free, since a stack's paper has been paid for, and cutting isn't charged.
internal fn Run.is_cut_only(self) -> Bool { @paper is :stack(_) and @inks.is_empty() }

// Returns a run that cuts all of a stack, for each one that these runs don't use.
internal fn cut_other_stacks(order: Order, runs: [Run]) -> List<Run> {
  claim cuts_other_stacks(order, runs, result)

  in_use = Set.of(runs.map(run => run.paper))
  order.work.stacks.filter_map((name, stack) => {
    if in_use.has(:stack(name)) { return none }
    Run { paper: :stack(name), inks: [], sheets: stack.sheets }
  })
}

internal spec fn cuts_other_stacks(order: Order, runs: [Run], cuts: [Run]) -> Bool {
  every name, stack in order.work.stacks {
    (any run in runs { run.paper == :stack(name) }) or any run in cuts {
      run.paper == :stack(name) and only_cuts(run) and run.sheets == stack.sheets
    }
  }
}

// Returns whether the runs take only paper that there is, and leave no card lacking.
internal fn finishes(order: Order, runs: [Run]) -> Bool {
  claim if succeeds { result == fills_order(order, runs) }

  (every at, run in runs { runs[..at].all(earlier => earlier.paper != run.paper) })
    and runs.all(
      run => run.paper is not :stack(name) or run.sheets <= order.work.stacks[name].sheets
    )
    and every card, _ in order.cards { shortfall(order, runs, card) == 0 }
}

// Takes from runs that finish the order every sheet and pass that they can spare.
internal fn trim(order: Order, enough: [Run]) -> List<Run> {
  proved require fills_order(order, enough)
  claim if succeeds { fills_order(order, result) and wastes_nothing(order, result) }
  claim if succeeds { are_trimmed_from(result, enough) }

  var runs = copy enough
  for at, run in enough {
    // While the order stays covered, runs only shrink, so one that has been trimmed stays needed.
    invariant fills_order(order, runs) and covers_all(order, runs)
    invariant are_trimmed_from(runs, enough)
    invariant every done in enough[..at] { is_trimmed(order, runs, done.paper) }

    refit(order, edit runs, run.paper)
  }

  runs
}

internal spec fn covers_layout(order: Order, runs: [Run], layout: Text) -> Bool {
  every card: Text {
    if copies_on(order, :blank(layout), card) > 0 { deficit(order, runs, card) <= 0 }
  }
}

spec fn covers_all(order: Order, runs: [Run]) -> Bool {
  every layout: Text { covers_layout(order, runs, layout) }
}

internal spec fn ranks_every_blank(order: Order, papers: [Paper]) -> Bool {
  every layout, _ in order.layouts { papers.has(:blank(layout)) }
}

// If there's a run on this paper, all of it is needed.
spec fn is_trimmed(order: Order, runs: [Run], paper: Paper) -> Bool {
  opaque
  every at, run in runs {
    run.paper != paper or is_all_needed(order, runs.without(at), run)
  }
}

// With the run, if there is one, no card on the paper is lacking.
spec fn is_enough(order: Order, others: [Run], paper: Paper, run: Run?) -> Bool {
  every card: Text {
    if copies_on(order, paper, card) > 0 {
      deficit(order, others, card)
        <= if run is some(found) { run_yield(order, found, card) } else { 0 }
    }
  }
}

spec fn can_be_enough(order: Order, others: [Run], paper: Paper) -> Bool {
  paper is :blank(_) or any run: Run {
    run.paper == paper and is_in_stock(order, run) and is_enough(order, others, paper, run)
  }
}

// Gives each paper in turn a run for what the ones before it leave lacking.
fn first_fit(order: Order, papers: [Paper]) -> List<Run> {
  claim if succeeds { uses_only_what_exists(order, result) }
  claim if succeeds and ranks_every_blank(order, papers) { covers_all(order, result) }
  claim if succeeds {
    every paper: Paper {
      if not papers.has(paper) or (paper is :blank(layout) and not order.layouts.has(layout)) {
        is_trimmed(order, result, paper)
      }
    }
  }

  var runs = List<Run>()
  for at, paper in papers {
    invariant uses_only_what_exists(order, runs)
    invariant every run in runs { papers[..at].has(run.paper) }
    invariant every run in runs {
      if run.paper is :blank(layout) { order.layouts.has(layout) }
    }

    invariant every layout: Text {
      if papers[..at].has(:blank(layout)) { covers_layout(order, runs, layout) }
    }

    if runs.any(run => run.paper == paper) { continue }
    if fit(order, runs, paper) is some(run) { runs.push(run) }
  }

  runs
}

// Replaces the run on this paper with one for what the other runs leave lacking.
fn refit(order: Order, edit runs: List<Run>, paper: Paper) {
  proved require uses_only_what_exists(order, runs)
  claim uses_only_what_exists(order, runs)
  claim if succeeds and paper is :blank(_) {
    every card: Text {
      if copies_on(order, paper, card) > 0 or deficit(order, old runs, card) <= 0 {
        deficit(order, runs, card) <= 0
      }
    }
  }

  claim if succeeds and covers_all(order, old runs) { covers_all(order, runs) }
  claim if succeeds and covers_all(order, old runs) { are_trimmed_from(runs, old runs) }
  claim if succeeds and fills_order(order, old runs) { fills_order(order, runs) }
  claim if succeeds { is_trimmed(order, runs, paper) }
  claim if succeeds and covers_all(order, old runs) {
    every other: Paper {
      if is_trimmed(order, old runs, other) { is_trimmed(order, runs, other) }
    }
  }

  spec was = runs
  _replaced = remove_run(order, edit runs, paper)
  spec others = runs
  spec is_covered = covers_all(order, was)
  prove if is_covered { is_enough(order, others, paper, _replaced) }
  fitted = fit(order, runs, paper)
  prove if is_covered and _replaced is none { fitted is none }
  prove if is_covered { is_enough(order, others, paper, fitted) }
  if fitted is some(run) {
    runs.push(run)
    prove runs.without(others.size) == others
    proof deficit_without(order, runs, others.size)
  }

  prove if is_covered {
    every card: Text { deficit(order, was, card) <= deficit(order, runs, card) }
  } by {
    if fitted is some(run) and _replaced is some(larger) {
      needed_run_yields_least(order, others, run, larger)
    }
  }

  prove if is_covered { are_trimmed_from(runs, was) } by {
    if fitted is some(run) and _replaced is some(larger) {
      needed_run_is_smallest(order, others, run, larger)
    }
  }

  prove every other: Paper {
    if is_covered and other != paper and is_trimmed(order, was, other) {
      is_trimmed(order, runs, other)
    }
  } by {
    run_stays_trimmed(order, was, runs, other)
  }
}

fn remove_run(order: Order, edit runs: List<Run>, paper: Paper) -> Run? {
  proved require uses_only_what_exists(order, runs)
  claim uses_only_what_exists(order, runs)
  claim every run in runs { run.paper != paper and (old runs).has(run) }
  claim if result is some(run) { run.paper == paper and (old runs).has(run) }
  claim every card: Text {
    deficit(order, runs, card) - deficit(order, old runs, card)
      == if result is some(run) { run_yield(order, run, card) } else { 0 }
  }

  at = try runs.find_where(run => run.paper == paper)
  runs.remove(at)
}

// Returns the smallest run on this paper that makes up for what `others` lack, or as much of it as
// a stack can. It skips any ink that none of the lacking cards use.
fn fit(order: Order, others: [Run], paper: Paper) -> Run? {
  claim if succeeds and result is some(run) { run.paper == paper and is_in_stock(order, run) }
  claim if succeeds and result is some(run) { is_all_needed(order, others, run) }
  claim if succeeds and can_be_enough(order, others, paper) {
    is_enough(order, others, paper, result)
  }

  var inks = Set<Text>(), good: Count = 0
  cards = order.layouts[paper.layout(order)].cards.keys()
  for at, card in cards {
    invariant every done in cards[..at] { makes_up_for(order, others, paper, done, inks, good) }
    invariant good == 0 or needs_more_than(order, others, paper, good - 1)
    invariant every ink: Text {
      if inks.has(ink) { needs_pass(order, others, paper, ink) }
    }

    copies = usable_copies(order, paper, card)
    lacking = shortfall(order, others, card)
    if copies == 0 or lacking == 0 { continue }
    good = max(good, lacking.ceil_div(copies))
    inks.extend(inks_left(order, paper, card))
  }

  allowance = order.press.spoilage
  prove needs_passes(order, others, paper, inks.keys())
  prove every card: Text { makes_up_for(order, others, paper, card, inks, good) }
  if paper is :stack(name) {
    prove if good > 0 and can_be_enough(order, others, paper) {
      good <= survivors(allowance, order.work.stacks[name].sheets, inks.size)
    } by {
      stack_has_room(order, others, name, inks.keys(), good)
    }

    good = min(good, allowance.good_sheets(order.work.stacks[name].sheets, inks.size))
  }

  if good == 0 { return none }
  run = Run { paper, inks: inks.keys(), sheets: allowance.sheets_for(good, inks.size) }

  // The prover can do without this step, but only by a long search.
  prove if can_be_enough(order, others, paper) { is_enough(order, others, paper, run) } by {
    making_up_is_enough(order, others, run, inks, good)
  }

  run
}

// If the card is lacking and is on this paper, then `good` sheets in `inks` are enough for it.
spec fn makes_up_for(
  order: Order,
  others: [Run],
  paper: Paper,
  card: Text,
  inks: Set<Text>,
  good: Int,
) -> Bool {
  copies = copies_on(order, paper, card)
  lacking = deficit(order, others, card)
  if copies == 0 or lacking <= 0 { return true }
  lacking <= copies * good and every ink: Text {
    if uses_ink(order, card, ink) { inks.has(ink) or has_had(order, paper, ink) }
  }
}

// Returns how many of a card the finished ones and these runs leave lacking.
internal fn shortfall(order: Order, runs: [Run], card: Text) -> Count {
  claim result == max(deficit(order, runs, card), 0)

  var lacking: Count = max(order.cards[card].ordered - order.work.finished_count(card), 0)
  for at, run in runs {
    invariant lacking == max(deficit(order, runs[..at], card), 0)

    lacking = Count(max(lacking - run.cards(order, card), 0))
  }

  lacking
}

internal fn cards_from(order: Order, runs: [Run], card: Text) -> Count {
  claim if succeeds { result == runs.sum(run => run_yield(order, run, card)) }

  var total: Count = 0
  for run in runs {
    total = Count.of(total + run.cards(order, card)) else fail TooLarge {}
  }

  total
}

// All of a stack may yield more than an Int holds, though the part that's needed doesn't.
fn Run.cards(self, order: Order, card: Text) -> i128 {
  claim result == run_yield(order, self, card)

  copies = usable_copies(order, @paper, card)
  if copies == 0 or inks_left(order, @paper, card).any(ink => not @inks.has(ink)) { return 0 }
  i128(order.press.spoilage.good_sheets(@sheets, @inks.size)) * copies
}

fn usable_copies(order: Order, paper: Paper, card: Text) -> Count {
  claim result == copies_on(order, paper, card)

  if paper is :stack(name) and order.work.stacks[name].spoiled_cards.has(card) { return 0 }
  order.layouts[paper.layout(order)].cards.get(card) else 0
}

fn inks_left(order: Order, paper: Paper, card: Text) -> List<Text> {
  claim every ink: Text {
    result.has(ink) == (uses_ink(order, card, ink) and not has_had(order, paper, ink))
  }

  inks = order.card_inks(card)
  :stack(name) = paper else return inks
  printed = order.work.stacks[name].printed
  inks.filter(ink => not printed.has(ink))
}
