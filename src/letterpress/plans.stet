// Chooses the paper to finish an order on. The search only proposes a ranking of the papers, and
// `allot` covers the order whatever the ranking is.
part proofs/plans

import graph
import ./amounts { Price }
import ./costs { Plan, are_paid_for_by, trimming_saves, is_no_dearer_once_trimmed, price_runs }
import ./orders { Order }
import ./runs {
  Paper, Run, allot, are_paid_runs_off, trim, cut_other_stacks, cuts_other_stacks, finishes,
  paid_runs_off, ranks_every_blank, runs_are_for_the_shortfall, shortfall, whole_stacks_yield_most,
  without_empty_passes,
}
import ./terms {
  cuts_instead, deficit, fills_order, is_trimmed_from, is_no_dearer_than, is_no_dearer_than_cutting,
  is_no_dearer_than_keeping, is_no_dearer_without, is_on_layout, is_priced_exactly, only_cuts,
  uses_only_what_exists, wastes_nothing,
}
import ./validation { validate }

// Returns the plates and runs that finish an order, from the work that has been completed.
pub fn plan(order: Order) -> Plan {
  claim if succeeds { fills_order(order, result.runs) }
  claim if succeeds { wastes_nothing(order, result.runs) }
  claim if succeeds { is_priced_exactly(order, result) }
  claim if succeeds { is_no_dearer_than_cutting(order, result) }

  cut_before_printing(order, search(order))
}

// Finds a plan, which may still print cards that only need cutting.
internal fn search(order: Order) -> Plan {
  claim if succeeds { is_sound(order, result) }

  validate(order)
  var preferred = List<Paper>()
  groups = layout_groups(order)
  for at, group in groups {
    invariant every done in groups[..at] {
      every layout in done { preferred.has(:blank(layout)) }
    }

    preferred.append(cheap_ranking(order, group))
  }

  prove ranks_every_blank(order, preferred)
  use_more_stacks(order, price_runs(order, allot(order, preferred, order.layouts.keys())))
}

// Plans an order that has changed since the `approved` runs were planned. The search can miss those
// runs, so they're kept if they still finish the order and cost less than what it finds.
internal fn plan_changed(order: Order, approved: [Run]) -> Plan {
  claim if succeeds { is_sound(order, result) }
  claim if succeeds { is_no_dearer_than_keeping(order, approved, result) }

  keep_if_cheaper(order, search(order), without_empty_passes(order, approved))
}

// Returns the `rival` plan, unless the runs finish the order for less once they're trimmed.
internal fn keep_if_cheaper(order: Order, rival: Plan, runs: [Run]) -> Plan {
  proved require is_sound(order, rival)
  claim if succeeds {
    is_sound(order, result) and result.cost.total <= rival.cost.total
  }

  claim if succeeds and fills_order(order, runs) { is_no_dearer_than(order, runs, result) }

  kept = cheaper_plan(order, rival, runs) else return rival
  use_more_stacks(order, kept)
}

// Returns the plan as it is, unless a rival or cutting stacks would finish the order for less.
internal fn mend(order: Order, found: Plan, rivals: [Plan]) -> Plan {
  proved require is_sound(order, found)
  claim if succeeds {
    is_sound(order, result) and result.cost.total <= found.cost.total
  }

  claim if succeeds { is_no_dearer_than_cutting(order, result) }
  claim if succeeds {
    every rival in rivals {
      if fills_order(order, rival.runs) and is_priced_exactly(order, rival) {
        result.cost.total <= rival.cost.total
      }
    }
  }

  var best = found
  for at, rival in rivals {
    invariant every done in rivals[..at] {
      if fills_order(order, done.runs) and is_priced_exactly(order, done) {
        best.cost.total <= done.cost.total
      }
    }

    if rival.cost.total < best.cost.total { best = keep_if_cheaper(order, best, rival.runs) }
  }

  mended = cut_before_printing(order, best)
  if mended == found { return found }

  // The plan was chosen over a fresh one that hadn't been mended either.
  fresh = plan(order)
  if fresh.cost.total <= mended.cost.total { fresh } else { mended }
}

internal spec fn is_sound(order: Order, plan: Plan) -> Bool {
  fills_order(order, plan.runs)
    and wastes_nothing(order, plan.runs)
    and is_priced_exactly(order, plan)
}

// Makes a plan of the runs, if they finish the order and cost less than `rival` once they're
// trimmed.
fn cheaper_plan(order: Order, rival: Plan, runs: [Run]) -> Plan? {
  proved require is_sound(order, rival)
  claim if succeeds and result is some(found) {
    is_sound(order, found) and found.cost.total < rival.cost.total
  }

  claim if succeeds and fills_order(order, runs) {
    is_no_dearer_than(order, runs, result else rival)
  }

  proof is_no_dearer_once_trimmed(order, runs, rival)
  if runs == rival.runs or not finishes(order, runs) { return none }
  found = price_runs(order, trim(order, runs))
  proof is_no_dearer_once_trimmed(order, runs, found)
  if found.cost.total < rival.cost.total { found } else { none }
}

// The search gives a stack every pass that a lacking card needs, so it can miss that the cards are
// correct on stacks that only need cutting. This cuts them wherever that saves a layout's runs.
fn cut_before_printing(order: Order, start: Plan) -> Plan {
  proved require is_sound(order, start)
  claim if succeeds {
    is_sound(order, result) and result.cost.total <= start.cost.total
  }

  claim if succeeds { is_no_dearer_than_cutting(order, result) }

  var best = start
  loop {
    needless = order.layouts.keys().filter(layout => is_needless(order, best, layout))
    if needless.is_empty() {
      proof only_its_layouts_matter(order, best)
      return best
    }

    runs = cut_in_place_of(order, best.runs, needless)
    cheaper = trim_and_sort(order, best, runs) else panic("cutting finishes the order for less")
    best = use_more_stacks(order, cheaper)
  }
}

// Returns whether cutting the stacks in place of the layout's runs would finish the order for less.
fn is_needless(order: Order, planned: Plan, layout: Text) -> Bool {
  proved require is_sound(order, planned)
  claim if succeeds and not result { is_no_dearer_without(order, planned, layout) }

  proof free_layout_saves_nothing(order, planned, layout)
  if planned.runs.all(run => run.is_cut_only() or run.paper.layout(order) != layout) {
    return false
  }

  kept = paid_runs_off(order, planned.runs, layout)
  cuts = cut_other_stacks(order, kept)
  proof needed_layout_saves_nothing(order, planned, layout, kept, cuts)
  runs = kept + cuts
  if order.layouts[layout].cards.any((card, _) => shortfall(order, runs, card) > 0) { return false }

  rest = price_runs(order, kept)
  proof dearer_rest_saves_nothing(order, planned, layout, rest)
  rest.cost.total < planned.cost.total
}

// Replaces the runs on just one needless layout of each group, since the others may then be needed,
// with runs that cut whole stacks. Runs are trimmed in turn, so the paid ones go first here, and
// the stacks that the order lists first go last, to be drawn on most.
fn cut_in_place_of(order: Order, runs: [Run], needless: [Text]) -> List<Run> {
  layout_groups(order).flat_map(group => {
    own = runs_on(order, runs, group)
    layout = group.first_where(layout => needless.has(layout)) else return own
    kept = paid_runs_off(order, own, layout)
    kept + runs_on(order, cut_other_stacks(order, kept), group).reversed()
  })
}

// Makes a plan of the runs, if that beats `rival`, with its stacks as the order lists them.
fn trim_and_sort(order: Order, rival: Plan, runs: [Run]) -> Plan? {
  proved require is_sound(order, rival)
  claim if succeeds and result is some(found) {
    is_sound(order, found) and found.cost.total < rival.cost.total
  }

  trimmed = try cheaper_plan(order, rival, runs)
  cheaper_plan(order, rival, stacks_as_listed(order, trimmed.runs))
}

// Puts the runs on stacks in the order's own order, ahead of those on blank paper.
fn stacks_as_listed(order: Order, runs: [Run]) -> List<Run> {
  stacks = stacks_of(order, order.layouts.keys())
  runs.sorted_by(run => stacks.find(run.paper) else stacks.size)
}

// Starts a plan with a stack that it leaves out, for as long as that saves money. The search tries
// that too, but with every other paper ranked behind, and one of those can hide the saving.
fn use_more_stacks(order: Order, start: Plan) -> Plan {
  proved require is_sound(order, start)
  claim if succeeds {
    is_sound(order, result) and result.cost.total <= start.cost.total
  }

  groups = layout_groups(order)
  var best = start
  loop {
    runs = groups.flat_map(group => runs_with_a_stack_first(order, best, group))
    if best.runs.all(run => runs.has(run)) { return best }
    best = cheaper_plan(order, best, runs) else return best
  }
}

// Returns the plan's runs on these layouts, or cheaper ones that start with a stack it leaves out.
fn runs_with_a_stack_first(order: Order, planned: Plan, layouts: [Text]) -> List<Run> {
  runs = runs_on(order, planned.runs, layouts)
  cost = price_runs(order, runs).cost.total
  for stack in stacks_of(order, layouts) {
    if runs.any(run => run.paper == stack) { continue }
    tried = allot(order, [stack] + runs.map(run => run.paper), layouts)
    if price_runs(order, tried).cost.total < cost { return tried }
  }

  runs
}

fn runs_on(order: Order, runs: [Run], layouts: [Text]) -> List<Run> {
  runs.filter(run => layouts.has(run.paper.layout(order)))
}

fn stacks_of(order: Order, layouts: [Text]) -> List<Paper> {
  order.work.stacks.filter_map((name, stack) => {
    if layouts.has(stack.layout) { Paper.stack(name) } else { none }
  })
}

// Groups the layouts that are linked by a card. No choice in one group affects another.
fn layout_groups(order: Order) -> List<List<Text>> {
  claim every layout, _ in order.layouts {
    any group in result { group.has(layout) }
  }

  var links = graph.UnionFind.new(), first_with = Map<Text, Size>()
  names = order.layouts.keys()
  for at, name in names {
    for card, _ in order.layouts[name].cards {
      _ = links.union(at, first_with.get_or_insert(card, at))
    }
  }

  var groups = Map<Size, List<Text>>()
  for at, name in names {
    invariant every done in names[..at] {
      any _, group in groups { group.has(done) }
    }

    groups.get_or_insert(links.find(at), []).push(name)
  }

  groups.values()
}

data Ranking { papers: List<Paper>, cost: Price }

// Finding the very cheapest is a set cover problem, so this is a local search. It also starts from
// blank paper alone, so that a plan never costs more than ignoring the stacks would.
fn cheap_ranking(order: Order, layouts: [Text]) -> List<Paper> {
  claim if succeeds {
    every layout in layouts { result.has(:blank(layout)) }
  }

  blanks = layouts.map(layout => Paper.blank(layout))
  stacks = stacks_of(order, layouts)
  thrifty = improve(order, stacks + blanks, layouts)
  afresh = improve(order, blanks, layouts)
  var best = if thrifty.cost <= afresh.cost { thrifty } else { afresh }
  while with_another_stack(order, best, stacks, layouts) is some(papers) {
    best = improve(order, papers, layouts)
  }

  best.papers
}

// Looks for an unused stack that saves money if it goes just ahead of the papers in use. `improve`
// can miss that, since a paper that isn't in use may still be ranked between them.
fn with_another_stack(
  order: Order,
  best: Ranking,
  stacks: [Paper],
  layouts: [Text],
) -> List<Paper>? {
  claim if succeeds and result is some(papers) {
    every paper in best.papers { papers.has(paper) }
  }

  in_use = allot(order, best.papers, layouts).map(run => run.paper)
  for stack in stacks {
    if in_use.has(stack) { continue }
    papers =
      [stack] + in_use + best.papers.filter(paper => paper != stack and not in_use.has(paper))
    if try_ranking(order, papers, layouts).cost < best.cost { return papers }
  }

  none
}

// Moves one paper at a time to the front or the back, for as long as that lowers the cost.
fn improve(order: Order, papers: [Paper], layouts: [Text]) -> Ranking {
  claim if succeeds {
    every paper in papers { result.papers.has(paper) }
  }

  var best = try_ranking(order, papers, layouts)
  loop {
    cost_before = best.cost
    for paper in papers {
      others = best.papers.filter(other => other != paper)
      for moved in [[paper] + others, others + [paper]] {
        candidate = try_ranking(order, moved, layouts)
        if candidate.cost < best.cost { best = candidate }
      }
    }

    if best.cost == cost_before { return best }
  }
}

fn try_ranking(order: Order, papers: [Paper], layouts: [Text]) -> Ranking {
  Ranking { papers, cost: price_runs(order, allot(order, papers, layouts)).cost.total }
}
