// Searches for cheap paper to finish an order on. The search only proposes a ranking of the papers,
// and `allot` covers the order whatever the ranking is.
import graph
import ./amounts { Price }
import ./costs { Plan, price_runs, trimmed_plan_costs_no_more }
import ./orders { Order }
import ./runs { Paper, Run, allot, finishes, ranks_every_blank, trim }
import ./terms { fills_order, is_no_dearer_than, is_sound }
import ./validation { validate }

// Finds a plan, which may still print cards that only need cutting.
internal fn search(order: Order) -> Plan {
  claim if succeeds { is_sound(order, result) }

  validate(order)
  var preferred = List<Paper>()
  groups = layout_groups(order)
  for at, group in groups {
    invariant every done in groups[..at] {
      every layout in done { preferred.has(:blank(layout)) }
    }

    preferred.append(cheap_ranking(order, group))
  }

  prove ranks_every_blank(order, preferred)
  use_more_stacks(order, price_runs(order, allot(order, preferred, order.layouts.keys())))
}

data Ranking { papers: List<Paper>, cost: Price }

// Finding the very cheapest is a set cover problem, so this is a local search. It also starts from
// blank paper alone, so that a plan never costs more than ignoring the stacks would.
fn cheap_ranking(order: Order, layouts: [Text]) -> List<Paper> {
  claim if succeeds {
    every layout in layouts { result.has(:blank(layout)) }
  }

  blanks = layouts.map(layout => Paper.blank(layout))
  stacks = stacks_of(order, layouts)
  thrifty = improve(order, stacks + blanks, layouts)
  afresh = improve(order, blanks, layouts)
  var best = if thrifty.cost <= afresh.cost { thrifty } else { afresh }
  while with_another_stack(order, best, stacks, layouts) is some(papers) {
    best = improve(order, papers, layouts)
  }

  best.papers
}

// Looks for an unused stack that saves money if it goes just ahead of the papers in use. `improve`
// can miss that, since a paper that isn't in use may still be ranked between them.
fn with_another_stack(
  order: Order,
  best: Ranking,
  stacks: [Paper],
  layouts: [Text],
) -> List<Paper>? {
  claim if succeeds and result is some(papers) {
    every paper in best.papers { papers.has(paper) }
  }

  in_use = allot(order, best.papers, layouts).map(run => run.paper)
  for stack in stacks {
    if in_use.has(stack) { continue }
    papers =
      [stack] + in_use + best.papers.filter(paper => paper != stack and not in_use.has(paper))
    if try_ranking(order, papers, layouts).cost < best.cost { return papers }
  }

  none
}

// Moves one paper at a time to the front or the back, for as long as that lowers the cost.
fn improve(order: Order, papers: [Paper], layouts: [Text]) -> Ranking {
  claim if succeeds {
    every paper in papers { result.papers.has(paper) }
  }

  var best = try_ranking(order, papers, layouts)
  loop {
    cost_before = best.cost
    for paper in papers {
      others = best.papers.filter(other => other != paper)
      for moved in [[paper] + others, others + [paper]] {
        candidate = try_ranking(order, moved, layouts)
        if candidate.cost < best.cost { best = candidate }
      }
    }

    if best.cost == cost_before { return best }
  }
}

fn try_ranking(order: Order, papers: [Paper], layouts: [Text]) -> Ranking {
  Ranking { papers, cost: price_runs(order, allot(order, papers, layouts)).cost.total }
}

// Starts a plan with a stack that it leaves out, for as long as that saves money. The search tries
// that too, but with every other paper ranked behind, and one of those can hide the saving.
internal fn use_more_stacks(order: Order, start: Plan) -> Plan {
  proved require is_sound(order, start)
  claim if succeeds {
    is_sound(order, result) and result.cost.total <= start.cost.total
  }

  groups = layout_groups(order)
  var best = start
  loop {
    runs = groups.flat_map(group => runs_with_a_stack_first(order, best, group))
    if best.runs.all(run => runs.has(run)) { return best }
    best = cheaper_plan(order, best, runs) else return best
  }
}

// Returns the plan's runs on these layouts, or cheaper ones that start with a stack it leaves out.
fn runs_with_a_stack_first(order: Order, planned: Plan, layouts: [Text]) -> List<Run> {
  runs = runs_on(order, planned.runs, layouts)
  cost = price_runs(order, runs).cost.total
  for stack in stacks_of(order, layouts) {
    if runs.any(run => run.paper == stack) { continue }
    tried = allot(order, [stack] + runs.map(run => run.paper), layouts)
    if price_runs(order, tried).cost.total < cost { return tried }
  }

  runs
}

// Makes a plan of the runs, if they finish the order and cost less than `rival` once they're
// trimmed.
internal fn cheaper_plan(order: Order, rival: Plan, runs: [Run]) -> Plan? {
  proved require is_sound(order, rival)
  claim if succeeds and result is some(found) {
    is_sound(order, found) and found.cost.total < rival.cost.total
  }

  claim if succeeds and fills_order(order, runs) {
    is_no_dearer_than(order, runs, result else rival)
  }

  proof trimmed_plan_costs_no_more(order, runs, rival)
  if runs == rival.runs or not finishes(order, runs) { return none }
  found = price_runs(order, trim(order, runs))
  proof trimmed_plan_costs_no_more(order, runs, found)
  if found.cost.total < rival.cost.total { found } else { none }
}

// Groups the layouts that are linked by a card. No choice in one group affects another.
internal fn layout_groups(order: Order) -> List<List<Text>> {
  claim every layout, _ in order.layouts {
    any group in result { group.has(layout) }
  }

  var links = graph.UnionFind.new(), first_with = Map<Text, Size>()
  names = order.layouts.keys()
  for at, name in names {
    for card, _ in order.layouts[name].cards {
      _ = links.union(at, first_with.get_or_insert(card, at))
    }
  }

  var groups = Map<Size, List<Text>>()
  for at, name in names {
    invariant every done in names[..at] {
      any _, group in groups { group.has(done) }
    }

    groups.get_or_insert(links.find(at), []).push(name)
  }

  groups.values()
}

internal fn runs_on(order: Order, runs: [Run], layouts: [Text]) -> List<Run> {
  runs.filter(run => layouts.has(run.paper.layout(order)))
}

internal fn stacks_of(order: Order, layouts: [Text]) -> List<Paper> {
  order.work.stacks.filter_map((name, stack) => {
    if layouts.has(stack.layout) { Paper.stack(name) } else { none }
  })
}
