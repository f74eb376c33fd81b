// Chooses the plan that finishes an order.
part proofs/plans

import ./costs { Plan, is_no_dearer_once_trimmed }
import ./cutting { cut_before_printing }
import ./orders { Order, Plate }
import ./revisions { carries_over, serves_only_one_ink }
import ./runs { Paper, Run, runs_are_for_the_shortfall, without_empty_passes }
import ./searching { cheaper_plan, search, use_more_stacks }
import ./terms {
  changes_nothing, charges_missing_plates_once, copies_on, cuts_instead, deficit,
  differ_only_in_numbers, fills_order, has_had, is_all_needed, is_in_stock, is_lowered,
  is_no_dearer_than, is_no_dearer_than_cutting, is_no_dearer_than_keeping, is_no_dearer_without,
  is_on_layout, is_priced_exactly, is_sound, keeps_runs, layout_uses_ink, lines_of, only_cuts,
  paper_uses_ink, plate_cents, plate_serves, puts_on_press, restores_lowered_numbers, run_yield,
  same_card, same_images, same_prices, same_terms, uses_ink, wastes_nothing,
}
import ./validation { OrderError }
import ./variants {
  LeftOut, extra_cards, is_unchanged, lowered_cards, no_cards, ways_to_leave_out,
  with_approved_numbers,
}

// Returns the plates and runs that finish an order, from the work that has been completed.
pub fn plan(order: Order) -> Plan {
  claim if succeeds { fills_order(order, result.runs) }
  claim if succeeds { wastes_nothing(order, result.runs) }
  claim if succeeds { is_priced_exactly(order, result) }
  claim if succeeds { is_no_dearer_than_cutting(order, result) }

  cut_before_printing(order, search(order))
}

// Plans an order that has changed since the `approved` runs were planned. The search can miss those
// runs, so they're kept if they still finish the order and cost less than what it finds.
fn plan_changed(order: Order, approved: [Run]) -> Plan {
  claim if succeeds { is_sound(order, result) }
  claim if succeeds { is_no_dearer_than_keeping(order, approved, result) }

  keep_if_cheaper(order, search(order), without_empty_passes(order, approved))
}

// Returns the `rival` plan, unless the runs finish the order for less once they're trimmed.
fn keep_if_cheaper(order: Order, rival: Plan, runs: [Run]) -> Plan {
  proved require is_sound(order, rival)
  claim if succeeds {
    is_sound(order, result) and result.cost.total <= rival.cost.total
  }

  claim if succeeds and fills_order(order, runs) { is_no_dearer_than(order, runs, result) }

  kept = cheaper_plan(order, rival, runs) else return rival
  use_more_stacks(order, kept)
}

// Returns the plan as it is, unless a rival or cutting stacks would finish the order for less.
fn mend(order: Order, found: Plan, rivals: [Plan]) -> Plan {
  proved require is_sound(order, found)
  claim if succeeds {
    is_sound(order, result) and result.cost.total <= found.cost.total
  }

  claim if succeeds { is_no_dearer_than_cutting(order, result) }
  claim if succeeds {
    every rival in rivals {
      if fills_order(order, rival.runs) and is_priced_exactly(order, rival) {
        result.cost.total <= rival.cost.total
      }
    }
  }

  var best = found
  for at, rival in rivals {
    invariant every done in rivals[..at] {
      if fills_order(order, done.runs) and is_priced_exactly(order, done) {
        best.cost.total <= done.cost.total
      }
    }

    if rival.cost.total < best.cost.total { best = keep_if_cheaper(order, best, rival.runs) }
  }

  mended = cut_before_printing(order, best)
  if mended == found { return found }

  // The plan was chosen over a fresh one that hadn't been mended either.
  fresh = plan(order)
  if fresh.cost.total <= mended.cost.total { fresh } else { mended }
}

// `found` is the cheapest plan that the searches lead to. `quoted` is the same plan, unless that
// breaks a rule on ordering fewer, on extra cards or on cutting stacks.
data Outcome { found: Plan, quoted: Plan }

// A fresh plan for fewer cards can be the dearer one. So if any number is lowered, this also plans
// for the approved numbers, and trims that plan.
internal fn plan_revised(order: Order, approved: Plan, revised: Order) -> Plan {
  proved require same_prices(order, revised), carries_over(order, revised, revised.work)
  proved require is_sound(order, approved), is_no_dearer_than_cutting(order, approved)
  claim if succeeds { is_sound(revised, result) }
  claim if succeeds { is_no_dearer_than_keeping(revised, approved.runs, result) }
  claim if succeeds { is_no_dearer_than_cutting(revised, result) }
  claim if changes_nothing(order, revised) { succeeds and result == approved }
  claim if succeeds and every card: Text { not is_lowered(order, revised, card) } {
    if plan_each_way(order, approved, revised, Map()) returns outcomes {
      outcomes[no_cards].quoted.cost.total <= result.cost.total
    }
  }

  claim if succeeds and any card: Text { is_lowered(order, revised, card) } {
    any larger: Order {
      restores_lowered_numbers(order, revised, larger)
        and carries_over(order, larger, larger.work)
        and plan_each_way(order, approved, larger, Map()) returns for_more
        and result.cost.total <= for_more[no_cards].quoted.cost.total
    }
  }

  if is_unchanged(order, revised) {
    proof approved_plan_stands(order, revised, approved)
    proof plan_keeps_its_own_runs(revised, approved)
    return approved
  }

  lowered = lowered_cards(order, revised)
  if lowered.is_empty() {
    return plan_each_way(order, approved, revised, Map())[no_cards].quoted
  }

  larger = with_approved_numbers(order, revised, lowered)
  prove is_lowered(order, revised, lowered[0]) and restores_lowered_numbers(order, revised, larger)
  for_more = plan_each_way(order, approved, larger, Map())
  proof plan_for_more_will_do(revised, larger, for_more[no_cards].quoted)
  plan_each_way(order, approved, revised, for_more)[no_cards].quoted
}

// Extra cards that the approved runs yield can lead the search to a dearer plan, when another
// change rules those runs out. So this finds the plan that would be quoted for each way of leaving
// some of them out, and holds each against those that leave out more. If numbers are lowered,
// `for_more` has the same plans without that.
fn plan_each_way(
  order: Order,
  approved: Plan,
  revised: Order,
  for_more: Map<LeftOut, Outcome>,
) -> Map<LeftOut, Outcome> {
  proved require same_prices(order, revised), carries_over(order, revised, revised.work)
  proved require is_sound(order, approved)
  claim if succeeds {
    result.get(no_cards) is some(outcome)
      and is_good_outcome(order, approved, revised, for_more, outcome.quoted)
  }

  var outcomes = Map<LeftOut, Outcome>(), without_extras = List<Run>()
  ways = ways_to_leave_out(extra_cards(order, approved, revised))
  for at, left_out in ways {
    invariant if ways[..at].has(no_cards) { outcomes.has(no_cards) }
    invariant if outcomes.get(no_cards) is some(outcome) {
      is_good_outcome(order, approved, revised, for_more, outcome.quoted)
    }

    wanted = with_approved_numbers(order, revised, left_out)
    var found = replan(order, approved, wanted)
    if at == 0 { without_extras = found.runs }
    found = keep_if_cheaper(wanted, found, without_extras)

    var rivals = outcomes.filter_map((others, outcome) => {
      if left_out.all(card => others.has(card)) { outcome.quoted } else { none }
    })

    if for_more.get(left_out) is some(unlowered) {
      found = keep_if_cheaper(wanted, found, unlowered.found.runs)
      rivals.push(unlowered.quoted)
    }

    outcomes[left_out] = Outcome { found, quoted: mend(wanted, found, rivals) }
  }

  outcomes
}

// The plan keeps every rule that doesn't compare it with a plan for fewer extra cards.
spec fn is_good_outcome(
  order: Order,
  approved: Plan,
  revised: Order,
  for_more: Map<LeftOut, Outcome>,
  plan: Plan,
) -> Bool {
  is_sound(revised, plan)
    and is_no_dearer_than_keeping(revised, approved.runs, plan)
    and is_no_dearer_than_cutting(revised, plan)
    and (if changes_nothing(order, revised) { plan.cost.total <= approved.cost.total })
    and if for_more.get(no_cards) is some(unlowered)
        and fills_order(revised, unlowered.quoted.runs)
        and is_priced_exactly(revised, unlowered.quoted) {
          plan.cost.total <= unlowered.quoted.cost.total
        }
}

// If no card or number changes, the approved plan stands. So such a change is free without relying
// on the search to come out the same way twice.
fn replan(order: Order, approved: Plan, revised: Order) -> Plan {
  proved require same_prices(order, revised), carries_over(order, revised, revised.work)
  proved require is_sound(order, approved)
  claim if succeeds { is_sound(revised, result) }
  claim if succeeds { is_no_dearer_than_keeping(revised, approved.runs, result) }
  claim if changes_nothing(order, revised) { succeeds and result == approved }

  if is_unchanged(order, revised) {
    proof approved_plan_stands(order, revised, approved)
    proof plan_keeps_its_own_runs(revised, approved)
    return approved
  }

  plan_changed(revised, approved.runs) catch OrderError(_) { panic("a revised order is valid") }
}
