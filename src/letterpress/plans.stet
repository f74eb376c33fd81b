// Chooses the plan that finishes an order. The search is a local one, so for a changed order it can
// miss a plan that the couple is entitled to. `plan_variant` has the steps that make up for that.
part proofs/plans

import ./costs { Plan, trimmed_plan_costs_no_more }
import ./cutting { cut_before_printing }
import ./orders { Order, Plate }
import ./revisions { carries_over, plate_serves_only_one_ink, same_design_prints_the_same }
import ./runs { Paper, Run, runs_are_for_the_shortfall, without_empty_passes }
import ./searching { cheaper_plan, search, use_more_stacks }
import ./terms {
  changes_nothing, charges_missing_plates_once, copies_on, cuts_instead, deficit,
  differ_only_in_numbers, fills_order, has_had, is_all_needed, is_in_stock, is_lowered,
  is_no_dearer_than, is_no_dearer_than_cutting, is_no_dearer_than_keeping, is_no_dearer_without,
  is_priced_exactly, is_sound, keeps_runs, layout_uses_ink, only_cuts, paper_layout, paper_uses_ink,
  plate_cents, plate_serves, puts_on_press, restores_lowered_numbers, same_images, same_prices,
  same_terms, uses_ink, wastes_nothing,
}
import ./validation { OrderError }
import ./variants {
  LeftOut, extra_cards, is_unchanged, lowered_cards, ways_to_leave_out, with_approved_numbers,
}

// Returns a fresh plan: the plates and runs that finish an order, from the work completed.
pub fn plan(order: Order) -> Plan {
  claim if succeeds { fills_order(order, result.runs) }
  claim if succeeds { wastes_nothing(order, result.runs) }
  claim if succeeds { is_priced_exactly(order, result) }
  claim if succeeds { is_no_dearer_than_cutting(order, result) }

  cut_before_printing(order, search(order))
}

// Returns the plan to quote for a changed order. A fresh plan for fewer cards can be the dearer
// one, so if any numbers are lowered, the order is first planned with those as they were approved.
internal fn plan_revised(order: Order, approved: Plan, revised: Order) -> Plan {
  proved require same_prices(order, revised), carries_over(order, revised, revised.work)
  proved require is_sound(order, approved), is_no_dearer_than_cutting(order, approved)
  claim if succeeds { keeps_the_rules(revised, approved, result) }
  claim if changes_nothing(order, revised) { succeeds and result == approved }

  // These two give `fewer_never_costs_more`. The plan for lowered numbers is no dearer than the one
  // that is worked out without them, and that's just the plan that would be quoted without them.
  claim if succeeds and any card: Text { is_lowered(order, revised, card) } {
    any larger: Order {
      restores_lowered_numbers(order, revised, larger)
        and carries_over(order, larger, larger.work)
        and plan_variants(order, approved, larger, none) returns unlowered
        and result.cost.total <= unlowered.as_sent.plan.cost.total
    }
  }

  claim if succeeds and every card: Text { not is_lowered(order, revised, card) } {
    plan_variants(order, approved, revised, none) returns outcomes
      and result == outcomes.as_sent.plan
  }

  lowered = lowered_cards(order, revised)
  if lowered.is_empty() {
    return plan_variants(order, approved, revised, none).as_sent.plan
  }

  larger = with_approved_numbers(order, revised, lowered)
  prove is_lowered(order, revised, lowered[0]) and restores_lowered_numbers(order, revised, larger)
  unlowered = plan_variants(order, approved, larger, none)
  proof plan_for_more_will_do(revised, larger, unlowered.as_sent.plan)
  plan_variants(order, approved, revised, unlowered).as_sent.plan
}

// A variant's plan after step 2 of `plan_variant`, after step 3, and at the end.
data Outcome { own: Plan, draft: Plan, plan: Plan }

data Outcomes { as_sent: Outcome, by_left_out: Map<LeftOut, Outcome> }

// Extra cards can lead the search to a dearer plan, when another change rules the approved runs
// out. So this plans each way of leaving some of them out, and then the order as it was sent. If
// numbers are lowered, `unlowered` has the same variants' outcomes without that.
fn plan_variants(order: Order, approved: Plan, revised: Order, unlowered: Outcomes?) -> Outcomes {
  proved require same_prices(order, revised), carries_over(order, revised, revised.work)
  proved require is_sound(order, approved), is_no_dearer_than_cutting(order, approved)
  claim if succeeds { keeps_the_rules(revised, approved, result.as_sent.plan) }
  claim if changes_nothing(order, revised) { succeeds and result.as_sent.plan == approved }
  claim if succeeds and not changes_nothing(order, revised) and unlowered is some(other) {
    is_no_dearer_than_rival(revised, other.as_sent.plan, result.as_sent.plan)
  }

  extras = extra_cards(order, approved, revised)
  var by_left_out = Map<LeftOut, Outcome>()
  for left_out in ways_to_leave_out(extras) {
    variant = with_approved_numbers(order, revised, left_out)
    rivals = rivals_of(left_out, extras, by_left_out, unlowered?.by_left_out.get(left_out))
    by_left_out[left_out] = plan_variant(order, approved, variant, rivals)
  }

  rivals =
    rivals_of(left_out: [], extras: extras, earlier: by_left_out, unlowered: unlowered?.as_sent)
  Outcomes { as_sent: plan_variant(order, approved, revised, rivals), by_left_out }
}

// Other variants' plans. A variant tries the `drafts`, and mustn't cost more than any of the
// finished `plans` that would do for it.
data Rivals { drafts: List<Plan>, plans: List<Plan> }

// A variant's rivals are those that leave out more of the extra cards, and itself with no number
// lowered. Of the first kind, only the one that leaves them all out lends its draft.
fn rivals_of(
  left_out: [Text],
  extras: [Text],
  earlier: Map<LeftOut, Outcome>,
  unlowered: Outcome?,
) -> Rivals {
  claim if unlowered is some(outcome) { result.plans.has(outcome.plan) }

  var rivals = Rivals { drafts: [], plans: [] }
  if left_out != extras { rivals.drafts.push(earlier[extras].own) }
  for others, outcome in earlier {
    if left_out.all(card => others.has(card)) { rivals.plans.push(outcome.plan) }
  }

  if unlowered is some(outcome) {
    rivals.drafts.push(outcome.draft)
    rivals.plans.push(outcome.plan)
  }

  rivals
}

// These are the steps that choose a plan, in order. None of them makes it dearer.
fn plan_variant(order: Order, approved: Plan, variant: Order, rivals: Rivals) -> Outcome {
  proved require same_prices(order, variant), carries_over(order, variant, variant.work)
  proved require is_sound(order, approved), is_no_dearer_than_cutting(order, approved)
  claim if succeeds { keeps_the_rules(variant, approved, result.plan) }
  claim if changes_nothing(order, variant) { succeeds and result.plan == approved }
  claim if succeeds and not changes_nothing(order, variant) {
    every rival in rivals.plans { is_no_dearer_than_rival(variant, rival, result.plan) }
  }

  // 1. If no card or number changes, the approved plan stands. So such a change is free without
  // relying on the search to come out the same way twice.
  if is_unchanged(order, variant) {
    proof approved_plan_stands(order, variant, approved)
    return Outcome { own: approved, draft: approved, plan: approved }
  }

  // 2. Search, and keep to the approved runs instead if they're cheaper.
  own = search_or_keep(variant, approved.runs)

  // 3. Take the runs of a rival's draft if they're cheaper still.
  draft = try_drafts(variant, own, rivals.drafts)

  // 4. Match any finished rival that would do for less, so that neither extra cards nor fewer
  // cards add to the price.
  matched = match_rivals(variant, draft, rivals.plans)

  // 5. Cut stacks wherever that saves a layout's runs.
  cut = cut_before_printing(variant, matched)

  // 6. A draft that steps 4 and 5 left alone stays. Any other has to beat the fresh plan, since
  // step 2 only compared it with a search whose stacks hadn't been cut.
  Outcome { own, draft, plan: if cut == draft { draft } else { prefer_fresh(variant, cut) } }
}

// The plan keeps every rule that doesn't compare it with another variant's.
internal spec fn keeps_the_rules(revised: Order, approved: Plan, plan: Plan) -> Bool {
  is_sound(revised, plan)
    and is_no_dearer_than_keeping(revised, approved.runs, plan)
    and is_no_dearer_than_cutting(revised, plan)
}

// If the rival would finish this order at its own price, the plan costs no more.
spec fn is_no_dearer_than_rival(order: Order, rival: Plan, plan: Plan) -> Bool {
  if fills_order(order, rival.runs) and is_priced_exactly(order, rival) {
    plan.cost.total <= rival.cost.total
  }
}

fn search_or_keep(order: Order, approved: [Run]) -> Plan {
  claim if succeeds { is_sound(order, result) }
  claim if succeeds { is_no_dearer_than_keeping(order, approved, result) }

  found = search(order) catch OrderError(_) { panic("a revised order is valid") }
  take_if_cheaper(order, found, without_empty_passes(order, approved))
}

fn try_drafts(order: Order, start: Plan, drafts: [Plan]) -> Plan {
  proved require is_sound(order, start)
  claim if succeeds {
    is_sound(order, result) and result.cost.total <= start.cost.total
  }

  var best = start
  for draft in drafts { best = take_if_cheaper(order, best, draft.runs) }
  best
}

// Unlike a draft, a finished rival is tried only if it's the cheaper before it's trimmed. So a plan
// that is already no dearer than its rivals stays as it is.
fn match_rivals(order: Order, start: Plan, rivals: [Plan]) -> Plan {
  proved require is_sound(order, start)
  claim if succeeds {
    is_sound(order, result) and result.cost.total <= start.cost.total
  }

  claim if succeeds {
    every rival in rivals { is_no_dearer_than_rival(order, rival, result) }
  }

  var best = start
  for at, rival in rivals {
    // The prover can do without this, but only by a long search.
    invariant every done in rivals[..at] { is_no_dearer_than_rival(order, done, best) }

    if rival.cost.total < best.cost.total { best = take_if_cheaper(order, best, rival.runs) }
  }

  best
}

// The fresh plan wins a tie.
fn prefer_fresh(order: Order, other: Plan) -> Plan {
  fresh = plan(order)
  if fresh.cost.total <= other.cost.total { fresh } else { other }
}

// Returns the `best` plan so far, unless the runs finish the order for less once they're trimmed.
// Then they also gain any stack that is worth starting with.
fn take_if_cheaper(order: Order, best: Plan, runs: [Run]) -> Plan {
  proved require is_sound(order, best)
  claim if succeeds {
    is_sound(order, result) and result.cost.total <= best.cost.total
  }

  claim if succeeds and fills_order(order, runs) { is_no_dearer_than(order, runs, result) }

  cheaper = cheaper_plan(order, best, runs) else return best
  use_more_stacks(order, cheaper)
}
