// Chooses the plan that finishes an order.
import ./costs { Plan }
import ./cutting { cut_before_printing }
import ./orders { Order }
import ./runs { Run, without_empty_passes }
import ./searching { cheaper_plan, search, use_more_stacks }
import ./terms {
  fills_order, is_no_dearer_than, is_no_dearer_than_cutting, is_no_dearer_than_keeping,
  is_priced_exactly, is_sound, wastes_nothing,
}

// Returns the plates and runs that finish an order, from the work that has been completed.
pub fn plan(order: Order) -> Plan {
  claim if succeeds { fills_order(order, result.runs) }
  claim if succeeds { wastes_nothing(order, result.runs) }
  claim if succeeds { is_priced_exactly(order, result) }
  claim if succeeds { is_no_dearer_than_cutting(order, result) }

  cut_before_printing(order, search(order))
}

// Plans an order that has changed since the `approved` runs were planned. The search can miss those
// runs, so they're kept if they still finish the order and cost less than what it finds.
internal fn plan_changed(order: Order, approved: [Run]) -> Plan {
  claim if succeeds { is_sound(order, result) }
  claim if succeeds { is_no_dearer_than_keeping(order, approved, result) }

  keep_if_cheaper(order, search(order), without_empty_passes(order, approved))
}

// Returns the `rival` plan, unless the runs finish the order for less once they're trimmed.
internal fn keep_if_cheaper(order: Order, rival: Plan, runs: [Run]) -> Plan {
  proved require is_sound(order, rival)
  claim if succeeds {
    is_sound(order, result) and result.cost.total <= rival.cost.total
  }

  claim if succeeds and fills_order(order, runs) { is_no_dearer_than(order, runs, result) }

  kept = cheaper_plan(order, rival, runs) else return rival
  use_more_stacks(order, kept)
}

// Returns the plan as it is, unless a rival or cutting stacks would finish the order for less.
internal fn mend(order: Order, found: Plan, rivals: [Plan]) -> Plan {
  proved require is_sound(order, found)
  claim if succeeds {
    is_sound(order, result) and result.cost.total <= found.cost.total
  }

  claim if succeeds { is_no_dearer_than_cutting(order, result) }
  claim if succeeds {
    every rival in rivals {
      if fills_order(order, rival.runs) and is_priced_exactly(order, rival) {
        result.cost.total <= rival.cost.total
      }
    }
  }

  var best = found
  for at, rival in rivals {
    invariant every done in rivals[..at] {
      if fills_order(order, done.runs) and is_priced_exactly(order, done) {
        best.cost.total <= done.cost.total
      }
    }

    if rival.cost.total < best.cost.total { best = keep_if_cheaper(order, best, rival.runs) }
  }

  mended = cut_before_printing(order, best)
  if mended == found { return found }

  // The plan was chosen over a fresh one that hadn't been mended either.
  fresh = plan(order)
  if fresh.cost.total <= mended.cost.total { fresh } else { mended }
}
