// Compares a quote with the library's other answers. Unlike those in checks.tests, these call the
// library again, and so would miss a slip that changed both sides alike.
import ../amounts { Money }
import ../changes { Change, Recount }
import ../orders { Order }
import ../plans
import ../quotes { Quote, quote }
import ../searching { search }
import ./model { inks, marks, reads_right }
import ./trials { Trial }

// A quote may depart from a fresh plan only by beating the search, and only if the approved runs
// still finish the order, or after a recount to fewer or to extra cards.
pub fn expect_fresh_unless_cheaper(trial: Trial) {
  Trial { approved, quoted, .. } = trial
  fresh = quote(quoted.revised, []).plan
  has_fewer_or_extra = approved.cards.any((name, was) => {
    ordered = quoted.cards[name].ordered
    ordered != was.ordered and ordered <= was.usable + was.planned
  })

  if has_fewer_or_extra or trial.is_finished_by(trial.keep_approved_runs()) {
    // A plan that beat the search stays, even if the fresh plan then saves more by cutting stacks.
    expect quoted.plan == fresh or quoted.plan.cost.total < search(quoted.revised).cost.total
  } else {
    expect quoted.plan == fresh
  }
}

// Sends the same changes again, without the recounts of the cards that end up with fewer.
pub fn expect_fewer_is_no_dearer(trial: Trial) {
  Trial { changes, quoted, .. } = trial
  order = trial.workshop.order
  others = changes.filter(change => {
    change is not :recount(Recount { card, .. })
      or quoted.cards[card].ordered >= order.cards[card].ordered
  })

  larger = quote(order, others)
  expect quoted.plan.cost.total <= larger.plan.cost.total and quoted.price <= larger.price
}

// Sends the same changes for the order without its fee. The fee comes once on top of that price,
// unless every card reads as it did and no more are wanted. Nothing else differs.
pub fn expect_one_fee(trial: Trial) {
  Trial { changes, wanted, quoted, .. } = trial
  order = trial.workshop.order
  is_free = wanted.layouts.all((layout, found) => found.cards.all((card, _) => {
    wanted.cards[card].ordered <= (order.cards.get(card)?.ordered else 0)
      and reads_right(wanted, layout, marks(order, layout, inks), card)
  }))

  handling_fee: Money = if is_free { 0 } else { order.handling_fee }
  plain = quote(Order { ..order, handling_fee: 0 }, changes)
  expect plain.price == max(plain.plan.cost.total - plain.already_covered, 0)
  expect quoted == Quote {
    ..plain,
    price: plain.price + handling_fee,
    handling_fee,
    revised: Order { ..plain.revised, handling_fee: order.handling_fee },
  }
}

// The changes don't affect what's in the approved price, repeating them changes nothing, and the
// recounts among them spoil nothing.
pub fn expect_consistent(trial: Trial) {
  Trial { changes, approved, quoted, .. } = trial
  order = trial.workshop.order
  expect quoted.already_covered == approved.plan.cost.total
  expect quote(order, changes + changes.filter(change => change is not :add(_))) == quoted
  expect quoted.revised.work
    == quote(order, changes.filter(change => change is not :recount(_))).revised.work
}

// Quotes the other changes with each choice of the extras. Where one choice's plan yields the cards
// of a larger choice, the larger one mustn't cost more.
pub fn expect_free_extras(order: Order, others: [Change], extras: [Recount]) {
  var choices: List<List<Recount>> = [[]]
  for extra in extras { choices.append(choices.map(chosen => chosen + [extra])) }
  quotes = choices.map(chosen => quote(order, others + chosen.map(extra => Change.recount(extra))))
  for at, fewer in quotes {
    for other_at, more in quotes {
      if choices[at].all(extra => choices[other_at].has(extra))
          and fewer.cards.all(
            (name, card) => card.usable + card.planned >= more.cards[name].ordered
          ) {
        expect more.plan.cost.total <= fewer.plan.cost.total
        expect more.price - more.handling_fee <= fewer.price - fewer.handling_fee
      }
    }
  }
}

pub fn cost_without_stacks(take order: Order) -> Money {
  order.work.stacks.clear()
  plans.plan(order).cost.total
}
