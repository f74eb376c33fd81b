// Judges a quote by what it says, and by what the model workshop makes of it. These checks call
// none of the library.
import ../samples { cut_run }
import ../tracing { Pass }
import ./model { Delivery, cut_out, image, inks, layout_under, marks, reads_right }
import ./trials { Trial }

pub fn expect_order_filled(trial: Trial) {
  Trial { wanted, quoted, .. } = trial
  order = trial.workshop.order
  Delivery { made, bill } = trial.carry_out(quoted.plan.plates, quoted.plan.runs)
  expect quoted.plan.cost.total == bill
  expect quoted.revised.cards == wanted.cards and quoted.revised.layouts == wanted.layouts
  for layout, found in wanted.layouts {
    for card, _ in found.cards {
      is_correct = reads_right(wanted, layout, marks(order, layout, inks), card)
      usable = if is_correct { order.work.finished.get(card) else 0 } else { 0 }
      printed = made.get(card) else 0
      expect usable + printed >= wanted.cards[card].ordered
      expect quoted.cards[card].approved == (order.cards.get(card)?.ordered else 0)
      expect quoted.cards[card].usable == usable and quoted.cards[card].planned == printed
      expect is_correct != quoted.alterations.any(altered => altered.card == card)
    }
  }
}

// If the approved runs still finish the order, the quote mustn't cost more.
pub fn expect_keeping_is_no_cheaper(trial: Trial) {
  kept = trial.keep_approved_runs()
  if trial.is_finished_by(kept) { expect trial.quoted.plan.cost.total <= kept.bill }
}

// Leaves out each layout's runs in turn, and cuts every stack that then has no pass. If that
// finishes the order, the quote mustn't cost more.
pub fn expect_cutting_is_no_cheaper(trial: Trial) {
  order = trial.workshop.order
  plan = trial.quoted.plan
  for layout, _ in trial.wanted.layouts {
    var runs = plan.runs.filter(run => layout_under(order, run) != layout)
    for name, stack in order.work.stacks {
      if runs.any(run => run.paper == :stack(name) and not run.inks.is_empty()) { continue }
      runs.retain(run => run.paper != :stack(name))
      runs.push(cut_run(name, stack.sheets))
    }

    cut = trial.carry_out(plan.plates.filter(plate => plate.layout != layout), runs)
    if trial.is_finished_by(cut) { expect plan.cost.total <= cut.bill }
  }
}

// A plate is blamed if no ink has a use for its image, and a pass if it left wrong marks on a card.
pub fn expect_traced(trial: Trial) {
  Trial { wanted, quoted, .. } = trial
  order = trial.workshop.order
  useless = order.work.plates.filter(plate => {
    inks.all(ink => image(wanted, plate.layout, ink) != image(order, plate.layout, plate.ink))
  })

  outdated = order.work.plates.filter(plate => {
    image(wanted, plate.layout, plate.ink) != image(order, plate.layout, plate.ink)
  })

  expect Set.of(quoted.alterations.flat_map(found => found.spoiled_plates)) == Set.of(useless)
  expect Set.of(quoted.alterations.flat_map(found => found.reinked_plates))
    == Set.of(outdated).difference(Set.of(useless))

  var wrong = Set<(Text, Pass)>()
  for name, stack in order.work.stacks {
    for ink in stack.printed {
      printed = marks(order, stack.layout, [ink])
      needed = marks(wanted, stack.layout, [ink])
      for card, _ in wanted.cards {
        if cut_out(printed, card) != cut_out(needed, card) and not stack.spoiled_cards.has(card) {
          wrong.add((card, Pass { stack: name, ink }))
        }
      }
    }
  }

  blamed =
    quoted.alterations.flat_map(found => found.spoiled_passes.map(pass => (found.card, pass)))
  expect Set.of(blamed) == wrong
  for name, stack in order.work.stacks {
    written_off = blamed.filter(((_, pass)) => pass.stack == name).map(((card, _)) => card)
    expect Set.of(quoted.revised.work.stacks[name].spoiled_cards)
      == Set.of(stack.spoiled_cards + written_off)
  }

  ever_made = order.work.plates + order.work.retired_plates
  expect quoted.remade_plates == quoted.plan.plates.filter(plate => ever_made.has(plate))
}

pub fn expect_no_needless_work(trial: Trial) {
  quoted = trial.quoted
  if quoted.alterations.is_empty()
      and quoted.cards.all((_, card) => card.ordered <= card.approved) {
    expect quoted.price == 0
  }

  if quoted.cards.all((_, card) => card.shortfall == 0) { expect quoted.plan.runs == [] }
}
