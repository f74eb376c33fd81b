// Decides which of the completed work is still good after a change. It compares the design before
// with the design after, so it doesn't matter how many changes led from one to the other.
import ./amounts { Count }
import ./changes { Change, is_as_requested, redesign }
import ./orders { Line, Order, Plate, Stack, Work }
import ./terms {
  has_one_name_per_ink, layout_uses_ink, names_ink, plate_serves, right_so_far, same_card,
  same_design, same_image, same_prices, uses_ink,
}
import ./validation { validate }

// Returns the order as it stands once the changes are accepted, before any more work is done.
pub fn revise(order: Order, changes: [Change]) -> Order {
  claim if succeeds { is_as_requested(order, changes, result) }
  claim if succeeds { has_one_name_per_ink(order, result) }
  claim if succeeds {
    same_prices(order, result) and carries_over(order, result, result.work)
  }

  claim if succeeds { result.handling_fee == order.handling_fee }
  claim if succeeds {
    every plate in order.work.plates { order.layouts.has(plate.layout) }
  }

  validate(order)
  design = redesign(order, changes)
  work = surviving_work(order, design)

  // The prover can do without this step, but only by a long search.
  proof only_the_design_matters(order, design, Order { ..design, work }, work)
  Order { ..design, work }
}

// `work` keeps all of the earlier work that is right for the new design, and nothing else.
pub spec fn carries_over(before: Order, after: Order, work: Work) -> Bool {
  keeps_unchanged_plates(before, after, work.plates)
    and reuses_plates_in_any_ink(before, after, before.work.plates, work.plates)
    and has_no_outdated_plate(before, after, work.plates)
    and keeps_correct_stacks(before, after, work.stacks)
    and keeps_correct_cards(before, after, work.finished)
}

spec fn keeps_correct_cards(before: Order, after: Order, finished: Map<Text, Count>) -> Bool {
  every card: Text {
    finished.get(card)
      == if same_card(before, after, card) { before.work.finished.get(card) } else { none }
  }
}

spec fn keeps_unchanged_plates(before: Order, after: Order, plates: [Plate]) -> Bool {
  every plate in before.work.plates {
    if plate_serves(before, plate, after, plate.ink) { plates.has(plate) }
  }
}

spec fn reuses_plates_in_any_ink(
  before: Order,
  after: Order,
  made: [Plate],
  kept: [Plate],
) -> Bool {
  every plate in made {
    every ink: Text {
      if layout_uses_ink(after, plate.layout, ink) and plate_serves(before, plate, after, ink) {
        kept.has(Plate { ..plate, ink })
      }
    }
  }
}

spec fn has_no_outdated_plate(before: Order, after: Order, plates: [Plate]) -> Bool {
  every plate in plates {
    any made in before.work.plates {
      made.layout == plate.layout and plate_serves(before, made, after, plate.ink)
    }
  }
}

spec fn keeps_correct_stacks(before: Order, after: Order, stacks: Map<Text, Stack>) -> Bool {
  (every name, _ in before.work.stacks { stacks.has(name) }) and every name, stack in stacks {
    before.work.stacks.get(name) is some(was) and is_marked_up(before, was, after, stack)
  }
}

spec fn is_marked_up(before: Order, was: Stack, after: Order, now: Stack) -> Bool {
  layout = after.layouts.get(was.layout) else return false
  now.layout == was.layout
    and now.sheets == was.sheets
    and now.printed == was.printed
    and (every card in now.spoiled_cards { layout.cards.has(card) })
    and every card, _ in layout.cards {
      now.spoiled_cards.has(card) != right_so_far(before, was, after, card)
    }
}

// What a change spoils doesn't depend on the numbers ordered, or on anything else but the design.
internal proof fn only_the_design_matters(before: Order, one: Order, other: Order, work: Work) {
  require same_design(one, other), carries_over(before, one, work)
  claim carries_over(before, other, work)

  same_design_prints_the_same(before, one, other)
  prove every card: Text {
    every ink: Text {
      every new_ink: Text {
        same_image(before, ink, one, new_ink, card) == same_image(before, ink, other, new_ink, card)
      }
    }
  }

  prove every plate: Plate {
    every ink: Text {
      plate_serves(before, plate, one, ink) == plate_serves(before, plate, other, ink)
    }
  }
}

internal proof fn same_design_prints_the_same(before: Order, one: Order, other: Order) {
  require same_design(one, other)
  claim every card: Text {
    every ink: Text { uses_ink(one, card, ink) == uses_ink(other, card, ink) }
  }

  claim every card: Text {
    same_card(before, one, card) == same_card(before, other, card)
  }
}

fn surviving_work(before: Order, after: Order) -> Work {
  claim carries_over(before, after, result)
  claim every plate in result.plates + result.retired_plates {
    names_ink(before, plate.ink) or names_ink(after, plate.ink)
  }

  var plates = List<Plate>()
  for at, plate in before.work.plates {
    invariant reuses_plates_in_any_ink(before, after, before.work.plates[..at], plates)

    if ink_served(before, plate, after) is some(ink) { plates.push(Plate { ..plate, ink }) }
  }

  ever_made = before.work.retired_plates + before.work.plates
  Work {
    plates,
    retired_plates: ever_made.filter(plate => not plates.has(plate)),
    stacks: surviving_stacks(before, after),
    finished: surviving_cards(before, after),
  }
}

// Returns the ink that a plate can print in the new design, or none if the plate is spoiled. A
// plate has no color of its own, so that needn't be the ink that it was made for.
internal fn ink_served(before: Order, plate: Plate, after: Order) -> Text? {
  claim if result is some(ink) { plate_serves(before, plate, after, ink) }
  claim if result is some(ink) { ink == plate.ink or names_ink(after, ink) }
  claim if plate_serves(before, plate, after, plate.ink) { result == plate.ink }
  claim every ink: Text {
    if layout_uses_ink(after, plate.layout, ink) and plate_serves(before, plate, after, ink) {
      result == ink
    }
  } by {
    if result is some(found) { plate_serves_only_one_ink(before, plate, after, ink, found) }
  }

  if has_image(before, plate, after, plate.ink) { return plate.ink }
  for ink in after.layout_inks(plate.layout) {
    if has_image(before, plate, after, ink) { return ink }
  }

  none
}

internal proof fn plate_serves_only_one_ink(
  before: Order,
  plate: Plate,
  after: Order,
  ink: Text,
  other: Text,
) {
  require layout_uses_ink(after, plate.layout, ink)
  require plate_serves(before, plate, after, ink), plate_serves(before, plate, after, other)
  claim ink == other
}

fn has_image(before: Order, plate: Plate, after: Order, ink: Text) -> Bool {
  claim result == plate_serves(before, plate, after, ink)

  after.layouts[plate.layout].cards.all(
    (card, _) => is_same_image(before, plate.ink, after, ink, card)
  )
}

fn surviving_cards(before: Order, after: Order) -> Map<Text, Count> {
  claim keeps_correct_cards(before, after, result)

  var finished = Map<Text, Count>()
  for card, count in before.work.finished {
    if is_same_card(before, after, card) { finished[card] = count }
  }

  finished
}

fn surviving_stacks(before: Order, after: Order) -> Map<Text, Stack> {
  claim keeps_correct_stacks(before, after, result)

  var stacks = Map<Text, Stack>()
  for name, stack in before.work.stacks { stacks[name] = mark_up(before, stack, after) }
  stacks
}

// A wrong pass spoils only the cards that it's wrong for, and not their neighbors on the sheet.
fn mark_up(before: Order, stack: Stack, after: Order) -> Stack {
  claim is_marked_up(before, stack, after, result)

  spoiled_cards = after.layouts[stack.layout].cards.keys().filter(card => {
    stack.spoiled_cards.has(card)
      or stack.printed.any(ink => not is_same_image(before, ink, after, ink, card))
  })

  Stack { ..stack, spoiled_cards }
}

fn is_same_image(before: Order, ink: Text, after: Order, new_ink: Text, card: Text) -> Bool {
  claim result == same_image(before, ink, after, new_ink, card)

  if not before.cards.has(card) { return not after.card_inks(card).has(new_ink) }

  was = before.cards[card].lines
  now = after.cards[card].lines
  was.size == now.size and every at in 0..was.size {
    before.text_in(was[at], ink) == after.text_in(now[at], new_ink)
  }
}

internal fn is_same_card(before: Order, after: Order, card: Text) -> Bool {
  claim result == same_card(before, after, card)

  was = before.cards[card].lines
  now = after.cards[card].lines
  was.size == now.size and every at in 0..was.size { is_same_line(before, was[at], after, now[at]) }
}

internal fn is_same_line(before: Order, was: Line, after: Order, now: Line) -> Bool {
  text = before.text_in(was, was.ink)
  text == after.text_in(now, now.ink) and (text is none or was.ink == now.ink)
}
