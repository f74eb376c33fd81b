// A variant of a revised order has some of its recounted cards back at their approved numbers.
// plans.stet plans those too, to see that neither fewer cards nor extra ones add to the price.
import ./costs { Plan }
import ./orders { Card, Order }
import ./revisions { carries_over, is_same_card, only_the_design_matters }
import ./runs { cards_from }
import ./terms { changes_nothing, differ_only_in_numbers, is_lowered, same_prices, same_quantities }

// The cards whose extra ones a variant leaves out, in the order of the cards.
internal type LeftOut = List<Text>

// Each card that is left out by itself doubles the planning.
const max_separate_extras = 4

internal fn lowered_cards(order: Order, revised: Order) -> List<Text> {
  claim every card: Text { result.has(card) == is_lowered(order, revised, card) }

  order.cards.keys().filter(card => revised.cards[card].ordered < order.cards[card].ordered)
}

// Extra cards are those that runs yield beyond the number ordered. This returns the cards whose
// numbers are raised only by extra ones from the approved runs.
internal fn extra_cards(order: Order, approved: Plan, revised: Order) -> List<Text> {
  claim if same_quantities(order.cards, revised.cards) { succeeds and result.is_empty() }

  order.cards.keys().filter(card => {
    wanted = revised.cards[card].ordered
    wanted > order.cards[card].ordered
      and wanted - order.work.finished_count(card) <= cards_from(order, approved.runs, card)
  })
}

// Returns each choice of one or more of the cards. A choice comes after all that include it, since
// its plan is held against theirs.
internal fn ways_to_leave_out(extras: [Text]) -> List<LeftOut> {
  claim if extras.is_empty() { result.is_empty() }

  if extras.size > max_separate_extras { return [extras] }

  var ways = List<LeftOut>()
  for card in extras { ways = ways.map(way => way + [card]) + [[card]] + ways }
  ways
}

internal fn with_approved_numbers(order: Order, revised: Order, names: [Text]) -> Order {
  proved require carries_over(order, revised, revised.work)
  claim differ_only_in_numbers(revised, result) and carries_over(order, result, result.work)
  claim every card: Text {
    result.cards.get(card)?.ordered
      == if names.has(card) {
        order.cards.get(card)?.ordered
      } else {
        revised.cards.get(card)?.ordered
      }
  }

  // With `..revised`, the planning would read the fee, and couldn't be proved to ignore it.
  Order { wording, layouts, press, work, .. } = revised
  variant = Order {
    wording,
    cards: restore_numbers(order, revised.cards, names),
    layouts,
    press,
    work,
  }

  proof only_the_design_matters(order, revised, variant, work)
  variant
}

fn restore_numbers(order: Order, take cards: Map<Text, Card>, names: [Text]) -> Map<Text, Card> {
  for name in names { cards[name].ordered = order.cards[name].ordered }
  cards
}

internal fn is_unchanged(order: Order, revised: Order) -> Bool {
  proved require same_prices(order, revised)
  claim result == changes_nothing(order, revised)

  order.layouts == revised.layouts
    and revised.cards.all((name, _) => order.cards.has(name))
    and order.cards.all((name, card) => {
      revised.cards.get(name)?.ordered == card.ordered and is_same_card(order, revised, name)
    })
}
