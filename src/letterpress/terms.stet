// The terms that the claims are stated in. They only read the data, and call none of the code that
// they judge.
import ./orders { Line, Order, Plate, Stack }

pub spec fn lines_of(order: Order, card: Text) -> [Line] {
  if order.cards.get(card) is some(found) { found.lines } else { [] }
}

// The text that a line shows in an ink.
pub spec fn mark(order: Order, line: Line, ink: Text) -> Text? {
  text = try order.wording.get(line.phrase)
  if line.ink != ink or text.is_blank() { none } else { text }
}

// `new_ink` now puts on the card just what `ink` did, in the same places.
pub spec fn same_image(before: Order, ink: Text, after: Order, new_ink: Text, card: Text) -> Bool {
  was = lines_of(before, card)
  now = lines_of(after, card)
  was.size == now.size
    and every at in 0..was.size { mark(before, was[at], ink) == mark(after, now[at], new_ink) }
}

// The plate that was made has just the image that its layout now needs in `ink`.
pub spec fn plate_serves(before: Order, plate: Plate, after: Order, ink: Text) -> Bool {
  layout = before.layouts.get(plate.layout) else return false
  every card, _ in layout.cards { same_image(before, plate.ink, after, ink, card) }
}

// The card shows the same words in the same colors.
pub spec fn same_card(before: Order, after: Order, card: Text) -> Bool {
  was = lines_of(before, card)
  now = lines_of(after, card)
  was.size == now.size and every at in 0..was.size {
    mark(before, was[at], was[at].ink) == mark(after, now[at], was[at].ink)
      and mark(before, was[at], now[at].ink) == mark(after, now[at], now[at].ink)
  }
}

// All that has been printed on the stack's copies of the card is still right.
pub spec fn right_so_far(before: Order, stack: Stack, after: Order, card: Text) -> Bool {
  not stack.spoiled_cards.has(card)
    and every ink in stack.printed { same_image(before, ink, after, ink, card) }
}
