// One wedding's order at several stages, for the other tests to start from.
import json
import random { Rng }
import ./amounts { Count, Price }
import ./changes { Add, Change, Recolor, Recount, Reword }
import ./orders { Card, Layout, Line, Order, Plate, Press, Stack }
import ./runs { Run }
import ./spoilage { Percent, Spoilage }

pub const demo_json: [u8] = embed "../../demo/order.json"

pub fn card_of(ordered: Size, lines: [(Str, Str)]) -> Card {
  Card { ordered, lines: lines.map(((phrase, ink)) => Line { phrase, ink }) }
}

pub fn layout_of(cards: [(Str, Int)], plate_price: Price = 60, sheet_price: Price = 2) -> Layout {
  var layout = Layout { cards: Map(), plate_price, sheet_price }
  for (card, copies) in cards { layout.cards[card] = copies }
  layout
}

pub fn press_of(
  setup_price: Price,
  impression_price: Price,
  setup_sheets: Count,
  percent: Percent,
) -> Press {
  Press { setup_price, impression_price, spoilage: Spoilage { setup_sheets, percent } }
}

pub fn plate_of(layout: Str, ink: Str) -> Plate { Plate { layout, ink } }

pub fn plates_of(layout: Str, inks: [Text]) -> List<Plate> {
  inks.map(ink => plate_of(layout, ink))
}

pub fn with_fee(order: Order, handling_fee: Price) -> Order { Order { ..order, handling_fee } }

pub fn blank_run(layout: Str, inks: [Text], sheets: Count) -> Run {
  Run { paper: :blank(layout), inks, sheets }
}

pub fn stack_run(stack: Str, inks: [Text], sheets: Count) -> Run {
  Run { paper: :stack(stack), inks, sheets }
}

pub fn cut_run(stack: Str, sheets: Count) -> Run { stack_run(stack, [], sheets) }

pub fn reword(phrase: Str, text: Str) -> Change { :reword(Reword { phrase, text }) }

pub fn recolor_ink(from: Str, to: Str) -> Change { :recolor(Recolor { from, to }) }

pub fn recolor_phrase(phrase: Str, to: Str) -> Change { :recolor(Recolor { phrase, to }) }

pub fn recolor_line(card: Str, phrase: Str, to: Str) -> Change {
  :recolor(Recolor { card, phrase, to })
}

pub fn recount(card: Str, ordered: Size) -> Change { :recount(Recount { card, ordered }) }

// Thank-you notes with a phrase of their own, in spare room on a layout.
pub fn thanks_on(layout: Str, ink: Str) -> Add {
  Add {
    card: "thanks",
    ordered: 50,
    wording: Map.of_pairs([("thanks", "Thank you")]),
    lines: [Line { phrase: "thanks", ink }],
    layout,
    copies: 1,
  }
}

// The same notes in navy, on a new layout.
pub fn thanks_alone() -> Add {
  Add { ..thanks_on("notes", "navy"), plate_price: 60, sheet_price: 2 }
}

// The same notes as README.md adds them.
pub fn readme_thanks() -> Add {
  Add { ..thanks_alone(), ordered: 80, copies: 4, plate_price: 40, sheet_price: 1.5 }
}

// Table cards, in spare room beside the menus.
pub fn table_cards(ink: Str) -> Add {
  Add {
    card: "table card",
    ordered: 15,
    wording: Map.of_pairs([("welcome", "Welcome")]),
    lines: [Line { phrase: "welcome", ink }],
    layout: "menus",
    copies: 1,
  }
}

pub fn new_venue() -> Change { reword("venue", "Harbor House") }

// Invitations and reply cards share a sheet, and menus have their own. Nothing has been made yet.
pub fn approved() -> Order {
  Order {
    wording: Map.of_pairs([
      ("names", "Zoé & Sam"),
      ("venue", "The Old Mill"),
      ("rsvp", "Kindly reply"),
      ("dinner", "Trout"),
    ]),
    cards: Map.of_pairs([
      ("invitation", card_of(100, [("names", "gold"), ("venue", "navy")])),
      ("reply", card_of(100, [("rsvp", "navy")])),
      ("menu", card_of(120, [("names", "gold"), ("dinner", "navy")])),
    ]),
    layouts: Map.of_pairs([
      ("suite", layout_of([("invitation", 2), ("reply", 2)])),
      ("menus", layout_of([("menu", 4)])),
    ]),
    press: press_of(setup_price: 40, impression_price: 0.5, setup_sheets: 5, percent: 0),
  }
}

pub fn plated() -> Order {
  var order = approved()
  for layout in ["suite", "menus"] {
    for ink in ["gold", "navy"] { order.work.plates.push(plate_of(layout, ink)) }
  }

  order
}

// The menus are finished, and the shared sheets have had one of their two passes.
pub fn half_printed(ink: Str) -> Order {
  var order = plated()
  order.work.stacks["rack"] = Stack { layout: "suite", sheets: 55, printed: [ink] }
  order.work.finished["menu"] = 120
  order
}

pub fn completed() -> Order {
  var order = plated()
  for name, card in order.cards { order.work.finished[name] = card.ordered }
  order
}

// README.md's example. The invitations and replies are finished, and the menus have had their gold.
pub fn demo() -> Order { json.decode<Order>(demo_json) }

pub fn pick(edit rng: Rng, choices: [Text]) -> Text { choices[rng.below(choices.size)] }
