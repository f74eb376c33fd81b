// Draws orders and changes for the model workshop.
import random { Rng }
import ../amounts { Money }
import ../changes { Add, Change, Recolor, Recount, Reword }
import ../orders { Card, Copies, Layout, Line, Order, Plate, Press, Stack }
import ../quotes { quote }
import ../samples { pick }
import ../spoilage { Hundredths, Spoilage }
import ./model { image, inks, wanted_design }

const phrases: List<Text> = ["names", "venue", "date"]
const texts: List<Text> = ["one", "two", "three", ""]

pub fn draw_design(edit rng: Rng) -> Order {
  spoilage = Spoilage { setup_sheets: rng.below(3), percent: Hundredths.units(rng.below(2500)) }
  press = Press { setup_price: Money.units(rng.below(900)), impression_price: 0.25, spoilage }
  var order = Order { wording: Map(), cards: Map(), layouts: Map(), press }
  for phrase in phrases { order.wording[phrase] = pick(edit rng, texts) }
  for number in 0..=rng.below(3) {
    order.layouts["layout {number}"] = Layout {
      cards: Map(),
      plate_price: Money.units(rng.below(2000)),
      sheet_price: Money.units(rng.below(200)),
    }
  }

  for number in 0..=rng.below(4) {
    var lines = List<Line>()
    for _ in 0..rng.below(4) {
      lines.push(Line { phrase: pick(edit rng, phrases), ink: pick(edit rng, inks) })
    }

    order.cards["card {number}"] = Card { ordered: rng.below(20), lines }
    for _ in 0..=rng.below(2) {
      layout = pick(edit rng, order.layouts.keys())
      order.layouts[layout].cards["card {number}"] = 1 + rng.below(3)
    }
  }

  order
}

// Each card has a phrase of its own for each line, and most cards are on several layouts.
pub fn draw_shared_cards(edit rng: Rng, count: Size = 3) -> Order {
  spoilage = Spoilage { setup_sheets: rng.below(9), percent: 4 }
  press = Press { setup_price: Money.units(rng.below(3000)), impression_price: 0.35, spoilage }
  var order = Order { wording: Map(), cards: Map(), layouts: Map(), press }
  for card in 0..count {
    lines =
      List.filled_by(2, line => Line { phrase: "{card}.{line}", ink: pick(edit rng, inks[..2]) })
    for line in lines { order.wording[line.phrase] = line.phrase }
    order.cards["card {card}"] = Card { ordered: 20 + rng.below(130), lines }
  }

  for number in 0..3 {
    var cards = Map<Text, Copies>()
    for card in 0..count {
      if card % 3 == number or rng.below(2) == 0 { cards["card {card}"] = 1 + rng.below(4) }
    }

    order.layouts["layout {number}"] = Layout {
      cards,
      plate_price: Money.units(rng.below(6000)),
      sheet_price: Money.units(200 + rng.below(100)),
    }
  }

  order
}

// Each card is in one ink, and each stack has had one pass. So some of its cards only need cutting.
pub fn draw_half_printed(edit rng: Rng) -> Order {
  var order = draw_shared_cards(edit rng)
  for name in order.cards.keys() { order.cards[name].lines.truncate(1) }
  for layout in order.layouts.keys() {
    for ink in inks.filter(ink => not image(order, layout, ink).is_empty()) {
      order.work.plates.push(Plate { layout, ink })
      if rng.below(3) == 0 { continue }
      order.work.stacks["{ink} {layout}"] = Stack { layout, sheets: rng.below(90), printed: [ink] }
    }
  }

  order
}

// Makes all of the plates for some layouts, and prints with them.
pub fn do_some_work(edit rng: Rng, edit order: Order) {
  for layout in order.layouts.keys() {
    if rng.below(4) == 0 { continue }
    used = inks.filter(ink => not image(order, layout, ink).is_empty())
    for ink in used {
      order.work.plates.push_unique(Plate { layout, ink })
      order.work.retired_plates.retain(plate => plate != Plate { layout, ink })
    }

    for _ in 0..rng.below(3) {
      name = "stack {order.work.stacks.size}"
      printed = used.filter(_ => rng.below(2) == 0)
      order.work.stacks[name] = Stack { layout, sheets: rng.below(20), printed }
    }

    for card in order.layouts[layout].cards.keys() {
      if rng.below(2) == 0 { order.work.finished[card] = rng.below(25) }
    }
  }
}

pub fn draw_fee(edit rng: Rng) -> Money {
  if rng.below(3) == 0 { 0 } else { Money.units(rng.below(5000)) }
}

pub fn draw_change(edit rng: Rng, order: Order) -> Change {
  card = pick(edit rng, order.cards.keys())
  if rng.below(4) == 0 { return :recount(Recount { card, ordered: rng.below(30) }) }

  lines = order.cards[card].lines
  if lines.is_empty() or rng.below(2) == 0 {
    phrase = pick(edit rng, order.wording.keys())
    return :reword(Reword { phrase, text: pick(edit rng, texts) })
  }

  line = lines[rng.below(lines.size)]
  var recolor = Recolor { to: pick(edit rng, inks) }
  if rng.below(2) == 0 { recolor.card = card }
  if rng.below(2) == 0 { recolor.phrase = line.phrase }
  if rng.below(4) > 0 { recolor.from = line.ink }
  :recolor(recolor)
}

// `design` is the order with any earlier adds, whose phrases and layouts this one may use.
fn draw_add(edit rng: Rng, design: Order) -> Add {
  card = "card {design.cards.size}"
  layout = pick(edit rng, design.layouts.keys())
  var add = Add { card, ordered: rng.below(20), lines: [], layout, copies: 1 + rng.below(3) }
  if rng.below(2) == 0 { add.wording[card] = pick(edit rng, texts) }
  for _ in 0..rng.below(3) {
    phrase = pick(edit rng, design.wording.keys() + add.wording.keys())
    add.lines.push(Line { phrase, ink: pick(edit rng, inks) })
  }

  if rng.below(3) == 0 {
    add.layout = "layout {design.layouts.size}"
    add.plate_price = Money.units(rng.below(2000))
    add.sheet_price = Money.units(rng.below(200))
  }

  add
}

pub fn draw_changes(edit rng: Rng, order: Order) -> List<Change> {
  var changes = List<Change>()
  for _ in 0..rng.below(6) {
    changes.push(
      if rng.below(4) == 0 {
        :add(draw_add(edit rng, wanted_design(order, changes)))
      } else {
        draw_change(edit rng, order)
      }
    )
  }

  changes
}

// Takes each line off, or moves it to the other of the first two inks.
pub fn one_line_changes(order: Order) -> List<Change> {
  order.cards.values().flat_map(card => card.lines).flat_map(line => [
    Change.reword(Reword { phrase: line.phrase, text: "" }),
    Change.recolor(Recolor {
      phrase: line.phrase,
      to: inks[if line.ink == inks[0] { 1 } else { 0 }],
    }),
  ])
}

// Raises up to four cards within what the approved runs yield. A fifth is left, lowered or raised
// past that.
pub fn draw_recounts(edit rng: Rng, order: Order) -> (List<Recount>, List<Change>) {
  var extras = List<Recount>(), others = List<Change>()
  for card, count in quote(order, []).cards {
    most_extra = count.usable + count.planned - count.ordered
    if most_extra > 0 and extras.size < 4 {
      extras.push(Recount { card, ordered: count.ordered + 1 + rng.below(most_extra) })
    } else if rng.below(3) > 0 {
      ordered = if rng.below(3) > 0 {
        rng.below(count.ordered)
      } else {
        count.ordered + most_extra + 9
      }

      others.push(:recount(Recount { card, ordered }))
    }
  }

  (extras, others)
}
