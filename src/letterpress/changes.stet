// The changes that a couple can ask for, and what they do to the design.
part proofs/changes

import json { Json }
import ./amounts { Count, Price, add }
import ./orders { Card, Copies, Layout, Line, Order, Work }
import ./spelling { prints_alike }
import ./terms { has_one_name_per_ink, lines_of, same_prices, same_quantities }
import ./validation { validate_inks }

pub type Change = reword(Reword) | recolor(Recolor) | recount(Recount) | add(Add)

pub Change is Json { tag = :member("change") }

// Gives a phrase new text, on every card that prints it. Blank text takes it off those cards.
pub data Reword { phrase: Text, text: Text }

// Moves lines to the ink `to`. It takes each line that matches all of the other fields that are
// given. `from` is a line's approved ink, so two changes that are sent together can swap two inks.
pub data Recolor { to: Text, from: Text? = none, card: Text? = none, phrase: Text? = none }

// Sets how many of a card are ordered.
pub data Recount { card: Text, ordered: Count }

// Adds a card. With both prices it begins a new layout, and with neither it takes spare room on
// one that exists. `wording` gives new phrases only, and `lines` may also use the order's.
pub data Add {
  card: Text,
  ordered: Count,
  wording: Map<Text, Text> = Map(),
  lines: List<Line>,
  layout: Text,
  copies: Copies,
  plate_price: Price? = none,
  sheet_price: Price? = none,
}

// Changes are numbered from 1.
pub type ChangeError =
  | unknown_phrase(number: Int, phrase: Text)
  | unknown_card(number: Int, card: Text)
  | unknown_layout(number: Int, layout: Text)
  | matches_no_line(number: Int)
  | unknown_name(number: Int, name: Text)
  | phrase_taken(number: Int, phrase: Text)
  | card_taken(number: Int, card: Text)
  | layout_taken(number: Int, layout: Text)
  | only_one_price(number: Int, layout: Text)

pub ChangeError is Shown {
  fn text(self) -> Text {
    match self {
      :unknown_phrase(number, phrase) => "change {number}: '{phrase}' isn't in the wording"
      :unknown_card(number, card) => "change {number}: the approved order has no card '{card}'"
      :unknown_layout(number, layout) =>
        "change {number}: there is no layout '{layout}', and a new one needs its prices"
      :matches_no_line(number) => "change {number}: no line of the approved order matches"
      :unknown_name(number, name) =>
        "change {number}: no line of the approved order matches '{name}'"
      :phrase_taken(number, phrase) => "change {number}: there is already a phrase '{phrase}'"
      :card_taken(number, card) => "change {number}: there is already a card '{card}'"
      :layout_taken(number, layout) =>
        "change {number}: there is already a layout '{layout}', so it takes no prices"
      :only_one_price(number, layout) =>
        "change {number}: give layout '{layout}' both plate_price and sheet_price, or neither"
    }
  }
}

// The design has every change that was asked for, and no other.
pub spec fn is_as_requested(approved: Order, changes: [Change], revised: Order) -> Bool {
  has_requested_wording(approved, changes, revised.wording)
    and has_requested_inks(approved, changes, revised.cards)
    and has_requested_numbers(approved, changes, revised.cards)
    and has_requested_new_lines(approved, changes, revised.cards)
    and has_requested_layouts(approved, changes, revised.layouts)
}

spec fn has_requested_wording(
  approved: Order,
  changes: [Change],
  wording: Map<Text, Text>,
) -> Bool {
  every phrase: Text {
    if approved.wording.get(phrase) is some(original)
        and requested_text(changes, phrase) is some(text)
        and not prints_alike(original, text) {
      wording.get(phrase) == text
    } else {
      wording.get(phrase) == (approved.wording.get(phrase) else added_text(changes, phrase))
    }
  }
}

// The text of the phrase's last rewording, if it has one.
spec fn requested_text(changes: [Change], phrase: Text) -> Text? {
  claim if result is some(text) { text.size <= Size.max_items() }

  last = try changes.last()
  if last is :reword(reword) and reword.phrase == phrase { return reword.text }
  requested_text(changes[..changes.size - 1], phrase)
}

// The text that an add gives the phrase, if one does.
spec fn added_text(changes: [Change], phrase: Text) -> Text? {
  last = try changes.last()
  if last is :add(add) and add.wording.get(phrase) is some(text) { return text }
  added_text(changes[..changes.size - 1], phrase)
}

spec fn has_requested_inks(approved: Order, changes: [Change], cards: Map<Text, Card>) -> Bool {
  every name, was in approved.cards {
    cards.get(name) is some(now)
      and now.lines.size == was.lines.size
      and every at, line in was.lines {
        now.lines[at].phrase == line.phrase
          and now.lines[at].ink == requested_ink(changes, name, line)
      }
  }
}

// The ink of the last recoloring that takes the approved line, or else its approved ink.
spec fn requested_ink(changes: [Change], card: Text, line: Line) -> Text {
  last = changes.last() else return line.ink
  if last is :recolor(recolor) and takes_line(recolor, card, line) { return recolor.to }
  requested_ink(changes[..changes.size - 1], card, line)
}

spec fn takes_line(recolor: Recolor, card: Text, line: Line) -> Bool {
  (recolor.from else line.ink) == line.ink
    and (recolor.card else card) == card
    and (recolor.phrase else line.phrase) == line.phrase
}

spec fn has_requested_numbers(approved: Order, changes: [Change], cards: Map<Text, Card>) -> Bool {
  (every name: Text {
    cards.get(name)?.ordered == requested_number(approved, changes, name)
  })
    and every change in changes {
      if change is :recount(recount) { approved.cards.has(recount.card) }
    }
}

// The number of the card's last recount or of its add, or else its approved number.
spec fn requested_number(approved: Order, changes: [Change], card: Text) -> Count? {
  last = changes.last() else return approved.cards.get(card)?.ordered
  if last is :recount(recount) and recount.card == card { return recount.ordered }
  if last is :add(add) and add.card == card { return add.ordered }
  requested_number(approved, changes[..changes.size - 1], card)
}

spec fn has_requested_new_lines(
  approved: Order,
  changes: [Change],
  cards: Map<Text, Card>,
) -> Bool {
  every change in changes {
    if change is :add(add) {
      not approved.cards.has(add.card) and cards.get(add.card)?.lines == add.lines
    }
  }
}

spec fn has_requested_layouts(
  approved: Order,
  changes: [Change],
  layouts: Map<Text, Layout>,
) -> Bool {
  every name: Text {
    prices_of(layouts, name) == requested_prices(approved, changes, name) and every card: Text {
      copies_of(layouts, name, card) == requested_copies(approved, changes, name, card)
    }
  }
}

// The plate and sheet prices of the add that begins the layout, or else the approved ones.
spec fn requested_prices(approved: Order, changes: [Change], layout: Text) -> (Price, Price)? {
  last = changes.last() else return prices_of(approved.layouts, layout)
  if last is :add(add) and add.layout == layout and add.plate_price is some(plate_price) {
    return (plate_price, try add.sheet_price)
  }

  requested_prices(approved, changes[..changes.size - 1], layout)
}

// The copies that an add puts on the layout, or else the approved ones.
spec fn requested_copies(approved: Order, changes: [Change], layout: Text, card: Text) -> Copies? {
  last = changes.last() else return copies_of(approved.layouts, layout, card)
  if last is :add(add) and add.layout == layout and add.card == card { return add.copies }
  requested_copies(approved, changes[..changes.size - 1], layout, card)
}

spec fn prices_of(layouts: Map<Text, Layout>, name: Text) -> (Price, Price)? {
  layout = try layouts.get(name)
  (layout.plate_price, layout.sheet_price)
}

spec fn copies_of(layouts: Map<Text, Layout>, name: Text, card: Text) -> Copies? {
  layout = try layouts.get(name)
  layout.cards.get(card)
}

// Returns the order with the changed design, and no work completed.
internal fn redesign(approved: Order, changes: [Change]) -> Order {
  claim if succeeds { same_prices(approved, result) }
  claim if succeeds { is_as_requested(approved, changes, result) }
  claim if succeeds { has_one_name_per_ink(approved, result) }

  with_design(approved, apply_changes(approved, changes))
}

// The parts of an order that a change can alter.
data Design { wording: Map<Text, Text>, cards: Map<Text, Card>, layouts: Map<Text, Layout> }

fn with_design(order: Order, take design: Design) -> Order {
  Design { wording, cards, layouts } = take design
  Order { ..order, wording, cards, layouts, work: Work {} }
}

// Where changes overlap, the last one wins. This returns only the design, and so never reads the
// handling fee, which `fee_never_changes_the_plan` relies on.
fn apply_changes(approved: Order, changes: [Change]) -> Design {
  claim if succeeds {
    has_one_name_per_ink(approved, with_design(approved, result))
  }

  var wording = approved.wording, cards = approved.cards, layouts = approved.layouts
  var inks = approved.named_inks()
  for at, change in changes {
    invariant has_requested_wording(approved, changes[..at], wording)
    invariant has_requested_inks(approved, changes[..at], cards)
    invariant has_requested_numbers(approved, changes[..at], cards)
    invariant has_requested_new_lines(approved, changes[..at], cards)

    // Only an add changes the layouts, and it leaves the approved prices alone.
    invariant has_requested_layouts(approved, changes[..at], layouts)
    invariant every name, _ in approved.layouts {
      prices_of(layouts, name) == prices_of(approved.layouts, name)
    }

    invariant every name, card in cards {
      every line in card.lines { approved.cards.has(name) or inks.has(line.ink) }
    }

    invariant every name, card in approved.cards {
      every line in card.lines { inks.has(requested_ink(changes[..at], name, line)) }
    }

    match change {
      :reword(Reword { phrase, text }) => {
        original = approved.wording.get(phrase) else fail ChangeError.unknown_phrase(at + 1, phrase)
        wording[phrase] = text_to_print(original, text)
      }
      :recolor(recolor) => {
        if not recolor.apply(approved, edit cards) { fail recolor.refusal(at + 1, approved) }
        inks.push(recolor.to)
      }
      :recount(Recount { card, ordered }) => {
        if not approved.cards.has(card) { fail ChangeError.unknown_card(at + 1, card) }
        cards[card].ordered = ordered
      }
      :add(add) => {
        if cards.has(add.card) { fail ChangeError.card_taken(at + 1, add.card) }
        add.extend_wording(at + 1, edit wording)
        add.lay_out(at + 1, edit layouts)
        cards[add.card] = Card { ordered: add.ordered, lines: add.lines }
        inks.extend(add.lines.map(line => line.ink))
      }
    }
  }

  validate_inks(inks)
  prove every _, card in cards {
    every line in card.lines { inks.has(line.ink) }
  }

  Design { wording, cards, layouts }
}

// Text that prints the same mustn't spoil a plate.
fn text_to_print(original: Str, requested: Str) -> Text {
  if prints_alike(original, requested) { original } else { requested }
}

fn Add.extend_wording(self, number: Int, edit wording: Map<Text, Text>) fails ChangeError {
  claim if succeeds {
    every phrase: Text {
      wording.get(phrase) == (@wording.get(phrase) else (old wording).get(phrase))
        and not (@wording.has(phrase) and (old wording).has(phrase))
    }
  }

  for phrase, text in @wording {
    if wording.has(phrase) { fail :phrase_taken(number, phrase) }
    wording[phrase] = text
  }

  for line in @lines {
    if not wording.has(line.phrase) { fail :unknown_phrase(number, line.phrase) }
  }
}

fn Add.lay_out(self, number: Int, edit layouts: Map<Text, Layout>) fails ChangeError {
  claim if succeeds { is_laid_out(self, old layouts, layouts) }

  match (@plate_price, @sheet_price) {
    (some(plate_price), some(sheet_price)) => {
      if layouts.has(@layout) { fail :layout_taken(number, @layout) }
      layouts[@layout] = Layout { cards: Map(), plate_price, sheet_price }
    }
    (none, none) => if not layouts.has(@layout) { fail :unknown_layout(number, @layout) }
    else => fail :only_one_price(number, @layout)
  }

  layouts[@layout].cards[@card] = @copies
}

spec fn is_laid_out(add: Add, was: Map<Text, Layout>, now: Map<Text, Layout>) -> Bool {
  (every name: Text {
    if name == add.layout and add.plate_price is some(plate_price) {
      not was.has(name)
        and add.sheet_price is some(sheet_price)
        and prices_of(now, name) == (plate_price, sheet_price)
    } else {
      prices_of(now, name) == prices_of(was, name)
    }
  })
    and every name: Text {
      every card: Text {
        copies_of(now, name, card)
          == if name == add.layout and card == add.card {
            add.copies
          } else {
            copies_of(was, name, card)
          }
      }
    }
}

// Returns whether any line matched.
fn Recolor.apply(self, approved: Order, edit cards: Map<Text, Card>) -> Bool {
  claim same_quantities(old cards, cards)
  claim every name: Text {
    approved.cards.has(name) or cards.get(name) == (old cards).get(name)
  }

  claim every name, card in approved.cards {
    (old cards).get(name) is some(was)
      and cards.get(name) is some(now)
      and is_recolored(self, name, card.lines, was.lines, now.lines)
  }

  var matched = false
  for name, card in approved.cards {
    if @apply_to_card(name, card.lines, edit cards[name].lines) { matched = true }
  }

  matched
}

fn Recolor.apply_to_card(self, card: Text, approved: [Line], edit lines: List<Line>) -> Bool {
  claim is_recolored(self, card, approved, old lines, lines)

  var matched = false
  for at, line in approved {
    if not @matches(card, line) { continue }
    lines[at].ink = @to
    matched = true
  }

  matched
}

spec fn is_recolored(
  recolor: Recolor,
  card: Text,
  approved: [Line],
  was: [Line],
  now: [Line],
) -> Bool {
  now.size == was.size and every at in 0..was.size {
    is_taken = at < approved.size and takes_line(recolor, card, approved[at])
    now[at].phrase == was[at].phrase
      and now[at].ink == if is_taken { recolor.to } else { was[at].ink }
  }
}

// Says why no line matched. The name at fault may be one that only an add has.
fn Recolor.refusal(self, number: Int, approved: Order) -> ChangeError {
  if @card is some(card) and not approved.cards.has(card) { return :unknown_name(number, card) }
  if @phrase is some(phrase) and not approved.wording.has(phrase) {
    return :unknown_name(number, phrase)
  }

  if @from is some(ink) and not approved.named_inks().has(ink) { return :unknown_name(number, ink) }
  :matches_no_line(number)
}

fn Recolor.matches(self, card: Str, line: Line) -> Bool {
  (@from is none or @from == line.ink)
    and (@card is none or @card == card)
    and (@phrase is none or @phrase == line.phrase)
}
