// The changes that a couple can ask for, and what they do to the design.
import json { Json }
import ./amounts { Count }
import ./orders { Card, Line, Order }
import ./spelling { prints_alike }
import ./terms { has_one_name_per_ink, lines_of, names_ink, same_prices, same_quantities }
import ./validation { validate_inks }

pub type Change = reword(Reword) | recolor(Recolor) | recount(Recount)

pub Change is Json { tag = :member("change") }

// Gives a phrase new text, on every card that prints it. Blank text takes it off those cards.
pub data Reword { phrase: Text, text: Text }

// Moves lines to the ink `to`. It takes each line that matches all of the other fields that are
// given. `from` is a line's approved ink, so two changes that are sent together can swap two inks.
pub data Recolor { to: Text, from: Text? = none, card: Text? = none, phrase: Text? = none }

// Sets how many of a card are ordered.
pub data Recount { card: Text, ordered: Count }

// Changes are numbered from 1.
pub type ChangeError =
  | unknown_phrase(number: Int, phrase: Text)
  | unknown_card(number: Int, card: Text)
  | matches_no_line(number: Int)

pub ChangeError is Shown {
  fn text(self) -> Text {
    match self {
      :unknown_phrase(number, phrase) => "change {number}: '{phrase}' isn't in the wording"
      :unknown_card(number, card) => "change {number}: the approved order has no card '{card}'"
      :matches_no_line(number) => "change {number}: no line of the approved order matches"
    }
  }
}

// The design has every change that was asked for, and no other.
pub spec fn is_as_requested(approved: Order, changes: [Change], revised: Order) -> Bool {
  has_requested_wording(approved, changes, revised.wording)
    and has_requested_inks(approved, changes, revised.cards)
    and has_requested_numbers(approved, changes, revised.cards)
    and identical(approved.layouts, revised.layouts)
}

spec fn has_requested_wording(
  approved: Order,
  changes: [Change],
  wording: Map<Text, Text>,
) -> Bool {
  every phrase: Text {
    if approved.wording.get(phrase) is some(original)
        and requested_text(changes, phrase) is some(text)
        and not prints_alike(original, text) {
      wording.get(phrase) == text
    } else {
      wording.get(phrase) == approved.wording.get(phrase)
    }
  }
}

// The text of the phrase's last rewording, if it has one.
spec fn requested_text(changes: [Change], phrase: Text) -> Text? {
  last = try changes.last()
  if last is :reword(reword) and reword.phrase == phrase { return reword.text }
  requested_text(changes[..changes.size - 1], phrase)
}

spec fn has_requested_inks(approved: Order, changes: [Change], cards: Map<Text, Card>) -> Bool {
  every name, was in approved.cards {
    cards.get(name) is some(now)
      and now.lines.size == was.lines.size
      and every at, line in was.lines {
        now.lines[at].phrase == line.phrase
          and now.lines[at].ink == requested_ink(changes, name, line)
      }
  }
}

// The ink of the last recoloring that takes the approved line, or else its approved ink.
spec fn requested_ink(changes: [Change], card: Text, line: Line) -> Text {
  last = changes.last() else return line.ink
  if last is :recolor(recolor) and takes_line(recolor, card, line) { return recolor.to }
  requested_ink(changes[..changes.size - 1], card, line)
}

spec fn takes_line(recolor: Recolor, card: Text, line: Line) -> Bool {
  (recolor.from else line.ink) == line.ink
    and (recolor.card else card) == card
    and (recolor.phrase else line.phrase) == line.phrase
}

spec fn has_requested_numbers(approved: Order, changes: [Change], cards: Map<Text, Card>) -> Bool {
  every name: Text {
    cards.get(name)?.ordered == requested_number(approved, changes, name)
  }
}

// The number of the card's last recount, or else its approved number.
spec fn requested_number(approved: Order, changes: [Change], card: Text) -> Count? {
  last = changes.last() else return approved.cards.get(card)?.ordered
  if last is :recount(recount) and recount.card == card { return recount.ordered }
  requested_number(approved, changes[..changes.size - 1], card)
}

// Returns the changed design, with no work completed. Where changes overlap, the last one wins.
internal fn redesign(approved: Order, changes: [Change]) -> Order {
  claim if succeeds { same_prices(approved, result) }
  claim if succeeds { is_as_requested(approved, changes, result) }
  claim if succeeds { has_one_name_per_ink(approved, result) }

  var wording = approved.wording, cards = approved.cards, inks = approved.named_inks()
  for at, change in changes {
    invariant has_requested_wording(approved, changes[..at], wording)
    invariant has_requested_inks(approved, changes[..at], cards)
    invariant has_requested_numbers(approved, changes[..at], cards)
    invariant every ink: Text {
      if names_ink(approved, ink) { inks.has(ink) }
    }

    invariant every name, card in approved.cards {
      every line in card.lines { inks.has(requested_ink(changes[..at], name, line)) }
    }

    match change {
      :reword(Reword { phrase, text }) => {
        original = approved.wording.get(phrase) else fail ChangeError.unknown_phrase(at + 1, phrase)
        wording[phrase] = text_to_print(original, text)
      }
      :recolor(recolor) => {
        if not recolor.apply(approved, edit cards) { fail ChangeError.matches_no_line(at + 1) }
        inks.push(recolor.to)
      }
      :recount(Recount { card, ordered }) => {
        if not approved.cards.has(card) { fail ChangeError.unknown_card(at + 1, card) }
        cards[card].ordered = ordered
      }
    }
  }

  validate_inks(inks)
  Order { wording, cards, layouts: approved.layouts, press: approved.press }
}

// Text that prints the same mustn't spoil a plate.
fn text_to_print(original: Str, requested: Str) -> Text {
  if prints_alike(original, requested) { original } else { requested }
}

// Returns whether any line matched.
fn Recolor.apply(self, approved: Order, edit cards: Map<Text, Card>) -> Bool {
  claim same_quantities(old cards, cards)
  claim every name, card in approved.cards {
    (old cards).get(name) is some(was)
      and cards.get(name) is some(now)
      and is_recolored(self, name, card.lines, was.lines, now.lines)
  }

  var matched = false
  for name, card in approved.cards {
    if @apply_to_card(name, card.lines, edit cards[name].lines) { matched = true }
  }

  matched
}

fn Recolor.apply_to_card(self, card: Text, approved: [Line], edit lines: List<Line>) -> Bool {
  claim is_recolored(self, card, approved, old lines, lines)

  var matched = false
  for at, line in approved {
    if not @matches(card, line) { continue }
    lines[at].ink = @to
    matched = true
  }

  matched
}

spec fn is_recolored(
  recolor: Recolor,
  card: Text,
  approved: [Line],
  was: [Line],
  now: [Line],
) -> Bool {
  now.size == was.size and every at in 0..was.size {
    is_taken = at < approved.size and takes_line(recolor, card, approved[at])
    now[at].phrase == was[at].phrase
      and now[at].ink == if is_taken { recolor.to } else { was[at].ink }
  }
}

fn Recolor.matches(self, card: Str, line: Line) -> Bool {
  (@from is none or @from == line.ink)
    and (@card is none or @card == card)
    and (@phrase is none or @phrase == line.phrase)
}
