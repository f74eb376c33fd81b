// The changes that a couple can ask for, and what they do to the design.
import json { Json }
import ./orders { Card, Line, Order }
import ./spelling { prints_alike }
import ./terms { same_quantities, same_terms }
import ./validation { validate_inks }

pub type Change = reword(Reword) | recolor(Recolor)

pub Change is Json { tag = :member("change") }

// Gives a phrase new text, on every card that prints it. Blank text takes it off those cards.
pub data Reword { phrase: Text, text: Text }

// Moves lines to the ink `to`. It takes each line that matches all of the other fields that are
// given. `from` is a line's approved ink, so two changes that are sent together can swap two inks.
pub data Recolor { to: Text, from: Text? = none, card: Text? = none, phrase: Text? = none }

// Changes are numbered from 1.
pub type ChangeError = unknown_phrase(number: Int, phrase: Text) | matches_no_line(number: Int)

pub ChangeError is Shown {
  fn text(self) -> Text {
    match self {
      :unknown_phrase(number, phrase) => "change {number}: '{phrase}' isn't in the wording"
      :matches_no_line(number) => "change {number}: no line of the approved order matches"
    }
  }
}

// Returns the changed design, with no work completed. Where changes overlap, the last one wins.
internal fn redesign(approved: Order, changes: [Change]) -> Order {
  claim if succeeds { same_terms(approved, result) }

  var wording = approved.wording, cards = approved.cards, inks = approved.named_inks()
  for at, change in changes {
    match change {
      :reword(Reword { phrase, text }) => {
        original = approved.wording.get(phrase) else fail ChangeError.unknown_phrase(at + 1, phrase)
        wording[phrase] = text_to_print(original, text)
      }
      :recolor(recolor) => {
        if not recolor.apply(approved, edit cards) { fail ChangeError.matches_no_line(at + 1) }
        inks.push(recolor.to)
      }
    }
  }

  validate_inks(inks)
  Order { wording, cards, layouts: approved.layouts, press: approved.press }
}

// Text that prints the same mustn't spoil a plate.
fn text_to_print(original: Str, requested: Str) -> Text {
  if prints_alike(original, requested) { original } else { requested }
}

// Returns whether any line matched.
fn Recolor.apply(self, approved: Order, edit cards: Map<Text, Card>) -> Bool {
  claim same_quantities(old cards, cards)

  var matched = false
  for name, card in approved.cards {
    for at, line in card.lines {
      if not @matches(name, line) { continue }
      cards[name].lines[at].ink = @to
      matched = true
    }
  }

  matched
}

fn Recolor.matches(self, card: Str, line: Line) -> Bool {
  (@from is none or @from == line.ink)
    and (@card is none or @card == card)
    and (@phrase is none or @phrase == line.phrase)
}
