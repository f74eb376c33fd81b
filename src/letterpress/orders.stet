// An approved order as the studio supplies it: the wording, the layouts and the work completed.
import json { Json }
import ./amounts { Count, Price }
import ./spelling { prints_nothing }
import ./spoilage { Spoilage }
import ./terms { layout_uses_ink, mark, names_ink, uses_ink }

// Phrases, cards, layouts, stacks and inks all go by names that the studio chooses.
pub data Order {
  // The text of each phrase, such as "venue". Any number of cards may print a phrase.
  wording: Map<Text, Text>,
  cards: Map<Text, Card>,
  layouts: Map<Text, Layout>,
  press: Press,
  work: Work = Work {},
  // A flat fee for the desk work of one submission of changes.
  handling_fee: Price = 0,
}

pub Order is Json

pub data Card { ordered: Count, lines: List<Line> }

// One place on a card, where a phrase is printed in an ink.
pub data Line { phrase: Text, ink: Text }

pub type Copies = Int where it >= 1

// The cards that share a sheet, and how many copies of each are cut from it.
pub data Layout { cards: Map<Text, Copies>, plate_price: Price, sheet_price: Price }

// A setup puts one plate on the press, and an impression is one pass of one sheet.
pub data Press { setup_price: Price, impression_price: Price, spoilage: Spoilage }

// A plate prints all that one layout has in one ink.
pub data Plate { layout: Text, ink: Text }

pub data Work {
  // The plates that have been made, and are correct.
  plates: List<Plate> = [],
  // The plates that an earlier change spoiled or gave to another ink, and that haven't been remade.
  retired_plates: List<Plate> = [],
  stacks: Map<Text, Stack> = Map(),
  // How many of each card are printed, cut and correct. These are no longer part of any stack.
  finished: Map<Text, Count> = Map(),
}

// Good, uncut sheets of one layout that have all been through the same passes.
pub data Stack {
  layout: Text,
  sheets: Count,
  printed: List<Text>,
  // The cards on these sheets that an earlier change spoiled.
  spoiled_cards: List<Text> = [],
}

// Returns what a line puts on the plate for an ink. A line with no text needs no plate.
internal fn Order.text_in(self, line: Line, ink: Str) -> Str? {
  text = @wording[line.phrase]
  if line.ink == ink and not prints_nothing(text) { text } else { none }
}

// Returns the inks that a card needs, in the order of its lines.
internal fn Order.card_inks(self, card: Text) -> List<Text> {
  claim every ink: Text { result.has(ink) == uses_ink(self, card, ink) }

  var inks = List<Text>()
  lines = @cards[card].lines
  for at, line in lines {
    invariant every ink: Text {
      inks.has(ink) == any done in lines[..at] { mark(self, done, ink) is not none }
    }

    if @text_in(line, line.ink) is not none { inks.push_unique(line.ink) }
  }

  inks
}

// Returns the inks that a layout needs a plate for.
internal fn Order.layout_inks(self, layout: Text) -> Set<Text> {
  claim every ink: Text { result.has(ink) == layout_uses_ink(self, layout, ink) }

  Set.of(@layouts[layout].cards.keys().flat_map(card => @card_inks(card)))
}

// Returns the ink of every line, plate and pass, with repeats.
internal fn Order.named_inks(self) -> List<Text> {
  claim every ink: Text { result.has(ink) == names_ink(self, ink) }

  @cards.values().flat_map(card => card.lines.map(line => line.ink))
    + (@work.plates + @work.retired_plates).map(plate => plate.ink)
    + @work.stacks.values().flat_map(stack => stack.printed)
}

internal fn Work.finished_count(self, card: Str) -> Count { @finished.get(card) else 0 }
