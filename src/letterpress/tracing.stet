// Explains a quote, by tracing each altered line to the completed work that it spoils.
import ./orders { Line, Order, Plate }
import ./revisions { ink_served, is_same_line }
import ./spelling { prints_nothing }

// A line of a card that will print differently. Several may spoil the same plate or pass.
pub data Alteration {
  card: Text,
  phrase: Text,
  was: Print,
  now: Print,
  spoiled_plates: List<Plate>,
  // The plates that printed this line, and can print it in its new ink as they are.
  reinked_plates: List<Plate>,
  spoiled_passes: List<Pass>,
}

pub data Print { text: Text, ink: Text }

// A pass that a stack has already had.
pub data Pass { stack: Text, ink: Text }

internal fn alterations(before: Order, after: Order) -> List<Alteration> {
  spoiled = Set.of(before.work.plates.filter(plate => ink_served(before, plate, after) is none))
  var found = List<Alteration>()
  for name, card in after.cards {
    for at, line in card.lines {
      was = earlier_print(before, after, name, at) else continue
      now = print_of(after, line)
      plates = before.work.plates.filter(plate => after.layouts[plate.layout].cards.has(name))
      found.push(Alteration {
        card: name,
        phrase: line.phrase,
        spoiled_plates: plates.filter(
          plate => spoiled.has(plate) and (was.uses(plate.ink) or now.uses(plate.ink))
        ),
        reinked_plates: plates.filter(plate => not spoiled.has(plate) and was.uses(plate.ink)),
        spoiled_passes: passes_over(before, after, name)
          .filter(pass => was.uses(pass.ink) or now.uses(pass.ink)),
        was,
        now,
      })
    }
  }

  found
}

// Returns what a card's line printed before, or none if it prints the same now. A new card's lines
// were blank.
fn earlier_print(before: Order, after: Order, card: Text, at: Size) -> Print? {
  line = after.cards[card].lines[at]
  if before.cards.get(card) is some(approved) {
    old_line = approved.lines[at]
    if is_same_line(before, old_line, after, line) { none } else { print_of(before, old_line) }
  } else {
    if after.text_in(line, line.ink) is none { none } else { Print { text: "", ink: line.ink } }
  }
}

fn print_of(order: Order, line: Line) -> Print {
  Print { text: order.wording[line.phrase], ink: line.ink }
}

fn Print.uses(self, ink: Str) -> Bool { @ink == ink and not prints_nothing(@text) }

// Returns the passes that the unfinished, unspoiled copies of a card have had.
fn passes_over(before: Order, after: Order, card: Text) -> List<Pass> {
  var passes = List<Pass>()
  for name, stack in before.work.stacks {
    if not after.layouts[stack.layout].cards.has(card) or stack.spoiled_cards.has(card) { continue }
    for ink in stack.printed { passes.push_unique(Pass { stack: name, ink }) }
  }

  passes
}
