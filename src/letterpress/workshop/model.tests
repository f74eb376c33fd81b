// A model workshop, which carries out runs a sheet at a time and reads the cards that come out. It
// shares only data types with the library, so keep it from calling any of the library's functions.
import ../amounts { Money }
import ../changes { Change }
import ../orders { Card, Layout, Order, Plate, Stack }
import ../runs { Run }
import ../spoilage { Spoilage }

// The only inks that the model knows.
pub const inks: List<Text> = ["gold", "navy", "red"]

// A plate is a list of reliefs, and a sheet is the list of marks that plates have left on it.
pub data Relief { layout: Text, card: Text, line: Int, text: Text }
pub data Mark { relief: Relief, ink: Text }

pub fn image(order: Order, layout: Str, ink: Str) -> List<Relief> {
  var reliefs = List<Relief>()
  found = order.layouts.get(layout) else return reliefs
  for card, _ in found.cards {
    for at, line in order.cards[card].lines {
      text = order.wording[line.phrase]
      if line.ink == ink and text != "" { reliefs.push(Relief { layout, card, line: at, text }) }
    }
  }

  reliefs
}

pub fn marks(order: Order, layout: Str, passes: [Text]) -> List<Mark> {
  passes.flat_map(ink => image(order, layout, ink).map(relief => Mark { relief, ink }))
}

pub fn reads_right(wanted: Order, layout: Str, sheet: [Mark], card: Str) -> Bool {
  cut_out(sheet, card) == cut_out(marks(wanted, layout, inks), card)
}

pub fn cut_out(sheet: [Mark], card: Str) -> List<Mark> {
  sheet.filter(mark => mark.relief.card == card).sorted_by(mark => mark.relief.line)
}

// The order with the changes made to its design, and its work as it was.
pub fn wanted_design(order: Order, changes: [Change]) -> Order {
  var wanted = order
  for change in changes {
    match change {
      :reword(reword) => wanted.wording[reword.phrase] = reword.text
      :recount(recount) => wanted.cards[recount.card].ordered = recount.ordered
      :add(add) => {
        for phrase, text in add.wording { wanted.wording[phrase] = text }
        wanted.cards[add.card] = Card { ordered: add.ordered, lines: add.lines }
        if (add.plate_price, add.sheet_price) is (some(plate_price), some(sheet_price)) {
          wanted.layouts[add.layout] = Layout { cards: Map(), plate_price, sheet_price }
        }

        wanted.layouts[add.layout].cards[add.card] = add.copies
      }
      :recolor(recolor) => for name, card in order.cards {
        for at, line in card.lines {
          if recolor.card is some(only) and only != name { continue }
          if recolor.phrase is some(only) and only != line.phrase { continue }
          if recolor.from is some(only) and only != line.ink { continue }
          wanted.cards[name].lines[at].ink = recolor.to
        }
      }
    }
  }

  wanted
}

// `racks` has what is really on each stack's sheets, from the design as it was when they were
// printed.
pub data Workshop { order: Order, racks: Map<Text, List<Mark>> }

pub fn Workshop.new(order: Order) -> Workshop {
  var workshop = Workshop { order, racks: Map() }
  workshop.take_on(order)
  workshop
}

// Goes on to a later state of the order. Only its new stacks are printed from its design.
pub fn Workshop.take_on(edit self, order: Order) {
  @order = order
  for name, stack in order.work.stacks {
    if not @racks.has(name) { @racks[name] = marks(order, stack.layout, stack.printed) }
  }
}

// How many correct cards came out, and what they cost.
pub data Delivery { made: Map<Text, Int>, bill: Money }

// Makes the plates and follows the runs. `stacks` says which of their cards are written off.
pub fn Workshop.carry_out(
  self,
  wanted: Order,
  stacks: Map<Text, Stack>,
  plates: [Plate],
  runs: [Run],
) -> Delivery {
  Workshop { order, racks } = self
  var shelf = plates_on_hand(order)
  var made = Map<Text, Int>(), set_up = Set<Plate>(), bill: Money = 0
  for plate in plates {
    // No plate is paid for if the workshop has one just like it.
    expect not shelf.has(image(wanted, plate.layout, plate.ink))
    shelf.push(image(wanted, plate.layout, plate.ink))
    bill += wanted.layouts[plate.layout].plate_price
  }

  for run in runs {
    layout = layout_under(order, run)
    earlier_marks = if run.paper is :stack(name) { copy racks[name] } else { List<Mark>() }
    if run.paper is :blank(_) { bill += wanted.layouts[layout].sheet_price * run.sheets }

    var sheets = run.sheets
    for ink in run.inks {
      expect shelf.has(image(wanted, layout, ink))
      if set_up.add(Plate { layout, ink }) { bill += order.press.setup_price }
      bill += order.press.impression_price * sheets
      sheets = survive_pass(order.press.spoilage, sheets)
    }

    sheet = earlier_marks + marks(wanted, layout, run.inks)
    for card, copies in wanted.layouts[layout].cards {
      is_written_off = run.paper is :stack(name) and stacks[name].spoiled_cards.has(card)
      if reads_right(wanted, layout, sheet, card) and not is_written_off {
        made.get_or_insert(card, 0) += copies * sheets
      }
    }
  }

  Delivery { made, bill }
}

pub fn plates_on_hand(order: Order) -> List<List<Relief>> {
  order.work.plates.map(plate => image(order, plate.layout, plate.ink))
}

pub fn layout_under(order: Order, run: Run) -> Text {
  match run.paper {
    :blank(name) => name
    :stack(name) => order.work.stacks[name].layout
  }
}

// The press wastes a sheet whenever it has wasted less than its share.
fn survive_pass(spoilage: Spoilage, sheets: Int) -> Int {
  var good = 0, wasted = 0
  for fed in 1..=sheets - spoilage.setup_sheets {
    if wasted * 10_000 < fed * spoilage.percent.units { wasted += 1 } else { good += 1 }
  }

  good
}
