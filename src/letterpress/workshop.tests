// Carries quotes out in a model workshop, a sheet at a time, and reads the cards that come out. The
// model shares only data types with the library.
import random { Rng }
import ./amounts { Money }
import ./changes { Change, Recolor, Reword }
import ./orders { Card, Layout, Line, Order, Plate, Press, Stack }
import ./plans
import ./quotes { Quote, quote }
import ./spoilage { Hundredths, Spoilage }
import ./tracing { Pass }

const phrases: List<Text> = ["names", "venue", "date"]
const texts: List<Text> = ["one", "two", "three", ""]
const inks: List<Text> = ["gold", "navy", "red"]

fn pick(edit rng: Rng, names: [Text]) -> Text { names[rng.below(names.size)] }

fn draw_design(edit rng: Rng) -> Order {
  spoilage = Spoilage { setup_sheets: rng.below(3), percent: Hundredths.units(rng.below(2500)) }
  press = Press { setup_price: Money.units(rng.below(900)), impression_price: 0.25, spoilage }
  var order = Order { wording: Map(), cards: Map(), layouts: Map(), press }
  for phrase in phrases { order.wording[phrase] = pick(edit rng, texts) }
  for number in 0..=rng.below(3) {
    order.layouts["layout {number}"] = Layout {
      cards: Map(),
      plate_price: Money.units(rng.below(2000)),
      sheet_price: Money.units(rng.below(200)),
    }
  }

  for number in 0..=rng.below(4) {
    var lines = List<Line>()
    for _ in 0..rng.below(4) {
      lines.push(Line { phrase: pick(edit rng, phrases), ink: pick(edit rng, inks) })
    }

    order.cards["card {number}"] = Card { ordered: rng.below(20), lines }
    for _ in 0..=rng.below(2) {
      layout = pick(edit rng, order.layouts.keys())
      order.layouts[layout].cards["card {number}"] = 1 + rng.below(3)
    }
  }

  order
}

// Makes all of the plates for some layouts, and prints with them.
fn do_some_work(edit rng: Rng, edit order: Order) {
  for layout in order.layouts.keys() {
    if rng.below(4) == 0 { continue }
    used = inks.filter(ink => not image(order, layout, ink).is_empty())
    for ink in used {
      order.work.plates.push_unique(Plate { layout, ink })
      order.work.retired_plates.retain(plate => plate != Plate { layout, ink })
    }

    for _ in 0..rng.below(3) {
      name = "stack {order.work.stacks.size}"
      printed = used.filter(_ => rng.below(2) == 0)
      order.work.stacks[name] = Stack { layout, sheets: rng.below(20), printed }
    }

    for card in order.layouts[layout].cards.keys() {
      if rng.below(2) == 0 { order.work.finished[card] = rng.below(25) }
    }
  }
}

fn draw_change(edit rng: Rng, order: Order) -> Change {
  card = pick(edit rng, order.cards.keys())
  lines = order.cards[card].lines
  if lines.is_empty() or rng.below(2) == 0 {
    return :reword(Reword { phrase: pick(edit rng, phrases), text: pick(edit rng, texts) })
  }

  line = lines[rng.below(lines.size)]
  var recolor = Recolor { to: pick(edit rng, inks) }
  if rng.below(2) == 0 { recolor.card = card }
  if rng.below(2) == 0 { recolor.phrase = line.phrase }
  if rng.below(4) > 0 { recolor.from = line.ink }
  :recolor(recolor)
}

fn wanted_design(order: Order, changes: [Change]) -> Order {
  var wanted = order
  for change in changes {
    match change {
      :reword(reword) => wanted.wording[reword.phrase] = reword.text
      :recolor(recolor) => for name, card in order.cards {
        for at, line in card.lines {
          if recolor.card is some(only) and only != name { continue }
          if recolor.phrase is some(only) and only != line.phrase { continue }
          if recolor.from is some(only) and only != line.ink { continue }
          wanted.cards[name].lines[at].ink = recolor.to
        }
      }
    }
  }

  wanted
}

// A plate is a list of reliefs, and a sheet is the list of marks that plates have left on it.
data Relief { layout: Text, card: Text, line: Int, text: Text }
data Mark { relief: Relief, ink: Text }

fn image(order: Order, layout: Str, ink: Str) -> List<Relief> {
  var reliefs = List<Relief>()
  for card, _ in order.layouts[layout].cards {
    for at, line in order.cards[card].lines {
      text = order.wording[line.phrase]
      if line.ink == ink and text != "" { reliefs.push(Relief { layout, card, line: at, text }) }
    }
  }

  reliefs
}

fn marks(order: Order, layout: Str, passes: [Text]) -> List<Mark> {
  passes.flat_map(ink => image(order, layout, ink).map(relief => Mark { relief, ink }))
}

fn reads_right(wanted: Order, layout: Str, sheet: [Mark], card: Str) -> Bool {
  cut_out(sheet, card) == cut_out(marks(wanted, layout, inks), card)
}

fn cut_out(sheet: [Mark], card: Str) -> List<Mark> {
  sheet.filter(mark => mark.relief.card == card).sorted_by(mark => mark.relief.line)
}

// Follows the plan, checks its cost, and returns how many correct cards it made. `racks` has what
// is really on each stack's sheets, from the design as it was when they were printed.
fn carry_out(
  order: Order,
  wanted: Order,
  racks: Map<Text, List<Mark>>,
  quoted: Quote,
) -> Map<Text, Int> {
  var shelf = order.work.plates.map(plate => image(order, plate.layout, plate.ink))
  var made = Map<Text, Int>(), set_up = Set<Plate>(), bill: Money = 0
  for plate in quoted.plan.plates {
    // No plate is paid for if the workshop has one just like it.
    expect not shelf.has(image(wanted, plate.layout, plate.ink))
    shelf.push(image(wanted, plate.layout, plate.ink))
    bill += order.layouts[plate.layout].plate_price
  }

  for run in quoted.plan.runs {
    (layout, earlier_marks) = match run.paper {
      :blank(name) => (copy name, List<Mark>())
      :stack(name) => (copy order.work.stacks[name].layout, copy racks[name])
    }

    if run.paper is :blank(_) { bill += order.layouts[layout].sheet_price * run.sheets }

    var sheets = run.sheets
    for ink in run.inks {
      expect shelf.has(image(wanted, layout, ink))
      if set_up.add(Plate { layout, ink }) { bill += order.press.setup_price }
      bill += order.press.impression_price * sheets
      sheets = survive_pass(order.press.spoilage, sheets)
    }

    sheet = earlier_marks + marks(wanted, layout, run.inks)
    for card, copies in order.layouts[layout].cards {
      is_written_off =
        run.paper is :stack(name) and quoted.revised.work.stacks[name].spoiled_cards.has(card)
      if reads_right(wanted, layout, sheet, card) and not is_written_off {
        made.get_or_insert(card, 0) += copies * sheets
      }
    }
  }

  expect quoted.plan.cost.total == bill
  made
}

// The press wastes a sheet whenever it has wasted less than its share.
fn survive_pass(spoilage: Spoilage, sheets: Int) -> Int {
  var good = 0, wasted = 0
  for fed in 1..=sheets - spoilage.setup_sheets {
    if wasted * 10_000 < fed * spoilage.percent.units { wasted += 1 } else { good += 1 }
  }

  good
}

fn expect_order_filled(order: Order, wanted: Order, quoted: Quote, made: Map<Text, Int>) {
  for layout, found in order.layouts {
    for card, _ in found.cards {
      is_correct = reads_right(wanted, layout, marks(order, layout, inks), card)
      usable = if is_correct { order.work.finished.get(card) else 0 } else { 0 }
      printed = made.get(card) else 0
      expect usable + printed >= order.cards[card].ordered
      expect quoted.cards[card].usable == usable and quoted.cards[card].planned == printed
      expect is_correct != quoted.alterations.any(altered => altered.card == card)
    }
  }
}

// A plate is blamed if no ink has a use for its image, and a pass if it left wrong marks on a card.
fn expect_traced(order: Order, wanted: Order, quoted: Quote) {
  useless = order.work.plates.filter(plate => {
    inks.all(ink => image(wanted, plate.layout, ink) != image(order, plate.layout, plate.ink))
  })

  outdated = order.work.plates.filter(plate => {
    image(wanted, plate.layout, plate.ink) != image(order, plate.layout, plate.ink)
  })

  expect Set.of(quoted.alterations.flat_map(found => found.spoiled_plates)) == Set.of(useless)
  expect Set.of(quoted.alterations.flat_map(found => found.reinked_plates))
    == Set.of(outdated).difference(Set.of(useless))

  var wrong = Set<(Text, Pass)>()
  for name, stack in order.work.stacks {
    for ink in stack.printed {
      printed = marks(order, stack.layout, [ink])
      needed = marks(wanted, stack.layout, [ink])
      for card, _ in order.cards {
        if cut_out(printed, card) != cut_out(needed, card) and not stack.spoiled_cards.has(card) {
          wrong.add((card, Pass { stack: name, ink }))
        }
      }
    }
  }

  blamed =
    quoted.alterations.flat_map(found => found.spoiled_passes.map(pass => (found.card, pass)))
  expect Set.of(blamed) == wrong

  ever_made = order.work.plates + order.work.retired_plates
  expect quoted.remade_plates == quoted.plan.plates.filter(plate => ever_made.has(plate))
}

test "over three rounds of changes, each quote delivers correct cards at its cost" (seed: u32) {
  var rng = random.new(seed), order = draw_design(edit rng), racks = Map<Text, List<Mark>>()
  for _ in 0..3 {
    do_some_work(edit rng, edit order)
    for name, stack in order.work.stacks {
      if not racks.has(name) { racks[name] = marks(order, stack.layout, stack.printed) }
    }

    changes = List.filled_by(rng.below(4), _ => draw_change(edit rng, order))
    wanted = wanted_design(order, changes)
    quoted = quote(order, changes)
    expect_order_filled(order, wanted, quoted, carry_out(order, wanted, racks, quoted))
    expect_traced(order, wanted, quoted)

    expect quoted.already_covered == quote(order, []).plan.cost.total
    expect quoted.plan == quote(quoted.revised, []).plan
    expect quoted.price == max(quoted.plan.cost.total - quoted.already_covered, 0)
    expect quote(order, changes + changes) == quoted
    if quoted.alterations.is_empty() { expect quoted.price == 0 }
    if quoted.cards.all((_, card) => card.shortfall == 0) { expect quoted.plan.runs == [] }
    order = quoted.revised
  }
}

fn cost_without_stacks(take order: Order) -> Money {
  order.work.stacks.clear()
  plans.plan(order).cost.total
}

test "a plan never costs more than ignoring the stacks would" (seed: u32) {
  var rng = random.new(seed)
  for _ in 0..3 {
    var order = draw_design(edit rng)
    for _ in 0..2 { do_some_work(edit rng, edit order) }
    quoted = quote(order, [draw_change(edit rng, order)])
    expect quoted.already_covered <= cost_without_stacks(order)
    expect quoted.plan.cost.total <= cost_without_stacks(quoted.revised)
  }
}
