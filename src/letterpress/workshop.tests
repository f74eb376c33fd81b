// Carries quotes out in a model workshop, a sheet at a time, and reads the cards that come out. The
// model shares only data types with the library.
import random { Rng }
import ./amounts { Money }
import ./changes { Add, Change, Recolor, Recount, Reword }
import ./orders { Card, Copies, Layout, Line, Order, Plate, Press, Stack }
import ./plans
import ./quotes { Quote, quote }
import ./runs { Run }
import ./searching { search }
import ./spoilage { Hundredths, Spoilage }
import ./tracing { Pass }

const phrases: List<Text> = ["names", "venue", "date"]
const texts: List<Text> = ["one", "two", "three", ""]
const inks: List<Text> = ["gold", "navy", "red"]

fn pick(edit rng: Rng, names: [Text]) -> Text { names[rng.below(names.size)] }

fn draw_fee(edit rng: Rng) -> Money {
  if rng.below(3) == 0 { 0 } else { Money.units(rng.below(5000)) }
}

fn draw_design(edit rng: Rng) -> Order {
  spoilage = Spoilage { setup_sheets: rng.below(3), percent: Hundredths.units(rng.below(2500)) }
  press = Press { setup_price: Money.units(rng.below(900)), impression_price: 0.25, spoilage }
  var order = Order { wording: Map(), cards: Map(), layouts: Map(), press }
  for phrase in phrases { order.wording[phrase] = pick(edit rng, texts) }
  for number in 0..=rng.below(3) {
    order.layouts["layout {number}"] = Layout {
      cards: Map(),
      plate_price: Money.units(rng.below(2000)),
      sheet_price: Money.units(rng.below(200)),
    }
  }

  for number in 0..=rng.below(4) {
    var lines = List<Line>()
    for _ in 0..rng.below(4) {
      lines.push(Line { phrase: pick(edit rng, phrases), ink: pick(edit rng, inks) })
    }

    order.cards["card {number}"] = Card { ordered: rng.below(20), lines }
    for _ in 0..=rng.below(2) {
      layout = pick(edit rng, order.layouts.keys())
      order.layouts[layout].cards["card {number}"] = 1 + rng.below(3)
    }
  }

  order
}

// Makes all of the plates for some layouts, and prints with them.
fn do_some_work(edit rng: Rng, edit order: Order) {
  for layout in order.layouts.keys() {
    if rng.below(4) == 0 { continue }
    used = inks.filter(ink => not image(order, layout, ink).is_empty())
    for ink in used {
      order.work.plates.push_unique(Plate { layout, ink })
      order.work.retired_plates.retain(plate => plate != Plate { layout, ink })
    }

    for _ in 0..rng.below(3) {
      name = "stack {order.work.stacks.size}"
      printed = used.filter(_ => rng.below(2) == 0)
      order.work.stacks[name] = Stack { layout, sheets: rng.below(20), printed }
    }

    for card in order.layouts[layout].cards.keys() {
      if rng.below(2) == 0 { order.work.finished[card] = rng.below(25) }
    }
  }
}

fn draw_change(edit rng: Rng, order: Order) -> Change {
  card = pick(edit rng, order.cards.keys())
  if rng.below(4) == 0 { return :recount(Recount { card, ordered: rng.below(30) }) }

  lines = order.cards[card].lines
  if lines.is_empty() or rng.below(2) == 0 {
    phrase = pick(edit rng, order.wording.keys())
    return :reword(Reword { phrase, text: pick(edit rng, texts) })
  }

  line = lines[rng.below(lines.size)]
  var recolor = Recolor { to: pick(edit rng, inks) }
  if rng.below(2) == 0 { recolor.card = card }
  if rng.below(2) == 0 { recolor.phrase = line.phrase }
  if rng.below(4) > 0 { recolor.from = line.ink }
  :recolor(recolor)
}

// `design` is the order with any earlier adds, whose phrases and layouts this one may use.
fn draw_add(edit rng: Rng, design: Order) -> Add {
  card = "card {design.cards.size}"
  layout = pick(edit rng, design.layouts.keys())
  var add = Add { card, ordered: rng.below(20), lines: [], layout, copies: 1 + rng.below(3) }
  if rng.below(2) == 0 { add.wording[card] = pick(edit rng, texts) }
  for _ in 0..rng.below(3) {
    phrase = pick(edit rng, design.wording.keys() + add.wording.keys())
    add.lines.push(Line { phrase, ink: pick(edit rng, inks) })
  }

  if rng.below(3) == 0 {
    add.layout = "layout {design.layouts.size}"
    add.plate_price = Money.units(rng.below(2000))
    add.sheet_price = Money.units(rng.below(200))
  }

  add
}

fn draw_changes(edit rng: Rng, order: Order) -> List<Change> {
  var changes = List<Change>()
  for _ in 0..rng.below(6) {
    changes.push(
      if rng.below(4) == 0 {
        :add(draw_add(edit rng, wanted_design(order, changes)))
      } else {
        draw_change(edit rng, order)
      }
    )
  }

  changes
}

fn wanted_design(order: Order, changes: [Change]) -> Order {
  var wanted = order
  for change in changes {
    match change {
      :reword(reword) => wanted.wording[reword.phrase] = reword.text
      :recount(recount) => wanted.cards[recount.card].ordered = recount.ordered
      :add(add) => {
        for phrase, text in add.wording { wanted.wording[phrase] = text }
        wanted.cards[add.card] = Card { ordered: add.ordered, lines: add.lines }
        if (add.plate_price, add.sheet_price) is (some(plate_price), some(sheet_price)) {
          wanted.layouts[add.layout] = Layout { cards: Map(), plate_price, sheet_price }
        }

        wanted.layouts[add.layout].cards[add.card] = add.copies
      }
      :recolor(recolor) => for name, card in order.cards {
        for at, line in card.lines {
          if recolor.card is some(only) and only != name { continue }
          if recolor.phrase is some(only) and only != line.phrase { continue }
          if recolor.from is some(only) and only != line.ink { continue }
          wanted.cards[name].lines[at].ink = recolor.to
        }
      }
    }
  }

  wanted
}

// A plate is a list of reliefs, and a sheet is the list of marks that plates have left on it.
data Relief { layout: Text, card: Text, line: Int, text: Text }
data Mark { relief: Relief, ink: Text }

fn image(order: Order, layout: Str, ink: Str) -> List<Relief> {
  var reliefs = List<Relief>()
  found = order.layouts.get(layout) else return reliefs
  for card, _ in found.cards {
    for at, line in order.cards[card].lines {
      text = order.wording[line.phrase]
      if line.ink == ink and text != "" { reliefs.push(Relief { layout, card, line: at, text }) }
    }
  }

  reliefs
}

fn marks(order: Order, layout: Str, passes: [Text]) -> List<Mark> {
  passes.flat_map(ink => image(order, layout, ink).map(relief => Mark { relief, ink }))
}

fn reads_right(wanted: Order, layout: Str, sheet: [Mark], card: Str) -> Bool {
  cut_out(sheet, card) == cut_out(marks(wanted, layout, inks), card)
}

fn cut_out(sheet: [Mark], card: Str) -> List<Mark> {
  sheet.filter(mark => mark.relief.card == card).sorted_by(mark => mark.relief.line)
}

// How many correct cards came out, and what they cost.
data Delivery { made: Map<Text, Int>, bill: Money }

// Makes the plates and follows the runs. `racks` has what is really on each stack's sheets, from
// the design as it was when they were printed. `stacks` says which of their cards are written off.
fn carry_out(
  order: Order,
  wanted: Order,
  racks: Map<Text, List<Mark>>,
  stacks: Map<Text, Stack>,
  plates: [Plate],
  runs: [Run],
) -> Delivery {
  var shelf = plates_on_hand(order)
  var made = Map<Text, Int>(), set_up = Set<Plate>(), bill: Money = 0
  for plate in plates {
    // No plate is paid for if the workshop has one just like it.
    expect not shelf.has(image(wanted, plate.layout, plate.ink))
    shelf.push(image(wanted, plate.layout, plate.ink))
    bill += wanted.layouts[plate.layout].plate_price
  }

  for run in runs {
    layout = layout_of(order, run)
    earlier_marks = if run.paper is :stack(name) { copy racks[name] } else { List<Mark>() }
    if run.paper is :blank(_) { bill += wanted.layouts[layout].sheet_price * run.sheets }

    var sheets = run.sheets
    for ink in run.inks {
      expect shelf.has(image(wanted, layout, ink))
      if set_up.add(Plate { layout, ink }) { bill += order.press.setup_price }
      bill += order.press.impression_price * sheets
      sheets = survive_pass(order.press.spoilage, sheets)
    }

    sheet = earlier_marks + marks(wanted, layout, run.inks)
    for card, copies in wanted.layouts[layout].cards {
      is_written_off = run.paper is :stack(name) and stacks[name].spoiled_cards.has(card)
      if reads_right(wanted, layout, sheet, card) and not is_written_off {
        made.get_or_insert(card, 0) += copies * sheets
      }
    }
  }

  Delivery { made, bill }
}

fn plates_on_hand(order: Order) -> List<List<Relief>> {
  order.work.plates.map(plate => image(order, plate.layout, plate.ink))
}

fn layout_of(order: Order, run: Run) -> Text {
  match run.paper {
    :blank(name) => name
    :stack(name) => order.work.stacks[name].layout
  }
}

// The press wastes a sheet whenever it has wasted less than its share.
fn survive_pass(spoilage: Spoilage, sheets: Int) -> Int {
  var good = 0, wasted = 0
  for fed in 1..=sheets - spoilage.setup_sheets {
    if wasted * 10_000 < fed * spoilage.percent.units { wasted += 1 } else { good += 1 }
  }

  good
}

fn expect_order_filled(order: Order, wanted: Order, racks: Map<Text, List<Mark>>, quoted: Quote) {
  Delivery { made, bill } = carry_out(
    order, wanted, racks, quoted.revised.work.stacks, quoted.plan.plates, quoted.plan.runs,
  )
  expect quoted.plan.cost.total == bill
  expect quoted.revised.cards == wanted.cards and quoted.revised.layouts == wanted.layouts
  for layout, found in wanted.layouts {
    for card, _ in found.cards {
      is_correct = reads_right(wanted, layout, marks(order, layout, inks), card)
      usable = if is_correct { order.work.finished.get(card) else 0 } else { 0 }
      printed = made.get(card) else 0
      expect usable + printed >= wanted.cards[card].ordered
      expect quoted.cards[card].approved == (order.cards.get(card)?.ordered else 0)
      expect quoted.cards[card].usable == usable and quoted.cards[card].planned == printed
      expect is_correct != quoted.alterations.any(altered => altered.card == card)
    }
  }
}

// Sticks to the approved runs, without the passes that would print nothing, and makes any plates
// that they lack. If that finishes the order, the quote mustn't cost more. It may differ from a
// fresh plan only by being cheaper, and only then or after a recount to fewer or to extra cards.
fn expect_no_dearer(order: Order, wanted: Order, racks: Map<Text, List<Mark>>, quoted: Quote) {
  approved = quote(order, [])
  var runs = approved.plan.runs, plates = List<Plate>()
  for edit run in runs {
    layout = layout_of(order, run)
    run.inks.retain(ink => not image(wanted, layout, ink).is_empty())
    for ink in run.inks {
      if not plates_on_hand(order).has(image(wanted, layout, ink)) {
        plates.push_unique(Plate { layout, ink })
      }
    }
  }

  kept = carry_out(order, wanted, racks, quoted.revised.work.stacks, plates, runs)
  fresh = quote(quoted.revised, []).plan
  is_enough =
    quoted.cards.all((name, card) => card.usable + (kept.made.get(name) else 0) >= card.ordered)
  if is_enough { expect quoted.plan.cost.total <= kept.bill }
  has_fewer_or_extra = approved.cards.any((name, was) => {
    ordered = quoted.cards[name].ordered
    ordered != was.ordered and ordered <= was.usable + was.planned
  })

  if is_enough or has_fewer_or_extra {
    // A plan that beat the search stays, even if the fresh plan then saves more by cutting stacks.
    expect quoted.plan == fresh or quoted.plan.cost.total < search(quoted.revised).cost.total
  } else {
    expect quoted.plan == fresh
  }
}

// Leaves out each layout's runs in turn, and cuts every stack that then has no pass. If that
// finishes the order, the quote mustn't cost more.
fn expect_cutting_is_no_cheaper(
  order: Order,
  wanted: Order,
  racks: Map<Text, List<Mark>>,
  quoted: Quote,
) {
  for layout, _ in wanted.layouts {
    var runs = quoted.plan.runs.filter(run => layout_of(order, run) != layout)
    for name, stack in order.work.stacks {
      if runs.any(run => run.paper == :stack(name) and not run.inks.is_empty()) { continue }
      runs.retain(run => run.paper != :stack(name))
      runs.push(Run { paper: :stack(name), inks: [], sheets: stack.sheets })
    }

    plates = quoted.plan.plates.filter(plate => plate.layout != layout)
    cut = carry_out(order, wanted, racks, quoted.revised.work.stacks, plates, runs)
    if quoted.cards.all((name, card) => card.usable + (cut.made.get(name) else 0) >= card.ordered) {
      expect quoted.plan.cost.total <= cut.bill
    }
  }
}

// Sends the same changes again, without the recounts of the cards that end up with fewer.
fn expect_fewer_is_no_dearer(order: Order, changes: [Change], quoted: Quote) {
  others = changes.filter(change => {
    change is not :recount(Recount { card, .. })
      or quoted.cards[card].ordered >= order.cards[card].ordered
  })

  larger = quote(order, others)
  expect quoted.plan.cost.total <= larger.plan.cost.total and quoted.price <= larger.price
}

// Sends the same changes for the order without its fee. The fee comes once on top of that price,
// unless every card reads as it did and no more are wanted. Nothing else differs.
fn expect_one_fee(order: Order, wanted: Order, changes: [Change], quoted: Quote) {
  is_free = wanted.layouts.all((layout, found) => found.cards.all((card, _) => {
    wanted.cards[card].ordered <= (order.cards.get(card)?.ordered else 0)
      and reads_right(wanted, layout, marks(order, layout, inks), card)
  }))

  handling_fee: Money = if is_free { 0 } else { order.handling_fee }
  plain = quote(Order { ..order, handling_fee: 0 }, changes)
  expect plain.price == max(plain.plan.cost.total - plain.already_covered, 0)
  expect quoted == Quote {
    ..plain,
    price: plain.price + handling_fee,
    handling_fee,
    revised: Order { ..plain.revised, handling_fee: order.handling_fee },
  }
}

// A plate is blamed if no ink has a use for its image, and a pass if it left wrong marks on a card.
fn expect_traced(order: Order, wanted: Order, quoted: Quote) {
  useless = order.work.plates.filter(plate => {
    inks.all(ink => image(wanted, plate.layout, ink) != image(order, plate.layout, plate.ink))
  })

  outdated = order.work.plates.filter(plate => {
    image(wanted, plate.layout, plate.ink) != image(order, plate.layout, plate.ink)
  })

  expect Set.of(quoted.alterations.flat_map(found => found.spoiled_plates)) == Set.of(useless)
  expect Set.of(quoted.alterations.flat_map(found => found.reinked_plates))
    == Set.of(outdated).difference(Set.of(useless))

  var wrong = Set<(Text, Pass)>()
  for name, stack in order.work.stacks {
    for ink in stack.printed {
      printed = marks(order, stack.layout, [ink])
      needed = marks(wanted, stack.layout, [ink])
      for card, _ in wanted.cards {
        if cut_out(printed, card) != cut_out(needed, card) and not stack.spoiled_cards.has(card) {
          wrong.add((card, Pass { stack: name, ink }))
        }
      }
    }
  }

  blamed =
    quoted.alterations.flat_map(found => found.spoiled_passes.map(pass => (found.card, pass)))
  expect Set.of(blamed) == wrong
  for name, stack in order.work.stacks {
    written_off = blamed.filter(((_, pass)) => pass.stack == name).map(((card, _)) => card)
    expect Set.of(quoted.revised.work.stacks[name].spoiled_cards)
      == Set.of(stack.spoiled_cards + written_off)
  }

  ever_made = order.work.plates + order.work.retired_plates
  expect quoted.remade_plates == quoted.plan.plates.filter(plate => ever_made.has(plate))
}

test "over three rounds of changes, each quote delivers correct cards at its cost" (seed: u32) {
  var rng = random.new(seed), order = draw_design(edit rng), racks = Map<Text, List<Mark>>()
  order.handling_fee = draw_fee(edit rng)
  for _ in 0..3 {
    do_some_work(edit rng, edit order)
    for name, stack in order.work.stacks {
      if not racks.has(name) { racks[name] = marks(order, stack.layout, stack.printed) }
    }

    changes = draw_changes(edit rng, order)
    wanted = wanted_design(order, changes)
    quoted = quote(order, changes)
    expect_order_filled(order, wanted, racks, quoted)
    expect_no_dearer(order, wanted, racks, quoted)
    expect_fewer_is_no_dearer(order, changes, quoted)
    expect_cutting_is_no_cheaper(order, wanted, racks, quoted)
    expect_one_fee(order, wanted, changes, quoted)
    expect_traced(order, wanted, quoted)

    expect quoted.already_covered == quote(order, []).plan.cost.total
    expect quote(order, changes + changes.filter(change => change is not :add(_))) == quoted
    expect quoted.revised.work
      == quote(order, changes.filter(change => change is not :recount(_))).revised.work
    if quoted.alterations.is_empty()
        and quoted.cards.all((_, card) => card.ordered <= card.approved) {
      expect quoted.price == 0
    }

    if quoted.cards.all((_, card) => card.shortfall == 0) { expect quoted.plan.runs == [] }
    order = quoted.revised
  }
}

// Each card has a phrase of its own for each line, and most cards are on several layouts.
fn draw_shared_cards(edit rng: Rng, count: Size = 3) -> Order {
  spoilage = Spoilage { setup_sheets: rng.below(9), percent: 4 }
  press = Press { setup_price: Money.units(rng.below(3000)), impression_price: 0.35, spoilage }
  var order = Order { wording: Map(), cards: Map(), layouts: Map(), press }
  for card in 0..count {
    lines =
      List.filled_by(2, line => Line { phrase: "{card}.{line}", ink: pick(edit rng, inks[..2]) })
    for line in lines { order.wording[line.phrase] = line.phrase }
    order.cards["card {card}"] = Card { ordered: 20 + rng.below(130), lines }
  }

  for number in 0..3 {
    var cards = Map<Text, Copies>()
    for card in 0..count {
      if card % 3 == number or rng.below(2) == 0 { cards["card {card}"] = 1 + rng.below(4) }
    }

    order.layouts["layout {number}"] = Layout {
      cards,
      plate_price: Money.units(rng.below(6000)),
      sheet_price: Money.units(200 + rng.below(100)),
    }
  }

  order
}

// Takes each line off, or moves it to the other of the first two inks.
fn one_line_changes(order: Order) -> List<Change> {
  order.cards.values().flat_map(card => card.lines).flat_map(line => [
    Change.reword(Reword { phrase: line.phrase, text: "" }),
    Change.recolor(Recolor {
      phrase: line.phrase,
      to: inks[if line.ink == inks[0] { 1 } else { 0 }],
    }),
  ])
}

test "where layouts share cards, no change costs more than keeping to the approved runs" (
  seed: u32,
) {
  var rng = random.new(seed), order = draw_shared_cards(edit rng), racks = Map<Text, List<Mark>>()
  if rng.below(2) == 0 { do_some_work(edit rng, edit order) }
  for name, stack in order.work.stacks { racks[name] = marks(order, stack.layout, stack.printed) }
  for change in one_line_changes(order) {
    wanted = wanted_design(order, [change])
    quoted = quote(order, [change])
    expect_order_filled(order, wanted, racks, quoted)
    expect_no_dearer(order, wanted, racks, quoted)
  }
}

test "where layouts share cards, ordering fewer never raises the price" (seed: u32) {
  var rng = random.new(seed), order = draw_shared_cards(edit rng), racks = Map<Text, List<Mark>>()
  if rng.below(2) == 0 { do_some_work(edit rng, edit order) }
  for name, stack in order.work.stacks { racks[name] = marks(order, stack.layout, stack.printed) }
  order.handling_fee = draw_fee(edit rng)
  for change in one_line_changes(order) {
    changes = [change] + order.cards.map((card, found) => {
      Change.recount(Recount { card, ordered: found.ordered + 5 - rng.below(25) })
    })

    wanted = wanted_design(order, changes)
    quoted = quote(order, changes)
    expect_order_filled(order, wanted, racks, quoted)
    expect_no_dearer(order, wanted, racks, quoted)
    expect_fewer_is_no_dearer(order, changes, quoted)
    expect_one_fee(order, wanted, changes, quoted)
  }
}

test "where layouts share cards, the extra ones are free beside an unrelated change" (seed: u32) {
  var rng = random.new(seed), order = draw_shared_cards(edit rng)
  if rng.below(2) == 0 { do_some_work(edit rng, edit order) }
  order.cards["backing"] = Card { ordered: 0, lines: [] }
  order.layouts["backings"] = Layout {
    cards: Map.of_pairs([("backing", 1)]),
    plate_price: 0,
    sheet_price: 1,
  }

  backings = Change.recount(Recount { card: "backing", ordered: 1000 })
  for card, count in quote(order, []).cards {
    extras = Change.recount(Recount { card, ordered: count.usable + count.planned })
    expect quote(order, [extras]).price == 0
    expect quote(order, [extras, backings]).price <= 1000
  }
}

// Raises up to four cards within what the approved runs yield. A fifth is left, lowered or raised
// past that.
fn draw_recounts(edit rng: Rng, order: Order) -> (List<Recount>, List<Change>) {
  var extras = List<Recount>(), others = List<Change>()
  for card, count in quote(order, []).cards {
    most_extra = count.usable + count.planned - count.ordered
    if most_extra > 0 and extras.size < 4 {
      extras.push(Recount { card, ordered: count.ordered + 1 + rng.below(most_extra) })
    } else if rng.below(3) > 0 {
      ordered = if rng.below(3) > 0 {
        rng.below(count.ordered)
      } else {
        count.ordered + most_extra + 9
      }

      others.push(:recount(Recount { card, ordered }))
    }
  }

  (extras, others)
}

// Quotes the other changes with each choice of the extras. Where one choice's plan yields the cards
// of a larger choice, the larger one mustn't cost more.
fn expect_free_extras(order: Order, others: [Change], extras: [Recount]) {
  var choices: List<List<Recount>> = [[]]
  for extra in extras { choices.append(choices.map(chosen => chosen + [extra])) }
  quotes = choices.map(chosen => quote(order, others + chosen.map(extra => Change.recount(extra))))
  for at, fewer in quotes {
    for other_at, more in quotes {
      if choices[at].all(extra => choices[other_at].has(extra))
          and fewer.cards.all(
            (name, card) => card.usable + card.planned >= more.cards[name].ordered
          ) {
        expect more.plan.cost.total <= fewer.plan.cost.total
        expect more.price - more.handling_fee <= fewer.price - fewer.handling_fee
      }
    }
  }
}

test "extra cards that both plans yield are free, whichever are sent together" (seed: u32) {
  var rng = random.new(seed), order = draw_shared_cards(edit rng, 5)
  if rng.below(2) == 0 { do_some_work(edit rng, edit order) }
  (extras, others) = draw_recounts(edit rng, order)
  changes = one_line_changes(order)
  expect_free_extras(order, others + [changes[rng.below(changes.size)]], extras)
}

// Each card is in one ink, and each stack has had one pass. So some of its cards only need cutting.
fn draw_half_printed(edit rng: Rng) -> Order {
  var order = draw_shared_cards(edit rng)
  for name in order.cards.keys() { order.cards[name].lines.truncate(1) }
  for layout in order.layouts.keys() {
    for ink in inks.filter(ink => not image(order, layout, ink).is_empty()) {
      order.work.plates.push(Plate { layout, ink })
      if rng.below(3) == 0 { continue }
      order.work.stacks["{ink} {layout}"] = Stack { layout, sheets: rng.below(90), printed: [ink] }
    }
  }

  order
}

test "no layout's runs are paid for when cutting the stacks would do" (seed: u32) {
  var rng = random.new(seed), order = draw_half_printed(edit rng), racks = Map<Text, List<Mark>>()
  for name, stack in order.work.stacks { racks[name] = marks(order, stack.layout, stack.printed) }
  expect_cutting_is_no_cheaper(order, order, racks, quote(order, []))
  for _ in 0..3 {
    card = pick(edit rng, order.cards.keys())
    changes = [draw_change(edit rng, order), :recount(Recount { card, ordered: rng.below(200) })]
    wanted = wanted_design(order, changes)
    quoted = quote(order, changes)
    expect_order_filled(order, wanted, racks, quoted)
    expect_no_dearer(order, wanted, racks, quoted)
    expect_cutting_is_no_cheaper(order, wanted, racks, quoted)
  }
}

fn cost_without_stacks(take order: Order) -> Money {
  order.work.stacks.clear()
  plans.plan(order).cost.total
}

test "a plan never costs more than ignoring the stacks would" (seed: u32) {
  var rng = random.new(seed)
  for _ in 0..3 {
    var order = draw_design(edit rng)
    for _ in 0..2 { do_some_work(edit rng, edit order) }
    quoted = quote(order, [draw_change(edit rng, order)])
    expect quoted.already_covered <= cost_without_stacks(order)
    expect quoted.plan.cost.total <= cost_without_stacks(quoted.revised)
  }
}
