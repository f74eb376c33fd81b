// Refuses an order that contradicts itself. The rest of the library relies on its names resolving.
import ./orders { Order, Plate, Stack }
import ./spelling { ink_key, prints_nothing }
import ./terms { has_one_name_per_ink }

pub type OrderError =
  | unknown_phrase(card: Text, phrase: Text)
  | unknown_card(Text)
  | unknown_layout(Text)
  | card_on_no_layout(Text)
  | unnamed_ink
  | ink_spelled_two_ways(Text, Text)
  | plate_prints_nothing(Plate)
  | plate_listed_twice(Plate)
  | pass_without_plate(stack: Text, ink: Text)
  | card_not_on_stack(stack: Text, card: Text)
  | finished_without_plates(card: Text)

pub OrderError is Shown {
  fn text(self) -> Text {
    match self {
      :unknown_phrase(card, phrase) => "card '{card}' uses '{phrase}', which isn't in the wording"
      :unknown_card(card) => "there is no card '{card}'"
      :unknown_layout(layout) => "there is no layout '{layout}'"
      :card_on_no_layout(card) => "card '{card}' isn't on any layout"
      :unnamed_ink => "an ink's name is blank"
      :ink_spelled_two_ways(one, other) => "'{one}' and '{other}' are one ink, so spell them alike"
      :plate_prints_nothing(plate) =>
        "layout '{plate.layout}' has nothing for a '{plate.ink}' plate"
      :plate_listed_twice(plate) => "the '{plate.ink}' plate of '{plate.layout}' is listed twice"
      :pass_without_plate(stack, ink) => "stack '{stack}' has '{ink}', but no such plate was made"
      :card_not_on_stack(stack, card) => "stack '{stack}' has no card '{card}'"
      :finished_without_plates(card) => "card '{card}' is finished, but its plates weren't all made"
    }
  }
}

spec fn has_every_card_laid_out(order: Order) -> Bool {
  every card, _ in order.cards {
    any _, layout in order.layouts { layout.cards.has(card) }
  }
}

pub fn validate(order: Order) fails OrderError {
  claim if succeeds { has_every_card_laid_out(order) }
  claim if succeeds { has_one_name_per_ink(order, order) }
  claim if succeeds {
    every plate in order.work.plates { order.layouts.has(plate.layout) }
  }

  validate_design(order)
  validate_inks(order.named_inks())
  made = plates_ever_made(order)

  // Printed work has to have its plates listed, or an unchanged plate would be charged as new.
  for name, stack in order.work.stacks { validate_stack(order, name, stack, made) }
  for card, count in order.work.finished {
    if not order.cards.has(card) { fail :unknown_card(card) }
    if count > 0 and not could_print(order, card, made) { fail :finished_without_plates(card) }
  }
}

fn validate_design(order: Order) fails OrderError {
  claim if succeeds { has_every_card_laid_out(order) }

  for name, card in order.cards {
    if not order.layouts.any((_, layout) => layout.cards.has(name)) {
      fail :card_on_no_layout(name)
    }

    for line in card.lines {
      if not order.wording.has(line.phrase) { fail :unknown_phrase(name, line.phrase) }
    }
  }

  for _, layout in order.layouts {
    for card, _ in layout.cards {
      if not order.cards.has(card) { fail :unknown_card(card) }
    }
  }
}

// If "Navy" and "navy" were taken for two inks, a slip of the shift key would cost a plate.
internal fn validate_inks(inks: [Text]) fails OrderError {
  claim if succeeds {
    every one in inks {
      every other in inks { one == other or ink_key(one) != ink_key(other) }
    }
  }

  var spellings = Map<Text, Text>()
  for at, ink in inks {
    invariant every done in inks[..at] { spellings.get(ink_key(done)) == done }

    if prints_nothing(ink) { fail :unnamed_ink }
    first = spellings.get_or_insert(ink_key(ink), ink)
    if first != ink { fail :ink_spelled_two_ways(first, ink) }
  }
}

fn plates_ever_made(order: Order) -> Set<Plate> fails OrderError {
  claim if succeeds {
    every plate in order.work.plates { order.layouts.has(plate.layout) }
  }

  var made = Set<Plate>()
  for plate in order.work.plates + order.work.retired_plates {
    if not order.layouts.has(plate.layout) { fail :unknown_layout(plate.layout) }
    if not made.add(plate) { fail :plate_listed_twice(plate) }
  }

  for plate in order.work.plates {
    if not order.layout_inks(plate.layout).has(plate.ink) { fail :plate_prints_nothing(plate) }
  }

  made
}

fn validate_stack(order: Order, name: Str, stack: Stack, made: Set<Plate>) fails OrderError {
  layout = order.layouts.get(stack.layout) else fail :unknown_layout(stack.layout)
  for ink in stack.printed {
    if not made.has(Plate { layout: stack.layout, ink }) { fail :pass_without_plate(name, ink) }
  }

  for card in stack.spoiled_cards {
    if not layout.cards.has(card) { fail :card_not_on_stack(name, card) }
  }
}

fn could_print(order: Order, card: Str, made: Set<Plate>) -> Bool {
  inks = order.card_inks(card)
  order.layouts.any((name, layout) => {
    layout.cards.has(card) and inks.all(ink => made.has(Plate { layout: name, ink }))
  })
}
