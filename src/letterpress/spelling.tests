// Draws what a card should show, and then types it in any of the ways that would show that.
import random { Rng }
import ./quotes { quote }
import ./samples { completed, pick, plate_of, recolor_ink, reword }
import ./validation { OrderError }

const words: List<Text> = ["Mill", "mill", "Zoé", "Zoe", "12", "Old-Mill", "が", "か", "한"]

// No kanji, and then two in their usual forms, each followed by its compatibility ideographs.
const kanji: List<Text> = ["", "\u{795e}", "\u{fa19}", "\u{585a}", "\u{fa10}", "\u{fa7c}"]

// Hints on where a line may break, and marks that say that text runs from left to right.
const unprinted: List<Text> = [
  "\u{ad}",
  "\u{200b}",
  "\u{2060}",
  "\u{feff}",
  "\u{200e}",
  "\u{202a}",
  "\u{202c}",
  "\u{202d}",
  "\u{2066}",
  "\u{2068}",
  "\u{2069}",
]

const line_breaks: List<Text> = [
  "\n",
  "\r",
  "\r\n",
  "\u{b}",
  "\u{c}",
  "\u{85}",
  "\u{2028}",
  "\u{2029}",
]

const word_spaces: List<Text> = [" ", "\u{a0}", "\u{202f}"]

fn chars_with(property: Str) -> List<Char> {
  ranges = unicode.property_ranges(property) else panic("it's a property")
  var chars = List<Char>()
  for range in ranges.chunks(2) {
    for code in range[0]..=range[1] {
      chars.push(Char.of(u32(code)) else panic("it's a character"))
    }
  }

  chars
}

fn all_spaces() -> List<Text> {
  chars_with("White_Space").map(char => "{char}").filter(space => not line_breaks.has(space))
}

fn draw_shown(edit rng: Rng) -> Text {
  var shown = ""
  for at in 0..rng.below(4) {
    if at > 0 { shown.add(pick(edit rng, [" ", "  ", "\n"])) }
    shown.add(pick(edit rng, words))
  }

  shown
}

// Returns the same words, or other ones, or the same ones with one kanji corrected.
fn draw_texts(edit rng: Rng) -> (Text, Text) {
  was = draw_shown(edit rng)
  match rng.below(3) {
    0 => (was, was)
    1 => (was, draw_shown(edit rng))
    else => {
      rest = draw_shown(edit rng)
      (was + pick(edit rng, kanji) + rest, was + pick(edit rng, kanji) + rest)
    }
  }
}

fn draw_typing(edit rng: Rng, shown: Str) -> Text {
  margins: List<Text> = ["", "", " ", "\n", "\t", "\u{a0}", "\u{3000}"]
  var typed = pick(edit rng, margins)
  for char in shown.chars {
    typed.add(match char {
      ' ' => pick(edit rng, word_spaces)
      '\n' => pick(edit rng, all_spaces()).repeat(rng.below(3)) + pick(edit rng, line_breaks)
      'é' => pick(edit rng, ["é", "e\u{301}"])
      'が' => pick(edit rng, ["が", "か\u{3099}"])
      '한' => pick(edit rng, ["한", "하\u{11ab}", "\u{1112}\u{1161}\u{11ab}"])
      else => "{char}"
    })
  }

  typed.add(pick(edit rng, margins))
  var chars = typed.chars.map(char => "{char}")
  for _ in 0..rng.below(4) {
    chars.insert(rng.below(chars.size + 1), pick(edit rng, unprinted))
  }

  chars.join("")
}

test "a rewording is charged by what the card shows, however either text was typed" (seed: u32) {
  var rng = random.new(seed), order = completed()
  for _ in 0..10 {
    (was, now) = draw_texts(edit rng)
    order.wording["dinner"] = draw_typing(edit rng, was)
    order.work.plates = completed().work.plates
    if was == "" {
      order.work.plates.retain(plate => plate != plate_of("menus", "navy"))
    }

    quoted = quote(order, [reword("dinner", draw_typing(edit rng, now))])
    expect (quoted.price == 0) == (now == was)
    expect quoted.cards["menu"].usable == if now == was { 120 } else { 0 }
    expect quoted.plan.plates.is_empty() == (now == was or now == "")
  }
}

test "no space counts at the end of a line, whatever the line break is" {
  for end in line_breaks {
    for space in all_spaces() + [""] {
      expect prints_alike("Mill\nBath", "Mill{space}{end}Bath{space}")
      expect prints_alike("Mill\n\nBath", "Mill{end}{space}{end}Bath")
    }
  }
}

test "a line break counts, as do an empty line and an indent" {
  for end in line_breaks {
    for other in ["MillBath", "Mill Bath", "Mill\n\nBath", "Mill\n Bath"] {
      expect not prints_alike("Mill{end}Bath", other)
    }
  }
}

// README.md gives this limit.
test "within a line, only the no-break spaces pass for a space" {
  for space in all_spaces() {
    expect prints_alike("4:00 PM", "4:00{space}PM") == word_spaces.has(space)
  }
}

test "no two kanji print alike" {
  var seen = Set<Text>()
  for char in chars_with("Han") { expect seen.add(as_printed("{char}")) }
}

test "a letter prints as its parts do, even between two compatibility ideographs" {
  for char in ["Latin", "Greek", "Hebrew", "Hiragana", "Katakana", "Hangul"].flat_map(chars_with) {
    parts = unicode.nfd("{char}")
    expect prints_alike("\u{fa19}{char}\u{2f800}", "\u{fa19}{parts}\u{2f800}")
  }
}

test "an invisible character is a change where it can reshape or reorder the words" {
  (was, now) = each(
    ("Auflage", "Auf\u{200c}lage"),
    ("♥", "♥\u{fe0f}"),
    ("Mill", "\u{202e}Mill"),
    ("12 14", "\u{200f}12 14"),
    ("שלום!", "\u{200e}שלום!"),
    ("سلام!", "\u{202a}سلام!\u{202c}"),
  )
  expect not prints_alike(was, now) and not prints_alike(now, was)
}

test "no case, spacing or invisible character makes a new ink" (seed: u32) {
  var rng = random.new(seed)
  order = quote(completed(), [recolor_ink("navy", "navy blue")]).revised
  ranges = unicode.property_ranges("Default_Ignorable_Code_Point") else panic("it's a property")
  at = 2 * rng.below(ranges.size / 2)
  unseen = Char.of(u32(ranges[at])) else panic("it's a character")
  var spelled = pick(edit rng, ["navy blue", "Navy Blue", "navy  blue"])
  spelled.insert(rng.below(spelled.size + 1), "{unseen}")
  name = draw_typing(edit rng, spelled)
  expect quote(order, [recolor_ink("gold", name)]) fails OrderError.ink_spelled_two_ways(
    "navy blue",
    name,
  )
}

fn draw_spacing(edit rng: Rng, name: Str) -> Text {
  spaces = all_spaces() + line_breaks
  var chars = name.chars.map(char => "{char}")
  for _ in 0..rng.below(4) {
    chars.insert(rng.below(chars.size + 1), pick(edit rng, spaces))
  }

  chars.join("")
}

test "two inks are told apart by their letters, wherever their names have spaces" (seed: u32) {
  var rng = random.new(seed)
  names: List<Text> = ["PMS871", "PMS871U", "PMS872", "rosegold"]
  one = pick(edit rng, names)
  was = draw_spacing(edit rng, one)
  order = quote(completed(), [recolor_ink("navy", was)]).revised
  for other in names {
    now = draw_spacing(edit rng, other)
    if one == other and was != now {
      expect quote(order, [recolor_ink("gold", now)]) fails OrderError.ink_spelled_two_ways(
        was, now,
      )
    } else {
      expect quote(order, [recolor_ink("gold", now)]) succeeds
    }
  }
}
