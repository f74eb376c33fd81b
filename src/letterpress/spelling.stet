// Tells a real difference in typed or pasted text from one that wouldn't show.
import unicode

internal fn prints_alike(one: Str, other: Str) -> Bool { as_printed(one) == as_printed(other) }

pub fn prints_nothing(text: Str) -> Bool {
  for char in text.chars {
    if is_visible(char) { return false }
  }

  true
}

// Two names are of the same ink if they have the same key. A name isn't printed, so neither its
// spacing nor any invisible character counts.
internal fn ink_key(name: Str) -> Text {
  unicode.name_key(Text.from_chars(name.chars.filter(is_visible)))
}

fn is_visible(char: Char) -> Bool {
  not char.is_space() and not unicode.is_default_ignorable(char)
}

// Drops what pasting brings along and the press doesn't print. Other invisible characters stay,
// since a joiner or a variation selector can change the shape of the letter beside it.
fn as_printed(text: Str) -> Text {
  chars = text.char_list()
  has_two_directions = chars.any(runs_right_to_left)
  kept = chars.filter(
    char => not is_break_hint(char) and (has_two_directions or not is_direction_mark(char))
  )

  spaced = Text.from_chars(kept).replace("\u{a0}", " ").replace("\u{202f}", " ")
  lines = unicode.split_where(unicode.trim(spaced).replace("\r\n", "\n"), is_line_break)
  compose_letters(lines.map(line => without_end_spaces(line)).join("\n"))
}

fn is_line_break(char: Char) -> Bool {
  char is '\n' | '\r' | '\u{b}' | '\u{c}' | '\u{85}' | '\u{2028}' | '\u{2029}'
}

fn without_end_spaces(line: Str) -> Str {
  unicode.split_suffix_where(line, char => char.is_space()).0
}

// Gives each accent, kana mark and Hangul syllable one encoding. That's NFC, except that NFC would
// also replace a compatibility ideograph by its usual form, which is a different letter in a name.
fn compose_letters(text: Str) -> Text {
  var composed = ""
  for chars in text.char_list().chunks_by(is_compatibility_ideograph) {
    piece = Text.from_chars(chars)
    composed.add(if is_compatibility_ideograph(chars[0]) { piece } else { unicode.nfc(piece) })
  }

  composed
}

fn is_compatibility_ideograph(char: Char) -> Bool {
  char is '\u{f900}'..='\u{faff}' | '\u{2f800}'..='\u{2fa1f}'
}

// A soft hyphen or a zero-width space, which only says whether a line may break there.
fn is_break_hint(char: Char) -> Bool { char is '\u{ad}' | '\u{200b}' | '\u{2060}' | '\u{feff}' }

// These can only reorder a text if some of it runs from right to left.
fn is_direction_mark(char: Char) -> Bool {
  char is '\u{200e}' | '\u{202a}'..='\u{202e}' | '\u{2066}'..='\u{2069}'
}

// The blocks that Unicode keeps for right-to-left scripts, and the marks for that direction.
fn runs_right_to_left(char: Char) -> Bool {
  char is '\u{590}'..='\u{8ff}' | '\u{fb1d}'..='\u{fdff}' | '\u{fe70}'..='\u{fefc}'
    or char is '\u{10800}'..='\u{10fff}' | '\u{1e800}'..='\u{1efff}'
    or char is '\u{200f}' | '\u{202b}' | '\u{202e}' | '\u{2067}'
}
