// Tells a real difference in typed or pasted text from one that wouldn't show.
import unicode

// Retyped text may differ only in how an accent is encoded, or in the space around it.
internal fn prints_alike(one: Str, other: Str) -> Bool {
  unicode.nfc(trim(one)) == unicode.nfc(trim(other))
}

// Two names are of the same ink if they have the same key.
internal fn ink_key(name: Str) -> Text { unicode.name_key(trim(name)) }

fn trim(text: Str) -> Text {
  chars = text.char_list()
  first = chars.find_where(char => not is_spacing(char)) else return ""
  last = chars.find_last_where(char => not is_spacing(char)) else first
  Text.from_chars(chars[first..last + 1])
}

// Pasting often brings a zero-width space along. The zero-width joiner and non-joiner aren't here,
// since they can change the shape of the letter beside them.
fn is_spacing(char: Char) -> Bool {
  char.is_space() or char is '\u{200b}' | '\u{2060}' | '\u{feff}'
}
