// Default_Ignorable_Code_Point, from Unicode's DerivedCoreProperties.txt.
const invisible_ranges: List<(u32, u32)> = [
  (0xad, 0xad),
  (0x34f, 0x34f),
  (0x61c, 0x61c),
  (0x115f, 0x1160),
  (0x17b4, 0x17b5),
  (0x180b, 0x180f),
  (0x200b, 0x200f),
  (0x202a, 0x202e),
  (0x2060, 0x206f),
  (0x3164, 0x3164),
  (0xfe00, 0xfe0f),
  (0xfeff, 0xfeff),
  (0xffa0, 0xffa0),
  (0xfff0, 0xfff8),
  (0x1bca0, 0x1bca3),
  (0x1d173, 0x1d17a),
  (0xe0000, 0xe0fff),
]

test "every invisible character is an escape in lower case that reads back as itself" {
  for (first, last) in invisible_ranges {
    for code in first..=last {
      char = Char.of(code) else panic("the ranges have no surrogates")
      quoted = quote_text("a{char}")
      expect quoted.is_ascii() and quoted == quoted.lower_ascii()
      expect json.decode<Text>(quoted) == "a{char}"
    }
  }
}

test "visible letters stay as they are, and control characters are escaped" {
  expect quote_text("Zoe\u{301} שלום 葛 💐") == "\"Zoe\u{301} שלום 葛 💐\""
  expect quote_text("a\n\u{1b}") == `"a\n\u001b"`
}

test "an escape that was typed out can be told from the character" {
  expect quote_text(`\u200d` + "\u{200d}") == `"\\u200d\u200d"`
}
