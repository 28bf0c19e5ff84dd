// Pastes with characters that show nothing, such as direction marks and soft hyphens.

import numberfield { Format }
import unicode
import ../helpers { amount, pasted }

test "a hidden character that may change the number isn't dropped" {
  // A PDF may give a soft hyphen for a dash, and the override shows "21" as 12.
  expect pasted(each("\u{ad}5", "10\u{ad}20", "\u{202e}21\u{202c}")) fails :not_a_number
}

test "the only hidden characters that a paste drops are those that leave a number as it looks" {
  direction_marks =
    "\u{61c}\u{200e}\u{200f}\u{202a}\u{202b}\u{202c}\u{202d}\u{2066}\u{2067}\u{2068}\u{2069}"
  hints = "\u{200b}\u{200c}\u{200d}\u{2060}\u{fe0e}\u{fe0f}\u{feff}"
  for code in 0..=0x10ffff {
    c = Char.of(u32(code)) else continue
    if not unicode.is_default_ignorable(c) { continue }
    is_harmless = (direction_marks + hints).contains("{c}")
    for text in ["{c}12", "1{c}2", "12{c}"] {
      taken = pasted(text).value() catch _ { none }
      expect (code.hex(4), taken) == (code.hex(4), if is_harmless { amount("12.00") } else { none })
    }
  }
}

test "a hidden character in the field's own affix doesn't stop a paste" {
  format = Format { prefix: "$", suffix: " Kilo\u{ad}meter" }
  expect pasted("$5{format.suffix}", format).value() == amount("5.00")
}
