// Pastes with tabs and line breaks. A spreadsheet shows a zero as a dash, so a minus in another
// cell or on another line isn't the number's sign.

import numberfield { Format, View }
import ../helpers { Answer, all_formats, answer, empty, german, kroner, pasted, shown }
import ./model { WrittenNumber }

test "a dash in the next cell or on the next line isn't the number's sign" {
  expect pasted("5{each("\t", " \t ", "\n", "\r\n", "\u{2028}")}-") fails :not_a_number
  expect pasted(each("5 €\t-", "5\t- €"), german) fails :not_a_number
}

test "a dash in the cell before or on the line before isn't the number's sign" {
  expect pasted(
    each("-\t1,234.50", " $-   \t 1,234.50 ", "-\r\n1,234.50\r\n", "-\t$5", "-$\t5")
  ) fails :not_a_number
  expect pasted("-\t1.234,50 €", german) fails :not_a_number
}

test "a dash in the next cell isn't the number's sign, even after the suffix" {
  expect pasted(each("1.234,50\t € -   ", "1.234,50\r\n€ -\r\n"), german) fails :not_a_number
}

test "a minus in the number's own cell is its sign" {
  expect shown(pasted(each("\t-5\r\n", "$\t-5", "$-   5"))) == "-$5|"
  expect shown(pasted(each("1.234,50 €-\r\n", "1.234,50-\t€"), german)) == "-1.234,50| €"
}

// Every way to lay out a minus, a 5 and either affix, in the order that they're written.
fn layouts(format: Format) -> List<List<Text>> {
  var found = List<List<Text>>()
  for prefix in ["", format.prefix] {
    for suffix in ["", format.suffix] {
      for at in 0..=3 {
        var parts: List<Text> = [prefix, "5", suffix]
        parts.insert(at, "−")
        found.push_unique(parts.filter(part => not part.is_empty()))
      }
    }
  }

  found
}

test "a break parts a minus from its digits, and anywhere else it's just a space" {
  format = each(all_formats + [kroner])
  field = empty(format)
  for parts in layouts(format) {
    [minus, digit] = ["−", "5"].filter_map(part => parts.find(part)) else panic("both are there")
    for at in 0..=parts.size {
      (before, after) = (parts[..at].join(""), parts[at..].join(""))
      is_parted = min(minus, digit) < at <= max(minus, digit)
      expected: Answer<View> = if is_parted {
        :refused(:not_a_number)
      } else {
        answer(field, "{before} {after}")
      }

      for c in "\t\n\u{b}\u{c}\r\u{85}\u{2028}\u{2029}".chars {
        for gap in ["{c}", " {c}\u{a0}", "\u{200e}{c}{c}\u{200b}"] {
          text = "{before}{gap}{after}"
          expect (text, answer(field, text)) == (text, expected)
        }
      }
    }
  }
}

test "an amount that's pasted with the cells around it is never taken as negative" (
  written: WrittenNumber,
  choices: (u8, u8, u8, u8),
) {
  format = all_formats[choices.0 % all_formats.size]
  (prefix, suffix) = (format.prefix, format.suffix)
  cells = ["", prefix, suffix, "-", " {prefix}-   ", "-{prefix}", " {suffix} - ", "–{suffix}"]
  (left, right) = (cells[choices.1 % cells.size], cells[choices.2 % cells.size])
  gap = ["\t", "\n", "\r\n"][choices.3 % 3]
  for number in [written.unsigned(), prefix + written.unsigned() + suffix] {
    text = "{left}{gap}{number}{gap}{right}"
    :taken(view) = answer(empty(format, 5), text) else continue
    expect (text, view.value?.units.sign() == -1) == (text, false)
  }
}

test "beside a plus or inside brackets, a break is just a space" {
  expect shown(pasted("+\t5")) == "$5|"
  expect shown(pasted(each("(\t5)", "(5\r\n)"))) == "-$5|"
}
