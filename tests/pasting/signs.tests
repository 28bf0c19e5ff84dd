// A paste's sign, which is a plus or a minus before the number, a minus after it or round brackets.

import numberfield { Field, Format, Options, View }
import ../helpers {
  Answer, all_formats, ambiguous, amount, answer, dollars, empty, fields_to_paste_into, german,
  loaded, pasted, shown, typed,
}
import ./model { WrittenNumber }

test "signs, the field's affixes and blank edges are understood" {
  expect pasted(each("-$5", "$-5", " − $ 5\r\n", "\u{200e}-5.")).value() == amount("-5.00")
  expect pasted(each("+5€", "5\u{a0}€"), german).value() == amount("5.00")
}

test "every kind of minus and of group space is understood" {
  minus = each('-', '\u{2212}', '\u{2013}', '\u{ff0d}')
  space = each(' ', '\u{a0}', '\u{2007}', '\u{2009}', '\u{202f}')
  expect pasted("{minus}1{space}234").value() == amount("-1234.00")
}

test "brackets are a minus, with the prefix inside or outside them" {
  field = pasted(each("(1,234.50)", "($1,234.50)", "$ ( 1,234.50 )", " ( $ 1,234.50)\r\n"))
  expect shown(field) == "-$1,234.50|" and field.value() == amount("-1234.50")
  expect shown(pasted("(75)")) == "-$75|"
  expect pasted("(1.2345)") fails :too_many_places
}

test "the suffix may be inside or outside the brackets" {
  expect shown(pasted(each("(1.234,50 €)", "(1.234,50) €"), german)) == "-1.234,50| €"
}

test "brackets with another sign are refused" {
  expect pasted(
    each("(-5)", "-(5)", "(5)-", "(5-)", "(+5)", "+(5)", "((5))", "($(5))")
  ) fails :not_a_number
}

test "brackets that aren't a pair around the number are refused" {
  expect pasted(
    each("(5", "5)", ")5(", "()", "($)", "(.)", "(5)0", "($)5", "[5]", "(5]")
  ) fails :not_a_number
}

test "an affix can't be both inside and outside the brackets" {
  expect pasted("$($5)") fails :not_a_number
  expect pasted("(5 €) €", german) fails :not_a_number
}

test "brackets in the field's own affixes aren't a sign" {
  net = Format { prefix: "(US) ", suffix: " (net)" }
  expect pasted("(US) 5 (net)", net).value() == amount("5.00")
  expect pasted(each("(5)", "(US) (5) (net)", "((US) 5 (net))"), net).value() == amount("-5.00")
  expect pasted("(5)", Format { prefix: "(", suffix: ")" }).value() == amount("5.00")
}

test "a paste in brackets is clamped only by a commit, and each can be undone" {
  var field = Field.new(Options { format: dollars, min: "0" })
  field.set_value(amount("20"))
  field.select_all()
  field.paste("(45.10)")
  expect shown(field) == "-$45.10|"
  expect field.commit() == :clamped(amount("0.00"), amount("-45.10"))
  expect shown(field) == "$0.00|"
  for expected in ["-$45.10|", "$[20.00]"] { expect field.undo() and shown(field) == expected }
}

test "brackets can only be pasted at the start, and can't be typed" {
  var field = typed("12", Options { format: dollars })
  expect field.paste("(5)") fails :misplaced_minus
  expect field.type_key('(') fails :unexpected_key('(')
  field.move(:start)
  field.paste("(5)")
  expect shown(field) == "-$5|12"
}

test "any kind of minus may come after the number" {
  field = pasted(each("1,234.50-", "$1,234.50 -", "1,234.50\u{a0}-\r\n"))
  expect shown(field) == "-$1,234.50|" and field.value() == amount("-1234.50")
  for minus in "-\u{2212}\u{2013}\u{ff0d}".chars { expect shown(pasted("75{minus}")) == "-$75|" }
}

test "the minus may come before or after the suffix" {
  expect shown(pasted(each("1.234,50- €", "1.234,50 €-"), german)) == "-1.234,50| €"
  expect pasted("5 €- €", german) fails :not_a_number
}

test "a second sign, a plus after the number and a minus inside it are refused" {
  expect pasted(
    each("-5-", "+5-", "$-5-", "5--", "5- -", "5+", "5-6", "$-", "5-$")
  ) fails :not_a_number
}

test "a minus after the number can only be pasted at the start, and can't be typed" {
  var field = typed("12", Options { format: dollars })
  expect field.paste("5-") fails :misplaced_minus
  expect field.type_key('-') fails :misplaced_minus
  field.move(:start)
  field.paste("5-")
  expect shown(field) == "-$5|12"
}

// A field that was loaded with -5, and dragged over from before the prefix to the end.
fn with_minus_unselected() -> Field {
  var field = loaded("-5")
  field.select(1, field.view().text.size)
  field
}

test "where the entry's minus would stay, a paste with a sign of its own is refused" {
  var field = with_minus_unselected()
  expect field.paste(each("+7", "+1.500", "-1.500", "(7)", "100,-")) fails :misplaced_minus
  expect shown(field) == "-$[5.00]"
  field.paste("7")
  expect shown(field) == "-$7|"
  field.select_all()
  field.paste("+7")
  expect shown(field) == "$7|"
}

test "a paste with no sign still asks after the entry's minus, and other text is still no number" {
  var field = with_minus_unselected()
  expect field.paste(each("+5-", "+1,23,4")) fails :not_a_number
  expect field.paste("1.500") fails refusal and refusal == ambiguous("1500", "1.500")
  field.paste_amount(amount("1500"))
  expect shown(field) == "-$1,500|"
}

test "nothing can be pasted before the entry's minus" {
  var field = loaded("-5")
  field.move(:start)
  before = field.view()
  expect field.paste(each("7", "+7", "(7)")) fails :misplaced_minus
  expect field.view() == before and shown(field) == "|-$5.00"
}

// Writes a number in each of a ledger's ways, and compares the answers with a leading minus's.
fn expect_as_with_minus(field: Field, number: Str, format: Format) {
  for (prefix, suffix) in [("", ""), (format.prefix, format.suffix)] {
    minus_first = answer(field, "-{prefix}{number}{suffix}")
    prefix_first = answer(field, "{prefix}-{number}{suffix}")
    for gap in ["", " \u{a0}"] {
      var cases: List<(Text, Answer<View>)> = [
        ("({gap}{prefix}{number}{suffix}{gap})", minus_first),
        ("({gap}{prefix}{number}{gap}){gap}{suffix}", minus_first),
        ("{prefix}{gap}({gap}{number}{suffix}{gap})", prefix_first),
        ("{prefix}{gap}({gap}{number}{gap}){gap}{suffix}", prefix_first),
      ]

      if not suffix.is_empty() { cases.push(("{prefix}{number}{suffix}{gap}-", minus_first)) }

      // A dash in place of the cents is tested in prices.tests.
      if not ".,٫{format.decimal_separator}".chars.any(
        point => number.trim().ends_with("{point}")
      ) {
        cases.push(("{prefix}{number}{gap}-{gap}{suffix}", minus_first))
      }

      for (text, expected) in cases { expect (text, answer(field, text)) == (text, expected) }
    }
  }
}

test "brackets or a trailing minus give a doubtful number the answer that a leading minus would" {
  (format, places) = (each(all_formats), each(0, 2, 3))
  for field in fields_to_paste_into(Options { format, places }) {
    for number in "0 007 .50 ,500 5. 0,500 1,500 1.500 1.234, 1000,000 1.5000 5k .".words() {
      expect_as_with_minus(field, number, format)
    }
  }
}

test "brackets or a trailing minus give any number the answer that a leading minus would" (
  written: WrittenNumber,
  choices: (u8, u8),
) {
  format = all_formats[choices.0 % all_formats.size]
  for field in fields_to_paste_into(Options { format, places: choices.1 % 6 }) {
    expect_as_with_minus(field, written.unsigned(), format)
  }
}

test "of all the ways to put signs around a number and its affixes, only those with one are taken" {
  format = Format { prefix: "$", suffix: each(" €", " (net)", " kW-h") }
  pieces = ["", "+", "-", "(", ")", "--", "-(", "(-", "((", ")-", "-)", "))"]

  // These are written with a _ for the prefix, the number and the suffix.
  positive = ["___", "+___", "_+__"]
  negative = ["-___", "_-__", "__-_", "___-", "(___)", "(__)_", "_(__)", "_(_)_"]
  field = empty(format)
  for a in pieces {
    for b in pieces {
      for c in pieces {
        for d in pieces {
          (text, shape) = ("{a}{format.prefix}{b}5{c}{format.suffix}{d}", "{a}_{b}_{c}_{d}")
          var expected: Answer<View> = :refused(:not_a_number)
          if positive.has(shape) { expected = :taken(typed("5", Options { format }).view()) }
          if negative.has(shape) { expected = :taken(typed("-5", Options { format }).view()) }
          expect (text, answer(field, text)) == (text, expected)
        }
      }
    }
  }
}
