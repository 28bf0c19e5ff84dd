// Pastes of negative amounts as spreadsheets and bank statements write them.

import numberfield { Field, Format, Options, View }
import ./helpers {
  Answer, all_formats, ambiguous, amount, answer, dollars, empty, expect_to_ask, german, grouped,
  pasted, shown, typed,
}
import ./readings { WrittenNumber, model_paste }

const kroner = Format { ..german, suffix: ",-" }

test "brackets are a minus, with the prefix inside or outside them" {
  field = pasted(each("(1,234.50)", "($1,234.50)", "$ ( 1,234.50 )", " ( $ 1,234.50)\r\n"))
  expect shown(field) == "-$1,234.50|" and field.value() == amount("-1234.50")
  expect shown(pasted("(75)")) == "-$75|"
  expect pasted("(1.2345)") fails :too_many_places
}

test "the suffix may be inside or outside the brackets" {
  expect shown(pasted(each("(1.234,50 €)", "(1.234,50) €"), german)) == "-1.234,50| €"
}

test "brackets with another sign are refused" {
  expect pasted(
    each("(-5)", "-(5)", "(5)-", "(5-)", "(+5)", "+(5)", "((5))", "($(5))")
  ) fails :not_a_number
}

test "brackets that aren't a pair around the number are refused" {
  expect pasted(
    each("(5", "5)", ")5(", "()", "($)", "(.)", "(5)0", "($)5", "[5]")
  ) fails :not_a_number
}

test "an affix can't be both inside and outside the brackets" {
  expect pasted("$($5)") fails :not_a_number
  expect pasted("(5 €) €", german) fails :not_a_number
}

test "brackets in the field's own affixes aren't a sign" {
  net = Format { prefix: "(US) ", suffix: " (net)" }
  expect pasted("(US) 5 (net)", net).value() == amount("5.00")
  expect pasted(each("(5)", "(US) (5) (net)", "((US) 5 (net))"), net).value() == amount("-5.00")
  expect pasted("(5)", Format { prefix: "(", suffix: ")" }).value() == amount("5.00")
}

test "a paste in brackets is clamped only by a commit, and each can be undone" {
  var field = Field.new(Options { format: dollars, min: "0" })
  field.set_value(amount("20"))
  field.select_all()
  field.paste("(45.10)")
  expect shown(field) == "-$45.10|"
  expect field.commit() == :clamped(amount("0.00"), amount("-45.10"))
  expect shown(field) == "$0.00|"
  for expected in ["-$45.10|", "$[20.00]"] { expect field.undo() and shown(field) == expected }
}

test "brackets can only be pasted at the start, and can't be typed" {
  var field = typed("12", Options { format: dollars })
  expect field.paste("(5)") fails :misplaced_minus
  expect field.type_key('(') fails :unexpected_key('(')
  field.move(:start)
  field.paste("(5)")
  expect shown(field) == "-$5|12"
}

test "any kind of minus may come after the number" {
  field = pasted(each("1,234.50-", "$1,234.50 -", "1,234.50\u{a0}-\r\n"))
  expect shown(field) == "-$1,234.50|" and field.value() == amount("-1234.50")
  for minus in "-\u{2212}\u{2013}\u{ff0d}".chars { expect shown(pasted("75{minus}")) == "-$75|" }
}

test "the minus may come before or after the suffix" {
  expect shown(pasted(each("1.234,50- €", "1.234,50 €-"), german)) == "-1.234,50| €"
  expect pasted("5 €- €", german) fails :not_a_number
}

test "a second sign, a plus after the number and a minus inside it are refused" {
  expect pasted(
    each("-5-", "+5-", "$-5-", "5--", "5- -", "5+", "5-6", "$-", "5-$")
  ) fails :not_a_number
}

test "a dash in the next cell or on the next line isn't the number's sign" {
  expect pasted("5{each("\t", " \t ", "\n", "\r\n", "\u{2028}")}-") fails :not_a_number
  expect pasted(each("5 €\t-", "5\t- €"), german) fails :not_a_number
}

test "a dash in the cell before or on the line before isn't the number's sign" {
  expect pasted(
    each("-\t1,234.50", " $-   \t 1,234.50 ", "-\r\n1,234.50\r\n", "-\t$5", "-$\t5")
  ) fails :not_a_number
  expect pasted("-\t1.234,50 €", german) fails :not_a_number
}

test "a dash in the next cell isn't the number's sign, even after the suffix" {
  expect pasted(each("1.234,50\t € -   ", "1.234,50\r\n€ -\r\n"), german) fails :not_a_number
}

test "a minus in the number's own cell is its sign" {
  expect shown(pasted(each("\t-5\r\n", "$\t-5", "$-   5"))) == "-$5|"
  expect shown(pasted(each("1.234,50 €-\r\n", "1.234,50-\t€"), german)) == "-1.234,50| €"
}

test "a dash in the field's own suffix isn't a sign" {
  expect shown(pasted("5,-", kroner)) == "5|,-"
  expect shown(pasted(each("-5,-", "5-", "5-,-", "(5,-)", "(5),-"), kroner)) == "-5|,-"
  expect pasted("5-", Format { suffix: "-" }).value() == amount("5.00")
}

test "a minus after the number can only be pasted at the start, and can't be typed" {
  var field = typed("12", Options { format: dollars })
  expect field.paste("5-") fails :misplaced_minus
  expect field.type_key('-') fails :misplaced_minus
  field.move(:start)
  field.paste("5-")
  expect shown(field) == "-$5|12"
}

test "a dash in place of the cents gives both the price and the negative amount" {
  (text, format, price) = each(
    ("100,-", dollars, "100"),
    ("$100. \u{2013}", dollars, "100"),
    ("1.234,- €", german, "1234"),
  )

  expect_to_ask(empty(format), text, price, "-{price}")
}

test "a mark just before a dash for the cents is the point, and never punctuation" {
  (text, format) = each(("1.234,-", dollars), ("1,234.-", german))
  var field = empty(format)
  expect field.paste(text) fails refusal and refusal == ambiguous("1234", "-1234")
  field.paste_amount(amount("1234"))
  expect shown(field) == if format == dollars { "$1,234|" } else { "1.234| €" }
}

test "with no dash after it, a mark at the end may still be punctuation" {
  expect_to_ask(empty(), "-1.234,", "-1234", "-1.234")
  expect pasted(each("100,--", "(5]")) fails :not_a_number
}

test "a minus after a suffix that ends in a dash gives both the price and the negative amount" {
  expect_to_ask(empty(kroner, 0), each("1250,--", "1250,- -"), "1250", "-1250")
  expect pasted("1,250,--", kroner, 0) fails :not_a_number
}

test "no other sign beside a suffix that ends in a dash is in doubt" {
  (text, expected) = each(
    ("1250,-", "1.250|,-"),
    ("-1250,-", "-1.250|,-"),
    ("1250-,-", "-1.250|,-"),
    ("(1250,-)", "-1.250|,-"),
  )

  expect shown(pasted(text, kroner, 0)) == expected
}

test "beside other digits, a dash in place of the cents has no readings" {
  var field = typed("12")
  field.move(:start)
  expect field.paste("100.-") fails :not_a_number
}

test "no other sign near a point is in doubt" {
  expect shown(pasted(each("(100,)", "(100, €)", "100, €-"), german)) == "-100,| €"
  expect shown(pasted("100,0-", german)) == "-100,0| €"
  expect shown(pasted("100 kr.-", Format { suffix: " kr." })) == "-100| kr."
}

test "a dot right after the prefix is in doubt whichever way the sign is written" {
  expect_to_ask(empty(), each("($.50)", "( $.50 )", "$.50-"), "-50", "-0.50")
  expect shown(pasted("$(.50)")) == "-$.50|"
}

// A field that was loaded with -5, and dragged over from before the prefix to the end.
fn with_minus_unselected() -> Field {
  var field = empty()
  field.set_value(amount("-5"))
  field.select(1, field.view().text.size)
  field
}

test "where the entry's minus would stay, a paste with a sign of its own is refused" {
  var field = with_minus_unselected()
  expect field.paste(each("+7", "+1.500", "-1.500", "(7)", "100,-")) fails :misplaced_minus
  expect shown(field) == "-$[5.00]"
  field.paste("7")
  expect shown(field) == "-$7|"
  field.select_all()
  field.paste("+7")
  expect shown(field) == "$7|"
}

test "a paste with no sign still asks after the entry's minus, and other text is still no number" {
  var field = with_minus_unselected()
  expect field.paste(each("+5-", "+1,23,4")) fails :not_a_number
  expect field.paste("1.500") fails refusal and refusal == ambiguous("1500", "1.500")
  field.paste_amount(amount("1500"))
  expect shown(field) == "-$1,500|"
}

// Writes a number in each of a ledger's ways, and compares the answers with a leading minus's.
fn expect_as_with_minus(field: Field, number: Str, format: Format) {
  for (prefix, suffix) in [("", ""), (format.prefix, format.suffix)] {
    minus_first = answer(field, "-{prefix}{number}{suffix}")
    prefix_first = answer(field, "{prefix}-{number}{suffix}")
    for gap in ["", " \u{a0}"] {
      var cases: List<(Text, Answer<View>)> = [
        ("({gap}{prefix}{number}{suffix}{gap})", minus_first),
        ("({gap}{prefix}{number}{gap}){gap}{suffix}", minus_first),
        ("{prefix}{gap}({gap}{number}{suffix}{gap})", prefix_first),
        ("{prefix}{gap}({gap}{number}{gap}){gap}{suffix}", prefix_first),
      ]

      if not suffix.is_empty() { cases.push(("{prefix}{number}{suffix}{gap}-", minus_first)) }

      // A dash in place of the cents has its own tests, above.
      if not ".,٫{format.decimal_separator}".chars.any(
        point => number.trim().ends_with("{point}")
      ) {
        cases.push(("{prefix}{number}{gap}-{gap}{suffix}", minus_first))
      }

      for (text, expected) in cases { expect (text, answer(field, text)) == (text, expected) }
    }
  }
}

const both_affixes = Format { prefix: "$", suffix: " (net)" }
const ledger_formats: List<Format> = all_formats + [both_affixes]

// The entry is empty, or has digits that stay after the caret or before it.
fn fields_to_paste_into(options: Options) -> List<Field> {
  [typed("", options), typed("|12", options), typed("12|", options)]
}

test "a doubtful number gets the answer that it would with a leading minus" {
  (format, places) = (each(ledger_formats), each(0, 2, 3))
  for field in fields_to_paste_into(Options { format, places }) {
    for number in "0 007 .50 ,500 5. 0,500 1,500 1.500 1.234, 1000,000 1.5000 5k .".words() {
      expect_as_with_minus(field, number, format)
    }
  }
}

test "any number gets the answer that it would with a leading minus" (
  written: WrittenNumber,
  choices: (u8, u8),
) {
  format = ledger_formats[choices.0 % ledger_formats.size]
  for field in fields_to_paste_into(Options { format, places: choices.1 % 6 }) {
    expect_as_with_minus(field, written.unsigned(), format)
  }
}

test "of all the ways to put signs around a number and its affixes, only those with one are taken" {
  format = Format { prefix: "$", suffix: each(" €", " (net)", " kW-h") }
  pieces = ["", "+", "-", "(", ")", "--", "-(", "(-", "((", ")-", "-)", "))"]

  // These are written with a _ for the prefix, the number and the suffix.
  positive = ["___", "+___", "_+__"]
  negative = ["-___", "_-__", "__-_", "___-", "(___)", "(__)_", "_(__)", "_(_)_"]
  field = empty(format)
  for a in pieces {
    for b in pieces {
      for c in pieces {
        for d in pieces {
          (text, shape) = ("{a}{format.prefix}{b}5{c}{format.suffix}{d}", "{a}_{b}_{c}_{d}")
          var expected: Answer<View> = :refused(:not_a_number)
          if positive.has(shape) { expected = :taken(typed("5", Options { format }).view()) }
          if negative.has(shape) { expected = :taken(typed("-5", Options { format }).view()) }
          expect (text, answer(field, text)) == (text, expected)
        }
      }
    }
  }
}

// Every way to lay out a minus, a 5 and either affix, in the order that they're written.
fn layouts(format: Format) -> List<List<Text>> {
  var found = List<List<Text>>()
  for prefix in ["", format.prefix] {
    for suffix in ["", format.suffix] {
      for at in 0..=3 {
        var parts: List<Text> = [prefix, "5", suffix]
        parts.insert(at, "−")
        found.push_unique(parts.filter(part => not part.is_empty()))
      }
    }
  }

  found
}

test "a break parts a minus from its digits, and anywhere else it's just a space" {
  format = each(ledger_formats + [kroner])
  field = empty(format)
  for parts in layouts(format) {
    [minus, digit] = ["−", "5"].filter_map(part => parts.find(part)) else panic("both are there")
    for at in 0..=parts.size {
      (before, after) = (parts[..at].join(""), parts[at..].join(""))
      is_parted = min(minus, digit) < at <= max(minus, digit)
      expected: Answer<View> = if is_parted {
        :refused(:not_a_number)
      } else {
        answer(field, "{before} {after}")
      }

      for c in "\t\n\u{b}\u{c}\r\u{85}\u{2028}\u{2029}".chars {
        for gap in ["{c}", " {c}\u{a0}", "\u{200e}{c}{c}\u{200b}"] {
          text = "{before}{gap}{after}"
          expect (text, answer(field, text)) == (text, expected)
        }
      }
    }
  }
}

test "an amount that's pasted with the cells around it is never taken as negative" (
  written: WrittenNumber,
  choices: (u8, u8, u8, u8),
) {
  format = ledger_formats[choices.0 % ledger_formats.size]
  (prefix, suffix) = (format.prefix, format.suffix)
  cells = ["", prefix, suffix, "-", " {prefix}-   ", "-{prefix}", " {suffix} - ", "–{suffix}"]
  (left, right) = (cells[choices.1 % cells.size], cells[choices.2 % cells.size])
  gap = ["\t", "\n", "\r\n"][choices.3 % 3]
  for number in [written.unsigned(), prefix + written.unsigned() + suffix] {
    text = "{left}{gap}{number}{gap}{right}"
    :taken(view) = answer(empty(format, 5), text) else continue
    expect (text, view.value?.units.sign() == -1) == (text, false)
  }
}

test "a price with a dash for its cents is offered as that price, in any notation and field" {
  (format, places) = (each(ledger_formats), each(0, 2, 3))
  field = empty(format, places)
  for size in 1..=7 {
    price = "1234567".first_bytes(size)
    for separator in ".,' ".chars {
      for point in ".,٫".char_list().filter(c => c != separator) {
        for sizes in [[3, 3], [3, 2], [9, 9]] {
          text = "{format.prefix}{grouped(price, separator, sizes)}{point}–{format.suffix}"
          expect (text, answer(field, text)) == (text, :refused(ambiguous(price, "-{price}")))
        }
      }
    }
  }
}

// Pastes a number and the field's suffix, which ends in a dash, with one more dash after it.
fn expect_to_offer_price(number: Str, options: Options) {
  written = "{number}{options.format.suffix}"
  price = model_paste("", number, options.format, options.places) catch _ { none }
  for at, field in fields_to_paste_into(options) {
    expect answer(field, "{written}\t-") == :refused(:not_a_number)
    for text in ["{written}-", "{written} –"] {
      given = answer(field, text)
      :refused(:ambiguous(first, second)) = given else {
        // Beside digits, it may be a piece that no reading could stand for.
        expect (text, given) == (text, :refused(:not_a_number))
        expect price is none or at > 0
        continue
      }

      expect price is some(plain) and first.with_places(12) == amount(plain).with_places(12)
      expect second == amount("-{first}")

      // Picking the price does what pasting it with no minus would.
      var picked = copy field
      picked.paste_amount(first) catch refusal {
        expect (text, answer(field, written)) == (text, :refused(refusal))
        continue
      }

      expect answer(field, written) is :taken(view) and view.value == picked.value()
    }
  }
}

const dashed_suffixes: List<Text> = [",-", ".–", "/-", " kr.-", "-", " --"]

test "a doubtful price with a minus after a suffix's dash is never taken, or offered wrongly" {
  format = Format { ..each(dollars, german), suffix: each(dashed_suffixes) }
  for places in [0, 2, 3] {
    for number in "0 007 1250 .50 ,50 5. 0,500 1,500 1.500 1.234, 1000,000 1.5000 5k".words() {
      expect_to_offer_price(number, Options { format, places })
    }
  }
}

test "no price with a minus after a suffix's dash is taken, or offered wrongly" (
  written: WrittenNumber,
  choices: (u8, u8, u8),
) {
  suffix = dashed_suffixes[choices.0 % dashed_suffixes.size]
  format = Format { ..ledger_formats[choices.1 % ledger_formats.size], suffix }
  expect_to_offer_price(written.unsigned(), Options { format, places: choices.2 % 6 })
}
