import big { Integer }
import numberfield { Amount, Field, Format, Options, Refusal }
import unicode
import ./helpers {
  FormatIndex, Places, all_formats, ambiguous, amount, chinese, dollars, empty, expect_to_ask,
  formats, french, german, grouped, paste_and_pick_whole, pasted, shown, typed,
}

test "a paste with one reading is taken, in any format" {
  text = each("1234.5", "1,234.50", "1.234,5", "1 234,50", "1\u{a0}234.5", "1'234.50", "١٬٢٣٤٫٥")
  expect pasted(text, each(formats)).value() == amount("1234.50")
}

test "a mark that can only be one thing isn't ambiguous" {
  expect pasted(each("1.234.567", "12,34,567"), each(formats)).value() == amount("1234567.00")
  expect pasted(each("0,125", "0.125"), each(formats), 3).value() == amount("0.125")
}

test "signs, the field's affixes and blank edges are understood" {
  expect pasted(each("-$5", "$-5", " − $ 5\r\n", "\u{200e}-5.")).value() == amount("-5.00")
  expect pasted(each("+5€", "5\u{a0}€"), german).value() == amount("5.00")
}

test "every kind of minus and of group space is understood" {
  minus = each('-', '\u{2212}', '\u{2013}', '\u{ff0d}')
  space = each(' ', '\u{a0}', '\u{2007}', '\u{2009}', '\u{202f}')
  expect pasted("{minus}1{space}234").value() == amount("-1234.00")
}

test "a paste with two readings is refused with both" {
  (text, format, places) = each(
    ("1,234", dollars, 3),
    ("1.234", dollars, 3),
    ("$1.234", dollars, 2),
    ("1,234", german, 2),
    ("1.234", french, 0),
  )

  expect_to_ask(empty(format, places), text, "1234", "1.234")
  expect "{ambiguous("1234", "1.234")}" == "that could be 1234 or 1.234"
}

test "the field's own grouping wins only over a fraction that it has no places for" {
  expect pasted("1,500").value() == amount("1500.00")
  expect pasted("1.500", german).value() == amount("1500.00")
  expect pasted("1.500") fails :ambiguous(_, _)
  expect pasted("1,2345", chinese, 4) fails :ambiguous(_, _)
}

test "a number that's missing a group separator isn't taken for a fraction" {
  expect_to_ask(empty(places: each(0, 2, 3)), "1000,000", "1000000", "1000.000")
  expect_to_ask(empty(), "-2500,500", "-2500500", "-2500.500")
  expect_to_ask(empty(), "1234,567", "1234567", "1234.567")
  expect_to_ask(empty(), "1,5000", "15000", "1.5000")
  expect_to_ask(empty(german), "1500.000 €", "1500000", "1500.000")
}

test "a paste that's short of that doubt is taken, though its writer may have meant another number" {
  (text, taken) = each(
    ("1,500", "$1,500|"),
    ("1000,50", "$1,000.50|"),
    ("0,500", "$0.50|"),
    ("1000.000", "$1,000.00|"),
    ("1 000,000", "$1,000.00|"),
  )

  expect shown(pasted(text)) == taken
  expect shown(pasted("1500,000", german)) == "1.500,00| €"
}

test "the README's other examples of pastes that don't ask are taken as it says" {
  expect pasted("1500,000", french).value() == amount("1500.00")
  expect pasted("$-.50").value() == amount("-0.50")
  expect pasted("100 200").value() == amount("100200.00")
  expect pasted("100,200,300").value() == amount("100200300.00")
}

test "the million that a paste may have meant can be picked" {
  var field = empty()
  paste_and_pick_whole(edit field, "1000,000")
  expect shown(field) == "$1,000,000|"
}

test "beside other digits, a number that's missing a group separator has no readings" {
  var field = typed("5", Options { format: dollars })
  expect field.paste("1000,000") fails :not_a_number
  expect shown(field) == "$5|"
}

test "a comma or a full stop after a paste doesn't settle a doubt" {
  expect pasted("1.234,", dollars, 3) fails :ambiguous(_, _)
  expect pasted("12.500,") fails :ambiguous(_, _)
  expect pasted("1,234.", german, 3) fails :ambiguous(_, _)
  expect pasted("1,234.").value() == amount("1234.00")
}

test "the range neither settles a doubt nor blocks a paste" {
  var field = Field.new(Options { places: 3, max: "10" })
  expect field.paste("1,234") fails :ambiguous(_, _)
  field.paste_amount(amount("1234"))
  expect shown(field) == "1,234|"
}

test "either reading of a paste can be picked, and keeps its sign" {
  (sign, picks_whole) = (each("", "-"), each(true, false))
  var field = typed("99", Options { places: 3 })
  field.select_all()
  field.paste("{sign}1,234") catch refusal {
    :ambiguous(whole, fraction) = refusal else fail refusal
    field.paste_amount(if picks_whole { whole } else { fraction })
  }

  expect shown(field) == if picks_whole { "{sign}1,234|" } else { "{sign}1.234|" }
}

test "text that might mean something else is refused" {
  text = each(
    "",
    "-",
    "$",
    ".",
    "five",
    "5k",
    "€5",
    "1e3",
    "1-2",
    "--5",
    "-$-5",
    "1/2",
    "½",
    "1\t234",
    "1\n234",
    "12 34",
    "1,23,4",
    "1.2.3",
    "1,234 567.8",
    "1,,234",
    ",500",
    "1.234,567.8",
  )

  expect pasted(text) fails :not_a_number
}

test "a paste goes in at the caret" {
  var field = typed("19")
  field.move(:left)
  field.paste("000")
  expect shown(field) == "10,00|9"
  expect field.paste("-1") fails :misplaced_minus
  field.paste(".5")
  expect shown(field) == "1,000.5|9"
}

test "a piece of a grouped number isn't taken for a fraction beside other digits" {
  (keys, piece, alone) =
    each(("5", "000,000", "0.00"), ("10", "0,500", "0.50"), ("1", "2,3", "2.30"))
  var field = typed(keys)
  expect field.paste(piece) fails :not_a_number

  field.select_all()
  field.paste(piece)
  expect field.value() == amount(alone)
}

test "beside other digits, no reading is offered that would lose a zero or the point" {
  var field = typed("5", Options { places: 3 })
  expect field.paste("01,234") fails :not_a_number
  expect field.paste("1,234") fails :ambiguous(_, _)
  field.move(:start)
  expect field.paste("1,234.") fails :not_a_number
}

test "what one field shows, another never takes for a different number" (
  units: i32,
  places: Places,
  source: FormatIndex,
  target: FormatIndex,
) {
  // Groups of four are only expected by a field that writes them.
  if formats[source] == chinese and source != target { return }

  value = Amount { units: Integer.from_int(units), places }
  var field =
    Field.new(Options { format: Format { ..formats[source], prefix: "", suffix: "" }, places })
  field.set_value(value)
  taken = pasted(field.view().text, formats[target], places).value() catch Refusal(refusal) {
    expect refusal is :ambiguous(whole, fraction) and (whole == value or fraction == value)
    return
  }

  expect taken == value
}

test "a whole number that has lost any of its group separators is never taken for another" (
  number: i32,
  places: Places,
  index: FormatIndex,
  is_lost: [Bool; 4],
) {
  format = formats[index]
  groups = grouped("{Int(number).abs()}", ',', format.group_sizes).split(',').list()
  var text = if number < 0 { "-{groups[0]}" } else { "{groups[0]}" }
  for at, group in groups[1..] {
    text.add(if is_lost[at] { "{group}" } else { "{format.group_separator}{group}" })
  }

  value = amount("{number}")
  taken = pasted(text, format, places).value() catch Refusal(refusal) {
    expect refusal is :not_a_number or (refusal is :ambiguous(whole, _) and whole == value)
    return
  }

  expect (text, taken) == (text, value.with_places(places))
}

// Cuts the text between two offsets, and pastes it straight back. The paste may be refused, but if
// it's taken, or two readings are offered, the number has to come back.
fn expect_cut_to_paste_back(original: Field, start: Size, end: Size) {
  text = original.view().text
  var field = copy original
  field.select(start, end)
  field.delete(:left)
  field.paste(text[start..end]) catch refusal {
    :ambiguous(whole, fraction) = refusal else return
    values = [whole, fraction].map(reading => value_after_picking(field, reading))
    expect (text, start, end, values.has(original.value())) == (text, start, end, true)
    return
  }

  expect (text, start, end, field.value()) == (text, start, end, original.value())
}

fn value_after_picking(take field: Field, reading: Amount) -> Amount? {
  field.paste_amount(reading) catch _ { return none }
  field.value()
}

test "any part of a field's text that's cut and pasted back leaves the same number" {
  (format, places) = (each(all_formats), each(0, 2, 3, 6))
  for plain in ["1000000", "100500", "-501234", "1234567", "1234.5", "-1034.05", "10034.567"] {
    var field = Field.new(Options { format, places, pads_fraction: false })
    field.set_value(amount(plain)) catch :too_many_places { continue }
    text = field.view().text

    // A selection can start or end beside any character, but never inside an affix.
    minus_leads = plain.starts_with("-") and not format.minus_follows_prefix
    first = format.prefix.size + if minus_leads { 1 } else { 0 }
    offsets = unicode.char_indices(text).map(((at, _)) => at) + [text.size]
    ends = offsets.filter(at => at == 0 or first <= at <= text.size - format.suffix.size)
    for i, start in ends {
      for end in ends[i + 1..] { expect_cut_to_paste_back(field, start, end) }
    }
  }
}
