// Which number a paste's digits and marks are read as, and which pastes have two readings or none.

import numberfield { Field, Format, Options, Refusal }
import ../helpers {
  FormatIndex, Places, ambiguous, amount, chinese, dollars, empty, expect_to_ask, formats, french,
  german, grouped, paste_and_pick_whole, pasted, shown, typed,
}

test "a paste with one reading is taken, in any format" {
  text = each("1234.5", "1,234.50", "1.234,5", "1 234,50", "1\u{a0}234.5", "1'234.50", "١٬٢٣٤٫٥")
  expect pasted(text, each(formats)).value() == amount("1234.50")
}

test "a mark that can only be one thing isn't ambiguous" {
  expect pasted(each("1.234.567", "12,34,567"), each(formats)).value() == amount("1234567.00")
  expect pasted(each("0,125", "0.125"), each(formats), 3).value() == amount("0.125")
}

test "a paste with two readings is refused with both" {
  (text, format, places) = each(
    ("1,234", dollars, 3),
    ("1.234", dollars, 3),
    ("$1.234", dollars, 2),
    ("1,234", german, 2),
    ("1.234", french, 0),
  )

  expect_to_ask(empty(format, places), text, "1234", "1.234")
  expect "{ambiguous("1234", "1.234")}" == "that could be 1234 or 1.234"
}

test "the field's own grouping wins only over a fraction that it has no places for" {
  expect pasted("1,500").value() == amount("1500.00")
  expect pasted("1.500", german).value() == amount("1500.00")
  expect pasted("1.500") fails :ambiguous(_, _)
  expect pasted("1,2345", chinese, 4) fails :ambiguous(_, _)
}

test "a number that's missing a group separator isn't taken for a fraction" {
  expect_to_ask(empty(places: each(0, 2, 3)), "1000,000", "1000000", "1000.000")
  expect_to_ask(empty(), "-2500,500", "-2500500", "-2500.500")
  expect_to_ask(empty(), "1234,567", "1234567", "1234.567")
  expect_to_ask(empty(), "1,5000", "15000", "1.5000")
  expect_to_ask(empty(german), "1500.000 €", "1500000", "1500.000")
}

test "the million that a paste may have meant can be picked" {
  var field = empty()
  paste_and_pick_whole(edit field, "1000,000")
  expect shown(field) == "$1,000,000|"
}

test "a comma or a full stop after a paste doesn't settle a doubt" {
  expect pasted("1.234,", dollars, 3) fails :ambiguous(_, _)
  expect pasted("12.500,") fails :ambiguous(_, _)
  expect pasted("1,234.", german, 3) fails :ambiguous(_, _)
  expect pasted("1,234.").value() == amount("1234.00")
}

test "the range neither settles a doubt nor blocks a paste" {
  var field = Field.new(Options { places: 3, max: "10" })
  expect field.paste("1,234") fails :ambiguous(_, _)
  field.paste_amount(amount("1234"))
  expect shown(field) == "1,234|"
}

test "either reading of a paste can be picked, and keeps its sign" {
  (sign, picks_whole) = (each("", "-"), each(true, false))
  var field = typed("99", Options { places: 3 })
  field.select_all()
  field.paste("{sign}1,234") catch refusal {
    :ambiguous(whole, fraction) = refusal else fail refusal
    field.paste_amount(if picks_whole { whole } else { fraction })
  }

  expect shown(field) == if picks_whole { "{sign}1,234|" } else { "{sign}1.234|" }
}

test "text that might mean something else is refused" {
  text = each(
    "",
    "-",
    "$",
    ".",
    "five",
    "5k",
    "€5",
    "1e3",
    "1-2",
    "--5",
    "-$-5",
    "1/2",
    "½",
    "1\t234",
    "1\n234",
    "12 34",
    "1,23,4",
    "1.2.3",
    "1,234 567.8",
    "1,,234",
    ",500",
    "1.234,567.8",
  )

  expect pasted(text) fails :not_a_number
}

test "a whole number that has lost any of its group separators is never taken for another" (
  number: i32,
  places: Places,
  index: FormatIndex,
  is_lost: [Bool; 4],
) {
  format = formats[index]
  groups = grouped("{Int(number).abs()}", ',', format.group_sizes).split(',').list()
  var text = if number < 0 { "-{groups[0]}" } else { "{groups[0]}" }
  for at, group in groups[1..] {
    text.add(if is_lost[at] { "{group}" } else { "{format.group_separator}{group}" })
  }

  value = amount("{number}")
  taken = pasted(text, format, places).value() catch Refusal(refusal) {
    expect refusal is :not_a_number or (refusal is :ambiguous(whole, _) and whole == value)
    return
  }

  expect (text, taken) == (text, value.with_places(places))
}

test "a full-width point can be pasted only where it's the decimal separator" {
  expect shown(pasted("１２.５０")) == "$12.50|"
  expect pasted("１２．５０") fails :not_a_number
  expect shown(pasted("１２．５０", Format { ..dollars, decimal_separator: '．' })) == "$12．50|"
}
