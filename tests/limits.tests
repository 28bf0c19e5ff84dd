// The limits that README.md lists, and the pastes that it says are taken without asking. They
// aren't wanted, but it has to go on describing them truly.

import numberfield { Format, Options, Refusal }
import ./helpers { amount, french, german, indian, pasted, shown, swiss, typed }

test "a dash in place of the francs is taken for a minus" {
  expect pasted("Fr. –.50", Format { prefix: "Fr. " }).value() == amount("-0.50")
}

test "digits run on after a refused separator" {
  (options, refusal, expected) = each(
    (Options { format: german }, Refusal.unexpected_key('.'), "1.250| €"),
    (Options { places: 0 }, Refusal.too_many_places, "1,250|"),
  )
  var field = typed("12", options)
  expect field.type_key('.') fails given and given == refusal
  for key in "50".chars { field.type_key(key) }
  expect shown(field) == expected
}

test "a typed comma is the point where commas don't group" {
  expect typed("1,234", Options { format: swiss, places: 3 }).value() == amount("1.234")
}

test "text that's cut from inside the prefix can come back as another number" {
  var field = typed("500", Options { format: indian })
  field.select(2, 6)
  expect field.view().anchor == "Rs.".size
  field.paste(field.view().text[2..])
  expect field.value() == amount("0.50")
}

test "a paste with only one likely reading is taken, though its writer may have meant another" {
  (text, taken) = each(
    ("1,500", "$1,500|"),
    ("1000,50", "$1,000.50|"),
    ("0,500", "$0.50|"),
    ("1000.000", "$1,000.00|"),
    ("1 000,000", "$1,000.00|"),
  )

  expect shown(pasted(text)) == taken
  expect shown(pasted("1500,000", german)) == "1.500,00| €"
}

test "a list, a dot after a sign and a comma where spaces group are taken without asking" {
  expect pasted("1500,000", french).value() == amount("1500.00")
  expect pasted("$-.50").value() == amount("-0.50")
  expect pasted("100 200").value() == amount("100200.00")
  expect pasted("100,200,300").value() == amount("100200300.00")
}
