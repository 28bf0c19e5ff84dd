// The limits that README.md lists. They aren't wanted, but it has to go on describing them truly.

import numberfield { Format, Options, Refusal }
import ./helpers { amount, german, indian, pasted, shown, swiss, typed }

test "a dash in place of the francs is taken for a minus" {
  expect pasted("Fr. –.50", Format { prefix: "Fr. " }).value() == amount("-0.50")
}

test "digits run on after a refused separator" {
  (options, refusal, expected) = each(
    (Options { format: german }, Refusal.unexpected_key('.'), "1.250| €"),
    (Options { places: 0 }, Refusal.too_many_places, "1,250|"),
  )
  var field = typed("12", options)
  expect field.type_key('.') fails given and given == refusal
  for key in "50".chars { field.type_key(key) }
  expect shown(field) == expected
}

test "a typed comma is the point where commas don't group" {
  expect typed("1,234", Options { format: swiss, places: 3 }).value() == amount("1.234")
}

test "text that's cut from inside the prefix can come back as another number" {
  var field = typed("500", Options { format: indian })
  field.select(2, 6)
  expect field.view().anchor == "Rs.".size
  field.paste(field.view().text[2..])
  expect field.value() == amount("0.50")
}
