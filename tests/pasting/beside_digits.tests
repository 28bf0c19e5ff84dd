// Pastes beside digits that stay in the entry, where the text may be a piece of a longer number.

import numberfield { Options }
import ../helpers { amount, dollars, shown, typed }

test "a paste goes in at the caret" {
  var field = typed("19")
  field.move(:left)
  field.paste("000")
  expect shown(field) == "10,00|9"
  expect field.paste("-1") fails :misplaced_minus
  field.paste(".5")
  expect shown(field) == "1,000.5|9"
}

test "a piece of a grouped number isn't taken for a fraction beside other digits" {
  (keys, piece, alone) =
    each(("5", "000,000", "0.00"), ("10", "0,500", "0.50"), ("1", "2,3", "2.30"))
  var field = typed(keys)
  expect field.paste(piece) fails :not_a_number

  field.select_all()
  field.paste(piece)
  expect field.value() == amount(alone)
}

test "beside other digits, a number that's missing a group separator has no readings" {
  var field = typed("5", Options { format: dollars })
  expect field.paste("1000,000") fails :not_a_number
  expect shown(field) == "$5|"
}

test "beside other digits, no reading is offered that would lose a zero or the point" {
  var field = typed("5", Options { places: 3 })
  expect field.paste("01,234") fails :not_a_number
  expect field.paste("1,234") fails :ambiguous(_, _)
  field.move(:start)
  expect field.paste("1,234.") fails :not_a_number
}
