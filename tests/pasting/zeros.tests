// The zeros at the end of a paste or a picked reading that the field has no places for.

import numberfield { Amount, Field, Options }
import ../helpers { amount, dollars, pasted, shown, typed, ungrouped }

test "a paste loses spare zeros, but is never rounded" {
  expect pasted("1.5000").value() == amount("1.50")
  expect pasted("12.00", dollars, 0).value() == amount("12")
  expect pasted("3.14159") fails :too_many_places
  expect pasted(each("1,5", ".5"), dollars, 0) fails :too_many_places
}

test "a picked reading loses spare zeros, but is never rounded" {
  var field = Field.new()
  expect field.paste_amount(amount("-1.234")) fails :too_many_places
  field.paste_amount(amount("-1.500"))
  expect shown(field) == "-1.50|"
}

test "a paste loses spare zeros after the entry's own point" {
  (keys, text) = each(("12.|", "500"), ("12.5|", "000"), ("12.|00", "500"))
  expect shown(pasted(text, into: keys)) == "$12.50|"
}

test "a picked reading loses spare zeros after the entry's own point, but no other digit" {
  var field = typed("12.", Options { format: dollars })
  expect field.paste_amount(amount("501")) fails :too_many_places
  field.paste_amount(amount("500"))
  expect shown(field) == "$12.50|"
}

test "no zero is dropped if another digit would still be beyond the places" {
  (keys, text) = each(("12.|", "501"), ("12.|34", "500"), ("12.|4", "50"))
  expect pasted(text, into: keys) fails :too_many_places
}

test "with no places, a paste of just a point and zeros adds nothing" {
  field = pasted(".00", places: 0)
  expect shown(field) == "$0|" and field.value() == amount("0")
  expect shown(pasted(".00", places: 0, into: "-|")) == "-$0|"
  expect shown(pasted(".00", places: 0, into: "12|")) == "$12|"
  expect pasted(".50", places: 0) fails :too_many_places
}

test "with no places, zeros and their point aren't dropped before more digits" {
  expect pasted(
    each(".00", "5.0"),
    places: 0,
    into: each("1|2", "1|0", "|2"),
  ) fails :too_many_places
}

test "with no places, a picked reading's zeros aren't dropped before more digits" {
  var field = typed("1|2", Options { format: dollars, places: 0 })
  expect field.paste_amount(amount("5.0")) fails :too_many_places
}

test "with no places, zeros and their point are dropped anywhere in a number that's 0" {
  expect shown(pasted(".00", places: 0, into: "0|0")) == "$0|0"
}

test "with no places, a point that ends a paste is dropped wherever it goes" {
  expect shown(pasted("5.", places: 0, into: "1|2")) == "$15|2"
}

// Pastes in place of some of the keys, and compares the answer with what the digits then spell.
fn expect_number_as_spelled(keys: Str, start: Size, end: Size, text: Str, places: Size) {
  var field = typed(keys, Options { format: ungrouped, places })
  field.select(start, end)
  spelled = keys[..start] + text + keys[end..]
  exact = Amount.read(spelled)?.with_places(places)
  field.paste(text) catch _ {
    // Zeros after the caret only make way if they were already in an entry with a point.
    is_blocked = end < keys.size and text.has('.') and not keys.has('.')
    expect (spelled, exact is none or is_blocked) == (spelled, true)
    return
  }

  expect (spelled, exact is not none, field.value()) == (spelled, true, exact)
}

test "wherever a paste goes, it's taken if the number fits the places, and gives just that number" {
  places = each(0..=3)
  pastes =
    "0 00 5 50 5000 5001 .0 .0000 .5 .50 .5000 0.0 5.0 5.00 5.5000 -5.0 -.0 -0.50".words().list()
  for keys in [
    "", "-", "0", "00", "-0", "12", "100", ".", "-.", "1.", "1.5", "1.0", "-1.50", "1.05",
  ] {
    if keys.cut('.').1 is some(fraction) and (places == 0 or fraction.size > places) { continue }
    for start in 0..=keys.size {
      for end in start..=keys.size {
        for text in pastes { expect_number_as_spelled(keys, start, end, text, places) }
      }
    }
  }
}
