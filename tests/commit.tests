import numberfield { Field, Options }
import ./helpers { amount, german, shown, typed }

const limited = Options { min: "50", max: "1000" }

fn committed(keys: Str, options: Options = Options {}) -> Text {
  var field = typed(keys, options)
  _ = field.commit()
  shown(field)
}

test "committing tidies the number, and the caret stays in its column" {
  expect committed("001234") == "1,234|.00"
  expect committed("12.") == "12.|00"
  expect committed("-.5") == "-0.5|0"
  expect committed("-0") == "0|.00"
  expect committed("100", Options { places: 0 }) == "100|"
}

test "a field that doesn't pad drops only the fraction's zeros" {
  expect committed("100.50", Options { pads_fraction: false }) == "100.5|"
  expect committed("100.00", Options { pads_fraction: false }) == "100|"
  expect committed("0.0", Options { pads_fraction: false }) == "0|"
}

test "an entry with no digit commits as empty, whatever the range" {
  var field = typed(each("", "-", ".", "-."), limited)
  expect field.commit() == :empty
  expect shown(field) == "|"
}

test "the range doesn't block typing" {
  expect typed("1", limited).value() == amount("1.00")
  expect typed("99999", limited).value() == amount("99999.00")
  expect typed("-5", limited).value() == amount("-5.00")
}

test "a number in range is accepted, up to the limits themselves" {
  keys = each("50.00", "125.50", "1000.00")
  var field = typed(keys, limited)
  expect field.commit() == :accepted(amount(keys))
}

test "a number out of range is clamped, and the caller is told" {
  (keys, limit) = each(("49.99", "50.00"), ("1000.01", "1000.00"))
  var field = typed(keys, limited)
  expect field.commit() == :clamped(amount(limit), amount(keys))
  expect field.commit() == :accepted(amount(limit))
}

test "a value that's set is never clamped or rounded" {
  var field = Field.new(Options { ..limited, format: german })
  field.set_value(amount("12345.500"))
  expect shown(field) == "12.345,50| €"
  expect field.set_value(amount("1.005")) fails :too_many_places
  expect field.value() == amount("12345.50")
}

test "the range and the step still apply after a value is set or cleared" {
  var field = Field.new(Options { ..limited, step: "0.25" })
  field.set_value(amount("5000"))
  expect field.commit() == :clamped(amount("1000.00"), amount("5000.00"))
  field.clear()
  field.step(:down)
  field.step(:up)
  expect field.value() == amount("50.25")
}
