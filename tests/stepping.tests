import numberfield { Direction, Field, Options }
import ./helpers { amount, shown, typed }

fn stepped(keys: Str, direction: Direction, options: Options = Options {}) -> Text {
  var field = typed(keys, options)
  field.step(direction)
  shown(field)
}

test "a thousand tenths are exactly a hundred" {
  var field = Field.new(Options { step: "0.1" })
  for _ in 0..1000 { field.step(:up) }
  expect field.value() == amount("100.00")
  field.step(:down, 1000)
  expect field.view().text == "0.00"
}

test "a step is exact beyond any machine number" {
  var field = typed("9".repeat(60) + ".99", Options { step: "0.01" })
  field.step(:up)
  expect field.value() == amount("1{"0".repeat(60)}.00")
}

test "a step starts from what's typed, and doesn't snap to a multiple" {
  expect stepped("999.37", :up) == "1,000.37|"
  expect stepped("999", :up) == "1,000|.00"
  expect stepped(".25", :down) == "-0.75|"
}

test "an entry with no digit steps from 0" {
  expect stepped(each("", "-"), :up) == "1|.00"
  expect stepped("", :down) == "-1|.00"
}

test "a step always ends in range" {
  options = Options { places: 0, min: "10", max: "100", step: "7" }
  expect stepped("98", :up, options) == "100|"
  expect stepped("12", :down, options) == "10|"
  expect stepped("", each(Direction.all), options) == "10|"
  expect stepped("500", each(Direction.all), options) == "100|"
}
