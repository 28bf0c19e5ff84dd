import numberfield { Field, Format, Motion, Options }
import ./helpers { amount, dollars, empty, french, german, in_script, indian, shown, swiss, typed }

test "separators and affixes appear around the caret" {
  var field = Field.new(Options { format: dollars }), seen: List<Text> = [shown(field)]
  for key in "-1234.5".chars {
    field.type_key(key)
    seen.push(shown(field))
  }

  expect seen == ["|", "-$|", "-$1|", "-$12|", "-$123|", "-$1,234|", "-$1,234.|", "-$1,234.5|"]
  expect field.view().value == amount("-1234.50")
}

test "each format has its own separators" {
  expect shown(typed("1234567,8", Options { format: german })) == "1.234.567,8| €"
  expect shown(typed("1234567.8", Options { format: indian })) == "Rs.12,34,567.8|"
  expect shown(typed("-1234.5", Options { format: swiss })) == "CHF -1’234.5|"
}

test "a lone minus or point is kept, and has no value" {
  keys = each("-", ".", "-.")
  expect shown(typed(keys)) == "{keys}|"
  expect typed(keys).value() is none
}

test "editing in the middle keeps the caret beside its digit" {
  var field = typed("123456")
  field.select(1, 1)
  field.type_key('9')
  expect shown(field) == "1,9|23,456"
  field.delete(:left)
  expect shown(field) == "1|23,456"
}

test "a separator never takes a key press of its own" {
  var field = typed("1234567")
  field.select(2, 2)
  expect shown(field) == "1|,234,567"
  field.delete(:right)
  expect shown(field) == "1|34,567"
  for _ in 0..3 { field.move(:right) }
  expect shown(field) == "134,5|67"
}

test "typing replaces a selection" {
  var field = typed("1234", Options { format: dollars })
  field.select_all()
  expect (field.view().anchor, field.view().caret) == (1, 6)
  field.type_key('7')
  expect shown(field) == "$7|"
}

test "a drag selects what's between its ends, in either direction" {
  (anchor, caret) = each((2, 6), (6, 2))
  var field = typed("1234567", Options { format: dollars })
  field.select(anchor, caret)
  expect (field.view().anchor, field.view().caret) == (anchor, caret)
  field.type_key('9')
  expect shown(field) == "$19|,567"
}

test "with Shift, the caret moves and the anchor stays" {
  (motion, caret) = each((Motion.left, 1), (Motion.right, 4), (Motion.start, 0), (Motion.end, 5))
  var field = typed("1234")
  field.select(3, 3)
  field.move(motion, is_selecting: true)
  expect (field.view().anchor, field.view().caret) == (3, caret)
}

test "typing the point steps over one that's there" {
  var field = typed("12.00")
  field.select(2, 2)
  for key in ".75".chars { field.type_key(key) }
  expect shown(field) == "12.75|"
}

test "other keyboards' digits, minus signs and points work" {
  expect shown(typed("−١２3")) == "-123|"
  expect shown(typed("1.5", Options { format: french })) == "1,5|"
}

test "the group separator isn't taken for a point, and other keys are refused too" {
  expect typed("1.", Options { format: german }) fails :unexpected_key('.')
  expect typed(each("1,", "1e", "+", "$", "²")) fails :unexpected_key(_)
}

test "a full-width or Arabic point is taken along with its digits" {
  expect shown(typed("１２．５０", Options { format: dollars })) == "$12.50|"
  expect shown(typed("١٢٫٥", Options { format: dollars })) == "$12.5|"
  expect shown(typed("１２，５", Options { format: german })) == "12,5| €"
}

test "the full-width form of the group separator is refused" {
  var field = typed("１", Options { format: dollars })
  expect field.type_key('，') fails :unexpected_key('，')
  for key in "２３４".chars { field.type_key(key) }
  expect shown(field) == "$1,234|"
  expect typed("１．", Options { format: german }) fails :unexpected_key('．')
}

test "on any keyboard, a typed number keeps its point, unless that key is what groups" (
  whole: i32,
  fraction: u8,
) {
  // Each input is typed into 252 fields, which could pass the usual limit on a slow machine.
  set_time_limit(120s)

  // Each has its zero, its point, and the ASCII key that the point is a wide form of.
  keyboards = [
    ('0', '.', '.'),
    ('0', ',', ','),
    ('０', '．', '.'),
    ('０', '，', ','),
    ('٠', '٫', '٫'),
    ('۰', '٫', '٫'),
  ]

  separators = ".,．，٫٬'".char_list()
  plain = "{whole}.{fraction.zero_pad(3)}"
  for decimal_separator in separators {
    for group_separator in separators.filter(c => c != decimal_separator) {
      options = Options { format: Format { decimal_separator, group_separator }, places: 3 }
      for (zero, point, narrow) in keyboards {
        keys = in_script(plain, zero).replace(".", "{point}")
        if point != decimal_separator and [point, narrow].has(group_separator) {
          expect typed(keys, options) fails :unexpected_key(key) and key == point
        } else {
          expect (keys, typed(keys, options).value()) == (keys, amount(plain))
        }
      }
    }
  }
}

test "each refusal of a key or a paste says what was wrong" {
  var field = empty(), messages = List<Text>()
  for key in "x1-..234".chars {
    field.type_key(key) catch refusal { messages.push("{refusal}") }
  }

  field.paste("five") catch refusal { messages.push("{refusal}") }
  expect shown(field) == "$1.23|"
  expect messages == [
    "that key isn't part of a number",
    "a minus sign can only come first",
    "there's already a decimal separator",
    "that would be too many decimal places",
    "that isn't a number",
  ]
}

test "a click inside the prefix or a separator lands beside a symbol, and edits go on from there" {
  var field = typed("-1234", Options { format: swiss })
  field.select(2, 2)
  expect shown(field) == "CHF |-1’234"
  field.select(7, 7)
  expect shown(field) == "CHF -1|’234"
  field.delete(:end)
  expect shown(field) == "CHF -1|"
  expect field.undo() and shown(field) == "CHF -1|’234"
}
