// Pastes like "Rs.500", whose dot may be the point or may belong to the prefix.

import numberfield { Field, Format, Options, Refusal }
import unicode
import ../helpers {
  Places, amount, dollars, empty, expect_to_ask, paste_and_pick_whole, pasted, shown, typed,
}

test "a dot right after an abbreviated prefix may be the abbreviation's" {
  (prefix, text) = each(("Rs ", "Rs.500"), ("Rs", "Rs.500"), ("रु ", "रु.500"), ("S/ ", "S/.500"))
  expect pasted(text, Format { prefix }) fails :ambiguous(_, _)
  expect pasted("Rs .50", Format { prefix: "Rs " }).value() == amount("0.50")
  expect pasted("Rs..50", Format { prefix: "Rs." }).value() == amount("0.50")
}

test "a dot right after a currency's symbol gives both readings" {
  rupees = Format { prefix: "₹", group_sizes: [3, 2] }
  expect_to_ask(empty(rupees), "₹.500", "500", "0.500")
  expect_to_ask(empty(rupees), "-₹.50", "-50", "-0.50")
  expect_to_ask(empty(), "$.50", "50", "0.50")

  var field = empty(rupees)
  paste_and_pick_whole(edit field, "₹.500")
  expect shown(field) == "₹500|"
}

test "a dot right after the prefix is in doubt whichever way the sign is written" {
  expect_to_ask(empty(), each("($.50)", "( $.50 )", "$.50-"), "-50", "-0.50")
  expect shown(pasted("$(.50)")) == "-$.50|"
}

test "a dot is the point unless it touches a prefix that could take one" {
  expect shown(pasted(each(".50", "$ .50"))) == "$.50|"
  expect shown(pasted("$0.50")) == "$0.50|"
  expect pasted("Rs.500", Format { prefix: "Rs." }).value() == amount("500.00")
  expect pasted(".50", Format { prefix: each("", " ", "\u{200e}") }).value() == amount("0.50")
}

test "beside other digits, a dot right after the prefix has no readings" {
  var field = typed("5", Options { format: dollars })
  field.move(each(:start, :end))
  before = field.view()
  expect field.paste(each("$.50", "$.05", "-$.50", " $.5000")) fails :not_a_number
  expect field.view() == before
}

test "a dot right after the prefix still asks if no digit stays in the entry" {
  var field = typed("-5.25", Options { format: dollars })
  field.select(each(0, 1), field.view().text.size)
  expect_to_ask(field, "$.50", "50", "0.50")
}

test "beside other digits, a dot that can't belong to the prefix is still the point" {
  (prefix, text) = each(("$", ".50"), ("$", "$ .50"), ("Rs.", "Rs..50"))
  var field = typed("5", Options { format: Format { prefix } })
  field.paste(text)
  expect shown(field) == "{prefix}5.50|"
}

test "a price is never misread for the way that its currency is abbreviated" {
  endings = ["", " ", ".", ". "]
  name = each("Rs", "kr", "CHF", "руб", "रु", "S/", "₹", "$", "€", "₨", "﷼")
  (written, own) = (each(endings), each(endings))
  for number in ["5", "-50", "500", "1500", "1,500", "0.5", "-12.50"] {
    value = amount(number.replace(",", "")).with_places(2)
    sign = if number.starts_with("-") { "-" } else { "" }
    text = "{sign}{name}{written}{number.trim_prefix("-")}"
    taken = pasted(text, Format { prefix: "{name}{own}" }).value() catch Refusal(refusal) {
      expect written != own
      if refusal is :ambiguous(whole, _) { expect whole.with_places(2) == value }
      continue
    }

    expect (text, taken) == (text, value)
  }
}

test "whatever the prefix is made of, a dot right after it gives both readings" (
  symbol: Char,
  number: i32,
  places: Places,
) {
  // A prefix that shows nothing is no prefix.
  if symbol.is_space() or unicode.is_default_ignorable(symbol) { return }
  format = Format { prefix: "{symbol}{each("", " ", "$")}" }
  _ = Field.new(Options { format }) catch :bad_format(_) { return }

  (sign, digits) = (if number < 0 { "-" } else { "" }, "{Int(number).abs()}")
  text = "{sign}{format.prefix.trim_suffix(" ")}.{digits}"
  expect_to_ask(empty(format, places), text, "{number}", "{sign}0.{digits}")

  // Beside a digit, it gives neither.
  var field = typed("5", Options { format, places })
  expect field.paste(text) fails :not_a_number
}
