// Pastes like "100,-", which may be a price with no cents or a debt.

import numberfield { Format, Options }
import ../helpers {
  all_formats, ambiguous, amount, answer, dollars, empty, expect_to_ask, fields_to_paste_into,
  german, grouped, kroner, pasted, shown, typed,
}
import ./model { WrittenNumber, model_paste }

test "a dash in place of the cents gives both the price and the negative amount" {
  (text, format, price) = each(
    ("100,-", dollars, "100"),
    ("$100. \u{2013}", dollars, "100"),
    ("1.234,- €", german, "1234"),
  )

  expect_to_ask(empty(format), text, price, "-{price}")
}

test "a mark just before a dash for the cents is the point, and never punctuation" {
  (text, format) = each(("1.234,-", dollars), ("1,234.-", german))
  var field = empty(format)
  expect field.paste(text) fails refusal and refusal == ambiguous("1234", "-1234")
  field.paste_amount(amount("1234"))
  expect shown(field) == if format == dollars { "$1,234|" } else { "1.234| €" }
}

test "with no dash after it, a mark at the end may still be punctuation" {
  expect_to_ask(empty(), "-1.234,", "-1234", "-1.234")
}

test "two dashes in place of the cents are refused" { expect pasted("100,--") fails :not_a_number }

test "beside other digits, a dash in place of the cents has no readings" {
  var field = typed("12")
  field.move(:start)
  expect field.paste("100.-") fails :not_a_number
}

test "brackets, or a minus after a digit or the suffix, never stand for the cents" {
  expect shown(pasted(each("(100,)", "(100, €)", "100, €-"), german)) == "-100,| €"
  expect shown(pasted("100,0-", german)) == "-100,0| €"
  expect shown(pasted("100 kr.-", Format { suffix: " kr." })) == "-100| kr."
}

test "a dash in the field's own suffix isn't a sign" {
  expect shown(pasted("5,-", kroner)) == "5|,-"
  expect shown(pasted(each("-5,-", "5-", "5-,-", "(5,-)", "(5),-"), kroner)) == "-5|,-"
  expect pasted("5-", Format { suffix: "-" }).value() == amount("5.00")
}

test "a minus after a suffix that ends in a dash gives both the price and the negative amount" {
  expect_to_ask(empty(kroner, 0), each("1250,--", "1250,- -"), "1250", "-1250")
  expect pasted("1,250,--", kroner, 0) fails :not_a_number
}

test "a sign isn't in doubt unless it's a minus after the suffix's dash" {
  (text, expected) = each(
    ("1250,-", "1.250|,-"),
    ("-1250,-", "-1.250|,-"),
    ("1250-,-", "-1.250|,-"),
    ("(1250,-)", "-1.250|,-"),
  )

  expect shown(pasted(text, kroner, 0)) == expected
}

test "a price with a dash for its cents is offered as that price, in any notation and field" {
  (format, places) = (each(all_formats), each(0, 2, 3))
  field = empty(format, places)
  for size in 1..=7 {
    price = "1234567".first_bytes(size)
    for separator in ".,' ".chars {
      for point in ".,٫".char_list().filter(c => c != separator) {
        for sizes in [[3, 3], [3, 2], [9, 9]] {
          text = "{format.prefix}{grouped(price, separator, sizes)}{point}–{format.suffix}"
          expect (text, answer(field, text)) == (text, :refused(ambiguous(price, "-{price}")))
        }
      }
    }
  }
}

// Pastes a number and the field's suffix, which ends in a dash, with one more dash after it.
fn expect_to_offer_price(number: Str, options: Options) {
  written = "{number}{options.format.suffix}"
  price = model_paste("", number, options.format, options.places) catch _ { none }
  for at, field in fields_to_paste_into(options) {
    expect answer(field, "{written}\t-") == :refused(:not_a_number)
    for text in ["{written}-", "{written} –"] {
      given = answer(field, text)
      :refused(:ambiguous(first, second)) = given else {
        // Beside digits, it may be a piece that no reading could stand for.
        expect (text, given) == (text, :refused(:not_a_number))
        expect price is none or at > 0
        continue
      }

      expect price is some(plain) and first.with_places(12) == amount(plain).with_places(12)
      expect second == amount("-{first}")

      // Picking the price does what pasting it with no minus would.
      var picked = copy field
      picked.paste_amount(first) catch refusal {
        expect (text, answer(field, written)) == (text, :refused(refusal))
        continue
      }

      expect answer(field, written) is :taken(view) and view.value == picked.value()
    }
  }
}

const dashed_suffixes: List<Text> = [",-", ".–", "/-", " kr.-", "-", " --"]

test "a doubtful price with a minus after a suffix's dash is never taken, or offered wrongly" {
  format = Format { ..each(dollars, german), suffix: each(dashed_suffixes) }
  for places in [0, 2, 3] {
    for number in "0 007 1250 .50 ,50 5. 0,500 1,500 1.500 1.234, 1000,000 1.5000 5k".words() {
      expect_to_offer_price(number, Options { format, places })
    }
  }
}

test "no price with a minus after a suffix's dash is taken, or offered wrongly" (
  written: WrittenNumber,
  choices: (u8, u8, u8),
) {
  suffix = dashed_suffixes[choices.0 % dashed_suffixes.size]
  format = Format { ..all_formats[choices.1 % all_formats.size], suffix }
  expect_to_offer_price(written.unsigned(), Options { format, places: choices.2 % 6 })
}
