type Usd = Decimal(2)
type Places = Int where 0 <= it <= 18

fn amount(text: Str) -> Amount { Amount.read(text) else panic("that's plain text") }

test "plain text is read exactly" {
  expect amount("-12.50") == Amount { units: Integer.from_int(-1250), places: 2 }
  expect amount(".5").text() == "0.5"
  expect amount("007.").text() == "7"
  expect amount("-0.0").text() == "0.0"

  huge = "123456789012345678901234567890123456789012345.000000000000000000000000000001"
  expect amount(huge).text() == huge
}

test "text that isn't a plain number isn't an amount" {
  text = each("", "-", ".", "-.", "--1", "+1", "1-", "1.2.3", "1,000", "1e3", " 1", ".-5", "١")
  expect Amount.read(text) is none
}

test "an amount prints as std prints it, and reads back" (units: Int, places: Places) {
  number = Amount { units: Integer.from_int(units), places }
  expect number.text() == decimal.text(units, places)
  expect Amount.read(number.text()) == number
}

test "changing the places never rounds" {
  expect amount("-1.5").with_places(3) == amount("-1.500")
  expect amount("-1.500").with_places(1) == amount("-1.5")
  expect amount(each("1.501", "-1.501", "0.001")).with_places(2) is none
}

test "a Decimal converts both ways" (price: Usd) { expect Amount.of(price).to<Usd>() == price }

test "an amount converts only to a Decimal that holds it" {
  expect amount("1.500").to<Usd>() == Usd.units(150)
  expect amount(each("1.005", "100000000000000000000")).to<Usd>() is none
}
