fn laid_out(symbols: Str, format: Format = Format {}) -> Layout {
  var entry = Entry.new(6)
  entry.insert(symbols)
  lay_out(entry, format)
}

test "only the whole digits are grouped" {
  expect laid_out("123").text == "123"
  expect laid_out("-123456.123456").text == "-123,456.123456"
  expect laid_out("1234567.", Format { group_sizes: [3, 2] }).text == "12,34,567."
  expect laid_out("1234567", Format { group_sizes: [] }).text == "1234567"
}

test "leading zeros stay, but aren't grouped" {
  expect laid_out("0500").text == "0500"
  expect laid_out("0001500").text == "0001,500"
}

test "affixes appear with the first symbol" {
  format = Format { prefix: "€ ", suffix: " net" }
  expect laid_out("", format).text == ""
  expect laid_out("-", format).text == "-€  net"
  expect laid_out("-5", Format { ..format, minus_follows_prefix: true }).text == "€ -5 net"
}

test "a caret stays beside the symbol before it, and out of the affixes" {
  format = Format { prefix: "$", suffix: "!" }
  expect laid_out("1234", format).stops == [1, 2, 4, 5, 6]
  expect laid_out("-1234", format).stops == [0, 2, 3, 5, 6, 7]
}

test "any offset maps to the symbols before it" {
  layout = laid_out("-1234", Format { prefix: "$", suffix: "!" })
  expect layout.text == "-$1,234!"
  expect List.filled_by(11, i => layout.symbols_before(i - 1)) == [0, 0, 1, 1, 2, 2, 3, 4, 5, 5, 5]
}
