// Writes an entry in a format, and maps places in the one to places in the other.

import ./entry { Entry }
import ./format { Format, is_group_boundary }
import ./meaning { digits_in }

// `stops[n]` is the byte of `text` at which a caret stands when it has n symbols before it. That's
// right after the last of them, and so before any group separator, but never inside the prefix.
pub data Layout { text: Text, stops: List<Int> }

pub fn lay_out(entry: Entry, format: Format) -> Layout {
  proved require format.adds_no_digits()

  claim result.stops.size == entry.symbols.size + 1
  claim keeps_digits(result.text, result.stops, entry.symbols)

  symbols = entry.symbols

  // An empty field shows no affixes, so that the caller's placeholder can appear.
  if symbols.is_empty() { return Layout { text: "", stops: [0] } }

  minus_leads = symbols[0] == '-' and not format.minus_follows_prefix
  point = symbols.find_or_end('.')
  var text: Text = if minus_leads { "" } else { format.prefix }
  var stops: List<Int> = [text.size]

  // Leading zeros aren't grouped, since much of the world would read "0,500" as a half.
  var is_past_zeros = false
  for at, symbol in symbols.bytes {
    // The text so far has just the digits of the symbols so far, and so does each stop in it.
    invariant digits_in(text) == digits_in(symbols.bytes[..at])
    invariant keeps_digits(text, stops, symbols)

    starts_group =
      is_past_zeros and at < point and is_group_boundary(format.group_sizes, point - at)
    piece = written(symbol, starts_group, format)
    proof one_more_symbol(text, stops, symbols, piece)
    text.add(piece)
    stops.push(text.size)
    if symbol is '1'..='9' { is_past_zeros = true }
  }

  text.add(format.suffix)
  Layout { text, stops }
}

// Returns the text between the stops on either side of a symbol.
fn written(symbol: Ascii, starts_group: Bool, format: Format) -> Text {
  proved require format.adds_no_digits()

  claim digits_in(result) == digits_in([symbol])

  var text = ""
  if starts_group { text.push_char(format.group_separator) }
  if symbol == '.' { text.push_char(format.decimal_separator) } else { text.push(symbol) }
  if symbol == '-' and not format.minus_follows_prefix { text.add(format.prefix) }
  text
}

// Returns how many of the entry's symbols lie before that byte of the text.
pub fn Layout.symbols_before(self, offset: Int) -> Size {
  // A minus that leads the prefix ends before its stop does.
  if offset > 0 and @text.starts_with("-") and offset < @stops[1] { return 1 }
  @stops[1..].partition_point(stop => stop <= offset)
}

// Each stop has the same digits before it in the text as it has among the symbols.
pub spec fn keeps_digits(text: [u8], stops: [Int], symbols: [u8]) -> Bool {
  stops.size <= symbols.size + 1 and every n, stop in stops {
    0 <= stop <= text.size and digits_in(text[..stop]) == digits_in(symbols[..n])
  }
}

proof fn one_more_symbol(text: [u8], stops: [Int], symbols: [u8], piece: [u8]) {
  require 1 <= stops.size <= symbols.size, keeps_digits(text, stops, symbols)
  require digits_in(text) == digits_in(symbols[..stops.size - 1])
  require digits_in(piece) == digits_in([symbols[stops.size - 1]])

  claim digits_in(text + piece) == digits_in(symbols[..stops.size])
  claim keeps_digits(text + piece, stops + [text.size + piece.size], symbols)
}
