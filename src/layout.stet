// Writes an entry in a format, and maps places in the one to places in the other.

import ./entry { Entry }
import ./format { Format, is_group_boundary }
import ./meaning { digits_in }

// `stops[n]` is the byte of `text` at which a caret stands when it has n symbols before it. That's
// right after the last of them, and so before any group separator, but never inside the prefix.
pub data Layout { text: Text, stops: List<Int>, minus_leads: Bool = false }

pub fn lay_out(entry: Entry, format: Format) -> Layout {
  proved require format.adds_no_digits()

  claim result.stops.size == entry.symbols.size + 1
  claim keeps_digits(result.text, result.stops, entry.symbols)
  claim keeps_digits_between(result.text, result.stops, entry.symbols)
  claim result.stops[entry.symbols.size] == max(result.text.size - format.suffix.size, 0)
  claim if result.minus_leads { entry.symbols.size > 0 and entry.symbols[0] == '-' }

  symbols = entry.symbols

  // An empty field shows no affixes, so that the caller's placeholder can appear.
  if symbols.is_empty() { return Layout { text: "", stops: [0] } }

  minus_leads = symbols[0] == '-' and not format.minus_follows_prefix
  point = symbols.find_or_end('.')
  var text: Text = if minus_leads { "" } else { format.prefix }
  var stops: List<Int> = [text.size]

  // Leading zeros aren't grouped, since much of the world would read "0,500" as a half.
  var is_past_zeros = false
  for at, symbol in symbols.bytes {
    // The text so far has just the digits of the symbols so far.
    invariant digits_in(text) == digits_in(symbols.bytes[..at])

    // So does each stop in it, and each offset up to the next stop.
    invariant keeps_digits(text, stops, symbols)
    invariant keeps_digits_between(text, stops, symbols) and stops[at] == text.size

    starts_group =
      is_past_zeros and at < point and is_group_boundary(format.group_sizes, point - at)
    piece = written(symbol, starts_group, format)
    proof one_more_symbol(text, stops, symbols, piece)
    text.add(piece)
    stops.push(text.size)
    if symbol is '1'..='9' { is_past_zeros = true }
  }

  text.add(format.suffix)
  Layout { text, stops, minus_leads }
}

// Returns the text between the stops on either side of a symbol.
fn written(symbol: Ascii, starts_group: Bool, format: Format) -> Text {
  proved require format.adds_no_digits()

  claim digits_in(result) == digits_in([symbol])
  claim result.size > 0 and digits_in(result.bytes[..result.size - 1]).size == 0

  var text = ""
  if starts_group { text.push_char(format.group_separator) }
  if symbol == '.' { text.push_char(format.decimal_separator) } else { text.push(symbol) }
  if symbol == '-' and not format.minus_follows_prefix { text.add(format.prefix) }
  text
}

// Returns how many of the entry's symbols lie before that byte of the text.
pub fn Layout.symbols_before(self, offset: Int) -> Size {
  claim @is_count_before(offset, result)

  // A minus that leads the prefix ends before its stop does.
  if @minus_leads and 0 < offset < @stops[1] { return 1 }
  @stops[1..].partition_point(stop => stop <= offset)
}

// The offset is from the stop of that many symbols up to the next, or just past a leading minus.
pub spec fn Layout.is_count_before(self, offset: Int, count: Int) -> Bool {
  if count < 0 or count >= @stops.size { return false }
  if @minus_leads and @stops.size > 1 and 0 < offset < @stops[1] { return count == 1 }
  (count == 0 or @stops[count] <= offset)
    and (count == @stops.size - 1 or offset < @stops[count + 1])
}

// Each stop has the same digits before it in the text as it has among the symbols.
pub spec fn keeps_digits(text: [u8], stops: [Int], symbols: [u8]) -> Bool {
  stops.size <= symbols.size + 1 and every n, stop in stops {
    0 <= stop <= text.size and digits_in(text[..stop]) == digits_in(symbols[..n])
  }
}

// A digit is the last byte before its stop, so an offset that's short of the stop hasn't passed it.
pub spec fn keeps_digits_between(text: [u8], stops: [Int], symbols: [u8]) -> Bool {
  stops.size <= symbols.size + 1 and every n in 1..stops.size {
    0 < stops[n] <= stops[stops.size - 1] <= text.size
      and digits_in(text[..stops[n] - 1]) == digits_in(symbols[..n - 1])
  }
}

// The symbols before an offset have the digits that lie before it, short of the suffix.
pub proof fn offset_keeps_digits(shown: Layout, symbols: [u8], offset: Int, count: Int) {
  require shown.stops.size == symbols.size + 1, shown.is_count_before(offset, count)
  require keeps_digits(shown.text, shown.stops, symbols)
  require keeps_digits_between(shown.text, shown.stops, symbols)
  require if shown.minus_leads { symbols.size > 0 and symbols[0] == '-' }

  spec end = max(min(offset, shown.stops[symbols.size]), 0)
  claim digits_in(symbols[..count]) == digits_in(shown.text.bytes[..end])

  // Past the first stop, the offset lies between a stop and the next symbol's last byte.
  if 0 < count < symbols.size and offset >= shown.stops[1] {
    no_digits_between(shown.text, shown.stops[count], end, shown.stops[count + 1] - 1)
  }
}

proof fn no_digits_between(text: [u8], start: Int, middle: Int, end: Int) {
  require 0 <= start <= middle <= end <= text.size
  require digits_in(text[..start]) == digits_in(text[..end])

  claim digits_in(text[..middle]) == digits_in(text[..start])
}

proof fn one_more_symbol(text: [u8], stops: [Int], symbols: [u8], piece: [u8]) {
  require 1 <= stops.size <= symbols.size, keeps_digits(text, stops, symbols)
  require digits_in(text) == digits_in(symbols[..stops.size - 1])
  require digits_in(piece) == digits_in([symbols[stops.size - 1]])

  claim digits_in(text + piece) == digits_in(symbols[..stops.size])
  claim keeps_digits(text + piece, stops + [text.size + piece.size], symbols)
}
