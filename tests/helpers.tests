import numberfield { Amount, Field, Format, Options, Refusal, View }

pub const dollars = Format { prefix: "$" }
pub const german = Format { decimal_separator: ',', group_separator: '.', suffix: " €" }
pub const french = Format { decimal_separator: ',', group_separator: '\u{202f}' }
pub const indian = Format { group_sizes: [3, 2], prefix: "Rs." }
pub const swiss = Format { group_separator: '’', prefix: "CHF ", minus_follows_prefix: true }
pub const chinese = Format { group_sizes: [4], suffix: "元" }
pub const ungrouped = Format { group_sizes: [] }
pub const formats: List<Format> = [dollars, german, french, indian, swiss, chinese, ungrouped]

// No country writes these, but a caller could ask for them.
const odd_formats: List<Format> = [
  Format { group_sizes: [2], suffix: " m2" },
  Format { group_separator: '_', group_sizes: [1, 4, 2], minus_follows_prefix: true },
  Format { decimal_separator: '\'', group_separator: '.' },
  Format { decimal_separator: '٫', group_separator: '٬', prefix: "€ " },
  Format { prefix: "$", suffix: " (net)" },
]

pub const all_formats: List<Format> = formats + odd_formats

// Its suffix ends in a dash, which only some tests expect, so it's in none of the lists.
pub const kroner = Format { ..german, suffix: ",-" }

pub type FormatIndex = Int where 0 <= it < formats.size
pub type AnyFormatIndex = Int where 0 <= it < all_formats.size
pub type Places = Int where 0 <= it <= 4

pub fn amount(text: Str) -> Amount { Amount.read(text) else panic("that's plain text") }

pub fn empty(format: Format = dollars, places: Size = 2) -> Field {
  Field.new(Options { format, places })
}

// Returns a new field that has been given these keys. A | among them says where to leave the caret.
pub fn typed(keys: Str, options: Options = Options {}) -> Field {
  var field = Field.new(options)
  for key in keys.replace("|", "").chars { field.type_key(key) }
  for _ in 0..(keys.cut('|').1?.char_count() else 0) { field.move(:left) }
  field
}

pub fn loaded(number: Str, options: Options = Options { format: dollars }) -> Field {
  var field = Field.new(options)
  field.set_value(amount(number))
  field
}

// Returns a new field that has been given the keys of `into`, and then the paste.
pub fn pasted(text: Str, format: Format = dollars, places: Size = 2, into: Str = "") -> Field {
  var field = typed(into, Options { format, places })
  field.paste(text)
  field
}

// The entry is empty, or has digits that stay after the caret or before it.
pub fn fields_to_paste_into(options: Options) -> List<Field> {
  [typed("", options), typed("|12", options), typed("12|", options)]
}

// How a paste ends, as a value that can be compared.
pub type Answer<T> = taken(T) | refused(Refusal)

// Pastes into a copy of the field, so that one field can try many texts.
pub fn answer(take field: Field, text: Str) -> Answer<View> {
  field.paste(text) catch refusal { return :refused(refusal) }
  :taken(field.view())
}

pub fn ambiguous(first: Str, second: Str) -> Refusal { :ambiguous(amount(first), amount(second)) }

// The paste has to be refused with just these readings, and leave the field as it was.
pub fn expect_to_ask(take field: Field, text: Str, first: Str, second: Str) {
  before = field.view()
  expect field.paste(text) fails refusal and refusal == ambiguous(first, second)
  expect field.view() == before
}

pub fn paste_and_pick_whole(edit field: Field, text: Str) {
  field.paste(text) catch :ambiguous(whole, _) { field.paste_amount(whole) }
}

pub fn at(time: Duration) -> MonotonicTime { MonotonicTime.distant_past() + 1h + time }

pub fn tick_regularly(edit field: Field, period: Duration, until: Duration) {
  for count in 1..=until / period { field.tick(at(period * count)) }
}

// Returns the field's text, with [ ] around the selection, or else a | at the caret.
pub fn shown(field: Field) -> Text {
  view = field.view()
  (start, end) = (min(view.anchor, view.caret), max(view.anchor, view.caret))
  if start == end { return "{view.text[..start]}|{view.text[start..]}" }
  "{view.text[..start]}[{view.text[start..end]}]{view.text[end..]}"
}

// Writes whole digits in groups, counted from the right. Leading zeros join the first group.
pub fn grouped(whole: Str, separator: Char, sizes: [Int]) -> Text {
  var head = whole, tail = "", left = sizes
  while left.first() is some(size) and head.trim_start_chars("0").size > size {
    tail = "{separator}{head.last_bytes(size)}{tail}"
    head = head[..head.size - size]
    if left.size > 1 { left = left[1..] }
  }

  head + tail
}

pub fn in_script(text: Str, zero: Char) -> Text {
  var written = copy text
  for digit in 0..10 {
    c = Char.of(u32(Int(zero) + digit)) else panic("a script's digits are in a row")
    written = written.replace("{digit}", "{c}")
  }

  written
}
