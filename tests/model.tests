// Runs whole sessions against a plain text box that shares no code with the package.

import big { Integer }
import numberfield { Direction, Field, Format, Options }
import ./helpers { FormatIndex, formats }

type Digit = Int where 0 <= it <= 9
type Offset = Int where 0 <= it <= 20

type Event =
  | digit(Digit)
  | minus
  | point
  | paste(u32)
  | backspace
  | left
  | click(Offset)
  | step(Direction)
  | commit

// The plain text on each side of the caret. It has two places, a step of 0.75, and a range
// from -500 to a million.
type Model { format: Format, before: Text = "", after: Text = "" }

fn Model.insert(edit self, keys: Str) -> Bool {
  if keys == "." and @after.starts_with(".") { @after = @after[1..] }
  var after = @after
  while @before.has('.') and places_in(@before + keys + after) > 2 and after.ends_with("0") {
    _ = after.pop()
  }

  text = @before + keys + after
  if text[1..].has('-') or text.count(".") > 1 or places_in(text) > 2 { return false }
  (@before, @after) = (@before + keys, after)
  true
}

fn Model.cents(self) -> Integer? {
  text = @before + @after
  if digits(text).is_empty() { return none }
  Integer.parse_decimal(text.replace(".", "") + "0".repeat(2 - places_in(text)))
}

fn Model.settle(edit self, wanted: Integer) {
  cents = (wanted.to_int() else (wanted.sign() * Int.max_value())).clamp(-500_00, 1_000_000_00)
  text = "{if cents < 0 { "-" } else { "" }}{cents.abs() / 100}.{(cents.abs() % 100).zero_pad(2)}"
  to_end = if @before.has('.') { 2 - places_in(@before) } else { @after.cut('.').0.size + 3 }
  @split(text, max(text.size - to_end, 0))
}

fn Model.split(edit self, text: Str, caret: Int) {
  (@before, @after) = (text[..caret], text[caret..])
}

fn Model.text(self) -> Text {
  text = @before + @after
  if text.is_empty() { return "" }
  (whole, fraction) = text.trim_prefix("-").cut('.')
  var head = whole, tail = fraction.map(part => "{@format.decimal_separator}{part}") else ""
  var sizes = @format.group_sizes[..]
  while sizes.first() is some(size) and head.trim_start_chars("0").size > size {
    tail = "{@format.group_separator}{head.last_bytes(size)}{tail}"
    head = head[..head.size - size]
    if sizes.size > 1 { sizes = sizes[1..] }
  }

  sign = if text.starts_with("-") { "-" } else { "" }
  lead = if @format.minus_follows_prefix { @format.prefix + sign } else { sign + @format.prefix }
  lead + head + tail + @format.suffix
}

fn places_in(text: Str) -> Int { text.cut('.').1?.size else 0 }

fn digits(text: [u8]) -> List<u8> { text.filter(byte => byte.is_digit()) }

fn insert_in_both(edit field: Field, edit model: Model, keys: Str, is_paste: Bool = false) {
  view = field.view()
  is_taken = model.insert(keys)
  {
    if is_paste { field.paste(keys) } else { field.type_key(Char(keys[0])) }
  } catch _ {
    expect not is_taken and field.view() == view
    return
  }

  expect is_taken
}

fn apply(edit field: Field, edit model: Model, event: Event) {
  match event {
    :digit(digit) => insert_in_both(edit field, edit model, "{digit}")
    :minus => insert_in_both(edit field, edit model, "-")
    :point => {
      is_taken = model.insert(".")
      field.type_key(model.format.decimal_separator) catch _ { expect not is_taken }
    }
    :paste(number) => insert_in_both(edit field, edit model, "{number}", true)
    :backspace => {
      field.delete(:left)
      _ = model.before.pop()
    }
    :left => {
      field.move(:left)
      if model.before.pop() is some(c) { model.after = "{c}{model.after}" }
    }
    :click(offset) => {
      field.select(offset, offset)
      passed = model.text().first_bytes(offset).char_list()
      digit_count = passed.count(c => c.is_digit() or c == '-')
      point = model.format.decimal_separator
      has_point = passed.count(c => c == point) > model.format.prefix.count("{point}")
      model.split(model.before + model.after, digit_count + if has_point { 1 } else { 0 })
    }
    :step(direction) => {
      field.step(direction)
      model.settle(
        (model.cents() else Integer.from_int(0)).add_int(if direction is :up { 75 } else { -75 })
      )
    }
    :commit => {
      _ = field.commit()
      if model.cents() is some(cents) { model.settle(cents) } else { model.split("", 0) }
    }
  }
}

test "a session matches the model" (index: FormatIndex, events: List<Event>) {
  format = formats[index]
  var field = Field.new(Options { format, min: "-500", max: "1000000", step: "0.75" })
  var model = Model { format }
  for event in events {
    apply(edit field, edit model, event)
    view = field.view()
    expect view.text == model.text()
    expect digits(view.text[..view.caret]) == digits(model.before)
    expect view.value?.units == model.cents()
  }
}

test "with any accepted affixes and separators, the field's text pastes back as its number" {
  odd = ["", ".", ",", "-", " ", "'", "٣", "x", "x.", ".x", "x ", "\u{200e}", "x0", ",0"]
  (decimal_separator, group_separator) =
    each(('.', ','), (',', ' '), ('\'', '.'), ('x', '_'), ('.', 'x'))
  for prefix in odd {
    for suffix in odd {
      format = Format { decimal_separator, group_separator, prefix, suffix }
      empty = Field.new(Options { format }) catch _ { continue }
      for keys in ["5", "-5.", ".5", "-.5", "0500", "001234", "-1234567.8"] {
        var field = copy empty
        for key in keys.replace(".", "{decimal_separator}").chars { field.type_key(key) }
        view = field.view()
        field.select_all()
        field.paste(view.text)
        expect field.view() == view
      }
    }
  }
}
