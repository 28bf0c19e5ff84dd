// Text that a field has shown, and that's pasted into the same field or another.

import big { Integer }
import numberfield { Amount, Field, Format, Options, Refusal }
import unicode
import ../helpers {
  FormatIndex, Places, all_formats, amount, chinese, expect_to_ask, formats, pasted,
}

test "with any accepted affixes and separators, the field's text pastes back as its number" {
  odd = ["", ".", ",", "-", " ", "'", "٣", "x", "x.", ".x", "x ", "\u{200e}", "x0", ",0"]
  (decimal_separator, group_separator) =
    each(('.', ','), (',', ' '), ('\'', '.'), ('x', '_'), ('.', 'x'))
  for prefix in odd {
    for suffix in odd {
      format = Format { decimal_separator, group_separator, prefix, suffix }
      empty = Field.new(Options { format }) catch _ { continue }
      for keys in ["5", "-5.", ".5", "-.5", "0500", "001234", "-1234567.8"] {
        var field = copy empty
        for key in keys.replace(".", "{decimal_separator}").chars { field.type_key(key) }
        view = field.view()
        field.select_all()
        if prefix == "x" and decimal_separator == '.' and keys.trim_prefix("-") == ".5" {
          // Like "Rs.5", "x.5" has two readings.
          expect_to_ask(field, view.text, keys.replace(".", ""), keys)
          continue
        }

        field.paste(view.text)
        expect field.view() == view
      }
    }
  }
}

test "what one field shows, another never takes for a different number" (
  units: i32,
  places: Places,
  source: FormatIndex,
  target: FormatIndex,
) {
  // Groups of four are only expected by a field that writes them.
  if formats[source] == chinese and source != target { return }

  value = Amount { units: Integer.from_int(units), places }
  var field =
    Field.new(Options { format: Format { ..formats[source], prefix: "", suffix: "" }, places })
  field.set_value(value)
  taken = pasted(field.view().text, formats[target], places).value() catch Refusal(refusal) {
    expect refusal is :ambiguous(whole, fraction) and (whole == value or fraction == value)
    return
  }

  expect taken == value
}

// Cuts the text between two offsets, and pastes it straight back. The paste may be refused, but if
// it's taken, or two readings are offered, the number has to come back.
fn expect_cut_to_paste_back(original: Field, start: Size, end: Size) {
  text = original.view().text
  var field = copy original
  field.select(start, end)
  field.delete(:left)
  field.paste(text[start..end]) catch refusal {
    :ambiguous(whole, fraction) = refusal else return
    values = [whole, fraction].map(reading => value_after_picking(field, reading))
    expect (text, start, end, values.has(original.value())) == (text, start, end, true)
    return
  }

  expect (text, start, end, field.value()) == (text, start, end, original.value())
}

fn value_after_picking(take field: Field, reading: Amount) -> Amount? {
  field.paste_amount(reading) catch _ { return none }
  field.value()
}

test "text cut outside the affixes and pasted back is refused, or gives or offers the same number" {
  (format, places) = (each(all_formats), each(0, 2, 3, 6))
  for plain in ["1000000", "100500", "-501234", "1234567", "1234.5", "-1034.05", "10034.567"] {
    var field = Field.new(Options { format, places, pads_fraction: false })
    field.set_value(amount(plain)) catch :too_many_places { continue }
    text = field.view().text

    // A selection can start or end beside any character, but never inside an affix.
    minus_leads = plain.starts_with("-") and not format.minus_follows_prefix
    first = format.prefix.size + if minus_leads { 1 } else { 0 }
    offsets = unicode.char_indices(text).map(((at, _)) => at) + [text.size]
    ends = offsets.filter(at => at == 0 or first <= at <= text.size - format.suffix.size)
    for i, start in ends {
      for end in ends[i + 1..] { expect_cut_to_paste_back(field, start, end) }
    }
  }
}
