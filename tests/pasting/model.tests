// Compares pastes with a plain model that shares no code with the package. The package parses a
// paste. The model writes its digits in every notation, and sees which of them give the same text.

import numberfield { Amount, Field, Format, Options, Refusal }
import ../helpers { Answer, AnyFormatIndex, all_formats, amount, answer, grouped, in_script }

const common_points: List<Char> = ['.', ',', '٫']
const common_group_separators: List<Char> = ['.', ',', ' ', '\'', '’', '٬']

fn digits(text: Str) -> Text { Text.from_chars(text.char_list().filter(c => c.is_digit())) }

fn with_plain_spaces(text: Str) -> Text {
  Text.from_chars(text.char_list().map(c => if c.is_space() { ' ' } else { c }))
}

fn own_spelling(whole: Str, format: Format) -> Text {
  with_plain_spaces(grouped(whole, format.group_separator, format.group_sizes))
}

// Says whether this field, or some country, writes a whole number that way.
fn is_spelling(text: Str, format: Format) -> Bool {
  whole = digits(text)
  if text == whole or text == own_spelling(whole, format) { return true }
  (common_group_separators + [format.group_separator]).any(
    separator => text == grouped(whole, separator, [3]) or text == grouped(whole, separator, [3, 2])
  )
}

// Returns every plain number that unsigned text could be, with a whole one first.
fn readings(text: Str, format: Format) -> List<Text> {
  var found = List<Text>()
  if digits(text).is_empty() { return found }
  if is_spelling(text, format) { found.push(digits(text)) }
  for point in common_points + [format.decimal_separator] {
    [whole, fraction] = text.split_text("{point}").list() else continue
    if whole.is_empty() and point == format.group_separator { continue }
    if is_spelling(whole, format) and fraction == digits(fraction) {
      found.push_unique("{digits(whole)}.{fraction}")
    }
  }

  found
}

// Returns the plain text that a paste stands for. `sign` is "" or "-".
pub fn model_paste(sign: Str, unsigned: Str, format: Format, places: Size) -> Text fails Refusal {
  text = with_plain_spaces(unsigned).trim()
  found = readings(text, format)
  taken = found.first() else fail :not_a_number
  if found.size > 1 {
    is_settled = text == own_spelling(taken, format) and amount(found[1]).places > places
    if not is_settled {
      fail :ambiguous(amount(sign + taken), amount(sign + found[1]))
    }
  }

  // The field's own group separator is never taken for a point unasked, if three or more digits
  // follow it and it doesn't just follow zeros.
  if taken != digits(text) and text.split_text("{format.group_separator}").list() is [head, tail] {
    if head + tail == digits(text) and tail.size >= 3 and head != "0".repeat(head.size) {
      fail :ambiguous(amount(sign + head + tail), amount("{sign}{head}.{tail}"))
    }
  }

  // The last mark may be punctuation, so any doubt about the text before it remains.
  if taken.ends_with(".") {
    chars = text.char_list()
    _ = model_paste(sign, Text.from_chars(chars[..chars.size - 1]), format, places)
  }

  sign + taken
}

// Returns what a paste stands for beside other digits, where it may be a piece of a longer number.
pub fn model_piece(sign: Str, unsigned: Str, format: Format, places: Size) -> Text fails Refusal {
  text = with_plain_spaces(unsigned).trim()
  found = readings(text, format)
  is_torn = text.count("{format.group_separator}") == 1
    and text.replace("{format.group_separator}", "") == digits(text)
    and not found.has(digits(text))
  if is_torn { fail :not_a_number }

  model_paste(sign, unsigned, format, places) catch :ambiguous(whole, fraction) {
    if whole.text() != sign + found[0] { fail :not_a_number }
    fail :ambiguous(whole, fraction)
  }
}

// The model knows only the value. The range is narrow, to show that it never picks a reading.
fn value_answer(text: Str, format: Format, places: Size) -> Answer<Amount?> {
  match answer(Field.new(Options { format, places, min: "1", max: "2" }), text) {
    :taken(view) => :taken(view.value)
    :refused(refusal) => :refused(refusal)
  }
}

fn expected(sign: Str, unsigned: Str, format: Format, places: Size) -> Answer<Amount?> {
  plain = model_paste(sign, unsigned, format, places) catch refusal { return :refused(refusal) }
  (whole, fraction) = plain.cut('.')
  needed = (fraction else "").trim_end_chars("0")
  if needed.size > places { return :refused(:too_many_places) }
  :taken(amount("{sign}0{whole.trim_prefix("-")}.{needed.pad_end(places, '0')}"))
}

// A dot that touches the prefix may be the prefix's own, unless that already ends in one.
pub fn doubt_after_prefix(sign: Str, unsigned: Str, format: Format) -> Refusal? {
  is_touching =
    unsigned.starts_with(".") and format.prefix.bytes.last() is some(last) and last is not ' ' | '.'
  if is_touching and readings(with_plain_spaces(unsigned).trim(), format) is [fraction] {
    return :ambiguous(amount(sign + digits(unsigned)), amount(sign + fraction))
  }

  none
}

fn expected_after_prefix(
  sign: Str,
  unsigned: Str,
  format: Format,
  places: Size,
) -> Answer<Amount?> {
  if doubt_after_prefix(sign, unsigned, format) is some(doubt) { return :refused(doubt) }
  expected(sign, unsigned, format, places)
}

fn expect_as_modeled(text: Str, format: Format, places: Size) {
  // The text is on both sides so that a failure shows it.
  expect (text, value_answer(text, format, places)) == (text, expected("", text, format, places))
}

test "every short paste with one mark is read as the model reads it" {
  (format, places) = (each(all_formats), each(0..=4))
  for first in ["", "0", "7", "07", "70", "000", "123", "0123", "1234", "12345"] {
    for mark in ".,' ’٫٬_\u{202f}".chars {
      for last in ["", "0", "5", "50", "000", "500", "567", "5000", "5678"] {
        expect_as_modeled("{first}{mark}{last}", format, places)
      }
    }
  }
}

test "every short paste with two marks is read as the model reads it" {
  format = each(all_formats)
  for first in ["", "0", "1", "123", "1234"] {
    for middle in ["", "45", "456", "4567"] {
      for last in ["", "78", "789", "7890"] {
        for a in ".,' _".chars {
          for b in ".,' _".chars { expect_as_modeled("{first}{a}{middle}{b}{last}", format, 3) }
        }
      }
    }
  }
}

test "a paste that's taken with a mark after it means the same without the mark" {
  (format, places) = (each(all_formats), each(0..=4))
  for first in ["", "0", "-7", "07", "123", "1234", "1,234"] {
    for mark in ".,' ’٫٬_".chars {
      for last in ["", "50", "500", "567", "5678"] {
        text = "{first}{mark}{last}"
        for punctuation in ".,٫'".chars {
          :taken(value) = value_answer("{text}{punctuation}", format, places) else continue
          expect (text, punctuation, value_answer(text, format, places))
            == (text, punctuation, :taken(value))
        }
      }
    }
  }
}

type Choice = Int where 0 <= it <= 11

fn pick<T: Copy>(items: [T], choice: Choice) -> T { items[choice % items.size] }

// A number in some notation, which may have one character replaced or dropped. Few texts that are
// simply random have any reading at all.
pub data WrittenNumber {
  whole: u32,
  fraction: u16?,
  separator: Choice,
  sizes: Choice,
  point: Choice,
  slip: (Choice, Choice)?,
}

pub fn WrittenNumber.unsigned(self) -> Text {
  sizes: List<List<Int>> = [[3], [3, 2], [3], [4], [2], []]
  separator = pick(common_group_separators + ['\u{a0}', '\u{2009}', '_'], @separator)
  var text = grouped("{@whole}", separator, pick(sizes, @sizes))
  if @fraction is some(part) { text.add("{pick(common_points + ['\''], @point)}{part}") }
  (at, replacement) = @slip else return text
  var chars = text.char_list().map(c => "{c}")
  chars[at % chars.size] = pick(["", "0", ".", ",", " ", "x"], replacement)
  chars.join("")
}

test "a longer paste, with a sign, affixes and any script, is read as the model reads it" (
  written: WrittenNumber,
  index: AnyFormatIndex,
  choices: (Choice, Choice, Choice),
  has_affixes: Bool,
) {
  format = all_formats[index]
  places = Size(choices.0 % 6)
  (sign, written_sign) = pick([("", ""), ("-", "-"), ("", "+"), ("-", "−")], choices.1)
  body = in_script(written.unsigned(), pick(['0', '٠', '０', '०'], choices.2))
  text = written_sign + if has_affixes { format.prefix + body + format.suffix } else { body }
  modeled = if has_affixes {
    expected_after_prefix(sign, written.unsigned(), format, places)
  } else {
    expected(sign, written.unsigned(), format, places)
  }

  expect (text, value_answer(text, format, places)) == (text, modeled)
}
