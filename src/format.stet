// How a field writes its number.

import unicode

pub data Format {
  decimal_separator: Char = '.',
  group_separator: Char = ',',

  // From the decimal separator leftward, and the last size repeats. [3, 2] writes 12,34,567, and []
  // turns grouping off.
  group_sizes: List<Int> = [3],
  prefix: Text = "",
  suffix: Text = "",

  // Writes "€ -5" in place of "-€ 5".
  minus_follows_prefix: Bool = false,
}

// Each of these would let the display be read as some other number.
pub table FormatError   | message: Str {
  same_separators       | "the decimal and group separators are the same"
  bad_decimal_separator | "the decimal separator is a digit, a sign, a space or invisible"
  bad_group_separator   | "the group separator is a digit, a sign or invisible"
  bad_group_size        | "a group size is less than 1"
  bad_prefix            | "the prefix has a digit or a sign, or starts with a separator"
  bad_suffix            | "the suffix looks like more digits of the number"
}

pub fn Format.problem(self) -> FormatError? {
  claim if result is none { @adds_no_digits() }

  if @decimal_separator == @group_separator { return :same_separators }
  if not can_separate(@decimal_separator) or @decimal_separator.is_space() {
    return :bad_decimal_separator
  }

  if not can_separate(@group_separator) { return :bad_group_separator }
  if @group_sizes.any(size => size < 1) { return :bad_group_size }

  if @prefix.bytes.any(byte => byte.is_digit()) { return :bad_prefix }
  for at, c in visible(@prefix).char_list() {
    if unicode.is_digit(c) or is_sign(c) or (at == 0 and @is_separator(c)) { return :bad_prefix }
  }

  for c in visible(@suffix).chars {
    if unicode.is_digit(c) { return :bad_suffix }
    if not @is_separator(c) { break }
  }

  none
}

// Nothing that the format puts before or among the digits is itself a digit.
pub spec fn Format.adds_no_digits(self) -> Bool {
  not @decimal_separator.is_digit()
    and not @group_separator.is_digit()
    and every byte in @prefix.bytes { not byte.is_digit() }
}

// Returns the symbol of an entry that a key stands for, if any.
pub fn Format.symbol_for(self, key: Char) -> Ascii? {
  if key.is_digit() { return Ascii(Int(key)) }
  if is_minus(key) { return '-' }
  if @is_point_key(key) { return '.' }
  Ascii('0' + try unicode.digit_value(key))
}

// A keyboard may have only one kind of point, so any will do unless it's what separates groups.
fn Format.is_point_key(self, key: Char) -> Bool {
  if key == @decimal_separator { return true }
  key != @group_separator and match key {
    '.' | ',' | '\u{66b}' => true

    // The full-width forms do what "." and "," do.
    '\u{ff0e}' => @group_separator != '.'
    '\u{ff0c}' => @group_separator != ','
    else => false
  }
}

// Says whether this format, or a common one, could start a fraction with `c`.
pub fn Format.could_be_point(self, c: Char) -> Bool {
  c == @decimal_separator or c is '.' | ',' | '\u{66b}'
}

// Says whether this format, or a common one, could put `c` between groups.
pub fn Format.could_group(self, c: Char) -> Bool {
  c == @group_separator or c is '.' | ',' | '\'' | '’' | '\u{66c}' or is_group_space(c)
}

pub fn Format.is_separator(self, c: Char) -> Bool { @could_be_point(c) or @could_group(c) }

// Tabs and line breaks are left out, since they come between two numbers, as in a spreadsheet.
pub fn is_group_space(c: Char) -> Bool {
  c is ' ' | '\u{a0}' | '\u{2007}' | '\u{2009}' | '\u{202f}'
}

// Besides the hyphen, there's the true minus sign, the en dash and the full-width form.
pub fn is_minus(c: Char) -> Bool { c is '-' | '\u{2212}' | '\u{2013}' | '\u{ff0d}' }

pub fn is_sign(c: Char) -> Bool { c == '+' or is_minus(c) }

// Drops the spaces around some text, and any invisible characters such as direction marks.
fn visible(text: Str) -> Text {
  unicode.trim(Text.from_chars(text.char_list().filter(c => not unicode.is_default_ignorable(c))))
}

// Says whether a group separator belongs just before the last `count` whole digits.
pub fn is_group_boundary(sizes: [Int], count: Size) -> Bool {
  var left: Int = count
  for at, size in sizes {
    if left <= size { return left == size }
    if at == sizes.size - 1 { return left % size == 0 }
    left -= size
  }

  false
}

fn can_separate(c: Char) -> Bool {
  not (c.is_digit() or unicode.is_digit(c) or is_sign(c) or unicode.is_default_ignorable(c))
}
