// What plain text such as "-1234.5" means. The claims are stated in these terms, and no code uses
// them.

import big { power }

pub spec fn digits_in(text: [u8]) -> [u8] { text.filter(byte => '0' <= byte <= '9') }

// An optional minus, and then digits with at most one point, which at most `places` digits follow.
pub spec fn is_start_of_number(symbols: [u8], places: Int) -> Bool {
  every i in 0..symbols.size {
    match symbols[i] {
      '0'..='9' => true
      '-' => i == 0
      '.' => places > 0 and symbols.size - i - 1 <= places and every j in 0..i { symbols[j] != '.' }
      else => false
    }
  }
}

// How many digits follow the point.
pub spec fn places_in(symbols: [u8]) -> Int { max(symbols.size - symbols.find_or_end('.') - 1, 0) }

// The number with its point left out, so -1250 for "-12.50".
pub spec fn units_in(symbols: [u8]) -> Int {
  magnitude = value_of_digits(digits_in(symbols), 10)
  if symbols.size > 0 and symbols[0] == '-' { -magnitude } else { magnitude }
}

// The text is exactly the number `units / 10^places`.
pub spec fn is_written_as(units: Int, places: Int, text: [u8]) -> Bool {
  if places <= places_in(text) {
    units * power(10, places_in(text) - places) == units_in(text)
  } else {
    units_in(text) * power(10, places - places_in(text)) == units
  }
}

pub spec fn without_bare_point(text: [u8]) -> [u8] {
  if text.last() == '.' { text[..text.size - 1] } else { text }
}

pub spec fn is_all_digits(text: [u8]) -> Bool {
  every byte in text { '0' <= byte <= '9' }
}

pub proof fn made_of_parts(text: [u8], sign: [u8], whole: [u8], point: [u8], fraction: [u8]) {
  require text == sign + whole + point + fraction, is_all_digits(whole), is_all_digits(fraction)
  require sign == [] or sign == ['-'], point == ['.'] or (point == [] and fraction == [])

  claim digits_in(text) == whole + fraction
  claim places_in(text) == fraction.size
}

pub proof fn leading_zeros_add_nothing(zeros: [u8], digits: [u8]) {
  require every byte in zeros { byte == '0' }
  decreases zeros.size + digits.size

  claim value_of_digits(zeros + digits, 10) == value_of_digits(digits, 10)

  if digits.size > 0 {
    leading_zeros_add_nothing(zeros, digits[..digits.size - 1])
  } else if zeros.size > 0 {
    leading_zeros_add_nothing(zeros[..zeros.size - 1], digits)
  }
}

pub proof fn zeros_are_nothing(text: [u8]) {
  require every byte in text { byte is not '1'..='9' }

  claim units_in(text) == 0
}

// A number that's cut after `kept` places, or just before its point, is the same if only zeros go.
pub proof fn spare_zeros_add_nothing(text: [u8], point: Int, kept: Int) {
  spec end = point + 1 + kept

  require 0 <= point, 0 <= kept, point + 1 + kept <= text.size, text[point] == '.'
  require every byte in text[point + 1 + kept..] { byte == '0' }

  claim units_in(text[..end]) * power(10, text.size - end) == units_in(text)
  claim units_in(text[..point]) == units_in(text[..point + 1])

  prove digits_in(text) == digits_in(text[..end]) + text[end..]
  trailing_zeros_multiply(digits_in(text[..end]), text[end..])
}

proof fn trailing_zeros_multiply(digits: [u8], zeros: [u8]) {
  require every byte in zeros { byte == '0' }
  decreases zeros.size

  claim value_of_digits(digits + zeros, 10) == value_of_digits(digits, 10) * power(10, zeros.size)

  if zeros.size > 0 { trailing_zeros_multiply(digits, zeros[..zeros.size - 1]) }
}
