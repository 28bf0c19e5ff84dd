// Exact decimals of any size. A field's precision is chosen at run time and a person can type any
// number of digits, so std's Decimal, with its fixed places and 18 digits, wouldn't do.

import big { Integer, Nat, power }
import decimal
import ./meaning { digits_in, is_all_digits, is_start_of_number, places_in, units_in }

// The number `units / 10^places`. `==` compares both parts, so 1.5 isn't equal to 1.50. Every value
// of one field has that field's places.
pub data Amount { units: Integer, places: Size }

pub Amount is Shown {
  // Returns plain text with all of the amount's places, such as "-1234.50".
  fn text(self) -> Text {
    claim is_start_of_number(result, @places) and digits_in(result).size > 0
    claim units_in(result) == @units.value() and places_in(result) == @places

    sign = if @units.negative { "-" } else { "" }
    digits = padded_digits(@units.magnitude, @places + 1)
    (whole, fraction) = (digits[..digits.size - @places], digits[digits.size - @places..])
    point = if @places > 0 { "." } else { "" }
    text = sign + whole + point + fraction
    proof meaning.made_of_parts(text, sign, whole, point, fraction)
    text
  }
}

// Reads plain text as a program writes it, such as "-1234.50", ".5" or "12.". Returns none for
// anything else, including separators and exponents.
pub fn Amount.read(text: Str) -> Amount? {
  claim if is_start_of_number(text, text.size) {
    (result is not none) == (digits_in(text).size > 0)
  }

  claim if result is some(amount) {
    amount.units.value() == units_in(text) and amount.places == places_in(text)
  }

  is_negative = text.starts_with("-")
  (whole, rest) = text.trim_prefix("-").cut('.')
  fraction = rest else ""
  digits = whole + fraction
  spec sign = if is_negative { "-" } else { "" }
  spec point = if rest is none { "" } else { "." }
  prove if is_all_digits(digits) {
    digits_in(text) == digits.bytes and places_in(text) == fraction.size
  } by {
    meaning.made_of_parts(text, sign, whole, point, fraction)
  }

  magnitude = try Nat.parse_decimal(digits, digits.size)
  Amount { units: Integer.from_sign_and_magnitude(is_negative, magnitude), places: fraction.size }
}

// Converts one of your own Decimals.
pub fn Amount.of<D: Decimal>(value: D) -> Amount {
  Amount.read(value.text()) else panic("a Decimal prints as plain text")
}

// Converts to one of your own Decimal types. Returns none unless the amount fits it exactly.
pub fn Amount.to<D: Decimal>(self) -> D? { D.read(@text()) }

// Returns the same number with that many places, or none if it would have to be rounded.
pub fn Amount.with_places(self, places: Size) -> Amount? {
  claim if places >= @places { result is not none }
  claim if result is some(scaled) { scaled.places == places and scaled.is_same_number(self) }

  if places >= @places {
    return Amount { units: @units.mul(ten_to(places - @places)), places }
  }

  division = @units.div_rem_floor(ten_to(@places - places)) else panic("a power of ten isn't 0")
  if not division.remainder.is_zero() { return none }
  Amount { units: division.quotient, places }
}

// Returns the same number with as few places as it needs.
pub fn Amount.without_trailing_zeros(self) -> Amount {
  claim result.places <= @places and result.is_same_number(self)

  var shortest = self
  while shortest.places > 0 {
    decreases shortest.places

    shortest = shortest.with_places(shortest.places - 1) else break
  }

  shortest
}

pub spec fn Amount.is_same_number(self, other: Amount) -> Bool {
  if @places <= other.places {
    @units.value() * power(10, other.places - @places) == other.units.value()
  } else {
    other.units.value() * power(10, @places - other.places) == @units.value()
  }
}

fn padded_digits(number: Nat, width: Int) -> Text {
  claim result.size >= width and is_all_digits(result)
  claim value_of_digits(result, 10) == number.value()

  digits = number.decimal()
  padded = digits.pad_start(width, '0')
  spec zeros = padded.bytes[..padded.size - digits.size]
  proof meaning.leading_zeros_add_nothing(zeros, digits)
  padded
}

fn ten_to(exponent: Size) -> Integer { Integer.from_int(10).pow(exponent) }
