// Exact decimals of any size. A field's precision is chosen at run time and a person can type any
// number of digits, so std's Decimal, with its fixed places and 18 digits, wouldn't do.

import big { Integer, Nat }
import decimal

// The number `units / 10^places`. `==` compares both parts, so 1.5 isn't equal to 1.50. Every value
// of one field has that field's places.
pub data Amount { units: Integer, places: Size }

pub Amount is Shown {
  // Returns plain text with all of the amount's places, such as "-1234.50".
  fn text(self) -> Text {
    sign = if @units.negative { "-" } else { "" }
    digits = @units.magnitude.decimal().pad_start(@places + 1, '0')
    point = digits.size - @places
    if @places == 0 { sign + digits } else { "{sign}{digits[..point]}.{digits[point..]}" }
  }
}

// Reads plain text as a program writes it, such as "-1234.50", ".5" or "12.". Returns none for
// anything else, including separators and exponents.
pub fn Amount.read(text: Str) -> Amount? {
  is_negative = text.starts_with("-")
  (whole, rest) = text.trim_prefix("-").cut('.')
  fraction = rest else ""
  digits = whole + fraction
  magnitude = try Nat.parse_decimal(digits, digits.size)
  Amount { units: Integer.from_sign_and_magnitude(is_negative, magnitude), places: fraction.size }
}

// Converts one of your own Decimals.
pub fn Amount.of<D: Decimal>(value: D) -> Amount {
  Amount.read(value.text()) else panic("a Decimal prints as plain text")
}

// Converts to one of your own Decimal types. Returns none unless the amount fits it exactly.
pub fn Amount.to<D: Decimal>(self) -> D? { D.read(@text()) }

// Returns the same number with that many places, or none if it would have to be rounded.
pub fn Amount.with_places(self, places: Size) -> Amount? {
  if places >= @places {
    return Amount { units: @units.mul(ten_to(places - @places)), places }
  }

  division = @units.div_rem_floor(ten_to(@places - places)) else panic("a power of ten isn't 0")
  if not division.remainder.is_zero() { return none }
  Amount { units: division.quotient, places }
}

// Returns the same number with as few places as it needs.
pub fn Amount.without_trailing_zeros(self) -> Amount {
  var shortest = self
  while shortest.places > 0 {
    shortest = shortest.with_places(shortest.places - 1) else break
  }

  shortest
}

fn ten_to(exponent: Size) -> Integer { Integer.from_int(10).pow(exponent) }
