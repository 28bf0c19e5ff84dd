// Drops the zeros at a paste's end that the field has no places for. `head` and `tail` are the
// entry's symbols before and after the paste. What can't be dropped is left in, to be refused.

import ./meaning {
  digits_in, is_start_of_number, is_written_as, places_in, units_in, without_bare_point,
}

// For a field with places. The point may be the paste's own, or the entry's.
pub fn without_spare_zeros(head: Str, pasted: Str, places: Size) -> Text {
  proved require is_start_of_number(head, places)

  claim pasted.starts_with(result) and is_all_zeros(pasted.bytes[result.size..])
  claim if result != pasted {
    (head + result).has('.') and places_in(head.bytes + result.bytes) == places
  }

  point = (head + pasted).find('.') else return pasted
  room = point + 1 + places - head.size
  if pasted.size > room and is_all_zeros(pasted.bytes[room..]) { pasted[..room] } else { pasted }
}

// For a field with no places, where the point has to go too.
pub fn without_zero_fraction(head: Str, pasted: Str, tail: Str) -> Text {
  proved require not head.has('.'), not tail.has('.'), pasted.bytes.any(symbol => symbol.is_digit())

  spec spelled = head.bytes + pasted.bytes + tail.bytes
  spec shortened = head.bytes + result.bytes + tail.bytes

  claim if not pasted.has('.') { result == pasted }
  claim if is_start_of_number(shortened, 0) {
    digits_in(shortened).size > 0
      and shortened.starts_with("-") == spelled.starts_with("-")
      and is_written_as(
        units_in(shortened),
        0,
        head.bytes + without_bare_point(pasted) + tail.bytes,
      )
  }

  (whole, rest) = pasted.cut('.')
  fraction = rest else return pasted
  if not is_all_zeros(fraction) { return pasted }

  // Digits after the fraction would become whole ones, which changes any number but 0. A point with
  // no fraction is only punctuation.
  digits = (head + whole).trim_prefix("-") + tail
  if not (fraction.is_empty() or tail.is_empty() or is_all_zeros(digits)) { return pasted }
  kept = if digits.is_empty() { whole + "0" } else { whole }

  prove if is_all_zeros(digits) {
    units_in(spelled) == 0 and units_in(head.bytes + kept.bytes + tail.bytes) == 0
  } by {
    meaning.zeros_are_nothing(spelled)
  }

  prove if tail.is_empty() {
    is_written_as(units_in(head.bytes + whole.bytes), 0, spelled)
  } by {
    meaning.spare_zeros_add_nothing(spelled, head.size + whole.size, 0)
  }

  kept
}

pub fn is_all_zeros(symbols: [u8]) -> Bool { symbols.all(symbol => symbol == '0') }
