// Drops zeros that the field has no places for, but only if the number stays the same. What can't
// be dropped is left in, and Entry.insert refuses it. There are two stages:
//
// 1. `fit_paste` drops the zeros at the end of a paste, before it's inserted. So "500" goes in
//    after "12." as "50". Keys skip this stage, since a typed zero is meant to be seen.
// 2. `can_make_way` lets any insertion push the entry's own zeros off its end. So "5" after the
//    point of "12.00" gives "12.50".
//
// One paste may need both, as "500" does after the point of "12.00".

import ./meaning {
  digits_in, is_start_of_number, is_written_as, places_in, units_in, without_bare_point,
}

// Returns what to insert for a paste that goes between the entry's `head` and `tail`.
pub fn fit_paste(head: Str, pasted: Str, tail: Str, places: Size) -> Text {
  proved require is_start_of_number(head, places), pasted.bytes.any(symbol => symbol.is_digit())
  proved require places > 0 or not tail.has('.')

  if places > 0 { fit_to_places(head, pasted, places) } else { fit_to_whole(head, pasted, tail) }
}

// Cuts the paste at the last place. The point may be the paste's own, or the entry's.
fn fit_to_places(head: Str, pasted: Str, places: Size) -> Text {
  proved require is_start_of_number(head, places)

  claim pasted.starts_with(result) and is_all_zeros(pasted.bytes[result.size..])
  claim if result != pasted {
    (head + result).has('.') and places_in(head.bytes + result.bytes) == places
  }

  point = (head + pasted).find('.') else return pasted
  room = point + 1 + places - head.size
  if pasted.size > room and is_all_zeros(pasted.bytes[room..]) { pasted[..room] } else { pasted }
}

// With no places, the point has to go along with its zeros. If the entry would be left with no
// digit, a 0 stands in for them.
fn fit_to_whole(head: Str, pasted: Str, tail: Str) -> Text {
  proved require not head.has('.'), not tail.has('.'), pasted.bytes.any(symbol => symbol.is_digit())

  spec spelled = head.bytes + pasted.bytes + tail.bytes
  spec shortened = head.bytes + result.bytes + tail.bytes

  claim if not pasted.has('.') { result == pasted }
  claim if is_start_of_number(shortened, 0) {
    digits_in(shortened).size > 0
      and shortened.starts_with("-") == spelled.starts_with("-")
      and is_written_as(
        units_in(shortened),
        0,
        head.bytes + without_bare_point(pasted) + tail.bytes,
      )
  }

  (whole, rest) = pasted.cut('.')
  fraction = rest else return pasted
  if not is_all_zeros(fraction) { return pasted }

  // Digits after the fraction would become whole ones, which changes any number but 0. A point with
  // no fraction is only punctuation.
  digits = (head + whole).trim_prefix("-") + tail
  if not (fraction.is_empty() or tail.is_empty() or is_all_zeros(digits)) { return pasted }

  // ".00" is the number 0, so it mustn't leave an entry that has no value.
  kept = if digits.is_empty() { whole + "0" } else { whole }

  prove if is_all_zeros(digits) {
    units_in(spelled) == 0 and units_in(head.bytes + kept.bytes + tail.bytes) == 0
  } by {
    meaning.zeros_are_nothing(spelled)
  }

  prove if tail.is_empty() {
    is_written_as(units_in(head.bytes + whole.bytes), 0, spelled)
  } by {
    meaning.spare_zeros_add_nothing(spelled, head.size + whole.size, 0)
  }

  kept
}

// Says whether `next`, which is what an insertion makes of `earlier`, may be cut to `limit`
// symbols. Without that, nobody could type the cents into "12.00". Only zeros after the caret go,
// and not if the point is new, since they were whole digits then.
pub fn can_make_way(earlier: Str, next: Str, caret: Int, limit: Size) -> Bool {
  require limit <= next.size

  earlier.has('.') and caret <= limit and is_all_zeros(next.bytes[limit..])
}

fn is_all_zeros(symbols: [u8]) -> Bool { symbols.all(symbol => symbol == '0') }
