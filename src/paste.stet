// Judges which number some pasted text means. It may have been written in any country.
//
// The text is split into a Numeral. `readings_of` then says what its digits could mean wherever
// they went, and `judge` takes that, asks about it or refuses it, by the sign and the rest of the
// entry. Whether the number fits is left to Entry.paste.

import ./amount { Amount }
import ./entry { Entry }
import ./format { Format }
import ./grouping { is_own_grouping }
import ./meaning { digits_in, places_in, units_in }
import ./numeral { Numeral, scan }
import ./refusal { Refusal }
import ./signs { has_minus, has_no_sign_for_separator, has_plus, has_sign, has_two_signs, signs_in }

// Where there are two, the first is a whole number and the second has a fraction.
type Readings = one(Text) | two(Text, Text)

// Returns the symbols of the text's only plausible reading, in place of the entry's selection. They
// keep their zeros, since "000" may be going into the middle of the entry.
pub fn read_paste(text: Str, format: Format, entry: Entry) -> Text fails Refusal {
  claim if has_two_signs(text, format) { fails :not_a_number }
  claim if has_minus(text, format) and succeeds { result.starts_with("-") }
  claim if has_plus(text, format) and succeeds { not result.starts_with("-") }
  claim if has_sign(text, format) and (entry.head() + entry.tail()).starts_with("-") {
    fails :misplaced_minus or fails :not_a_number
  }

  numeral = scan(text, format) else fail :not_a_number
  judge(numeral, format, entry)
}

// The first rule that applies gives the answer.
fn judge(numeral: Numeral, format: Format, entry: Entry) -> Text fails Refusal {
  spec sign = numeral.sign
  spec runs = numeral.runs
  spec mark = numeral.marks.first()
  spec rest = entry.head() + entry.tail()
  spec is_beside_digits = digits_in(rest).size > 0
  spec is_second_sign = sign is not :unsigned and rest.starts_with("-")

  // The sign is kept, and another among the digits or in the entry is refused.
  claim if succeeds { result.starts_with(sign.symbol) }
  claim if succeeds and sign.symbol == "" { not result.starts_with("-") }
  claim if has_no_sign_for_separator(format) and signs_in(numeral.marks).size > 0 {
    fails :not_a_number
  }

  claim if is_second_sign {
    fails :not_a_number or fails :misplaced_minus
  } else {
    succeeds or fails :not_a_number or fails :ambiguous(_, _)
  }

  // Nobody's "1.234" or "1,234" is silently taken for a thousand times more or less. The one
  // exception is this field's own group separator, if the field has no room for three places.
  claim if could_be_thousands(numeral) and (entry.places >= 3 or mark != format.group_separator) {
    if sign is :minus_or_suffix {
      fails :not_a_number
    } else {
      is_second_sign or fails :ambiguous(_, _)
    }
  }

  // Nor is it ever taken for a fraction, in any field. And however many digits there are, the
  // field's own group separator isn't taken for a point unasked.
  claim if (could_be_thousands(numeral) or could_be_own_thousands(numeral, format)) and succeeds {
    result.bytes == sign.symbol.bytes + runs[0].bytes + runs[1].bytes
  }

  // If that refuses a paste by itself, both readings are offered, each with the paste's sign.
  claim if could_be_own_thousands(numeral, format) and mark is some('.' | ',') {
    all_digits = sign.symbol.bytes + runs[0].bytes + runs[1].bytes
    with_point = sign.symbol.bytes + runs[0].bytes + ['.'] + runs[1].bytes
    succeeds
      or is_beside_digits
      or is_second_sign
      or sign is :minus_or_suffix
      or (fails :ambiguous(whole, fraction)
        and is_amount_in(whole, all_digits)
        and is_amount_in(fraction, with_point))
  }

  // What may be a price is never taken for a debt unasked, and any offer has both signs.
  claim if sign is :minus_or_cents | :minus_or_suffix and not is_second_sign {
    fails :not_a_number
      or (fails :ambiguous(price, debt)
        and price.units.value() >= 0
        and debt.units.value() == -price.units.value()
        and debt.places == price.places)
  }

  // Beside digits, a dot that may belong to the prefix is neither taken nor asked about.
  claim if numeral.has_prefix_dot and is_beside_digits { fails :not_a_number }

  readings = readings_of(numeral, format, entry.places) else fail :not_a_number

  // With both its digits and its sign in doubt, it has too many readings to offer.
  if readings is :two(_, _) and numeral.sign.may_be_price { fail :not_a_number }

  // Beside digits, it may be a piece of a longer number, which no reading could stand for.
  if entry.has_unselected_digit() {
    if could_be_torn(numeral, format) { fail :not_a_number }
    is_in_doubt = readings is :two(_, _) or numeral.sign.may_be_price
    if is_in_doubt and not can_be_picked(numeral) { fail :not_a_number }
  }

  // The entry's minus would override the paste's own sign, or that of a reading that's picked.
  if numeral.sign is not :unsigned and entry.has_unselected_minus() { fail :misplaced_minus }

  match take readings {
    :two(whole, fraction) => fail :ambiguous(amount_of(whole), amount_of(fraction))
    :one(debt) if numeral.sign.may_be_price => fail price_or_debt(amount_of(debt))
    :one(reading) => reading
  }
}

// Returns what the digits and marks could mean, or none if no notation writes a number that way.
// The first rule that applies gives the answer.
fn readings_of(numeral: Numeral, format: Format, places: Size) -> Readings? {
  // "Rs.500" may be 500 or a half.
  if numeral.has_prefix_dot {
    return :two(numeral.without_marks(), try numeral.as_fraction(format))
  }

  // The last mark may be one that can only separate groups, or there may be none.
  fraction = numeral.as_fraction(format) else return :one(try numeral.as_whole(format))

  // It may be one that could as well separate groups as start the fraction.
  if numeral.as_whole(format) is some(whole) {
    return if is_plainly_whole(numeral, format, places) {
      :one(whole)
    } else {
      :two(whole, fraction)
    }
  }

  // Otherwise it's the point, unless a group separator has been lost.
  if could_be_misgrouped(numeral, format) { return :two(numeral.without_marks(), fraction) }

  // A point with no digit after it may be a full stop or a list's comma, so "1.234," is in as much
  // doubt as "1.234". Before a minus for the cents, though, it can only be the point.
  if fraction.ends_with(".") and numeral.sign is not :minus_or_cents {
    shorter = numeral.without_last_mark()
    if shorter.as_fraction(format) is some(other)
        and not is_plainly_whole(shorter, format, places) {
      return :two(shorter.without_marks(), other)
    }
  }

  :one(fraction)
}

// "1,234" isn't plausibly a fraction in a field that writes 1234 just so, and has only two places.
fn is_plainly_whole(numeral: Numeral, format: Format, places: Size) -> Bool {
  is_own_grouping(numeral.runs, numeral.marks, format) and numeral.last_run().size > places
}

// Where commas group, "1000,000" may be a million that lacks a comma. "0,500" can only be a half.
fn could_be_misgrouped(numeral: Numeral, format: Format) -> Bool {
  numeral.marks == [format.group_separator]
    and numeral.runs[1].size >= 3
    and numeral.runs[0].bytes.any(digit => digit != '0')
}

// Where commas group, "0,500" may be the end of 100,500, and "2,3" the middle of 12,345.
fn could_be_torn(numeral: Numeral, format: Format) -> Bool {
  numeral.marks == [format.group_separator] and numeral.as_whole(format) is none
}

// An Amount has no spare leading zero and no point at either end, so picking one in place of a
// numeral that has would move the digits beside it.
fn can_be_picked(numeral: Numeral) -> Bool {
  first = numeral.runs[0]
  not (first.starts_with("0") or first.is_empty() or numeral.last_run().is_empty())
}

fn price_or_debt(debt: Amount) -> Refusal {
  price = Amount { ..debt, units: debt.units.abs() }
  :ambiguous(price, Amount { ..price, units: price.units.neg() })
}

fn amount_of(reading: Str) -> Amount { Amount.read(reading) else panic("a reading has a digit") }

// The rest is only for the claims. It shares nothing with the rules, so one slip can't change both.

// One to three digits that don't start with 0, a point or a comma, and then three digits.
spec fn could_be_thousands(numeral: Numeral) -> Bool {
  numeral.marks.size == 1
    and numeral.marks[0] is '.' | ','
    and 1 <= numeral.runs[0].size <= 3
    and numeral.runs[0][0] != '0'
    and numeral.runs[1].size == 3
}

// The only mark is the field's group separator. More than zeros come before it, and three or more
// digits after it.
spec fn could_be_own_thousands(numeral: Numeral, format: Format) -> Bool {
  numeral.marks.size == 1
    and numeral.marks[0] == format.group_separator
    and numeral.runs[1].size >= 3
    and any digit in numeral.runs[0].bytes { digit != '0' }
}

spec fn is_amount_in(amount: Amount, text: [u8]) -> Bool {
  amount.units.value() == units_in(text) and amount.places == places_in(text)
}
