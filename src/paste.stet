// Works out which number some pasted text means. It may have been written in any country.

import unicode
import ./amount { Amount }
import ./format { Format, is_group_space }
import ./meaning { places_in, units_in }
import ./refusal { Refusal }
import ./signs {
  counts_as_sign, has_minus, has_no_sign_for_separator, has_plus, has_sign, has_two_signs, signs_in,
}
import ./wrapping { Sign, unwrap, without_hints }

// A number as it was written: runs of ASCII digits, which may be empty, with a mark between each
// two.
type Numeral {
  sign: Sign,
  runs: List<Text>,
  marks: List<Char>,

  // It starts with a dot that may belong to the prefix, as in "Rs.500".
  has_prefix_dot: Bool,
} where runs.size == marks.size + 1 and (not has_prefix_dot or runs[0].is_empty())
  claim every run in @runs { not run.has('-') }
  claim if @sign is :minus_or_cents { @runs[@marks.size].is_empty() }

// Returns the symbols of the text's only plausible reading. They keep their zeros, since "000" may
// be going into the middle of an entry. Beside digits, the text may be a piece of a longer number.
pub fn read_paste(
  text: Str,
  format: Format,
  places: Size,
  is_beside_digits: Bool,
  is_beside_minus: Bool,
) -> Text fails Refusal {
  claim if has_two_signs(text, format) { fails :not_a_number }
  claim if has_minus(text, format) and succeeds { result.starts_with("-") }
  claim if has_plus(text, format) and succeeds { not result.starts_with("-") }
  claim if has_sign(text, format) and is_beside_minus {
    fails :misplaced_minus or fails :not_a_number
  }

  numeral = scan(text, format) else fail :not_a_number

  // The entry's minus would override the paste's own sign, or that of a reading that's picked.
  if numeral.sign is not :unsigned and is_beside_minus {
    _ = numeral.read(format, places, is_beside_digits) catch :ambiguous(_, _) {}
    fail :misplaced_minus
  }

  numeral.read(format, places, is_beside_digits)
}

fn Numeral.read(self, format: Format, places: Size, is_beside_digits: Bool) -> Text fails Refusal {
  // The sign is kept, and another among the digits is refused.
  claim if succeeds { result.starts_with(@sign.symbol) }
  claim if succeeds and @sign.symbol == "" { not result.starts_with("-") }
  claim succeeds or fails :not_a_number or fails :ambiguous(_, _)
  claim if has_no_sign_for_separator(format) and signs_in(@marks).size > 0 { fails :not_a_number }

  // Nobody's "1.234" or "1,234" is silently taken for a thousand times more or less. The one
  // exception is this field's own group separator, if the field has no room for three places.
  claim if @could_be_thousands() and (places >= 3 or @marks[0] != format.group_separator) {
    if @sign is :minus_or_suffix { fails :not_a_number } else { fails :ambiguous(_, _) }
  }

  // Nor is it ever taken for a fraction, in any field.
  claim if @could_be_thousands() and succeeds {
    result.bytes == @sign.symbol.bytes + @runs[0].bytes + @runs[1].bytes
  }

  // However many digits there are, the field's own group separator isn't taken for a point unasked.
  claim if @could_be_own_thousands(format) and succeeds {
    result.bytes == @sign.symbol.bytes + @runs[0].bytes + @runs[1].bytes
  }

  // If that refuses a paste by itself, both readings are offered, each with the paste's sign.
  claim if @could_be_own_thousands(format) and @marks[0] is '.' | ',' and not is_beside_digits {
    all_digits = @sign.symbol.bytes + @runs[0].bytes + @runs[1].bytes
    with_point = @sign.symbol.bytes + @runs[0].bytes + ['.'] + @runs[1].bytes
    succeeds
      or @sign is :minus_or_suffix
      or (fails :ambiguous(whole, fraction)
        and is_amount_in(whole, all_digits)
        and is_amount_in(fraction, with_point))
  }

  // What may be a price is never taken for a debt unasked, and any offer has both signs.
  claim if @sign.may_be_price {
    fails :not_a_number
      or (fails :ambiguous(price, debt)
        and price.units.value() >= 0
        and debt.units.value() == -price.units.value()
        and debt.places == price.places)
  }

  // Beside digits, a dot that may belong to the prefix is neither taken nor asked about.
  claim if @has_prefix_dot and is_beside_digits { fails :not_a_number }

  // Where commas group, "0,500" may be the end of 100,500, and "2,3" the middle of 12,345.
  if is_beside_digits and @marks == [format.group_separator] and @as_whole(format) is none {
    fail :not_a_number
  }

  // An Amount has no spare leading zero and no point at either end, so picking one would move the
  // digits beside it.
  would_be_reshaped =
    @runs[0].starts_with("0") or @runs[0].is_empty() or @runs[@marks.size].is_empty()
  can_be_picked = not (is_beside_digits and would_be_reshaped)

  // With both its digits and its sign in doubt, it has too many readings to offer.
  reading = @read_alone(format, places) catch refusal {
    fail if can_be_picked and not @sign.may_be_price { refusal } else { Refusal.not_a_number }
  }

  if @sign.may_be_price {
    fail if can_be_picked { doubt_about_sign(reading) } else { Refusal.not_a_number }
  }

  reading
}

fn Numeral.read_alone(self, format: Format, places: Size) -> Text fails Refusal {
  reading = @only_reading(format, places)
  if @has_prefix_dot { fail @doubt_about(reading) }

  // A point with no digit after it may be a full stop or a list's comma, so it settles no doubt.
  // Before a minus for the cents, though, it can only be the point.
  if reading.ends_with(".") and @sign is not :minus_or_cents {
    _ = @without_last_mark().only_reading(format, places)
  }

  reading
}

fn Numeral.without_last_mark(self) -> Numeral {
  require not @marks.is_empty()

  Numeral { ..self, runs: @runs[..@marks.size], marks: @marks[..@marks.size - 1] }
}

fn Numeral.only_reading(self, format: Format, places: Size) -> Text fails Refusal {
  match (@as_whole(format), @as_fraction(format)) {
    (none, none) => fail :not_a_number
    (some(whole), none) => whole
    (none, some(fraction)) => {
      if @could_be_misgrouped(format) { fail @doubt_about(fraction) }
      fraction
    }
    (some(whole), some(fraction)) => {
      if @is_plainly_whole(format, places) { return whole }
      fail @doubt_about(fraction)
    }
  }
}

// Offers all of the digits as a whole number, and then the fraction.
fn Numeral.doubt_about(self, fraction: Str) -> Refusal {
  :ambiguous(amount_of(@sign.symbol + @runs.join("")), amount_of(fraction))
}

// Offers the positive number, and then the negative one.
fn doubt_about_sign(reading: Str) -> Refusal {
  amount = amount_of(reading)
  price = Amount { ..amount, units: amount.units.abs() }
  :ambiguous(price, Amount { ..price, units: price.units.neg() })
}

// One to three digits that don't start with 0, a point or a comma, and then three digits.
spec fn Numeral.could_be_thousands(self) -> Bool {
  @marks.size == 1
    and @marks[0] is '.' | ','
    and 1 <= @runs[0].size <= 3
    and @runs[0][0] != '0'
    and @runs[1].size == 3
}

// The only mark is the field's group separator. More than zeros come before it, and three or more
// digits after it.
spec fn Numeral.could_be_own_thousands(self, format: Format) -> Bool {
  @marks.size == 1
    and @marks[0] == format.group_separator
    and @runs[1].size >= 3
    and any digit in @runs[0].bytes { digit != '0' }
}

spec fn is_amount_in(amount: Amount, text: [u8]) -> Bool {
  amount.units.value() == units_in(text) and amount.places == places_in(text)
}

fn scan(text: Str, format: Format) -> Numeral? {
  claim if result is some(numeral) and signs_in(numeral.marks).size == 0 {
    not has_two_signs(text, format)
      and (numeral.sign.symbol == "-" or not has_minus(text, format))
      and (numeral.sign.symbol == "" or not has_plus(text, format))
      and (numeral.sign is not :unsigned or not has_sign(text, format))
  }

  chars = without_hints(text)
  bare = try unwrap(chars, without_hints(format.prefix), without_hints(format.suffix))
  var runs: List<Text> = [""], marks = List<Char>()
  for at, c in bare.body {
    invariant signs_in(marks) == signs_in(bare.body[..at])

    if unicode.digit_value(c) is some(digit) {
      proof no_sign_is_a_digit(c)
      runs[marks.size].add_int(digit)
    } else {
      marks.push(with_plain_space(c))
      runs.push("")
    }
  }

  if runs.all(run => run.is_empty()) { return none }
  Numeral { sign: bare.sign, runs, marks, has_prefix_dot: bare.has_prefix_dot }
}

proof fn no_sign_is_a_digit(c: Char) {
  claim if counts_as_sign(c) { unicode.digit_value(c) is none }

  prove unicode.digit_value('\u{2212}') is none
  prove unicode.digit_value('\u{2013}') is none
  prove unicode.digit_value('\u{ff0d}') is none
}

// Reads every mark as a group separator.
fn Numeral.as_whole(self, format: Format) -> Text? {
  if is_whole_part(@runs, @marks, format) { @sign.symbol + @runs.join("") } else { none }
}

// Reads the last mark as the decimal separator.
fn Numeral.as_fraction(self, format: Format) -> Text? {
  point = try @marks.last()
  (groups, fraction) = (@runs[..@marks.size], @runs[@marks.size])
  separators = @marks[..@marks.size - 1]
  if not format.could_be_point(point) or separators.has(point) { return none }
  if not is_whole_part(groups, separators, format) { return none }

  // Where commas group, ",500" is likelier to be the end of a longer number than a half.
  if point == format.group_separator and groups[0].is_empty() { return none }
  "{@sign.symbol}{groups.join("")}.{fraction}"
}

// "1,234" isn't plausibly a fraction in a field that writes 1234 just so, and has only two places.
fn Numeral.is_plainly_whole(self, format: Format, places: Size) -> Bool {
  is_own_grouping(@runs, @marks, format) and @runs[@marks.size].size > places
}

// Where commas group, "1000,000" may be a million that lacks a comma. "0,500" can only be a half.
fn Numeral.could_be_misgrouped(self, format: Format) -> Bool {
  @marks == [format.group_separator]
    and @runs[1].size >= 3
    and @runs[0].bytes.any(digit => digit != '0')
}

fn is_whole_part(groups: [Text], separators: [Char], format: Format) -> Bool {
  first = separators.first() else return true
  if is_own_grouping(groups, separators, format) { return true }
  format.could_group(first)
    and separators.all(separator => separator == first)
    and (has_sizes(groups, [3]) or has_sizes(groups, [3, 2]))
}

fn is_own_grouping(groups: [Text], separators: [Char], format: Format) -> Bool {
  separators.all(separator => separator == with_plain_space(format.group_separator))
    and has_sizes(groups, format.group_sizes)
}

// The first group may be short, but can't be only zeros, since nobody writes 500 as "0,500".
fn has_sizes(groups: [Text], sizes: [Int]) -> Bool {
  repeating = sizes.last() else return false
  for at, group in groups {
    size = sizes.get(groups.size - 1 - at) else repeating
    fits = if at == 0 { 1 <= group.trim_start_chars("0").size <= size } else { group.size == size }
    if not fits { return false }
  }

  true
}

// Programs swap one kind of space for another as text is copied.
fn with_plain_space(c: Char) -> Char {
  if is_group_space(c) { ' ' } else { c }
}

fn amount_of(reading: Str) -> Amount { Amount.read(reading) else panic("a reading has a digit") }
