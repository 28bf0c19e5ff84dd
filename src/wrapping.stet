// Takes off what's around a pasted number: spaces, hints, the field's own affixes and one sign.

import unicode
import ./format { is_minus, is_sign }
import ./signs { minuses_in, pluses_in, signs_in }

// All that a paste says about its sign. Each reading of the paste starts with the `symbol`.
pub table Sign    | symbol: Str | may_be_price: Bool {
  unsigned        | ""          | false
  plus            | ""          | false

  // "-5", "5-" or "(5)".
  minus           | "-"         | false

  // "100,-", whose minus may stand for the cents.
  minus_or_cents  | "-"         | true

  // "100,--" where the suffix is ",-", so that the last minus may be more of the suffix.
  minus_or_suffix | "-"         | true
}

// With `has_prefix_dot`, the body starts with a dot that may belong to the prefix, as in "Rs.500".
pub data Bare { sign: Sign, body: [Char], has_prefix_dot: Bool }

// Any other affix or sign is left in the body, to be refused, because it may change the meaning, as
// in "5k", "(-5)" or another currency. Returns none if the minus is in another cell or on another
// line, since that's how a spreadsheet shows a zero.
pub fn unwrap(chars: [Char], prefix: [Char], suffix: [Char]) -> Bare? {
  from chars

  // Apart from those in the affixes, at most one sign is taken off, and which one is reported.
  claim if result is some(bare) {
    signs_in(chars).size
      <= signs_in(prefix).size + signs_in(suffix).size + signs_in(bare.body).size + 1
  }

  claim if result is some(bare) {
    if bare.sign.symbol == "-" {
      minuses_in(chars) > 0
    } else {
      minuses_in(chars) <= minuses_in(prefix) + minuses_in(suffix) + minuses_in(bare.body)
    }
  }

  claim if result is some(bare) and bare.sign is not :plus {
    pluses_in(chars) <= pluses_in(prefix) + pluses_in(suffix) + pluses_in(bare.body)
  }

  claim if result is some(bare) and bare.sign is :minus_or_cents {
    if bare.body.last() is some(last) { not unicode.is_digit(last) }
  }

  // There are three layers: the affixes that are outside the sign, the sign, and the other affixes.
  (outer_prefix, inner_prefix) = outer_and_inner(prefix, chars.starts_with(prefix))
  (outer_suffix, inner_suffix) = outer_and_inner(suffix, is_suffix_outermost(chars, suffix))
  signed = without_affixes(chars, outer_prefix, outer_suffix)
  has_outer_dot = starts_with_prefix_dot(chars, outer_prefix)

  // Only the suffix can be inside a minus that comes after the number.
  if signed.last() is some(last) and is_minus(last) and not is_sign(signed[0]) {
    (sign, body) = try split_trailing_minus(signed, inner_suffix)
    return Bare { sign, body, has_prefix_dot: has_outer_dot }
  }

  (sign, inside) = try split_leading_sign(signed)
  Bare {
    sign,
    body: without_affixes(inside, inner_prefix, inner_suffix),
    has_prefix_dot: has_outer_dot or starts_with_prefix_dot(inside, inner_prefix),
  }
}

// Text that ends in the suffix has it outside the sign, unless a sign comes first or a minus could
// follow the suffix. So with the suffix "-", "5--" is the number, the suffix and then a minus.
fn is_suffix_outermost(chars: [Char], suffix: [Char]) -> Bool {
  if suffix.is_empty() or not chars.ends_with(suffix) { return false }
  (rest, last) = (chars[..chars.size - 1], chars[chars.size - 1])
  not is_sign(chars[0]) and not (is_minus(last) and trimmed_end(rest).ends_with(suffix))
}

fn outer_and_inner(affix: [Char], is_outside: Bool) -> ([Char], [Char]) {
  if is_outside { (affix, affix[..0]) } else { (affix[..0], affix) }
}

fn without_affixes(chars: [Char], prefix: [Char], suffix: [Char]) -> [Char] {
  from chars

  claim signs_in(chars).size
    <= signs_in(prefix).size + signs_in(suffix).size + signs_in(result).size
  claim 0 <= minuses_in(chars) - minuses_in(result) <= minuses_in(prefix) + minuses_in(suffix)
  claim pluses_in(chars) - pluses_in(result) <= pluses_in(prefix) + pluses_in(suffix)

  rest = chars.strip_prefix(prefix) else chars
  inside = rest.strip_suffix(suffix) else rest
  prove rest == chars or signs_in(chars) == signs_in(prefix) + signs_in(rest)
  prove inside == rest or signs_in(rest) == signs_in(inside) + signs_in(suffix)
  trimmed(inside)
}

// Takes off a plus, a minus or brackets, if the text starts with one. Returns none if a break parts
// a minus from the number, which starts at the first digit, since a prefix has none.
fn split_leading_sign(chars: [Char]) -> (Sign, [Char])? {
  claim if result is some((sign, inside)) {
    signs_in(chars).size <= signs_in(inside).size + 1
      and minuses_in(chars) == minuses_in(inside) + (if sign.symbol == "-" { 1 } else { 0 })
      and (sign is :plus or pluses_in(chars) == pluses_in(inside))
  }

  first = chars.first() else return (:unsigned, chars)
  if first == '+' { return (:plus, trimmed(chars[1..])) }
  if first == '(' and chars.last() == ')' { return (:minus, trimmed(chars[1..chars.size - 1])) }
  if not is_minus(first) { return (:unsigned, chars) }

  gap = chars[..chars.find_where(c => unicode.is_digit(c)) else chars.size]
  if gap.any(is_break) { return none }
  (:minus, trimmed(chars[1..]))
}

// Takes off the minus at the end, and the suffix if that's just before it. Returns none if a break
// parts the minus from the number.
fn split_trailing_minus(chars: [Char], suffix: [Char]) -> (Sign, [Char])? {
  from chars

  require chars.last() is some(minus) and is_minus(minus)

  claim if result is some((_, number)) {
    signs_in(chars).size <= signs_in(number).size + signs_in(suffix).size + 1
      and minuses_in(chars) > 0
      and pluses_in(chars) <= pluses_in(number) + pluses_in(suffix)
  }

  inside = trimmed_end(chars[..chars.size - 1])
  rest = inside.strip_suffix(suffix) else inside
  number = trimmed_end(rest)
  prove signs_in(chars) == signs_in(inside) + [chars[chars.size - 1]]
  prove rest == inside or signs_in(inside) == signs_in(number) + signs_in(suffix)

  // Only the end has been cut, so the gap is all that follows the number. Looking for the last
  // digit wouldn't do, since a suffix such as "m2" has one.
  gap = chars[number.size..]
  if gap.any(is_break) { return none }

  has_suffix = number.size < inside.size
  sign: Sign = match inside.last() {
    some(last) if has_suffix and is_minus(last) => :minus_or_suffix
    some(last) if not has_suffix and not unicode.is_digit(last) => :minus_or_cents
    else => :minus
  }

  (sign, number)
}

fn is_break(c: Char) -> Bool { c is '\t'..='\r' | '\u{85}' | '\u{2028}' | '\u{2029}' }

fn trimmed(chars: [Char]) -> [Char] {
  claim signs_in(result) == signs_in(chars)

  var rest = chars
  while rest.first() is some(c) and c.is_space() { rest = rest[1..] }
  trimmed_end(rest)
}

fn trimmed_end(chars: [Char]) -> [Char] {
  claim signs_in(result) == signs_in(chars)
  claim chars.starts_with(result)

  var rest = chars
  while rest.last() is some(c) and c.is_space() { rest = rest[..rest.size - 1] }
  rest
}

// Drops the spaces around some text, and the hints that programs hide in it. Any other hidden
// character is left in, to be refused, since a soft hyphen may have been shown as a minus.
pub fn without_hints(text: Str) -> List<Char> {
  claim signs_in(result) == signs_in(text.char_list())

  proof hints_are_not_signs(text.char_list())
  trimmed(text.char_list().filter(c => not is_hint(c)))
}

proof fn hints_are_not_signs(chars: [Char]) {
  decreases chars.size

  claim signs_in(chars.filter(c => not is_hint(c))) == signs_in(chars)

  if chars.size > 0 { hints_are_not_signs(chars[..chars.size - 1]) }
}

table is_hint(c: Char) -> Bool {
  // Direction marks, apart from the override that would show digits in reverse.
  '\u{61c}' or '\u{200e}' or '\u{200f}' => true
  '\u{202a}'..='\u{202d}' or '\u{2066}'..='\u{2069}' => true

  // Where to join or break, and whether to draw an emoji.
  '\u{200b}'..='\u{200d}' or '\u{2060}' or '\u{feff}' => true
  '\u{fe0e}' or '\u{fe0f}'              => true
  else                                  => false
}

// People write "Rs." for "Rs" and "₹." for "₹", but add no dot to a prefix that ends in one.
fn starts_with_prefix_dot(chars: [Char], prefix: [Char]) -> Bool {
  prefix.last() is some(last) and last != '.' and chars.strip_prefix(prefix)?.first() == '.'
}
