// Takes off what's around a pasted number: spaces, hints, the field's own affixes and one sign.

import unicode
import ./format { is_minus, is_sign }
import ./signs { minuses_in, pluses_in, signs_in }

// A dash is a minus after the number.
pub table Sign | is_negative: Bool {
  unsigned     | false
  plus         | false
  minus        | true
  brackets     | true
  dash         | true
}

pub data Bare {
  sign: Sign,
  body: [Char],
  has_prefix_dot: Bool,
  ends_in_dash: Bool,
  has_second_dash: Bool,
}

// Any other affix or sign is left in the body, to be refused, because it may change the meaning, as
// in "5k", "(-5)" or another currency. Returns none if the minus belongs to another cell or line.
pub fn unwrap(chars: [Char], prefix: [Char], suffix: [Char]) -> Bare? {
  from chars

  // Apart from those in the affixes, at most one sign is taken off, and which one is reported.
  claim if result is some(bare) {
    signs_in(chars).size
      <= signs_in(prefix).size + signs_in(suffix).size + signs_in(bare.body).size + 1
  }

  claim if result is some(bare) {
    if bare.sign.is_negative {
      minuses_in(chars) > 0
    } else {
      minuses_in(chars) <= minuses_in(prefix) + minuses_in(suffix) + minuses_in(bare.body)
    }
  }

  claim if result is some(bare) and bare.sign is not :plus {
    pluses_in(chars) <= pluses_in(prefix) + pluses_in(suffix) + pluses_in(bare.body)
  }

  // Each affix is either outside the sign or inside it. Both are inside a plus or a minus that
  // leads, and the suffix is inside a second dash, even if that makes the text end as it does.
  sign_leads = chars.first() is some(first) and is_sign(first)
  has_second_dash = ends_in_second_dash(chars, suffix)
  suffix_is_last = chars.ends_with(suffix) and not sign_leads and not has_second_dash
  (outer_prefix, inner_prefix) = outer_and_inner(prefix, chars.starts_with(prefix))
  (outer_suffix, inner_suffix) = outer_and_inner(suffix, suffix_is_last)
  signed = without_affixes(chars, outer_prefix, outer_suffix)
  (sign, inside) = split_sign(signed)
  body = without_affixes(inside, inner_prefix, inner_suffix)

  // A dash in another cell or on another line is how a spreadsheet shows a zero.
  if from_minus_to_number(signed, sign, body).any(is_break) { return none }

  after_prefix = chars.strip_prefix(prefix) else inside.strip_prefix(prefix)
  Bare {
    sign,
    body,
    has_prefix_dot: could_take_dot(prefix) and after_prefix?.first() == '.',
    ends_in_dash: sign is :dash and (inner_suffix.is_empty() or not inside.ends_with(inner_suffix)),
    has_second_dash,
  }
}

// The suffix ends in a dash, and a minus follows it.
fn ends_in_second_dash(chars: [Char], suffix: [Char]) -> Bool {
  suffix.last() is some(dash)
    and is_minus(dash)
    and chars.last() is some(last)
    and is_minus(last)
    and trimmed(chars[..chars.size - 1]).ends_with(suffix)
}

fn outer_and_inner(affix: [Char], is_outside: Bool) -> ([Char], [Char]) {
  if is_outside { (affix, affix[..0]) } else { (affix[..0], affix) }
}

fn without_affixes(chars: [Char], prefix: [Char], suffix: [Char]) -> [Char] {
  from chars

  claim signs_in(chars).size
    <= signs_in(prefix).size + signs_in(suffix).size + signs_in(result).size
  claim 0 <= minuses_in(chars) - minuses_in(result) <= minuses_in(prefix) + minuses_in(suffix)
  claim pluses_in(chars) - pluses_in(result) <= pluses_in(prefix) + pluses_in(suffix)

  rest = chars.strip_prefix(prefix) else chars
  inside = rest.strip_suffix(suffix) else rest
  prove rest == chars or signs_in(chars) == signs_in(prefix) + signs_in(rest)
  prove inside == rest or signs_in(rest) == signs_in(inside) + signs_in(suffix)
  trimmed(inside)
}

// Returns the outermost sign, and what it applies to.
fn split_sign(chars: [Char]) -> (Sign, [Char]) {
  claim signs_in(chars).size <= signs_in(result.1).size + 1
  claim minuses_in(chars) == minuses_in(result.1) + if result.0.is_negative { 1 } else { 0 }
  claim if result.0 is not :plus { pluses_in(chars) == pluses_in(result.1) }

  first = chars.first() else return (:unsigned, chars)
  if first == '+' { return (:plus, trimmed(chars[1..])) }
  if is_minus(first) { return (:minus, trimmed(chars[1..])) }

  (rest, last) = (chars[..chars.size - 1], chars[chars.size - 1])
  if first == '(' and last == ')' { return (:brackets, trimmed(rest[1..])) }
  if is_minus(last) { return (:dash, trimmed(rest)) }
  (:unsigned, chars)
}

// Returns the minus, and all that parts it from the number. A suffix such as "m2" has a digit of
// its own, so a dash is measured from the end of the body.
fn from_minus_to_number(signed: [Char], sign: Sign, body: [Char]) -> [Char] {
  from signed

  match sign {
    :minus => signed[..signed.find_where(c => unicode.is_digit(c)) else signed.size]
    :dash => signed[body.size..]
    :unsigned | :plus | :brackets => signed[..0]
  }
}

fn is_break(c: Char) -> Bool { c is '\t'..='\r' | '\u{85}' | '\u{2028}' | '\u{2029}' }

fn trimmed(chars: [Char]) -> [Char] {
  claim signs_in(result) == signs_in(chars)

  var rest = chars
  while rest.first() is some(c) and c.is_space() { rest = rest[1..] }
  while rest.last() is some(c) and c.is_space() { rest = rest[..rest.size - 1] }
  rest
}

// Drops the spaces around some text, and the hints that programs hide in it. Any other hidden
// character is left in, to be refused, since a soft hyphen may have been shown as a minus.
pub fn without_hints(text: Str) -> List<Char> {
  claim signs_in(result) == signs_in(text.char_list())

  proof hints_are_not_signs(text.char_list())
  trimmed(text.char_list().filter(c => not is_hint(c)))
}

proof fn hints_are_not_signs(chars: [Char]) {
  decreases chars.size

  claim signs_in(chars.filter(c => not is_hint(c))) == signs_in(chars)

  if chars.size > 0 { hints_are_not_signs(chars[..chars.size - 1]) }
}

table is_hint(c: Char) -> Bool {
  // Direction marks, apart from the override that would show digits in reverse.
  '\u{61c}' or '\u{200e}' or '\u{200f}' => true
  '\u{202a}'..='\u{202d}' or '\u{2066}'..='\u{2069}' => true

  // Where to join or break, and whether to draw an emoji.
  '\u{200b}'..='\u{200d}' or '\u{2060}' or '\u{feff}' => true
  '\u{fe0e}' or '\u{fe0f}'              => true
  else                                  => false
}

// People write "Rs." for "Rs" and "₹." for "₹", but add no dot to a prefix that ends in one.
fn could_take_dot(prefix: [Char]) -> Bool { prefix.last() is some(last) and last != '.' }
