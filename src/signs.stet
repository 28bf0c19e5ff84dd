// Counts the signs in pasted text. The claims on a paste's sign are stated in these terms, and no
// code uses them.

import ./format { Format }

// The text has two signs more than the field's own affixes account for.
pub spec fn has_two_signs(text: Str, format: Format) -> Bool {
  has_no_sign_for_separator(format)
    and signs_in(text.char_list()).size
      >= signs_in(format.prefix.char_list()).size + signs_in(format.suffix.char_list()).size + 2
}

// The text has a minus or a bracket, anywhere, that the field's own affixes don't account for.
pub spec fn has_minus(text: Str, format: Format) -> Bool {
  has_no_sign_for_separator(format)
    and minuses_in(text.char_list())
      > minuses_in(format.prefix.char_list()) + minuses_in(format.suffix.char_list())
}

// The text has a plus, anywhere, that the field's own affixes don't account for.
pub spec fn has_plus(text: Str, format: Format) -> Bool {
  has_no_sign_for_separator(format)
    and pluses_in(text.char_list())
      > pluses_in(format.prefix.char_list()) + pluses_in(format.suffix.char_list())
}

pub spec fn has_sign(text: Str, format: Format) -> Bool {
  has_plus(text, format) or has_minus(text, format)
}

pub spec fn has_no_sign_for_separator(format: Format) -> Bool {
  not counts_as_sign(format.decimal_separator) and not counts_as_sign(format.group_separator)
}

// A pair of brackets is counted by its first.
pub spec fn signs_in(text: [Char]) -> [Char] { text.filter(c => counts_as_sign(c)) }

pub spec fn minuses_in(text: [Char]) -> Int { signs_in(text).count(c => c != '+') }

pub spec fn pluses_in(text: [Char]) -> Int { signs_in(text).size - minuses_in(text) }

pub spec fn counts_as_sign(c: Char) -> Bool {
  c is '+' | '(' | '-' | '\u{2212}' | '\u{2013}' | '\u{ff0d}'
}
