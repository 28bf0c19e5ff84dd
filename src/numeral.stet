// Splits pasted text into its sign, digits and marks, and spells it as a whole number or a
// fraction.

import unicode
import ./format { Format }
import ./grouping { is_whole_part, with_plain_space }
import ./signs { counts_as_sign, has_minus, has_plus, has_sign, has_two_signs, signs_in }
import ./wrapping { Sign, unwrap, without_hints }

// A number as it was written: runs of ASCII digits, which may be empty, with a mark between each
// two.
pub type Numeral {
  pub readonly sign: Sign,
  pub readonly runs: List<Text>,
  pub readonly marks: List<Char>,

  // It starts with a dot that may belong to the prefix, as in "Rs.500".
  pub readonly has_prefix_dot: Bool,
} where runs.size == marks.size + 1 and (not has_prefix_dot or runs[0].is_empty())
  claim every run in @runs { not run.has('-') }
  claim if @sign is :minus_or_cents { @runs[@marks.size].is_empty() }

// Returns none if the text has no digit, or a minus that belongs to another cell or line.
pub fn scan(text: Str, format: Format) -> Numeral? {
  claim if result is some(numeral) and signs_in(numeral.marks).size == 0 {
    not has_two_signs(text, format)
      and (numeral.sign.symbol == "-" or not has_minus(text, format))
      and (numeral.sign.symbol == "" or not has_plus(text, format))
      and (numeral.sign is not :unsigned or not has_sign(text, format))
  }

  chars = without_hints(text)
  bare = try unwrap(chars, without_hints(format.prefix), without_hints(format.suffix))
  var runs: List<Text> = [""], marks = List<Char>()
  for at, c in bare.body {
    invariant signs_in(marks) == signs_in(bare.body[..at])
    invariant runs[marks.size].is_empty() or (at > 0 and unicode.is_digit(bare.body[at - 1]))

    if unicode.digit_value(c) is some(digit) {
      proof no_sign_is_a_digit(c)
      runs[marks.size].add_int(digit)
    } else {
      marks.push(with_plain_space(c))
      runs.push("")
    }
  }

  if runs.all(run => run.is_empty()) { return none }
  Numeral { sign: bare.sign, runs, marks, has_prefix_dot: bare.has_prefix_dot }
}

proof fn no_sign_is_a_digit(c: Char) {
  claim if counts_as_sign(c) { unicode.digit_value(c) is none }

  prove unicode.digit_value('\u{2212}') is none
  prove unicode.digit_value('\u{2013}') is none
  prove unicode.digit_value('\u{ff0d}') is none
}

pub fn Numeral.last_run(self) -> Str { @runs[@marks.size] }

// Reads every mark as a group separator.
pub fn Numeral.as_whole(self, format: Format) -> Text? {
  if is_whole_part(@runs, @marks, format) { @without_marks() } else { none }
}

// Reads the last mark as the decimal separator.
pub fn Numeral.as_fraction(self, format: Format) -> Text? {
  point = try @marks.last()
  (groups, fraction) = (@runs[..@marks.size], @last_run())
  separators = @marks[..@marks.size - 1]
  if not format.could_be_point(point) or separators.has(point) { return none }
  if not is_whole_part(groups, separators, format) { return none }

  // Where commas group, ",500" is likelier to be the end of a longer number than a half.
  if point == format.group_separator and groups[0].is_empty() { return none }
  "{@sign.symbol}{groups.join("")}.{fraction}"
}

pub fn Numeral.without_marks(self) -> Text { @sign.symbol + @runs.join("") }

pub fn Numeral.without_last_mark(self) -> Numeral {
  require not @marks.is_empty(), @sign is not :minus_or_cents

  Numeral { ..self, runs: @runs[..@marks.size], marks: @marks[..@marks.size - 1] }
}
