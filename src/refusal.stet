// Why a key or a paste wasn't taken.

import ./amount { Amount }

// `:ambiguous` holds a paste's two readings. They're a whole number and then a fraction, as for
// "1.500", or a price and then a debt, as for "100,-". `:misplaced_minus` is also for a paste with
// a plus, where the entry's own minus would stay.
pub type Refusal =
  | unexpected_key(Char)
  | misplaced_minus
  | second_point
  | too_many_places
  | not_a_number
  | ambiguous(Amount, Amount)

pub Refusal is Shown {
  fn text(self) -> Text {
    match self {
      :unexpected_key(_) => "that key isn't part of a number"
      :misplaced_minus => "a minus sign can only come first"
      :second_point => "there's already a decimal separator"
      :too_many_places => "that would be too many decimal places"
      :not_a_number => "that isn't a number"
      :ambiguous(first, second) => "that could be {first} or {second}"
    }
  }
}
