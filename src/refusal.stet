// Why a key or a paste wasn't taken.

pub type Refusal = unexpected_key(Char) | misplaced_minus | second_point | too_many_places

pub Refusal is Shown {
  fn text(self) -> Text {
    match self {
      :unexpected_key(_) => "that key isn't part of a number"
      :misplaced_minus => "a minus sign can only come first"
      :second_point => "there's already a decimal separator"
      :too_many_places => "that would be too many decimal places"
    }
  }
}
