// How a caller describes a field.

import ./format { Format, FormatError }

pub data Options {
  format: Format = Format {},

  // How many digits may follow the decimal separator.
  places: Size = 2,
}

pub type OptionsError = bad_format(FormatError)

pub OptionsError is Shown {
  fn text(self) -> Text {
    match self {
      :bad_format(problem) => problem.message
    }
  }
}
