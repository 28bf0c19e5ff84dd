// How a caller describes a field.

import big { Integer }
import ./amount { Amount }
import ./format { Format, FormatError }
import ./meaning { is_written_as }
import ./pace { Speed, default_speeds }
import ./range { Range }

pub data Options {
  format: Format = Format {},

  // How many digits may follow the decimal separator.
  places: Size = 2,

  // Whether a finished number shows all of its places, as 1.50, or only those it needs, as 1.5.
  pads_fraction: Bool = true,

  // The limits, which are allowed values. Write them plainly whatever the format is, as "-1000.5".
  min: Text? = none,
  max: Text? = none,

  // What one step adds or takes away, written as the limits are.
  step: Text = "1",

  // How a held button repeats. With [], it steps only once.
  speeds: List<Speed> = default_speeds,
}

pub type OptionsError =
  | bad_format(FormatError)
  | bad_number(Text)
  | too_precise(Text)
  | min_above_max
  | step_not_positive
  | bad_speeds

pub OptionsError is Shown {
  fn text(self) -> Text {
    match self {
      :bad_format(problem) => problem.message
      :bad_number(text) => "\"{text}\" isn't a plain number, such as -1000.5"
      :too_precise(text) => "{text} has more decimal places than the field"
      :min_above_max => "min is above max"
      :step_not_positive => "the step isn't above 0"
      :bad_speeds => "speeds have to be in order, with times and steps above 0"
    }
  }
}

pub spec fn is_range_of(range: Range, options: Options) -> Bool {
  is_limit(range.min, options.places, options.min)
    and is_limit(range.max, options.places, options.max)
}

pub spec fn is_step_of(units: Integer, options: Options) -> Bool {
  is_written_as(units.value(), options.places, options.step)
}

spec fn is_limit(limit: Integer?, places: Int, written: Text?) -> Bool {
  text = written else return limit is none
  limit is some(units) and is_written_as(units.value(), places, text)
}

pub fn range_of(options: Options) -> Range fails OptionsError {
  claim if succeeds { is_range_of(result, options) }

  min = options.min.map(text => units_of(text, options.places))
  max = options.max.map(text => units_of(text, options.places))
  Range.between(min, max) else fail :min_above_max
}

pub fn step_of(options: Options) -> Integer fails OptionsError {
  claim if succeeds { is_step_of(result, options) and result.value() > 0 }

  step = units_of(options.step, options.places)
  if step.sign() <= 0 { fail :step_not_positive }
  step
}

fn units_of(text: Str, places: Size) -> Integer fails OptionsError {
  claim if succeeds { is_written_as(result.value(), places, text) }

  written = Amount.read(text) else fail :bad_number(text)
  scaled = written.with_places(places) else fail :too_precise(text)
  scaled.units
}
