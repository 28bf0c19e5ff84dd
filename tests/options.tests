// The options that Field.new refuses. src/format.tests has each way that a format can mislead.

import numberfield { Field, Format, Options, Speed }

test "a misleading format is refused" {
  expect Field.new(Options { format: Format { group_separator: '.' } }) fails :bad_format(
    :same_separators
  )
}

test "limits that make no sense are refused" {
  expect Field.new(Options { min: "2", max: "1.99" }) fails :min_above_max
  expect Field.new(Options { max: "1,000" }) fails :bad_number("1,000")
  expect Field.new(Options { min: "0.001" }) fails :too_precise("0.001")
}

test "a step that the field couldn't take exactly is refused" {
  expect Field.new(Options { step: each("0", "-1") }) fails :step_not_positive
  expect Field.new(Options { step: "0.005" }) fails :too_precise("0.005")
}

test "speeds that make no sense are refused" {
  good = Speed { after: 1s, interval: 1s }
  bad = each(
    Speed { ..good, after: 0s },
    Speed { ..good, interval: 0s },
    Speed { ..good, steps: 0 },
  )
  expect Field.new(Options { speeds: [bad] }) fails :bad_speeds
  expect Field.new(Options { speeds: [good, good] }) fails :bad_speeds
}

test "each refusal of the options says what was wrong" {
  (options, message) = each(
    (Options { min: "2", max: "1" }, "min is above max"),
    (Options { max: "1,000" }, `"1,000" isn't a plain number, such as -1000.5`),
    (Options { min: "0.001" }, "0.001 has more decimal places than the field"),
    (Options { step: "0" }, "the step isn't above 0"),
    (
      Options { speeds: [Speed { after: 0s, interval: 1s }] },
      "speeds have to be in order, with times and steps above 0",
    ),
    (
      Options { format: Format { group_separator: '.', group_sizes: each<List<Int>>([3], []) } },
      "the decimal and group separators are the same",
    ),
  )

  expect Field.new(options) fails problem and "{problem}" == message
}
