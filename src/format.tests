test "real formats are accepted" {
  expect Format {}.problem() is none
  expect Format { decimal_separator: ',', group_separator: '\u{202f}', suffix: " €" }.problem()
    is none
  expect Format { group_sizes: [3, 2], prefix: "Rs. " }.problem() is none
  expect Format { group_sizes: [], suffix: each(",-", " m2", " per 100 g") }.problem() is none
}

test "a format that would make the number misleading is refused" {
  expect Format { decimal_separator: ',' }.problem() == :same_separators
  expect Format { decimal_separator: each('0', '-', ' ') }.problem() == :bad_decimal_separator
  expect Format { group_separator: each('٣', '+', '\u{200b}') }.problem() == :bad_group_separator
  expect Format { group_sizes: [3, each(0, -1)] }.problem() == :bad_group_size
}

test "an affix that looks like part of the number is refused" {
  expect Format { prefix: each("No 1 ", "٣", "R-", " .") }.problem() == :bad_prefix
  expect Format { suffix: each("0", "٣", ",000", " 000") }.problem() == :bad_suffix
}

fn boundaries(sizes: [Int]) -> List<Size> {
  List<Size>.filled_by(10, count => count).filter(count => is_group_boundary(sizes, count))
}

test "the last group size repeats" {
  expect boundaries([3]) == [3, 6, 9]
  expect boundaries([3, 2]) == [3, 5, 7, 9]
  expect boundaries([1, 4, 2]) == [1, 5, 7, 9]
  expect boundaries([]) == []
}
