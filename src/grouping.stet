// Says whether runs of digits are grouped as this field, or some country, groups a whole number.

import ./format { Format, is_group_space }

pub fn is_whole_part(groups: [Text], separators: [Char], format: Format) -> Bool {
  first = separators.first() else return true
  if is_own_grouping(groups, separators, format) { return true }
  format.could_group(first)
    and separators.all(separator => separator == first)
    and (has_sizes(groups, [3]) or has_sizes(groups, [3, 2]))
}

pub fn is_own_grouping(groups: [Text], separators: [Char], format: Format) -> Bool {
  separators.all(separator => separator == with_plain_space(format.group_separator))
    and has_sizes(groups, format.group_sizes)
}

// The first group may be short, but can't be only zeros, since nobody writes 500 as "0,500".
fn has_sizes(groups: [Text], sizes: [Int]) -> Bool {
  repeating = sizes.last() else return false
  for at, group in groups {
    size = sizes.get(groups.size - 1 - at) else repeating
    fits = if at == 0 { 1 <= group.trim_start_chars("0").size <= size } else { group.size == size }
    if not fits { return false }
  }

  true
}

// Programs swap one kind of space for another as text is copied.
pub fn with_plain_space(c: Char) -> Char {
  if is_group_space(c) { ' ' } else { c }
}
