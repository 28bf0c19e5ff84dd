# Notes

## Open questions
- **Should `$.50` offer its readings beside digits?** It does, as `Rs.50` does, but a picked reading goes in with its own zeros: after a 5, picking 0.50 gives 50.50 and not 5.50, and picking 5 for `$.05` loses the zero. It could be refused there with no readings, as `01,234` is.

## Rules that must always hold
1. When separators move, the same digits stay before my caret.
2. The number that the program gets is exactly the one that I see. Nothing is rounded.
3. If my paste could mean two numbers, I'm shown both, with its sign, and neither is picked for me.
4. The range never stops me from typing.
5. After I commit or step, the number is in range, and committing never changes one that already was.
6. A step moves my number by exactly the step. A held button goes as far on a slow machine as on a fast one, if it's let go with its time, and there's no other call during the hold but ticks.
7. A key or a paste that's refused leaves my entry as it was.

## Other rules
Options
- `Field.new` accepts some formats that can mislead, such as the suffix `-`, the prefix `$.` or a control character as a separator. Affixes like `Rs.` and `,-` are in real use, so that's the caller's choice. It refuses two separators that are the same even if `group_sizes` is `[]`.

Typing
- A minus is only taken at the start, and is taken there even if the range has no negative numbers.
- A key that would give too many places is refused, except that zeros at the end of the fraction, after the caret, make way for it.
- Typing the group separator is refused. `.` and `,` otherwise both type the decimal separator, which steps over one that's just after the caret.
- Digits of any script are accepted, and shown as 0 to 9.
- Leading zeros stay until a commit or a step, and aren't grouped. An empty field shows no affixes.
- The caret stands right after the symbol before it, and arrows and deletions skip group separators and affixes.

Pasting
- A paste may group in the field's own way, or in threes or Indian style with `.`, `,`, a space, an apostrophe or the Arabic separator. The range never decides between readings.
- A lone `.` or `,` that could mark either a group or the fraction gives two readings, unless the text is grouped just as this field groups it and the fraction has more places than the field allows. So a dollar field with two places takes `1,500` and refuses `1.500`, and with three places it refuses both.
- A paste that starts with the field's group separator, such as `,500`, is refused, since it may be the end of a longer number.
- If a paste's only mark is the field's group separator, with three or more digits after it, it's never taken for a fraction unasked. Where it could be one, `1000,000` is refused with 1000000 and 1000.000, whatever the places are. The exception has only zeros before the mark: `0,500` by itself is only ever a fraction.
- Beside digits that stay in the entry, a paste may be a piece of a longer number. There it's refused as not a number if its only mark is the field's group separator and it isn't a whole number's grouping, as with `000,000`, `2,3` or `1000,000`. An ambiguous one that starts with 0 or ends in a separator is refused with no readings, since picking one would lose that.
- A separator at the very end of a paste may be punctuation, so it settles no doubt: `1.234,` is as ambiguous as `1.234`.
- A paste may have a leading sign and the field's own affixes. Other currencies, exponents, parentheses, and tabs or line breaks between digits are refused.
- Direction marks and zero-width spaces in a paste are ignored. A hidden character that may change the number, such as a soft hyphen or a right-to-left override, is refused.
- A dot right after the field's prefix may belong to it, unless the prefix itself ends in a dot. So `Rs.500`, `₹.500` and `$.50` are never taken for a half unasked, though `$ .50` and `.50` are. A prefix of only spaces or direction marks counts as none.
- Zeros beyond the field's places are dropped, and any other digit there is refused.

Committing and stepping
- Committing an entry with no digit clears it. Stepping one starts from 0.
- A step doesn't snap to a multiple of the step. From far outside the range it lands on the nearest limit, whichever button was pressed.
- After a commit or a step, the caret keeps its distance from the decimal separator.
- A late tick catches up on all the repeats that were due, and so do `release(now)` and a press of the other button. An edit, a commit, a limit or a plain `release()` ends a hold with no more steps. A `step` doesn't end one.
