# Notes

## Rules that must always hold
1. When separators move, the same digits stay before my caret.
2. The number that the program gets is exactly the one that I see. Nothing is rounded.
3. If my paste could mean two numbers, I'm shown both, with its sign, and neither is picked for me.
4. The range never stops me from typing.
5. After I commit or step, the number is in range, and committing never changes one that already was.
6. A step moves my number by exactly the step. A held button goes as far on a slow machine as on a fast one, if it's let go with its time, and there's no other call during the hold but ticks.
7. A key or a paste that's refused leaves my entry as it was.
8. Undo shows exactly what I saw before the change, and redo exactly what I saw before the undo, with the same caret, selection and value.
9. After a load, no undo, redo or revert brings back anything from before it.
10. If nothing but ticks came during a hold, one undo takes back all of it, on a slow machine as on a fast one.
11. A negative amount that I paste never loses its sign.
12. A paste with two signs is never taken.
13. A dash in another cell or on another line never becomes my number's sign.
14. A paste with a plus never leaves me a negative number.
15. Dropping zeros never changes my number.

## Other rules
Options
- `Field.new` accepts some formats that can mislead, such as the suffix `-`, the prefix `$.` or a control character as a separator. Affixes like `Rs.` and `,-` are in real use, so that's the caller's choice. It refuses two separators that are the same even if `group_sizes` is `[]`.

Typing
- A minus is only taken at the start, and is taken there even if the range has no negative numbers.
- A key that would give too many places is refused, except that zeros at the end of the fraction, after the caret, make way for it.
- Typing the group separator is refused. `.`, `,` and the Arabic `٫` otherwise all type the decimal separator, which steps over one that's just after the caret.
- The full-width `．` and `，` do what `.` and `,` do, unless the key is itself one of the field's separators. That's only for keys: a paste with one is refused as not a number, with the same exception.
- Digits of any script are accepted, and shown as 0 to 9.
- Leading zeros stay until a commit or a step, and aren't grouped. An empty field shows no affixes.
- The caret stands right after the symbol before it, and arrows and deletions skip group separators and affixes.

Pasting
- A paste may group in the field's own way, or in threes or Indian style with `.`, `,`, a space, an apostrophe or the Arabic separator. The range never decides between readings.
- A lone `.` or `,` that could mark either a group or the fraction gives two readings, unless the text is grouped just as this field groups it and the fraction has more places than the field allows. So a dollar field with two places takes `1,500` and refuses `1.500`, and with three places it refuses both.
- A paste that starts with the field's group separator, such as `,500`, is refused, since it may be the end of a longer number.
- If a paste's only mark is the field's group separator, with three or more digits after it, it's never taken for a fraction unasked. Where it could be one, `1000,000` is refused with 1000000 and 1000.000, whatever the places are. The exception has only zeros before the mark: `0,500` by itself is only ever a fraction.
- Beside digits that stay in the entry, a paste may be a piece of a longer number. There it's refused as not a number if its only mark is the field's group separator and it isn't a whole number's grouping, as with `000,000`, `2,3` or `1000,000`. An ambiguous one that starts with 0 or with a separator, or ends in one, is refused as not a number, with no readings, since picking one would lose or add a zero or a point.
- A separator at the very end of a paste may be punctuation, so it settles no doubt: `1.234,` is as ambiguous as `1.234`.
- A paste may have the field's own affixes, once each, and one sign: a leading plus or minus, a minus after the number, or a pair of round brackets around it. Each affix may be inside or outside the sign, and spaces beside the sign don't matter. Apart from the cases below, brackets or a minus after the number give the answer that a leading minus would.
- A minus that follows a point with no digit after it, as in `100,-`, may stand for the cents, so the paste is refused with the positive and the negative number. That mark is the point, and never punctuation, so `1.234,-` offers 1234 and -1234 in any field.
- A minus after a suffix that ends in a dash, as in `1250,--`, also gives the positive and the negative number. That includes `5--` with the suffix `-`. If the digits are in doubt as well, as with `1,250,--`, it's refused as not a number.
- Where the entry's minus isn't selected, a number that's pasted with a sign of its own is refused as a misplaced minus, with no readings. A plus counts, and so does a dash that may stand for the cents. A paste with no sign goes in after the minus, and so does a reading of it that's picked.
- A second sign, a plus after the number, a bracket without its partner and a pair with no digit inside are refused as not a number. So are other currencies, exponents, and tabs or line breaks between digits.
- A paste with a tab or a line break anywhere between its minus and its digits is refused as not a number, since a spreadsheet shows a zero as a dash. Beside a plus or inside brackets, a break is just a space.
- A minus or a bracket that can be read as part of the field's own affix isn't a sign. With the suffix `,-`, `5,-` is 5, and `5-,-` and `(5,-)` are -5. So `5-` is 5 with the suffix `-`, and so is `(5)` with the affixes `(` and `)`.
- Direction marks and zero-width spaces in a paste are ignored. A hidden character that may change the number, such as a soft hyphen or a right-to-left override, is refused.
- A dot right after the field's prefix may belong to it, unless the prefix itself ends in a dot. So `Rs.500`, `₹.500` and `$.50` are never taken for a half unasked, though `$ .50` and `.50` are. A prefix of only spaces or direction marks counts as none.
- Zeros at the end of a paste or a picked reading that fall beyond the field's places are dropped, whether the point is the paste's or the entry's. Any other digit there is refused.
- With no places, the point is dropped with its zeros, and `.00` leaves 0 if no other digit stays. Before more digits that would change the number, so `.00` and `5.0` are refused at `1|2`. A point with nothing after it is dropped anywhere, so `5.` there gives 152.

Committing and stepping
- Committing an entry with no digit clears it. Stepping one starts from 0.
- A step doesn't snap to a multiple of the step. From far outside the range it lands on the nearest limit, whichever button was pressed.
- After a commit or a step, the caret keeps its distance from the decimal separator.
- A late tick catches up on all the repeats that were due, and so do `release(now)` and a press of the other button. An edit, a commit, a limit or a plain `release()` ends a hold with no more steps, and so does an undo, a redo or a revert that has something to do. A `step` doesn't end one.

Undo, redo and revert
- Only what alters the text is a change. A key, deletion, paste or step that leaves the text as it was isn't one, even if it moves the caret, so it neither starts nor ends a run, and leaves redo as it was.
- A run of typed keys is one change, and so is a run of deletions in either direction. A run that ends with the text it began with is still a change. Each paste, picked reading, call to `step` and revert is a change of its own.
- A held button is one change. If the other button is pressed, the steps that were due belong to the first hold, and a new change begins.
- A commit is a change only if it clamps. One that tidies or clears the entry leaves redo as it was.
- A run, or a hold's change, ends at a change of another kind, a commit, an undo or a redo, or when I move the caret or the selection somewhere else. Nothing else breaks it. If the button is still held after a `step` or a move, its later repeats are a new change.
- The latest 100 changes are kept. A redo counts as the change made anew, so undoing it shows what I saw just before the redo. Any other change drops what could have been redone.
- Revert brings back the text that the last commit or load left, or an empty field if there has been neither, with the caret at its end and nothing selected. Steps, undo and redo don't alter what it goes back to. If the text is already the same, it has nothing to do.
- A load is `set_value` or `clear`. It forgets all that could be undone or redone, even if the number is the same, unless it's refused.
- An undo, a redo or a revert that has nothing to do changes nothing, so a run or a hold goes on. None of them commits.
