# Notes

## Open questions
None.

## Rules that must always hold
1. When separators move, the same digits stay before my caret.
2. The number that the program gets is exactly the one that I see. Nothing is rounded, and dropping zeros never changes my number.
3. If my paste could mean two numbers, I'm shown both, with its sign, and neither is picked for me.
4. The range never stops me from typing.
5. After I commit or step, the number is in range, and committing never changes one that already was.
6. A step moves my number by exactly the step. A held button goes as far on a slow machine as on a fast one, if it's let go with its time, and there's no other call during the hold but ticks.
7. A key or a paste that's refused leaves my entry as it was.
8. Undo shows exactly what I saw before the change, and redo exactly what I saw before the undo, with the same caret, selection and value.
9. After a load, no undo, redo or revert brings back anything from before it.
10. If nothing but ticks came during a hold, one undo takes back all of it, on a slow machine as on a fast one.
11. A negative amount that I paste never loses its sign, and a paste with a plus never leaves me a negative number.
12. A paste with two signs is never taken.
13. A dash in another cell or on another line never becomes my number's sign.

## Other rules
These are the ones that neither SPEC.md nor README.md gives. `|` is the caret.

Options
- `Field.new` accepts some formats that can mislead, such as the suffix `-`, the prefix `$.` or a control character as a separator. Affixes like `Rs.` and `,-` are in real use, so that's the caller's choice. It refuses two separators that are the same even if `group_sizes` is `[]`.

Typing
- A minus is only taken at the start, and nothing can go in before it.
- Typing the group separator is refused. `.`, `,` and the Arabic `٫` otherwise all type the decimal separator, which steps over one that's just after the caret.
- The full-width `．` and `，` do what `.` and `,` do as keys, and in a paste they're refused as not a number. Neither applies to one that's itself a separator of the field.
- Digits of any script are accepted, and shown as 0 to 9.
- Leading zeros stay until a commit or a step, and aren't grouped. An empty field shows no affixes.
- The caret stands right after the symbol before it, and arrows and deletions skip group separators and affixes.

Zeros and places
- A key or a paste that would give too many places is refused, except that zeros at the end of the entry's fraction, after the caret, make way for it.
- A picked reading loses its spare zeros as a paste does, and the point may be its own or the entry's. So `500` at `12.|` gives 12.50.
- With no places, the point is dropped with its zeros, and `.00` leaves 0 if no other digit stays. Before more digits that would change any number but 0, so `.00` and `5.0` are refused at `1|2`. A point with nothing after it is dropped anywhere, so `5.` there gives 152.

A paste's digits
- A paste that starts with the field's group separator, such as `,500`, is refused, since it may be the end of a longer number.
- A separator at the very end of a paste may be punctuation, so `1.234,` is as ambiguous as `1.234`. Before a minus for the cents it can only be the point, so `1.234,-` offers 1234 and -1234 in any field.
- A prefix of only spaces or direction marks counts as none, so a dot after it is the point.
- Direction marks and zero-width spaces are ignored. A hidden character that may change the number, such as a soft hyphen or a right-to-left override, is refused.
- Beside digits that stay in the entry, a paste may be a piece of a longer number. There it's refused as not a number if its only mark is the field's group separator and it isn't a whole number's grouping, as with `000,000`, `2,3` or `1000,000`. So is an ambiguous one that starts with 0 or with a separator, or ends in one, since picking a reading would lose or add a zero or a point.

A paste's sign
- Spaces beside the sign don't matter. Beside a plus or inside brackets, a tab or a line break is just a space.
- A minus or a bracket that can be read as part of the field's own affix isn't a sign. With the suffix `,-`, `5,-` is 5, and `5-,-` and `(5,-)` are -5.
- One more minus after a suffix that ends in a dash gives the positive and the negative number, as with `1250,--`, or `5--` where the suffix is `-`. If the digits are in doubt as well, as with `1,250,--`, it's refused as not a number.
- Where the entry's minus isn't selected, a price like `100,-` counts as having a sign. A paste with no sign goes in after the minus, and so does a reading of it that's picked.

Committing and stepping
- Committing an entry with no digit clears it. Stepping one starts from 0.
- A step doesn't snap to a multiple of the step. From far outside the range it lands on the nearest limit, whichever button was pressed.
- After a commit or a step, the caret keeps its distance from the decimal separator.
- An edit, a commit or a limit ends a hold with no more steps, and so does an undo, a redo or a revert that has something to do. A `step` doesn't end one.
- Pressing the other button takes the steps that were due, as part of the first hold's change, and then starts a hold and a change of its own.

Undo, redo and revert
- Deletions in either direction are one run. A run that ends with the text it began with is still a change.
- Only a change of another kind, a commit, an undo, a redo, or moving the caret or the selection ends a run or a hold's change. If the button is still held after a `step` or a move, its later repeats are a new change.
- A commit that only tidies or clears the entry leaves redo as it was.
- A redo counts as the change made anew, so undoing it shows what I saw just before the redo.
- A revert has nothing to do if the text is already the one that it would bring back.
- A load forgets the history even if the number is the same.
