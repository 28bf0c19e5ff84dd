# Reviews

## 2027-01-06, of a1a8a00

Unless a case says otherwise, the field is empty, and has the prefix `$`, commas in threes and two places. `|` is the caret, and `\t`, `\r` and `\n` are a tab and line breaks.

### Bugs

**1. A positive amount is taken as negative if the cell before it shows a dash.**
- Input: paste `-\t1,234.50`, which is two cells of a spreadsheet, a zero shown as a dash and then 1,234.50. An empty debit beside a credit looks like this. So do ` $-   \t 1,234.50 `, and a column, `-\r\n1,234.50\r\n`.
- Right answer: refused as not a number, as `0\t1,234.50` and `1,234.50\t-` are. NOTES.md gives the reason itself: "a spreadsheet shows a zero in the next cell as a dash". Neither cell holds -1,234.50, and even if the dash might be a sign, rule 3 says that no reading is picked for me. README.md doesn't list it among the pastes that are taken without asking.
- What it did: took each without a word, and showed `-$1,234.50|`, with the value -1234.50. With a minimum of 0, a commit then made it `$0.00`.

**2. Some pastes are refused for zeros beyond the field's places.** This is minor, since nothing is lost.
- Input: type `12.` and paste `500`. Or paste `.00` in a field with no places and no prefix.
- Right answer: `$12.50|`, and the value 0. NOTES.md says of a paste, "Zeros beyond the field's places are dropped". Pasting `.500` after `12` does give `$12.50|`, and `0.00` is taken where there are no places.
- What it did: refused both with "that would be too many decimal places".

### Known gaps, for the owner to decide

README.md or NOTES.md names each of these, and each behaves as they say. They could still hurt a user.

- **A price can be offered only as a debt.** `1.234,-` is refused with -1234 and -1.234, and only -1234 fits the field. The likeliest meaning, the price 1234, isn't offered, though `100,-` does offer 100.
- **A sign can be lost or gained where the field's own affixes look like one.** `5-` with the suffix `-`, and `(5)` with the affixes `(` and `)`, are taken as 5, against the ticket's "never loses its sign". With the suffix `,-`, the price `100,--` is taken as -100.
- **A paste can be a thousand times off, unasked.** `1000.000` and `1 000,000` are taken as 1000, `1500,000` as 1500 where dots group, and a German's `1,500` as 1500.
- **A list can be taken as one number.** `100 200` becomes 100200, and `100,200,300` becomes 100200300.
- **A keypad's point can make a number a hundred times too large.** Where dots group, typing `12.50` refuses just the dot and leaves `1.250`. Unless the program shows the refusal, it's easy to miss.
- **A step can go against its button.** With a minimum of 50, stepping down from 5 gives 50.
- **`Field.new` accepts a format that shows another number.** With the prefix `$.`, typing `5` shows `$.5`, with the value 5.
- **A commit during a hold drops the steps that were due.** A second after the press, it saves 8 if the field has just been ticked, and 1 if it hasn't been ticked at all.

Harmless, but odd: `0,-` is refused with "that could be 0 or 0", and `$.00` with "that could be 0 or 0.00".

### What was tried

All of it went through a separate program that added the package as README.md says.

- About 130 pastes by hand: ledger signs, spreadsheet cells, other dashes, scripts and hidden characters, affixes such as `,-`, `.–`, `/-` and ` m2`, and each row of README.md's table of pastes that don't ask.
- 300,000 pastes written from a known number, in 8 notations with 8 ways to sign them, into 14 formats. Each was taken as that number or refused with it among the readings, except in the two formats whose affixes look like a sign.
- 8,000 random sessions of 100 calls. The text was grouped rightly and spelled the value, commits and steps ended in range, refusals changed nothing, and an undo or a redo straight after a paste, a step, a revert or an undo brought the view back. Nothing panicked.
- 3,000 holds with random speeds and ticks out of order, against a list of their repeats, with `next_tick` and one undo. Also the largest times, step counts and offsets.
- Conversions to and from Decimals, at the ends of their range. None rounded.
- A million digits pasted, stepped, committed and undone, with a view after each, in 0.8 s.

## 2027-01-06, of 17538f0

A second review of the same code, which looked where the first didn't. It has the same notation and default field. The first review's bugs haven't been fixed yet, and aren't repeated here.

### Bugs

**1. A positive amount is taken as negative if the cell after it shows the field's suffix and then a dash.**
- Input: in a field with a decimal comma, dots in threes, no prefix and the suffix ` €`, paste `1.234,50\t € -   `. That's two cells of a spreadsheet, 1.234,50 and then a zero in an accounting format. The same goes for `1.234,50\t€ -`, and for a column, `1.234,50\r\n€ -\r\n`.
- Right answer: refused as not a number. NOTES.md says, "A minus after a tab or a line break isn't the sign of the number before it", and that such a paste is refused. `1.234,50\t- €`, `1.234,50 €\t-` and `1.234,50\t € 0` are refused, and so was this paste before the ledger ticket, at 8d8527e.
- What it did: took each without a word, and showed `-1.234,50| €`, with the value -1234.50. With a minimum of 0, a commit then made it `0,00 €`.

### Gaps, for the owner to decide

Each of these follows from a rule in README.md or NOTES.md, but could hurt a user.

- **A price under one franc or euro becomes a debt.** A dash can stand for no francs, just as it does for no cents. With the prefix `Fr. `, `Fr. 20.–` asks, but `Fr. –.50` is taken as -0.50. So is `-,50 €` in the euro field above. README.md doesn't list this among the pastes that don't ask.
- **A positive paste can end up negative.** Load -5 and drag from before the `$` to the end, which gives `-$[5.00]`. Pasting `+7` shows `-$7|`, though `(7)` is refused there. Pasting `100,-` offers 100 and -100, but picking 100 gives -100, and picking -100 is refused.
- **A typed comma can make a number a thousand times too small.** Where apostrophes group and there are three places, typing `1,234` gives 1.234 with no refusal, though pasting it asks.
- **Other refused points also make a number too large,** like the keypad's in the first review. Typing the full-width `１２．５０` leaves `$1,250`, and the Arabic `١٢٫٥` leaves `$125`, since the digits are taken and the point isn't. With no places, `12.50` leaves `$1,250`.
- **A cut that starts inside the prefix can come back as another number.** With the prefix `Rs.`, select the `.500` of `Rs.500` and paste that text back. The value becomes 0.50. README.md says that a part that's cut and pasted back is refused or gives the same number, but its test leaves out cuts inside an affix, and README.md also says that a leading dot is taken unasked. It doesn't happen to a program that cuts the selection that `view()` returns.

### What was tried

All of it went through a separate program that added the package as README.md says.

- The ticket's "Other pastes keep their answers", against a build of 8d8527e. That was every text of up to five pieces (digits, marks, signs, brackets, a space, a tab and the affixes) in 14 formats, 2.7 million in all. Only pastes with brackets or a minus after a digit changed, each had been refused as not a number, and none became positive. Nothing panicked.
- Every Unicode character as a key, and before, inside and after a pasted number. Digits had the values that Python gives them, apart from 110 that are newer than its tables. Nothing else was taken but the prefix, signs, separators, spaces and harmless hidden marks.
- 19,000 selections as `view()` returns them, cut or overwritten by their own text, in 12 formats with 0 to 6 places. These had leading zeros, unfinished entries, `$` as the point and suffixes such as ` l/100 km`. Each was refused or gave the same number.
- 400 sessions of up to 400 calls, each undone as far as it goes and then redone, against a list of the latest 100 views. All matched.
- Odd spellings of a step, conversions to Decimals with fewer places, README.md's samples and the demo.
- Pastes of a million spaces, brackets, hidden marks or zeros, or with half a million separators. Each took under 0.4 s.
- Commit times as `places` grows. With `pads_fraction: false`, committing `5` takes 0.02 s at 10,000 places, 1.8 s at 100,000 and 16 s at 300,000, against 0.07 s with padding. No real field has that many, so it isn't counted as a bug.
