# numberfield

This Stet package is the logic of a text box for amounts. It groups the digits as a person types them, without shoving the caret around, and it handles pastes, stepper buttons and undo. You pass in what the user does, and get back the text, the caret and an exact value. It draws nothing and reads no clock, so it fits any user interface.

## Getting started

Add the package with `stet add PATH/TO/THIS/FOLDER ui/numberfield`. Make one `Field` for each text box, pass it every event, and draw its `view()` after each. When the user is done, `commit()` brings the number into range and returns it.

```stet
import ui/numberfield { Field, Format, Options }

fn main() {
  var field = Field.new(Options { format: Format { prefix: "$" }, min: "50", step: "0.25" })

  // A key that's refused changes nothing, and the refusal says why.
  for key in "1234.5x".chars {
    field.type_key(key) catch refusal { Console.print("{refusal}") }
  }

  view = field.view()
  Console.print("{view.text} with the caret at {view.caret}")

  field.select_all()
  field.paste("1.500") catch refusal {
    Console.print("{refusal}")

    // A real program would ask which was meant. This user picks the first.
    if refusal is :ambiguous(first, _) {
      field.paste_amount(first) catch problem { Console.print("{problem}") }
    }
  }

  field.step(:up)
  match field.commit() {
    :accepted(value) => Console.print("saving {value}")
    :clamped(limit, typed) => Console.print("{typed} is out of range, so it's now {limit}")
    :empty => Console.print("enter a price")
  }
}
```

That prints:

```text
that key isn't part of a number
$1,234.5 with the caret at 8
that could be 1500 or 1.500
saving 1500.25
```

[demo/main.stet](demo/main.stet) is a longer session, with a held button, undo, redo and Escape. Run it with `stet run demo/main.stet`.

## Calls

| When | Call |
|-|-|
| A character is typed | `type_key(key)` |
| Backspace, Delete | `delete(:left)`, `delete(:right)` |
| Arrows, Home, End | `move(:left)`, `:right`, `:start` or `:end`, with `is_selecting: true` for Shift |
| A click or a drag | `select(anchor, caret)`, `select_all()` |
| A paste | `paste(text)`, and `paste_amount(reading)` for a reading that the user picks |
| One step, or a page of them | `step(:up)`, `step(:down, 10)` |
| A stepper button is held | `press(:up, now)`, then `tick(now)` on each frame or at `next_tick()`, then `release(now)` |
| Enter, or focus leaves | `commit()` |
| Undo, Redo, Escape | `undo()`, `redo()`, `revert()` |
| Loading another record | `set_value(amount)`, `clear()` |
| After any of those | `view()`, which has `text`, `caret`, `anchor` and `value` |

The caret and the anchor are byte offsets into the text, so `view.text[..view.caret]` is what lies before the caret. The `value` is none while there's no digit, as with a lone minus, and it may be out of range until it's committed.

A value is an `Amount`, which is an exact decimal of any size. `amount.to<Usd>()` and `Amount.of(price)` convert to and from your own Decimal types, and `"{amount}"` and `Amount.read(text)` to and from plain text. `==` compares the places too, so 1.5 isn't equal to 1.50.

## Options

| Option | Default | Meaning |
|-|-|-|
| `format.decimal_separator`, `format.group_separator` | `'.'`, `','` | The marks that start the fraction and part the groups |
| `format.group_sizes` | `[3]` | From the right, and the last repeats. `[3, 2]` writes 12,34,567, and `[]` doesn't group |
| `format.prefix`, `format.suffix` | `""` | The *affixes*, which are shown before and after the number |
| `format.minus_follows_prefix` | `false` | `€ -5` in place of `-€ 5` |
| `places` | `2` | The most digits after the decimal separator |
| `pads_fraction` | `true` | Whether a finished number shows as 1.50 or as 1.5 |
| `min`, `max`, `step` | none, none, `"1"` | Plain text, such as `"-1000.5"` |
| `speeds` | Repeats after 0.4 s, and speeds up at 1.5, 3 and 6 s | A list of `Speed { after, interval, steps }` |

`Field.new` fails if the options contradict each other, or if a separator or an affix looks like more of the number's digits.

## Undo, redo and Escape

The field rewrites its text, so turn the text box's own undo off, and pass these keys on instead.

- `undo` takes back the latest of up to 100 changes, with its caret and selection. A run of keys, a run of deletions or a held button is one change, and so is each paste, picked reading, step or revert.
- `revert` goes back to the text that the last commit or load left.
- None of the three commits, and each returns whether it did anything. So close a dialog on Escape only if `revert()` returns false. `can_undo()`, `can_redo()` and `can_revert()` give the same answers beforehand, which suits a menu.

`set_value` and `clear` are *loads*. They mean that the field now shows another record, so they forget all that could be undone or redone. Don't call `set_value` to hand the field back the value that it has just committed.

## Held buttons

For a held button to go as far on a slow machine as on a fast one, give `press` and `release` the times of the events themselves. Don't tick with a time later than an event that you haven't passed in yet.

`release(now)` takes the steps that came due after the last tick. A plain `release()` drops them, which suits a canceled gesture. An edit or a commit drops them too, and `step` goes ahead of them, so call `tick(now)` before any of those during a hold.

## Pasting

A paste may come from any country. It may be grouped as the field groups, or in threes or Indian style with `.`, `,`, a space, an apostrophe or the Arabic separator. It may have one sign, and each of the field's own affixes once, inside or outside that sign. Round brackets around the number, or a minus after it, mean the same as a minus before it.

The examples here and under Limits are for an empty field with the prefix `$`, commas in threes and two places, unless they say otherwise.

**A paste with one plausible reading is taken.** So `1,234.50` and `1.234,5` both give 1234.50, and `-$5`, `$ ( 5 )` and `$5 -` all give -5. Zeros beyond the field's places are dropped, so `1.5000` gives 1.50.

**A paste with two is refused with `:ambiguous(first, second)`.** Show both, and give the user's choice to `paste_amount`. The range never decides between them. [Limits](#limits) lists the similar pastes that don't ask.

| The paste | Example | The readings |
|-|-|-|
| Has a lone `.` or `,` that could part two groups or start the fraction | `1.500` | 1500 and 1.500 |
| Has the field's group separator as its only mark, with three or more digits after it, and may have lost another | `1000,000` | 1000000 and 1000.000 |
| Has a dot right after the prefix, as people write `Rs.500` | `$.50` | 50 and 0.50 |
| Has a minus right after its point, as people write a price with no cents | `100,-` | 100 and -100 |

**Any other paste is refused, with the reason.**

| The paste | Examples | The refusal |
|-|-|-|
| Has another currency, an exponent or other text, or has no digit | `€5`, `1e3`, `5k`, `()` | `:not_a_number` |
| Has two signs, a plus after the number or a bracket without its partner | `(-5)`, `((5))`, `5+`, `(5` | `:not_a_number` |
| Has a tab or a line break among its digits, or between them and its minus, since a spreadsheet shows a zero as a dash | `1<tab>234`, `-$<tab>5`, `5<line break>-` | `:not_a_number` |
| Would have to be rounded | `3.14159` | `:too_many_places` |
| Has any sign, where the field's own minus isn't selected | `+7` over the `5.00` of `-$5.00` | `:misplaced_minus` |

[NOTES.md](NOTES.md) has the finer rules, for pasting and for everything else.

## Limits

No rule can know what every writer meant. These pastes are taken without asking, though a person might have meant something else.

| The paste | Example | Taken as | Might have meant |
|-|-|-|-|
| Is grouped as the field groups, and as a fraction would have more places than the field | `1,500` | 1500 | A German's 1.5 |
| Has the field's group separator as its only mark, with one or two digits after it | `1000,50` | 1000.50 | 100050 |
| Has only zeros before that mark | `0,500` | 0.50 | The end of 100,500 |
| Has one mark that isn't the field's group separator, where no known grouping would put it | `1000.000`, or `1500,000` where dots or spaces group | 1000, 1500 | A million, or a million and a half |
| Has two kinds of mark, so that the last is read as the point | `1 000,000` | 1000 | A million |
| Starts with a dot that isn't right after the prefix, or is in a field with no prefix | `.50`, `$ .50`, `$-.50`, `$(.50)` | 0.50, or -0.50 | 50, or -50 |
| Starts with a prefix that itself ends in a dot | `Rs.500` where the prefix is `Rs.` | 500 | 0.500 |
| Was cut from inside the prefix, where the selection that `view()` returns never starts | `.500` from `Rs.500` | 0.50 | 500 |
| Is a list that looks like one grouped number | `100 200`, `100,200,300` | 100200, 100200300 | Several numbers |
| Has the field's own affixes, and they look like a sign | `5-` where the suffix is `-`, or `(5)` where the affixes are `(` and `)` | 5 | -5 |
| Has a dash in place of its whole part | `Fr. –.50` where the prefix is `Fr. ` | -0.50 | A price under one franc |

Typing has two such limits.

- Digits run on after a refused separator, so typing `12.50` gives 1250 where dots group or there are no places. Your program should show the refusal.
- A typed comma is the point wherever commas don't group, so where apostrophes group and there are three places, typing `1,234` gives 1.234.

## What's proved

These hold for every call that returns. The *entry* is the number as plain text, with no group separators or affixes.

**Options**
- A field has the range, step, format, places and speeds of its options, and no call changes them.

**The caret and the value**
- Up to its suffix, the view shows just the entry's digits, and the same ones lie before the caret and before the anchor, in every format.
- Each end of a click or a drag keeps the digits that lie before it in the view.
- Arrows, Home and End move the caret through the entry as in a text box, and with Shift they leave the anchor. A deletion takes out just the selection, or what that motion would pass over.
- The value is exactly the number that the entry spells, and there is one exactly when the entry has a digit.

**Typing and pasting**
- The range never blocks an edit. A digit from 0 to 9, `-`, the decimal separator or a paste's reading replaces the selection whenever that leaves the start of a number that fits the places.
- Dropping zeros never changes the number. If a paste or a picked reading is taken, the value is exactly what the reading spells along with the rest of the entry. With no places, a point at the very end of the reading isn't counted.
- A number that's given to `set_value`, or picked in place of the whole entry, becomes the value with its sign. It can only be refused if it has more places than the field.
- A refused key, paste or `set_value` changes nothing.

**A paste's sign.** A sign here is a plus, an opening bracket or any of `-`, `−`, `–` and `－`. These are proved for a field that has none of those among its affixes and separators.
- If a paste with a minus or a bracket is taken, the entry then starts with a minus. If one with a plus is taken, it doesn't.
- A paste with two signs is refused as not a number.
- Where the entry's minus isn't selected, a paste with a sign is refused, with no readings.

**Doubtful pastes.** These are proved of a paste once it has been split into its sign, digits and marks. Splitting it is only tested.
- A paste like `1.234` or `1,234` is never taken as a fraction. That's one to three digits that don't start with 0, a `.` or `,`, and three more digits. It can only be taken as a whole number where that mark groups and there are fewer than three places.
- A paste like `1000,000` is never taken as a fraction where commas group. Its only mark is the field's group separator, with more than zeros before it and three or more digits after it.
- In an empty field that groups with `.` or `,`, such a paste is read as a whole number, or else refused with that number and the fraction, both with its sign. The one exception is next.
- A paste that may be a price, like `100,-`, is never taken. If it's refused with readings, they're a number that isn't negative and then its negative.
- A paste like `$.50` is refused as not a number if any digit would stay in the entry.

**Committing and stepping**
- Committing leaves a number that's in range unchanged. It moves any other to the nearest limit, and says so.
- `step` moves the number by exactly that many steps, or to the nearest limit if that would be out of range. So does `tick`, with all the steps that have come due.
- A *plain hold* is a `press` while no button is held, then only ticks that are no later than the release, and then `release(now)`. It takes one step and then every repeat that the speeds give, up to a limit, whatever the ticks were. See [proved.stet](proved.stet).

**Undo, redo and revert**
- An edit, a step, a revert or any call of a plain hold is a change exactly if it alters the entry's text. Otherwise it leaves undo, redo and any run as they were. A commit is a change exactly if it clamps.
- A change drops what could be redone. Unless it goes on with a run of its own kind, it saves the text, caret and selection from just before it. The latest 100 are kept.
- A commit ends a run, and so do an undo, a redo and a move that takes the caret or the selection somewhere else.
- `undo` brings back just what the latest change saved, so it takes back a whole run of keys, or a whole plain hold that moved the number. `redo` brings back the view from just before the undo, even if the caret has moved since.
- `revert` brings back the text that the last commit or load left, or an empty field if there has been neither, with the caret at its end and nothing selected.
- Each of `undo`, `redo` and `revert` returns what its `can_` call said. If that's false it changes nothing, and otherwise it ends a hold.
- Two fields with the same options are identical once they've loaded the same value, or been cleared, so nothing from before a load can come back.

## What's only tested

Generated sessions of every kind of call, with varied options, are compared with a plain model after each event. Pastes are compared with another model, which writes their digits in each notation. Those and the other tests are all that check the following.

- Which readings a paste has and which are offered, beyond what's said above. That covers lost group separators, punctuation, dots after a currency, hidden characters, and a field's own text that's cut outside its affixes and pasted back.
- Which characters are a paste's sign. That covers a minus after the number, brackets, a dash in another cell, affixes such as `,-` that look like a sign, and that a paste with no sign stays positive.
- That the view shows the entry's minus and decimal separator at all, where they and the group separators and affixes are written, and which side of the sign or the decimal separator a click lands on.
- Other keys, such as another script's digits and points, and which refusal is given.
- When zeros make way for a digit, and that a paste isn't refused just for its spare zeros.
- How a finished number is tidied, and where the caret goes after a commit or a step.
- `next_tick`, that an edit or a commit ends a hold, and pressing the other button during one.
- Which options `Field.new` accepts, and the conversions to and from your own Decimals.
- That no call panics. Some indexes and sizes are checked at run time.
