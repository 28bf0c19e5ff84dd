# numberfield

A Stet package that edits a decimal number while separators and affixes rearrange around the caret. You pass in keys, pastes and stepper buttons, and get back the text, the caret and an exact value. It draws nothing and reads no clock, so it fits any user interface.

Add it with `stet add PATH/TO/THIS/FOLDER ui/numberfield`.

```stet
import ui/numberfield { Field, Format, Options }

fn main() {
  var field = Field.new(Options { format: Format { prefix: "$" }, min: "50", step: "0.25" })
  for key in "1234.5".chars {
    field.type_key(key) catch refusal { Console.print("{refusal}") }
  }

  view = field.view()
  Console.print("{view.text} with the caret at {view.caret}")  // $1,234.5 with the caret at 8

  field.select_all()
  field.paste("1.500") catch refusal { Console.print("{refusal}") }  // that could be 1500 or 1.500

  field.step(:up)
  match field.commit() {
    :accepted(value) => Console.print("saving {value}")  // saving 1234.75
    :clamped(limit, typed) => Console.print("{typed} is out of range, so it's now {limit}")
    :empty => Console.print("enter a price")
  }
}
```

[demo/main.stet](demo/main.stet) is a longer session, with a held button, undo, redo and Escape. Run it with `stet run demo/main.stet`.

## Calls

| When | Call |
|-|-|
| A character is typed | `type_key(key)` |
| Backspace, Delete | `delete(:left)`, `delete(:right)` |
| Arrows, Home, End | `move(:left)`, `:right`, `:start` or `:end`, with `is_selecting: true` for Shift |
| A click or a drag | `select(anchor, caret)`, `select_all()` |
| A paste | `paste(text)`. If it fails with `:ambiguous(a, b)`, show both, and give the user's choice to `paste_amount` |
| One step, or a page of them | `step(:up)`, `step(:down, 10)` |
| A stepper button is held | `press(:up, now)`, then `tick(now)` on each frame or at `next_tick()`, then `release(now)` |
| Enter, or focus leaves | `commit()` |
| Undo, Redo, Escape | `undo()`, `redo()`, `revert()`. `can_undo()`, `can_redo()` and `can_revert()` say beforehand whether each has anything to do |
| Loading another record | `set_value(amount)`, `clear()` |
| After any of those | `view()`, which has `text`, `caret`, `anchor` and `value` |

The caret and the anchor are byte offsets into the text, so `view.text[..view.caret]` is what lies before the caret. `value` is none for an entry with no digit, such as a lone minus, and may be out of range until it's committed.

For a held button to go as far on a slow machine as on a fast one, give `press` and `release` the times of the events themselves, and don't tick with a time later than an event that you haven't passed in yet. `release(now)` takes the steps that came due after the last tick. A plain `release()` drops them, which suits a canceled gesture. So do an edit and a commit, and `step` goes ahead of them, so if one of those comes during a hold, call `tick(now)` before it.

A value is an `Amount`, an exact decimal of any size. `amount.to<Usd>()` and `Amount.of(price)` convert to and from your own Decimal types, and `"{amount}"` and `Amount.read(text)` to and from plain text. `==` compares the places too, so 1.5 isn't equal to 1.50.

## Undo, redo and Escape

The field rewrites its text, so turn the text box's own undo off, and pass these on instead. Each call returns whether it did anything, and none of them commits.

```stet
type Shortcut = undo | redo | escape

// Returns true if the dialog should close, which is on an Escape that the field didn't use.
fn on_shortcut(edit field: Field, shortcut: Shortcut) -> Bool {
  match shortcut {
    :undo => field.undo()
    :redo => field.redo()
    :escape => return not field.revert()
  }

  false
}

data Controls { is_undo_enabled: Bool, is_redo_enabled: Bool, is_edited: Bool }

// Draw these with the view, after each event.
fn controls(field: Field) -> Controls {
  Controls {
    is_undo_enabled: field.can_undo(),
    is_redo_enabled: field.can_redo(),
    is_edited: field.can_revert(),
  }
}
```

`undo` takes back the latest of up to 100 changes, with its caret and selection. A run of keys, a run of deletions or a held button is one change. `revert` goes back to the text that the last commit or load left, and can itself be undone. [NOTES.md](NOTES.md) has the exact rules.

`set_value` and `clear` mean that the field now shows another record, so they forget all that could be undone or redone. Don't call `set_value` to hand the field back the value that it has just committed.

## Options

| Option | Default | Meaning |
|-|-|-|
| `format.decimal_separator`, `format.group_separator` | `'.'`, `','` | |
| `format.group_sizes` | `[3]` | From the right, and the last repeats. `[3, 2]` writes 12,34,567, and `[]` doesn't group |
| `format.prefix`, `format.suffix` | `""` | |
| `format.minus_follows_prefix` | `false` | `€ -5` in place of `-€ 5` |
| `places` | `2` | The most digits after the decimal separator |
| `pads_fraction` | `true` | Whether a finished number shows as 1.50 or as 1.5 |
| `min`, `max`, `step` | none, none, `"1"` | Plain text, such as `"-1000.5"` |
| `speeds` | Repeats after 0.4 s, and speeds up at 1.5, 3 and 6 s | A list of `Speed { after, interval, steps }` |

`Field.new` fails if the options contradict each other, or if a separator or an affix looks like more of the number's digits.

## Pasting a negative amount

Round brackets around the number, or a minus after it, mean the same as a minus before it. The field's own prefix and suffix may be inside or outside the brackets, and the minus may come before or after the suffix.

| The paste | The answer |
|-|-|
| `(1,234.50)`, `($1,234.50)`, `$ ( 1,234.50 )` | `-$1,234.50` |
| `1,234.50-`, `$1,234.50 -` | `-$1,234.50` |
| `(-5)`, `(5)-`, `+5-`, `5+`, `(5`, `((5))` | Refused as not a number |
| `-<tab>1,234.50`, `-$<tab>5`, `1,234.50<line break>-` | Refused as not a number, since a spreadsheet shows a zero in another cell as a dash |
| `100,-`, `100.-` | Refused with 100 and -100, since that's also how a price with no cents is written |
| `1.234,-` | Refused with 1234 and -1234, since a mark just before such a dash is the point |

Where the entry's own minus isn't selected, as in `-$[5.00]`, a paste with a sign is refused with `:misplaced_minus`, even if the sign is a plus. A paste with no sign goes in after the minus.

A dash or a bracket in the field's own affix isn't a sign, so with the suffix `,-`, `100,-` is just 100. One more minus after that suffix asks, so `100,--` is refused with 100 and -100. If the digits are in doubt too, it's refused as not a number.

## Pastes that are taken without asking

No rule can know what every writer meant. These pastes are taken, though a person might have meant something else. Unless a row says otherwise, the field is empty, and has the prefix `$`, commas in threes and two places.

| The paste | Example | Taken as | Might have meant |
|-|-|-|-|
| Is grouped as the field groups, and as a fraction would have more places than the field | `1,500` | 1500 | A German's 1.5 |
| Has the field's group separator as its only mark, with one or two digits after it | `1000,50` | 1000.50 | 100050 |
| Has only zeros before that mark | `0,500` | 0.50 | The end of 100,500 |
| Has one mark that isn't the field's group separator, where no known grouping would put it | `1000.000`, or `1500,000` where dots or spaces group | 1000, 1500 | A million, or a million and a half |
| Has two kinds of mark, so that the last is read as the point | `1 000,000` | 1000 | A million |
| Starts with a dot that isn't right after the prefix, or is in a field with no prefix | `.50`, `$ .50`, `$-.50`, `$(.50)` | 0.50, or -0.50 | 50, or -50 |
| Starts with a prefix that itself ends in a dot | `Rs.500` where the prefix is `Rs.` | 500 | 0.500 |
| Is a list that looks like one grouped number | `100 200`, `100,200,300` | 100200, 100200300 | Several numbers |
| Has the field's own affixes, and they look like a sign | `5-` where the suffix is `-`, or `(5)` where the affixes are `(` and `)` | 5 | -5 |

## Limits

No rule can settle these.

- `Fr. –.50` is taken as -0.50 where the prefix is `Fr. `, though it may be a price under one franc.
- Digits run on after a refused separator, so typing `12.50` gives 1250 where dots group or there are no places. A program should show the refusal.
- A typed comma is the point wherever commas don't group, so where apostrophes group and there are three places, typing `1,234` gives 1.234.
- Text that's cut from inside the prefix, such as `.500` from `Rs.500`, can come back as another number. The selection that `view()` returns never starts there.

## What's proved

These hold for every call that returns. The *entry* is the number as plain text, with no group separators or affixes.

**Options**
- A field that `Field.new` returns has the range, step, format, places and speeds of its options, and no call changes them.

**The caret and the value**
- Up to its suffix, the view shows just the entry's digits, and the same ones lie before the caret and before the anchor, in every format.
- Each end of a click or a drag keeps the digits that lie before it in the view.
- Arrows, Home and End move the caret through the entry as in a text box, and with Shift they leave the anchor. A deletion takes out just the selection, or what that motion would pass over.
- The value is exactly the number that the entry spells, and there is one exactly when the entry has a digit.

**Typing and pasting**
- Whatever the range is, and wherever the caret is, a digit from 0 to 9, `-` or the decimal separator replaces the selection if that leaves the start of a number that fits the places. So does a paste, once its reading is known.
- Dropping zeros never changes the number. If a paste or a picked reading is taken, the value is exactly what its reading spells along with the rest of the entry. With no places, a point at the very end of the reading isn't counted.
- A reading that's picked in place of the whole entry becomes the value, with its sign, or is refused. It's taken if it has no more places than the field. The same goes for `set_value`.
- A refused key, paste or `set_value` changes nothing.

**A paste's sign**
- If a paste with a minus or an opening bracket is taken, the entry then starts with a minus. A minus is any of `-`, `−`, `–` and `－`.
- If a paste with a plus is taken, the entry then doesn't start with a minus.
- A paste with two signs is refused as not a number. Each plus, minus and opening bracket counts as one.
- Where the entry's minus isn't selected, a paste with a sign is refused, with no readings.

These are proved in full only if the field's own affixes and separators have none of those characters. With a suffix such as `,-`, its dash isn't counted, and a paste that leaves the suffix out is only tested. None of them says that a minus was meant as the number's sign, or that a paste with no sign stays positive.

**Doubtful pastes**

These are proved of a paste that has already been split into its sign, digits and marks. Splitting it, and seeing whether digits stay in the entry beside it, are only tested. They take it that a paste with a sign isn't going in beside the entry's own minus.

- A paste like `1.234` or `1,234` is never read as a fraction unasked. That's one to three digits that don't start with 0, a `.` or `,`, and three more digits. It's refused as ambiguous, unless the mark is the field's group separator and the field has fewer than three places, or it's a price as below.
- Nor is a paste like `1000,000` where commas group. Its only mark is the field's group separator, with more than zeros before it and three or more digits after it. If that mark is `.` or `,`, no digits stay in the entry and it isn't a price as below, it's either read as a whole number, or refused with that number and the fraction, both with its sign.
- A price like `100,-`, or one with a minus after a suffix that ends in a dash, is never taken. It's refused as not a number, or with a number that isn't negative and then its negative.
- Beside digits that stay in the entry, a paste like `$.50`, whose dot may belong to the prefix, is refused as not a number.

**Committing and stepping**
- Committing leaves a number that's in range unchanged. It moves any other to the nearest limit, and says so.
- `step` moves the number by exactly that many steps, or to the nearest limit if that would be out of range. So does `tick`, with all the steps that have come due.
- How far a held button goes depends on how long it was held, and not on the ticks. It takes one step and then every repeat that the speeds give, up to a limit. That's proved for a `press` while no button is held, then only ticks, none later than the release, and then `release(now)`. See [proved.stet](proved.stet).

**Undo, redo and revert**
- A key, a deletion, a paste, a picked reading, a step, a tick, a release, a revert, or a press while no button is held, is a change exactly if it alters the entry's text. If it doesn't, it leaves undo and redo as they were, and doesn't end a run.
- A change drops what could be redone. Unless it goes on with a run of its own kind, it saves the text, caret and selection from just before it, for `undo`. The latest 100 are kept.
- A commit is a change exactly if it clamps. It ends a run, and so do an undo, a redo and a move that takes the caret or the selection somewhere else.
- `undo` brings back just what the latest change saved, so after a run of keys the view is the same as before the first that altered the text. `redo` brings back the view from just before the undo, even if the caret has moved since.
- If a hold like the one above moves the number, it's one change, which saved what was there before the press, whatever the ticks were.
- `revert` brings back the text that the last commit or load left, or an empty field if there has been neither, with the caret at its end and nothing selected.
- Each of `undo`, `redo` and `revert` returns what its `can_` call said. If that's false it changes nothing, and otherwise it ends a hold.
- Two fields with the same options are identical once they've loaded the same value, or been cleared, so nothing from before a load can come back.

## What's only tested

- Which readings any other paste has, and so which are refused as ambiguous. Apart from what's said above of `1000,000` and of prices, that goes for the two readings that are shown too, and their signs. Pastes are compared with a model that writes their digits in each notation, on a grid of short texts with one or two marks and on generated longer ones.
- That brackets or a minus after the number get the answer that a leading minus would, that `100,-` and the like ask and offer the right price, and that a plus after the number or a bracket without its partner is refused.
- That a dash in another cell or on another line is never taken for the sign.
- That a paste isn't misread for a missing group separator, punctuation after it, a dot after its currency or a hidden character, and that a part of the field's text that's cut outside its affixes and pasted back is refused or gives the same number.
- That the view shows the entry's minus and decimal separator at all, where they and the group separators and affixes are written, and which side of the sign or the decimal separator a click lands on.
- Other keys, such as another script's digits and points, which refusal is given, when zeros make way for a digit, and that a paste isn't refused just for its spare zeros.
- How a finished number is tidied, and where the caret goes after a commit or a step.
- `next_tick`, and that an edit or a commit ends a hold.
- Pressing the other button during a hold: that it takes the steps that were due, as part of the first hold's change, and then starts a hold and a change of its own.
- Which options `Field.new` accepts, and the conversions to and from your own Decimals.
- That no call panics. Some indexes and sizes are checked at run time.

Generated sessions of every kind of call, with varied formats, places, ranges, steps and speeds, are compared with a plain model after each event.
