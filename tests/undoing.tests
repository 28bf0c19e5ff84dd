import numberfield { Field, Options }
import ./helpers {
  amount, at, dollars, expect_to_ask, german, loaded, shown, tick_regularly, typed,
}

const price = Options { format: dollars }

fn type_keys(edit field: Field, keys: Str) {
  for key in keys.chars { field.type_key(key) }
}

// Returns what each undo would show, until there's nothing left to undo.
fn undos(take field: Field) -> List<Text> {
  var seen = List<Text>()
  while field.undo() { seen.push(shown(field)) }
  seen
}

test "undo brings back a selection that was typed over, and redo what was typed" {
  var field = loaded("1250")
  field.select_all()
  type_keys(edit field, "99.5")
  expect field.undo() and shown(field) == "$[1,250.00]"
  expect not field.can_undo() and not field.undo()
  expect field.redo() and shown(field) == "$99.5|"
  expect not field.can_redo() and not field.redo()
}

test "a run of keys is one change, and so is a run of deletions" {
  var field = typed("12", price)
  expect field.type_key('x') fails :unexpected_key(_)
  type_keys(edit field, "345")
  field.delete(:left)
  field.delete(:left)
  field.type_key('9')
  expect shown(field) == "$1,239|"
  for expected in ["$123|", "$12,345|", "|"] { expect field.undo() and shown(field) == expected }

  // Only a change drops what could have been redone.
  expect field.redo() and shown(field) == "$12,345|"
  field.move(:left)
  expect field.type_key('x') fails :unexpected_key(_)
  expect field.can_redo()
  field.type_key('7')
  expect shown(field) == "$123,47|5" and not field.can_redo()
}

test "deletions in both directions are one run" {
  var field = loaded("1234")
  field.select(4, 4)
  field.delete(:left)
  field.delete(:right)
  expect shown(field) == "$1|4.00" and undos(field) == ["$1,2|34.00"]
}

test "a run ends when the caret goes somewhere else, even if it comes back" {
  var field = typed("12", price)
  field.move(:left)
  field.move(:right)
  field.type_key('3')
  expect undos(field) == ["$12|", "|"]
}

type Idle = arrow | click | delete | release | step | press

test "a call that leaves the text and the caret alone doesn't break a run" {
  var field = typed("9", Options { ..price, pads_fraction: false, max: "9" })
  match each(Idle.all) {
    :arrow => field.move(:right)
    :click => field.select(99, 99)
    :delete => field.delete(:right)
    :release => field.release(at(1s))
    :step => field.step(:up)
    :press => field.press(:up, at(0s))
  }

  field.type_key('5')
  expect shown(field) == "$95|" and undos(field) == ["|"]
}

test "ticks, a separator that steps over and a refused load don't break a run" {
  var field = loaded("12")
  field.select(3, 3)
  expect shown(field) == "$12|.00"
  for key in "3.5".chars {
    field.type_key(key)
    field.tick(at(1s))
  }

  expect shown(field) == "$123.5|0"
  expect field.set_value(amount("1.234")) fails :too_many_places
  expect field.undo() and shown(field) == "$12|.00"
  field.set_value(amount("12"))
  expect not (field.can_undo() or field.can_redo() or field.can_revert())
  expect not (field.undo() or field.redo() or field.revert())
}

test "a key that leaves the text as it was isn't a change" {
  var field = loaded("12")
  field.select(3, 3)
  type_keys(edit field, ".0")
  expect shown(field) == "$12.0|0" and not field.can_undo()
  field.type_key('5')
  expect undos(field) == ["$12.0|0"]
}

test "a run that ends with the text it began with is still a change" {
  var field = loaded("7")
  field.select_all()
  type_keys(edit field, "7.00")
  expect shown(field) == "$7.00|" and field.can_undo()
  expect undos(field) == ["$[7.00]"]
}

test "redo shows what was there before the undo, and is itself a new change" {
  var field = typed("12", price)
  field.step(:up)
  field.select_all()
  field.undo()
  field.move(:start)
  expect field.redo() and shown(field) == "$[13.00]"
  expect undos(field) == ["$|12", "|"]
}

test "a run doesn't go on after a redo" {
  var field = typed("12", price)
  field.undo()
  field.redo()
  field.type_key('3')
  expect undos(field) == ["$12|", "|"]
}

test "each paste, picked reading and step is a change of its own" {
  var field = typed("1", price)
  field.paste("2")
  field.paste("3")
  field.paste_amount(amount("4"))
  field.step(:up, 10)
  field.step(:up)
  expect undos(field) == ["$1,244|.00", "$1,234|", "$123|", "$12|", "$1|", "|"]
}

test "a paste that's refused leaves nothing to undo" {
  var field = loaded("5.25")
  field.select(2, 5)
  expect field.paste("$.50") fails :not_a_number
  expect shown(field) == "$5[.25]" and not field.can_undo()
  field.paste(".50")
  expect shown(field) == "$5.50|"
  expect field.undo() and shown(field) == "$5[.25]"
  field.select_all()
  expect_to_ask(field, "$.50", "50", "0.50")
}

test "a commit that clamps can be undone, and a revert still goes back to it" {
  var field = typed("5000", Options { ..price, max: "1000" })
  _ = field.commit()
  expect shown(field) == "$1,000|.00"
  expect field.undo() and shown(field) == "$5,000|" and field.value() == amount("5000.00")
  expect field.revert() and shown(field) == "$1,000.00|"
  expect not field.can_revert() and not field.revert()
  expect field.undo() and shown(field) == "$5,000|"
}

test "a commit that tidies or clears isn't a change" {
  var field = typed("12.5", price)
  _ = field.commit()
  expect shown(field) == "$12.5|0"
  expect field.undo() and shown(field) == "|"
  expect field.commit() == :empty and not field.can_undo()
  expect field.redo() and shown(field) == "$12.5|0"
  expect field.revert() and shown(field) == "|"
}

test "a commit ends a run, and one that clears the entry isn't a load" {
  var field = loaded("5")
  field.select_all()
  field.type_key('-')
  expect field.commit() == :empty
  field.type_key('7')
  expect undos(field) == ["|", "$[5.00]"]
}

test "one undo takes back a whole hold, on a slow machine as on a fast one" {
  var field = loaded("10")
  field.press(:up, at(0s))
  tick_regularly(edit field, each(16ms, 1m), 3.9s)
  field.release(at(3.9s))
  expect shown(field) == "$242.00|" and undos(field) == ["$10.00|"]
}

test "a commit during a hold drops the steps that were due, and a revert goes back to it" {
  var field = loaded("10")
  field.press(:up, at(0s))
  expect field.commit() == :accepted(amount("11.00"))
  field.release(at(1s))
  expect shown(field) == "$11.00|"
  expect field.undo() and shown(field) == "$10.00|"
  expect field.revert() and shown(field) == "$11.00|"
}

test "undo ends a hold with no more steps" {
  var field = loaded("10")
  field.press(:up, at(0s))
  field.tick(at(1s))
  expect shown(field) == "$18.00|"
  expect field.undo() and shown(field) == "$10.00|"
  field.tick(at(2s))
  field.release(at(3.9s))
  expect shown(field) == "$10.00|"
  expect field.redo() and shown(field) == "$18.00|"
}

test "redo ends a hold with no more steps, after a press that a limit stopped" {
  var field = loaded("10", Options { ..price, max: "10" })
  field.step(:down, 5)
  field.undo()
  field.press(:up, at(0s))
  expect field.redo() and field.next_tick() is none
  field.release(at(1s))
  expect shown(field) == "$5.00|"
}

test "an undo or a redo with nothing to do leaves a hold and its change to go on" {
  var field = loaded("10")
  field.press(:up, at(0s))
  expect not field.redo()
  field.release(at(1s))
  expect shown(field) == "$18.00|" and undos(field) == ["$10.00|"]

  field = loaded("10", Options { ..price, max: "10" })
  field.press(:up, at(0s))
  expect not field.undo() and field.next_tick() == at(400ms)
}

test "each hold is a change, with the steps that were due when the other button was pressed" {
  var field = loaded("10")
  field.press(:up, at(0s))
  tick_regularly(edit field, each(16ms, 1m), 1s)
  field.press(:up, at(1s))
  field.press(:down, at(1s))
  field.release(at(2s))
  field.press(:down, at(3s))
  expect shown(field) == "$9.00|" and undos(field) == ["$10.00|", "$18.00|", "$10.00|"]
}

test "after a step or a move, the rest of a hold is a new change" {
  var field = loaded("10")
  field.press(:up, at(0s))
  field.step(:up, 100)
  field.tick(at(400ms))
  field.move(:left)
  field.tick(at(500ms))
  field.tick(at(600ms))
  expect undos(field) == ["$112.0|0", "$111.00|", "$11.00|", "$10.00|"]
}

test "a load forgets what could be redone, unless it's refused" {
  var field = typed("12", price)
  field.undo()
  expect field.set_value(amount("1.234")) fails :too_many_places
  expect field.can_redo()
  if each(true, false) { field.set_value(amount("12")) } else { field.clear() }
  expect not field.can_redo() and not field.redo()
}

test "a load forgets what could be undone, even if the number is the same" {
  var field = typed("12", Options { ..price, pads_fraction: false })
  if each(true, false) { field.set_value(amount("12")) } else { field.clear() }
  expect not field.can_undo() and not field.undo()

  // The run from before the load is over too.
  before = shown(field)
  field.type_key('3')
  expect undos(field) == [before]
}

test "with no commit or load, a revert empties the field" {
  var field = typed("12", price)
  field.step(:up)
  expect field.revert() and shown(field) == "|"
  expect undos(field) == ["$13|.00", "$12|", "|"]
}

test "a revert goes back to a load that's out of range, and leaves the caret before the suffix" {
  var field = loaded("5000", Options { format: german, max: "1000" })
  field.step(:down)
  field.select_all()
  expect field.set_value(amount("1.234")) fails :too_many_places
  expect field.revert() and shown(field) == "5.000,00| €"
}

test "a revert goes by the text and not the number, and drops what could be redone" {
  var field = loaded("12")
  field.delete(:left)
  field.paste("5")
  field.undo()
  expect shown(field) == "$12.0|" and field.revert() and not field.can_redo()
}

test "a revert with nothing to do leaves the selection and what could be redone" {
  var field = loaded("12")
  field.select_all()
  field.type_key('3')
  field.undo()
  expect not field.revert() and shown(field) == "$[12.00]" and field.can_redo()
}

test "the latest 100 changes are kept" {
  var field = loaded("0")
  for _ in 0..101 { field.step(:up) }
  for _ in 0..100 { expect field.undo() }
  expect shown(field) == "$1.00|" and not field.undo()

  var redone = copy field
  for _ in 0..100 { expect redone.redo() }
  expect shown(redone) == "$101.00|" and not redone.redo()
  expect field.revert() and shown(field) == "$0.00|"
}
