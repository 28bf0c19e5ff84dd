// Rules about several calls. This file is only here for its proofs, and users can't import it.

import ./numberfield { Amount, Direction, Field, Motion }
import ./src/pace { steps_only_grow }

// A held button goes as far on a slow machine as on a fast one. Where it ends depends on how long
// it was held, and not on the ticks, which may be rare, repeated or out of order.
pub fn hold_button(
  edit field: Field,
  direction: Direction,
  pressed_at: MonotonicTime,
  ticks: [MonotonicTime],
  released_at: MonotonicTime,
) {
  require field.hold is none, every now in ticks { now <= released_at }

  spec before = old field
  spec held_for = released_at - pressed_at

  claim field.entry.has_number() and field.hold is none
  claim field.entry.units() == units_after_holding(before, direction, held_for)

  // If it moved the number, it's one change, which began with what was there before the press.
  claim if not before.entry.has_number() or field.entry.units() != before.entry.units() {
    field.history.adds_change(before.history, before.entry)
  }

  field.press(direction, pressed_at)
  spec has_changed = field.entry.symbols != before.entry.symbols
  proof steps_only_grow(before.pace, 0s, held_for)
  for now in ticks {
    invariant is_on_course(field, before, direction, pressed_at, held_for)
    invariant if has_changed {
      field.history.adds_change(before.history, before.entry)
        and field.history.run is some(:press | :repeat)
    }

    proof steps_only_grow(before.pace, now - pressed_at, held_for)
    field.tick(now)
  }

  // The steps that are still owed make up the whole distance. Saying so keeps the proof quick.
  prove if field.hold is some(hold) {
    owed = before.pace.steps_due(held_for) - before.pace.steps_due(hold.counted)
    field.units_stepped(direction, owed) == units_unlimited(before, direction, held_for)
  }

  field.release(released_at)
}

spec fn units_after_holding(before: Field, direction: Direction, held_for: Duration) -> Int {
  clamped(before, units_unlimited(before, direction, held_for))
}

// The press takes one step, which ends in range, and the repeats go on from there.
spec fn units_unlimited(before: Field, direction: Direction, held_for: Duration) -> Int {
  pressed = clamped(before, before.units_stepped(direction, 1))
  distance = before.pace.steps_due(held_for) * before.step_units.value()
  if direction is :up { pressed + distance } else { pressed - distance }
}

spec fn clamped(field: Field, units: Int) -> Int {
  if field.range.min is some(low) and units < low.value() { return low.value() }
  if field.range.max is some(high) and units > high.value() { return high.value() }
  units
}

// The hold has taken just the steps that it has counted, or else a limit has already ended it.
spec fn is_on_course(
  field: Field,
  before: Field,
  direction: Direction,
  pressed_at: MonotonicTime,
  held_for: Duration,
) -> Bool {
  if not field.entry.has_number() { return false }
  units = field.entry.units()
  hold = field.hold else return units == units_after_holding(before, direction, held_for)
  hold.direction == direction
    and hold.pressed_at == pressed_at
    and before.pace.steps_due(hold.counted) <= before.pace.steps_due(held_for)
    and units == units_unlimited(before, direction, hold.counted)
    and before.range.has(units)
}

// One undo shows exactly what I saw before a run of keys, whichever of the later ones were refused.
// Returns false if the first key starts no run, since it leaves the text alone.
pub fn undo_typing(edit field: Field, first: Char, rest: [Char]) -> Bool {
  require field.history.run != :key

  spec before = old field

  claim if result { field.view() == before.view() }

  text = field.entry.symbols
  field.type_key(first) catch _ {}
  if field.entry.symbols == text { return false }
  for key in rest {
    invariant field.history.adds_change(before.history, before.entry) and field.history.run == :key

    field.type_key(key) catch _ {}
  }

  field.undo()
  true
}

// Redo shows exactly what I saw before the undo, wherever I've moved the caret since.
pub fn undo_and_redo(edit field: Field, motions: [(Motion, Bool)]) {
  require field.can_undo()

  spec before = old field

  claim field.view() == before.view()

  field.undo()
  for (motion, is_selecting) in motions { field.move(motion, is_selecting) }

  field.redo()
}

// Two fields with the same options are the same once they've loaded the same record, whatever was
// done in each. So no later call can bring back anything from before a load.
pub fn load_both(edit a: Field, edit b: Field, value: Amount?) {
  proved require a.has_options_of(b)

  claim if succeeds { identical(a, b) }

  if value is some(number) {
    a.set_value(number)
    b.set_value(number)
  } else {
    a.clear()
    b.clear()
  }
}
