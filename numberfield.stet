// Edits a decimal number while separators and affixes rearrange around the caret.
//
// Describe a Field once, pass it what the user does, and draw its view after each event. It draws
// nothing and reads no clock, so it fits any user interface.

pub module

import big { Integer }
import ./src/amount
import ./src/entry { Entry }
import ./src/format { is_minus }
import ./src/history { Cause, History }
import ./src/layout { lay_out, offset_keeps_digits }
import ./src/meaning { digits_in }
import ./src/options { is_range_of, is_step_of, range_of, step_of }
import ./src/pace { Pace }
import ./src/paste { read_paste }
import ./src/range { Range }
import ./src/refusal
import ./src/signs { has_minus, has_plus, has_sign, has_two_signs }

pub type Amount = amount.Amount
pub type Format = format.Format
pub type FormatError = format.FormatError
pub type Motion = entry.Motion
pub type Options = options.Options
pub type OptionsError = options.OptionsError
pub type Refusal = refusal.Refusal
pub type Speed = pace.Speed

pub type Field {
  format: Format,
  pads_fraction: Bool,
  internal readonly range: Range,
  internal readonly step_units: Integer,
  internal readonly pace: Pace,
  internal readonly entry: Entry,
  internal readonly hold: Hold? = none,
  internal readonly history: History,

  // The entry as the last commit or load left it, which is what a revert goes back to.
  internal readonly settled: Entry,
}
  claim @format.adds_no_digits() and not is_minus(@format.decimal_separator)
  claim @step_units.value() > 0
  claim @history.has_places(@entry.places) and @settled.places == @entry.places

  // The range, the step, the format, the places and the speeds stay as the options gave them.
  claim every method { @has_options_of(old self) }

  // Only a commit or a load alters what a revert goes back to.
  claim every pub method except [commit, set_value, clear] { @settled == old @settled }

// A stepper button that's down. Its repeats have been taken up to `counted` after it was pressed.
internal data Hold { direction: Direction, pressed_at: MonotonicTime, counted: Duration = 0s }

// What to draw. The caret and the anchor are byte offsets into the text, and what's between them is
// selected. There's a value as soon as there's a digit.
pub data View { text: Text, caret: Size, anchor: Size, value: Amount? }

// How a commit ended. `:clamped` holds the limit that the field now shows, and then what was typed.
pub type Commit = empty | accepted(Amount) | clamped(Amount, Amount)

pub table Direction | sign: Int {
  up                | 1
  down              | -1
}

// Returns an empty field.
pub fn Field.new(options: Options = Options {}) -> Field fails OptionsError {
  claim if succeeds {
    result.format == options.format
      and result.pads_fraction == options.pads_fraction
      and result.pace.speeds == options.speeds
      and result.entry.places == options.places
  }

  claim if succeeds {
    is_range_of(result.range, options) and is_step_of(result.step_units, options)
  }

  claim if succeeds { result.entry.symbols.is_empty() and result.is_just_loaded() }

  if options.format.problem() is some(problem) { fail :bad_format(problem) }
  Field {
    format: options.format,
    pads_fraction: options.pads_fraction,
    range: range_of(options),
    step_units: step_of(options),
    pace: Pace.from_speeds(options.speeds) else fail :bad_speeds,
    entry: Entry.new(options.places),
    history: History.new(),
    settled: Entry.new(options.places),
  }
}

pub fn Field.view(self) -> View {
  // Regrouping never changes which digits lie before the caret, or before the anchor.
  claim digits_in(result.text.bytes[..result.caret])
    == digits_in(@entry.symbols.bytes[..@entry.caret])
  claim digits_in(result.text.bytes[..result.anchor])
    == digits_in(@entry.symbols.bytes[..@entry.anchor])

  // All of the entry's digits are shown, and the value is the number that they spell.
  claim @digits_before(result.text, result.text.size) == digits_in(@entry.symbols)
  claim result.value == @value()

  shown = lay_out(@entry, @format)
  (caret, anchor) = (shown.stops[@entry.caret], shown.stops[@entry.anchor])
  View { text: shown.text, caret, anchor, value: @value() }
}

// Returns exactly the number that's shown, or none if there's no digit yet. Until it's committed,
// it may be out of range.
pub fn Field.value(self) -> Amount? {
  claim (result is not none) == @entry.has_number()
  claim if result is some(value) { @entry.spells(value) }

  @entry.value()
}

// Types a digit of any script, a minus or the decimal separator, in place of the selection.
pub fn Field.type_key(edit self, key: Char) fails Refusal {
  spec before = old @entry

  // Whatever the range is, and wherever the caret is, a key that leaves the start of a number is
  // taken.
  claim every next: u8 {
    if @is_key_for(key, next) and before.has_room_for([next]) {
      succeeds and @entry.is_after_inserting(before, [next])
    }
  }

  claim if fails { identical(self, old self) }
  claim @has_recorded(old self, :key)

  symbol = @format.symbol_for(key) else fail :unexpected_key(key)
  earlier = @entry
  @entry.type_symbol(symbol)
  @history.record(earlier, @entry, :key)
  @hold = none
}

// Pastes a number in place of the selection. It may have another country's separators, but if it
// could mean two numbers, it's refused with both. "(5)" and "5-" both mean -5.
pub fn Field.paste(edit self, text: Str) fails Refusal {
  spec before = old @entry

  // A negative amount never loses its sign, and a paste with two signs is never taken.
  claim if has_minus(text, @format) and succeeds { @entry.symbols.starts_with("-") }
  claim if has_two_signs(text, @format) { fails :not_a_number }

  // A plus never leaves a negative number. Nor can a reading that's picked afterward, since beside
  // the entry's own minus a paste with a sign is refused with none.
  claim if has_plus(text, @format) and succeeds { not @entry.symbols.starts_with("-") }
  claim if has_sign(text, @format) and (before.head() + before.tail()).starts_with("-") {
    fails :misplaced_minus or fails :not_a_number
  }

  // Dropping zeros never changes the number.
  claim if read_paste(text, @format, before) returns symbols {
    if succeeds { @entry.has_number_after_pasting(before, symbols) }
  }

  // The range neither picks a reading nor blocks one.
  claim if read_paste(text, @format, before) fails refusal { fails refusal }
  claim if read_paste(text, @format, before) returns symbols {
    if before.has_room_for(symbols) { succeeds and @entry.is_after_inserting(before, symbols) }
  }

  claim if fails { identical(self, old self) }
  claim @has_recorded(old self, :single)

  @paste_symbols(read_paste(text, @format, @entry))
}

// Pastes a number whose meaning is known, such as the reading that the user picked.
pub fn Field.paste_amount(edit self, reading: Amount) fails Refusal {
  spec before = old @entry

  // In place of the whole entry, the reading becomes the value, sign and all.
  claim if before.is_all_selected() and reading.places <= before.places { succeeds }
  claim if before.is_all_selected() and succeeds {
    @value() is some(shown) and shown.is_same_number(reading)
  }

  claim if reading.text() returns symbols {
    if succeeds { @entry.has_number_after_pasting(before, symbols) }
  }

  claim if reading.text() returns symbols {
    if before.has_room_for(symbols) { succeeds and @entry.is_after_inserting(before, symbols) }
  }

  claim if fails { identical(self, old self) }
  claim @has_recorded(old self, :single)

  @paste_symbols(reading.text())
}

// Deletes the selection, or if there's none, whatever the motion would pass over. So Backspace is
// `delete(:left)`, and Delete is `delete(:right)`.
pub fn Field.delete(edit self, motion: Motion) {
  spec before = old @entry
  spec far_end = if before.anchor == before.caret { before.reach(motion) } else { before.anchor }
  spec start = min(before.caret, far_end)
  spec end = max(before.caret, far_end)

  claim @entry.symbols.bytes == before.symbols.bytes[..start] + before.symbols.bytes[end..]
  claim @entry.anchor == start and @entry.caret == start
  claim @has_recorded(old self, :deletion)

  earlier = @entry
  @entry.delete(motion)
  @history.record(earlier, @entry, :deletion)
  @hold = none
}

// Moves the caret, which skips group separators and affixes. Pass `is_selecting` if Shift is down.
pub fn Field.move(edit self, motion: Motion, is_selecting: Bool = false) {
  spec before = old @entry
  spec leaves_selection = before.anchor != before.caret and not is_selecting

  claim @entry.symbols == before.symbols
  claim @entry.anchor == if is_selecting { before.anchor } else { @entry.caret }
  claim @entry.caret == match motion {
    :left if leaves_selection => min(before.anchor, before.caret)
    :right if leaves_selection => max(before.anchor, before.caret)
    else => before.reach(motion)
  }

  claim @has_only_ended_run_if_moved(old self)

  selection = @selection()
  @entry.move(motion, is_selecting)
  @end_run_if_moved(selection)
}

// Selects between two byte offsets into the view's text. For a click, pass the same one twice. Any
// offset will do: each end keeps the digits that lie before it.
pub fn Field.select(edit self, anchor: Int, caret: Int) {
  claim @entry.symbols == old @entry.symbols
  claim @has_only_ended_run_if_moved(old self)
  claim if (old self).view() returns view {
    digits_in(@entry.symbols.bytes[..@entry.anchor]) == @digits_before(view.text, anchor)
      and digits_in(@entry.symbols.bytes[..@entry.caret]) == @digits_before(view.text, caret)
  }

  shown = lay_out(@entry, @format)
  selection = @selection()
  @entry.select(shown.symbols_before(anchor), shown.symbols_before(caret))
  @end_run_if_moved(selection)
  proof offset_keeps_digits(shown, @entry.symbols, anchor, @entry.anchor)
  proof offset_keeps_digits(shown, @entry.symbols, caret, @entry.caret)
}

pub fn Field.select_all(edit self) {
  claim @entry.symbols == old @entry.symbols
  claim @entry.anchor == 0 and @entry.caret == @entry.symbols.size
  claim @has_only_ended_run_if_moved(old self)

  selection = @selection()
  @entry.select(0, @entry.symbols.size)
  @end_run_if_moved(selection)
}

// Empties the field for another record, so it forgets all that could be undone or redone.
pub fn Field.clear(edit self) {
  claim @entry.symbols.is_empty() and @is_just_loaded()

  @entry = Entry.new(@entry.places)
  @finish_load()
}

// Shows another record's number, and forgets all that could be undone or redone. Like typing, this
// doesn't apply the range.
pub fn Field.set_value(edit self, value: Amount) fails Refusal {
  claim if succeeds { @value() is some(shown) and shown.is_same_number(value) }
  claim if succeeds { @is_just_loaded() }
  claim if fails { value.places > @entry.places and identical(self, old self) }

  scaled = value.with_places(@entry.places) else fail :too_many_places
  @show(scaled.units)
  @move(:end)
  @finish_load()
}

// Finishes the entry, as on Enter or when focus leaves. The number is tidied and brought into
// range, and an entry with no digit, such as a lone minus, is cleared.
pub fn Field.commit(edit self) -> Commit {
  spec before = old @entry

  claim @entry.has_number() == before.has_number()
  claim if before.has_number() { (old @range).is_nearest(@entry.units(), before.units()) }

  // A number that was in range is never changed, and the caller is told of one that is.
  claim if before.has_number() and (old @range).has(before.units()) { result is :accepted(_) }
  claim match result {
    :empty => not before.has_number()
    :accepted(value) => @entry.spells(value) and before.spells(value)
    :clamped(value, typed) => @entry.spells(value) and before.spells(typed)
  }

  // It's a change only if it clamps. Either way, it's what a revert goes back to.
  claim @settled == @entry and @history.run is none
  claim if result is :clamped(_, _) {
    @history.adds_change(old @history, before) and @history.future.is_empty()
  } else {
    @history.past == old @history.past and @history.future == old @history.future
  }

  typed = @value() else {
    @entry = Entry.new(@entry.places)
    @settle()
    return :empty
  }

  // Tidying isn't a change that can be undone, but clamping is.
  value = Amount { ..typed, units: @range.nearest(typed.units) }
  is_in_range = value.units.compare(typed.units) == 0
  if is_in_range { @show(value.units) } else { @change_to(value.units, :single) }
  @settle()
  if is_in_range { :accepted(value) } else { :clamped(value, typed) }
}

// Moves the number by exactly `count` steps, and then brings it into range. An entry with no digit
// counts as 0.
pub fn Field.step(edit self, direction: Direction, count: Size = 1) {
  claim @entry.has_number()
  claim (old @range).is_nearest(@entry.units(), (old self).units_stepped(direction, count))
  claim @has_recorded(old self, :single)

  @take_steps(direction, count, :single)
}

// Takes one step and starts a hold, which lasts until `release`, an edit, a commit, an undo, a redo
// or a revert, or until a repeat is stopped by a limit. Pressing the held button again does
// nothing, so a keyboard's own repeats can be passed straight in.
pub fn Field.press(edit self, direction: Direction, now: MonotonicTime) {
  claim if (old @hold)?.direction == direction { identical(self, old self) }
  claim if old @hold is none {
    @entry.has_number()
      and @range.is_nearest(@entry.units(), (old self).units_stepped(direction, 1))
      and @hold == Hold { direction, pressed_at: now, counted: 0s }
      and @has_recorded(old self, :press)
  }

  if @hold?.direction == direction { return }
  @release(now)
  @take_steps(direction, 1, :press)
  @hold = Hold { direction, pressed_at: now }
}

// Takes the steps of a hold that have come due. Call it on every frame, or at `next_tick()`.
pub fn Field.tick(edit self, now: MonotonicTime) {
  claim @entry == old @entry or (@entry.has_number() and (old @range).has(@entry.units()))
  claim @has_recorded(old self, :repeat)

  // It takes all the steps that have come due since the last one, however late it is.
  claim if (old self).steps_owed(now) <= 0 { identical(self, old self) }
  claim if old @hold is some(held) and (old self).steps_owed(now) > 0 {
    wanted = (old self).units_stepped(held.direction, (old self).steps_owed(now))
    @entry.has_number()
      and @range.is_nearest(@entry.units(), wanted)
      and if @range.has(wanted) {
        @hold == Hold { ..held, counted: now - held.pressed_at }
      } else {
        @hold is none
      }
  }

  hold = @hold else return
  held_for = now - hold.pressed_at
  due = @pace.steps_by(held_for).sub(@pace.steps_by(hold.counted))
  if due.sign() <= 0 { return }

  wanted = @units_after(hold.direction, due)
  reached = @range.nearest(wanted)
  @change_to(reached, :repeat)
  @hold = if reached == wanted { Hold { ..hold, counted: held_for } } else { none }
}

// Returns when `tick` next has something to do, or none if it has nothing more.
pub fn Field.next_tick(self) -> MonotonicTime? {
  hold = try @hold
  hold.pressed_at + try @pace.next_repeat(hold.counted)
}

// Ends a hold. Pass the time when the button was let go, so that the steps that were due by then
// are taken however seldom it was ticked. With no time, the number stays as the last tick left it.
pub fn Field.release(edit self, now: MonotonicTime? = none) {
  claim @hold is none
  claim if now is none { identical(@entry, old @entry) }
  claim if now is some(time) and (old self).steps_owed(time) <= 0 { @entry == old @entry }
  claim if now is some(time) and old @hold is some(held) and (old self).steps_owed(time) > 0 {
    wanted = (old self).units_stepped(held.direction, (old self).steps_owed(time))
    @entry.has_number() and @range.is_nearest(@entry.units(), wanted)
  }

  claim @has_recorded(old self, :repeat)

  if now is some(time) { @tick(time) }
  @hold = none
}

// Takes back the latest change, and shows the text, the caret and the selection as they were just
// before it. Returns false, and changes nothing, if there's none. Otherwise it ends a hold.
pub fn Field.undo(edit self) -> ignorable Bool {
  claim result == (old self).can_undo()
  claim if result {
    @history.past + [@entry] == old @history.past
      and @history.future == old @history.future + [old @entry]
      and @history.run is none
      and @hold is none
  } else {
    identical(self, old self)
  }

  if not @history.undo(edit @entry) { return false }
  @hold = none
  true
}

// Shows the text, the caret and the selection as they were just before the latest undo. Returns
// false, and changes nothing, if there's none or a change has come since. Otherwise it ends a hold.
pub fn Field.redo(edit self) -> ignorable Bool {
  claim result == (old self).can_redo()
  claim if result {
    @history.future + [@entry] == old @history.future
      and @history.past == old @history.past + [old @entry]
      and @history.run is none
      and @hold is none
  } else {
    identical(self, old self)
  }

  if not @history.redo(edit @entry) { return false }
  @hold = none
  true
}

// Brings back the text as the last commit or load left it, as on Escape, with the caret at its end.
// Returns false, and changes nothing, if that's already the text. Otherwise it ends a hold, and is
// a change that can be undone.
pub fn Field.revert(edit self) -> ignorable Bool {
  claim result == (old self).can_revert()
  claim @entry.symbols == @settled.symbols and @has_recorded(old self, :single)
  claim result == (@entry.symbols != old @entry.symbols)
  claim if result {
    @entry.caret == @entry.symbols.size and @entry.anchor == @entry.caret and @hold is none
  } else {
    identical(self, old self)
  }

  if not @can_revert() { return false }
  earlier = replace(edit @entry, @settled)
  @entry.move(:end, false)
  @history.record(earlier, @entry, :single)
  @hold = none
  true
}

pub fn Field.can_undo(self) -> Bool { not @history.past.is_empty() }

pub fn Field.can_redo(self) -> Bool { not @history.future.is_empty() }

// Says whether the text differs from what the last commit or load left.
pub fn Field.can_revert(self) -> Bool { @entry.symbols != @settled.symbols }

internal spec fn Field.has_options_of(self, other: Field) -> Bool {
  identical(self, Field {
    ..other,
    entry: @entry,
    hold: @hold,
    history: @history,
    settled: @settled,
  }) and @entry.places == other.entry.places
}

spec fn Field.is_key_for(self, key: Char, symbol: u8) -> Bool {
  if symbol == '.' { key == @format.decimal_separator } else { Int(key) == symbol }
}

// Where that many steps would take the number if there were no range.
internal spec fn Field.units_stepped(self, direction: Direction, count: Int) -> Int {
  start = if @entry.has_number() { @entry.units() } else { 0 }
  distance = count * @step_units.value()
  if direction is :up { start + distance } else { start - distance }
}

// How many steps of a hold are due by `now`, and haven't been taken.
spec fn Field.steps_owed(self, now: MonotonicTime) -> Int {
  hold = @hold else return 0
  @pace.steps_due(now - hold.pressed_at) - @pace.steps_due(hold.counted)
}

// The digits before any offset into the view's text. Those of a suffix such as "m2" don't count.
spec fn Field.digits_before(self, text: [u8], offset: Int) -> [u8] {
  digits_in(text[..max(min(offset, text.size - @format.suffix.size), 0)])
}

// The history has taken in whatever that cause has done to the entry since `before`.
spec fn Field.has_recorded(self, before: Field, cause: Cause) -> Bool {
  @history.is_after(before.history, before.entry, @entry, cause)
}

spec fn Field.has_only_ended_run_if_moved(self, before: Field) -> Bool {
  @history.past == before.history.past
    and @history.future == before.history.future
    and @history.run == if @entry == before.entry { before.history.run } else { none }
}

// Nothing is left of any earlier entry.
spec fn Field.is_just_loaded(self) -> Bool {
  @history.past.is_empty() and @history.future.is_empty() and @settled == @entry and @hold is none
}

fn Field.paste_symbols(edit self, symbols: Str) fails Refusal {
  spec before = old @entry

  claim if before.has_room_for(symbols) { succeeds and @entry.is_after_inserting(before, symbols) }
  claim if succeeds {
    @entry.symbols.starts_with("-")
      == (before.head() + symbols.bytes + before.tail()).starts_with("-")
  }

  claim if succeeds and symbols.starts_with("-") { @entry.symbols.starts_with("-") }
  claim if succeeds {
    @entry.has_number() and @entry.has_number_after_pasting(before, symbols)
  }

  claim if fails { identical(self, old self) }
  claim @has_recorded(old self, :single)

  earlier = @entry

  // allow(slow-guard): it's at most one more pass over text that has just been scanned.
  @entry.paste(symbols)
  @history.record(earlier, @entry, :single)
  @hold = none
}

fn Field.selection(self) -> (Size, Size) { (@entry.anchor, @entry.caret) }

fn Field.end_run_if_moved(edit self, selection: (Size, Size)) {
  if @selection() != selection { @history.end_run() }
}

fn Field.finish_load(edit self) {
  @history = History.new()
  @settle()
}

// Ends whatever was going on, and makes this the entry that a revert goes back to.
fn Field.settle(edit self) {
  @settled = @entry
  @history.end_run()
  @hold = none
}

fn Field.take_steps(edit self, direction: Direction, count: Size, cause: Cause) {
  @change_to(@range.nearest(@units_after(direction, Integer.from_int(count))), cause)
}

fn Field.units_after(self, direction: Direction, count: Integer) -> Integer {
  start = @value()?.units else Integer.from_int(0)
  start.add(@step_units.mul(count).mul_int(direction.sign))
}

fn Field.change_to(edit self, units: Integer, cause: Cause) {
  claim @entry.has_number() and @entry.units() == units.value()
  claim @has_recorded(old self, cause)

  earlier = @entry
  @show(units)
  @history.record(earlier, @entry, cause)
}

fn Field.show(edit self, units: Integer) {
  claim @entry.has_number() and @entry.units() == units.value()

  value = Amount { units, places: @entry.places }
  @entry.show(if @pads_fraction { value } else { value.without_trailing_zeros() })
}
