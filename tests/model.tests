// Runs whole sessions against a plain text box that shares no code with the package.

import big { Integer }
import numberfield {
  Amount, Commit, Direction, Field, Format, Motion, Options, Refusal, Speed, View,
}
import ./helpers { AnyFormatIndex, FormatIndex, Places, all_formats, at, formats, grouped }
import ./pasting/model { WrittenNumber, doubt_after_prefix, model_paste, model_piece }

type Digit = Int where 0 <= it <= 9
type Offset = Int where -1 <= it <= 20
type Step = Int where 1 <= it <= 2_000
type Wait = Int where 0 <= it <= 4_000

type Event =
  | digit(Digit)
  | digits(u16)
  | minus
  | point
  | paste_digits(u32)
  | paste(Bool, WrittenNumber)
  | paste_with_plus(WrittenNumber)
  | paste_in_brackets(WrittenNumber)
  | paste_before_minus(u32)
  | paste_after_prefix(u8)
  | paste_amount(i16, Places)
  | set_value(i32, Places)
  | clear
  | delete(Motion)
  | move(Motion, Bool)
  | click(Offset)
  | drag(Offset, Offset)
  | select_all
  | step(Direction, Digit)
  | press(Direction, Wait)
  | tick(Wait)
  | release(Wait)
  | cancel
  | commit
  | undo
  | redo
  | revert

// The limits and the step are counted in the field's smallest unit.
type Setup {
  format: Format,
  places: Places,
  pads_fraction: Bool,
  min: Int?,
  max: Int?,
  step: Step,
  speeds: List<Speed>,
}

// A timer that fires once for each repeat.
type Timer { direction: Direction, pressed_at: Duration, due: Duration? }

type Snapshot { plain: Text, anchor: Int, caret: Int }

// What goes on as one change. Each hold has its own number.
type Run = keys | deletions | hold(Int)

// The anchor and the caret are places in the plain text.
type Model {
  setup: Setup,
  plain: Text = "",
  anchor: Int = 0,
  caret: Int = 0,
  now: Duration = 0s,
  timer: Timer? = none,
  holds: Int = 0,
  run: Run? = none,
  undoable: List<Snapshot> = [],
  redoable: List<Snapshot> = [],
  saved: Text = "",
}

fn Setup.options(self) -> Options {
  Options {
    format: @format,
    places: @places,
    pads_fraction: @pads_fraction,
    min: @min.map(units => plain_text(Integer.from_int(units), @places)),
    max: @max.map(units => plain_text(Integer.from_int(units), @places)),
    step: plain_text(Integer.from_int(@step), @places),
    speeds: @speeds,
  }
}

fn Setup.clamp(self, units: Integer) -> Integer {
  if @min is some(low) and units.sub_int(low).sign() < 0 { return Integer.from_int(low) }
  if @max is some(high) and units.sub_int(high).sign() > 0 { return Integer.from_int(high) }
  units
}

fn plain_text(units: Integer, places: Int) -> Text {
  var text = units.abs().decimal().pad_start(places + 1, '0')
  if places > 0 { text.insert(text.size - places, ".") }
  if units.sign() < 0 { "-" + text } else { text }
}

fn sign_of(is_negative: Bool) -> Text {
  if is_negative { "-" } else { "" }
}

fn places_in(text: Str) -> Int { text.cut('.').1?.size else 0 }

fn digits(text: [u8]) -> List<u8> { text.filter(byte => byte.is_digit()) }

fn Model.value(self) -> Amount? {
  if digits(@plain).is_empty() { return none }
  padding = "0".repeat(@setup.places - places_in(@plain))
  Amount {
    units: try Integer.parse_decimal(@plain.replace(".", "") + padding),
    places: @setup.places,
  }
}

fn Model.place(edit self, caret: Int) { (@anchor, @caret) = (caret, caret) }

fn Model.snapshot(self) -> Snapshot { Snapshot { plain: @plain, anchor: @anchor, caret: @caret } }

// Counts what has happened since `before` as a change, or as more of the run that's going on.
fn Model.note_change(edit self, before: Snapshot, run: Run?) {
  if @plain == before.plain { return }
  if run is none or run != @run { @undoable = (@undoable + [before]).last_items(100) }
  (@run, @redoable) = (run, [])
}

fn Model.restore(edit self, snapshot: Snapshot) {
  (@plain, @anchor, @caret) = (snapshot.plain, snapshot.anchor, snapshot.caret)
  (@timer, @run) = (none, none)
}

fn Model.insert(edit self, keys: Str) fails Refusal {
  (start, end) = (min(@anchor, @caret), max(@anchor, @caret))
  before = @plain[..start] + keys
  var after: Text = @plain[end..]
  while @plain[..end].has('.')
      and places_in(before + after) > @setup.places
      and after.ends_with("0") {
    _ = after.pop()
  }

  text = before + after
  if text[1..].has('-') { fail :misplaced_minus }
  if text.count(".") > 1 { fail :second_point }
  if places_in(text) > @setup.places or (text.has('.') and @setup.places == 0) {
    fail :too_many_places
  }

  (@plain, @timer) = (text, none)
  @place(before.size)
}

// Zeros at the end that fall beyond the places are dropped, if that leaves the same number.
fn Model.insert_pasted(edit self, pasted: Str) fails Refusal {
  (head, tail) = (@plain[..min(@anchor, @caret)], @plain[max(@anchor, @caret)..])
  var keys: Text = pasted
  while keys.ends_with("0") and places_in(head + keys) > @setup.places { _ = keys.pop() }
  if @setup.places == 0 and keys.ends_with(".") { _ = keys.pop() }
  if digits(head + keys + tail).is_empty() { keys.add("0") }
  is_same = number_in(head + keys + tail) == number_in(head + pasted + tail)
  @insert(if is_same or pasted.ends_with(".") { keys } else { pasted })
}

fn number_in(plain: Str) -> Amount? { Amount.read(plain)?.without_trailing_zeros() }

fn Model.keeps_a_digit(self) -> Bool {
  not digits(@plain[..min(@anchor, @caret)] + @plain[max(@anchor, @caret)..]).is_empty()
}

fn Model.keeps_the_minus(self) -> Bool {
  (@plain[..min(@anchor, @caret)] + @plain[max(@anchor, @caret)..]).has('-')
}

fn Model.reading(self, sign: Str, text: Str) -> Text fails Refusal {
  if @keeps_a_digit() {
    model_piece(sign, text, @setup.format, @setup.places)
  } else {
    model_paste(sign, text, @setup.format, @setup.places)
  }
}

// `sign` is "", "+" or "-".
fn Model.paste(edit self, sign: Str, text: Str) fails Refusal {
  is_second_sign = sign != "" and @keeps_the_minus()
  keys = @reading(sign.trim_prefix("+"), text) catch refusal {
    fail if is_second_sign and refusal is :ambiguous(_, _) {
      Refusal.misplaced_minus
    } else {
      refusal
    }
  }

  if is_second_sign { fail :misplaced_minus }
  @insert_pasted(keys)
}

fn Model.neighbor(self, motion: Motion) -> Int {
  match motion {
    :left => max(@caret - 1, 0)
    :right => min(@caret + 1, @plain.size)
    :start => 0
    :end => @plain.size
  }
}

fn Model.settle(edit self, units: Integer) {
  past_point = @caret - @plain.cut('.').0.size
  @plain = plain_text(units, @setup.places)
  if not @setup.pads_fraction and @plain.has('.') {
    @plain = @plain.trim_end_chars("0").trim_suffix(".")
  }

  @place((@plain.cut('.').0.size + past_point).clamp(0, @plain.size))
}

fn Model.moved(self, units: Integer, direction: Direction, count: Int) -> Integer {
  units.add_int(@setup.step * if direction is :up { count } else { -count })
}

fn Model.step(edit self, direction: Direction, count: Int) {
  @settle(@setup.clamp(@moved(@value()?.units else Integer.from_int(0), direction, count)))
}

// Lets time pass, and takes the repeats one by one. The number is only shown after the last.
fn Model.wait(edit self, time: Duration) {
  @now += time
  var reached: Integer? = none
  while @timer is some(timer) and timer.due is some(due) and timer.pressed_at + due <= @now {
    speed = @setup.speeds.last_where(each_speed => each_speed.after <= due) else panic("one is due")
    speedup = @setup.speeds.first_where(each_speed => each_speed.after > due)?.after
    next = min(due + speed.interval, speedup else 1000h)
    start = reached else @value()?.units else panic("a press leaves a number")
    wanted = @moved(start, timer.direction, speed.steps)
    reached = @setup.clamp(wanted)
    @timer = if reached == wanted { Timer { ..timer, due: next } } else { none }
  }

  before = @snapshot()
  if reached is some(units) { @settle(units) }
  @note_change(before, :hold(@holds))
}

fn Model.commit(edit self) -> Commit {
  before = @snapshot()
  (@timer, @run) = (none, none)
  typed = @value() else {
    @plain = ""
    @place(0)
    return :empty
  }

  value = Amount { ..typed, units: @setup.clamp(typed.units) }
  @settle(value.units)
  if value == typed { return :accepted(value) }
  @note_change(before, none)
  :clamped(value, typed)
}

// Returns the text to show, and the offset at which each character of the plain text ends in it.
fn Model.shown(self) -> (Text, List<Int>) {
  format = @setup.format
  if @plain.is_empty() { return ("", []) }
  (whole, fraction) = @plain.trim_prefix("-").cut('.')
  sign = if @plain.starts_with("-") { "-" } else { "" }
  var text = if format.minus_follows_prefix { format.prefix + sign } else { sign + format.prefix }
  var ends = List<Int>()
  if sign == "-" {
    ends.push(if format.minus_follows_prefix { text.size } else { 1 })
  }

  rest = fraction.map(part => "{format.decimal_separator}{part}") else ""
  for c in (grouped(whole, format.group_separator, format.group_sizes) + rest).chars {
    text.push_char(c)
    if c != format.group_separator { ends.push(text.size) }
  }

  (text + format.suffix, ends)
}

fn Model.place_at(self, offset: Int) -> Int { @shown().1.count(end => end <= offset) }

// A caret stands right after the character before it, except that it never precedes the prefix
// unless a minus does too.
fn Model.offset_of(self, place: Int) -> Size {
  format = @setup.format
  minus_leads = @plain.starts_with("-") and not format.minus_follows_prefix
  if @plain.is_empty() or (minus_leads and place == 0) { return 0 }
  if place == 0 { return format.prefix.size }
  if minus_leads and place == 1 { return 1 + format.prefix.size }
  @shown().1[place - 1]
}

fn Model.view(self) -> View {
  View { text: @shown().0, caret: @offset_of(@caret), anchor: @offset_of(@anchor), value: @value() }
}

fn Model.apply(edit self, event: Event) fails Refusal {
  before = @snapshot()
  @perform(event)
  match event {
    :digit(_) | :minus | :point => @note_change(before, :keys)
    :delete(_) => @note_change(before, :deletions)
    :paste_digits(_) | :paste(_, _) | :paste_after_prefix(_) | :paste_amount(_, _) | :step(_, _) =>
      @note_change(before, none)
    :paste_with_plus(_) | :paste_in_brackets(_) | :paste_before_minus(_) | :revert =>
      @note_change(before, none)
    :commit => @saved = @plain
    :move(_, _) | :click(_) | :drag(_, _) | :select_all => if @snapshot() != before { @run = none }
    :set_value(_, _) | :clear => (@undoable, @redoable, @run, @saved) = ([], [], none, @plain)

    // These note their own changes, if they make any.
    :digits(_) | :press(_, _) | :tick(_) | :release(_) | :cancel | :undo | :redo => {}
  }
}

fn Model.perform(edit self, event: Event) fails Refusal {
  match event {
    :digit(digit) => @insert("{digit}")
    :digits(number) => for key in "{number}".bytes { @apply(:digit(Digit(key - '0'))) }
    :minus => @insert("-")
    :point => if @anchor == @caret and @plain[@caret..].starts_with(".") {
      @place(@caret + 1)
      @timer = none
    } else {
      @insert(".")
    }
    :paste_digits(number) => @insert_pasted("{number}")
    :paste(is_negative, written) => @paste(sign_of(is_negative), written.unsigned())
    :paste_with_plus(written) => @paste("+", written.unsigned())
    :paste_in_brackets(written) => @paste("-", written.unsigned())
    :paste_before_minus(number) => @paste("-", "{number}")
    :paste_after_prefix(number) => {
      if doubt_after_prefix("", ".{number}", @setup.format) is some(doubt) {
        fail if @keeps_a_digit() { Refusal.not_a_number } else { doubt }
      }

      @paste("", ".{number}")
    }
    :paste_amount(units, places) => @insert_pasted(plain_text(Integer.from_int(units), places))
    :set_value(units, places) => {
      scaled = Int(units) * Int(10).pow(@setup.places)
      if scaled % Int(10).pow(places) != 0 { fail :too_many_places }
      @settle(Integer.from_int(scaled / Int(10).pow(places)))
      @place(@plain.size)
      @timer = none
    }
    :clear => self = Model { setup: @setup, now: @now }
    :delete(motion) => {
      other = if @anchor == @caret { @neighbor(motion) } else { @anchor }
      @plain = @plain[..min(other, @caret)] + @plain[max(other, @caret)..]
      @place(min(other, @caret))
      @timer = none
    }
    :move(motion, true) => @caret = @neighbor(motion)
    :move(:left, _) if @anchor != @caret => @place(min(@anchor, @caret))
    :move(:right, _) if @anchor != @caret => @place(max(@anchor, @caret))
    :move(motion, _) => @place(@neighbor(motion))
    :click(offset) => @place(@place_at(offset))
    :drag(anchor, caret) => (@anchor, @caret) = (@place_at(anchor), @place_at(caret))
    :select_all => (@anchor, @caret) = (0, @plain.size)
    :step(direction, count) => @step(direction, count)
    :press(direction, ms) if @timer?.direction == direction => @now += ms * 1ms
    :press(direction, ms) => {
      @wait(ms * 1ms)
      before = @snapshot()
      @step(direction, 1)
      @holds += 1
      @note_change(before, :hold(@holds))
      @timer = Timer { direction, pressed_at: @now, due: @setup.speeds.first()?.after }
    }
    :tick(ms) => @wait(ms * 1ms)
    :release(ms) => {
      @wait(ms * 1ms)
      @timer = none
    }
    :cancel => @timer = none
    :commit => _ = @commit()
    :undo => if @undoable.pop() is some(snapshot) {
      @redoable.push(@snapshot())
      @restore(snapshot)
    }
    :revert => if @plain != @saved {
      @restore(Snapshot { plain: @saved, anchor: @saved.size, caret: @saved.size })
    }
    :redo => if @redoable.pop() is some(snapshot) {
      @undoable = (@undoable + [@snapshot()]).last_items(100)
      @restore(snapshot)
    }
  }
}

// Makes the call that an event stands for. `model` is as it was before the event.
fn apply(edit field: Field, model: Model, event: Event) fails Refusal {
  match event {
    :digit(digit) => field.type_key(Char(u8('0' + digit)))
    :digits(number) => for key in "{number}".chars { field.type_key(key) }
    :minus => field.type_key('-')
    :point => field.type_key(model.setup.format.decimal_separator)
    :paste_digits(number) => field.paste("{number}")
    :paste(is_negative, written) => field.paste(sign_of(is_negative) + written.unsigned())
    :paste_with_plus(written) => field.paste("+{written.unsigned()}")
    :paste_in_brackets(written) => field.paste("({written.unsigned()})")
    :paste_before_minus(number) => field.paste("{number}-")
    :paste_after_prefix(number) => field.paste("{model.setup.format.prefix}.{number}")
    :paste_amount(units, places) =>
      field.paste_amount(Amount { units: Integer.from_int(units), places })
    :set_value(units, places) => field.set_value(Amount { units: Integer.from_int(units), places })
    :clear => field.clear()
    :delete(motion) => field.delete(motion)
    :move(motion, is_selecting) => field.move(motion, is_selecting)
    :click(offset) => field.select(offset, offset)
    :drag(anchor, caret) => field.select(anchor, caret)
    :select_all => field.select_all()
    :step(direction, count) => field.step(direction, count)
    :press(direction, ms) => field.press(direction, at(model.now + ms * 1ms))
    :tick(ms) => field.tick(at(model.now + ms * 1ms))
    :release(ms) => field.release(at(model.now + ms * 1ms))
    :cancel => field.release()
    :commit => {
      var committed = copy model
      expect field.commit() == committed.commit()
    }
    :undo => expect field.undo() == not model.undoable.is_empty()
    :redo => expect field.redo() == not model.redoable.is_empty()
    :revert => expect field.revert() == (model.plain != model.saved)
  }
}

fn expect_as_modeled(setup: Setup, events: [Event]) {
  var field = Field.new(setup.options()), model = Model { setup }
  for event in events { expect_same_effect(edit field, edit model, event) }

  // Going all the way back and forth shows where each of the session's changes began and ended.
  while field.can_undo() { expect_same_effect(edit field, edit model, :undo) }
  while field.can_redo() { expect_same_effect(edit field, edit model, :redo) }
}

fn expect_same_effect(edit field: Field, edit model: Model, event: Event) {
  var refused: Refusal? = none, expected: Refusal? = none
  apply(edit field, model, event) catch refusal { refused = refusal }
  model.apply(event) catch refusal { expected = refusal }
  expect refused == expected

  view = field.view()
  expect view == model.view()
  expect digits(view.text[..view.caret]) == digits(model.plain[..model.caret])
  expect field.next_tick() == model.next_tick()
  expect field.can_undo() == not model.undoable.is_empty()
  expect field.can_redo() == not model.redoable.is_empty()
  expect field.can_revert() == (model.plain != model.saved)
}

fn Model.next_tick(self) -> MonotonicTime? {
  timer = try @timer
  at(timer.pressed_at + try timer.due)
}

test "a session with a price matches the model" (index: FormatIndex, events: List<Event>) {
  setup = Setup {
    format: formats[index],
    places: 2,
    pads_fraction: true,
    min: -500_00,
    max: 1_000_000_00,
    step: 75,
    speeds: Options {}.speeds,
  }

  expect_as_modeled(setup, events)
}

// In a field with a narrow range, many of these often leave the text as it was.
const small_events: List<Event> = [
  :digit(0),
  :digit(2),
  :point,
  :paste_digits(0),
  :delete(:left),
  :delete(:right),
  :move(:left, false),
  :move(:end, false),
  :select_all,
  :step(:up, 1),
  :step(:down, 0),
  :press(:up, 0),
  :press(:down, 450),
  :tick(0),
  :tick(450),
  :release(450),
  :commit,
  :set_value(2, 0),
  :undo,
  :redo,
  :revert,
]

test "a session that keeps meeting the limits matches the model" (
  pads_fraction: Bool,
  choices: [u8; 60],
) {
  speeds = Options {}.speeds
  setup = Setup { format: formats[0], places: 1, pads_fraction, min: 0, max: 20, step: 5, speeds }
  expect_as_modeled(setup, choices.map(choice => small_events[choice % small_events.size]))
}

type Lag = Int where 20 <= it <= 900
type Stages = List<(Lag, Lag, Step)> where it.size <= 3

test "a session with any options matches the model" (
  index: AnyFormatIndex,
  places: Places,
  pads_fraction: Bool,
  limits: (i32?, i32?),
  step: Step,
  stages: Stages,
  events: List<Event>,
) {
  var low = limits.0.map(limit => Int(limit)), high = limits.1.map(limit => Int(limit))
  if low is some(a) and high is some(b) and a > b { (low, high) = (b, a) }

  var speeds = List<Speed>(), after = 0s
  for (wait, interval, steps) in stages {
    after += wait * 1ms
    speeds.push(Speed { after, interval: interval * 1ms, steps })
  }

  format = all_formats[index]
  expect_as_modeled(
    Setup { format, places, pads_fraction, min: low, max: high, step, speeds },
    events,
  )
}
