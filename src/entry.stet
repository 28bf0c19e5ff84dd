// What has been typed so far, with no separators or affixes. Nothing here knows the field's range,
// so the range can't get in the way of an edit.

import big { power }
import ./amount { Amount }
import ./meaning {
  digits_in, is_start_of_number, is_written_as, places_in, units_in, without_bare_point,
}
import ./refusal { Refusal }
import ./zeros { can_make_way, fit_paste }

// `symbols` is plain text such as "-1234.5", or the start of some, such as "-" or "12.". The caret
// and the anchor count symbols, and the ones between them are selected.
pub type Entry {
  pub readonly places: Size,
  pub readonly symbols: Text = "",
  pub readonly anchor: Size = 0,
  pub readonly caret: Size = 0,
}
  claim is_start_of_number(@symbols, @places)
  claim @anchor <= @symbols.size and @caret <= @symbols.size

pub type Motion = left | right | start | end

pub fn Entry.new(places: Size) -> Entry { Entry { places } }

fn Entry.selection_start(self) -> Size { min(@anchor, @caret) }

fn Entry.selection_end(self) -> Size { max(@anchor, @caret) }

pub fn Entry.has_unselected_digit(self) -> Bool {
  @unselected().bytes.any(symbol => symbol.is_digit())
}

pub fn Entry.has_unselected_minus(self) -> Bool { @unselected().starts_with("-") }

fn Entry.unselected(self) -> Text { @before_selection() + @after_selection() }

fn Entry.before_selection(self) -> Str { @symbols[..@selection_start()] }

fn Entry.after_selection(self) -> Str { @symbols[@selection_end()..] }

pub fn Entry.select(edit self, anchor: Size, caret: Size) {
  require anchor <= @symbols.size, caret <= @symbols.size

  (@anchor, @caret) = (anchor, caret)
}

pub fn Entry.move(edit self, motion: Motion, is_selecting: Bool) {
  // As in any text box, a plain arrow key leaves a selection by its near end.
  collapses = @anchor != @caret and not is_selecting
  caret = match motion {
    :left => if collapses { @selection_start() } else { max(@caret - 1, 0) }
    :right => if collapses { @selection_end() } else { min(@caret + 1, @symbols.size) }
    :start => 0
    :end => @symbols.size
  }

  @select(if is_selecting { @anchor } else { caret }, caret)
}

// Replaces the selection, and leaves the caret after the new symbols. The entry's own zeros may
// make way for them, as zeros.stet says.
pub fn Entry.insert(edit self, inserted: Str) fails Refusal {
  require every symbol in inserted.bytes { symbol is '0'..='9' | '-' | '.' }

  spec before = (old self).head() + inserted.bytes
  spec wanted = before + (old self).tail()

  claim if is_start_of_number(wanted, @places) { succeeds and @symbols.bytes == wanted }
  claim if succeeds { @anchor == @caret and @symbols.bytes[..@caret] == before }

  // All that an insertion can push out is zeros, from the end of a fraction.
  claim if succeeds and @symbols.bytes != wanted {
    @symbols.has('.')
      and places_in(@symbols) == @places
      and wanted == @symbols.bytes + repeated_byte('0', wanted.size - @symbols.size)
  }

  claim if fails { identical(self, old self) }

  caret = @selection_start() + inserted.size
  var next = @before_selection() + inserted + @after_selection()
  if next.find_last('-') is some(at) and at > 0 { fail :misplaced_minus }
  if next.find('.') is some(point) {
    if next.find_last('.') != point { fail :second_point }
    if @places == 0 { fail :too_many_places }

    limit = point + 1 + @places
    if next.size > limit {
      if not can_make_way(@symbols, next, caret, limit) { fail :too_many_places }
      next.truncate(limit)
    }
  }

  (@symbols, @anchor, @caret) = (next, caret, caret)
}

// Inserts symbols, but not the zeros at their end that there are no places for. So "1.5000" fits
// where "1.50" does, and so does "500" after "1.".
pub fn Entry.paste(edit self, pasted: Str) fails Refusal {
  require pasted.bytes.any(symbol => symbol.is_digit())

  spec before = old self
  spec spelled = before.head() + pasted.bytes + before.tail()

  claim if before.has_room_for(pasted) { succeeds and @is_after_inserting(before, pasted) }
  claim if succeeds { @symbols.starts_with("-") == spelled.starts_with("-") }
  claim if succeeds and pasted.starts_with("-") { @symbols.starts_with("-") }
  claim if succeeds { @has_number() and @has_number_after_pasting(before, pasted) }
  claim if fails { identical(self, old self) }

  fitted = fit_paste(@before_selection(), pasted, @after_selection(), @places)

  // allow(slow-guard): it's one more pass over text that has just been scanned.
  @insert(fitted)
  prove if @places > 0 { @has_number_after_pasting(before, pasted) } by {
    if @symbols.bytes != spelled {
      meaning.spare_zeros_add_nothing(spelled, @symbols.find_or_end('.'), @places)
    }
  }
}

// Inserts a symbol, except that typing a point just before the point steps over it.
pub fn Entry.type_symbol(edit self, symbol: Ascii) fails Refusal {
  require symbol is '0'..='9' | '-' | '.'

  if symbol == '.' and @anchor == @caret and @symbols.get(@caret) == '.' {
    @move(:right, false)
  } else {
    @insert(Text.of([symbol]))
  }
}

// Deletes the selection, or if there's none, whatever that motion would pass over.
pub fn Entry.delete(edit self, motion: Motion) {
  if @anchor == @caret { @move(motion, true) }
  start = @selection_start()
  (@symbols, @anchor, @caret) = (@unselected(), start, start)
}

// What lies before the selection, as the claims say it. The code slices for itself.
pub spec fn Entry.head(self) -> [u8] { @symbols.bytes[..min(@anchor, @caret)] }

// What lies after the selection.
pub spec fn Entry.tail(self) -> [u8] { @symbols.bytes[max(@anchor, @caret)..] }

pub spec fn Entry.is_all_selected(self) -> Bool { @head().size == 0 and @tail().size == 0 }

pub spec fn Entry.has_room_for(self, inserted: [u8]) -> Bool {
  is_start_of_number(@head() + inserted + @tail(), @places)
}

pub spec fn Entry.is_after_inserting(self, before: Entry, inserted: [u8]) -> Bool {
  @symbols.bytes == before.head() + inserted + before.tail()
    and @caret == before.head().size + inserted.size
    and @anchor == @caret
}

// The number is the one that those symbols spell along with the ones around them. With no places, a
// bare point at their end is only punctuation.
pub spec fn Entry.has_number_after_pasting(self, before: Entry, pasted: [u8]) -> Bool {
  kept = if @places == 0 { without_bare_point(pasted) } else { pasted }
  is_written_as(@units(), @places, before.head() + kept + before.tail())
}

// Where a motion takes the caret if the selection doesn't stop it.
pub spec fn Entry.reach(self, motion: Motion) -> Int {
  match motion {
    :left => if @caret > 0 { @caret - 1 } else { 0 }
    :right => if @caret < @symbols.size { @caret + 1 } else { @caret }
    :start => 0
    :end => @symbols.size
  }
}

pub spec fn Entry.has_number(self) -> Bool { digits_in(@symbols).size > 0 }

// The number that the symbols spell, counted in the entry's smallest unit.
pub spec fn Entry.units(self) -> Int {
  units_in(@symbols) * power(10, @places - places_in(@symbols))
}

pub spec fn Entry.spells(self, value: Amount) -> Bool {
  @has_number() and value.places == @places and value.units.value() == @units()
}

// Returns the number with all of the entry's places, or none until there's a digit.
pub fn Entry.value(self) -> Amount? {
  claim (result is not none) == @has_number()
  claim if result is some(value) { @spells(value) }

  typed = try Amount.read(@symbols)
  typed.with_places(@places) else panic("an entry never has too many places")
}

// Replaces the whole entry. The caret keeps its distance from the point, as far as there's room, so
// it stays beside the same column of digits.
pub fn Entry.show(edit self, amount: Amount) {
  require amount.places <= @places

  claim @has_number() and @places == old @places
  claim @units() == amount.units.value() * power(10, @places - amount.places)

  past_point = @caret - @symbols.find_or_end('.')
  symbols = amount.text()
  caret = (symbols.find_or_end('.') + past_point).clamp(0, symbols.size)
  (@symbols, @anchor, @caret) = (symbols, caret, caret)
}
