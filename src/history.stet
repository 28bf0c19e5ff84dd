// What can be undone and redone. It keeps whole entries, so the caret and the selection come back.

import ./entry { Entry }

const max_changes = 100

// What altered the text. `:single` is anything that's always a change of its own, such as a paste.
pub type Cause = key | deletion | press | repeat | single

pub type History {
  // The entry as it was just before each change, with the latest last.
  pub readonly past: List<Entry> = [],

  // The entry as it was just before each undo, with the latest last.
  pub readonly future: List<Entry> = [],

  // What last altered the text, if the change that it's part of may still go on.
  pub readonly run: Cause? = none,
}
  claim @past.size + @future.size <= 100
  claim if @run is not none { @past.size > 0 and @future.size == 0 }

pub fn History.new() -> History { History {} }

// Notes that `before` has become `after`. That's no change unless their text differs.
pub fn History.record(edit self, take before: Entry, after: Entry, cause: Cause) {
  claim @is_after(old self, before, after, cause)

  if before.symbols == after.symbols { return }
  if not (@run is some(latest) and continues(latest, cause)) {
    if @past.size == max_changes { _ = @past.remove(0) }
    @past.push(before)
  }

  @future.clear()
  @run = cause
}

// This is `earlier`, once something with that cause has turned `before` into `after`.
pub spec fn History.is_after(
  self,
  earlier: History,
  before: Entry,
  after: Entry,
  cause: Cause,
) -> Bool {
  if before.symbols == after.symbols { return identical(self, earlier) }
  goes_on = match cause {
    :key | :deletion => earlier.run == cause
    :repeat => earlier.run is some(:press | :repeat)
    :press | :single => false
  }

  @run == cause
    and @future.size == 0
    and if goes_on { @past == earlier.past } else { @adds_change(earlier, before) }
}

// The latest change began at `before`, and the 99 that came before it are still kept.
pub spec fn History.adds_change(self, earlier: History, before: Entry) -> Bool {
  @past == earlier.past[max(earlier.past.size - 99, 0)..] + [before]
}

pub spec fn History.has_places(self, places: Int) -> Bool {
  (every entry in @past { entry.places == places })
    and every entry in @future { entry.places == places }
}

table continues(latest: Cause, next: Cause) -> Bool {
  :key              | :key      => true
  :deletion         | :deletion => true
  :press or :repeat | :repeat   => true
  _                 | _         => false
}

pub fn History.end_run(edit self) { @run = none }

// Puts the entry back as it was before the latest change. Returns false if there's none.
pub fn History.undo(edit self, edit entry: Entry) -> Bool {
  restored = @past.pop() else return false
  @future.push(replace(edit entry, restored))
  @run = none
  true
}

// Puts the entry back as it was before the latest undo. Returns false if there's none.
pub fn History.redo(edit self, edit entry: Entry) -> Bool {
  restored = @future.pop() else return false
  @past.push(replace(edit entry, restored))
  @run = none
  true
}
