// When a held button repeats. Everything follows from how long it has been held, so the result
// doesn't depend on how often the caller asks.

import big { Integer }

// Once a button has been held for `after`, it takes `steps` steps, and again at every `interval`
// until the next speed begins.
pub data Speed { after: Duration, interval: Duration, steps: Int = 1 }

pub const default_speeds: List<Speed> = [
  Speed { after: 400ms, interval: 100ms },
  Speed { after: 1.5s, interval: 50ms },
  Speed { after: 3s, interval: 50ms, steps: 10 },
  Speed { after: 6s, interval: 50ms, steps: 100 },
]

pub type Pace { pub readonly speeds: List<Speed> }
  claim every speed in @speeds { speed.after > 0s and speed.interval > 0s and speed.steps > 0 }
  claim every i, speed in @speeds {
    every j in 0..i { @speeds[j].after < speed.after }
  }

// Returns none unless each speed begins later than the one before, and all its parts are positive.
pub fn Pace.from_speeds(take speeds: List<Speed>) -> Pace? {
  if speeds.any(speed => speed.after <= 0s or speed.interval <= 0s or speed.steps <= 0) {
    return none
  }

  for i in 1..speeds.size {
    if speeds[i].after <= speeds[i - 1].after { return none }
  }

  Pace { speeds }
}

// Returns how many steps the repeats have taken once the button has been held that long.
pub fn Pace.steps_by(self, held_for: Duration) -> Integer {
  claim result.value() == @steps_due(held_for)

  var total = Integer.from_int(0)
  for i, speed in @speeds {
    invariant total.value() == @steps_of_first(i, held_for)

    if held_for < speed.after {
      proof later_speeds_add_nothing(self, i, @speeds.size, held_for)
      break
    }

    end = if @speeds.get(i + 1) is some(next) { min(held_for, next.after - 1us) } else { held_for }
    repeats = (end - speed.after) / speed.interval + 1
    total = total.add(Integer.from_int(repeats).mul_int(speed.steps))
  }

  total
}

// Returns when the first repeat after `held_for` comes, or none if there are no speeds.
pub fn Pace.next_repeat(self, held_for: Duration) -> Duration? {
  speedup = @speeds.first_where(speed => speed.after > held_for)?.after
  current = @speeds.last_where(speed => speed.after <= held_for) else return speedup
  repeat = held_for - (held_for - current.after) % current.interval + current.interval
  min(repeat, speedup else repeat)
}

// How many steps are due once the button has been held that long, apart from the press's own.
pub spec fn Pace.steps_due(self, held_for: Duration) -> Int {
  @steps_of_first(@speeds.size, held_for)
}

spec fn Pace.steps_of_first(self, count: Int, held_for: Duration) -> Int {
  decreases count

  if count <= 0 or count > @speeds.size { return 0 }
  @steps_of_first(count - 1, held_for) + @repeats_at(count - 1, held_for) * @speeds[count - 1].steps
}

// A speed repeats when it begins, and at every interval that's before the next one begins.
spec fn Pace.repeats_at(self, index: Int, held_for: Duration) -> Int {
  speed = @speeds.get(index) else return 0
  var last = held_for.micros()
  if @speeds.get(index + 1) is some(next) { last = min(last, next.after.micros() - 1) }
  if last < speed.after.micros() { return 0 }
  (last - speed.after.micros()) / speed.interval.micros() + 1
}

// Nothing is due at the press, and holding for longer never takes a step back.
pub proof fn steps_only_grow(pace: Pace, shorter: Duration, longer: Duration) {
  claim pace.steps_due(0s) == 0 and pace.steps_due(shorter) >= 0
  claim if shorter <= longer { pace.steps_due(shorter) <= pace.steps_due(longer) }
}

proof fn later_speeds_add_nothing(pace: Pace, begun: Int, count: Int, held_for: Duration) {
  require 0 <= begun <= count <= pace.speeds.size
  require every i in begun..count { held_for < pace.speeds[i].after }
  decreases count

  claim pace.steps_of_first(count, held_for) == pace.steps_of_first(begun, held_for)

  if count > begun { later_speeds_add_nothing(pace, begun, count - 1, held_for) }
}
