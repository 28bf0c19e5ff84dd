// When a held button repeats. Everything follows from how long it has been held, so the result
// doesn't depend on how often the caller asks.

import big { Integer }

// Once a button has been held for `after`, it takes `steps` steps, and again at every `interval`
// until the next speed begins.
pub data Speed { after: Duration, interval: Duration, steps: Int = 1 }

pub const default_speeds: List<Speed> = [
  Speed { after: 400ms, interval: 100ms },
  Speed { after: 1.5s, interval: 50ms },
  Speed { after: 3s, interval: 50ms, steps: 10 },
  Speed { after: 6s, interval: 50ms, steps: 100 },
]

pub type Pace { pub readonly speeds: List<Speed> }
  claim every speed in @speeds { speed.after > 0s and speed.interval > 0s and speed.steps > 0 }

// Returns none unless each speed begins later than the one before, and all its parts are positive.
pub fn Pace.from_speeds(take speeds: List<Speed>) -> Pace? {
  if speeds.any(speed => speed.after <= 0s or speed.interval <= 0s or speed.steps <= 0) {
    return none
  }

  for i in 1..speeds.size {
    if speeds[i].after <= speeds[i - 1].after { return none }
  }

  Pace { speeds }
}

// Returns how many steps the repeats have taken once the button has been held that long.
pub fn Pace.steps_by(self, held_for: Duration) -> Integer {
  var total = Integer.from_int(0)
  for i, speed in @speeds {
    if held_for < speed.after { break }
    end = if @speeds.get(i + 1) is some(next) { min(held_for, next.after - 1us) } else { held_for }
    repeats = (end - speed.after) / speed.interval + 1
    total = total.add(Integer.from_int(repeats).mul_int(speed.steps))
  }

  total
}

// Returns when the first repeat after `held_for` comes, or none if there are no speeds.
pub fn Pace.next_repeat(self, held_for: Duration) -> Duration? {
  speedup = @speeds.first_where(speed => speed.after > held_for)?.after
  current = @speeds.last_where(speed => speed.after <= held_for) else return speedup
  repeat = held_for - (held_for - current.after) % current.interval + current.interval
  min(repeat, speedup else repeat)
}
