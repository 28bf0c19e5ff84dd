type Small = Int where 1 <= it <= 9

test "a pace agrees with a timer that counts each millisecond" (
  stages: List<(Small, Small, Small)>,
) {
  var speeds = List<Speed>(), last = 0
  for (wait, interval, steps) in stages {
    last += wait
    speeds.push(Speed { after: last * 1ms, interval: interval * 1ms, steps })
  }

  pace = Pace.from_speeds(speeds) else panic("those are in order")
  var total = 0, current: Speed? = none, due: Duration? = none
  for ms in 1..last + 20 {
    now = ms * 1ms
    for speed in speeds {
      if speed.after == now { (current, due) = (speed, now) }
    }

    expect (pace.next_repeat(now - 1ms) == now) == (due == now)
    if due == now and current is some(speed) {
      total += speed.steps
      due = now + speed.interval
    }

    expect pace.steps_by(now).to_int() == total
  }
}

test "the longest and fastest hold doesn't overflow" {
  speed = Speed { after: 1us, interval: 1us, steps: Int.max_value() }
  pace = Pace.from_speeds([speed]) else panic("that's positive")
  longest = MonotonicTime.distant_future() - MonotonicTime.distant_past()
  expect pace.steps_by(longest) == Integer.from_int(longest.micros()).mul_int(Int.max_value())
}
