import numberfield { Direction, Field, Options }
import ./helpers { amount, at, shown, tick_regularly, typed }

const whole = Options { places: 0 }

fn holding_up(options: Options = whole) -> Field {
  var field = Field.new(options)
  field.press(:up, at(0s))
  field
}

test "a held button steps at once, waits, and then speeds up" {
  var field = holding_up(), seen = List<Text>()
  for time in [399ms, 400ms, 1s, 2s, 3s, 4s, 6s, 7s] {
    field.tick(at(time))
    seen.push(field.view().text)
  }

  expect seen == ["1", "2", "8", "23", "52", "252", "742", "2,742"]
}

test "a held down button goes as far as a held up button" {
  var field = Field.new(whole), seen = List<Text>()
  field.press(:down, at(0s))
  for time in [399ms, 400ms, 1s, 2s, 3s, 4s, 6s, 7s] {
    field.tick(at(time))
    seen.push(field.view().text)
  }

  expect seen == ["-1", "-2", "-8", "-23", "-52", "-252", "-742", "-2,742"]
}

test "ticks that are rare, frequent or out of order end in the same place" (
  times: List<u16>,
  max: u16?,
) {
  options = Options { step: "0.25", max: max.map(limit => "{limit}") }
  var ticked = holding_up(options), once = holding_up(options)
  for ms in times { ticked.tick(at(ms * 1ms)) }
  once.tick(at((times.max() else 0) * 1ms))
  expect ticked.value() == once.value()
}

test "a released button has gone as far on a slow machine as on a fast one" {
  // It's at 52 after 3 s, and the eighteenth repeat of ten after that is due at the release itself.
  (direction, expected) = each((Direction.up, "232"), (Direction.down, "-232"))
  var field = Field.new(whole)
  field.press(direction, at(0s))
  tick_regularly(edit field, each(16ms, 1s, 1m), 3.9s)
  field.release(at(3.9s))
  field.tick(at(10s))
  expect field.view().text == expected and field.next_tick() is none
}

test "a hold that the other button ends has gone as far on a slow machine as on a fast one" {
  var field = holding_up()
  tick_regularly(edit field, each(16ms, 1s, 1m), 3.9s)
  field.press(:down, at(3.9s))
  expect field.view().text == "231"
}

test "a release with no time leaves the number as the last tick did" {
  var field = holding_up()
  tick_regularly(edit field, 1s, 3.9s)
  field.release()
  expect field.view().text == "52"
}

test "a timer can follow next_tick" {
  var field = holding_up()
  for expected in [400ms, 500ms, 600ms] {
    expect field.next_tick() == at(expected)
    field.tick(at(expected))
  }

  expect shown(field) == "4|"
}

test "a tick from before the press does nothing" {
  var field = holding_up()
  field.tick(at(-5s))
  expect shown(field) == "1|"
}

test "a hold stops at the limit" {
  var field = typed("3", Options { ..whole, min: "-5" })
  field.press(:down, at(0s))
  while field.next_tick() is some(time) { field.tick(time) }
  expect shown(field) == "-5|"
}

test "a keyboard's repeats don't restart a hold, but the other button does" {
  var field = holding_up()
  field.press(:up, at(300ms))
  expect shown(field) == "1|" and field.next_tick() == at(400ms)
  field.press(:down, at(300ms))
  expect shown(field) == "0|" and field.next_tick() == at(700ms)
}

type Ending = release | key | paste | delete | clear | set | commit | undo | revert

test "a hold doesn't outlast a release, an edit, a commit, an undo or a revert" {
  var field = holding_up()
  match each(Ending.all) {
    :release => field.release()
    :key => field.type_key('2')
    :paste => field.paste("2")
    :delete => field.delete(:left)
    :clear => field.clear()
    :set => field.set_value(amount("9"))
    :commit => _ = field.commit()
    :undo => field.undo()
    :revert => field.revert()
  }

  before = field.view()
  field.tick(at(10s))
  expect field.view() == before and field.next_tick() is none
}

test "with no speeds, a button doesn't repeat" {
  var field = holding_up(Options { ..whole, speeds: [] })
  field.tick(at(1h))
  expect shown(field) == "1|" and field.next_tick() is none
}
