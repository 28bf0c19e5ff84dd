// Plays a short session with a price field, and prints what a user interface would draw.

import numberfield { Field, Format, Options }

fn main() {
  var field =
    Field.new(Options { format: Format { prefix: "$" }, min: "50", max: "25000", step: "0.25" })
  type_a_price(edit field)
  paste_prices(edit field)
  hold_the_up_button(edit field)
  take_it_back(edit field)
}

fn draw(event: Str, field: Field) {
  view = field.view()
  text = "{view.text[..view.caret]}|{view.text[view.caret..]}"
  value = view.value?.text() else "no value yet"
  Console.print("{event.pad_end(20)}{text.pad_end(17)}{value}")
}

fn type_keys(edit field: Field, keys: Str) {
  for key in keys.chars {
    field.type_key(key) catch refusal {
      Console.print("{"type {key}".pad_end(20)}refused: {refusal}")
      continue
    }

    draw("type {key}", field)
  }
}

fn type_a_price(edit field: Field) {
  type_keys(edit field, "-")
  field.delete(:left)
  draw("backspace", field)
  type_keys(edit field, "124")
  field.move(:left)
  draw("left", field)
  type_keys(edit field, "3x")
  commit(edit field)
}

fn paste_prices(edit field: Field) {
  for text in ["1.234.567,8", "1.500"] {
    field.select_all()
    paste(edit field, text)
    commit(edit field)
  }
}

fn paste(edit field: Field, text: Str) {
  field.paste(text) catch refusal {
    Console.print("{"paste {text}".pad_end(20)}refused: {refusal}")

    // A real program would ask which was meant. This user picks the first.
    if refusal is :ambiguous(first, _) {
      field.paste_amount(first)
      draw("pick {first}", field)
    }

    return
  }

  draw("paste {text}", field)
}

fn commit(edit field: Field) {
  match field.commit() {
    :empty | :accepted(_) => draw("commit", field)
    :clamped(_, _) => draw("commit (clamped)", field)
  }
}

// A real program would pass the clock's time on each frame. This one makes the later times up.
fn hold_the_up_button(edit field: Field) {
  start = Clock.monotonic()
  field.press(:up, start)
  draw("press up", field)
  for held_for in [1s, 2s, 4s, 8s] {
    field.tick(start + held_for)
    draw("held for {held_for}", field)
  }

  field.release(start + 8.5s)
  draw("released at 8.5s", field)
}

fn take_it_back(edit field: Field) {
  field.undo()
  draw("undo", field)
  field.redo()
  draw("redo", field)
  while field.revert() { draw("escape", field) }
  Console.print("{"escape".pad_end(20)}not used, so the dialog closes")
}
