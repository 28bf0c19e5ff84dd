// Makes an entry from text that has a | at the caret, and perhaps a ^ at the anchor.
fn marked(text: Str, places: Size = 2) -> Entry {
  var entry = Entry.new(places)
  entry.insert(text.replace("|", "").replace("^", ""))
  caret = text.replace("^", "").find('|') else panic("the caret is marked")
  entry.select(text.replace("|", "").find('^') else caret, caret)
  entry
}

fn inserting(text: Str, inserted: Str, places: Size = 2) -> Entry {
  var entry = marked(text, places)
  entry.insert(inserted)
  entry
}

fn deleting(text: Str, motion: Motion) -> Entry {
  var entry = marked(text)
  entry.delete(motion)
  entry
}

fn moving(text: Str, motion: Motion, is_selecting: Bool = false) -> Entry {
  var entry = marked(text)
  entry.move(motion, is_selecting)
  entry
}

test "an unfinished entry has a value as soon as it has a digit" {
  expect marked(each("|", "-|", ".|", "-.|")).value() is none
  expect marked("12.|").value() == Amount.read("12.00")
  expect marked("-.5|").value() == Amount.read("-0.50")
  expect marked("-00|").value() == Amount.read("0.00")
}

test "symbols go in at the caret, or in place of the selection" {
  expect inserting("1|3", "2") == marked("12|3")
  expect inserting("|13", "-") == marked("-|13")
  expect inserting("1|2.3^4", ".") == marked("1.|4")
  expect inserting("^-5|", "-") == marked("-|")
}

test "an edit that couldn't lead to a number is refused" {
  expect inserting(each("1|", "-|", "|-"), "-") fails :misplaced_minus
  expect inserting("|-1", "2") fails :misplaced_minus
  expect inserting("1.2|", ".") fails :second_point
  expect inserting(each("1.23|", "1.|23", "1.00|"), "0") fails :too_many_places
  expect inserting(each("1|234", "1|000"), ".") fails :too_many_places
  expect inserting("1|", ".", 0) fails :too_many_places
}

test "zeros at the end of the fraction make way for a digit" {
  expect inserting("12.|00", "5") == marked("12.5|0")
  expect inserting("12.5|0", "7") == marked("12.57|")
}

test "deleting takes the selection, or else what's beside the caret" {
  expect deleting("1|005", :left) == marked("|005")
  expect deleting("1|.5", :right) == marked("1|5")
  expect deleting("-12|3", :start) == marked("|3")
  expect deleting("1^2.|3", each(Motion.all)) == marked("1|3")
  expect deleting("|1", :left) == marked("|1")
  expect deleting("1|", :right) == marked("1|")
}

test "the caret moves as it does in a text box" {
  expect moving("1|23", :right) == marked("12|3")
  expect moving("1|23", :end, true) == marked("1^23|")
  expect moving("1^23|4", :left) == marked("1|234")
  expect moving("1^23|4", :right) == marked("123|4")
  expect moving("1^23|4", :left, true) == marked("1^2|34")
}
