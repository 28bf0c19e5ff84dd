// Makes an entry from text that has a | at the caret, and perhaps a ^ at the anchor.
fn entry_from(text: Str, places: Size = 2) -> Entry {
  var entry = Entry.new(places)
  entry.insert(text.replace("|", "").replace("^", ""))
  caret = text.replace("^", "").find('|') else panic("the caret is marked")
  entry.select(text.replace("|", "").find('^') else caret, caret)
  entry
}

fn inserting(text: Str, inserted: Str, places: Size = 2) -> Entry {
  var entry = entry_from(text, places)
  entry.insert(inserted)
  entry
}

fn deleting(text: Str, motion: Motion) -> Entry {
  var entry = entry_from(text)
  entry.delete(motion)
  entry
}

fn moving(text: Str, motion: Motion, is_selecting: Bool = false) -> Entry {
  var entry = entry_from(text)
  entry.move(motion, is_selecting)
  entry
}

test "an unfinished entry has a value as soon as it has a digit" {
  expect entry_from(each("|", "-|", ".|", "-.|")).value() is none
  expect entry_from("12.|").value() == Amount.read("12.00")
  expect entry_from("-.5|").value() == Amount.read("-0.50")
  expect entry_from("-00|").value() == Amount.read("0.00")
}

test "symbols go in at the caret, or in place of the selection" {
  expect inserting("1|3", "2") == entry_from("12|3")
  expect inserting("|13", "-") == entry_from("-|13")
  expect inserting("1|2.3^4", ".") == entry_from("1.|4")
  expect inserting("^-5|", "-") == entry_from("-|")
}

test "an edit that couldn't lead to a number is refused" {
  expect inserting(each("1|", "-|", "|-"), "-") fails :misplaced_minus
  expect inserting("|-1", "2") fails :misplaced_minus
  expect inserting("1.2|", ".") fails :second_point
  expect inserting(each("1.23|", "1.|23", "1.00|"), "0") fails :too_many_places
  expect inserting(each("1|234", "1|000"), ".") fails :too_many_places
  expect inserting("1|", ".", 0) fails :too_many_places
}

test "zeros at the end of the fraction make way for a digit" {
  expect inserting("12.|00", "5") == entry_from("12.5|0")
  expect inserting("12.5|0", "7") == entry_from("12.57|")
}

test "deleting takes the selection, or else what's beside the caret" {
  expect deleting("1|005", :left) == entry_from("|005")
  expect deleting("1|.5", :right) == entry_from("1|5")
  expect deleting("-12|3", :start) == entry_from("|3")
  expect deleting("1^2.|3", each(Motion.all)) == entry_from("1|3")
  expect deleting("|1", :left) == entry_from("|1")
  expect deleting("1|", :right) == entry_from("1|")
}

test "the caret moves as it does in a text box" {
  expect moving("1|23", :right) == entry_from("12|3")
  expect moving("1|23", :end, true) == entry_from("1^23|")
  expect moving("1^23|4", :left) == entry_from("1|234")
  expect moving("1^23|4", :right) == entry_from("123|4")
  expect moving("1^23|4", :left, true) == entry_from("1^2|34")
}
