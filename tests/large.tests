import numberfield { Field }

test "twenty thousand digits can be pasted, edited, stepped and committed" {
  var field = Field.new()
  field.paste("9" + ",999".repeat(6_666))
  field.select(3, 3)
  field.type_key('9')
  field.step(:up)
  expect field.view().text == "100{",000".repeat(6_666)}.00"
  expect field.commit() is :accepted(value) and value.text() == "1{"0".repeat(20_000)}.00"
}

test "a hundred changes to twenty thousand digits can be undone, redone and reverted" {
  var field = Field.new()
  field.paste("9".repeat(20_000))
  _ = field.commit()
  field.move(:end)
  committed = field.view()
  field.move(:start)
  first = field.view()
  for _ in 0..100 { field.paste("1") }
  last = field.view()

  for _ in 0..100 { expect field.undo() }
  expect field.view() == first and not field.can_undo()
  for _ in 0..100 { expect field.redo() }
  expect field.view() == last
  expect field.revert() and field.view() == committed
}

test "twenty thousand digits keep a ledger's sign, and as many signs are refused" {
  var field = Field.new()
  digits = "9" + ",999".repeat(6_666)
  expect field.paste("{"(".repeat(20_000)}5{")".repeat(20_000)}") fails :not_a_number
  expect field.paste("5{"-".repeat(20_000)}") fails :not_a_number
  field.paste(each("({digits})", "{digits}-"))
  expect field.view().text == "-{digits}"
}

test "twenty thousand spare zeros are dropped, and as many spaces don't hide a break" {
  var field = Field.new()
  (zeros, spaces) = ("0".repeat(20_000), " ".repeat(20_000))
  expect field.paste(each("-\t{spaces}5", "5\t{spaces}-")) fails :not_a_number
  field.paste("12.")
  field.paste("5{zeros}")
  expect field.view().text == "12.50"
}
