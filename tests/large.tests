import numberfield { Field }

test "twenty thousand digits can be pasted, edited, stepped and committed" {
  var field = Field.new()
  field.paste("9" + ",999".repeat(6_666))
  field.select(3, 3)
  field.type_key('9')
  field.step(:up)
  expect field.view().text == "100{",000".repeat(6_666)}.00"
  expect field.commit() is :accepted(value) and value.text() == "1{"0".repeat(20_000)}.00"
}
