expect Label.parse("3.0.12") == Label { numbers: [3, 0, 12] }

test "leading zeros are ignored" {
  label = Label.parse("01.001") else panic("that's a label")
  expect label.numbers == [1, 1] and "{label}" == "1.1"
}

test "other text isn't a label" {
  expect Label.parse(each("", ".", "1.", ".1", "1..2", "1.a", " 1", "-1", "+1")) is none
  expect Label.parse("9223372036854775808") is none
}

test "a printed label reads back" (first: Size, rest: List<Size>) {
  label = Label { numbers: ([first] + rest).map(number => Int(number)) }
  expect Label.parse("{label}") == label
}
