// An item's numbers, from the shallowest level to the deepest. It prints as "3.2.1".
pub data Label { numbers: List<Int> }

Label is Shown {
  fn text(self) -> Text { @numbers.map(number => "{number}").join(".") }
}
