// An item's numbers, from the shallowest level to the deepest. It prints as "3.2.1".
pub data Label { numbers: List<Int> }

Label is Shown {
  fn text(self) -> Text { @numbers.map(number => "{number}").join(".") }
}

// Reads a label such as "3.2.1", or returns none if the text isn't numbers with dots between them.
pub fn Label.parse(text: Str) -> Label? {
  var numbers = List<Int>()
  for part in text.split('.') { numbers.push(try Int.of(try part.to_u64())) }
  Label { numbers }
}
