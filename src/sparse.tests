import random

fn Sparse.is_in_shape(self) -> Bool {
  :node(left, _, right) = @body else return @height == 0
  @height == max(left.height, right.height) + 1
    and (left.height - right.height).abs() <= 1
    and left.is_in_shape()
    and right.is_in_shape()
}

test "any edits keep the order and the balance" (seed: u32) {
  var rng = random.new(seed)
  var sparse = Sparse.gap(300), plain = List<Handle?>.filled(300, none)
  for step in 0..200 {
    start = rng.below(plain.size + 1)
    end = min(start + rng.below(1 << rng.below(6)), plain.size)
    match rng.below(8) {
      0 => {
        count = rng.below(20)
        expect sparse.splice(start, end, Sparse.gap(count)).size == end - start
        plain = plain[..start] + List<Handle?>.filled(count, none) + plain[end..]
      }
      1 => {
        others = plain[..start] + plain[end..]
        to = rng.below(others.size + 1)
        sparse.move(start, end, to)
        plain = others[..to] + plain[start..end] + others[to..]
      }
      2 => expect sparse.within(start, end) == plain[start..end].filter_map(place => place)
      else => if start < plain.size {
        plain[start] = if rng.below(5) == 0 { none } else { numbered(step) }
        sparse.set(start, plain[start])
      }
    }

    expect sparse.is_in_shape()
  }

  expect List.filled_by(sparse.size, position => sparse.get(position)) == plain
}

test "a list that has lost its handles is one gap again" {
  var sparse = Sparse.gap(1_000_000)
  for number in 0..1000 { sparse.set(number * 7, numbered(number)) }
  expect sparse.height <= 11

  _ = sparse.splice(0, 7000, Sparse.gap(1))
  expect sparse.body is :gap and sparse.size == 993_001
}
