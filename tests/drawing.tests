// Draws random counters and items.
import numbering { Anchor, Counter, Item, Mark, Start }
import random { Rng }

fn random_anchor(edit rng: Rng, counters: [Counter]) -> Anchor {
  counter = counters[rng.below(counters.size)]
  Anchor { counter: counter.name, level: 1 + rng.below(counter.levels) }
}

pub fn random_counters(edit rng: Rng) -> List<Counter> {
  var counters = List<Counter>()
  for index in 0..1 + rng.below(4) {
    var counter = Counter { name: "counter {index}", levels: 1 + rng.below(3) }
    if index > 0 {
      if rng.below(2) == 0 { counter.within = random_anchor(edit rng, counters) }
      for _ in 0..rng.below(3) { counter.reset_by.push(random_anchor(edit rng, counters)) }
    }

    counters.push(counter)
  }

  counters
}

// Usually low, so that labels repeat. The others are at the radix of src/roster.stet, where two
// labels can share a key, and at the top, where sums come nearest to overflowing.
fn random_start(edit rng: Rng) -> Start {
  offset = rng.below(5)
  match rng.below(8) {
    0 => 2_654_435 + offset
    1 => (1 << 62) - offset
    else => offset
  }
}

// One item in `rarity` is a restart, and as many are unnumbered. A high rarity also favors the last
// counter's deepest level, which gives long runs that nothing resets.
pub fn random_item(edit rng: Rng, counters: [Counter], rarity: Int) -> Item<Int> {
  last = counters[counters.size - 1]
  anchor = if rng.below(rarity) < 4 {
    random_anchor(edit rng, counters)
  } else {
    Anchor { counter: last.name, level: last.levels }
  }

  mark: Mark = match rng.below(rarity) {
    0 => :restart(random_start(edit rng))
    1 => :unnumbered
    else => :next
  }

  Item { counter: anchor.counter, level: anchor.level, mark, value: rng.below(1_000_000) }
}

// Usually 0 or 1, and sometimes enough to fill several leaves.
pub fn random_count(edit rng: Rng) -> Size {
  rng.below(if rng.below(4) == 0 { 150 } else { 2 })
}
