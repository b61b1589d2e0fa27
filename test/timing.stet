// Times a call on a thousand items and on a million. A scan would be a thousand times slower on the
// second, so the limit is a ratio, which doesn't depend on the machine's speed.
import numbering { Sequence }

const small_size = 1000
pub const large_size = 1_000_000
const max_slowdown = 20
const batch_size = 500

pub data Failed { check: Text }

pub fn verify(holds: Bool, check: Str) {
  if not holds { fail Failed { check } }
}

// The same document at two sizes.
pub data Pair { small: Sequence<Int>, large: Sequence<Int> }

pub fn Pair.of<E>(build: fn(Int) -> Sequence<Int> fails E) -> Pair {
  Pair { small: build(small_size), large: build(large_size) }
}

pub fn Pair.check<E>(edit self, name: Str, call: fn(edit Sequence<Int>) fails E) {
  small_time = batch_time(edit @small, call)
  large_time = batch_time(edit @large, call)
  Console.print("{name}: {batch_size} calls take {small_time} and then {large_time}")
  verify(large_time <= small_time * max_slowdown, "{name} doesn't scan")
}

// Returns the time of the quickest of several batches, since other programs can only add to it.
fn batch_time<E>(edit sequence: Sequence<Int>, call: fn(edit Sequence<Int>) fails E) -> Duration {
  var best = Duration.from_seconds(3600)
  began = Clock.monotonic()
  for _ in 0..20 {
    start = Clock.monotonic()
    for _ in 0..batch_size { call(edit sequence) }
    best = min(best, Clock.monotonic() - start)
    if Clock.monotonic() - began > 5s { break }
  }

  best
}
