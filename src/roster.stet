// Lists the labels that a run's items in one slot bear, so that a lookup can skip the run.
//
// Tallies give each number's range, which is enough while labels only rise. Where restarts repeat
// them, a run can have chapters 1 to 4 and sections 1 to 30, and still no 3.10.
//
// A label is listed by its key, with its numbers counted from the start of the run. Until the run
// pins a number, that number is open: the true one is higher by whatever came before the run.

import ./entry { Entry }
import ./scheme { Scheme }
import ./tally { Tally }

// An edit merges the rosters on its path, so it would be slowed by longer ones.
const max_spans = 128

// Two labels may share a key, which can only make a lookup search a run that it could have skipped.
const radix: u64 = 2_654_435

pub type Roster =
  // The tallies are enough, so the labels aren't listed.
  | rising
  | listed(List<Span>)
  // Listing them would have slowed an edit too much.
  | too_long

// The keys from `first` to `first + extra`, of labels that each begin with `open` open numbers. One
// span holds labels such as 3.1 to 3.30.
pub type Span { open: Size, first: u64, extra: u64 }

// Returns whether a run's spans have the key of the wanted numbers, given the numbers before it.
pub fn may_have(spans: [Span], before: [Int], wanted: [Int]) -> Bool {
  if spans.is_empty() { return false }

  whole = key(wanted, wanted.size)
  var open = 0, target = whole
  for span in spans {
    if span.open != open {
      open = span.open
      target = whole -% key(before, open)
    }

    if target -% span.first <= span.extra { return true }
  }

  false
}

// A roster that's being made, from the start of its run.
pub type Draft {
  pub readonly slot: Size,
  shown: [Size],
  numbers: List<Int>,
  open: Size,
  spans: List<Span> = [],
}

pub fn Draft.new(slot: Size, scheme: Scheme) -> Draft {
  shown = scheme.slots[slot].shown
  Draft { slot, shown, numbers: List.filled(shown.size, 0), open: shown.size }
}

pub fn Draft.add_entries<T: Owned>(edit self, entries: [Entry<T>], scheme: Scheme) {
  for entry in entries { @add_entry(entry, scheme) }
}

fn Draft.add_entry<T: Owned>(edit self, entry: Entry<T>, scheme: Scheme) {
  // Whatever changes a label's earlier numbers resets its last one.
  if entry.effect_on(@slot, scheme) is :keep { return }

  for index, slot in @shown {
    effect = entry.effect_on(slot, scheme)
    @numbers[index] = effect.applied_to(@numbers[index])
    if effect.is_a(:pin) { @open = min(@open, index) }
  }

  if entry.slot == @slot and entry.mark is not :unnumbered {
    push_span(edit @spans, Span { open: @open, first: key(@numbers, @numbers.size), extra: 0 })
  }
}

// Adds a run whose spans are known, given its tally for each slot.
pub fn Draft.add_run(edit self, spans: [Span], tallies: [Tally]) {
  @spans.reserve(spans.size)
  var open = 0, shift: u64 = 0
  for span in spans {
    if span.open != open {
      open = span.open
      shift = key(@numbers, open)
    }

    first = span.first +% shift
    push_span(edit @spans, Span { open: min(@open, span.open), first, extra: span.extra })
  }

  for index, slot in @shown {
    @numbers[index] = tallies[slot].applied_to(@numbers[index])
    if tallies[slot].has(:pin) { @open = min(@open, index) }
  }
}

pub fn Draft.finish(take self) -> Roster {
  var sorted = take @spans
  sorted.sort_with((a, b) => a.open > b.open or (a.open == b.open and a.first < b.first))
  var spans = List<Span>()
  spans.reserve(sorted.size)
  for span in sorted { push_span(edit spans, span) }
  if spans.size > max_spans { :too_long } else { :listed(spans) }
}

// Adds a span, or widens the last one if they touch.
fn push_span(edit spans: List<Span>, span: Span) {
  if not spans.is_empty() {
    edit last = spans[spans.size - 1]
    gap = span.first -% last.first
    if last.open == span.open and gap <= last.extra + 1 {
      last.extra = max(last.extra, gap + span.extra)
      return
    }
  }

  spans.push(span)
}

// Returns the key of the first `count` numbers, with 0 for each of the others.
fn key(numbers: [Int], count: Size) -> u64 {
  var total: u64 = 0
  for index, number in numbers {
    total = total *% radix +% u64.wrap(if index < count { number } else { 0 })
  }

  total
}
