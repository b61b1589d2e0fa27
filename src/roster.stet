// Lists the labels that a segment's items in one slot bear, so that a lookup can skip the segment.
//
// Tallies give each number's range, which is enough while labels only rise. Where restarts repeat
// them, a segment can have chapters 1 to 4 and sections 1 to 30, and still no 3.10.
//
// A label is listed by its key, with its numbers counted from the start of the segment. Until the
// segment pins a number, that number is open: the true one is higher by whatever came before the
// segment.

part proofs/roster

import ./entry { Entry, effects }
import ./scheme { Scheme }
import ./tally {
  Origin, Tally, counted, counts_in_two_parts, happens, offset_lasts_until_pinned, origin_after,
  origin_is_the_latest, tally_counts,
}

// An edit merges the rosters on its path, so it would be slowed by longer ones. The limit is on the
// spans with the same open numbers, since a segment that begins inside a repeated part lists that
// part's labels twice: open until the next repeat, and pinned from there.
const max_spans = 128

// Two labels may share a key, which can only make a lookup search a segment that it could have
// skipped.
const radix: u64 = 2_654_435

pub type Roster =
  // The tallies are enough, so the labels aren't listed.
  | rising
  | listed(List<Span>)
  // There were too many to list, so it omits labels that have a carried number. Tallies rule those
  // out, so long as the count only rises.
  | partly_listed(List<Span>)
  // Listing them would have slowed an edit too much.
  | too_long

// The keys from `first` to `first + extra`, of labels that each begin with `open` open numbers. One
// span holds labels such as 3.1 to 3.30. It's carried if each of them has a carried number.
pub type Span { open: u32, is_carried: Bool, first: u64, extra: u64 }

// Returns whether a segment's spans have the key of the wanted numbers, given the numbers before
// it.
pub fn may_have(spans: [Span], before: [Int], wanted: [Int]) -> Bool {
  claim result == have_key(spans, before, wanted)

  if spans.is_empty() { return false }

  whole = key(wanted, wanted.size)
  var open = 0, target = whole
  for span in spans {
    invariant target == wrapped(exact_key(wanted, wanted.size) - exact_key(before, open))

    if span.open != open {
      open = span.open
      target = whole -% key(before, open)
    }

    // This keeps the proof's search short.
    prove (wrapped(target - span.first) <= span.extra)
      == span.has(exact_key(wanted, wanted.size) - exact_key(before, span.open))
    if target -% span.first <= span.extra { return true }
  }

  false
}

// A roster that's being made, from the start of its segment.
pub type Draft<T: Owned> {
  pub readonly slot: Size,
  shown: [Size],
  numbers: List<Int>,
  open: Size,
  // Which is the first of the numbers that's carried. It's past their end if none is.
  carried: Size,
  spans: List<Span> = [],
  omits_carried: Bool = false,
  pub readonly entries: ProofOnly<List<Entry<T>>> = proof_only([]),
}

pub fn Draft.new(slot: Size, scheme: Scheme) -> Draft<T> {
  claim result.is_sound(scheme) and result.slot == slot and result.entries.size == 0

  shown = scheme.slots[slot].shown
  Draft { slot, shown, numbers: List.filled(shown.size, 0), open: shown.size, carried: shown.size }
}

pub fn Draft.add_entries(edit self, entries: [Entry<T>], scheme: Scheme) {
  proved require @is_sound(scheme)
  claim @has_added(old self, entries, scheme)

  for entry in entries { @add_entry(entry, scheme) }
}

fn Draft.add_entry(edit self, entry: Entry<T>, scheme: Scheme) {
  proved require @is_sound(scheme)
  claim @has_added(old self, [entry], scheme)

  spec before = self
  @entries = proof_only(@entries + [entry])
  prove every index, slot in @shown {
    effect = entry.effect(slot, scheme)
    counted(effects(@entries, slot, scheme), 0) == counted([effect], before.numbers[index])
      and happens(:pin, effects(@entries, slot, scheme))
        == (index >= before.open or effect.is_a(:pin))
  }

  prove every slot in @shown {
    effect = entry.effect(slot, scheme)
    origin_after(effects(@entries, slot, scheme))
      == if effect.is_a(:pin) {
        effect.origin()
      } else {
        origin_after(effects(before.entries, slot, scheme))
      }
  }

  proof change_resets_the_rest(entry, @shown, scheme)

  // Whatever changes a label's earlier numbers resets its last one.
  if entry.effect_on(@slot, scheme) is :keep | :show { return }

  for index, slot in @shown {
    invariant @numbers.size == @shown.size and @open <= @shown.size
    invariant @open <= before.open
    invariant @open == before.open or entry.effect(@shown[@open], scheme).is_a(:pin)
    invariant @carried >= @shown.size
      or if @carried < index {
        has_carried(@entries, @shown[@carried], scheme)
      } else {
        @carried == before.carried
      }

    effect = entry.effect_on(slot, scheme)
    @numbers[index] = effect.applied_to(@numbers[index])
    @note_origin(index, effect.origin())
  }

  prove @numbers == own_numbers(@entries, @shown, scheme)
  prove leaves_open(@entries, @shown, @open, scheme)
  if entry.slot == @slot and entry.mark is not :unnumbered {
    is_carried = @carried < @shown.size
    first = key(@numbers, @numbers.size)
    push_span(edit @spans, Span { open: u32(@open), is_carried, first, extra: 0 })
    proof wider_spans_list(before.spans, @spans, @omits_carried, before.entries, @slot, scheme)
  }

  proof one_more_is_listed(@spans, @omits_carried, before.entries, entry, @slot, scheme)
}

// Adds a segment whose spans are known, given its tally for each slot.
pub fn Draft.add_segment(
  edit self,
  spans: [Span],
  omits_carried: Bool,
  tallies: [Tally],
  entries: ProofOnly<[Entry<T>]>,
  scheme: ProofOnly<Scheme>,
) {
  proved require @is_sound(scheme), lists(spans, omits_carried, entries, @slot, scheme)
  proved require every slot, tally in tallies { tally.sums_up(effects(entries, slot, scheme)) }
  claim @has_added(old self, entries, scheme)

  spec before = self
  push_shifted(edit @spans, spans, @numbers, @open, @carried)
  @omits_carried = @omits_carried or omits_carried
  proof joined_spans_list(
    @spans, spans, @omits_carried, @entries, entries, @slot, @open, @carried, scheme,
  )

  @entries = proof_only(@entries + entries)
  for index, slot in @shown {
    invariant every other, number in @numbers {
      number
        == if other < index {
          counted(effects(@entries, @shown[other], scheme), 0)
        } else {
          before.numbers[other]
        }
    }

    invariant @carried >= @shown.size
      or if @carried < index {
        has_carried(@entries, @shown[@carried], scheme)
      } else {
        @carried == before.carried
      }

    // This keeps the proof's search short.
    invariant @open <= before.open
      and (@open == before.open or happens(:pin, effects(entries, @shown[@open], scheme)))
      and every done in 0..min(index, @open) {
        not happens(:pin, effects(entries, @shown[done], scheme))
      }

    proof segments_join(before.entries, entries, slot, scheme)
    tally = tallies[slot]
    proof tally_counts(tally, effects(entries, slot, scheme), @numbers[index])
    @numbers[index] = tally.applied_to(@numbers[index])
    @note_origin(index, tally.origin)
  }

  proof open_carries_on(before.entries, entries, @shown, before.open, @open, scheme)
}

// Notes how an entry or a segment that was added left one of the numbers. Call it for each, in
// order.
fn Draft.note_origin(edit self, index: Size, origin: Origin) {
  if origin is not :open { @open = min(@open, index) }
  if origin is :carried { @carried = min(@carried, index) }
  if origin is :fresh and @carried == index { @carried = @shown.size }
}

pub fn Draft.finish(take self, scheme: ProofOnly<Scheme>) -> Roster {
  proved require @is_sound(scheme)
  claim result.is_true_of(old @entries, old @slot, scheme)

  spec before = self
  var sorted = take @spans
  sorted.sort_with((a, b) => a.open > b.open or (a.open == b.open and a.first < b.first))
  var spans = List<Span>()
  spans.reserve(sorted.size)
  for done, span in sorted {
    invariant only_grew(sorted[..done], spans)

    push_span(edit spans, span)
  }

  proof wider_spans_list(
    before.spans, spans, before.omits_carried, before.entries, before.slot, scheme,
  )
  if not @omits_carried and not are_too_many(spans) { return :listed(spans) }

  fresh = spans.filter(span => not span.is_carried)
  proof fresh_spans_list(spans, fresh, before.entries, before.slot, scheme)
  if are_too_many(fresh) { :too_long } else { :partly_listed(fresh) }
}

// The spans are sorted, so those with the same open numbers are together.
fn are_too_many(spans: [Span]) -> Bool {
  for index in max_spans..spans.size {
    if spans[index].open == spans[index - max_spans].open { return true }
  }

  false
}

// Adds a later segment's spans, given the numbers before that segment, how many of them are open,
// and which is the first that's carried.
fn push_shifted(edit spans: List<Span>, later: [Span], before: [Int], open: Size, carried: Size) {
  claim only_grew(old spans, spans) and are_shifted_into(later, spans, before, open, carried)

  spans.reserve(later.size)

  // Spans with the same open numbers are together, so the shift seldom changes.
  var shifted = 0, shift: u64 = 0
  for done, span in later {
    invariant shift == wrapped(exact_key(before, shifted))

    if span.open != shifted {
      shifted = span.open
      shift = key(before, shifted)
    }

    spec so_far = spans
    push_span(edit spans, Span {
      open: u32(min(open, span.open)),
      is_carried: span.is_carried or carried < span.open,
      first: span.first +% shift,
      extra: span.extra,
    })

    proof shifted_spans_stay(later[..done], so_far, spans, before, open, carried)
  }
}

// Adds a span, or widens the last one if they touch.
fn push_span(edit spans: List<Span>, span: Span) {
  claim only_grew(old spans, spans) and span.is_within(spans)

  if not spans.is_empty() {
    edit last = spans[spans.size - 1]
    gap = span.first -% last.first
    if last.open == span.open and gap <= last.extra + 1 {
      last.extra = max(last.extra, gap + span.extra)
      last.is_carried = last.is_carried and span.is_carried
      return
    }
  }

  spans.push(span)
}

// Returns the key of the first `count` numbers, with 0 for each of the others.
fn key(numbers: [Int], count: Size) -> u64 {
  claim result == wrapped(exact_key(numbers, count))

  var total: u64 = 0
  for index, number in numbers {
    total = total *% radix +% u64.wrap(if index < count { number } else { 0 })
  }

  total
}

pub spec fn Roster.is_true_of<T: Owned>(
  self,
  entries: [Entry<T>],
  slot: Int,
  scheme: Scheme,
) -> Bool {
  match self {
    :listed(spans) => lists(spans, false, entries, slot, scheme)
    :partly_listed(spans) => lists(spans, true, entries, slot, scheme)
    :rising | :too_long => true
  }
}

// Whether the label of each numbered entry in the slot is held by a span, or may be omitted.
pub spec fn lists<T: Owned>(
  spans: [Span],
  omits_carried: Bool,
  entries: [Entry<T>],
  slot: Int,
  scheme: Scheme,
) -> Bool {
  opaque

  every position, entry in entries {
    if entry.effect(slot, scheme).is_a(:item) {
      accounts_for(spans, omits_carried, entries[..position + 1], scheme.shown_by(slot), scheme)
    }
  }
}

// Whether a span holds the label that the entries end at, or it may be omitted.
spec fn accounts_for<T: Owned>(
  spans: [Span],
  omits_carried: Bool,
  entries: [Entry<T>],
  shown: [Size],
  scheme: Scheme,
) -> Bool {
  (omits_carried and ends_carried(entries, shown, scheme))
    or any span in spans { span.holds(entries, shown, scheme) }
}

// Whether the span holds the label that the entries end at.
spec fn Span.holds<T: Owned>(self, entries: [Entry<T>], shown: [Size], scheme: Scheme) -> Bool {
  leaves_open(entries, shown, @open, scheme)
    and @has(exact_key(own_numbers(entries, shown, scheme), shown.size))
    and (not @is_carried or ends_carried(entries, shown, scheme))
}

// Whether the label that the entries end at has a number that they leave carried.
spec fn ends_carried<T: Owned>(entries: [Entry<T>], shown: [Size], scheme: Scheme) -> Bool {
  any slot in shown { has_carried(entries, slot, scheme) }
}

spec fn has_carried<T: Owned>(entries: [Entry<T>], slot: Int, scheme: Scheme) -> Bool {
  origin_after(effects(entries, slot, scheme)) is :carried
}

// Whether the entries pin all but the first `open` of the slots.
spec fn leaves_open<T: Owned>(
  entries: [Entry<T>],
  shown: [Size],
  open: Int,
  scheme: Scheme,
) -> Bool {
  0 <= open <= shown.size and every index, slot in shown {
    happens(:pin, effects(entries, slot, scheme)) == (index >= open)
  }
}

spec fn own_numbers<T: Owned>(entries: [Entry<T>], shown: [Size], scheme: Scheme) -> [Int] {
  shown.map(slot => counted(effects(entries, slot, scheme), 0))
}

pub spec fn have_key(spans: [Span], before: [Int], wanted: [Int]) -> Bool {
  any span in spans {
    span.has(exact_key(wanted, wanted.size) - exact_key(before, span.open))
  }
}

spec fn Span.has(self, wanted: Int) -> Bool { wrapped(wanted - @first) <= @extra }

spec fn exact_key(numbers: [Int], count: Int) -> Int {
  claim if count <= 0 { result == 0 }

  last = numbers.last() else return 0
  exact_key(numbers[..numbers.size - 1], count) * radix
    + if numbers.size <= count { last } else { 0 }
}

spec fn wrapped(number: Int) -> Int { number.floor_mod(1 << 64) }

pub spec fn Draft.is_sound(self, scheme: Scheme) -> Bool {
  @slot < scheme.slots.size
    and @shown == scheme.shown_by(@slot)
    and @numbers == own_numbers(@entries, @shown, scheme)
    and leaves_open(@entries, @shown, @open, scheme)
    and (@carried >= @shown.size or has_carried(@entries, @shown[@carried], scheme))
    and lists(@spans, @omits_carried, @entries, @slot, scheme)
}

pub spec fn Draft.has_added(self, before: Draft<T>, entries: [Entry<T>], scheme: Scheme) -> Bool {
  @is_sound(scheme) and @slot == before.slot and identical(@entries, before.entries + entries)
}
