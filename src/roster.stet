// Lists the labels that a segment's items in one slot bear, so that a lookup can skip the segment.
//
// Tallies give each number's range, which is enough while labels only rise. Where restarts repeat
// them, a segment can have chapters 1 to 4 and sections 1 to 30, and still no 3.10.
//
// A label is listed by its key, with its numbers counted from the start of the segment. Until the
// segment pins a number, that number is open: the true one is higher by whatever came before the
// segment.
//
// A restart above 1 usually carries a count on from earlier in the document, and labels that have
// such a carried number may never repeat. If the list gets too long, it omits those, since tallies
// rule them out so long as the count only rises. The few labels that repeat among them stay listed.

part proofs/roster

import ./entry { Entry, effects }
import ./scheme { Scheme }
import ./tally {
  Origin, Tally, counted, counts_in_two_parts, happens, offset_lasts_until_pinned, origin_after,
  origin_is_the_latest, tally_counts,
}

// An edit merges the rosters on its path, so it would be slowed by longer ones. The limit is on the
// runs with the same open numbers, since a segment that begins inside a repeated part lists that
// part's labels twice: open until the next repeat, and pinned from there.
const max_runs = 128

// Two labels may share a key, which can only make a lookup search a segment that it could have
// skipped.
const radix: u64 = 2_654_435

pub type Roster =
  // The tallies are enough, so the labels aren't listed.
  | rising
  // No item is in the slot.
  | empty
  | listed(Listing)
  // Listing them would have slowed an edit too much.
  | too_long

// Each label is in one of the runs, unless it has a carried number and those are omitted.
pub data Listing { runs: List<Run> = [], omits_carried: Bool = false }

pub const no_labels = Listing {}

// The keys from `first` to `first + extra`, of labels that each begin with `open` open numbers. One
// run holds labels such as 3.1 to 3.30. It's carried if each of them has a carried number.
pub type Run { open: u32, is_carried: Bool, first: u64, extra: u64 }

// Returns whether a run has the key of the wanted numbers, given the numbers before the segment.
pub fn Listing.may_have(self, before: [Int], wanted: [Int]) -> Bool {
  claim result == @has_key(before, wanted)

  if @runs.is_empty() { return false }

  whole = key(wanted, wanted.size)
  var open = 0, target = whole
  for run in @runs {
    invariant target == wrapped(exact_key(wanted, wanted.size) - exact_key(before, open))

    if run.open != open {
      open = run.open
      target = whole -% key(before, open)
    }

    // Kept for a user's release, as src/proofs/README.md explains.
    prove (wrapped(target - run.first) <= run.extra)
      == run.has(exact_key(wanted, wanted.size) - exact_key(before, run.open))
    if target -% run.first <= run.extra { return true }
  }

  false
}

// A roster that's being made, from the start of its segment.
pub type Draft<T: Owned> {
  pub readonly slot: Size,
  shown: [Size],
  numbers: List<Int>,
  open: Size,
  // The index of the first of the numbers that's carried.
  first_carried: Size? = none,
  listing: Listing = Listing {},
  pub readonly entries: ProofOnly<List<Entry<T>>> = proof_only([]),
}

// `room` is how many runs it can take before it has to grow.
pub fn Draft.new(slot: Size, scheme: Scheme, room: Size = 0) -> Draft<T> {
  claim result.is_sound(scheme) and result.slot == slot and result.entries.size == 0

  shown = scheme.slots[slot].shown
  var draft = Draft<T> { slot, shown, numbers: List.filled(shown.size, 0), open: shown.size }
  draft.listing.runs.reserve(room)
  draft
}

pub fn Draft.add_entries(edit self, entries: [Entry<T>], scheme: Scheme) {
  proved require @is_sound(scheme)
  claim @has_added(old self, entries, scheme)

  for entry in entries { @add_entry(entry, scheme) }
}

fn Draft.add_entry(edit self, entry: Entry<T>, scheme: Scheme) {
  proved require @is_sound(scheme)
  claim @has_added(old self, [entry], scheme)

  spec before = self
  @entries = proof_only(@entries + [entry])
  prove every index, slot in @shown {
    effect = entry.effect(slot, scheme)
    counted(effects(@entries, slot, scheme), 0) == counted([effect], before.numbers[index])
      and happens(:pin, effects(@entries, slot, scheme))
        == (index >= before.open or effect.is_a(:pin))
  }

  prove every slot in @shown {
    effect = entry.effect(slot, scheme)
    origin_after(effects(@entries, slot, scheme))
      == if effect.is_a(:pin) {
        effect.origin()
      } else {
        origin_after(effects(before.entries, slot, scheme))
      }
  }

  proof change_resets_the_rest(entry, @shown, scheme)

  // Whatever changes a label's earlier numbers resets its last one.
  if entry.effect_on(@slot, scheme) is :keep | :show { return }

  for index, slot in @shown {
    invariant @numbers.size == @shown.size and @open <= @shown.size
    invariant @open <= before.open
    invariant @open == before.open or entry.effect(@shown[@open], scheme).is_a(:pin)
    invariant @has_noted_carried(before, index, scheme)

    effect = entry.effect_on(slot, scheme)
    @numbers[index] = effect.applied_to(@numbers[index])
    @note_origin(index, effect.origin())
  }

  prove @numbers == own_numbers(@entries, @shown, scheme)
  prove leaves_open(@entries, @shown, @open, scheme)
  if entry.slot == @slot and entry.mark is not :unnumbered {
    is_carried = @first_carried is not none
    first = key(@numbers, @numbers.size)
    push_run(edit @listing.runs, Run { open: u32(@open), is_carried, first, extra: 0 })
    proof wider_runs_list(before.listing, @listing, before.entries, @slot, scheme)
  }

  proof one_more_is_listed(@listing, before.entries, entry, @slot, scheme)
}

// Adds a segment whose labels are listed, given its tally for each slot.
pub fn Draft.add_segment(
  edit self,
  listing: Listing,
  tallies: [Tally],
  entries: ProofOnly<[Entry<T>]>,
  scheme: ProofOnly<Scheme>,
) {
  proved require @is_sound(scheme), listing.is_true_of(entries, @slot, scheme)
  proved require every slot, tally in tallies { tally.sums_up(effects(entries, slot, scheme)) }
  claim @has_added(old self, entries, scheme)

  spec before = self
  @listing.add_shifted(listing, @numbers, @open, @first_carried)
  proof joined_runs_list(@listing, listing, @entries, entries, @slot, @open, @first_carried, scheme)

  @entries = proof_only(@entries + entries)
  for index, slot in @shown {
    invariant every other, number in @numbers {
      number
        == if other < index {
          counted(effects(@entries, @shown[other], scheme), 0)
        } else {
          before.numbers[other]
        }
    }

    invariant @has_noted_carried(before, index, scheme)

    // Kept for a user's release, as src/proofs/README.md explains.
    invariant @open <= before.open
      and (@open == before.open or happens(:pin, effects(entries, @shown[@open], scheme)))
      and every done in 0..min(index, @open) {
        not happens(:pin, effects(entries, @shown[done], scheme))
      }

    proof segments_join(before.entries, entries, slot, scheme)
    tally = tallies[slot]
    proof tally_counts(tally, effects(entries, slot, scheme), @numbers[index])
    @numbers[index] = tally.applied_to(@numbers[index])
    @note_origin(index, tally.origin)
  }

  proof open_carries_on(before.entries, entries, @shown, before.open, @open, scheme)
}

// Notes how an entry or a segment that was added left one of the numbers. Call it for each, in
// order.
fn Draft.note_origin(edit self, index: Size, origin: Origin) {
  if origin is not :open { @open = min(@open, index) }
  if origin is :carried { @first_carried = min(index, @first_carried else index) }
  if origin is :fresh and @first_carried == index { @first_carried = none }
}

pub fn Draft.finish(take self, scheme: ProofOnly<Scheme>) -> Roster {
  proved require @is_sound(scheme)
  claim result.is_true_of(old @entries, old @slot, scheme)

  spec before = self
  Listing { runs: unsorted, omits_carried } = take @listing
  var sorted = unsorted
  sorted.sort_with((a, b) => a.open > b.open or (a.open == b.open and a.first < b.first))
  var runs = List<Run>()
  runs.reserve(sorted.size)
  for done, run in sorted {
    invariant only_grew(sorted[..done], runs)

    push_run(edit runs, run)
  }

  whole = Listing { runs, omits_carried }
  proof wider_runs_list(before.listing, whole, before.entries, before.slot, scheme)
  if not whole.omits_carried and not are_too_many(whole.runs) { return :listed(whole) }

  fresh = Listing { runs: whole.runs.filter(run => not run.is_carried), omits_carried: true }
  proof fresh_runs_list(whole, fresh, before.entries, before.slot, scheme)
  if are_too_many(fresh.runs) { :too_long } else { :listed(fresh) }
}

// The runs are sorted, so those with the same open numbers are together.
fn are_too_many(runs: [Run]) -> Bool {
  for index in max_runs..runs.size {
    if runs[index].open == runs[index - max_runs].open { return true }
  }

  false
}

// Adds a later segment's labels, given the numbers before that segment, how many of them are open,
// and which is the first that's carried.
fn Listing.add_shifted(edit self, later: Listing, before: [Int], open: Size, first_carried: Size?) {
  claim only_grew(old @runs, @runs)
    and are_shifted_into(later.runs, @runs, before, open, first_carried)
  claim @omits_carried == (old @omits_carried or later.omits_carried)

  @omits_carried = @omits_carried or later.omits_carried
  @runs.reserve(later.runs.size)

  // Runs with the same open numbers are together, so what they take from before seldom changes.
  var shifted = 0, shift: u64 = 0, takes_carried = false, still_open: u32 = 0
  for done, run in later.runs {
    invariant shift == wrapped(exact_key(before, shifted)) and still_open == min(open, shifted)
    invariant takes_carried == (first_carried is some(index) and index < shifted)

    if run.open != shifted {
      shifted = run.open
      shift = key(before, shifted)
      still_open = u32(min(open, run.open))
      takes_carried = first_carried is some(index) and index < shifted
    }

    spec so_far = @runs
    push_run(edit @runs, Run {
      open: still_open,
      is_carried: run.is_carried or takes_carried,
      first: run.first +% shift,
      extra: run.extra,
    })

    proof shifted_runs_stay(later.runs[..done], so_far, @runs, before, open, first_carried)
  }
}

// Adds a run, or widens the last one if they touch.
fn push_run(edit runs: List<Run>, run: Run) {
  claim only_grew(old runs, runs) and run.is_within(runs)

  if not runs.is_empty() {
    edit last = runs[runs.size - 1]
    gap = run.first -% last.first
    if last.open == run.open and gap <= last.extra + 1 {
      last.extra = max(last.extra, gap + run.extra)
      last.is_carried = last.is_carried and run.is_carried
      return
    }
  }

  runs.push(run)
}

// Returns the key of the first `count` numbers, with 0 for each of the others.
fn key(numbers: [Int], count: Size) -> u64 {
  claim result == wrapped(exact_key(numbers, count))

  var total: u64 = 0
  for index, number in numbers {
    total = total *% radix +% u64.wrap(if index < count { number } else { 0 })
  }

  total
}

pub spec fn Roster.is_true_of<T: Owned>(
  self,
  entries: [Entry<T>],
  slot: Int,
  scheme: Scheme,
) -> Bool {
  match self {
    :listed(listing) => listing.is_true_of(entries, slot, scheme)
    :rising | :empty | :too_long => true
  }
}

// Whether the label of each numbered entry in the slot is held by a run, or may be omitted.
pub spec fn Listing.is_true_of<T: Owned>(
  self,
  entries: [Entry<T>],
  slot: Int,
  scheme: Scheme,
) -> Bool {
  opaque

  every position, entry in entries {
    if entry.effect(slot, scheme).is_a(:item) {
      @accounts_for(entries[..position + 1], scheme.shown_by(slot), scheme)
    }
  }
}

// Whether a run holds the label that the entries end at, or it may be omitted.
spec fn Listing.accounts_for<T: Owned>(
  self,
  entries: [Entry<T>],
  shown: [Size],
  scheme: Scheme,
) -> Bool {
  (@omits_carried and ends_carried(entries, shown, scheme))
    or any run in @runs { run.holds(entries, shown, scheme) }
}

// Whether the run holds the label that the entries end at.
spec fn Run.holds<T: Owned>(self, entries: [Entry<T>], shown: [Size], scheme: Scheme) -> Bool {
  leaves_open(entries, shown, @open, scheme)
    and @has(exact_key(own_numbers(entries, shown, scheme), shown.size))
    and (not @is_carried or ends_carried(entries, shown, scheme))
}

// Whether the label that the entries end at has a number that they leave carried.
spec fn ends_carried<T: Owned>(entries: [Entry<T>], shown: [Size], scheme: Scheme) -> Bool {
  any slot in shown { has_carried(entries, slot, scheme) }
}

spec fn has_carried<T: Owned>(entries: [Entry<T>], slot: Int, scheme: Scheme) -> Bool {
  origin_after(effects(entries, slot, scheme)) is :carried
}

// Whether the entries leave the number at this index carried, if there's an index.
spec fn is_carried_at<T: Owned>(
  index: Size?,
  entries: [Entry<T>],
  shown: [Size],
  scheme: Scheme,
) -> Bool {
  if index is some(found) {
    found < shown.size and has_carried(entries, shown[found], scheme)
  }
}

// Whether the entries pin all but the first `open` of the slots.
spec fn leaves_open<T: Owned>(
  entries: [Entry<T>],
  shown: [Size],
  open: Int,
  scheme: Scheme,
) -> Bool {
  0 <= open <= shown.size and every index, slot in shown {
    happens(:pin, effects(entries, slot, scheme)) == (index >= open)
  }
}

spec fn own_numbers<T: Owned>(entries: [Entry<T>], shown: [Size], scheme: Scheme) -> [Int] {
  shown.map(slot => counted(effects(entries, slot, scheme), 0))
}

pub spec fn Listing.has_key(self, before: [Int], wanted: [Int]) -> Bool {
  any run in @runs {
    run.has(exact_key(wanted, wanted.size) - exact_key(before, run.open))
  }
}

spec fn Run.has(self, wanted: Int) -> Bool { wrapped(wanted - @first) <= @extra }

spec fn exact_key(numbers: [Int], count: Int) -> Int {
  claim if count <= 0 { result == 0 }

  last = numbers.last() else return 0
  exact_key(numbers[..numbers.size - 1], count) * radix
    + if numbers.size <= count { last } else { 0 }
}

spec fn wrapped(number: Int) -> Int { number.floor_mod(1 << 64) }

pub spec fn Draft.is_sound(self, scheme: Scheme) -> Bool {
  @slot < scheme.slots.size
    and @shown == scheme.shown_by(@slot)
    and @numbers == own_numbers(@entries, @shown, scheme)
    and leaves_open(@entries, @shown, @open, scheme)
    and is_carried_at(@first_carried, @entries, @shown, scheme)
    and @listing.is_true_of(@entries, @slot, scheme)
}

pub spec fn Draft.has_added(self, before: Draft<T>, entries: [Entry<T>], scheme: Scheme) -> Bool {
  @is_sound(scheme) and @slot == before.slot and identical(@entries, before.entries + entries)
}
