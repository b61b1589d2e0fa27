part of roster

proof fn keys_add_up(total: [Int], own: [Int], before: [Int], open: Int, count: Int) {
  require own.size == total.size, before.size == total.size, count >= total.size
  require every index, number in total {
    number == own[index] + if index < open { before[index] } else { 0 }
  }

  claim exact_key(total, count) == exact_key(own, count) + exact_key(before, open)

  if total.size > 0 {
    last = total.size - 1
    keys_add_up(total[..last], own[..last], before[..last], open, count)
  }
}

// A label's true key is its key within the segment, plus that of the open numbers before the
// segment.
proof fn key_carries_on<T: Owned>(
  entries: [Entry<T>],
  shown: [Size],
  open: Int,
  before: [Int],
  after: [Int],
  scheme: Scheme,
) {
  require leaves_open(entries, shown, open, scheme),
    before.size == shown.size,
    after.size == shown.size
  require every index, slot in shown {
    after[index] == counted(effects(entries, slot, scheme), before[index])
  }

  claim exact_key(after, shown.size)
    == exact_key(own_numbers(entries, shown, scheme), shown.size) + exact_key(before, open)

  own = own_numbers(entries, shown, scheme)
  prove every index, number in after {
    number == own[index] + if index < open { before[index] } else { 0 }
  } by {
    offset_lasts_until_pinned(effects(entries, shown[index], scheme), before[index])
  }

  keys_add_up(after, own, before, open, shown.size)
}

proof fn segments_join<T: Owned>(first: [Entry<T>], second: [Entry<T>], slot: Int, scheme: Scheme) {
  spec both = effects(first + second, slot, scheme)
  spec early = effects(first, slot, scheme)
  spec late = effects(second, slot, scheme)
  claim counted(both, 0) == counted(late, counted(early, 0))
  claim happens(:pin, both) == (happens(:pin, early) or happens(:pin, late))
  claim origin_after(both) == origin_after(if happens(:pin, late) { late } else { early })

  // Kept for a user's release, as src/proofs/README.md explains.
  prove both == early + late
  counts_in_two_parts(early, late, 0)
  origin_is_the_latest(early, late)
}

// A number stays carried if a later segment leaves it carried, or leaves it open.
proof fn stays_carried<T: Owned>(
  first: [Entry<T>],
  second: [Entry<T>],
  shown: [Size],
  scheme: Scheme,
) {
  claim every slot in shown {
    has_carried(first + second, slot, scheme) == has_carried(
      if happens(:pin, effects(second, slot, scheme)) { second } else { first },
      slot,
      scheme,
    )
  }

  claim if ends_carried(second, shown, scheme) { ends_carried(first + second, shown, scheme) }
}

// A run of a later segment holds the same labels once it's shifted past an earlier one.
proof fn shifted_run_holds<T: Owned>(
  run: Run,
  first: [Entry<T>],
  second: [Entry<T>],
  shown: [Size],
  open: Int,
  scheme: Scheme,
) {
  require run.holds(second, shown, scheme), leaves_open(first, shown, open, scheme)

  spec before = own_numbers(first, shown, scheme)
  spec after = own_numbers(first + second, shown, scheme)
  claim leaves_open(first + second, shown, min(open, run.open), scheme)
  claim run.has(exact_key(after, shown.size) - exact_key(before, run.open))

  prove every index, slot in shown {
    after[index] == counted(effects(second, slot, scheme), before[index])
      and happens(:pin, effects(first + second, slot, scheme)) == (index >= min(open, run.open))
  } by {
    segments_join(first, second, slot, scheme)
  }

  key_carries_on(second, shown, run.open, before, after, scheme)
}

// Whether one of the runs has all of this one's keys.
spec fn Run.is_within(self, runs: [Run]) -> Bool {
  any wider in runs { wider.contains(self) }
}

spec fn Run.contains(self, other: Run) -> Bool {
  @open == other.open
    and wrapped(other.first - @first) + other.extra <= @extra
    and (other.is_carried or not @is_carried)
}

spec fn only_grew(before: [Run], after: [Run]) -> Bool {
  every run in before { run.is_within(after) }
}

// Whether `first_carried` is true of the first `count` numbers, or is still what it was before.
spec fn Draft.has_noted_carried(self, before: Draft<T>, count: Int, scheme: Scheme) -> Bool {
  index = @first_carried else return true
  if index < count {
    is_carried_at(index, @entries, @shown, scheme)
  } else {
    before.first_carried == index
  }
}

proof fn wider_runs_list<T: Owned>(
  before: Listing,
  after: Listing,
  entries: [Entry<T>],
  slot: Int,
  scheme: Scheme,
) {
  require only_grew(before.runs, after.runs), after.omits_carried == before.omits_carried
  require before.is_true_of(entries, slot, scheme)
  claim after.is_true_of(entries, slot, scheme)
}

proof fn fresh_runs_list<T: Owned>(
  whole: Listing,
  fresh: Listing,
  entries: [Entry<T>],
  slot: Int,
  scheme: Scheme,
) {
  require whole.is_true_of(entries, slot, scheme), fresh.omits_carried
  require every run in whole.runs { run.is_carried or fresh.runs.has(run) }
  claim fresh.is_true_of(entries, slot, scheme)
}

// Whether each of a later segment's runs is among the wider ones, once it's shifted.
spec fn are_shifted_into(
  runs: [Run],
  wider: [Run],
  before: [Int],
  open: Int,
  first_carried: Size?,
) -> Bool {
  every run in runs {
    any other in wider {
      other.open == min(open, run.open)
        and (run.is_carried
          or (first_carried is some(index) and index < run.open)
          or not other.is_carried)
        and wrapped(run.first + exact_key(before, run.open) - other.first) + run.extra
          <= other.extra
    }
  }
}

proof fn joined_runs_list<T: Owned>(
  joined: Listing,
  later: Listing,
  first: [Entry<T>],
  second: [Entry<T>],
  slot: Int,
  open: Size,
  first_carried: Size?,
  scheme: Scheme,
) {
  spec shown = scheme.shown_by(slot)

  require joined.is_true_of(first, slot, scheme), later.is_true_of(second, slot, scheme)
  require joined.omits_carried or not later.omits_carried
  require is_carried_at(first_carried, first, shown, scheme)
  require leaves_open(first, shown, open, scheme)
  require are_shifted_into(
    later.runs,
    joined.runs,
    own_numbers(first, shown, scheme),
    open,
    first_carried,
  )

  claim joined.is_true_of(first + second, slot, scheme)

  both = first + second
  prove every position, entry in both {
    if entry.effect(slot, scheme).is_a(:item) {
      joined.accounts_for(both[..position + 1], shown, scheme)
    }
  } by {
    if position >= first.size {
      more = second[..position - first.size + 1]
      stays_carried(first, more, shown, scheme)
      if later.runs.first_where(run => run.holds(more, shown, scheme)) is some(run) {
        shifted_run_holds(run, first, more, shown, open, scheme)
      }
    }
  }
}

pub proof fn listed_label_is_had<T: Owned>(
  listing: Listing,
  entries: [Entry<T>],
  slot: Int,
  position: Int,
  before: [Int],
  wanted: [Int],
  scheme: Scheme,
) {
  spec shown = scheme.shown_by(slot)

  require listing.is_true_of(entries, slot, scheme), 0 <= position < entries.size
  require entries[position].effect(slot, scheme).is_a(:item)
  require before.size == shown.size, wanted.size == shown.size
  require every index, shown_slot in shown {
    wanted[index] == counted(effects(entries[..position + 1], shown_slot, scheme), before[index])
  }

  claim listing.has_key(before, wanted)
    or (listing.omits_carried and ends_carried(entries[..position + 1], shown, scheme))

  segment = entries[..position + 1]
  if listing.runs.first_where(run => run.holds(segment, shown, scheme)) is some(run) {
    key_carries_on(segment, shown, run.open, before, wanted, scheme)
  }
}

proof fn shifted_runs_stay(
  later: [Run],
  first: [Run],
  second: [Run],
  before: [Int],
  open: Int,
  first_carried: Size?,
) {
  require are_shifted_into(later, first, before, open, first_carried), only_grew(first, second)
  claim are_shifted_into(later, second, before, open, first_carried)
}

proof fn change_resets_the_rest<T: Owned>(entry: Entry<T>, shown: [Size], scheme: Scheme) {
  require scheme.is_nested(shown)
  claim every later in 0..shown.size {
    every earlier in 0..later {
      entry.effect(shown[earlier], scheme) is :keep | :show
        or entry.effect(shown[later], scheme) is :reset
    }
  }
}

proof fn one_more_is_listed<T: Owned>(
  listing: Listing,
  entries: [Entry<T>],
  entry: Entry<T>,
  slot: Int,
  scheme: Scheme,
) {
  require listing.is_true_of(entries, slot, scheme)
  require if entry.effect(slot, scheme).is_a(:item) {
    any run in listing.runs { run.holds(entries + [entry], scheme.shown_by(slot), scheme) }
  }

  claim listing.is_true_of(entries + [entry], slot, scheme)
}

// The first number that a later segment pins is followed only by pinned ones.
proof fn open_carries_on<T: Owned>(
  first: [Entry<T>],
  second: [Entry<T>],
  shown: [Size],
  was_open: Int,
  open: Int,
  scheme: Scheme,
) {
  require scheme.is_nested(shown),
    leaves_open(first, shown, was_open, scheme),
    0 <= open <= was_open
  require every slot in shown[..open] { not happens(:pin, effects(second, slot, scheme)) }
  require open == was_open or happens(:pin, effects(second, shown[open], scheme))
  claim leaves_open(first + second, shown, open, scheme)

  prove every index, slot in shown {
    happens(:pin, effects(first + second, slot, scheme)) == (index >= open)
  }
}
