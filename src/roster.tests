import ./entry { Mark }
import ./samples { entry_in, outline }

fn chapter(mark: Mark = :next) -> Entry<Int> { entry_in(0, mark) }

fn section(mark: Mark = :next) -> Entry<Int> { entry_in(1, mark) }

fn roster_of_sections(entries: [Entry<Int>]) -> Roster {
  scheme = outline()
  var draft = Draft<Int>.new(1, scheme)
  draft.add_entries(entries, scheme)
  draft.finish(proof_only(scheme))
}

fn listing_of(entries: [Entry<Int>]) -> Listing {
  :listed(listing) = roster_of_sections(entries) else panic("the roster is short")
  listing
}

test "open numbers go on from those before the segment, and pinned ones don't" {
  listing =
    listing_of([section(), chapter(), section(), chapter(:restart(1)), section(:restart(4))])
  var found = List<Text>()
  for first in 0..10 {
    for second in 0..10 {
      if listing.may_have([5, 7], [first, second]) { found.push("{first}.{second}") }
    }
  }

  expect found.join(" ") == "1.4 5.8 6.1"
}

test "labels that repeat or follow one another share a run" {
  short: List<Entry<Int>> = [chapter(:restart(1)), section(), section()]
  other = [chapter(), section()]
  expect listing_of(short + other + short + [section()] + other + short).runs.size == 2
}

test "an open label doesn't keep the pinned ones around its key apart" {
  restart = chapter(:restart(1))
  open: List<Entry<Int>> = [chapter(), section(:restart(2))]
  pinned = [restart, section(:restart(3)), restart, section(), section()]
  expect listing_of(open + pinned).runs.size == 2
}

test "the highest numbers are listed, though their keys wrap" {
  top = 1 << 62
  listing = listing_of([chapter(:restart(top)), section(:restart(top)), section()])
  expect listing.may_have([0, 0], [top, top + 1])
  expect not listing.may_have([0, 0], [top, top + 2])
}

test "a roster omits its carried labels once it has too many runs" {
  count = each(max_runs, max_runs + 1)
  entries = List.filled_by(count, index => section(:restart(2 * index)))
  listing = listing_of(entries)
  expect listing.omits_carried == (count > max_runs)
  if listing.omits_carried {
    expect listing.runs is [Run { first: 0, .. }]
  } else {
    expect listing.runs.size == count
  }
}

test "a roster is given up once it has too many runs that aren't carried" {
  count = each(max_runs, max_runs + 1)
  entries = List.filled(count, 0).flat_map(_ => [chapter(), section()])
  expect (roster_of_sections(entries) is :too_long) == (count > max_runs)
}
