import ./entry { Mark }
import ./samples { entry_in, outline }

fn chapter(mark: Mark = :next) -> Entry<Int> { entry_in(0, mark) }

fn section(mark: Mark = :next) -> Entry<Int> { entry_in(1, mark) }

fn roster_of_sections(entries: [Entry<Int>]) -> Roster {
  scheme = outline()
  var draft = Draft<Int>.new(1, scheme)
  draft.add_entries(entries, scheme)
  draft.finish(proof_only(scheme))
}

fn runs_of(entries: [Entry<Int>]) -> List<Run> {
  :listed(runs) = roster_of_sections(entries) else panic("the roster is short")
  runs
}

test "open numbers go on from those before the segment, and pinned ones don't" {
  runs = runs_of([section(), chapter(), section(), chapter(:restart(1)), section(:restart(4))])
  var found = List<Text>()
  for first in 0..10 {
    for second in 0..10 {
      if may_have(runs, [5, 7], [first, second]) { found.push("{first}.{second}") }
    }
  }

  expect found.join(" ") == "1.4 5.8 6.1"
}

test "labels that repeat or follow one another share a run" {
  short: List<Entry<Int>> = [chapter(:restart(1)), section(), section()]
  other = [chapter(), section()]
  expect runs_of(short + other + short + [section()] + other + short).size == 2
}

test "an open label doesn't keep the pinned ones around its key apart" {
  restart = chapter(:restart(1))
  open: List<Entry<Int>> = [chapter(), section(:restart(2))]
  pinned = [restart, section(:restart(3)), restart, section(), section()]
  expect runs_of(open + pinned).size == 2
}

test "the highest numbers are listed, though their keys wrap" {
  top = 1 << 62
  runs = runs_of([chapter(:restart(top)), section(:restart(top)), section()])
  expect may_have(runs, [0, 0], [top, top + 1])
  expect not may_have(runs, [0, 0], [top, top + 2])
}

test "a roster omits its carried labels once it has too many runs" {
  count = each(max_runs, max_runs + 1)
  entries = List.filled_by(count, index => section(:restart(2 * index)))
  match roster_of_sections(entries) {
    :listed(runs) => expect count == max_runs and runs.size == count
    other => expect count > max_runs and other is :partly_listed([Run { first: 0, .. }])
  }
}

test "a roster is given up once it has too many runs that aren't carried" {
  count = each(max_runs, max_runs + 1)
  entries = List.filled(count, 0).flat_map(_ => [chapter(), section()])
  expect (roster_of_sections(entries) is :too_long) == (count > max_runs)
}
