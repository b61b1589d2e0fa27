// The schemes and entries that the tests of the tree, its rosters and its lookups share.
import ./entry { Entry, Mark }
import ./scheme { Anchor, Counter, Scheme }

// The slots are a chapter and a section.
pub fn outline() -> Scheme { Scheme.new([Counter { name: "clause", levels: 2 }]) }

// Every seventh entry is at the first level, and the others are at the second.
pub fn entries_from(first: Int, count: Size) -> List<Entry<Int>> {
  List.filled_by(count, offset => {
    value = first + offset
    Entry { slot: if value % 7 == 0 { 0 } else { 1 }, mark: :next, value }
  })
}

pub fn entry_in(slot: Size, mark: Mark = :next) -> Entry<Int> { Entry { slot, mark, value: 0 } }

pub fn chapter_with(sections: Size, mark: Mark = :next) -> List<Entry<Int>> {
  [entry_in(0, mark)] + List.filled(sections, entry_in(1))
}

// What makes a part's labels repeat.
pub type Repeat = restart | restart_within_a_volume | reset_by_a_volume

// The slots are a volume, the levels of a clause, and then those of any other counters.
pub fn Repeat.scheme(self, levels: Int, others: [Counter] = []) -> Scheme {
  volume = Anchor { counter: "volume" }
  plain = Counter { name: "clause", levels }
  clause = match self {
    :restart => plain
    :restart_within_a_volume => Counter { ..plain, within: volume }
    :reset_by_a_volume => Counter { ..plain, reset_by: [volume] }
  }

  Scheme.new([Counter { name: "volume" }, clause] + others)
}
