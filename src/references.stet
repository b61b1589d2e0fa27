// Records which items cite which, in both directions. It knows items only by their handles.

import ./handle { Handle }

pub type References {
  targets_by_citer: Relation = Relation {},
  citers_by_target: Relation = Relation {},
  // The gone items that are still cited.
  pub readonly broken: Set<Handle> = Set(),
}
  claim every citer: Handle {
    every target: Handle {
      @targets_by_citer.has(citer, target) == @citers_by_target.has(target, citer)
    }
  }

pub fn References.new() -> References { References {} }

pub fn References.is_empty(self) -> Bool {
  claim if result {
    every target: Handle { not @has_citer(target) }
  }

  @citers_by_target.sets.is_empty()
}

pub fn References.targets(self, citer: Handle) -> List<Handle> {
  claim every target: Handle { result.has(target) == @cites(citer, target) }

  @targets_by_citer.of(citer)
}

// Returns the items that cite any of these.
pub fn References.citers(self, targets: [Handle]) -> Set<Handle> {
  claim every citer: Handle {
    result.has(citer) == targets.any(target => @cites(citer, target))
  }

  var citers = Set<Handle>()
  for done, target in targets {
    // Kept for a user's release, as src/proofs/README.md explains.
    invariant every citer: Handle {
      citers.has(citer) == any earlier in targets[..done] { @cites(citer, earlier) }
    }

    if @citers_by_target.sets.get(target) is some(more) { citers.add_all(more) }
  }

  citers
}

pub fn References.is_cited(self, target: Handle) -> Bool {
  claim result == @has_citer(target)

  @citers_by_target.sets.has(target)
}

pub fn References.add(edit self, citer: Handle, target: Handle) {
  claim @differs_at(old self, citer, target) and @cites(citer, target)
  claim identical(@broken, old @broken)
  claim every other: Handle {
    @has_citer(other) == (other == target or (old self).has_citer(other))
  }

  @targets_by_citer.add(citer, target)
  @citers_by_target.add(target, citer)
}

pub fn References.remove(edit self, citer: Handle, target: Handle) {
  claim @differs_at(old self, citer, target) and not @cites(citer, target)
  claim every other: Handle {
    @broken.has(other) == ((old @broken).has(other) and (other != target or @has_citer(target)))
  }

  @targets_by_citer.remove(citer, target)
  @citers_by_target.remove(target, citer)
  if not @is_cited(target) { @broken.swap_remove(target) }
}

// Notes that an item is gone, which breaks any references to it.
pub fn References.break_those_to(edit self, gone: Handle) {
  if @is_cited(gone) { @broken.add(gone) }
}

pub spec fn References.cites(self, citer: Handle, target: Handle) -> Bool {
  @targets_by_citer.has(citer, target)
}

pub spec fn References.has_citer(self, target: Handle) -> Bool {
  any citer: Handle { @cites(citer, target) }
}

// Whether these are the same references as before, apart from one that may have come or gone.
pub spec fn References.differs_at(self, before: References, citer: Handle, target: Handle) -> Bool {
  every from: Handle {
    every to: Handle {
      (from == citer and to == target) or @cites(from, to) == before.cites(from, to)
    }
  }
}

// A set of handles for each of some handles.
type Relation { sets: Map<Handle, Set<Handle>> = Map() }
  claim every _, set in @sets { not set.is_empty() }

fn Relation.of(self, from: Handle) -> List<Handle> {
  if @sets.get(from) is some(set) { set.keys() } else { [] }
}

fn Relation.add(edit self, from: Handle, to: Handle) { @sets.get_or_insert(from, Set()).add(to) }

fn Relation.remove(edit self, from: Handle, to: Handle) {
  edit set = @sets.get(from) else return
  set.swap_remove(to)
  if set.is_empty() { @sets.swap_remove(from) }
}

spec fn Relation.has(self, from: Handle, to: Handle) -> Bool {
  @sets.get(from) is some(set) and set.has(to)
}
