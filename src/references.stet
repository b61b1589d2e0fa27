// Records which items cite which, in both directions. It knows items only by their handles.

import ./handle { Handle }

pub type References {
  targets_by_citer: Relation = Relation {},
  citers_by_target: Relation = Relation {},
  // The gone items that are still cited.
  pub readonly broken: Set<Handle> = Set(),
}

pub fn References.new() -> References { References {} }

pub fn References.targets(self, citer: Handle) -> List<Handle> { @targets_by_citer.of(citer) }

// Returns the items that cite any of these.
pub fn References.citers(self, targets: [Handle]) -> Set<Handle> {
  var citers = Set<Handle>()
  for target in targets {
    if @citers_by_target.sets.get(target) is some(more) { citers.add_all(more) }
  }

  citers
}

pub fn References.is_cited(self, target: Handle) -> Bool { @citers_by_target.sets.has(target) }

pub fn References.add(edit self, citer: Handle, target: Handle) {
  @targets_by_citer.add(citer, target)
  @citers_by_target.add(target, citer)
}

pub fn References.remove(edit self, citer: Handle, target: Handle) {
  @targets_by_citer.remove(citer, target)
  @citers_by_target.remove(target, citer)
  if not @is_cited(target) { @broken.swap_remove(target) }
}

// Notes that an item is gone, which breaks any references to it.
pub fn References.break_those_to(edit self, gone: Handle) {
  if @is_cited(gone) { @broken.add(gone) }
}

// A set of handles for each of some handles. None of the sets is empty.
type Relation { sets: Map<Handle, Set<Handle>> = Map() }

fn Relation.of(self, from: Handle) -> List<Handle> {
  if @sets.get(from) is some(set) { set.keys() } else { [] }
}

fn Relation.add(edit self, from: Handle, to: Handle) { @sets.get_or_insert(from, Set()).add(to) }

fn Relation.remove(edit self, from: Handle, to: Handle) {
  edit set = @sets.get(from) else return
  set.swap_remove(to)
  if set.is_empty() { @sets.swap_remove(from) }
}
