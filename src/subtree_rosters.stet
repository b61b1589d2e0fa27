// Keeps a roster for each slot whose labels may repeat within a subtree. A tree that has no such
// slot has no rosters, and its edits don't pay for them.
part of tree

// A rising subtree is walked when its parent needs a roster, so a larger one would slow an edit.
const max_walk = 512

fn leaf_rosters<T: Owned>(entries: [Entry<T>], tallies: [Tally], scheme: Scheme) -> List<Roster> {
  proved require every slot, tally in tallies { tally.sums_up(effects(entries, slot, scheme)) }
  claim are_true_of(result, entries, scheme)

  var rosters = List<Roster>()
  has_restart = entries.any(entry => entry.mark is :restart(_))
  for slot, tally in tallies {
    invariant rosters.size <= slot and are_true_of(rosters, entries, scheme)

    may_repeat = (tally.has(:pin) and scheme.slots[slot].is_repeated_by_resets)
      or (has_restart and entries.any(entry => entry.restarts_label(slot, scheme)))
    if may_repeat {
      rosters.grow_to(slot, :rising)
      rosters.push(if tally.has(:item) { roster_of(entries, slot, scheme) } else { :empty })
    }
  }

  rosters
}

fn roster_of<T: Owned>(entries: [Entry<T>], slot: Size, scheme: Scheme) -> Roster {
  claim result.is_true_of(entries, slot, scheme)

  var draft = Draft<T>.new(slot, scheme)
  draft.add_entries(entries, scheme)
  draft.finish(proof_only(scheme))
}

fn branch_rosters<T: Owned>(left: Tree<T>, right: Tree<T>, scheme: Scheme) -> List<Roster> {
  proved require left.is_sound(scheme), right.is_sound(scheme)
  claim are_true_of(result, left.entries() + right.entries(), scheme)

  if left.rosters.is_empty() and right.rosters.is_empty() { return [] }
  count = max(left.rosters.size, right.rosters.size)
  List.filled_by(count, slot => joined_roster(left, right, slot, scheme))
}

fn joined_roster<T: Owned>(left: Tree<T>, right: Tree<T>, slot: Size, scheme: Scheme) -> Roster {
  proved require left.is_sound(scheme), right.is_sound(scheme)
  claim result.is_true_of(left.entries() + right.entries(), slot, scheme)

  if left.is_rising(slot) and right.is_rising(slot) { return :rising }
  if not left.tallies[slot].has(:item) and not right.tallies[slot].has(:item) { return :empty }

  if not left.is_quick_to_list(slot) or not right.is_quick_to_list(slot) { return :too_long }

  // Where a carried count falls, tallies don't rule out the omitted labels. Listing the others
  // would slow an edit for nothing.
  if (left.omits_carried(slot) or right.omits_carried(slot))
      and scheme.slots[slot].shown.any(
        shown => left.tallies[shown].falls_to(right.tallies[shown])
      ) {
    return :too_long
  }

  room = (left.listing(slot)?.runs.size else 0) + (right.listing(slot)?.runs.size else 0)
  var draft = Draft<T>.new(slot, scheme, room)
  left.add_to(edit draft, scheme)
  right.add_to(edit draft, scheme)
  draft.finish(proof_only(scheme))
}

fn Tree.is_rising(self, slot: Size) -> Bool { @rosters.get(slot) is none | some(:rising) }

fn Tree.is_quick_to_list(self, slot: Size) -> Bool {
  @listing(slot) is not none or (@is_rising(slot) and @size <= max_walk)
}

// Returns a slot's labels, if they're known without a walk.
fn Tree.listing(self, slot: Size) -> read Listing? {
  if not @tallies[slot].has(:item) { return no_labels }
  if @rosters.get(slot) is some(:listed(listing)) { listing } else { none }
}

fn Tree.omits_carried(self, slot: Size) -> Bool {
  @listing(slot) is some(listing) and listing.omits_carried
}

fn Tree.add_to(self, edit draft: Draft<T>, scheme: Scheme) {
  proved require @is_sound(scheme), draft.is_sound(scheme)
  claim draft.has_added(old draft, @entries(), scheme)

  if @listing(draft.slot) is some(listing) {
    return draft.add_segment(listing, @tallies, proof_only(@entries()), proof_only(scheme))
  }

  match @body {
    :leaf(entries) => draft.add_entries(entries, scheme)
    :branch(left, right) => {
      left.add_to(edit draft, scheme)
      right.add_to(edit draft, scheme)
    }
  }
}

spec fn are_true_of<T: Owned>(rosters: [Roster], entries: [Entry<T>], scheme: Scheme) -> Bool {
  every slot, roster in rosters { roster.is_true_of(entries, slot, scheme) }
}
