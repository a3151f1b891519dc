// Lemmas about what a list of changes leaves under each name.

import ../batch { Change }
import ../definition {
  Stored, count_added, count_changed, count_removed, is_touched, left_by, named, touches,
}
import ./totals { just, with_name }

// What the last change to a name stores there.
pub spec fn last_stored(changes: [Change], name: [u8]) -> List<u8>? {
  opaque

  decreases changes.size

  if changes.size == 0 { return none }
  if is_touched(changes[1..], name) { return last_stored(changes[1..], name) }
  if changes[0] is :store(given, contents) and given == name { contents } else { none }
}

pub proof fn first_change(changes: [Change], name: [u8]) {
  require changes.size > 0
  claim is_touched(changes, name) == (touches(changes[0], name) or is_touched(changes[1..], name))
  claim last_stored(changes, name)
    == if is_touched(changes[1..], name) {
      last_stored(changes[1..], name)
    } else if changes[0] is :store(given, contents) and given == name {
      contents
    } else {
      none
    }
}

pub proof fn kept_by_name(blocks: [Stored], is_kept: fn([u8]) -> Bool, name: [u8]) {
  decreases blocks.size
  claim with_name(blocks.filter(block => is_kept(block.name)), name)
    == if is_kept(name) { with_name(blocks, name) } else { [] }

  if blocks.size > 0 { kept_by_name(blocks[1..], is_kept, name) }
}

pub proof fn last_one_wins(changes: [Change], blocks: [Stored], name: [u8]) {
  decreases changes.size
  claim with_name(left_by(changes, blocks), name)
    == if is_touched(changes, name) {
      just(name, last_stored(changes, name))
    } else {
      with_name(blocks, name)
    }

  if changes.size > 0 {
    change = changes[0]
    kept = blocks.filter(block => not touches(change, block.name))
    stored = if change is :store(given, contents) { [Stored { name: given, contents }] } else { [] }

    first_change(changes, name)
    kept_by_name(blocks, other => not touches(change, other), name)
    last_one_wins(changes[1..], kept + stored, name)
  }
}

pub proof fn no_difference(before: [Stored], after: [Stored], name: [u8]) {
  require count_added(before, after) == 0,
    count_changed(before, after) == 0,
    count_removed(before, after) == 0
  claim named(after, name) == named(before, name)
}
