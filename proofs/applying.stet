// Lemmas about carrying a batch out: its prefixes, and then one name at a time.

import ../batch { Batch, Change }
import ../definition { blocks_of, is_canonical, left_by, lookup, named, total_footprint }
import ../plan { Action }
import ./changes as change_lemmas
import ./plans { are_actions, is_action, outcome, swept_size }
import ./requests
import ./sieves
import ./totals { with_name }

// The swept blocks are gone, and every other name has what it had.
pub spec fn is_after_sweep(before: [u8], after: [u8], batch: Batch) -> Bool {
  after.size == before.size and every name: List<u8> {
    lookup(after, name) == if batch.is_swept(name) { none } else { lookup(before, name) }
  }
}

pub proof fn by_name(before: [u8], after: [u8], batch: Batch) {
  require is_canonical(before), is_canonical(after), after.size == before.size
  require blocks_of(after) == sieves.kept(blocks_of(before), batch)
  claim is_after_sweep(before, after, batch)

  prove every name: List<u8> {
    lookup(after, name) == if batch.is_swept(name) { none } else { lookup(before, name) }
  } by {
    sieves.by_name(before, batch, after, name)
  }
}

pub proof fn sweep_frees(before: [u8], after: [u8], batch: Batch) {
  require is_canonical(before), is_canonical(after), is_after_sweep(before, after, batch)
  claim total_footprint(blocks_of(after))
    == total_footprint(blocks_of(before)) - swept_size(blocks_of(before), batch)

  kept = blocks_of(before).filter(block => not batch.is_swept(block.name))
  plans.held_names_are_real(before)
  plans.held_names_are_real(after)
  prove every name: List<u8> { with_name(blocks_of(after), name) == with_name(kept, name) } by {
    change_lemmas.kept_by_name(blocks_of(before), other => not batch.is_swept(other), name)
    totals.listed_once(before, name)
    totals.listed_once(after, name)
  }

  plans.same_blocks(blocks_of(after), kept)
}

pub spec fn total_growth(actions: [Action]) -> Int {
  actions.sum(action => action.new_size - action.old_size)
}

pub spec fn is_by_growth(actions: [Action]) -> Bool {
  opaque

  every j in 0..actions.size {
    every i in 0..j {
      actions[i].new_size - actions[i].old_size <= actions[j].new_size - actions[j].old_size
    }
  }
}

// These actions have been made, and the other names have what the sweep left.
pub spec fn has_made(before: [u8], after: [u8], batch: Batch, made: [Action]) -> Bool {
  opaque

  every name: List<u8> {
    lookup(after, name)
      == if batch.named.has(name) and made.count(action => action.name == name) == 0 {
        lookup(before, name)
      } else {
        outcome(before, batch, name)
      }
  }
}

// The next action's block is still as it was, and no later action gives back room that this one
// needs.
pub proof fn next_action(before: [u8], after: [u8], batch: Batch, actions: [Action], at: Int) {
  require are_actions(actions, before, batch), is_by_growth(actions), 0 <= at < actions.size
  require has_made(before, after, batch, actions[..at])
  claim is_action(actions[at], before, batch)
    and lookup(after, actions[at].name) == lookup(before, actions[at].name)
  claim total_growth(actions[at..])
    == actions[at].new_size - actions[at].old_size + total_growth(actions[at + 1..])
  claim actions[at].new_size <= actions[at].old_size or total_growth(actions[at + 1..]) >= 0
}

pub proof fn one_is_made(
  before: [u8],
  middle: [u8],
  after: [u8],
  batch: Batch,
  actions: [Action],
  at: Int,
) {
  require 0 <= at < actions.size,
    is_action(actions[at], before, batch),
    has_made(before, middle, batch, actions[..at])
  require requests.is_update(middle, after, actions[at].name, actions[at].stored())
  claim has_made(before, after, batch, actions[..at + 1])
}

pub spec fn is_applied(before: [u8], after: [u8], batch: Batch) -> Bool {
  after.size == before.size
    and every name: List<u8> { lookup(after, name) == outcome(before, batch, name) }
}

pub proof fn leaves_those_blocks(before: [u8], after: [u8], batch: Batch, changes: [Change]) {
  spec left = left_by(changes, blocks_of(before))

  require is_canonical(before),
    is_canonical(after),
    batch.means(changes),
    is_applied(before, after, batch)

  claim every name: List<u8> { lookup(after, name) == named(left, name) }
  claim is_permutation(blocks_of(after), left)

  blocks = left_by(changes, blocks_of(before))
  plans.changes_leave(before, batch, changes)
  plans.finds_left(blocks, before, batch)
  plans.same_blocks(blocks_of(after), blocks)
}
