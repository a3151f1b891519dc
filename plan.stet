// Compares a batch with an image, to learn what it would do there before anything is written.

import ./batch { Batch, Change }
import ./definition {
  blocks_of, count_added, count_changed, count_removed, is_canonical, left_by, total_footprint,
  untouched,
}
import ./format { Image, block_header_size }
import ./proofs/plans { has_actions, has_swept, is_action, is_plan }
import ./proofs/totals
import ./sieve

// What happens to one of the names that a batch gives. A size is a footprint, or 0 for no block.
pub data Action { name: [u8], contents: [u8]?, bucket: Int, old_size: Int, new_size: Int }

pub fn Action.growth(self) -> Int { @new_size - @old_size }

pub spec fn Action.stored(self) -> List<u8>? {
  if @contents is some(contents) { contents } else { none }
}

pub data Plan {
  actions: List<Action> = [],
  added: Int = 0,
  changed: Int = 0,
  removed: Int = 0,

  // The footprints of the blocks that the batch touches, before it and after it.
  freed: Int = 0,
  needed: Int = 0,

  // The capacity that the other blocks leave. The batch fits if it needs no more.
  available: Int = 0,
}

// Decides all that a preview reports. Only the proof needs `changes`.
pub fn Plan.new(image: Image, batch: Batch, changes: ProofOnly<List<Change>>) -> Plan {
  from batch
  spec before = blocks_of(image.bytes)
  spec after = left_by(changes, before)
  spec spared = total_footprint(untouched(before, changes))
  proved require is_canonical(image.bytes) and batch.means(changes)

  claim is_plan(result, image.bytes, batch)
  claim result.available == image.capacity() - image.used() + result.freed
  claim result.needed == total_footprint(after) - spared
    and result.available == image.capacity() - spared
  claim result.added == count_added(before, after)
    and result.changed == count_changed(before, after)
    and result.removed == count_removed(before, after)

  var plan = for_names(image, batch)
  if batch.has_prefix() {
    (size, count) = sieve.measure_dropped(image, batch, 0, image.buckets)
    proof plans.swept_are_dropped(image.bytes, batch)
    plan.freed += size
    plan.removed += count
  }

  proof plans.held_names_are_real(image.bytes)
  prove is_plan(plan, image.bytes, batch)
  proof {
    totals.header_adds_up(image.bytes)
    plans.changes_leave(image.bytes, batch, changes)
    plans.sizes_are_right(plan, image.bytes, batch, changes)
    plans.added_is_right(plan, after, image.bytes, batch)
    plans.changed_is_right(plan, after, image.bytes, batch)
    plans.removed_is_right(plan, after, image.bytes, batch)
  }

  plan.available = image.capacity() - image.used() + plan.freed
  plan
}

// The actions for the names that the batch gives, and their totals.
fn for_names(image: Image, batch: Batch) -> Plan {
  from batch
  proved require is_canonical(image.bytes)
  claim has_actions(result, image.bytes, batch) and has_swept(result, [], batch)

  var plan = Plan {}
  for name, contents in batch.named {
    invariant every action in plan.actions { is_action(action, image.bytes, batch) }
    invariant every other: List<u8> {
      plan.actions.count(action => action.name == other)
        == if batch.named.has(other) and not _rest.has(other) { 1 } else { 0 }
    }

    invariant has_swept(plan, [], batch)
    invariant plan.needed == plan.actions.sum(action => action.new_size)
    invariant plan.added
      == plan.actions.count(action => action.old_size == 0 and action.new_size > 0)
    invariant plan.changed == plan.actions.count(
      action => action.old_size > 0
        and action.new_size > 0
        and action.stored() != definition.lookup(image.bytes, action.name)
    )

    bucket = image.bucket_of(name)
    place = image.search(bucket, name)
    var new_size = 0
    if contents is some(value) {
      new_size = block_header_size + name.size + value.size
      if place.size() == 0 {
        plan.added += 1
      } else if image.contents(place) != value {
        plan.changed += 1
      }
    } else if place.size() > 0 {
      plan.removed += 1
    }

    plan.freed += place.size()
    plan.needed += new_size
    plan.actions.push(Action { name, contents, bucket, old_size: place.size(), new_size })
  }

  plan
}
