// Compares a batch with an image, to learn what it would do there before anything is written.

import ./batch { Batch }
import ./definition { blocks_of, is_canonical }
import ./format { Image, block_header_size }
import ./proofs/listings { blocks_after, is_boundary }
import ./proofs/plans { has_actions, has_swept, is_action, is_plan, will_sweep }
import ./proofs/runs

// What happens to one of the names that a batch gives. A size is a footprint, or 0 for no block.
pub data Action { name: [u8], contents: [u8]?, bucket: Int, old_size: Int, new_size: Int }

pub fn Action.growth(self) -> Int { @new_size - @old_size }

pub spec fn Action.stored(self) -> List<u8>? {
  if @contents is some(contents) { contents } else { none }
}

pub data Plan {
  actions: List<Action> = [],
  added: Int = 0,
  changed: Int = 0,
  removed: Int = 0,

  // The footprints of the blocks that the batch touches, before it and after it.
  freed: Int = 0,
  needed: Int = 0,
}

// Plans for the names that the batch gives. The blocks that its prefixes remove are still to count.
pub fn Plan.new(image: Image, batch: Batch) -> Plan {
  from batch
  proved require is_canonical(image.bytes)
  claim has_actions(result, image.bytes, batch) and has_swept(result, [], batch)

  var plan = Plan {}
  for name, contents in batch.named {
    invariant every action in plan.actions { is_action(action, image.bytes, batch) }
    invariant every other: List<u8> {
      plan.actions.count(action => action.name == other)
        == if batch.named.has(other) and not _rest.has(other) { 1 } else { 0 }
    }

    invariant has_swept(plan, [], batch)
    invariant plan.needed == plan.actions.sum(action => action.new_size)
    invariant plan.added
      == plan.actions.count(action => action.old_size == 0 and action.new_size > 0)
    invariant plan.changed == plan.actions.count(
      action => action.old_size > 0
        and action.new_size > 0
        and action.stored() != definition.lookup(image.bytes, action.name)
    )

    bucket = image.bucket_of(name)
    place = image.search(bucket, name)
    var new_size = 0
    if contents is some(value) {
      new_size = block_header_size + name.size + value.size
      if place.size() == 0 {
        plan.added += 1
      } else if image.contents(place) != value {
        plan.changed += 1
      }
    } else if place.size() > 0 {
      plan.removed += 1
    }

    plan.freed += place.size()
    plan.needed += new_size
    plan.actions.push(Action { name, contents, bucket, old_size: place.size(), new_size })
  }

  plan
}

// Counts the blocks that the prefixes remove. This reads the region from end to end, which is
// quicker than the order of a listing.
pub fn Plan.count_swept(edit self, image: Image, batch: Batch) {
  spec all = blocks_of(image.bytes)
  proved require is_canonical(image.bytes)
  proved require has_actions(self, image.bytes, batch) and has_swept(self, [], batch)
  claim is_plan(self, image.bytes, batch)

  proof listings.at_start(image.bytes, 0)
  for bucket in 0..image.buckets {
    invariant has_actions(self, image.bytes, batch)
    invariant will_sweep(
      self,
      blocks_after(image.bytes, bucket, image.directory().start(bucket)),
      all,
      batch,
    )

    proof listings.at_start(image.bytes, bucket)
    end = image.end(bucket)
    var at: Int = image.start(bucket)
    while at < end {
      invariant has_actions(self, image.bytes, batch) and is_boundary(image.bytes, bucket, at)
      invariant will_sweep(self, blocks_after(image.bytes, bucket, at), all, batch)

      proof listings.at_block(image.bytes, bucket, at)
      block = image.block_at(at)
      prove block.end == runs.block_end(image.bytes, at)
        and image.name(block) == runs.block_at(image.bytes, at).name
      if batch.sweeps(image.name(block)) {
        @removed += 1
        @freed += block.size()
      }

      at = block.end
    }

    proof listings.at_end(image.bytes, bucket, at)
  }
}
