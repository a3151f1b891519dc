// Lemmas about carrying a batch out, one block at a time.

import ../batch { Batch, Change }
import ../definition {
  Stored, blocks_in, blocks_of, directory, is_canonical, is_whole, left_by, lookup, named, part,
  total_footprint,
}
import ../plan { Edit }
import ./changes as change_lemmas
import ./images
import ./plans { are_edits, is_edit, outcome, swept_size }
import ./requests { bucket_in }
import ./runs { block_at, block_end }
import ./search { is_spot }
import ./totals { with_name }

// Only swept blocks have gone, and none is left before this bucket.
pub spec fn is_swept_up_to(before: [u8], after: [u8], batch: Batch, bucket: Int) -> Bool {
  opaque

  claim if result { after.size == before.size }

  after.size == before.size and every name: List<u8> {
    if batch.is_swept(name) {
      bucket_in(before, name) >= bucket or lookup(after, name) is none
    } else {
      lookup(after, name) == lookup(before, name)
    }
  }
}

pub spec fn is_swept(before: [u8], after: [u8], batch: Batch) -> Bool {
  after.size == before.size and every name: List<u8> {
    lookup(after, name) == if batch.is_swept(name) { none } else { lookup(before, name) }
  }
}

// The first bytes of a bucket.
pub spec fn front(image: [u8], bucket: Int, size: Int) -> List<u8> {
  part(image, directory(image).start(bucket), directory(image).start(bucket) + size)
}

// These are whole blocks, none of which is swept.
pub spec fn all_stay(run: [u8], batch: Batch) -> Bool {
  opaque

  is_whole(run) and every block in blocks_in(run) { not batch.is_swept(block.name) }
}

pub proof fn none_yet(batch: Batch) { claim all_stay([], batch) }

pub proof fn meets(image: [u8], batch: Batch, bucket: Int, kept: Int) {
  spec at = directory(image).start(bucket) + kept
  spec name = block_at(image, at).name
  spec next = block_end(image, at)

  require is_canonical(image), 0 <= bucket < directory(image).buckets()
  require 0 <= kept < directory(image).size(bucket), all_stay(front(image, bucket, kept), batch)

  claim 0 <= at and next <= directory(image).end(bucket) <= image.size
  claim bucket_in(image, name) == bucket and is_spot(image, name, at, next)
  claim batch.is_swept(name) or all_stay(front(image, bucket, kept + next - at), batch)

  start = directory(image).start(bucket)
  end = directory(image).end(bucket)
  here = start + kept
  met = block_at(image, here)
  buckets = directory(image).buckets()
  images.canonical_bucket(image, bucket)
  runs.next_block(image, start, here, end)
  after = block_end(image, here)
  runs.parts_belong(blocks_in(image[start..after]), blocks_in(image[after..end]), bucket, buckets)
  search.meets(image, met.name, here)
}

pub proof fn bucket_is_done(before: [u8], after: [u8], batch: Batch, bucket: Int) {
  require is_canonical(after), 0 <= bucket < directory(after).buckets()
  require is_swept_up_to(before, after, batch, bucket)
  require all_stay(front(after, bucket, directory(after).size(bucket)), batch)
  claim is_swept_up_to(before, after, batch, bucket + 1)

  images.canonical_bucket(after, bucket)
  prove every name: List<u8> {
    if batch.is_swept(name) and bucket_in(before, name) == bucket { lookup(after, name) is none }
  }
}

pub proof fn sweep_frees(before: [u8], after: [u8], batch: Batch) {
  require is_canonical(before), is_canonical(after), is_swept(before, after, batch)
  claim total_footprint(blocks_of(after))
    == total_footprint(blocks_of(before)) - swept_size(blocks_of(before), batch)

  kept = blocks_of(before).filter(block => not batch.is_swept(block.name))
  plans.held_names_are_real(before)
  plans.held_names_are_real(after)
  prove every name: List<u8> { with_name(blocks_of(after), name) == with_name(kept, name) } by {
    change_lemmas.kept_by_name(blocks_of(before), other => not batch.is_swept(other), name)
    totals.listed_once(before, name)
    totals.listed_once(after, name)
  }

  plans.same_blocks(blocks_of(after), kept)
}

pub spec fn total_growth(edits: [Edit]) -> Int {
  edits.sum(change => change.new_size - change.old_size)
}

pub spec fn is_by_growth(edits: [Edit]) -> Bool {
  opaque

  every j in 0..edits.size {
    every i in 0..j {
      edits[i].new_size - edits[i].old_size <= edits[j].new_size - edits[j].old_size
    }
  }
}

// These edits have been made, and the other names have what the sweep left.
pub spec fn has_made(before: [u8], after: [u8], batch: Batch, made: [Edit]) -> Bool {
  opaque

  every name: List<u8> {
    lookup(after, name)
      == if batch.named.has(name) and made.count(change => change.name == name) == 0 {
        lookup(before, name)
      } else {
        outcome(before, batch, name)
      }
  }
}

// The next edit's block is still as it was, and no later edit gives back room that this one needs.
pub proof fn next_edit(before: [u8], after: [u8], batch: Batch, edits: [Edit], at: Int) {
  require are_edits(edits, before, batch), is_by_growth(edits), 0 <= at < edits.size
  require has_made(before, after, batch, edits[..at])
  claim is_edit(edits[at], before, batch)
    and lookup(after, edits[at].name) == lookup(before, edits[at].name)
  claim total_growth(edits[at..])
    == edits[at].new_size - edits[at].old_size + total_growth(edits[at + 1..])
  claim edits[at].new_size <= edits[at].old_size or total_growth(edits[at + 1..]) >= 0
}

pub proof fn one_is_made(
  before: [u8],
  middle: [u8],
  after: [u8],
  batch: Batch,
  edits: [Edit],
  at: Int,
) {
  require 0 <= at < edits.size,
    is_edit(edits[at], before, batch),
    has_made(before, middle, batch, edits[..at])
  require requests.is_update(middle, after, edits[at].name, edits[at].stored())
  claim has_made(before, after, batch, edits[..at + 1])
}

pub spec fn is_applied(before: [u8], after: [u8], batch: Batch) -> Bool {
  after.size == before.size
    and every name: List<u8> { lookup(after, name) == outcome(before, batch, name) }
}

pub proof fn all_are_made(before: [u8], after: [u8], batch: Batch, edits: [Edit]) {
  require are_edits(edits, before, batch),
    has_made(before, after, batch, edits),
    after.size == before.size
  claim is_applied(before, after, batch)
}

pub proof fn in_any_order(edits: [Edit], sorted: [Edit], image: [u8], batch: Batch) {
  require are_edits(edits, image, batch), is_permutation(sorted, edits)
  claim are_edits(sorted, image, batch)
  claim total_growth(sorted)
    == edits.sum(change => change.new_size) - edits.sum(change => change.old_size)
}

pub proof fn leaves_those_blocks(before: [u8], after: [u8], batch: Batch, changes: [Change]) {
  spec left = left_by(changes, blocks_of(before))

  require is_canonical(before),
    is_canonical(after),
    batch.means(changes),
    is_applied(before, after, batch)

  claim every name: List<u8> { lookup(after, name) == named(left, name) }
  claim is_permutation(blocks_of(after), left)

  blocks = left_by(changes, blocks_of(before))
  plans.changes_leave(before, batch, changes)
  plans.finds_left(blocks, before, batch)
  plans.same_blocks(blocks_of(after), blocks)
}
