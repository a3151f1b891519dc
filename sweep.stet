// Removes all the blocks that a batch's prefixes match, in place. Each bucket first closes up where
// it lies, and only then do the buckets move. So no byte moves more than three times, however many
// blocks go from before it.

import ./batch { Batch }
import ./definition { Stored, blocks_of, is_canonical, is_zero, total_from }
import ./format { Image }
import ./layout
import ./proofs/images
import ./proofs/placement
import ./proofs/runs
import ./proofs/sieves { count_before, holds, kept, kept_in }
import ./proofs/sweeps { is_boundary, is_sifted, is_sifted_up_to, kept_from }
import ./proofs/totals
import ./proofs/words { same_outside }
import ./proofs/writes { is_tidy }

pub fn remove_matches(edit image: Image, batch: Batch) {
  spec before = old image.bytes
  proved require is_canonical(image.bytes)
  claim is_canonical(image.bytes) and image.bytes.size == before.size
  claim blocks_of(image.bytes) == kept(blocks_of(before), batch)
  claim never panics
  claim terminates

  spec sizes = image.directory().sizes
  proof totals.header_adds_up(before)
  proof sweeps.none_is_sifted(before, batch)
  var used = 0, count = 0
  for bucket in 0..image.buckets {
    invariant is_sifted_up_to(before, batch, image.bytes, bucket)
      and image.bytes.size == before.size
    invariant used + total_from(sizes, bucket) == total_from(image.directory().sizes, 0)
      and count == count_before(before, batch, bucket)
    invariant 0 <= count <= used <= total_from(sizes, 0) - total_from(sizes, bucket)

    spec was = image.bytes
    proof images.one_bucket(before, bucket)
    proof sweeps.next_bucket(before, batch, was, bucket)
    count += sift(edit image, batch, bucket)
    proof sweeps.one_is_sifted(before, batch, was, image.bytes, bucket)
    used += image.size(bucket)
  }

  spec sifted = image.bytes
  image.set_totals(used, count)
  spec totaled = image.bytes
  proof sweeps.totals_are_written(before, batch, sifted, totaled)
  layout.settle(edit image)
  proof sweeps.all_are_settled(before, batch, sifted, totaled, image.bytes)
}

// Wipes a bucket's swept blocks, and slides the others toward its start. Returns how many are left.
// It can't use a `Walk`, which borrows the image that this edits.
fn sift(edit image: Image, batch: Batch, bucket: Int) -> Int {
  spec before = old image.bytes
  spec all = kept_in(before, batch, bucket)
  proved require is_tidy(image.bytes) and 0 <= bucket < image.buckets
  proved require is_boundary(image.bytes, bucket, image.directory().start(bucket))
  claim is_sifted(before, batch, image.bytes, bucket)
  claim result == all.size and result <= image.directory().size(bucket)
  claim never panics
  claim terminates

  proof placement.in_region(image.directory(), bucket)
  proof sweeps.ends(before, batch, bucket)
  (start, end) = (image.start(bucket), image.end(bucket))
  proof sieves.none_yet(before, start)
  spec var done: List<Stored> = []
  var at: Int = start, to: Int = start, count = 0
  while at < end {
    invariant is_boundary(before, bucket, at) and done + kept_from(before, batch, bucket, at) == all
    invariant holds(image.bytes, start, to, done)
      and count == done.size
      and 0 <= count <= to - start
    invariant to <= at
      and is_zero(image.bytes, to, at)
      and same_outside(before, image.bytes, start, at)

    spec was = image.bytes
    spec met = runs.block_at(before, at)
    proof sweeps.meets(before, batch, bucket, at)
    proof sweeps.is_undisturbed(before, was, start, at)
    proof writes.directory_is_kept(before, was, start, at)
    block = image.block_at(at)
    if batch.sweeps(image.name(block)) {
      image.wipe(at, block.end)
      proof sweeps.one_is_wiped(was, image.bytes, start, to, at, block.end, done)
    } else {
      _ = image.slide(at, block.end, to - at)
      proof sweeps.one_is_slid(was, image.bytes, start, to, at, done)
      spec done = done + [met]
      to += block.size()
      count += 1
    }

    at = block.end
  }

  spec closed = image.bytes
  proof writes.directory_is_kept(before, closed, start, end)
  image.set_size(bucket, to - start)
  proof sweeps.size_is_written(before, batch, closed, image.bytes, bucket, to)
  count
}
