// Picks out the blocks to keep, by their names. An export keeps those that its `Prefixes` don't
// match, and a `Batch` those that it doesn't sweep. Their counting and their lemmas are shared.

import ./definition { is_canonical, total_footprint }
import ./format { Image }
import ./proofs/listings { is_boundary }
import ./proofs/runs
import ./proofs/sieves { kept_from, kept_in }

pub trait Sieve {
  spec is_dropped(self, name: [u8]) -> Bool

  drops(self, name: [u8]) -> Bool
    claim result == @is_dropped(name)
}

// Returns the total size of the blocks that a bucket keeps, and their number.
pub fn measure_bucket(image: Image, sieve: any Sieve, bucket: Int) -> (Int, Int) {
  spec all = kept_in(image.bytes, sieve, bucket)
  proved require is_canonical(image.bytes) and 0 <= bucket < image.buckets
  claim result.0 == total_footprint(all) and result.1 == all.size
  claim 0 <= result.1 <= result.0 <= image.directory().size(bucket)
  claim never panics
  claim terminates

  proof listings.at_start(image.bytes, bucket)
  proof sieves.ends(image.bytes, sieve, bucket)
  end = image.end(bucket)
  var at: Int = image.start(bucket), size = 0, count = 0
  while at < end {
    invariant is_boundary(image.bytes, bucket, at)
      and 0 <= count <= size <= at - image.directory().start(bucket)
    invariant size + total_footprint(kept_from(image.bytes, sieve, bucket, at))
      == total_footprint(all)
    invariant count + kept_from(image.bytes, sieve, bucket, at).size == all.size

    proof sieves.meets(image.bytes, sieve, bucket, at)
    block = image.block_at(at)
    prove block.end == runs.block_end(image.bytes, at)
      and image.name(block) == runs.block_at(image.bytes, at).name
    if not sieve.drops(image.name(block)) {
      size += block.size()
      count += 1
    }

    at = block.end
  }

  (size, count)
}
