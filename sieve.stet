// Picks out the blocks to keep, by their names. An export keeps those that its `Prefixes` don't
// match, and a `Batch` those that it doesn't sweep. Their counting and their lemmas are shared.

import ./definition { is_canonical, total_footprint }
import ./format { Image }
import ./proofs/sieves { kept, kept_in }

pub trait Sieve {
  spec is_dropped(self, name: [u8]) -> Bool

  drops(self, name: [u8]) -> Bool
    claim result == @is_dropped(name)
}

// Returns the total size of the blocks that a bucket keeps, and their number.
pub fn measure_bucket(image: Image, sieve: any Sieve, bucket: Int) -> (Int, Int) {
  spec all = kept_in(image.bytes, sieve, bucket)
  proved require is_canonical(image.bytes) and 0 <= bucket < image.buckets
  claim result.0 == total_footprint(all) and result.1 == all.size
  claim 0 <= result.1 <= result.0 <= image.directory().size(bucket)
  claim never panics
  claim terminates

  var size = 0, count = 0
  for block in image.walk(bucket) {
    invariant 0 <= count <= size <= _rest.at - image.directory().start(bucket)
    invariant size + total_footprint(kept(_rest.to_come(), sieve)) == total_footprint(all)
    invariant count + kept(_rest.to_come(), sieve).size == all.size

    if not sieve.drops(image.name(block)) {
      size += block.size()
      count += 1
    }
  }

  (size, count)
}
