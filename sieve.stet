// Picks out the blocks to keep, by their names. An export keeps those that its `Prefixes` don't
// match, and a `Batch` those that it doesn't sweep. Their counting and their lemmas are shared.

import ./definition { is_canonical, total_footprint }
import ./format { Image }
import ./proofs/sieves { dropped, dropped_between }

pub trait Sieve {
  spec is_dropped(self, name: [u8]) -> Bool

  drops(self, name: [u8]) -> Bool
    claim result == @is_dropped(name)
}

// Returns the total size of the blocks that are dropped from a range of buckets, and their number.
pub fn measure_dropped(image: Image, sieve: any Sieve, from: Int, to: Int) -> (Int, Int) {
  spec all = dropped_between(image.bytes, sieve, from, to)
  proved require is_canonical(image.bytes) and 0 <= from <= to <= image.buckets
  claim result.0 == total_footprint(all) and result.1 == all.size
  claim never panics
  claim terminates

  proof sieves.dropped_fit(image.bytes, sieve, from, to)
  var size = 0, count = 0
  for bucket in from..to {
    invariant 0 <= count <= size
    invariant size + total_footprint(dropped_between(image.bytes, sieve, bucket, to))
      == total_footprint(all)
    invariant count + dropped_between(image.bytes, sieve, bucket, to).size == all.size

    spec later = dropped_between(image.bytes, sieve, bucket + 1, to)
    for block in image.walk(bucket) {
      invariant 0 <= count <= size
      invariant size + total_footprint(dropped(_rest.to_come(), sieve)) + total_footprint(later)
        == total_footprint(all)
      invariant count + dropped(_rest.to_come(), sieve).size + later.size == all.size

      if sieve.drops(image.name(block)) {
        size += block.size()
        count += 1
      }
    }
  }

  (size, count)
}
