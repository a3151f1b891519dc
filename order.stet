// The order in which a listing visits the buckets. If it went through the region from end to end,
// a caller that kept or removed a stretch of the list would leave blocks that all want the same
// part of the region, in a heap of any size. So this spreads every stretch evenly.
//
// Any 2, 4, 8 or more steps in a row have each pattern of their lowest 1, 2, 3 or more bits once.
// Reversing the bits makes those the highest, so the steps visit each half, quarter or eighth of
// the buckets once. Multiplying by an odd number first keeps that so. Each size has its own, since
// blocks that were picked by one heap's order would otherwise bunch up in another's.

import xxh

// There's a step for each number of `bits` bits.
pub type Order { pub readonly bits: Int, pub readonly multiplier: u32 }
  claim 0 <= @bits <= 32 and @multiplier % 2 == 1

pub fn Order.of(buckets: u32) -> Order {
  require buckets > 0
  claim result.steps() >= buckets

  Order {
    bits: Int((buckets - 1).bit_width()),
    multiplier: u32.wrap(xxh.xxh64(buckets.le_bytes())) | 1,
  }
}

pub fn Order.steps(self) -> Int { 1 << @bits }

// This may be past the last bucket, unless their number is a power of two.
pub fn Order.bucket_at(self, step: Int) -> Int {
  require 0 <= step < @steps()
  claim never panics
  claim 0 <= result < @steps()

  Int((u32(step) *% @multiplier).reverse_bits()) >> (32 - @bits)
}
