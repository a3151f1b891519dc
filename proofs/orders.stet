// Lemmas that show that a listing's order comes to each bucket once.

import ../order { Order }

// Multiplying by an odd number doesn't make a multiple of a power of two.
proof fn odd_cancels(n: Int, odd: Int, bits: Int) {
  require bits >= 0, odd % 2 == 1, 0 <= n < 1 << bits, (n * odd) % (1 << bits) == 0
  decreases bits
  claim n == 0

  if bits > 0 {
    prove n % 2 == 0
    odd_cancels(n / 2, odd, bits - 1)
  }
}

// The highest bits of a reversed number are its lowest.
proof fn reversed_apart(a: u32, b: u32, bits: Int) {
  require 0 <= bits <= 32
  require Int(a.reverse_bits()) >> (32 - bits) == Int(b.reverse_bits()) >> (32 - bits)
  claim Int(a -% b) & ((1 << bits) - 1) == 0 by bits
}

proof fn steps_differ(order: Order, earlier: Int, later: Int) {
  require 0 <= earlier < later < order.steps()
  claim order.bucket_at(earlier) != order.bucket_at(later)

  if order.bucket_at(earlier) == order.bucket_at(later) {
    (a, b) = (u32(later) *% order.multiplier, u32(earlier) *% order.multiplier)
    reversed_apart(a, b, order.bits)
    prove Int(a -% b) % (1 << order.bits) == 0
    odd_cancels(later - earlier, order.multiplier, order.bits)
  }
}

// The step that comes to a bucket.
pub spec fn step_to(order: Order, bucket: Int) -> Int {
  range_list(0, order.steps()).find_where(step => order.bucket_at(step) == bucket) else 0
}

pub proof fn comes_once(order: Order, bucket: Int) {
  spec found = step_to(order, bucket)

  require 0 <= bucket < order.steps()

  claim 0 <= found < order.steps()
  claim every step in 0..order.steps() { (order.bucket_at(step) == bucket) == (step == found) }

  prove every j in 0..order.steps() {
    every i in 0..j { order.bucket_at(i) != order.bucket_at(j) }
  } by {
    steps_differ(order, i, j)
  }

  pigeonhole_in_range(range_list(0, order.steps()), step => order.bucket_at(step), 0, order.steps())
}
