// Lemmas about where two layouts of one region can differ, when some buckets have other sizes.

import ../definition { Directory, total_from }
import ./placement { spare }

spec fn start_by_rule(low: Int, high: Int, sizes: [Int], bucket: Int) -> Int {
  opaque

  decreases bucket

  end = if 0 < bucket <= sizes.size {
    start_by_rule(low, high, sizes, bucket - 1) + sizes[bucket - 1]
  } else {
    low
  }

  min(max(low + 128 * bucket, end), high - total_from(sizes, bucket))
}

pub spec fn all_placed(layout: Directory) -> Bool {
  opaque

  layout.starts.size == layout.buckets()
    and every bucket in 0..layout.buckets() { layout.is_placed(bucket) }
}

// Where the rule puts buckets of these sizes.
pub spec fn laid_out(low: Int, high: Int, sizes: [Int]) -> Directory {
  opaque

  claim result.low == low and result.high == high and result.sizes == sizes

  Directory {
    low,
    high,
    sizes,
    starts: range_list(0, sizes.size).map(bucket => start_by_rule(low, high, sizes, bucket)),
  }
}

pub proof fn is_laid_out(low: Int, high: Int, sizes: [Int]) {
  claim all_placed(laid_out(low, high, sizes))
}

pub proof fn same_start(a: Directory, b: Directory, bucket: Int) {
  require a.follows_rule(), all_placed(b), a.low == b.low, a.high == b.high, a.sizes == b.sizes
  require 0 <= bucket < a.buckets()
  decreases bucket
  claim a.start(bucket) == b.start(bucket)

  if bucket > 0 { same_start(a, b, bucket - 1) }
}

// Both follow the rule, and no run of buckets up to the last has grown by more than `most`.
pub spec fn is_relaid(before: Directory, after: Directory, most: Int) -> Bool {
  opaque

  claim if result {
    before.low == after.low
      and before.high == after.high
      and before.buckets() == after.buckets()
      and all_placed(before)
      and all_placed(after)
      and most >= 0
  }

  before.low == after.low
    and before.high == after.high
    and before.buckets() == after.buckets()
    and all_placed(before)
    and all_placed(after)
    and most >= 0
    and every k in 0..before.buckets() {
      total_from(after.sizes, k) <= total_from(before.sizes, k) + most
    }
}

proof fn spare_only_falls(layout: Directory, earlier: Int, later: Int) {
  require all_placed(layout), 0 <= earlier <= later <= layout.buckets()
  decreases later - earlier
  claim spare(layout, earlier) >= spare(layout, later) >= 0

  if earlier < later { spare_only_falls(layout, earlier + 1, later) }
}

proof fn spare_is_close(before: Directory, after: Directory, most: Int, bucket: Int) {
  require is_relaid(before, after, most), 0 <= bucket < before.buckets()
  decreases bucket
  claim spare(after, bucket) >= spare(before, bucket) - most

  if bucket > 0 { spare_is_close(before, after, most, bucket - 1) }
}

// Before the window, no bucket is backed up.
pub proof fn before_window(
  before: Directory,
  after: Directory,
  most: Int,
  bucket: Int,
  first: Int,
) {
  require is_relaid(before, after, most),
    0 <= bucket < first < before.buckets(),
    spare(before, first) > most
  claim before.start(bucket) == max(before.home(bucket), before.end(bucket - 1))
  claim after.start(bucket) == max(before.home(bucket), after.end(bucket - 1))

  spare_only_falls(before, bucket, first)

  // The batch can't use up all the spare bytes, so there are still some afterward.
  spare_is_close(before, after, most, bucket)
}

// So after one that stays where it is, they all do until one has another size.
pub proof fn stays_until(
  before: Directory,
  after: Directory,
  most: Int,
  from: Int,
  to: Int,
  first: Int,
) {
  require is_relaid(before, after, most),
    0 <= from < to <= first < before.buckets(),
    spare(before, first) > most
  require after.start(from) == before.start(from),
    every k in from..to { after.size(k) == before.size(k) }
  decreases to
  claim every k in from..to { after.start(k) == before.start(k) }

  if from < to - 1 {
    stays_until(before, after, most, from, to - 1, first)
    before_window(before, after, most, to - 1, first)
  }
}

// In the window, the start of the bucket after it can stand for the region's end.
pub proof fn in_window(layout: Directory, bucket: Int, last: Int) {
  require all_placed(layout), 0 <= bucket < last <= layout.buckets()
  claim layout.start(bucket) == min(
    max(layout.home(bucket), layout.end(bucket - 1)),
    layout.start(last) - total_from(layout.sizes, bucket) + total_from(layout.sizes, last),
  )
}

// After the last bucket that's resized, the spare bytes agree once they're below what it has in
// both.
proof fn spare_agrees(before: Directory, after: Directory, most: Int, resized: Int, bucket: Int) {
  require is_relaid(before, after, most), 0 <= resized <= bucket < before.buckets()
  require every k in resized + 1..before.buckets() { after.size(k) == before.size(k) }
  decreases bucket

  spec least = min(spare(before, resized), spare(after, resized))
  claim min(spare(after, bucket), least) == min(spare(before, bucket), least)

  if resized < bucket { spare_agrees(before, after, most, resized, bucket - 1) }
}

// After the window, no bucket moves.
pub proof fn after_window(before: Directory, after: Directory, most: Int, resized: Int, last: Int) {
  require is_relaid(before, after, most), 0 <= resized < last <= before.buckets()
  require every k in resized + 1..before.buckets() { after.size(k) == before.size(k) }
  require last == before.buckets() or spare(before, resized) - spare(before, last) > most
  claim every k in last..before.buckets() + 1 { after.start(k) == before.start(k) } by {
    if k < before.buckets() {
      spare_only_falls(before, last, k)
      spare_is_close(before, after, most, resized)
      spare_agrees(before, after, most, resized, k)
    }
  }
}
