// Lemmas about where two layouts of one region can differ, when some buckets have other sizes.

import ../definition { Directory, total_from }
import ./placement { is_ordered, spare }

spec fn start_by_rule(low: Int, high: Int, sizes: [Int], bucket: Int) -> Int {
  opaque

  decreases bucket

  end = if 0 < bucket <= sizes.size {
    start_by_rule(low, high, sizes, bucket - 1) + sizes[bucket - 1]
  } else {
    low
  }

  min(max(low + 128 * bucket, end), high - total_from(sizes, bucket))
}

pub spec fn all_placed(layout: Directory) -> Bool {
  opaque

  layout.starts.size == layout.buckets()
    and every bucket in 0..layout.buckets() { layout.is_placed(bucket) }
}

// Where the rule puts buckets of these sizes.
pub spec fn laid_out(low: Int, high: Int, sizes: [Int]) -> Directory {
  opaque

  claim result.low == low and result.high == high and result.sizes == sizes

  Directory {
    low,
    high,
    sizes,
    starts: range_list(0, sizes.size).map(bucket => start_by_rule(low, high, sizes, bucket)),
  }
}

pub proof fn is_laid_out(low: Int, high: Int, sizes: [Int]) {
  claim all_placed(laid_out(low, high, sizes))

  layout = laid_out(low, high, sizes)
  prove layout.starts.size == sizes.size
  prove every k in 0..sizes.size { layout.start(k) == start_by_rule(low, high, sizes, k) }
  prove every k in 0..sizes.size { layout.is_placed(k) } by {
    unfold start_by_rule(low, high, sizes, k)
  }
}

pub proof fn same_start(a: Directory, b: Directory, bucket: Int) {
  require a.follows_rule(), all_placed(b), a.low == b.low, a.high == b.high, a.sizes == b.sizes
  require 0 <= bucket < a.buckets()
  decreases bucket
  claim a.start(bucket) == b.start(bucket)

  if bucket > 0 { same_start(a, b, bucket - 1) }
}

// Both follow the rule, and no run of buckets up to the last has grown by more than `most`.
pub spec fn is_relaid(before: Directory, after: Directory, most: Int) -> Bool {
  opaque

  claim if result {
    before.low == after.low
      and before.high == after.high
      and before.buckets() == after.buckets()
      and all_placed(before)
      and all_placed(after)
      and most >= 0
  }

  before.low == after.low
    and before.high == after.high
    and before.buckets() == after.buckets()
    and all_placed(before)
    and all_placed(after)
    and most >= 0
    and every k in 0..before.buckets() {
      total_from(after.sizes, k) <= total_from(before.sizes, k) + most
    }
}

// The layout rule, in terms of the spare bytes.
proof fn spare_by_rule(layout: Directory, bucket: Int) {
  require all_placed(layout), 0 <= bucket < layout.buckets()

  spec at_home = layout.high - total_from(layout.sizes, bucket) - layout.home(bucket)
  claim spare(layout, bucket)
    == max(0, if bucket == 0 { at_home } else { min(at_home, spare(layout, bucket - 1)) })
  claim layout.start(bucket) == layout.place(bucket)

  prove layout.is_placed(bucket)
}

proof fn spare_only_falls(layout: Directory, earlier: Int, later: Int) {
  require all_placed(layout), 0 <= earlier <= later <= layout.buckets()
  decreases later - earlier
  claim spare(layout, earlier) >= spare(layout, later) >= 0

  if earlier < layout.buckets() { spare_by_rule(layout, earlier) }
  if earlier + 1 < layout.buckets() { spare_by_rule(layout, earlier + 1) }
  if earlier < later { spare_only_falls(layout, earlier + 1, later) }
}

proof fn spare_is_close(before: Directory, after: Directory, most: Int, bucket: Int) {
  require is_relaid(before, after, most), 0 <= bucket < before.buckets()
  decreases bucket
  claim spare(after, bucket) >= spare(before, bucket) - most

  spare_by_rule(before, bucket)
  spare_by_rule(after, bucket)
  if bucket > 0 { spare_is_close(before, after, most, bucket - 1) }
}

// Before the window, no bucket is backed up.
pub proof fn before_window(
  before: Directory,
  after: Directory,
  most: Int,
  bucket: Int,
  first: Int,
) {
  require is_relaid(before, after, most),
    0 <= bucket < first < before.buckets(),
    spare(before, first) > most
  claim before.start(bucket) == max(before.home(bucket), before.end(bucket - 1))
  claim after.start(bucket) == max(before.home(bucket), after.end(bucket - 1))

  spare_only_falls(before, bucket, first)
  spare_is_close(before, after, most, bucket)
  spare_by_rule(before, bucket)
  spare_by_rule(after, bucket)
}

// So after one that stays where it is, they all do until one has another size.
pub proof fn stays_until(
  before: Directory,
  after: Directory,
  most: Int,
  from: Int,
  to: Int,
  first: Int,
) {
  require is_relaid(before, after, most),
    0 <= from < to <= first < before.buckets(),
    spare(before, first) > most
  require after.start(from) == before.start(from),
    every k in from..to { after.size(k) == before.size(k) }
  decreases to
  claim every k in from..to { after.start(k) == before.start(k) }

  if from < to - 1 {
    stays_until(before, after, most, from, to - 1, first)
    prove after.start(to - 2) == before.start(to - 2) and after.size(to - 2) == before.size(to - 2)
    before_window(before, after, most, to - 1, first)
  }
}

// In the window, the start of the bucket after it can stand for the region's end.
pub proof fn in_window(layout: Directory, bucket: Int, last: Int) {
  require all_placed(layout), 0 <= bucket < last <= layout.buckets()
  claim layout.start(bucket) == min(
    max(layout.home(bucket), layout.end(bucket - 1)),
    layout.start(last) - total_from(layout.sizes, bucket) + total_from(layout.sizes, last),
  )

  spare_by_rule(layout, bucket)
  spare_only_falls(layout, bucket, last)
}

proof fn same_total(before: Directory, after: Directory, bucket: Int) {
  require before.buckets() == after.buckets(), 0 <= bucket
  require every k in bucket..before.buckets() { after.size(k) == before.size(k) }
  decreases before.buckets() - bucket
  claim total_from(after.sizes, bucket) == total_from(before.sizes, bucket)

  if bucket < before.buckets() { same_total(before, after, bucket + 1) }
}

// After the last bucket that's resized, the spare bytes agree once they're below what it has in
// both.
proof fn spare_agrees(before: Directory, after: Directory, most: Int, resized: Int, bucket: Int) {
  require is_relaid(before, after, most), 0 <= resized <= bucket < before.buckets()
  require every k in resized + 1..before.buckets() { after.size(k) == before.size(k) }
  decreases bucket

  spec least = min(spare(before, resized), spare(after, resized))
  claim min(spare(after, bucket), least) == min(spare(before, bucket), least)

  spare_by_rule(before, bucket)
  spare_by_rule(after, bucket)
  if resized < bucket {
    same_total(before, after, bucket)
    spare_agrees(before, after, most, resized, bucket - 1)
  }
}

// After the window, no bucket moves.
pub proof fn after_window(before: Directory, after: Directory, most: Int, resized: Int, last: Int) {
  require is_relaid(before, after, most), 0 <= resized < last <= before.buckets()
  require every k in resized + 1..before.buckets() { after.size(k) == before.size(k) }
  require last == before.buckets() or spare(before, resized) - spare(before, last) > most
  claim every k in last..before.buckets() + 1 { after.start(k) == before.start(k) } by {
    if k < before.buckets() {
      spare_only_falls(before, last, k)
      spare_is_close(before, after, most, resized)
      spare_agrees(before, after, most, resized, k)
      same_total(before, after, k)
    }
  }
}
