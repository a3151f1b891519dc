// Lemmas about where the layout rule puts the buckets.

import ../definition { Directory, total_from }

pub proof fn total_is_positive(sizes: [Int], bucket: Int) {
  require every size in sizes { size >= 0 }
  decreases sizes.size - bucket
  claim total_from(sizes, bucket) >= 0

  if 0 <= bucket < sizes.size { total_is_positive(sizes, bucket + 1) }
}

// The buckets are in the region, in order, and don't overlap.
pub spec fn is_ordered(layout: Directory) -> Bool {
  opaque

  layout.starts.size == layout.buckets()
    and (every size in layout.sizes { size >= 0 })
    and every bucket in 0..layout.buckets() + 1 { layout.end(bucket - 1) <= layout.start(bucket) }
}

// The free bytes that come after a bucket's start.
pub spec fn spare(layout: Directory, bucket: Int) -> Int {
  layout.high - total_from(layout.sizes, bucket) - layout.start(bucket)
}

pub proof fn rule_keeps_order(layout: Directory) {
  require layout.starts.size == layout.buckets(), every size in layout.sizes { size >= 0 }
  require layout.follows_rule()
  claim is_ordered(layout)
}

pub proof fn in_order(layout: Directory, earlier: Int, later: Int) {
  require is_ordered(layout), -1 <= earlier < later <= layout.buckets()
  decreases later
  claim layout.end(earlier) <= layout.start(later) <= layout.end(later)
  claim if earlier >= 0 { spare(layout, earlier) >= spare(layout, later) }

  if earlier < later - 1 { in_order(layout, earlier, later - 1) }
}

pub proof fn in_region(layout: Directory, bucket: Int) {
  require is_ordered(layout), 0 <= bucket < layout.buckets()
  claim layout.low <= layout.end(bucket - 1) <= layout.start(bucket) <= layout.end(bucket)
  claim layout.end(bucket) <= layout.start(bucket + 1) <= layout.high
}

pub spec fn with_start(layout: Directory, bucket: Int, start: Int) -> Directory {
  require 0 <= bucket < layout.starts.size

  Directory { ..layout, starts: layout.starts.with_item_at(bucket, start) }
}

pub spec fn with_size(layout: Directory, bucket: Int, size: Int) -> Directory {
  require 0 <= bucket < layout.sizes.size

  Directory { ..layout, sizes: layout.sizes.with_item_at(bucket, size) }
}

// The directory after one bucket has been given the range from `start` up to `end`.
pub spec fn with_range(layout: Directory, bucket: Int, start: Int, end: Int) -> Directory {
  require 0 <= bucket < layout.starts.size, bucket < layout.sizes.size

  with_size(with_start(layout, bucket, start), bucket, end - start)
}

pub proof fn stays_ordered(layout: Directory, bucket: Int, start: Int, end: Int) {
  require is_ordered(layout), layout.starts.size == layout.buckets(), 0 <= bucket < layout.buckets()
  require layout.end(bucket - 1) <= start <= end <= layout.start(bucket + 1)
  claim is_ordered(with_range(layout, bucket, start, end))
}

// Every other bucket lies beyond a bucket's neighbor, or is that neighbor.
pub proof fn neighbors_shield(layout: Directory, bucket: Int, other: Int) {
  require is_ordered(layout), 0 <= bucket < layout.buckets(), 0 <= other < layout.buckets()
  claim if other < bucket {
    layout.start(other) <= layout.end(other) <= layout.end(bucket - 1)
  }

  claim if other > bucket {
    layout.start(bucket + 1) <= layout.start(other) <= layout.end(other)
  }
}

pub proof fn total_is_resized(sizes: [Int], bucket: Int, size: Int, from: Int) {
  require 0 <= bucket < sizes.size, 0 <= from
  decreases sizes.size - from
  claim total_from(sizes.with_item_at(bucket, size), from)
    == total_from(sizes, from) + if from <= bucket { size - sizes[bucket] } else { 0 }

  if from < sizes.size { total_is_resized(sizes, bucket, size, from + 1) }
}

// The free bytes in the whole region.
pub spec fn room(layout: Directory) -> Int {
  layout.high - layout.low - total_from(layout.sizes, 0)
}

// The spare bytes only get fewer from one bucket to the next, by the gap between them.
pub proof fn spare_falls(layout: Directory, bucket: Int) {
  require is_ordered(layout), 0 <= bucket < layout.buckets()
  claim layout.low <= layout.end(bucket - 1) <= layout.start(bucket) <= layout.end(bucket)
  claim layout.end(bucket) <= layout.start(bucket + 1) <= layout.high
  claim spare(layout, bucket) - spare(layout, bucket + 1)
    == layout.start(bucket + 1) - layout.end(bucket)
  claim 0 <= spare(layout, bucket + 1) and spare(layout, bucket) <= room(layout)
  claim if bucket + 1 == layout.buckets() { spare(layout, bucket + 1) == 0 }

  if bucket + 1 < layout.buckets() { in_order(layout, bucket + 1, layout.buckets()) }
  if bucket > 0 { in_order(layout, 0, bucket) }
}

pub proof fn spare_is_sorted(layout: Directory, bucket: Int) {
  require is_ordered(layout), 0 <= bucket <= layout.buckets()
  claim every k in 0..bucket { spare(layout, k) >= spare(layout, bucket) } by {
    in_order(layout, k, bucket)
  }

  claim every k in bucket + 1..layout.buckets() + 1 { spare(layout, k) <= spare(layout, bucket) }
}

// The later buckets have gone just far enough forward to free some bytes after this one.
pub spec fn is_pushed_later(before: Directory, after: Directory, bucket: Int, freed: Int) -> Bool {
  every k in 0..before.buckets() {
    spare(after, k)
      == if k > bucket {
        min(spare(before, k), spare(before, bucket) - freed)
      } else {
        spare(before, k)
      }
  }
}

// The earlier buckets have gone just far enough back to free some bytes before this one.
pub spec fn is_pushed_earlier(
  before: Directory,
  after: Directory,
  bucket: Int,
  freed: Int,
) -> Bool {
  every k in 0..before.buckets() {
    spare(after, k)
      == if k < bucket {
        max(spare(before, k), spare(before, bucket) + freed)
      } else {
        spare(before, k)
      }
  }
}

// They differ only in their starts.
pub spec fn same_sizes(a: Directory, b: Directory) -> Bool {
  a.low == b.low
    and a.high == b.high
    and a.sizes == b.sizes
    and a.starts.size == a.buckets()
    and b.starts.size == a.buckets()
}

// A bucket that takes what it can from after it, and the rest from before it, leaves every bucket
// where the rule puts it.
pub proof fn growing_keeps_rule(
  before: Directory,
  middle: Directory,
  pushed: Directory,
  bucket: Int,
  forward: Int,
  back: Int,
) {
  require same_sizes(before, middle), same_sizes(before, pushed), 0 <= bucket < before.buckets()
  require is_ordered(before), before.follows_rule()
  require back >= 0,
    forward + back <= room(before),
    forward == min(forward + back, spare(before, bucket)),
    forward >= 0
  require is_pushed_later(before, middle, bucket, forward),
    is_pushed_earlier(middle, pushed, bucket, back)
  claim with_range(pushed, bucket, before.start(bucket) - back, before.end(bucket) + forward)
    .follows_rule()

  size = before.size(bucket) + forward + back
  after = with_range(pushed, bucket, before.start(bucket) - back, before.end(bucket) + forward)
  prove after.sizes == before.sizes.with_item_at(bucket, size)
  spare_is_sorted(before, bucket)
  prove every k in 0..after.buckets() { after.is_placed(k) } by {
    prove before.is_placed(k)
    total_is_resized(before.sizes, bucket, size, k)
    spare_falls(before, k)
    if k > 0 { spare_falls(before, k - 1) }
  }
}

pub proof fn total_covers(sizes: [Int], from: Int, bucket: Int) {
  require every size in sizes { size >= 0 }, 0 <= from <= bucket < sizes.size
  decreases bucket - from
  claim sizes[bucket] <= total_from(sizes, from)

  if from < bucket { total_covers(sizes, from + 1, bucket) }
}
