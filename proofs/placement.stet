// Lemmas about where the layout rule puts the buckets.

import ../definition { Directory, total_from }

pub proof fn total_step(sizes: [Int], bucket: Int) {
  claim total_from(sizes, bucket)
    == if 0 <= bucket < sizes.size { sizes[bucket] + total_from(sizes, bucket + 1) } else { 0 }
}

pub proof fn total_is_positive(sizes: [Int], bucket: Int) {
  require every size in sizes { size >= 0 }
  decreases sizes.size - bucket
  claim total_from(sizes, bucket) >= 0

  total_step(sizes, bucket)
  if 0 <= bucket < sizes.size { total_is_positive(sizes, bucket + 1) }
}

// The buckets are in the region, in order, and don't overlap.
pub spec fn is_ordered(layout: Directory) -> Bool {
  opaque

  layout.starts.size == layout.buckets()
    and (every size in layout.sizes { size >= 0 })
    and every bucket in 0..layout.buckets() + 1 { layout.end(bucket - 1) <= layout.start(bucket) }
}

// The free bytes that come after a bucket's start.
pub spec fn spare(layout: Directory, bucket: Int) -> Int {
  layout.high - total_from(layout.sizes, bucket) - layout.start(bucket)
}

pub proof fn rule_keeps_order(layout: Directory) {
  require layout.starts.size == layout.buckets(), every size in layout.sizes { size >= 0 }
  require layout.follows_rule()
  claim is_ordered(layout)

  unfold layout.follows_rule()
  prove every bucket in 0..layout.buckets() + 1 {
    layout.end(bucket - 1) <= layout.start(bucket)
  } by {
    total_step(layout.sizes, bucket - 1)
    total_step(layout.sizes, bucket)
    prove bucket == 0 or layout.is_placed(bucket - 1)
    prove bucket == layout.buckets() or layout.is_placed(bucket)
    unfold layout.is_placed(bucket - 1)
    unfold layout.is_placed(bucket)
  }
}

pub proof fn in_order(layout: Directory, earlier: Int, later: Int) {
  require is_ordered(layout), -1 <= earlier < later <= layout.buckets()
  decreases later
  claim layout.end(earlier) <= layout.start(later) <= layout.end(later)
  claim if earlier >= 0 { spare(layout, earlier) >= spare(layout, later) }

  unfold is_ordered(layout)
  total_step(layout.sizes, later - 1)
  if earlier < later - 1 { in_order(layout, earlier, later - 1) }
}

pub proof fn in_region(layout: Directory, bucket: Int) {
  require is_ordered(layout), 0 <= bucket < layout.buckets()
  claim layout.low <= layout.end(bucket - 1) <= layout.start(bucket) <= layout.end(bucket)
  claim layout.end(bucket) <= layout.start(bucket + 1) <= layout.high

  in_order(layout, bucket - 1, bucket)
  in_order(layout, bucket, bucket + 1)
  if bucket > 0 { in_order(layout, -1, bucket - 1) }
  if bucket + 1 < layout.buckets() { in_order(layout, bucket + 1, layout.buckets()) }
}

pub spec fn with_start(layout: Directory, bucket: Int, start: Int) -> Directory {
  require 0 <= bucket < layout.starts.size

  Directory { ..layout, starts: layout.starts.with_item_at(bucket, start) }
}

pub spec fn with_size(layout: Directory, bucket: Int, size: Int) -> Directory {
  require 0 <= bucket < layout.sizes.size

  Directory { ..layout, sizes: layout.sizes.with_item_at(bucket, size) }
}

// The directory after one bucket has been given the range from `start` up to `end`.
pub spec fn with_range(layout: Directory, bucket: Int, start: Int, end: Int) -> Directory {
  require 0 <= bucket < layout.starts.size, bucket < layout.sizes.size

  with_size(with_start(layout, bucket, start), bucket, end - start)
}

pub proof fn stays_ordered(layout: Directory, bucket: Int, start: Int, end: Int) {
  require is_ordered(layout), layout.starts.size == layout.buckets(), 0 <= bucket < layout.buckets()
  require layout.end(bucket - 1) <= start <= end <= layout.start(bucket + 1)
  claim is_ordered(with_range(layout, bucket, start, end))

  unfold is_ordered(layout)
  unfold is_ordered(with_range(layout, bucket, start, end))
}

// Every other bucket lies beyond a bucket's neighbor, or is that neighbor.
pub proof fn neighbors_shield(layout: Directory, bucket: Int, other: Int) {
  require is_ordered(layout), 0 <= bucket < layout.buckets(), 0 <= other < layout.buckets()
  claim if other < bucket {
    layout.start(other) <= layout.end(other) <= layout.end(bucket - 1)
  }

  claim if other > bucket {
    layout.start(bucket + 1) <= layout.start(other) <= layout.end(other)
  }

  in_region(layout, other)
  if other < bucket - 1 { in_order(layout, other, bucket - 1) }
  if other > bucket + 1 {
    in_region(layout, bucket + 1)
    in_order(layout, bucket + 1, other)
  }
}
