// Shows that the blocks decide each bucket's bytes, that those decide where the buckets lie, and
// that nothing else is left to choose.

import ../definition {
  Directory, Stored, belong_in, blocks_in, directory, first_size, is_canonical, is_wiped, is_whole,
  lookup, word,
}
import ./images
import ./placement

proof fn same_blocks(a: [Stored], b: [Stored], bucket: Int, buckets: Int) {
  require belong_in(a, bucket, buckets), belong_in(b, bucket, buckets)
  require every block in a { b.has(block) }, every block in b { a.has(block) }
  claim a == b
}

proof fn same_run(a: [u8], b: [u8]) {
  require is_whole(a), is_whole(b), blocks_in(a) == blocks_in(b)
  decreases a.size
  claim a == b

  if a.size > 0 and b.size > 0 { same_run(a[first_size(a)..], b[first_size(b)..]) }
}

proof fn same_bucket(a: [u8], b: [u8], bucket: Int) {
  require is_canonical(a), is_canonical(b), a.size == b.size, 0 <= bucket < directory(a).buckets()
  require every name: List<u8> { lookup(a, name) == lookup(b, name) }
  claim images.run(a, bucket) == images.run(b, bucket)

  images.canonical_bucket(a, bucket)
  images.canonical_bucket(b, bucket)
  in_a = blocks_in(images.run(a, bucket))
  in_b = blocks_in(images.run(b, bucket))
  prove every block in in_a { in_b.has(block) } by {
    images.lookup_finds(a, bucket, block)
    images.lookup_finds(b, bucket, block)
  }

  prove every block in in_b { in_a.has(block) } by {
    images.lookup_finds(a, bucket, block)
    images.lookup_finds(b, bucket, block)
  }

  same_blocks(in_a, in_b, bucket, directory(a).buckets())
  same_run(images.run(a, bucket), images.run(b, bucket))
}

proof fn same_start(a: Directory, b: Directory, bucket: Int) {
  require a.follows_rule(), b.follows_rule(), a.low == b.low, a.high == b.high, a.sizes == b.sizes
  require 0 <= bucket < a.buckets()
  decreases bucket
  claim a.start(bucket) == b.start(bucket)

  if bucket > 0 { same_start(a, b, bucket - 1) }
}

// The regions agree up to the end of this bucket.
proof fn same_region(a: [u8], b: [u8], layout: Directory, bucket: Int) {
  require a.size == b.size, layout.high == a.size, layout.low >= 0, placement.is_ordered(layout)
  require is_wiped(a, layout),
    is_wiped(b, layout),
    definition.runs(a, layout) == definition.runs(b, layout)
  require -1 <= bucket <= layout.buckets()
  decreases bucket + 1
  claim every at in 0..a.size {
    if layout.low <= at < layout.end(bucket) { a[at] == b[at] }
  }

  if bucket >= 0 {
    same_region(a, b, layout, bucket - 1)
    if bucket < layout.buckets() {
      placement.in_region(layout, bucket)
      images.run_of(a, layout, bucket)
    }
  }
}

// The directories agree up to this bucket's entry.
proof fn same_entries(a: [u8], b: [u8], bucket: Int) {
  require a.size == b.size,
    a.size >= 24,
    directory(a) == directory(b),
    0 <= bucket <= directory(a).buckets()
  decreases bucket
  claim every at in 16..16 + 8 * bucket { a[at] == b[at] }

  if bucket > 0 {
    same_entries(a, b, bucket - 1)
    images.entry_of(a, bucket - 1)
  }
}

proof fn same_header(a: [u8], b: [u8]) {
  require definition.has_header(a), definition.has_header(b), a.size == b.size
  require word(a, 8) == word(b, 8), word(a, 12) == word(b, 12)
  claim every at in 0..16 { a[at] == b[at] }
}

pub proof fn same_image(a: [u8], b: [u8]) {
  require is_canonical(a), is_canonical(b), a.size == b.size
  require every name: List<u8> { lookup(a, name) == lookup(b, name) }
  claim a == b

  layout = directory(a)
  prove every bucket in 0..layout.buckets() {
    images.run(a, bucket) == images.run(b, bucket)
      and layout.sizes[bucket] == directory(b).sizes[bucket]
  } by {
    same_bucket(a, b, bucket)
    images.canonical_bucket(a, bucket)
    images.canonical_bucket(b, bucket)
  }

  prove every bucket in 0..layout.buckets() {
    layout.starts[bucket] == directory(b).starts[bucket]
  } by {
    same_start(layout, directory(b), bucket)
  }

  prove definition.runs(a, layout) == definition.runs(b, layout)
  placement.rule_keeps_order(layout)
  same_header(a, b)
  same_entries(a, b, layout.buckets())
  same_region(a, b, layout, layout.buckets())
}
