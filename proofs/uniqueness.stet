// Shows that the blocks decide each bucket's bytes, that those decide where the buckets lie, and
// that nothing else is left to choose.

import ../definition {
  Directory, Stored, are_buckets, belong_in, blocks_in, directory, first_block, first_size,
  is_canonical, is_wiped, is_whole, is_zero, lookup, named, word,
}
import ./images
import ./placement
import ./runs
import ./words

proof fn same_blocks(a: [Stored], b: [Stored], bucket: Int, buckets: Int) {
  require belong_in(a, bucket, buckets), belong_in(b, bucket, buckets)
  require every block in a { b.has(block) }, every block in b { a.has(block) }
  claim a == b

  unfold belong_in(a, bucket, buckets)
  unfold belong_in(b, bucket, buckets)
  same_members_sorted(a, b, (x, y) => x.name.less(y.name))
}

proof fn same_first(a: [u8], b: [u8]) {
  require first_size(a) <= a.size, first_size(b) <= b.size, first_block(a) == first_block(b)
  claim a[..first_size(a)] == b[..first_size(b)]

  prove word(a, 0) == word(b, 0) and word(a, 4) == word(b, 4)

  words.same_word(a, 0, b, 0)
  words.same_word(a, 4, b, 4)
  prove a[..8] == b[..8]
  prove a[..first_size(a)] == a[..8] + first_block(a).name + first_block(a).contents
  prove b[..first_size(b)] == b[..8] + first_block(b).name + first_block(b).contents
}

proof fn same_run(a: [u8], b: [u8]) {
  require is_whole(a), is_whole(b), blocks_in(a) == blocks_in(b)
  decreases a.size
  claim a == b

  unfold is_whole(a)
  unfold is_whole(b)
  unfold blocks_in(a)
  unfold blocks_in(b)
  if a.size > 0 and b.size > 0 {
    prove blocks_in(a)[0] == first_block(a) and blocks_in(b)[0] == first_block(b)
    same_first(a, b)
    prove blocks_in(a[first_size(a)..]) == blocks_in(a)[1..]
    same_run(a[first_size(a)..], b[first_size(b)..])
    prove a == a[..first_size(a)] + a[first_size(a)..]
    prove b == b[..first_size(b)] + b[first_size(b)..]
  }
}

proof fn same_bucket(a: [u8], b: [u8], bucket: Int) {
  require is_canonical(a), is_canonical(b), a.size == b.size, 0 <= bucket < directory(a).buckets()
  require every name: List<u8> { lookup(a, name) == lookup(b, name) }
  claim images.run(a, bucket) == images.run(b, bucket)

  images.canonical_bucket(a, bucket)
  images.canonical_bucket(b, bucket)
  in_a = blocks_in(images.run(a, bucket))
  in_b = blocks_in(images.run(b, bucket))
  prove every block in in_a { in_b.has(block) } by {
    images.lookup_finds(a, bucket, block)
    images.lookup_finds(b, bucket, block)
  }

  prove every block in in_b { in_a.has(block) } by {
    images.lookup_finds(a, bucket, block)
    images.lookup_finds(b, bucket, block)
  }

  same_blocks(in_a, in_b, bucket, directory(a).buckets())
  same_run(images.run(a, bucket), images.run(b, bucket))
}

proof fn same_start(a: Directory, b: Directory, bucket: Int) {
  require a.follows_rule(), b.follows_rule(), a.low == b.low, a.high == b.high, a.sizes == b.sizes
  require 0 <= bucket < a.buckets()
  decreases bucket
  claim a.start(bucket) == b.start(bucket)

  prove a.is_placed(bucket) and b.is_placed(bucket)

  if bucket > 0 { same_start(a, b, bucket - 1) }
}

// The regions agree up to the end of this bucket.
proof fn same_region(a: [u8], b: [u8], layout: Directory, bucket: Int) {
  require a.size == b.size, layout.high == a.size, layout.low >= 0, placement.is_ordered(layout)
  require is_wiped(a, layout),
    is_wiped(b, layout),
    definition.runs(a, layout) == definition.runs(b, layout)
  require -1 <= bucket <= layout.buckets()
  decreases bucket + 1
  claim every at in 0..a.size {
    if layout.low <= at < layout.end(bucket) { a[at] == b[at] }
  }

  if bucket >= 0 {
    same_region(a, b, layout, bucket - 1)
    prove is_zero(a, layout.end(bucket - 1), layout.start(bucket))
    prove is_zero(b, layout.end(bucket - 1), layout.start(bucket))
    unfold is_zero(a, layout.end(bucket - 1), layout.start(bucket))
    unfold is_zero(b, layout.end(bucket - 1), layout.start(bucket))
    if bucket < layout.buckets() {
      placement.in_region(layout, bucket)
      images.run_of(a, layout, bucket)
      images.run_of(b, layout, bucket)
      words.same_items(a, b, layout.start(bucket), layout.end(bucket))
    }
  }
}

// The directories agree up to this bucket's entry.
proof fn same_entries(a: [u8], b: [u8], bucket: Int) {
  require a.size == b.size,
    a.size >= 24,
    directory(a) == directory(b),
    0 <= bucket <= directory(a).buckets()
  decreases bucket
  claim every at in 16..16 + 8 * bucket { a[at] == b[at] }

  if bucket > 0 {
    same_entries(a, b, bucket - 1)
    images.entry_of(a, bucket - 1)
    images.entry_of(b, bucket - 1)
    words.same_word(a, 8 + 8 * bucket, b, 8 + 8 * bucket)
    words.same_word(a, 12 + 8 * bucket, b, 12 + 8 * bucket)
  }
}

proof fn same_header(a: [u8], b: [u8]) {
  require definition.has_header(a), definition.has_header(b), a.size == b.size
  require word(a, 8) == word(b, 8), word(a, 12) == word(b, 12)
  claim every at in 0..16 { a[at] == b[at] }

  words.same_items(a, b, 0, 4)
  words.same_word(a, 4, b, 4)
  words.same_word(a, 8, b, 8)
  words.same_word(a, 12, b, 12)
}

pub proof fn same_image(a: [u8], b: [u8]) {
  require is_canonical(a), is_canonical(b), a.size == b.size
  require every name: List<u8> { lookup(a, name) == lookup(b, name) }
  claim a == b

  unfold is_canonical(a)
  unfold is_canonical(b)
  layout = directory(a)
  prove every bucket in 0..layout.buckets() {
    images.run(a, bucket) == images.run(b, bucket)
      and layout.sizes[bucket] == directory(b).sizes[bucket]
  } by {
    same_bucket(a, b, bucket)
    images.canonical_bucket(a, bucket)
    images.canonical_bucket(b, bucket)
  }

  prove layout.sizes == directory(b).sizes
  prove every bucket in 0..layout.buckets() {
    layout.starts[bucket] == directory(b).starts[bucket]
  } by {
    same_start(layout, directory(b), bucket)
  }

  prove layout == directory(b)
  prove definition.runs(a, layout) == definition.runs(b, layout)
  placement.rule_keeps_order(layout)
  same_header(a, b)
  same_entries(a, b, layout.buckets())
  same_region(a, b, layout, layout.buckets())
}
