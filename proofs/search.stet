// Lemmas about finding a name in its bucket.

import ../definition {
  Stored, belong_in, blocks_in, bucket_of, directory, first_block, first_size, is_bucket,
  is_canonical, is_whole, lookup, named,
}
import ./images
import ./runs { block_at, block_end }

pub spec fn all_before(blocks: [Stored], name: [u8]) -> Bool {
  every block in blocks { block.name.less(name) }
}

pub spec fn all_after(blocks: [Stored], name: [u8]) -> Bool {
  every block in blocks { name.less(block.name) }
}

// A block with this name would go between these two runs.
pub spec fn surround(front: [u8], rear: [u8], name: [u8], buckets: Int) -> Bool {
  opaque

  is_bucket(front, bucket_of(name, buckets), buckets)
    and is_bucket(rear, bucket_of(name, buckets), buckets)
    and all_before(blocks_in(front), name)
    and all_after(blocks_in(rear), name)
}

// The run is just this block, or is empty if there are no contents.
pub spec fn spells(run: [u8], name: [u8], contents: List<u8>?) -> Bool {
  if contents is some(value) {
    first_size(run) == run.size and first_block(run) == Stored { name, contents: value }
  } else {
    run.size == 0
  }
}

// This range has the block with this name, or is the empty place where it would go.
pub spec fn is_spot(image: [u8], name: [u8], start: Int, end: Int) -> Bool {
  layout = directory(image)
  bucket = bucket_of(name, layout.buckets())
  layout.low <= layout.start(bucket) <= start <= end <= layout.end(bucket) <= image.size
    and surround(
      image[layout.start(bucket)..start],
      image[end..layout.end(bucket)],
      name,
      layout.buckets(),
    )
    and spells(image[start..end], name, lookup(image, name))
}

pub proof fn join_belongs(front: [Stored], rear: [Stored], bucket: Int, buckets: Int) {
  require belong_in(front, bucket, buckets), belong_in(rear, bucket, buckets)
  require every a in front { all_after(rear, a.name) }
  claim belong_in(front + rear, bucket, buckets)
}

pub proof fn spelled(run: [u8], name: [u8], contents: List<u8>?, buckets: Int) {
  require spells(run, name, contents)
  claim is_bucket(run, bucket_of(name, buckets), buckets)
    and named(blocks_in(run), name) == contents
  claim blocks_in(run).size == (if contents is none { 0 } else { 1 })
    and every block in blocks_in(run) { block.name == name }
}

// What a bucket holds, whichever block is put in the spot for a name.
pub proof fn spliced(
  front: [u8],
  middle: [u8],
  rear: [u8],
  name: [u8],
  contents: List<u8>?,
  buckets: Int,
) {
  spec blocks = blocks_in(front + middle + rear)

  require surround(front, rear, name, buckets), spells(middle, name, contents)

  claim is_bucket(front + middle + rear, bucket_of(name, buckets), buckets)
  claim blocks == blocks_in(front) + blocks_in(middle) + blocks_in(rear)
  claim blocks_in(middle).size == if contents is none { 0 } else { 1 }
  claim named(blocks, name) == contents

  bucket = bucket_of(name, buckets)
  spelled(middle, name, contents, buckets)
  runs.joined(front, middle)
  runs.joined(front + middle, rear)
  join_belongs(blocks_in(front) + blocks_in(middle), blocks_in(rear), bucket, buckets)
  prove named(blocks_in(front), name) is none and named(blocks_in(rear), name) is none
}

// Another name doesn't notice that block.
pub proof fn passed_over(
  front: [Stored],
  middle: [u8],
  rear: [Stored],
  name: [u8],
  contents: List<u8>?,
  other: [u8],
) {
  require spells(middle, name, contents), other != name
  claim named(front + blocks_in(middle) + rear, other)
    == (named(front, other) else named(rear, other))
}

// A search has passed the blocks from the bucket's start up to `at`.
pub spec fn has_passed(image: [u8], name: [u8], at: Int) -> Bool {
  layout = directory(image)
  bucket = bucket_of(name, layout.buckets())
  0 <= layout.start(bucket) <= at <= layout.end(bucket) <= image.size
    and is_whole(image[layout.start(bucket)..at])
    and all_before(blocks_in(image[layout.start(bucket)..at]), name)
}

pub proof fn begins(image: [u8], name: [u8]) {
  spec start = directory(image).start(bucket_of(name, directory(image).buckets()))

  require is_canonical(image)

  claim has_passed(image, name, start)

  bucket = bucket_of(name, directory(image).buckets())
  images.canonical_bucket(image, bucket)
}

proof fn found(image: [u8], name: [u8], start: Int, end: Int, contents: List<u8>?) {
  spec to = directory(image).end(bucket_of(name, directory(image).buckets()))

  require is_canonical(image), has_passed(image, name, start), start <= end <= to
  require spells(image[start..end], name, contents), all_after(blocks_in(image[end..to]), name)

  claim is_spot(image, name, start, end) and lookup(image, name) == contents

  buckets = directory(image).buckets()
  bucket = bucket_of(name, buckets)
  from = directory(image).start(bucket)
  last = directory(image).end(bucket)
  images.canonical_bucket(image, bucket)
  runs.cut(image, from, start, last)
  runs.cut(image, start, end, last)
  runs.parts_belong(blocks_in(image[from..start]), blocks_in(image[start..last]), bucket, buckets)
  spliced(image[from..start], image[start..end], image[end..last], name, contents, buckets)
}

pub proof fn first_is_least(block: Stored, rest: [Stored], bucket: Int, buckets: Int) {
  require belong_in([block] + rest, bucket, buckets)
  claim all_after(rest, block.name)
}

pub proof fn ends(image: [u8], name: [u8], at: Int) {
  require is_canonical(image), has_passed(image, name, at)
  require at == directory(image).end(bucket_of(name, directory(image).buckets()))
  claim is_spot(image, name, at, at) and lookup(image, name) is none

  found(image, name, at, at, none)
}

// The three things that a search can meet in the next block.
pub proof fn meets(image: [u8], name: [u8], at: Int) {
  spec to = directory(image).end(bucket_of(name, directory(image).buckets()))
  spec block = block_at(image, at)
  spec next = block_end(image, at)

  require is_canonical(image), has_passed(image, name, at), at < to

  claim next <= to
  claim if block.name.less(name) { has_passed(image, name, next) }
  claim if block.name == name {
    is_spot(image, name, at, next) and lookup(image, name) == block.contents
  }

  claim if name.less(block.name) { is_spot(image, name, at, at) and lookup(image, name) is none }

  buckets = directory(image).buckets()
  bucket = bucket_of(name, buckets)
  from = directory(image).start(bucket)
  last = directory(image).end(bucket)
  met = block_at(image, at)
  end = block_end(image, at)
  images.canonical_bucket(image, bucket)
  runs.next_block(image, from, at, last)
  first_is_least(met, blocks_in(image[end..last]), bucket, buckets)
  if met.name == name { found(image, name, at, end, met.contents) }
  if name.less(met.name) { found(image, name, at, at, none) }
}
