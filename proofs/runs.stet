// Lemmas about the blocks in a run of bytes.

import ../definition {
  Stored, belong_in, blocks_in, bucket_of, first_block, first_size, goes_wrong_at, is_bucket,
  is_whole, named, part, word,
}

pub proof fn joined(front: [u8], rear: [u8]) {
  require is_whole(front)
  decreases front.size
  claim is_whole(front + rear) == is_whole(rear)
  claim blocks_in(front + rear) == blocks_in(front) + blocks_in(rear)

  if front.size > 0 { joined(front[first_size(front)..], rear) }
}

// Where the block at an offset ends.
pub spec fn block_end(bytes: [u8], at: Int) -> Int {
  at + 8 + word(bytes, at) + word(bytes, at + 4)
}

pub spec fn block_at(bytes: [u8], at: Int) -> Stored {
  middle = at + 8 + word(bytes, at)
  Stored { name: part(bytes, at + 8, middle), contents: part(bytes, middle, block_end(bytes, at)) }
}

// The first block of a part of the bytes is the one at its start.
pub proof fn first_of_part(bytes: [u8], at: Int, end: Int) {
  require 0 <= at <= end <= bytes.size
  claim (first_size(bytes[at..end]) <= end - at) == (block_end(bytes, at) <= end)
  claim if block_end(bytes, at) <= end {
    at + first_size(bytes[at..end]) == block_end(bytes, at)
      and first_block(bytes[at..end]) == block_at(bytes, at)
  }
}

pub proof fn cut(bytes: [u8], start: Int, at: Int, end: Int) {
  require 0 <= start <= at <= end <= bytes.size, is_whole(bytes[start..at])
  claim is_whole(bytes[start..end]) == is_whole(bytes[at..end])
  claim blocks_in(bytes[start..end]) == blocks_in(bytes[start..at]) + blocks_in(bytes[at..end])

  joined(bytes[start..at], bytes[at..end])
}

// One step of a walk through the blocks from `start` to `end`, which has got as far as `at`.
pub proof fn next_block(bytes: [u8], start: Int, at: Int, end: Int) {
  require 0 <= start <= at < end <= bytes.size, is_whole(bytes[start..at])

  spec next = block_end(bytes, at)
  claim if next > end { not is_whole(bytes[start..end]) }
  claim if next <= end {
    is_whole(bytes[start..next])
      and blocks_in(bytes[start..next]) == blocks_in(bytes[start..at]) + [block_at(bytes, at)]
      and blocks_in(bytes[start..end])
        == blocks_in(bytes[start..next]) + blocks_in(bytes[next..end])
  }

  cut(bytes, start, at, end)
  after = block_end(bytes, at)
  if after <= end { cut(bytes, start, at, after) }
}

pub proof fn parts_belong(front: [Stored], rear: [Stored], bucket: Int, buckets: Int) {
  require belong_in(front + rear, bucket, buckets)
  claim belong_in(front, bucket, buckets) and belong_in(rear, bucket, buckets)
}

pub proof fn one_more_belongs(front: [Stored], block: Stored, bucket: Int, buckets: Int) {
  require belong_in(front, bucket, buckets)
  claim belong_in(front + [block], bucket, buckets)
    == (bucket_of(block.name, buckets) == bucket
      and (front.size == 0 or front[front.size - 1].name.less(block.name)))

  unfold belong_in(front, bucket, buckets)
}

// The same step, with what decides whether that block belongs there.
pub proof fn next_in_bucket(bytes: [u8], start: Int, at: Int, end: Int, bucket: Int, buckets: Int) {
  require 0 <= start <= at < end <= bytes.size, is_bucket(bytes[start..at], bucket, buckets)

  spec done = blocks_in(bytes[start..at])
  spec block = block_at(bytes, at)
  spec next = block_end(bytes, at)
  claim if is_bucket(bytes[start..end], bucket, buckets) {
    next <= end and is_bucket(bytes[start..next], bucket, buckets)
  }

  claim if next <= end { blocks_in(bytes[start..next]) == done + [block] }
  claim if next <= end {
    is_bucket(bytes[start..next], bucket, buckets)
      == (bucket_of(block.name, buckets) == bucket
        and (done.size == 0 or done[done.size - 1].name.less(block.name)))
  }

  next_block(bytes, start, at, end)
  one_more_belongs(blocks_in(bytes[start..at]), block_at(bytes, at), bucket, buckets)
}

// If that block doesn't belong there, it's the bucket's first fault.
pub proof fn first_fault(bytes: [u8], start: Int, at: Int, end: Int, bucket: Int, buckets: Int) {
  require 0 <= start <= at < end <= bytes.size, is_bucket(bytes[start..at], bucket, buckets)

  spec next = block_end(bytes, at)
  claim if next > end or not is_bucket(bytes[start..next], bucket, buckets) {
    goes_wrong_at(bytes, start, at, end, bucket, buckets)
  }

  prove every stop in at + 1..end + 1 {
    if is_bucket(bytes[start..stop], bucket, buckets) {
      next <= end and is_bucket(bytes[start..next], bucket, buckets)
    }
  } by {
    next_in_bucket(bytes, start, at, stop, bucket, buckets)
  }
}

// No name is there twice, so each block is the one that its name finds.
pub proof fn finds_each(blocks: [Stored], bucket: Int, buckets: Int, block: Stored) {
  require belong_in(blocks, bucket, buckets)
  claim blocks.has(block) == (named(blocks, block.name) == block.contents)
  claim if blocks.has(block) { bucket_of(block.name, buckets) == bucket }
}
