// What the claims mean by an image and its blocks. None of this is compiled, and it calls none of
// the package's code, so it states the format a second time. To judge a claim you only have to read
// this file, and `BadImage.is_true_of` in verify.stet: the lemmas in proofs/ are checked by the
// prover.

import xxh
import ./batch { Change }

// The little-endian u32 at an offset.
pub spec fn word(bytes: [u8], at: Int) -> Int {
  opaque

  claim 0 <= result <= 0xffff_ffff

  if at < 0 or at + 4 > bytes.size { return 0 }
  bytes[at] + 0x100 * bytes[at + 1] + 0x1_0000 * bytes[at + 2] + 0x100_0000 * bytes[at + 3]
}

// Blocks.

pub spec data Stored { name: List<u8>, contents: List<u8> }

pub spec fn Stored.footprint(self) -> Int { 8 + @name.size + @contents.size }

// A run is the bytes of some blocks that lie end to end. This is the size of its first block.
pub spec fn first_size(run: [u8]) -> Int { 8 + word(run, 0) + word(run, 4) }

pub spec fn first_block(run: [u8]) -> Stored {
  require first_size(run) <= run.size

  Stored { name: run[8..8 + word(run, 0)], contents: run[8 + word(run, 0)..first_size(run)] }
}

pub spec fn blocks_in(run: [u8]) -> List<Stored> {
  opaque

  decreases run.size
  claim every block in result { block.footprint() <= run.size }

  if first_size(run) > run.size { return [] }
  [first_block(run)] + blocks_in(run[first_size(run)..])
}

// Nothing is left over after its last block.
pub spec fn is_whole(run: [u8]) -> Bool {
  opaque

  decreases run.size

  run.size == 0 or (first_size(run) <= run.size and is_whole(run[first_size(run)..]))
}

pub spec fn bucket_of(name: [u8], buckets: Int) -> Int {
  opaque

  claim if buckets > 0 { 0 <= result < buckets }

  Int(xxh.xxh64_spec(name, 0)) * buckets / (1 << 64)
}

// The blocks all belong in this bucket, and are sorted by name, with no name twice.
pub spec fn belong_in(blocks: [Stored], bucket: Int, buckets: Int) -> Bool {
  opaque

  (every block in blocks { bucket_of(block.name, buckets) == bucket })
    and every j in 0..blocks.size {
      every i in 0..j { blocks[i].name.less(blocks[j].name) }
    }
}

pub spec fn is_bucket(run: [u8], bucket: Int, buckets: Int) -> Bool {
  is_whole(run) and belong_in(blocks_in(run), bucket, buckets)
}

// A bucket's blocks are sound up to `at`, and no block that starts there could come next.
pub spec fn goes_wrong_at(
  image: [u8],
  start: Int,
  at: Int,
  end: Int,
  bucket: Int,
  buckets: Int,
) -> Bool {
  opaque

  0 <= start <= at < end <= image.size
    and is_bucket(image[start..at], bucket, buckets)
    and every next in at + 1..end + 1 { not is_bucket(image[start..next], bucket, buckets) }
}

// The contents of the first block with this name.
pub spec fn named(blocks: [Stored], name: [u8]) -> List<u8>? {
  opaque

  blocks.first_where(block => block.name == name)?.contents
}

// Where the buckets lie.

// The start and size of each bucket, in a region that goes from `low` up to `high`.
pub spec data Directory { low: Int, high: Int, starts: List<Int>, sizes: List<Int> }

pub spec fn Directory.buckets(self) -> Int { @sizes.size }
pub spec fn Directory.home(self, bucket: Int) -> Int { @low + 128 * bucket }
pub spec fn Directory.size(self, bucket: Int) -> Int { @sizes.get(bucket) else 0 }

// The region's end stands for the start of a bucket after the last.
pub spec fn Directory.start(self, bucket: Int) -> Int { @starts.get(bucket) else @high }

// And its start stands for the end of one before the first.
pub spec fn Directory.end(self, bucket: Int) -> Int {
  if bucket < 0 { @low } else { @start(bucket) + @size(bucket) }
}

// The total size of a bucket and all the later ones.
pub spec fn total_from(sizes: [Int], bucket: Int) -> Int {
  opaque

  decreases sizes.size - bucket

  if 0 <= bucket < sizes.size { sizes[bucket] + total_from(sizes, bucket + 1) } else { 0 }
}

// Where the layout rule puts a bucket.
pub spec fn Directory.place(self, bucket: Int) -> Int {
  min(max(@home(bucket), @end(bucket - 1)), @high - total_from(@sizes, bucket))
}

pub spec fn Directory.is_placed(self, bucket: Int) -> Bool {
  opaque

  @start(bucket) == @place(bucket)
}

pub spec fn Directory.follows_rule(self) -> Bool {
  opaque

  total_from(@sizes, 0) <= @high - @low and every bucket in 0..@buckets() { @is_placed(bucket) }
}

// Images.

pub spec fn buckets_for(size: Int) -> Int {
  opaque

  claim result >= 1
  claim if size >= 24 { 16 + 8 * result + 128 * (result - 1) <= size }

  max(1, (size - 16) / 136)
}

pub spec fn directory(image: [u8]) -> Directory {
  opaque

  claim result.buckets() == buckets_for(image.size) and result.starts.size == result.buckets()
  claim result.low == 16 + 8 * result.buckets() and result.high == image.size
  claim every size in result.sizes { size >= 0 }

  buckets = buckets_for(image.size)
  Directory {
    low: 16 + 8 * buckets,
    high: image.size,
    starts: range_list(0, buckets).map(bucket => word(image, 16 + 8 * bucket)),
    sizes: range_list(0, buckets).map(bucket => word(image, 20 + 8 * bucket)),
  }
}

pub spec fn part(bytes: [u8], start: Int, end: Int) -> List<u8> {
  if 0 <= start <= end <= bytes.size { bytes[start..end] } else { [] }
}

// The bytes of each bucket.
pub spec fn runs(image: [u8], layout: Directory) -> List<List<u8>> {
  opaque

  claim result.size == layout.buckets()

  range_list(0, layout.buckets())
    .map(bucket => part(image, layout.start(bucket), layout.end(bucket)))
}

pub spec fn is_zero(bytes: [u8], start: Int, end: Int) -> Bool {
  opaque

  every at in 0..bytes.size {
    if start <= at < end { bytes[at] == 0 }
  }
}

// There are only zeros before, between and after the buckets.
pub spec fn is_wiped(image: [u8], layout: Directory) -> Bool {
  opaque

  every bucket in 0..layout.buckets() + 1 {
    is_zero(image, layout.end(bucket - 1), layout.start(bucket))
  }
}

pub spec fn has_header(image: [u8]) -> Bool {
  24 <= image.size <= 0xffff_ffff and image[..4] == "HNP1" and word(image, 4) == image.size
}

pub spec fn are_buckets(all: [List<u8>]) -> Bool {
  opaque

  every bucket in 0..all.size { is_bucket(all[bucket], bucket, all.size) }
}

// The number of blocks in some runs.
pub spec fn block_count(all: [List<u8>]) -> Int { all.sum(run => blocks_in(run).size) }

// Whether these bytes are a heap's image. It leaves no byte free to choose, once the blocks are
// given.
pub spec fn is_canonical(image: [u8]) -> Bool {
  opaque

  layout = directory(image)
  has_header(image)
    and word(image, 8) == total_from(layout.sizes, 0)
    and word(image, 12) == block_count(runs(image, layout))
    and layout.follows_rule()
    and is_wiped(image, layout)
    and are_buckets(runs(image, layout))
}

// What an image holds under a name.
pub spec fn lookup(image: [u8], name: [u8]) -> List<u8>? {
  opaque

  bucket = bucket_of(name, buckets_for(image.size))
  named(blocks_in(runs(image, directory(image))[bucket]), name)
}

// All of an image's blocks, in order of priority.
pub spec fn blocks_of(image: [u8]) -> List<Stored> {
  runs(image, directory(image)).flat_map(run => blocks_in(run))
}

// The capacity that some blocks take up.
pub spec fn total_footprint(blocks: [Stored]) -> Int { blocks.sum(block => block.footprint()) }

// Where the block with this name starts, which is after the earlier names in its bucket.
pub spec fn offset_of(image: [u8], name: [u8]) -> Int {
  opaque

  bucket = bucket_of(name, buckets_for(image.size))
  blocks = blocks_in(runs(image, directory(image))[bucket])
  directory(image).start(bucket) + total_footprint(blocks.filter(block => block.name.less(name)))
}

// The footprints of those of these blocks that a request for another name put somewhere else.
pub spec fn bytes_moved(blocks: [Stored], before: [u8], after: [u8], name: [u8]) -> Int {
  opaque

  total_footprint(
    blocks.filter(
      block => block.name != name and offset_of(after, block.name) != offset_of(before, block.name)
    )
  )
}

// Batches.

pub spec fn touches(change: Change, name: [u8]) -> Bool {
  match change {
    :store(given, _) | :remove(given) => name == given
    :remove_prefix(prefix) => prefix.is_prefix_of(name)
  }
}

pub spec fn is_touched(changes: [Change], name: [u8]) -> Bool {
  opaque

  any change in changes { touches(change, name) }
}

// The blocks that some changes would leave, if they were made in order with unlimited room.
pub spec fn left_by(changes: [Change], blocks: [Stored]) -> List<Stored> {
  opaque

  decreases changes.size

  if changes.size == 0 { return blocks }
  kept = blocks.filter(block => not touches(changes[0], block.name))
  stored = if changes[0] is :store(name, contents) { [Stored { name, contents }] } else { [] }
  left_by(changes[1..], kept + stored)
}

// The blocks that no change names or matches by prefix.
pub spec fn untouched(blocks: [Stored], changes: [Change]) -> List<Stored> {
  blocks.filter(block => not is_touched(changes, block.name))
}

// The names that are held only afterward.
pub spec fn count_added(before: [Stored], after: [Stored]) -> Int {
  after.count(block => named(before, block.name) is none)
}

// The names that are held both times, with different contents.
pub spec fn count_changed(before: [Stored], after: [Stored]) -> Int {
  after.count(block => named(before, block.name) is some(was) and was != block.contents)
}

// The names that were held only beforehand.
pub spec fn count_removed(before: [Stored], after: [Stored]) -> Int {
  before.count(block => named(after, block.name) is none)
}

// Those of these blocks that start somewhere else afterward.
pub spec fn displaced(blocks: [Stored], before: [u8], after: [u8]) -> List<Stored> {
  blocks.filter(block => offset_of(after, block.name) != offset_of(before, block.name))
}

// Exports.

pub spec fn is_private(prefixes: [[u8]], name: [u8]) -> Bool {
  any prefix in prefixes { prefix.is_prefix_of(name) }
}
