// Lemmas about the blocks that a sieve keeps, and the image that has just those. Both an export and
// a sweep end with that image.

import ../definition {
  Stored, belong_in, block_count, blocks_in, blocks_of, directory, has_header, is_bucket,
  is_canonical, is_whole, lookup, part, total_footprint, total_from, word,
}
import ../sieve { Sieve }
import ./changes
import ./images
import ./runs
import ./search { spells }
import ./totals
import ./words { same_outside }
import ./writes { is_tidy, runs_of }

// The blocks that a sieve keeps.
pub spec fn kept(blocks: [Stored], sieve: any Sieve) -> List<Stored> {
  blocks.filter(block => not sieve.is_dropped(block.name))
}

// The blocks that it keeps in one bucket.
pub spec fn kept_in(image: [u8], sieve: any Sieve, bucket: Int) -> List<Stored> {
  opaque

  kept(blocks_in(part(image, directory(image).start(bucket), directory(image).end(bucket))), sieve)
}

pub spec fn dropped(blocks: [Stored], sieve: any Sieve) -> List<Stored> {
  blocks.filter(block => sieve.is_dropped(block.name))
}

// The blocks that it drops from a range of buckets.
pub spec fn dropped_between(image: [u8], sieve: any Sieve, from: Int, to: Int) -> List<Stored> {
  opaque

  decreases to - from

  if from >= to { return [] }
  dropped(images.blocks_at(image, from), sieve) + dropped_between(image, sieve, from + 1, to)
}

pub proof fn dropped_to_end(image: [u8], sieve: any Sieve, from: Int) {
  require 0 <= from <= directory(image).buckets()
  decreases directory(image).buckets() - from
  claim dropped_between(image, sieve, from, directory(image).buckets())
    == dropped(totals.blocks_from(image, from), sieve)

  if from < directory(image).buckets() { dropped_to_end(image, sieve, from + 1) }
}

// So adding them up can't overflow.
pub proof fn dropped_fit(image: [u8], sieve: any Sieve, from: Int, to: Int) {
  spec layout = directory(image)

  require is_canonical(image), 0 <= from <= to <= layout.buckets()
  decreases to - from

  claim total_footprint(dropped_between(image, sieve, from, to)) <= (to - from) * 0xffff_ffff

  if from < to {
    images.canonical_bucket(image, from)
    totals.run_adds_up(images.run(image, from))
    dropped_fit(image, sieve, from + 1, to)
  }
}

proof fn kept_or_dropped(blocks: [Stored], sieve: any Sieve) {
  decreases blocks.size
  claim kept(blocks, sieve).size + dropped(blocks, sieve).size == blocks.size
  claim total_footprint(kept(blocks, sieve)) + total_footprint(dropped(blocks, sieve))
    == total_footprint(blocks)

  if blocks.size > 0 { kept_or_dropped(blocks[1..], sieve) }
}

// A bucket keeps all that it doesn't drop.
pub proof fn rest_is_kept(image: [u8], sieve: any Sieve, bucket: Int) {
  spec gone = dropped_between(image, sieve, bucket, bucket + 1)
  spec left = kept_in(image, sieve, bucket)

  require is_canonical(image), 0 <= bucket < directory(image).buckets()

  claim total_footprint(left) == directory(image).size(bucket) - total_footprint(gone)
  claim 0 <= total_footprint(left) <= directory(image).size(bucket)
  claim left.size == images.blocks_at(image, bucket).size - gone.size

  images.canonical_bucket(image, bucket)
  totals.run_adds_up(images.run(image, bucket))
  kept_or_dropped(images.blocks_at(image, bucket), sieve)
  prove left == kept(images.blocks_at(image, bucket), sieve)
  prove gone == dropped(images.blocks_at(image, bucket), sieve)
}

// This range is just these blocks, end to end.
pub spec fn holds(image: [u8], start: Int, end: Int, blocks: [Stored]) -> Bool {
  opaque

  0 <= start <= end <= image.size
    and is_whole(image[start..end])
    and blocks_in(image[start..end]) == blocks
}

pub proof fn none_yet(image: [u8], start: Int) {
  require 0 <= start <= image.size
  claim holds(image, start, start, [])
}

pub proof fn one_is_copied(a: [u8], b: [u8], start: Int, to: Int, done: [Stored], block: Stored) {
  spec end = to + block.footprint()

  require holds(a, start, to, done), 0 <= to, end <= b.size, same_outside(a, b, to, end)
  require spells(b[to..end], block.name, block.contents)

  claim holds(b, start, end, done + [block])

  runs.cut(b, start, to, to + block.footprint())
}

// The number of kept blocks in the buckets before this one.
pub spec fn count_before(image: [u8], sieve: any Sieve, bucket: Int) -> Int {
  opaque

  decreases bucket

  if bucket <= 0 { return 0 }
  count_before(image, sieve, bucket - 1) + kept_in(image, sieve, bucket - 1).size
}

// `out` has its header and directory, and the kept blocks of the buckets before this one.
pub spec fn is_filled(image: [u8], sieve: any Sieve, out: [u8], bucket: Int) -> Bool {
  opaque

  layout = directory(out)
  has_header(out)
    and out.size == image.size
    and word(out, 8) == total_from(layout.sizes, 0)
    and word(out, 12) == count_before(image, sieve, layout.buckets())
    and layout.follows_rule()
    and is_tidy(out)
    and (every k in 0..layout.buckets() {
      layout.size(k) == total_footprint(kept_in(image, sieve, k))
    })
    and every k in 0..min(bucket, layout.buckets()) {
      is_whole(runs_of(out)[k]) and blocks_in(runs_of(out)[k]) == kept_in(image, sieve, k)
    }
}

proof fn kept_belong(blocks: [Stored], sieve: any Sieve, bucket: Int, buckets: Int) {
  require belong_in(blocks, bucket, buckets)
  decreases blocks.size
  claim belong_in(kept(blocks, sieve), bucket, buckets)

  if blocks.size > 0 { kept_belong(blocks[1..], sieve, bucket, buckets) }
}

// What a filled image has in one bucket.
proof fn one_bucket(image: [u8], sieve: any Sieve, out: [u8], bucket: Int) {
  require is_canonical(image), is_filled(image, sieve, out, directory(image).buckets())
  require out.size == image.size, 0 <= bucket < directory(image).buckets()
  claim is_bucket(images.run(out, bucket), bucket, directory(out).buckets())
  claim blocks_in(images.run(out, bucket)) == kept_in(image, sieve, bucket)
  claim kept_in(image, sieve, bucket) == kept(blocks_in(images.run(image, bucket)), sieve)

  images.canonical_bucket(image, bucket)
  kept_belong(blocks_in(images.run(image, bucket)), sieve, bucket, directory(image).buckets())
}

proof fn earlier_buckets(image: [u8], sieve: any Sieve, out: [u8], bucket: Int) {
  require is_canonical(image), is_filled(image, sieve, out, directory(image).buckets())
  require out.size == image.size, 0 <= bucket <= directory(image).buckets()
  decreases bucket
  claim block_count(runs_of(out)[..bucket]) == count_before(image, sieve, bucket)

  if bucket > 0 { earlier_buckets(image, sieve, out, bucket - 1) }
}

proof fn later_buckets(image: [u8], sieve: any Sieve, out: [u8], bucket: Int) {
  require is_canonical(image), is_filled(image, sieve, out, directory(image).buckets())
  require out.size == image.size, 0 <= bucket <= directory(image).buckets()
  decreases directory(image).buckets() - bucket
  claim totals.blocks_from(out, bucket) == kept(totals.blocks_from(image, bucket), sieve)

  if bucket < directory(image).buckets() {
    one_bucket(image, sieve, out, bucket)
    totals.next_bucket(image, bucket)
    later_buckets(image, sieve, out, bucket + 1)
  }
}

pub proof fn all_are_filled(image: [u8], sieve: any Sieve, out: [u8]) {
  require is_canonical(image), is_filled(image, sieve, out, directory(image).buckets())
  claim out.size == image.size and is_canonical(out)
  claim blocks_of(out) == kept(blocks_of(image), sieve)

  buckets = directory(image).buckets()
  prove every k in 0..buckets { is_bucket(runs_of(out)[k], k, buckets) } by {
    one_bucket(image, sieve, out, k)
  }

  earlier_buckets(image, sieve, out, buckets)
  later_buckets(image, sieve, out, 0)
}

pub proof fn by_name(image: [u8], sieve: any Sieve, out: [u8], name: [u8]) {
  require is_canonical(image), is_canonical(out), blocks_of(out) == kept(blocks_of(image), sieve)
  claim lookup(out, name) == if sieve.is_dropped(name) { none } else { lookup(image, name) }

  totals.listed_once(image, name)
  changes.kept_by_name(blocks_of(image), other => not sieve.is_dropped(other), name)
}
