// Lemmas about building an export, a bucket at a time.

import ../batch { Batch }
import ../definition {
  Stored, belong_in, block_count, blocks_in, blocks_of, directory, has_header, is_bucket,
  is_canonical, is_whole, is_zero, lookup, part, total_footprint, total_from, word,
}
import ./changes
import ./images
import ./listings { is_boundary }
import ./writes { is_tidy, runs_of }
import ./placement
import ./plans
import ./requests
import ./runs { block_at, block_end }
import ./search { spells }
import ./totals
import ./words { same_outside }

// The blocks that the prefixes leave, in an export or after a sweep.
pub spec fn public(blocks: [Stored], private: Batch) -> List<Stored> {
  blocks.filter(block => not private.is_swept(block.name))
}

// A bucket's public blocks, from an offset on.
pub spec fn public_from(image: [u8], private: Batch, bucket: Int, at: Int) -> List<Stored> {
  opaque

  public(blocks_in(part(image, at, directory(image).end(bucket))), private)
}

pub spec fn public_in(image: [u8], private: Batch, bucket: Int) -> List<Stored> {
  public_from(image, private, bucket, directory(image).start(bucket))
}

// One step of a walk through a bucket.
pub proof fn meets(image: [u8], private: Batch, bucket: Int, at: Int) {
  spec block = block_at(image, at)
  spec next = block_end(image, at)
  spec rest = public_from(image, private, bucket, next)

  require is_boundary(image, bucket, at), at < directory(image).end(bucket)

  claim is_boundary(image, bucket, next) and block.footprint() == next - at
  claim public_from(image, private, bucket, at)
    == if private.is_swept(block.name) { rest } else { [block] + rest }

  runs.first_of_part(image, at, directory(image).end(bucket))
}

pub proof fn ends(image: [u8], private: Batch, bucket: Int) {
  claim public_from(image, private, bucket, directory(image).end(bucket)) == []
}

// This range is just these blocks, end to end.
pub spec fn holds(image: [u8], start: Int, end: Int, blocks: [Stored]) -> Bool {
  opaque

  0 <= start <= end <= image.size
    and is_whole(image[start..end])
    and blocks_in(image[start..end]) == blocks
}

pub proof fn none_yet(image: [u8], start: Int) {
  require 0 <= start <= image.size
  claim holds(image, start, start, [])
}

pub proof fn one_is_copied(a: [u8], b: [u8], start: Int, to: Int, done: [Stored], block: Stored) {
  spec end = to + block.footprint()

  require holds(a, start, to, done), 0 <= to, end <= b.size, same_outside(a, b, to, end)
  require spells(b[to..end], block.name, block.contents)

  claim holds(b, start, end, done + [block])

  runs.cut(b, start, to, to + block.footprint())
}

// The number of public blocks in the buckets before this one.
pub spec fn count_before(image: [u8], private: Batch, bucket: Int) -> Int {
  opaque

  decreases bucket

  if bucket <= 0 { return 0 }
  count_before(image, private, bucket - 1) + public_in(image, private, bucket - 1).size
}

// `out` has no blocks yet, but has the sizes of the buckets before this one.
pub spec fn is_measured(image: [u8], private: Batch, out: [u8], bucket: Int) -> Bool {
  opaque

  layout = directory(out)
  has_header(out)
    and out.size == image.size
    and is_zero(out, layout.low, out.size)
    and every k in 0..layout.buckets() {
      layout.size(k) == if k < bucket { total_footprint(public_in(image, private, k)) } else { 0 }
    }
}

pub proof fn none_is_measured(image: [u8], private: Batch, out: [u8]) {
  require requests.is_blank(out, 0), out.size == image.size
  claim is_measured(image, private, out, 0) and total_from(directory(out).sizes, 0) == 0
}

pub proof fn one_is_measured(image: [u8], private: Batch, a: [u8], b: [u8], bucket: Int) {
  spec size = total_footprint(public_in(image, private, bucket))

  require 0 <= bucket < directory(a).buckets(), is_measured(image, private, a, bucket)
  require same_outside(a, b, 16, directory(a).low)
  require directory(b) == placement.with_size(directory(a), bucket, size)

  claim is_measured(image, private, b, bucket + 1)
  claim total_from(directory(b).sizes, 0) == total_from(directory(a).sizes, 0) + size

  words.same_word(a, 4, b, 4)
  placement.total_is_resized(
    directory(a).sizes,
    bucket,
    total_footprint(public_in(image, private, bucket)),
    0,
  )
}

// `out` has its header and directory, and the blocks of the buckets before this one.
pub spec fn is_filled(image: [u8], private: Batch, out: [u8], bucket: Int) -> Bool {
  opaque

  layout = directory(out)
  has_header(out)
    and out.size == image.size
    and word(out, 8) == total_from(layout.sizes, 0)
    and word(out, 12) == count_before(image, private, layout.buckets())
    and layout.follows_rule()
    and is_tidy(out)
    and (every k in 0..layout.buckets() {
      layout.size(k) == total_footprint(public_in(image, private, k))
    })
    and every k in 0..min(bucket, layout.buckets()) {
      is_whole(runs_of(out)[k]) and blocks_in(runs_of(out)[k]) == public_in(image, private, k)
    }
}

// `a` has been measured, `b` has the totals too, and `c` the starts.
pub proof fn none_is_filled(image: [u8], private: Batch, a: [u8], b: [u8], c: [u8]) {
  require is_measured(image, private, a, directory(a).buckets())
  require same_outside(a, b, 8, 16), word(b, 8) == total_from(directory(a).sizes, 0)
  require word(b, 12) == count_before(image, private, directory(a).buckets())
  require same_outside(b, c, 16, directory(a).low)
  require directory(c).sizes == directory(a).sizes, directory(c).follows_rule()
  claim is_filled(image, private, c, 0)

  layout = directory(c)
  words.same_word(b, 8, c, 8)
  placement.rule_keeps_order(layout)
  prove is_zero(c, layout.low, c.size)
  prove every k in 0..layout.buckets() + 1 { is_zero(c, layout.end(k - 1), layout.start(k)) }
}

pub proof fn has_room(image: [u8], private: Batch, out: [u8], bucket: Int) {
  spec layout = directory(out)

  require 0 <= bucket < layout.buckets(), is_filled(image, private, out, bucket)

  claim layout.size(bucket) == total_footprint(public_in(image, private, bucket))
  claim layout.low <= layout.start(bucket) <= layout.end(bucket) <= out.size

  placement.in_region(directory(out), bucket)
}

pub proof fn one_is_filled(image: [u8], private: Batch, a: [u8], b: [u8], bucket: Int) {
  spec start = directory(a).start(bucket)
  spec end = directory(a).end(bucket)

  require 0 <= bucket < directory(a).buckets(), is_filled(image, private, a, bucket)
  require same_outside(a, b, start, end), holds(b, start, end, public_in(image, private, bucket))

  claim is_filled(image, private, b, bucket + 1)

  layout = directory(a)
  placement.in_region(layout, bucket)
  writes.place_is_written(a, b, bucket, layout.start(bucket), layout.end(bucket))
  images.run_of(b, layout, bucket)
  words.same_word(a, 12, b, 12)
}

proof fn public_belong(blocks: [Stored], private: Batch, bucket: Int, buckets: Int) {
  require belong_in(blocks, bucket, buckets)
  decreases blocks.size
  claim belong_in(public(blocks, private), bucket, buckets)

  if blocks.size > 0 {
    rest = public(blocks[1..], private)
    public_belong(blocks[1..], private, bucket, buckets)
    search.join_belongs([blocks[0]], rest, bucket, buckets)
  }
}

// What a finished export has in one bucket.
proof fn one_bucket(image: [u8], private: Batch, out: [u8], bucket: Int) {
  require is_canonical(image), is_filled(image, private, out, directory(image).buckets())
  require out.size == image.size, 0 <= bucket < directory(image).buckets()
  claim is_bucket(images.run(out, bucket), bucket, directory(out).buckets())
  claim blocks_in(images.run(out, bucket)) == public_in(image, private, bucket)
  claim public_in(image, private, bucket) == public(blocks_in(images.run(image, bucket)), private)

  images.canonical_bucket(image, bucket)
  public_belong(blocks_in(images.run(image, bucket)), private, bucket, directory(image).buckets())
}

proof fn earlier_buckets(image: [u8], private: Batch, out: [u8], bucket: Int) {
  require is_canonical(image), is_filled(image, private, out, directory(image).buckets())
  require out.size == image.size, 0 <= bucket <= directory(image).buckets()
  decreases bucket
  claim block_count(runs_of(out)[..bucket]) == count_before(image, private, bucket)

  if bucket > 0 { earlier_buckets(image, private, out, bucket - 1) }
}

proof fn later_buckets(image: [u8], private: Batch, out: [u8], bucket: Int) {
  require is_canonical(image), is_filled(image, private, out, directory(image).buckets())
  require out.size == image.size, 0 <= bucket <= directory(image).buckets()
  decreases directory(image).buckets() - bucket
  claim totals.blocks_from(out, bucket) == public(totals.blocks_from(image, bucket), private)

  if bucket < directory(image).buckets() {
    one_bucket(image, private, out, bucket)
    totals.next_bucket(image, bucket)
    later_buckets(image, private, out, bucket + 1)
  }
}

pub proof fn all_are_filled(image: [u8], private: Batch, out: [u8]) {
  require is_canonical(image), is_filled(image, private, out, directory(image).buckets())
  claim out.size == image.size and is_canonical(out)
  claim blocks_of(out) == public(blocks_of(image), private)

  buckets = directory(image).buckets()
  prove every k in 0..buckets { is_bucket(runs_of(out)[k], k, buckets) } by {
    one_bucket(image, private, out, k)
  }

  earlier_buckets(image, private, out, buckets)
  later_buckets(image, private, out, 0)
}

pub proof fn by_prefixes(image: [u8], private: Batch, out: [u8], prefixes: [[u8]]) {
  require is_canonical(image), is_canonical(out)
  require blocks_of(out) == public(blocks_of(image), private)
  require every name: List<u8> {
    private.is_swept(name) == definition.is_private(prefixes, name)
  }

  claim every name: List<u8> {
    lookup(out, name)
      == if definition.is_private(prefixes, name) { none } else { lookup(image, name) }
  } by {
    totals.listed_once(image, name)
    totals.listed_once(out, name)
    changes.kept_by_name(blocks_of(image), other => not private.is_swept(other), name)
  }

  claim blocks_of(image).size - blocks_of(out).size
    == blocks_of(image).count(block => definition.is_private(prefixes, block.name))

  plans.held_names_are_real(image)
}
