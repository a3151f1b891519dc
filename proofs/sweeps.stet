// Lemmas about removing a batch's swept blocks, a bucket at a time.

import ../batch { Batch }
import ../definition {
  Stored, blocks_in, blocks_of, directory, is_canonical, is_whole, is_zero, part, total_footprint,
  total_from, word,
}
import ./images
import ./placement { with_size }
import ./runs { block_at, block_end }
import ./sieves { count_before, holds, kept, kept_in }
import ./totals
import ./words { same_outside }
import ./writes { is_rearranged, is_slid, is_tidy, runs_of, same_header }

// One of this bucket's blocks starts here, or else the bucket ends here.
pub spec fn is_boundary(image: [u8], bucket: Int, at: Int) -> Bool {
  layout = directory(image)
  0 <= bucket < layout.buckets()
    and 0 <= at <= layout.end(bucket) <= image.size
    and is_whole(image[at..layout.end(bucket)])
}

// The blocks that a bucket keeps, from an offset on.
pub spec fn kept_from(image: [u8], batch: Batch, bucket: Int, at: Int) -> List<Stored> {
  opaque

  kept(blocks_in(part(image, at, directory(image).end(bucket))), batch)
}

// One step of a walk through a bucket.
pub proof fn meets(image: [u8], batch: Batch, bucket: Int, at: Int) {
  spec block = block_at(image, at)
  spec next = block_end(image, at)
  spec rest = kept_from(image, batch, bucket, next)

  require is_boundary(image, bucket, at), at < directory(image).end(bucket)

  claim is_boundary(image, bucket, next) and block.footprint() == next - at
  claim kept_from(image, batch, bucket, at)
    == if batch.is_swept(block.name) { rest } else { [block] + rest }

  runs.first_of_part(image, at, directory(image).end(bucket))
}

pub proof fn ends(image: [u8], batch: Batch, bucket: Int) {
  claim kept_from(image, batch, bucket, directory(image).end(bucket)) == []
}

// The block that comes next hasn't been written over.
pub proof fn is_undisturbed(a: [u8], b: [u8], start: Int, at: Int) {
  require same_outside(a, b, start, at), 0 <= at, block_end(a, at) <= a.size
  claim block_end(b, at) == block_end(a, at) and block_at(b, at) == block_at(a, at)
}

pub proof fn one_is_wiped(
  a: [u8],
  b: [u8],
  start: Int,
  to: Int,
  at: Int,
  next: Int,
  done: [Stored],
) {
  require holds(a, start, to, done), to <= at <= next <= a.size, is_zero(a, to, at)
  require same_outside(a, b, at, next), every i in at..next { b[i] == 0 }
  claim holds(b, start, to, done) and is_zero(b, to, next)
}

pub proof fn one_is_slid(a: [u8], b: [u8], start: Int, to: Int, at: Int, done: [Stored]) {
  spec next = block_end(a, at)
  spec end = to + next - at

  require holds(a, start, to, done), 0 <= to <= at, next <= a.size, is_zero(a, to, at)
  require is_slid(a, b, at, next, to - at)

  claim holds(b, start, end, done + [block_at(a, at)]) and is_zero(b, end, next)
  claim same_outside(a, b, to, next)

  sieves.one_is_copied(b, b, start, to, done, block_at(a, at))
}

// In `b`, this bucket has just the blocks that aren't swept, and the others are as they were.
pub spec fn is_sifted(a: [u8], batch: Batch, b: [u8], bucket: Int) -> Bool {
  size = directory(b).size(bucket)
  0 <= bucket < directory(a).buckets()
    and same_header(a, b)
    and is_tidy(b)
    and directory(b) == with_size(directory(a), bucket, size)
    and size <= directory(a).size(bucket)
    and runs_of(b) == runs_of(a).with_item_at(bucket, runs_of(b)[bucket])
    and is_whole(runs_of(b)[bucket])
    and blocks_in(runs_of(b)[bucket]) == kept_in(a, batch, bucket)
}

// In `b`, the bucket has closed up, and ends at `to`. `c` has its new size too.
pub proof fn size_is_written(a: [u8], batch: Batch, b: [u8], c: [u8], bucket: Int, to: Int) {
  spec layout = directory(a)
  spec start = layout.start(bucket)
  spec end = layout.end(bucket)

  require is_tidy(a),
    0 <= bucket < layout.buckets(),
    start <= to <= end,
    same_outside(a, b, start, end)
  require holds(b, start, to, kept_in(a, batch, bucket)), is_zero(b, to, end)
  require same_outside(b, c, 16, layout.low), directory(c) == with_size(layout, bucket, to - start)

  claim is_sifted(a, batch, c, bucket)

  writes.window(a, layout, runs_of(a), bucket)
  writes.bucket_is_rewritten(a, b, layout, runs_of(a), bucket, start, to)
  writes.region_is_kept(b, c, directory(c), runs_of(a).with_item_at(bucket, b[start..to]))
}

// That's been done to the buckets before this one.
pub spec fn is_sifted_up_to(image: [u8], batch: Batch, out: [u8], bucket: Int) -> Bool {
  opaque

  same_header(image, out) and is_tidy(out) and every k in 0..directory(out).buckets() {
    if k < bucket {
      is_whole(runs_of(out)[k]) and blocks_in(runs_of(out)[k]) == kept_in(image, batch, k)
    } else {
      runs_of(out)[k] == runs_of(image)[k]
    }
  }
}

pub proof fn none_is_sifted(image: [u8], batch: Batch) {
  require is_canonical(image)
  claim is_sifted_up_to(image, batch, image, 0)

  images.canonical_bucket(image, 0)
}

pub proof fn next_bucket(image: [u8], batch: Batch, out: [u8], bucket: Int) {
  require is_canonical(image), 0 <= bucket < directory(image).buckets()
  require is_sifted_up_to(image, batch, out, bucket)
  claim is_tidy(out) and is_boundary(out, bucket, directory(out).start(bucket))
  claim kept_in(out, batch, bucket) == kept_in(image, batch, bucket)
  claim directory(out).size(bucket) == directory(image).size(bucket)

  images.canonical_bucket(image, bucket)
  writes.window(out, directory(out), runs_of(out), bucket)
}

pub proof fn one_is_sifted(image: [u8], batch: Batch, a: [u8], b: [u8], bucket: Int) {
  require is_canonical(image),
    is_sifted_up_to(image, batch, a, bucket),
    is_sifted(a, batch, b, bucket)
  claim is_sifted_up_to(image, batch, b, bucket + 1)
  claim total_from(directory(b).sizes, 0)
    == total_from(directory(a).sizes, 0) + directory(b).size(bucket) - directory(a).size(bucket)

  placement.total_is_resized(directory(a).sizes, bucket, directory(b).size(bucket), 0)
}

pub proof fn totals_are_written(image: [u8], batch: Batch, a: [u8], b: [u8]) {
  require is_sifted_up_to(image, batch, a, directory(image).buckets()), same_outside(a, b, 8, 16)
  claim is_tidy(b) and directory(b) == directory(a) and runs_of(b) == runs_of(a)

  writes.directory_is_kept(a, b, 8, 16)
  writes.region_is_kept(a, b, directory(a), runs_of(a))
}

// `a` has been sifted, `b` has the totals too, and `c` has its buckets in their places.
pub proof fn all_are_settled(image: [u8], batch: Batch, a: [u8], b: [u8], c: [u8]) {
  spec buckets = directory(image).buckets()

  require is_canonical(image), is_sifted_up_to(image, batch, a, buckets), same_outside(a, b, 8, 16)
  require word(b, 8) == total_from(directory(a).sizes, 0),
    word(b, 12) == count_before(image, batch, buckets)
  require is_rearranged(b, c), directory(c).follows_rule()

  claim is_canonical(c) and blocks_of(c) == kept(blocks_of(image), batch)

  totals_are_written(image, batch, a, b)
  words.same_word(image, 4, c, 4)
  prove c[..4] == image[..4]
  prove every k in 0..buckets {
    directory(c).size(k) == total_footprint(kept_in(image, batch, k))
  } by {
    writes.window(c, directory(c), runs_of(c), k)
    totals.run_adds_up(runs_of(c)[k])
  }

  sieves.all_are_filled(image, batch, c)
}
