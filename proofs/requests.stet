// Lemmas about a whole request, which replaces what's in the spot for one name.

import ../definition {
  are_buckets, block_count, blocks_in, blocks_of, bucket_of, bytes_moved, directory, is_bucket,
  is_canonical, lookup, word,
}
import ./images
import ./moved_blocks
import ./moved_buckets { moved_around }
import ./placement
import ./runs
import ./search { is_spot, spells }
import ./words { same_outside }
import ./writes { is_place, is_resize, runs_of }

pub spec fn bucket_in(image: [u8], name: [u8]) -> Int {
  bucket_of(name, directory(image).buckets())
}

pub proof fn spot_is_place(image: [u8], name: [u8], start: Int, end: Int) {
  require is_canonical(image), is_spot(image, name, start, end)
  claim is_place(image, bucket_in(image, name), start, end)
  claim end - start <= word(image, 8) and (start == end or word(image, 12) > 0)

  bucket = bucket_in(image, name)
  layout = directory(image)
  images.canonical_bucket(image, bucket)
  placement.total_covers(layout.sizes, 0, bucket)
}

// This name has these contents, or none, and every other has what it had.
pub spec fn is_update(before: [u8], after: [u8], name: [u8], contents: List<u8>?) -> Bool {
  is_canonical(after)
    and after.size == before.size
    and lookup(after, name) == contents
    and every other: List<u8> {
      other == name or lookup(after, other) == lookup(before, other)
    }
}

// The runs of `after` are those of `before`, with new bytes in the spot for a name.
pub spec fn is_spliced(
  before: [u8],
  after: [u8],
  name: [u8],
  start: Int,
  end: Int,
  middle: [u8],
) -> Bool {
  bucket = bucket_in(before, name)
  layout = directory(before)
  is_spot(before, name, start, end)
    and after.size == before.size
    and runs_of(after) == runs_of(before).with_item_at(
      bucket,
      before[layout.start(bucket)..start] + middle + before[end..layout.end(bucket)],
    )
}

proof fn others_are_kept(
  a: [u8],
  b: [u8],
  name: [u8],
  start: Int,
  end: Int,
  middle: [u8],
  contents: List<u8>?,
  other: [u8],
) {
  require is_canonical(a),
    is_spliced(a, b, name, start, end, middle),
    spells(middle, name, contents),
    other != name
  claim lookup(b, other) == lookup(a, other)

  bucket = bucket_in(a, name)
  buckets = directory(a).buckets()
  front = a[directory(a).start(bucket)..start]
  rear = a[end..directory(a).end(bucket)]
  if bucket_in(a, other) == bucket {
    images.canonical_bucket(a, bucket)
    search.spliced(front, a[start..end], rear, name, lookup(a, name), buckets)
    search.spliced(front, middle, rear, name, contents, buckets)
    search.passed_over(
      blocks_in(front),
      a[start..end],
      blocks_in(rear),
      name,
      lookup(a, name),
      other,
    )
    search.passed_over(blocks_in(front), middle, blocks_in(rear), name, contents, other)
  }
}

proof fn buckets_are_kept(
  a: [u8],
  b: [u8],
  name: [u8],
  start: Int,
  end: Int,
  middle: [u8],
  contents: List<u8>?,
) {
  require is_canonical(a),
    is_spliced(a, b, name, start, end, middle),
    spells(middle, name, contents)
  claim are_buckets(runs_of(b)) and lookup(b, name) == contents
  claim block_count(runs_of(b)) == word(a, 12) + min(middle.size, 1) - min(end - start, 1)

  bucket = bucket_in(a, name)
  buckets = directory(a).buckets()
  front = a[directory(a).start(bucket)..start]
  rear = a[end..directory(a).end(bucket)]
  images.canonical_bucket(a, bucket)
  prove front + a[start..end] + rear == images.run(a, bucket)
  search.spliced(front, a[start..end], rear, name, lookup(a, name), buckets)
  search.spliced(front, middle, rear, name, contents, buckets)
}

proof fn resize_splices(a: [u8], b: [u8], name: [u8], start: Int, end: Int, to: Int, size: Int) {
  require is_canonical(a),
    is_spot(a, name, start, end),
    is_resize(a, b, bucket_in(a, name), start, end, to, size)
  claim 0 <= to <= to + size <= b.size and is_spliced(a, b, name, start, end, b[to..to + size])

  bucket = bucket_in(a, name)
  images.canonical_bucket(a, bucket)
  writes.window(b, directory(b), runs_of(b), bucket)
}

// In `b`, the spot has been resized and filled. `c` has the new totals too.
pub proof fn updated(
  a: [u8],
  b: [u8],
  c: [u8],
  name: [u8],
  start: Int,
  end: Int,
  to: Int,
  size: Int,
  contents: List<u8>?,
) {
  require is_canonical(a),
    is_spot(a, name, start, end),
    is_resize(a, b, bucket_in(a, name), start, end, to, size)
  require spells(definition.part(b, to, to + size), name, contents)
  require same_outside(b, c, 8, 16), word(c, 8) == word(a, 8) + size - (end - start)
  require word(c, 12) == word(a, 12) + min(size, 1) - min(end - start, 1)
  claim is_update(a, c, name, contents)
  claim bytes_moved(blocks_of(a), a, c, name)
    == moved_around(directory(a), directory(b), bucket_in(a, name), start, end)

  resize_splices(a, b, name, start, end, to, size)
  writes.directory_is_kept(b, c, 8, 16)
  writes.region_is_kept(b, c, directory(b), runs_of(b))
  words.same_word(a, 4, c, 4)
  prove c[..4] == a[..4]
  buckets_are_kept(a, c, name, start, end, b[to..to + size], contents)
  prove every other: List<u8> { other == name or lookup(c, other) == lookup(a, other) } by {
    others_are_kept(a, c, name, start, end, b[to..to + size], contents, other)
  }

  moved_blocks.blocks_add_up(a, c, name, start, end, b[to..to + size], contents)
}

// The place that a resize leaves is in the region, so a block can be written there.
pub proof fn resized_in_region(
  a: [u8],
  b: [u8],
  bucket: Int,
  start: Int,
  end: Int,
  to: Int,
  size: Int,
) {
  require is_resize(a, b, bucket, start, end, to, size)
  claim directory(b).low <= to <= to + size <= b.size

  writes.window(b, directory(b), runs_of(b), bucket)
}

// Filling the place that a resize left doesn't undo anything that it did.
pub proof fn filled(
  a: [u8],
  b: [u8],
  c: [u8],
  bucket: Int,
  start: Int,
  end: Int,
  to: Int,
  size: Int,
) {
  require is_resize(a, b, bucket, start, end, to, size), same_outside(b, c, to, to + size)
  claim is_resize(a, c, bucket, start, end, to, size)

  writes.window(b, directory(b), runs_of(b), bucket)
  writes.place_is_written(b, c, bucket, to, to + size)
}

// Editing a block's contents where they lie is the same as storing the new ones.
pub proof fn edited(a: [u8], b: [u8], name: [u8], start: Int, end: Int) {
  require is_canonical(a), is_spot(a, name, start, end), start < end
  require same_outside(a, b, start + 8 + name.size, end)
  claim is_update(a, b, name, definition.part(b, start + 8 + name.size, end))

  middle = start + 8 + name.size
  writes.place_is_written(a, b, bucket_in(a, name), start, end)
  runs.first_of_part(a, start, end)
  updated(a, b, b, name, start, end, start, end - start, b[middle..end])
}

// There are no blocks, and the buckets before this one are at their homes.
pub spec fn is_blank(image: [u8], bucket: Int) -> Bool {
  layout = directory(image)
  definition.has_header(image)
    and word(image, 8) == 0
    and word(image, 12) == 0
    and (every size in layout.sizes { size == 0 })
    and (every k in 0..bucket { layout.start(k) == layout.home(k) })
    and every at in layout.low..image.size { image[at] == 0 }
}

pub proof fn starts_blank(image: [u8]) {
  require definition.has_header(image), every at in 8..image.size { image[at] == 0 }
  claim is_blank(image, 0)
}

pub proof fn stays_blank(a: [u8], b: [u8], bucket: Int) {
  require 0 <= bucket < directory(a).buckets(),
    is_blank(a, bucket),
    same_outside(a, b, 16, directory(a).low)
  require directory(b) == placement.with_start(directory(a), bucket, directory(a).home(bucket))
  claim is_blank(b, bucket + 1)
}

proof fn total_is_zero(sizes: [Int], bucket: Int) {
  require every size in sizes { size == 0 }
  decreases sizes.size - bucket
  claim definition.total_from(sizes, bucket) == 0

  if 0 <= bucket < sizes.size { total_is_zero(sizes, bucket + 1) }
}

pub proof fn blank_is_canonical(image: [u8]) {
  require is_blank(image, directory(image).buckets())
  claim is_canonical(image) and every name: List<u8> { lookup(image, name) is none }

  layout = directory(image)
  prove every k in 0..layout.buckets() { layout.is_placed(k) } by { total_is_zero(layout.sizes, k) }
  prove every k in 0..layout.buckets() {
    is_bucket(runs_of(image)[k], k, layout.buckets()) and blocks_in(runs_of(image)[k]).size == 0
  }

  prove every k in 0..layout.buckets() + 1 {
    definition.is_zero(image, layout.end(k - 1), layout.start(k))
  }

  prove are_buckets(runs_of(image)) and block_count(runs_of(image)) == 0
}
