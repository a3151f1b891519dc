// Lemmas that tie the count of bytes moved in moved_buckets.stet to the blocks that changed place.

import ../definition {
  Stored, blocks_in, blocks_of, bytes_moved, directory, is_canonical, lookup, offset_of,
  total_footprint,
}
import ./images
import ./moved_buckets { moved_around, shifted }
import ./requests { bucket_in, is_spliced }
import ./search { spells }
import ./totals { blocks_from }

spec fn size_before(blocks: [Stored], name: [u8]) -> Int {
  total_footprint(blocks.filter(block => block.name.less(name)))
}

proof fn offset_in(image: [u8], name: [u8]) {
  claim offset_of(image, name)
    == directory(image).start(bucket_in(image, name))
      + size_before(blocks_in(images.run(image, bucket_in(image, name))), name)
}

proof fn joined(front: [Stored], rear: [Stored], a: [u8], b: [u8], name: [u8]) {
  claim bytes_moved(front + rear, a, b, name)
    == bytes_moved(front, a, b, name) + bytes_moved(rear, a, b, name)
}

// Blocks that all go the same distance count in full, or not at all.
proof fn move_together(blocks: [Stored], a: [u8], b: [u8], name: [u8], shift: Int) {
  require every block in blocks {
    block.name != name and offset_of(b, block.name) == offset_of(a, block.name) + shift
  }

  claim bytes_moved(blocks, a, b, name) == if shift != 0 { total_footprint(blocks) } else { 0 }
}

proof fn other_bucket(a: [u8], b: [u8], name: [u8], bucket: Int) {
  require is_canonical(a), a.size == b.size, 0 <= bucket < directory(a).buckets()
  require bucket != bucket_in(a, name), images.run(b, bucket) == images.run(a, bucket)
  claim bytes_moved(blocks_in(images.run(a, bucket)), a, b, name)
    == if directory(b).start(bucket) != directory(a).start(bucket) {
      directory(a).size(bucket)
    } else {
      0
    }

  blocks = blocks_in(images.run(a, bucket))
  shift = directory(b).start(bucket) - directory(a).start(bucket)
  images.canonical_bucket(a, bucket)
  totals.run_adds_up(images.run(a, bucket))

  // The bucket has the same bytes, so each of its blocks goes just as far as its start does.
  prove every block in blocks { offset_of(b, block.name) == offset_of(a, block.name) + shift }
  move_together(blocks, a, b, name, shift)
}

// The block for a name only comes before those with later names.
proof fn around(front: [Stored], middle: [Stored], rear: [Stored], name: [u8], other: [u8]) {
  require other != name, every block in middle { block.name == name }
  claim size_before(front + middle + rear, other)
    == size_before(front, other)
      + size_before(rear, other)
      + if name.less(other) { total_footprint(middle) } else { 0 }
}

proof fn own_bucket(
  a: [u8],
  b: [u8],
  name: [u8],
  start: Int,
  end: Int,
  middle: [u8],
  contents: List<u8>?,
) {
  spec bucket = bucket_in(a, name)
  spec before = directory(a)
  spec after = directory(b)

  require is_canonical(a),
    is_canonical(b),
    is_spliced(a, b, name, start, end, middle),
    spells(middle, name, contents)

  claim bytes_moved(blocks_in(images.run(a, bucket)), a, b, name)
    == (if after.start(bucket) != before.start(bucket) { start - before.start(bucket) } else { 0 })
      + (if after.end(bucket) != before.end(bucket) { before.end(bucket) - end } else { 0 })

  buckets = before.buckets()
  front = a[before.start(bucket)..start]
  rear = a[end..before.end(bucket)]
  was = a[start..end]
  images.canonical_bucket(a, bucket)
  images.canonical_bucket(b, bucket)
  prove front + was + rear == images.run(a, bucket)
  prove front + middle + rear == images.run(b, bucket)
  unfold search.surround(front, rear, name, buckets)
  search.spliced(front, was, rear, name, lookup(a, name), buckets)
  search.spliced(front, middle, rear, name, contents, buckets)
  search.spelled(middle, name, contents, buckets)
  totals.run_adds_up(front)
  totals.run_adds_up(was)
  totals.run_adds_up(middle)
  totals.run_adds_up(rear)

  front_shift = after.start(bucket) - before.start(bucket)
  rear_shift = after.end(bucket) - before.end(bucket)
  prove every other: List<u8> {
    if other != name and bucket_in(a, other) == bucket {
      offset_of(b, other)
        == offset_of(a, other) + if name.less(other) { rear_shift } else { front_shift }
    }
  } by {
    offset_in(a, other)
    offset_in(b, other)
    around(blocks_in(front), blocks_in(was), blocks_in(rear), name, other)
    around(blocks_in(front), blocks_in(middle), blocks_in(rear), name, other)
  }

  move_together(blocks_in(front), a, b, name, front_shift)
  move_together(blocks_in(rear), a, b, name, rear_shift)
  prove bytes_moved(blocks_in(was), a, b, name) == 0
  joined(blocks_in(front), blocks_in(was), a, b, name)
  joined(blocks_in(front) + blocks_in(was), blocks_in(rear), a, b, name)
}

// The buckets in a range that doesn't have the name's own.
proof fn other_buckets(a: [u8], b: [u8], name: [u8], from: Int, to: Int) {
  require is_canonical(a), a.size == b.size, 0 <= from <= to <= directory(a).buckets()
  require every k in from..to {
    k != bucket_in(a, name) and images.run(b, k) == images.run(a, k)
  }

  decreases to - from
  claim bytes_moved(blocks_from(a, from), a, b, name)
    == shifted(directory(a), directory(b), from, to) + bytes_moved(blocks_from(a, to), a, b, name)

  if from < to {
    totals.next_bucket(a, from)
    joined(blocks_in(images.run(a, from)), blocks_from(a, from + 1), a, b, name)
    other_bucket(a, b, name, from)
    other_buckets(a, b, name, from + 1, to)
  }
}

pub proof fn blocks_add_up(
  a: [u8],
  b: [u8],
  name: [u8],
  start: Int,
  end: Int,
  middle: [u8],
  contents: List<u8>?,
) {
  require is_canonical(a),
    is_canonical(b),
    is_spliced(a, b, name, start, end, middle),
    spells(middle, name, contents)
  claim bytes_moved(blocks_of(a), a, b, name)
    == moved_around(directory(a), directory(b), bucket_in(a, name), start, end)

  bucket = bucket_in(a, name)
  buckets = directory(a).buckets()
  other_buckets(a, b, name, 0, bucket)
  totals.next_bucket(a, bucket)
  joined(blocks_in(images.run(a, bucket)), blocks_from(a, bucket + 1), a, b, name)
  own_bucket(a, b, name, start, end, middle, contents)
  other_buckets(a, b, name, bucket + 1, buckets)
  prove bytes_moved(blocks_from(a, buckets), a, b, name) == 0
}
