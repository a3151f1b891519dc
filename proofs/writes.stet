// Lemmas about what a write does to the buckets. While a change is under way, the image doesn't
// follow the layout rule, but it always `carries` its buckets.

import ../definition { Directory, directory, is_wiped, is_zero, runs, word }
import ./placement { is_ordered, with_range, with_start }
import ./words { same_outside }

// The layout is for an image of this size.
pub spec fn suits(layout: Directory, image: [u8]) -> Bool {
  24 <= image.size <= 0xffff_ffff
    and layout.high == image.size
    and layout.low == directory(image).low
    and layout.buckets() == directory(image).buckets()
    and layout.starts.size == layout.buckets()
}

// These runs lie where the layout says, which needn't be what the image's directory says, and the
// rest of the region is zero.
pub spec fn carries(image: [u8], layout: Directory, all: [List<u8>]) -> Bool {
  opaque

  claim if result {
    suits(layout, image) and is_ordered(layout) and runs(image, layout) == all
  }

  suits(layout, image)
    and is_ordered(layout)
    and is_wiped(image, layout)
    and runs(image, layout) == all
}

pub spec fn runs_of(image: [u8]) -> List<List<u8>> { runs(image, directory(image)) }

// The directory tells the truth.
pub spec fn is_tidy(image: [u8]) -> Bool { carries(image, directory(image), runs_of(image)) }

// Both have the same size and header.
pub spec fn same_header(a: [u8], b: [u8]) -> Bool {
  a.size == b.size and a.size >= 16 and a[..16] == b[..16]
}

// Only the positions of the buckets have changed.
pub spec fn is_rearranged(before: [u8], after: [u8]) -> Bool {
  same_header(before, after)
    and directory(after).sizes == directory(before).sizes
    and carries(after, directory(after), runs_of(before))
}

// A range of bytes has been shifted, and what that uncovered is zero.
pub spec fn is_slid(before: [u8], after: [u8], start: Int, end: Int, shift: Int) -> Bool {
  0 <= start and end <= before.size and after.size == before.size and every at in 0..after.size {
    after[at]
      == if start <= at - shift < end {
        before[at - shift]
      } else if start <= at < end {
        0
      } else {
        before[at]
      }
  }
}

pub proof fn directory_is_kept(a: [u8], b: [u8], start: Int, end: Int) {
  require same_outside(a, b, start, end), end <= 16 or directory(a).low <= start
  claim directory(a) == directory(b)
}

pub proof fn start_is_written(a: [u8], b: [u8], bucket: Int) {
  require 0 <= bucket < directory(a).buckets(), same_outside(a, b, 16 + 8 * bucket, 20 + 8 * bucket)
  claim directory(b) == with_start(directory(a), bucket, word(b, 16 + 8 * bucket))
}

// A bucket, and the gaps on each side of it.
pub proof fn window(image: [u8], layout: Directory, all: [List<u8>], bucket: Int) {
  require carries(image, layout, all), 0 <= bucket < layout.buckets()
  claim layout.low <= layout.end(bucket - 1) <= layout.start(bucket) <= layout.end(bucket)
  claim layout.end(bucket) <= layout.start(bucket + 1) <= image.size
  claim all[bucket] == image[layout.start(bucket)..layout.end(bucket)]
  claim every at in layout.end(bucket - 1)..layout.start(bucket) { image[at] == 0 }
  claim every at in layout.end(bucket)..layout.start(bucket + 1) { image[at] == 0 }

  placement.in_region(layout, bucket)
}

pub proof fn region_is_kept(a: [u8], b: [u8], layout: Directory, all: [List<u8>]) {
  require carries(a, layout, all), same_outside(a, b, 0, layout.low)
  claim carries(b, layout, all)

  prove every k in 0..layout.buckets() + 1 { is_zero(b, layout.end(k - 1), layout.start(k)) }

  prove every k in 0..layout.buckets() { runs(b, layout)[k] == all[k] } by {
    placement.in_region(layout, k)
  }
}

// Whatever is written between a bucket's neighbors leaves the other buckets as they were.
pub proof fn bucket_is_rewritten(
  a: [u8],
  b: [u8],
  layout: Directory,
  all: [List<u8>],
  bucket: Int,
  start: Int,
  end: Int,
) {
  require carries(a, layout, all), 0 <= bucket < layout.buckets()
  require 0 <= layout.end(bucket - 1) <= start <= end <= layout.start(bucket + 1) <= a.size
  require same_outside(a, b, layout.end(bucket - 1), layout.start(bucket + 1))
  require is_zero(b, layout.end(bucket - 1), start), is_zero(b, end, layout.start(bucket + 1))
  claim carries(b, with_range(layout, bucket, start, end), all.with_item_at(bucket, b[start..end]))

  after = with_range(layout, bucket, start, end)
  placement.stays_ordered(layout, bucket, start, end)
  prove every k in 0..layout.buckets() + 1 { is_zero(b, after.end(k - 1), after.start(k)) } by {
    if k < bucket or k > bucket + 1 {
      placement.neighbors_shield(layout, bucket, if k < bucket { k } else { k - 1 })
    }
  }

  prove every k in 0..layout.buckets() {
    runs(b, after)[k] == all.with_item_at(bucket, b[start..end])[k]
  } by {
    if k != bucket { placement.neighbors_shield(layout, bucket, k) }
  }
}

pub proof fn bucket_is_moved(
  a: [u8],
  b: [u8],
  layout: Directory,
  all: [List<u8>],
  bucket: Int,
  to: Int,
) {
  require carries(a, layout, all), 0 <= bucket < layout.buckets()
  require layout.end(bucket - 1) <= to, to + layout.size(bucket) <= layout.start(bucket + 1)
  require is_slid(a, b, layout.start(bucket), layout.end(bucket), to - layout.start(bucket))
  claim carries(b, with_start(layout, bucket, to), all)

  end = to + layout.size(bucket)
  window(a, layout, all, bucket)
  bucket_is_rewritten(a, b, layout, all, bucket, to, end)
}

// The parts of a bucket before and after a place have each been shifted.
pub spec fn is_split(
  before: [u8],
  after: [u8],
  start: Int,
  place_start: Int,
  place_end: Int,
  end: Int,
  front_shift: Int,
  rear_shift: Int,
) -> Bool {
  opaque

  0 <= start <= place_start <= place_end <= end <= before.size
    and after.size == before.size
    and every at in directory(before).low..after.size {
      after[at]
        == if start <= at - front_shift < place_start {
          before[at - front_shift]
        } else if place_end <= at - rear_shift < end {
          before[at - rear_shift]
        } else if start <= at < place_start or place_end <= at < end {
          0
        } else {
          before[at]
        }
    }
}

// In one bucket, the place that's `offset` bytes in has a new size, and may now hold anything.
pub spec fn is_resized(
  before: [List<u8>],
  after: [List<u8>],
  bucket: Int,
  offset: Int,
  old_size: Int,
  size: Int,
) -> Bool {
  opaque

  0 <= bucket < before.size
    and after.size == before.size
    and after == before.with_item_at(bucket, after[bucket])
    and 0 <= offset
    and 0 <= size
    and 0 <= old_size
    and offset + old_size <= before[bucket].size
    and after[bucket].size == before[bucket].size - old_size + size
    and after[bucket][..offset] == before[bucket][..offset]
    and after[bucket][offset + size..] == before[bucket][offset + old_size..]
}

// A place that shrinks has to have been wiped, since some of it may become slack.
pub proof fn bucket_is_split(
  a: [u8],
  b: [u8],
  layout: Directory,
  all: [List<u8>],
  bucket: Int,
  place_start: Int,
  place_end: Int,
  front_shift: Int,
  rear_shift: Int,
) {
  spec start = layout.start(bucket) + front_shift
  spec end = layout.end(bucket) + rear_shift
  spec after = with_range(layout, bucket, start, end)

  require carries(a, layout, all), 0 <= bucket < layout.buckets()
  require is_split(
    a,
    b,
    layout.start(bucket),
    place_start,
    place_end,
    layout.end(bucket),
    front_shift,
    rear_shift,
  )
  require layout.end(bucket - 1) <= start,
    end <= layout.start(bucket + 1),
    place_start + front_shift <= place_end + rear_shift
  require is_zero(a, place_start, place_end) or (front_shift <= 0 and rear_shift >= 0)

  claim carries(b, after, runs(b, after))
  claim is_resized(
    all,
    runs(b, after),
    bucket,
    place_start - layout.start(bucket),
    place_end - place_start,
    place_end + rear_shift - place_start - front_shift,
  )

  was = layout.start(bucket)
  from = was + front_shift
  to = layout.end(bucket) + rear_shift
  window(a, layout, all, bucket)

  // This is `a` with the header and the directory of `b`.
  base = b[..layout.low] + a[layout.low..]
  region_is_kept(a, base, layout, all)
  bucket_is_rewritten(base, b, layout, all, bucket, from, to)
}

// The whole of a change to the layout, which leaves a place with a new size at `start`.
pub spec fn is_resize(
  before: [u8],
  after: [u8],
  bucket: Int,
  place_start: Int,
  place_end: Int,
  start: Int,
  size: Int,
) -> Bool {
  offset = place_start - directory(before).start(bucket)
  0 <= bucket < directory(before).buckets()
    and same_header(before, after)
    and is_tidy(after)
    and directory(after).follows_rule()
    and placement.room(directory(after))
      == placement.room(directory(before)) + (place_end - place_start) - size
    and start == directory(after).start(bucket) + offset
    and is_resized(runs_of(before), runs_of(after), bucket, offset, place_end - place_start, size)
}

// Every bucket is where the rule puts it, and this is a range in one of them.
pub spec fn is_place(image: [u8], bucket: Int, start: Int, end: Int) -> Bool {
  is_tidy(image)
    and directory(image).follows_rule()
    and 0 <= bucket < directory(image).buckets()
    and directory(image).start(bucket) <= start <= end <= directory(image).end(bucket)
}

// Writing inside a bucket changes just that place.
pub proof fn place_is_written(a: [u8], b: [u8], bucket: Int, start: Int, end: Int) {
  require is_place(a, bucket, start, end), same_outside(a, b, start, end)
  claim is_resize(a, b, bucket, start, end, start, end - start) and directory(b) == directory(a)

  layout = directory(a)
  from = layout.start(bucket)
  to = layout.end(bucket)
  window(a, layout, runs_of(a), bucket)
  directory_is_kept(a, b, start, end)
  bucket_is_rewritten(a, b, layout, runs_of(a), bucket, from, to)
}

pub proof fn resized_twice(
  a: [List<u8>],
  b: [List<u8>],
  c: [List<u8>],
  bucket: Int,
  offset: Int,
  first: Int,
  second: Int,
  third: Int,
) {
  require is_resized(a, b, bucket, offset, first, second),
    is_resized(b, c, bucket, offset, second, third)
  claim is_resized(a, c, bucket, offset, first, third)
}
