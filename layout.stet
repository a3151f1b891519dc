// Keeps each bucket at the one place where the layout rule puts it:
//
//   start = min(max(its home, the end of the bucket before),
//               the image's size - the sizes of it and all later buckets)
//
// The first line lets earlier buckets displace it. The second backs it up if it, or those after it,
// would fall off the end, so no space is ever lost to fragmentation. The rule mentions only the
// sizes that buckets have now, which is why the image has no history.
//
// A change to one block visits only the buckets around it, and moves each byte at most once.
//
// To read the code without its proofs, run `stet doc layout.stet --code`.

import ./definition { Directory, total_from }
import ./format { Extent, Image }
import ./proofs/images
import ./proofs/moved_buckets { moved_around, shifted }
import ./proofs/placement {
  is_pushed_earlier, is_pushed_later, room, same_sizes, spare, with_range, with_start,
}
import ./proofs/shrinking { advance, is_advanced, is_placed_but, is_planned, is_settled_up_to }
import ./proofs/words { same_outside }
import ./proofs/writes {
  carries, is_place, is_rearranged, is_resize, is_split, is_tidy, runs_of, same_header,
}

// Gives a block's place a new size, which the region has to have room for. The caller then has to
// overwrite all of it. Returns where it now starts, and how many bytes of other blocks moved.
pub fn resize(edit image: Image, bucket: Int, place: Extent, size: Int) -> (Int, Int) {
  proved require is_place(image.bytes, bucket, place.start, place.end)
  proved require 0 <= size <= room(image.directory()) + (place.end - place.start)
  claim never panics
  claim is_resize(old image.bytes, image.bytes, bucket, place.start, place.end, result.0, size)
  claim result.1
    == moved_around((old image).directory(), image.directory(), bucket, place.start, place.end)

  // The exact count is a recursive sum, so callers need this bound to show that it fits in a Size.
  // It has three parts, for before, within and after the bucket, and none is more than the image.
  claim 0 <= result.1 <= 3 * image.bytes.size

  if size > place.size() { return grow(edit image, bucket, place, size - place.size()) }
  if size < place.size() {
    return shrink(edit image, bucket, place, place.size() - size)
  }

  proof moved_buckets.none_shifted(image.directory(), 0, bucket)
  (place.start, 0)
}

// This and `shrink` are the two halves of `resize`, so they have its claims.
fn grow(edit image: Image, bucket: Int, place: Extent, growth: Int) -> (Int, Int) {
  proved require is_place(image.bytes, bucket, place.start, place.end)
  proved require 0 < growth <= room(image.directory())
  claim never panics
  claim is_resize(
    old image.bytes,
    image.bytes,
    bucket,
    place.start,
    place.end,
    result.0,
    place.end - place.start + growth,
  )
  claim 0 <= result.1 <= 3 * image.bytes.size
  claim result.1
    == moved_around((old image).directory(), image.directory(), bucket, place.start, place.end)

  spec before = image.directory()
  proof placement.spare_falls(before, bucket)
  (forward, moved_after) = push_later(edit image, bucket, growth)
  spec middle = image.directory()
  back = growth - forward
  moved_before = push_earlier(edit image, bucket, back)
  spec pushed = image.bytes
  spec layout = image.directory()
  prove layout.start(bucket) == before.start(bucket)
  prove layout.end(bucket - 1) <= before.start(bucket) - back

  proof placement.in_region(layout, bucket)
  moved_within = split(edit image, bucket, place, -back, forward)
  proof {
    writes.bucket_is_split(
      pushed,
      image.bytes,
      layout,
      runs_of(pushed),
      bucket,
      place.start,
      place.end,
      -back,
      forward,
    )
    placement.growing_keeps_rule(before, middle, layout, bucket, forward, back)
    placement.total_is_resized(before.sizes, bucket, before.size(bucket) + growth, 0)
    moved_buckets.same_shifted(middle, layout, before, image.directory(), 0, bucket)
    moved_buckets.same_shifted(before, middle, before, image.directory(), bucket + 1, image.buckets)
  }

  (place.start - back, moved_before + moved_within + moved_after)
}

fn shrink(edit image: Image, bucket: Int, place: Extent, loss: Int) -> (Int, Int) {
  proved require is_place(image.bytes, bucket, place.start, place.end)
  proved require 0 < loss <= place.end - place.start
  claim never panics
  claim is_resize(
    old image.bytes,
    image.bytes,
    bucket,
    place.start,
    place.end,
    result.0,
    place.end - place.start - loss,
  )
  claim 0 <= result.1 <= 3 * image.bytes.size
  claim result.1
    == moved_around((old image).directory(), image.directory(), bucket, place.start, place.end)

  spec before = image.directory()
  proof placement.in_region(before, bucket)
  image.wipe(place.start, place.end)
  spec wiped = image.bytes
  proof writes.place_is_written(old image.bytes, wiped, bucket, place.start, place.end)

  old_start = image.start(bucket)
  forward = plan_advance(edit image, bucket, loss)
  spec planned = image.bytes
  proof writes.region_is_kept(wiped, planned, before, runs_of(wiped))
  proof shrinking.shrinking_keeps_rule(before, image.directory(), bucket, loss)

  moved_within = split(edit image, bucket, place, forward, forward - loss)
  proof writes.bucket_is_split(
    planned,
    image.bytes,
    before,
    runs_of(wiped),
    bucket,
    place.start,
    place.end,
    forward,
    forward - loss,
  )

  moved_before = advance_earlier(edit image, bucket, old_start, proof_only(before))
  spec advanced = image.directory()
  moved_after = pull_later(edit image, bucket)
  proof {
    size = place.end - place.start
    writes.resized_twice(
      runs_of(old image.bytes),
      runs_of(wiped),
      runs_of(image.bytes),
      bucket,
      place.start - old_start,
      size,
      size,
      size - loss,
    )
    placement.total_is_resized(before.sizes, bucket, before.size(bucket) - loss, 0)
    moved_buckets.same_shifted(before, advanced, before, image.directory(), 0, bucket)
    moved_buckets.same_shifted(
      advanced,
      image.directory(),
      before,
      image.directory(),
      bucket + 1,
      image.buckets,
    )
  }

  (place.start + forward, moved_before + moved_within + moved_after)
}

// Shifts the parts of a bucket that come before and after a place, each by its own amount.
fn split(edit image: Image, bucket: Int, place: Extent, front_shift: Int, rear_shift: Int) -> Int {
  spec before = (old image).directory()
  proved require 0 <= bucket < image.buckets
  proved require before.low
    <= before.start(bucket)
    <= place.start
    <= place.end
    <= before.end(bucket)
    <= before.high
  proved require before.low <= before.start(bucket) + front_shift
    and before.end(bucket) + rear_shift <= before.high
  proved require place.start + front_shift <= place.end + min(rear_shift, 0)
  claim never panics
  claim same_header(old image.bytes, image.bytes)
  claim image.directory() == with_range(
    before,
    bucket,
    before.start(bucket) + front_shift,
    before.end(bucket) + rear_shift,
  )
  claim is_split(
    old image.bytes,
    image.bytes,
    before.start(bucket),
    place.start,
    place.end,
    before.end(bucket),
    front_shift,
    rear_shift,
  )
  claim 0 <= result <= image.bytes.size
  claim result
    == (if front_shift != 0 { place.start - before.start(bucket) } else { 0 })
      + (if rear_shift != 0 { before.end(bucket) - place.end } else { 0 })

  start = image.start(bucket)
  end = image.end(bucket)
  image.set_start(bucket, start + front_shift)
  image.set_size(bucket, (end + rear_shift) - (start + front_shift))
  image.slide(start, place.start, front_shift) + image.slide(place.end, end, rear_shift)
}

// Frees up to `wanted` bytes just after a bucket. Returns how many it could, and how many moved.
fn push_later(edit image: Image, bucket: Int, wanted: Int) -> (Int, Int) {
  proved require is_tidy(image.bytes)
    and 0 <= bucket < image.buckets
    and 0 <= wanted <= image.bytes.size
  claim never panics
  claim is_rearranged(old image.bytes, image.bytes)
  claim result.0 == min(wanted, spare((old image).directory(), bucket))
  claim is_pushed_later((old image).directory(), image.directory(), bucket, result.0)
  claim 0 <= result.1 <= image.bytes.size
  claim result.1 == shifted((old image).directory(), image.directory(), bucket + 1, image.buckets)

  spec before = image.directory()
  var last = bucket, free = gap_after(image, bucket)
  while free < wanted and last + 1 < image.buckets {
    invariant bucket <= last < image.buckets
      and free == spare(before, bucket) - spare(before, last + 1)
    invariant spare(before, bucket) - spare(before, last) <= wanted
      and 0 <= free <= before.start(last + 1)

    last += 1
    free += gap_after(image, last)
  }

  proof {
    placement.spare_falls(before, last)
    placement.spare_is_sorted(before, last)
    placement.spare_is_sorted(before, last + 1)
    moved_buckets.none_shifted(before, bucket + 1, image.buckets)
  }

  // The furthest bucket goes first, so that each moves into free space.
  freed = min(free, wanted)
  var moved = 0, end = image.end(last) + gap_after(image, last) - (free - freed)
  for later in reverse bucket + 1..last + 1 {
    invariant is_rearranged(old image.bytes, image.bytes)
    invariant end == before.high - total_from(before.sizes, later) - (spare(before, bucket) - freed)
    invariant end <= image.directory().start(later) and 0 <= moved <= before.high - end and end >= 0
    invariant every k in 0..image.buckets {
      spare(image.directory(), k)
        == if later <= k <= last { spare(before, bucket) - freed } else { spare(before, k) }
    }

    proof placement.spare_falls(before, later)
    prove image.directory().end(later - 1) == before.end(later - 1)
    end -= image.size(later)
    spec was = image.directory()
    moved += relocate(edit image, later, end)
    proof moved_buckets.one_shifted(
      before,
      was,
      image.directory(),
      later,
      bucket + 1,
      image.buckets,
    )
  }

  (freed, moved)
}

// Frees `wanted` bytes just before a bucket, and returns how many moved.
fn push_earlier(edit image: Image, bucket: Int, wanted: Int) -> Int {
  proved require is_tidy(image.bytes) and 0 <= bucket < image.buckets
  proved require 0 <= wanted <= room(image.directory()) - spare(image.directory(), bucket)
  claim never panics
  claim is_rearranged(old image.bytes, image.bytes)
  claim is_pushed_earlier((old image).directory(), image.directory(), bucket, wanted)
  claim 0 <= result <= image.bytes.size
  claim result == shifted((old image).directory(), image.directory(), 0, bucket)

  spec before = image.directory()
  spec target = spare(before, bucket) + wanted
  proof placement.spare_falls(before, bucket)
  proof placement.total_is_positive(before.sizes, 0)
  var first = bucket, start = image.start(bucket) - wanted
  while first > 0 and image.end(first - 1) > start {
    invariant 0 <= first <= bucket
      and start == before.high - total_from(before.sizes, first) - target
    invariant spare(before, bucket) <= spare(before, first) <= target
      and before.start(first) >= before.low

    first -= 1
    start -= image.size(first)
  }

  proof {
    moved_buckets.none_shifted(before, 0, bucket)
    placement.spare_is_sorted(before, first)
    if first > 0 {
      placement.spare_falls(before, first - 1)
      placement.spare_is_sorted(before, first - 1)
    }
  }

  var moved = 0
  for earlier in first..bucket {
    invariant is_rearranged(old image.bytes, image.bytes)
    invariant start == before.high - total_from(before.sizes, earlier) - target
    invariant image.directory().end(earlier - 1) <= start <= before.high and 0 <= moved <= start
    invariant every k in 0..image.buckets {
      spare(image.directory(), k) == if first <= k < earlier { target } else { spare(before, k) }
    }

    proof placement.spare_falls(before, earlier)
    prove image.directory().start(earlier + 1) == before.start(earlier + 1)
    spec was = image.directory()
    moved += relocate(edit image, earlier, start)
    proof moved_buckets.one_shifted(before, was, image.directory(), earlier, 0, bucket)
    start += image.size(earlier)
  }

  moved
}

// Brings the buckets after this one back toward their homes, and returns how many bytes moved.
fn pull_later(edit image: Image, bucket: Int) -> Int {
  proved require is_tidy(image.bytes) and 0 <= bucket < image.buckets
  proved require is_placed_but(image.directory(), bucket + 1)
  claim never panics
  claim is_rearranged(old image.bytes, image.bytes) and image.directory().follows_rule()
  claim every k in 0..bucket + 1 {
    image.directory().start(k) == (old image).directory().start(k)
  }

  claim 0 <= result <= image.bytes.size
  claim result == shifted((old image).directory(), image.directory(), bucket + 1, image.buckets)

  spec before = image.directory()
  proof moved_buckets.none_shifted(before, bucket + 1, image.buckets)
  proof placement.in_region(image.directory(), bucket)
  var moved = 0
  for later in bucket + 1..image.buckets {
    invariant is_rearranged(old image.bytes, image.bytes)
      and is_placed_but(image.directory(), later)
    invariant 0 <= moved <= image.directory().end(later - 1) <= image.bytes.size
    invariant every k in 0..image.buckets {
      bucket < k < later or image.directory().start(k) == before.start(k)
    }

    proof placement.in_region(image.directory(), later)
    proof shrinking.pull(image.directory(), later)
    to = max(image.home(later), image.end(later - 1))
    if to >= image.start(later) { break }
    spec was = image.directory()
    moved += relocate(edit image, later, to)
    proof moved_buckets.one_shifted(
      before,
      was,
      image.directory(),
      later,
      bucket + 1,
      image.buckets,
    )
  }

  proof shrinking.all_are_placed(image.directory())
  moved
}

// If the run of touching buckets that leads up to this one was backed up, it can now go forward by
// up to `freed` bytes. Returns how far this bucket goes. How far each goes depends on those before
// it, but their bytes have to move in the opposite order. So this only writes the earlier buckets'
// new starts in the directory, and `advance_earlier` has to follow it.
fn plan_advance(edit image: Image, bucket: Int, freed: Int) -> Int {
  spec before = (old image).directory()
  proved require is_tidy(image.bytes) and before.follows_rule()
  proved require 0 <= bucket < image.buckets and 0 <= freed <= before.size(bucket)
  claim never panics
  claim result == advance(before, freed, bucket)
    and is_planned(before, image.directory(), freed, bucket)
  claim same_outside(old image.bytes, image.bytes, 16, before.low)
    and same_header(old image.bytes, image.bytes)

  spec layout = image.directory()
  var first = bucket
  while first > 0 and gap_after(image, first - 1) == 0 { first -= 1 }

  prove every k in -1..first { advance(layout, freed, k) == 0 } by {
    if k >= 0 {
      placement.spare_falls(layout, first - 1)
      placement.spare_is_sorted(layout, first - 1)
      shrinking.stays_if_spare(layout, freed, k)
    }
  }

  var shift = 0
  for each in first..bucket + 1 {
    invariant shift == advance(layout, freed, each - 1)
    invariant is_planned(layout, image.directory(), freed, min(each, bucket))
    invariant same_outside(old image.bytes, image.bytes, 16, layout.low)
      and same_header(old image.bytes, image.bytes)

    proof {
      unfold advance(layout, freed, each)
      placement.in_region(layout, bucket)
      if each < bucket { placement.in_order(layout, each, bucket) }
      placement.in_region(layout, each)
    }

    shift = max(shift, min(freed, image.home(each) - image.start(each)))
    if each < bucket { image.set_start(each, image.start(each) + shift) }
  }

  shift
}

// Moves the earlier buckets' bytes to where `plan_advance` put them, and returns how many moved.
// Those that move were touching, so each used to end where the next used to start. `before` is the
// directory that `plan_advance` found, which only the proof needs.
fn advance_earlier(
  edit image: Image,
  bucket: Int,
  old_start: Int,
  before: ProofOnly<Directory>,
) -> Int {
  spec plan = (old image).directory()
  spec unmoved = with_range(before, bucket, plan.start(bucket), plan.end(bucket))
  proved require 0 <= bucket < image.buckets
    and writes.suits(before, image.bytes)
    and old_start == before.start(bucket)
  proved require carries(image.bytes, unmoved, definition.runs(image.bytes, unmoved))
    and same_sizes(unmoved, plan)
  proved require is_advanced(before, plan, bucket) and 0 <= old_start <= plan.start(bucket)
  proved require every k in bucket + 1..image.buckets { plan.start(k) == before.start(k) }
  claim never panics
  claim same_header(old image.bytes, image.bytes) and image.directory() == plan
  claim carries(image.bytes, plan, definition.runs(old image.bytes, unmoved))
  claim 0 <= result <= image.bytes.size
  claim result == shifted(before, plan, 0, bucket)

  spec layout = image.directory()

  // This is where the bytes really are.
  spec var actual = with_range(before, bucket, layout.start(bucket), layout.end(bucket))
  spec all = definition.runs(image.bytes, actual)
  proof placement.in_region(actual, bucket)
  var moved = 0, old_end = old_start
  for earlier in reverse 0..bucket {
    invariant same_header(old image.bytes, image.bytes) and image.directory() == layout
    invariant carries(image.bytes, actual, all) and same_sizes(actual, layout)
    invariant every k in 0..image.buckets {
      actual.start(k) == if k < earlier { before.start(k) } else { layout.start(k) }
    }

    invariant moved == shifted(before, layout, earlier, bucket)
    invariant old_end == before.start(earlier)
      and 0 <= old_end
      and 0 <= moved <= image.bytes.size - old_end

    proof shrinking.earlier_stay(before, layout, bucket, earlier)
    proof placement.in_region(actual, earlier)
    shift = image.end(earlier) - old_end
    proof if shift <= 0 {
      moved_buckets.rest_stays(before, layout, 0, earlier + 1, bucket)
    }

    if shift <= 0 { break }
    spec was = image.bytes
    moved += image.slide(old_end - image.size(earlier), old_end, shift)
    proof writes.bucket_is_moved(was, image.bytes, actual, all, earlier, layout.start(earlier))
    spec actual = with_start(actual, earlier, layout.start(earlier))
    old_end -= image.size(earlier)
  }

  prove every k in 0..image.buckets { actual.starts[k] == layout.starts[k] }
  moved
}

// Moves every bucket to its place, after any number of them have shrunk. A bucket that's before its
// home may have to go forward, but how far depends on the earlier ones. So it and all those after
// it first go as far as they can, and then each bucket only has to come back.
pub fn settle(edit image: Image) {
  proved require is_tidy(image.bytes)
  claim never panics
  claim is_rearranged(old image.bytes, image.bytes) and image.directory().follows_rule()

  var first = 0
  while first < image.buckets and image.start(first) >= image.home(first) { first += 1 }

  for bucket in reverse first..image.buckets {
    invariant every k in 0..first { image.directory().start(k) >= image.directory().home(k) }
    invariant every k in bucket..image.buckets { spare(image.directory(), k) == 0 }

    proof placement.spare_falls(image.directory(), bucket)
    _ = relocate(edit image, bucket, image.start(bucket) + gap_after(image, bucket))
  }

  var end = image.region_start()
  for bucket in 0..image.buckets {
    invariant is_rearranged(old image.bytes, image.bytes)
      and end == image.directory().end(bucket - 1)
    invariant is_settled_up_to(image.directory(), bucket)

    proof shrinking.settles(image.directory(), bucket)
    to = max(image.home(bucket), end)
    if to < image.start(bucket) { _ = relocate(edit image, bucket, to) }
    end = image.end(bucket)
  }

  proof shrinking.all_are_settled(image.directory())
}

// Gives every bucket its start, in an image that has its sizes and totals, but no blocks yet.
pub fn place_all(edit image: Image) {
  spec before = (old image).directory()
  proved require definition.word(image.bytes, 8) == total_from(before.sizes, 0)
    and room(before) >= 0
  claim never panics
  claim same_outside(old image.bytes, image.bytes, 16, before.low)
  claim image.directory().sizes == before.sizes and image.directory().follows_rule()

  var end = image.region_start(), to_come: Int = image.used()
  for bucket in 0..image.buckets {
    invariant same_outside(old image.bytes, image.bytes, 16, before.low)
      and same_sizes(image.directory(), before)
    invariant end == image.directory().end(bucket - 1)
      and to_come == total_from(before.sizes, bucket)
    invariant 0 <= end and 0 <= to_come and end + to_come <= image.bytes.size
    invariant every k in 0..bucket { image.directory().start(k) == image.directory().place(k) }

    proof images.one_bucket(image.bytes, bucket)
    start = min(max(image.home(bucket), end), image.bytes.size - to_come)
    image.set_start(bucket, start)
    end = start + image.size(bucket)
    to_come -= image.size(bucket)
  }
}

pub fn gap_after(image: Image, bucket: Int) -> Int {
  proved require 0 <= bucket < image.buckets
  claim never panics
  claim result == image.directory().start(bucket + 1) - image.directory().end(bucket)

  next = if bucket + 1 < image.buckets { image.start(bucket + 1) } else { image.bytes.size }
  next - image.end(bucket)
}

fn relocate(edit image: Image, bucket: Int, to: Int) -> Int {
  spec before = (old image).directory()
  proved require is_tidy(image.bytes) and 0 <= bucket < image.buckets
  proved require before.end(bucket - 1) <= to
    and to + before.size(bucket) <= before.start(bucket + 1)
  claim never panics
  claim is_rearranged(old image.bytes, image.bytes)
  claim image.directory() == with_start(before, bucket, to)
  claim result == if to != before.start(bucket) { before.size(bucket) } else { 0 }

  spec layout = image.directory()
  spec all = runs_of(image.bytes)
  proof placement.in_region(layout, bucket)
  start = image.start(bucket)
  image.set_start(bucket, to)
  spec unmoved = image.bytes
  proof writes.region_is_kept(old image.bytes, unmoved, layout, all)
  moved = image.slide(start, start + image.size(bucket), to - start)
  proof writes.bucket_is_moved(unmoved, image.bytes, layout, all, bucket, to)
  moved
}
