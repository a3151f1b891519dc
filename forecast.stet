// Counts the bytes that a batch will move, before it's applied. Adding up what its steps move would
// count some blocks twice, and others that end where they began. Nor is there memory to note where
// each block was. So this follows the layout rule with the buckets' new sizes, and compares the
// result with the directory, wherever the two could differ.

import ./batch { Batch }
import ./format { Image }
import ./layout { gap_after }
import ./plan { Edit, Plan }

type Forecast {
  image: read Image,
  batch: read Batch,

  // The edits that change a block's size, in order of their buckets.
  resized: List<Edit>,
}

// The total footprint of the untouched blocks that will start somewhere else. The plan has to fit.
pub fn bytes_to_move(image: Image, batch: Batch, plan: Plan) -> Int {
  var resized = plan.edits.filter(change => change.growth() != 0)
  resized.sort_by_int(change => change.bucket)
  (first, last) = if batch.has_prefix() {
    (0, image.buckets)
  } else {
    latest = resized.last() else return 0
    window(image, latest.bucket, plan.needed)
  }

  forecast = Forecast { image, batch, resized }
  (end, moved) = forecast.up_to(first)
  moved + forecast.within(first, last, end)
}

// Returns a range of buckets, around the last one that's resized, with more free bytes than the
// batch could take. So no bucket before it is backed up, now or afterward, and none after it moves.
fn window(image: Image, bucket: Int, needed: Int) -> (Int, Int) {
  var first = bucket, last = bucket + 1, free = gap_after(image, bucket)
  while free <= needed and last < image.buckets {
    free += gap_after(image, last)
    last += 1
  }

  while free <= needed and first > 0 {
    first -= 1
    free += gap_after(image, first)
  }

  (first, last)
}

// Lays out the buckets before the window. Returns where they'll end, and how many bytes will move.
fn Forecast.up_to(self, first: Int) -> (Int, Int) {
  var bucket = 0, end = @image.region_start(), moved = 0
  while bucket < first {
    start = max(@image.home(bucket), end)
    next = min(@resized.get(@edits_before(bucket))?.bucket else first, first)
    if start == @image.start(bucket) and bucket < next {
      // Once a bucket stays where it is, so do all those up to the next edit.
      bucket = next
      end = @image.end(next - 1)
    } else {
      (size, moved_here) = @one_bucket(bucket, start)
      bucket += 1
      end = start + size
      moved += moved_here
    }
  }

  (end, moved)
}

// Lays out the window, which has to end by the start of the bucket after it.
fn Forecast.within(self, first: Int, last: Int, earlier_end: Int) -> Int {
  var latest = @image.end(last - 1) + gap_after(@image, last - 1)
  for bucket in first..last { latest -= @one_bucket(bucket, 0).0 }

  var end = earlier_end, moved = 0
  for bucket in first..last {
    start = min(max(@image.home(bucket), end), latest)
    (size, moved_here) = @one_bucket(bucket, start)
    end = start + size
    latest += size
    moved += moved_here
  }

  moved
}

// Returns a bucket's new size, and how many of its bytes will move if this is its new start.
fn Forecast.one_bucket(self, bucket: Int, start: Int) -> (Int, Int) {
  edits = @resized[@edits_before(bucket)..@edits_before(bucket + 1)]
  var at: Int = @image.start(bucket), kept = 0, moved = 0
  while at < @image.end(bucket) {
    block = @image.block_at(at)
    name = @image.name(block)
    if not @batch.touches(name) {
      growth_before = edits.sum(change => if change.name.less(name) { change.growth() } else { 0 })
      if start + kept + growth_before != at { moved += block.size() }
    }

    if not @batch.sweeps(name) { kept += block.size() }
    at = block.end
  }

  (kept + edits.sum(change => change.growth()), moved)
}

fn Forecast.edits_before(self, bucket: Int) -> Int {
  @resized.partition_point(change => change.bucket < bucket)
}
