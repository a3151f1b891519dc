// Counts the bytes that a batch will move, before it's applied. Adding up what its steps move would
// count some blocks twice, and others that end where they began. Nor is there memory to note where
// each block was. So this follows the layout rule with the buckets' new sizes, and compares the
// result with the directory, wherever the two could differ.

import ./batch { Batch }
import ./definition { blocks_in, blocks_of, is_canonical, is_whole, part, total_from }
import ./format { Image }
import ./layout { gap_after }
import ./plan { Action, Plan }
import ./proofs/applying { is_applied }
import ./proofs/forecasts { Scenario, most_from, really_moved, swept_ahead, sweeps_nothing }
import ./proofs/images
import ./proofs/placement { spare }
import ./proofs/plans { has_actions }
import ./proofs/windows

type Forecast {
  image: read Image,
  batch: read Batch,

  // The actions that change a block's size, in order of their buckets.
  resized: List<Action>,
}
  claim is_canonical(@image.bytes) and @resized.sorted((a, b) => a.bucket < b.bucket)

spec fn Forecast.scenario(self) -> Scenario {
  Scenario { image: @image.bytes, batch: @batch, resized: @resized }
}

// The total footprint of the untouched blocks that will start somewhere else. The plan has to fit.
pub fn bytes_to_move(image: Image, batch: Batch, plan: Plan) -> Int {
  proved require is_canonical(image.bytes) and has_actions(plan, image.bytes, batch)
  claim every after: List<u8> {
    if is_canonical(after) and is_applied(image.bytes, after, batch) {
      result == really_moved(blocks_of(image.bytes), image.bytes, after, batch)
    }
  }

  var resized = plan.actions.filter(action => action.new_size != action.old_size)
  resized.sort_by_int(action => action.bucket)
  spec scenario = Scenario { image: image.bytes, batch, resized }
  spec most = most_from(resized, 0)
  proof forecasts.needed_covers(resized, plan.actions, image.bytes, batch)
  proof forecasts.target_is_relaid(scenario)
  prove every after: List<u8> {
    if is_canonical(after) and is_applied(image.bytes, after, batch) {
      scenario.moved_from(0) == really_moved(blocks_of(image.bytes), image.bytes, after, batch)
    }
  } by {
    forecasts.count_is_right(scenario, after, plan.actions, 0)
  }

  var first = 0, last: Int = image.buckets
  if not batch.has_prefix() {
    proof if resized.size == 0 { forecasts.all_is_quiet(scenario) }
    latest = resized.last() else return 0
    (first, last) = window(image, latest.bucket, plan.needed)
    proof {
      forecasts.sizes_stay(scenario, latest.bucket + 1, image.buckets)
      windows.after_window(image.directory(), scenario.target(), most, latest.bucket, last)
      forecasts.nothing_moves(scenario, last, image.buckets)
    }
  }

  forecast = Forecast { image, batch, resized }
  (end, moved) = forecast.up_to(first)
  moved + forecast.within(first, last, end)
}

// Returns a range of buckets, around the last one that's resized, with more free bytes than the
// batch could take. So no bucket before it is backed up, now or afterward, and none after it moves.
fn window(image: Image, bucket: Int, needed: Int) -> (Int, Int) {
  spec layout = image.directory()
  proved require is_canonical(image.bytes) and 0 <= bucket < image.buckets
  claim 0 <= result.0 <= bucket < result.1 <= image.buckets
  claim result.0 == 0 or spare(layout, result.0) > needed
  claim result.1 == image.buckets or spare(layout, bucket) - spare(layout, result.1) > needed

  proof images.canonical_bucket(image.bytes, bucket)
  var first = bucket, last = bucket + 1, free = gap_after(image, bucket)
  while free <= needed and last < image.buckets {
    invariant bucket < last <= image.buckets and free == spare(layout, bucket) - spare(layout, last)

    free += gap_after(image, last)
    last += 1
  }

  proof placement.spare_falls(layout, last - 1)
  while free <= needed and first > 0 {
    invariant 0 <= first <= bucket and free == spare(layout, first) - spare(layout, last)

    first -= 1
    free += gap_after(image, first)
  }

  (first, last)
}

// Lays out the buckets before the window. Returns where they'll end, and how many bytes will move.
fn Forecast.up_to(self, first: Int) -> (Int, Int) {
  spec scenario = @scenario()
  spec layout = @image.directory()
  spec most = most_from(@resized, 0)
  proved require 0 <= first < @image.buckets
  proved require first == 0 or (sweeps_nothing(@batch) and spare(layout, first) > most)
  claim result.0 == scenario.target().end(first - 1)
  claim result.1 == scenario.moved_from(0) - scenario.moved_from(first)

  proof forecasts.target_is_relaid(scenario)
  var bucket = 0, end = @image.region_start(), moved = 0
  while bucket < first {
    invariant 0 <= bucket <= first and end == scenario.target().end(bucket - 1)

    // The buckets that were skipped count too, since nothing moves in them.
    invariant moved == scenario.moved_from(0) - scenario.moved_from(bucket)

    proof windows.before_window(layout, scenario.target(), most, bucket, first)
    start = max(@image.home(bucket), end)
    next = min(@resized.get(@actions_before(bucket))?.bucket else first, first)
    if start == @image.start(bucket) and bucket < next {
      proof {
        forecasts.sizes_stay(scenario, bucket, next)
        windows.stays_until(layout, scenario.target(), most, bucket, next, first)
        forecasts.nothing_moves(scenario, bucket, next)
      }

      // Once a bucket stays where it is, so do all those up to the next action.
      bucket = next
      end = @image.end(next - 1)
    } else {
      proof forecasts.one_bucket(scenario, bucket)
      (size, moved_here) = @one_bucket(bucket, start)
      bucket += 1
      end = start + size
      moved += moved_here
    }
  }

  (end, moved)
}

// Lays out the window, which has to end by the start of the bucket after it.
fn Forecast.within(self, first: Int, last: Int, earlier_end: Int) -> Int {
  spec scenario = @scenario()
  spec target = scenario.target()
  spec limit = target.start(last) + total_from(target.sizes, last)
  proved require 0 <= first < last <= @image.buckets
  proved require earlier_end == target.end(first - 1)
    and target.start(last) == @image.directory().start(last)
  claim result == scenario.moved_from(first) - scenario.moved_from(last)

  proof forecasts.target_is_relaid(scenario)

  // The furthest on that a bucket can start, and leave room for the rest.
  var latest = @image.end(last - 1) + gap_after(@image, last - 1)
  for bucket in first..last {
    invariant latest
      == target.start(last) - total_from(target.sizes, first) + total_from(target.sizes, bucket)

    latest -= @one_bucket(bucket, 0).0
  }

  var end = earlier_end, moved = 0
  for bucket in first..last {
    invariant end == target.end(bucket - 1) and latest == limit - total_from(target.sizes, bucket)
    invariant moved == scenario.moved_from(first) - scenario.moved_from(bucket)

    proof forecasts.one_bucket(scenario, bucket)
    proof windows.in_window(target, bucket, last)
    start = min(max(@image.home(bucket), end), latest)
    (size, moved_here) = @one_bucket(bucket, start)
    end = start + size
    latest += size
    moved += moved_here
  }

  moved
}

// Returns a bucket's new size, and how many of its bytes will move if this is its new start.
fn Forecast.one_bucket(self, bucket: Int, start: Int) -> (Int, Int) {
  spec scenario = @scenario()
  spec was = @image.directory().start(bucket)
  proved require 0 <= bucket < @image.buckets
  claim result.0 == @image.directory().size(bucket) + scenario.net_growth(bucket, none)
  claim result.1 == scenario.moved_in(bucket, start)

  (from, to) = (@actions_before(bucket), @actions_before(bucket + 1))
  actions = @resized[from..to]
  var kept = 0, moved = 0
  for block in @image.walk(bucket) {
    invariant was <= _rest.at and is_whole(part(@image.bytes, was, _rest.at))
    invariant kept
      == _rest.at - was - swept_ahead(blocks_in(part(@image.bytes, was, _rest.at)), @batch, none)
    invariant moved
      == scenario.moved_among(blocks_in(part(@image.bytes, was, _rest.at)), bucket, start - was)

    proof forecasts.next_block(scenario, bucket, block.start, start - was)
    name = @image.name(block)
    if not @batch.touches(name) {
      growth_before =
        actions.sum(action => if action.name.less(name) { action.growth() } else { 0 })
      proof forecasts.actions_are_together(@resized, from, to, bucket, name)
      prove growth_before == forecasts.growth_ahead(@resized, bucket, name)
      if start + kept + growth_before != block.start { moved += block.size() }
    }

    if not @batch.sweeps(name) { kept += block.size() }
  }

  proof forecasts.actions_are_together(@resized, from, to, bucket, none)
  prove blocks_in(part(@image.bytes, was, @image.directory().end(bucket)))
    == images.blocks_at(@image.bytes, bucket)
  (kept + actions.sum(action => action.growth()), moved)
}

fn Forecast.actions_before(self, bucket: Int) -> Int {
  claim 0 <= result <= @resized.size
  claim every i in 0..@resized.size { (@resized[i].bucket < bucket) == (i < result) }

  @resized.partition_point(action => action.bucket < bucket)
}
