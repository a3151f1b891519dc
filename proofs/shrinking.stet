// Lemmas about where the buckets go when one of them gets smaller.

import ../definition { Directory }
import ./placement { is_ordered, same_sizes, spare, with_range, with_start }

// How far forward a bucket goes when it or a later one gives up `freed` bytes.
pub spec fn advance(layout: Directory, freed: Int, bucket: Int) -> Int {
  opaque

  decreases bucket + 1
  claim 0 <= result <= max(freed, 0)

  if bucket < 0 { return 0 }
  max(advance(layout, freed, bucket - 1), min(freed, layout.home(bucket) - layout.start(bucket)))
}

// The directory has the new starts of the buckets before this one.
pub spec fn is_planned(before: Directory, plan: Directory, freed: Int, bucket: Int) -> Bool {
  same_sizes(before, plan) and every k in 0..before.buckets() {
    plan.start(k) == before.start(k) + if k < bucket { advance(before, freed, k) } else { 0 }
  }
}

// Only a bucket that's backed up from the region's end goes forward.
pub proof fn stays_if_spare(layout: Directory, freed: Int, bucket: Int) {
  require is_ordered(layout),
    layout.follows_rule(),
    0 <= bucket < layout.buckets(),
    spare(layout, bucket) > 0
  decreases bucket
  claim advance(layout, freed, bucket) == 0

  if bucket > 0 { stays_if_spare(layout, freed, bucket - 1) }
}

// Each bucket before this one goes forward, no further than the next, and only if it touches that.
pub spec fn is_advanced(before: Directory, after: Directory, bucket: Int) -> Bool {
  opaque

  every k in 0..bucket { advances(before, after, k) }
}

pub spec fn advances(before: Directory, after: Directory, bucket: Int) -> Bool {
  shift = after.start(bucket) - before.start(bucket)
  0 <= shift <= after.start(bucket + 1) - before.start(bucket + 1)
    and before.end(bucket) <= before.start(bucket + 1)
    and (shift == 0 or before.end(bucket) == before.start(bucket + 1))
}

pub proof fn earlier_stay(before: Directory, after: Directory, bucket: Int, still: Int) {
  require is_advanced(before, after, bucket), 0 <= still < bucket
  decreases still
  claim advances(before, after, still)
  claim if after.start(still) == before.start(still) {
    every k in 0..still { after.start(k) == before.start(k) }
  }

  if still > 0 { earlier_stay(before, after, bucket, still - 1) }
}

// Every bucket is where the rule puts it, except that this one may be too far on.
pub spec fn is_placed_but(layout: Directory, bucket: Int) -> Bool {
  opaque

  (every k in 0..layout.buckets() { k == bucket or layout.is_placed(k) })
    and (bucket == layout.buckets() or layout.start(bucket) >= layout.place(bucket))
}

pub proof fn shrinking_keeps_rule(before: Directory, plan: Directory, bucket: Int, freed: Int) {
  spec forward = advance(before, freed, bucket)
  spec after =
    with_range(plan, bucket, before.start(bucket) + forward, before.end(bucket) + forward - freed)

  require is_planned(before, plan, freed, bucket),
    0 <= bucket < before.buckets(),
    0 <= freed <= before.size(bucket)
  require is_ordered(before), before.follows_rule()

  claim is_advanced(before, after, bucket)
  claim is_placed_but(after, bucket + 1)

  shift = advance(before, freed, bucket)
  size = before.size(bucket) - freed
  shrunk =
    with_range(plan, bucket, before.start(bucket) + shift, before.end(bucket) + shift - freed)
  prove shrunk.sizes == before.sizes.with_item_at(bucket, size)
  prove every k in 0..bucket { advances(before, shrunk, k) } by {
    placement.spare_falls(before, k)
    if spare(before, k) > 0 { stays_if_spare(before, freed, k) }
  }

  prove every k in 0..shrunk.buckets() {
    if k == bucket + 1 { shrunk.start(k) >= shrunk.place(k) } else { shrunk.is_placed(k) }
  } by {
    prove before.is_placed(k)
    placement.total_is_resized(before.sizes, bucket, size, k)
  }
}

// Pulling one bucket back can only leave the next one out of place.
pub proof fn pull(layout: Directory, bucket: Int) {
  spec to = max(layout.home(bucket), layout.end(bucket - 1))

  require is_ordered(layout),
    layout.starts.size == layout.buckets(),
    0 < bucket < layout.buckets(),
    is_placed_but(layout, bucket)

  claim if to >= layout.start(bucket) { is_placed_but(layout, layout.buckets()) }
  claim if to < layout.start(bucket) { is_placed_but(with_start(layout, bucket, to), bucket + 1) }
}

pub proof fn all_are_placed(layout: Directory) {
  require is_ordered(layout), layout.buckets() > 0
  claim if is_placed_but(layout, layout.buckets()) { layout.follows_rule() }
}

// The buckets before this one are in their places, and none of the rest has to go forward.
pub spec fn is_settled_up_to(layout: Directory, bucket: Int) -> Bool {
  every k in 0..layout.buckets() {
    if k < bucket {
      layout.is_placed(k)
    } else {
      layout.start(k) >= layout.home(k) or spare(layout, k) == 0
    }
  }
}

pub proof fn settles(layout: Directory, bucket: Int) {
  spec to = max(layout.home(bucket), layout.end(bucket - 1))

  require is_ordered(layout), layout.starts.size == layout.buckets(), 0 <= bucket < layout.buckets()
  require is_settled_up_to(layout, bucket)

  claim 0 <= layout.end(bucket) - layout.start(bucket)
    and layout.end(bucket) <= layout.start(bucket + 1)
  claim is_settled_up_to(
    if to < layout.start(bucket) { with_start(layout, bucket, to) } else { layout },
    bucket + 1,
  )

  placement.spare_falls(layout, bucket)
}

pub proof fn all_are_settled(layout: Directory) {
  require is_ordered(layout), layout.buckets() > 0, is_settled_up_to(layout, layout.buckets())
  claim layout.follows_rule()
}
