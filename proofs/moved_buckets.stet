// Lemmas that count the bytes moved by whole buckets, between one layout and another.

import ../definition { Directory }

// The total size of the buckets in a range that start somewhere else afterward.
pub spec fn shifted(before: Directory, after: Directory, from: Int, to: Int) -> Int {
  opaque

  decreases to - from

  if from >= to { return 0 }
  first = if after.start(from) != before.start(from) { before.size(from) } else { 0 }
  first + shifted(before, after, from + 1, to)
}

// All that moved when a place in one bucket was resized, apart from the place itself.
pub spec fn moved_around(
  before: Directory,
  after: Directory,
  bucket: Int,
  start: Int,
  end: Int,
) -> Int {
  front = if after.start(bucket) != before.start(bucket) { start - before.start(bucket) } else { 0 }
  rear = if after.end(bucket) != before.end(bucket) { before.end(bucket) - end } else { 0 }
  shifted(before, after, 0, bucket)
    + front
    + rear
    + shifted(before, after, bucket + 1, before.buckets())
}

// The buckets from `from` up to `next` haven't moved, so they add nothing.
pub proof fn rest_stays(before: Directory, after: Directory, from: Int, next: Int, to: Int) {
  require from <= next <= to, every k in from..next { after.start(k) == before.start(k) }
  decreases next - from
  claim shifted(before, after, from, to) == shifted(before, after, next, to)

  if from < next { rest_stays(before, after, from + 1, next, to) }
}

pub proof fn none_shifted(layout: Directory, from: Int, to: Int) {
  claim shifted(layout, layout, from, to) == 0
}

// One more bucket has been moved, between `middle` and `after`.
pub proof fn one_shifted(
  before: Directory,
  middle: Directory,
  after: Directory,
  bucket: Int,
  from: Int,
  to: Int,
) {
  require middle.start(bucket) == before.start(bucket)
  require every k in from..to { k == bucket or after.start(k) == middle.start(k) }
  decreases to - from
  claim shifted(before, after, from, to)
    == shifted(before, middle, from, to)
      + if from <= bucket < to and after.start(bucket) != before.start(bucket) {
        before.size(bucket)
      } else {
        0
      }

  if from < to { one_shifted(before, middle, after, bucket, from + 1, to) }
}

// Buckets outside the range make no difference.
pub proof fn same_shifted(
  a: Directory,
  b: Directory,
  c: Directory,
  d: Directory,
  from: Int,
  to: Int,
) {
  require every k in from..to {
    a.start(k) == c.start(k) and b.start(k) == d.start(k) and a.size(k) == c.size(k)
  }

  decreases to - from
  claim shifted(a, b, from, to) == shifted(c, d, from, to)

  if from < to { same_shifted(a, b, c, d, from + 1, to) }
}
