// Lemmas about an image's directory, and the bytes of its buckets.

import ../definition {
  Directory, directory, is_bucket, is_canonical, is_zero, part, runs, total_from, word,
}
import ./placement

pub proof fn entry_of(image: [u8], bucket: Int) {
  require 0 <= bucket < directory(image).buckets()
  claim directory(image).starts[bucket] == word(image, 16 + 8 * bucket)
  claim directory(image).sizes[bucket] == word(image, 20 + 8 * bucket)
}

pub proof fn run_of(image: [u8], layout: Directory, bucket: Int) {
  require 0 <= bucket < layout.buckets()
  claim runs(image, layout)[bucket] == part(image, layout.start(bucket), layout.end(bucket))
}

// What the definitions say about one bucket.
pub proof fn one_bucket(image: [u8], bucket: Int) {
  require 0 <= bucket < directory(image).buckets()

  spec layout = directory(image)
  spec run = runs(image, layout)[bucket]
  claim total_from(layout.sizes, bucket)
    == layout.size(bucket) + total_from(layout.sizes, bucket + 1)
  claim total_from(layout.sizes, bucket + 1) >= 0
  claim run == part(image, layout.start(bucket), layout.end(bucket))
  claim layout.is_placed(bucket) == (layout.start(bucket) == layout.place(bucket))
  claim if is_canonical(image) {
    layout.is_placed(bucket)
      and is_bucket(run, bucket, layout.buckets())
      and is_zero(image, layout.end(bucket - 1), layout.start(bucket))
  }

  placement.total_step(directory(image).sizes, bucket)
  placement.total_is_positive(directory(image).sizes, bucket + 1)
  run_of(image, directory(image), bucket)
}
