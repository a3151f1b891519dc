// Lemmas about an image's directory, and the bytes of its buckets.

import ../definition {
  Directory, Stored, blocks_in, bucket_of, directory, lookup, is_bucket, is_canonical, is_zero,
  part, runs, total_from, word,
}
import ./placement
import ./runs as run_lemmas

// The bytes of one bucket.
pub spec fn run(image: [u8], bucket: Int) -> List<u8> {
  require 0 <= bucket < directory(image).buckets()

  runs(image, directory(image))[bucket]
}

// The blocks in a bucket, or none if it's past the last.
pub spec fn blocks_at(image: [u8], bucket: Int) -> List<Stored> {
  if 0 <= bucket < directory(image).buckets() { blocks_in(run(image, bucket)) } else { [] }
}

pub proof fn entry_of(image: [u8], bucket: Int) {
  require 0 <= bucket < directory(image).buckets()
  claim directory(image).starts[bucket] == word(image, 16 + 8 * bucket)
  claim directory(image).sizes[bucket] == word(image, 20 + 8 * bucket)
}

pub proof fn run_of(image: [u8], layout: Directory, bucket: Int) {
  require 0 <= bucket < layout.buckets()
  claim runs(image, layout)[bucket] == part(image, layout.start(bucket), layout.end(bucket))
}

// What the definitions say about one bucket.
pub proof fn one_bucket(image: [u8], bucket: Int) {
  require 0 <= bucket < directory(image).buckets()

  spec layout = directory(image)
  claim total_from(layout.sizes, bucket)
    == layout.size(bucket) + total_from(layout.sizes, bucket + 1)
  claim total_from(layout.sizes, bucket + 1) >= 0
  claim run(image, bucket) == part(image, layout.start(bucket), layout.end(bucket))
  claim layout.is_placed(bucket) == (layout.start(bucket) == layout.place(bucket))
  claim if is_canonical(image) {
    layout.is_placed(bucket)
      and is_bucket(run(image, bucket), bucket, layout.buckets())
      and is_zero(image, layout.end(bucket - 1), layout.start(bucket))
  }
}

pub proof fn canonical_bucket(image: [u8], bucket: Int) {
  require is_canonical(image), 0 <= bucket < directory(image).buckets()

  spec layout = directory(image)
  claim 24 <= image.size <= 0xffff_ffff and placement.is_ordered(layout)
  claim layout.low <= layout.start(bucket) <= layout.end(bucket) <= image.size
  claim run(image, bucket) == image[layout.start(bucket)..layout.end(bucket)]
  claim is_bucket(run(image, bucket), bucket, layout.buckets())

  one_bucket(image, bucket)
  placement.rule_keeps_order(directory(image))
}

pub proof fn lookup_finds(image: [u8], bucket: Int, block: Stored) {
  require is_canonical(image), 0 <= bucket < directory(image).buckets()
  claim blocks_in(run(image, bucket)).has(block)
    == (bucket_of(block.name, directory(image).buckets()) == bucket
      and lookup(image, block.name) == block.contents)

  run_lemmas.finds_each(blocks_in(run(image, bucket)), bucket, directory(image).buckets(), block)
}
