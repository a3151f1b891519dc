// Lemmas that tie the totals in the header to the blocks.

import ../definition {
  Stored, belong_in, block_count, blocks_in, blocks_of, bucket_of, directory, first_size,
  is_canonical, is_whole, lookup, named, total_footprint, total_from, word,
}
import ./images
import ./placement
import ./writes { runs_of }

pub proof fn run_adds_up(run: [u8]) {
  require is_whole(run)
  decreases run.size
  claim total_footprint(blocks_in(run)) == run.size

  if run.size > 0 { run_adds_up(run[first_size(run)..]) }
}

// The blocks of this bucket and all the later ones.
pub spec fn blocks_from(image: [u8], bucket: Int) -> List<Stored> {
  require 0 <= bucket <= directory(image).buckets()

  runs_of(image)[bucket..].flat_map(run => blocks_in(run))
}

pub proof fn next_bucket(image: [u8], bucket: Int) {
  require 0 <= bucket < directory(image).buckets()
  claim blocks_from(image, bucket)
    == blocks_in(images.run(image, bucket)) + blocks_from(image, bucket + 1)
}

proof fn rest_adds_up(image: [u8], bucket: Int) {
  require is_canonical(image), 0 <= bucket <= directory(image).buckets()
  decreases directory(image).buckets() - bucket
  claim total_footprint(blocks_from(image, bucket)) == total_from(directory(image).sizes, bucket)
  claim blocks_from(image, bucket).size == block_count(runs_of(image)[bucket..])

  if bucket < directory(image).buckets() {
    images.canonical_bucket(image, bucket)
    run_adds_up(images.run(image, bucket))
    rest_adds_up(image, bucket + 1)
  }
}

pub proof fn header_adds_up(image: [u8]) {
  require is_canonical(image)
  claim word(image, 8) == total_footprint(blocks_of(image))
    and word(image, 12) == blocks_of(image).size
  claim 8 * word(image, 12) <= word(image, 8) <= image.size - directory(image).low
  claim placement.room(directory(image)) == image.size - directory(image).low - word(image, 8)

  rest_adds_up(image, 0)
}

pub spec fn with_name(blocks: [Stored], name: [u8]) -> List<Stored> {
  blocks.filter(block => block.name == name)
}

// A list of just this block, or an empty one if there are no contents.
pub spec fn just(name: [u8], contents: List<u8>?) -> List<Stored> {
  if contents is some(value) { [Stored { name, contents: value }] } else { [] }
}

pub proof fn once_in_bucket(blocks: [Stored], bucket: Int, buckets: Int, name: [u8]) {
  require belong_in(blocks, bucket, buckets)
  decreases blocks.size
  claim with_name(blocks, name) == just(name, named(blocks, name))
  claim if bucket_of(name, buckets) != bucket { named(blocks, name) is none }

  if blocks.size > 0 { once_in_bucket(blocks[1..], bucket, buckets, name) }
}

proof fn once_in_rest(image: [u8], bucket: Int, name: [u8]) {
  require is_canonical(image), 0 <= bucket <= directory(image).buckets()
  decreases directory(image).buckets() - bucket
  claim with_name(blocks_from(image, bucket), name)
    == if bucket <= bucket_of(name, directory(image).buckets()) {
      just(name, lookup(image, name))
    } else {
      []
    }

  if bucket < directory(image).buckets() {
    once_in_bucket(blocks_in(images.run(image, bucket)), bucket, directory(image).buckets(), name)
    next_bucket(image, bucket)
    once_in_rest(image, bucket + 1, name)
  }
}

// The list of an image's blocks has each that a lookup finds, once, and no other.
pub proof fn listed_once(image: [u8], name: [u8]) {
  require is_canonical(image)
  claim with_name(blocks_of(image), name) == just(name, lookup(image, name))

  once_in_rest(image, 0, name)
}

proof fn splits_by_name(blocks: [Stored], name: [u8]) {
  claim total_footprint(blocks)
    == total_footprint(with_name(blocks, name))
      + total_footprint(blocks.filter(block => block.name != name))
}

pub proof fn others_add_up(image: [u8], name: [u8]) {
  require is_canonical(image)
  claim total_footprint(blocks_of(image).filter(block => block.name != name))
    == word(image, 8)
      - if lookup(image, name) is some(contents) { 8 + name.size + contents.size } else { 0 }

  header_adds_up(image)
  listed_once(image, name)
  splits_by_name(blocks_of(image), name)
}
