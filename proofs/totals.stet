// Lemmas that tie the totals in the header to the blocks.

import ../definition {
  Stored, block_count, blocks_in, blocks_of, directory, first_size, is_canonical, is_whole,
  total_from, word,
}
import ./images
import ./moves { runs_of }
import ./placement

pub spec fn total_footprint(blocks: [Stored]) -> Int { blocks.sum(block => block.footprint()) }

proof fn run_adds_up(run: [u8]) {
  require is_whole(run)
  decreases run.size
  claim total_footprint(blocks_in(run)) == run.size

  unfold blocks_in(run)
  if run.size > 0 { run_adds_up(run[first_size(run)..]) }
}

// The blocks of this bucket and all the later ones.
pub spec fn blocks_from(image: [u8], bucket: Int) -> List<Stored> {
  require 0 <= bucket <= directory(image).buckets()

  runs_of(image)[bucket..].flat_map(run => blocks_in(run))
}

pub proof fn next_bucket(image: [u8], bucket: Int) {
  require 0 <= bucket < directory(image).buckets()
  claim blocks_from(image, bucket)
    == blocks_in(images.run(image, bucket)) + blocks_from(image, bucket + 1)

  prove runs_of(image)[bucket..] == [images.run(image, bucket)] + runs_of(image)[bucket + 1..]
}

proof fn rest_adds_up(image: [u8], bucket: Int) {
  require is_canonical(image), 0 <= bucket <= directory(image).buckets()
  decreases directory(image).buckets() - bucket
  claim total_footprint(blocks_from(image, bucket)) == total_from(directory(image).sizes, bucket)
  claim blocks_from(image, bucket).size == block_count(runs_of(image)[bucket..])

  placement.total_step(directory(image).sizes, bucket)
  if bucket < directory(image).buckets() {
    images.canonical_bucket(image, bucket)
    run_adds_up(images.run(image, bucket))
    next_bucket(image, bucket)
    rest_adds_up(image, bucket + 1)
  }
}

pub proof fn header_adds_up(image: [u8]) {
  require is_canonical(image)
  claim word(image, 8) == total_footprint(blocks_of(image))
    and word(image, 12) == blocks_of(image).size
  claim 8 * word(image, 12) <= word(image, 8) <= image.size - directory(image).low
  claim placement.room(directory(image)) == image.size - directory(image).low - word(image, 8)

  unfold is_canonical(image)
  unfold directory(image).follows_rule()
  rest_adds_up(image, 0)
  prove runs_of(image)[0..] == runs_of(image)
}
