// Lemmas about going through all of an image's blocks.

import ../definition { Stored, blocks_in, blocks_of, directory, is_canonical, is_whole, part }
import ./images
import ./runs { block_at, block_end }
import ./totals { blocks_from }

// One of this bucket's blocks starts here, or else the bucket ends here.
pub spec fn is_boundary(image: [u8], bucket: Int, at: Int) -> Bool {
  layout = directory(image)
  0 <= bucket < layout.buckets()
    and 0 <= at <= layout.end(bucket) <= image.size
    and is_whole(image[at..layout.end(bucket)])
}

// The blocks from there on.
pub spec fn blocks_after(image: [u8], bucket: Int, at: Int) -> List<Stored> {
  opaque

  if bucket < 0 or bucket >= directory(image).buckets() { return [] }
  blocks_in(part(image, at, directory(image).end(bucket))) + blocks_from(image, bucket + 1)
}

pub proof fn at_start(image: [u8], bucket: Int) {
  require is_canonical(image), 0 <= bucket < directory(image).buckets()
  claim is_boundary(image, bucket, directory(image).start(bucket))
  claim blocks_after(image, bucket, directory(image).start(bucket)) == blocks_from(image, bucket)
  claim blocks_from(image, 0) == blocks_of(image)

  images.canonical_bucket(image, bucket)
  totals.next_bucket(image, bucket)
}

pub proof fn at_end(image: [u8], bucket: Int, at: Int) {
  require is_canonical(image), is_boundary(image, bucket, at), at == directory(image).end(bucket)

  spec next = directory(image).start(bucket + 1)
  claim if bucket + 1 == directory(image).buckets() {
    blocks_after(image, bucket, at) == []
  } else {
    is_boundary(image, bucket + 1, next)
      and blocks_after(image, bucket, at) == blocks_after(image, bucket + 1, next)
  }

  if bucket + 1 < directory(image).buckets() { at_start(image, bucket + 1) }
}

pub proof fn at_block(image: [u8], bucket: Int, at: Int) {
  require is_boundary(image, bucket, at), at < directory(image).end(bucket)
  claim is_boundary(image, bucket, block_end(image, at))
  claim blocks_after(image, bucket, at)
    == [block_at(image, at)] + blocks_after(image, bucket, block_end(image, at))
}
