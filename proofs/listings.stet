// Lemmas about going through all of an image's blocks.

import ../definition {
  Stored, blocks_in, blocks_of, directory, is_canonical, is_whole, lookup, part,
}
import ../order { Order }
import ./images { blocks_at }
import ./orders { step_to }
import ./plans { have_real_names }
import ./requests { bucket_in }
import ./runs { block_at, block_end }
import ./totals { blocks_from, just, with_name }

// One of this bucket's blocks starts here, or else the bucket ends here.
pub spec fn is_boundary(image: [u8], bucket: Int, at: Int) -> Bool {
  layout = directory(image)
  0 <= bucket < layout.buckets()
    and 0 <= at <= layout.end(bucket) <= image.size
    and is_whole(image[at..layout.end(bucket)])
}

// The blocks from there on.
pub spec fn blocks_after(image: [u8], bucket: Int, at: Int) -> List<Stored> {
  opaque

  if bucket < 0 or bucket >= directory(image).buckets() { return [] }
  blocks_in(part(image, at, directory(image).end(bucket))) + blocks_from(image, bucket + 1)
}

pub proof fn at_start(image: [u8], bucket: Int) {
  require is_canonical(image), 0 <= bucket < directory(image).buckets()
  claim is_boundary(image, bucket, directory(image).start(bucket))
  claim blocks_after(image, bucket, directory(image).start(bucket)) == blocks_from(image, bucket)
  claim blocks_from(image, 0) == blocks_of(image)

  images.canonical_bucket(image, bucket)
  totals.next_bucket(image, bucket)
}

pub proof fn at_end(image: [u8], bucket: Int, at: Int) {
  require is_canonical(image), is_boundary(image, bucket, at), at == directory(image).end(bucket)

  spec next = directory(image).start(bucket + 1)
  claim if bucket + 1 == directory(image).buckets() {
    blocks_after(image, bucket, at) == []
  } else {
    is_boundary(image, bucket + 1, next)
      and blocks_after(image, bucket, at) == blocks_after(image, bucket + 1, next)
  }

  if bucket + 1 < directory(image).buckets() { at_start(image, bucket + 1) }
}

pub proof fn at_block(image: [u8], bucket: Int, at: Int) {
  require is_boundary(image, bucket, at), at < directory(image).end(bucket)
  claim is_boundary(image, bucket, block_end(image, at))
  claim blocks_after(image, bucket, at)
    == [block_at(image, at)] + blocks_after(image, bucket, block_end(image, at))
}

// The blocks that a listing finds from this step on.
pub spec fn listed_from(image: [u8], order: Order, step: Int) -> List<Stored> {
  opaque

  decreases order.steps() - step

  if step < 0 or step >= order.steps() { return [] }
  blocks_at(image, order.bucket_at(step)) + listed_from(image, order, step + 1)
}

proof fn once_from(image: [u8], order: Order, step: Int, name: [u8]) {
  spec own = step_to(order, bucket_in(image, name))

  require is_canonical(image),
    directory(image).buckets() <= order.steps(),
    0 <= step <= order.steps()
  decreases order.steps() - step

  claim with_name(listed_from(image, order, step), name)
    == if step <= own { just(name, lookup(image, name)) } else { [] }

  orders.comes_once(order, bucket_in(image, name))
  if step < order.steps() {
    bucket = order.bucket_at(step)
    if bucket < directory(image).buckets() {
      totals.once_in_bucket(blocks_at(image, bucket), bucket, directory(image).buckets(), name)
    }

    once_from(image, order, step + 1, name)
  }
}

proof fn names_are_real(image: [u8], order: Order, step: Int) {
  require is_canonical(image), 0 <= step
  decreases order.steps() - step
  claim have_real_names(listed_from(image, order, step))

  if step < order.steps() {
    bucket = order.bucket_at(step)
    if bucket < directory(image).buckets() { images.canonical_bucket(image, bucket) }
    names_are_real(image, order, step + 1)
  }
}

pub proof fn lists_all(image: [u8], order: Order) {
  require is_canonical(image), directory(image).buckets() <= order.steps()
  claim is_permutation(listed_from(image, order, 0), blocks_of(image))

  names_are_real(image, order, 0)
  plans.held_names_are_real(image)
  prove every name: List<u8> {
    with_name(listed_from(image, order, 0), name) == with_name(blocks_of(image), name)
  } by {
    once_from(image, order, 0, name)
    totals.listed_once(image, name)
  }

  plans.same_blocks(listed_from(image, order, 0), blocks_of(image))
}
