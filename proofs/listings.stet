// Lemmas that show that a listing gives each of an image's blocks once.

import ../definition { Stored, blocks_of, directory, is_canonical, lookup }
import ../order { Order }
import ./images { blocks_at }
import ./orders { step_to }
import ./plans { have_real_names }
import ./requests { bucket_in }
import ./totals { just, with_name }

// The blocks that a listing finds from this step on.
pub spec fn listed_from(image: [u8], order: Order, step: Int) -> List<Stored> {
  opaque

  decreases order.steps() - step

  if step < 0 or step >= order.steps() { return [] }
  blocks_at(image, order.bucket_at(step)) + listed_from(image, order, step + 1)
}

proof fn once_from(image: [u8], order: Order, step: Int, name: [u8]) {
  spec own = step_to(order, bucket_in(image, name))

  require is_canonical(image),
    directory(image).buckets() <= order.steps(),
    0 <= step <= order.steps()
  decreases order.steps() - step

  claim with_name(listed_from(image, order, step), name)
    == if step <= own { just(name, lookup(image, name)) } else { [] }

  orders.comes_once(order, bucket_in(image, name))
  if step < order.steps() {
    bucket = order.bucket_at(step)
    if bucket < directory(image).buckets() {
      totals.once_in_bucket(blocks_at(image, bucket), bucket, directory(image).buckets(), name)
    }

    once_from(image, order, step + 1, name)
  }
}

proof fn names_are_real(image: [u8], order: Order, step: Int) {
  require is_canonical(image), 0 <= step
  decreases order.steps() - step
  claim have_real_names(listed_from(image, order, step))

  if step < order.steps() {
    bucket = order.bucket_at(step)
    if bucket < directory(image).buckets() { images.canonical_bucket(image, bucket) }
    names_are_real(image, order, step + 1)
  }
}

pub proof fn lists_all(image: [u8], order: Order) {
  require is_canonical(image), directory(image).buckets() <= order.steps()
  claim is_permutation(listed_from(image, order, 0), blocks_of(image))

  names_are_real(image, order, 0)
  plans.held_names_are_real(image)
  prove every name: List<u8> {
    with_name(listed_from(image, order, 0), name) == with_name(blocks_of(image), name)
  } by {
    once_from(image, order, 0, name)
    totals.listed_once(image, name)
  }

  plans.same_blocks(listed_from(image, order, 0), blocks_of(image))
}
