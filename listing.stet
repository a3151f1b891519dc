// Lists an image's blocks, taking its buckets in the order that order.stet gives. This is a part of
// pastless.stet, since callers couldn't give `Blocks` a trait of their own if it were an alias.

part of pastless

import ./definition { Stored, blocks_in, blocks_of, is_canonical, is_whole, part }
import ./format { Image }
import ./order { Order }
import ./proofs/images
import ./proofs/listings { listed_from }
import ./proofs/runs

// It has taken `step` steps of the order, and is at an offset in the last bucket that those found.
pub type Blocks { image: read Image, order: Order, step: Int, at: Int, end: Int }
  claim is_canonical(@image.bytes) and 0 <= @step <= @order.steps()
  claim 0 <= @at <= @end <= @image.bytes.size and is_whole(@image.bytes[@at..@end])

// The blocks that are still to come.
spec fn Blocks.to_come(self) -> List<Stored> {
  blocks_in(part(@image.bytes, @at, @end)) + listed_from(@image.bytes, @order, @step)
}

fn begin_listing(image: Image) -> Blocks {
  proved require is_canonical(image.bytes)
  claim never panics
  claim is_permutation(result.to_come(), blocks_of(image.bytes))

  order = Order.of(u32(image.buckets))
  proof listings.lists_all(image.bytes, order)
  Blocks { image, order, step: 0, at: 0, end: 0 }
}

pub Blocks is Iterator {
  fn next(edit self) -> Block? {
    claim never panics
    claim never allocates
    claim terminates
    claim if result is some(block) {
      (old self).to_come() == [Stored { name: block.name, contents: block.contents }] + @to_come()
    } else {
      (old self).to_come() == [] and @to_come() == []
    }

    while @at == @end {
      invariant 0 <= @step <= @order.steps() and 0 <= @at <= @end <= @image.bytes.size
      invariant is_whole(@image.bytes[@at..@end]) and @to_come() == (old self).to_come()

      if @step == @order.steps() { return none }
      bucket = @order.bucket_at(@step)
      @step += 1
      if bucket < @image.buckets {
        proof images.canonical_bucket(@image.bytes, bucket)
        @at = @image.start(bucket)
        @end = @image.end(bucket)
      }
    }

    proof runs.first_of_part(@image.bytes, @at, @end)
    block = @image.block_at(@at)
    @at = block.end
    Block { name: @image.name(block), contents: @image.contents(block) }
  }
}
