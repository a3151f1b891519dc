// Builds an export for support. The private blocks are never copied, so there's nothing to wipe.
//
// The other blocks are laid out afresh, and not left where the device has them. That only differs
// where a private block had displaced one. There, the hole would show the private block's size, and
// verify.stet would refuse the image.

import ./batch { Batch }
import ./format { Image }
import ./layout

// Fills a new image of the same size with the blocks that `private` doesn't touch. Each is written
// once, straight to its place, so this is as quick in a full heap as in any other.
pub fn copy_public(image: Image, private: Batch, edit out: Image) {
  var used = 0, count = 0
  for bucket in 0..image.buckets {
    (size, blocks) = measure_bucket(image, private, bucket)
    out.set_size(bucket, size)
    used += size
    count += blocks
  }

  out.set_totals(used, count)
  layout.place_all(edit out)
  for bucket in 0..image.buckets { copy_bucket(image, private, bucket, edit out) }
}

// Returns the total size of a bucket's public blocks, and their number.
fn measure_bucket(image: Image, private: Batch, bucket: Int) -> (Int, Int) {
  end = image.end(bucket)
  var at: Int = image.start(bucket), size = 0, count = 0
  while at < end {
    block = image.block_at(at)
    if not private.touches(image.name(block)) {
      size += block.size()
      count += 1
    }

    at = block.end
  }

  (size, count)
}

fn copy_bucket(image: Image, private: Batch, bucket: Int, edit out: Image) {
  end = image.end(bucket)
  var at: Int = image.start(bucket), to: Int = out.start(bucket)
  while at < end {
    block = image.block_at(at)
    if not private.touches(image.name(block)) {
      out.write_block(to, image.name(block), image.contents(block))
      to += block.size()
    }

    at = block.end
  }
}
