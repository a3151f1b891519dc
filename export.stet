// Builds an export for support. The private blocks are never copied, so there's nothing to wipe.
//
// The other blocks are laid out afresh, and not left where the device has them. That only differs
// where a private block had displaced one. There, the hole would show the private block's size, and
// verify.stet would refuse the image.

import ./batch { Batch }
import ./definition { Stored, blocks_of, is_canonical, total_footprint, total_from }
import ./format { Image }
import ./layout
import ./proofs/exports {
  count_before, holds, is_filled, is_measured, public, public_from, public_in,
}
import ./proofs/images
import ./proofs/listings { is_boundary }
import ./proofs/writes
import ./proofs/requests { is_blank }
import ./proofs/runs
import ./proofs/totals
import ./proofs/words { same_outside }

// Fills a new image of the same size with the blocks that `private` doesn't sweep. Each is written
// once, straight to its place, so this is as quick in a full heap as in any other.
pub fn copy_public(image: Image, private: Batch, edit out: Image) {
  proved require is_canonical(image.bytes)
  proved require is_blank(out.bytes, 0) and out.bytes.size == image.bytes.size
  claim is_canonical(out.bytes) and out.bytes.size == image.bytes.size
  claim blocks_of(out.bytes) == public(blocks_of(image.bytes), private)

  // So `out` is the only memory that a name or contents can be copied to.
  claim never allocates
  claim never panics
  claim terminates

  proof totals.header_adds_up(image.bytes)
  proof exports.none_is_measured(image.bytes, private, out.bytes)
  var used = 0, count = 0
  for bucket in 0..image.buckets {
    invariant is_measured(image.bytes, private, out.bytes, bucket)
      and out.bytes.size == image.bytes.size
    invariant used == total_from(out.directory().sizes, 0)
      and count == count_before(image.bytes, private, bucket)
    invariant 0 <= count <= used <= image.used() - total_from(image.directory().sizes, bucket)

    proof images.one_bucket(image.bytes, bucket)
    spec was = out.bytes
    (size, blocks) = measure_bucket(image, private, bucket)
    out.set_size(bucket, size)
    proof exports.one_is_measured(image.bytes, private, was, out.bytes, bucket)
    used += size
    count += blocks
  }

  spec measured = out.bytes
  out.set_totals(used, count)
  spec totaled = out.bytes
  proof writes.directory_is_kept(measured, totaled, 8, 16)
  layout.place_all(edit out)
  proof exports.none_is_filled(image.bytes, private, measured, totaled, out.bytes)
  for bucket in 0..image.buckets {
    invariant is_filled(image.bytes, private, out.bytes, bucket)
      and out.bytes.size == image.bytes.size

    spec was = out.bytes
    proof exports.has_room(image.bytes, private, was, bucket)
    copy_bucket(image, private, bucket, edit out)
    proof exports.one_is_filled(image.bytes, private, was, out.bytes, bucket)
  }

  proof exports.all_are_filled(image.bytes, private, out.bytes)
}

// Returns the total size of a bucket's public blocks, and their number.
fn measure_bucket(image: Image, private: Batch, bucket: Int) -> (Int, Int) {
  spec all = public_in(image.bytes, private, bucket)
  proved require is_canonical(image.bytes) and 0 <= bucket < image.buckets
  claim result.0 == total_footprint(all) and result.1 == all.size
  claim 0 <= result.1 <= result.0 <= image.directory().size(bucket)
  claim never panics
  claim terminates

  proof listings.at_start(image.bytes, bucket)
  proof exports.ends(image.bytes, private, bucket)
  end = image.end(bucket)
  var at: Int = image.start(bucket), size = 0, count = 0
  while at < end {
    invariant is_boundary(image.bytes, bucket, at)
      and 0 <= count <= size <= at - image.directory().start(bucket)
    invariant size + total_footprint(public_from(image.bytes, private, bucket, at))
      == total_footprint(all)
    invariant count + public_from(image.bytes, private, bucket, at).size == all.size

    proof exports.meets(image.bytes, private, bucket, at)
    block = image.block_at(at)
    prove block.end == runs.block_end(image.bytes, at)
      and image.name(block) == runs.block_at(image.bytes, at).name
    if not private.sweeps(image.name(block)) {
      size += block.size()
      count += 1
    }

    at = block.end
  }

  (size, count)
}

fn copy_bucket(image: Image, private: Batch, bucket: Int, edit out: Image) {
  spec all = public_in(image.bytes, private, bucket)
  spec from = (old out).directory().start(bucket)
  proved require is_canonical(image.bytes)
    and 0 <= bucket < image.buckets
    and out.buckets == image.buckets
  proved require 0 <= from and from + total_footprint(all) <= out.bytes.size
  claim same_outside(old out.bytes, out.bytes, from, from + total_footprint(all))
  claim holds(out.bytes, from, from + total_footprint(all), all)
  claim never panics
  claim terminates

  proof listings.at_start(image.bytes, bucket)
  proof exports.ends(image.bytes, private, bucket)
  proof exports.none_yet(out.bytes, from)
  spec var done: List<Stored> = []
  end = image.end(bucket)
  var at: Int = image.start(bucket), to: Int = out.start(bucket)
  while at < end {
    invariant is_boundary(image.bytes, bucket, at)
      and done + public_from(image.bytes, private, bucket, at) == all
    invariant to == from + total_footprint(done) and holds(out.bytes, from, to, done)
    invariant same_outside(old out.bytes, out.bytes, from, to)

    proof exports.meets(image.bytes, private, bucket, at)
    block = image.block_at(at)
    spec met = runs.block_at(image.bytes, at)
    prove block.end == runs.block_end(image.bytes, at)
      and image.name(block) == met.name
      and image.contents(block) == met.contents
    if not private.sweeps(image.name(block)) {
      spec was = out.bytes
      out.write_block(to, image.name(block), image.contents(block))
      proof exports.one_is_copied(was, out.bytes, from, to, done, met)
      spec done = done + [met]
      to += block.size()
    }

    at = block.end
  }
}
