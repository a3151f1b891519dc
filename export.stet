// Builds an export for support. The private blocks are never copied, so there's nothing to wipe.
//
// The other blocks are laid out afresh, and not left where the device has them. That only differs
// where a private block had displaced one. There, the hole would show the private block's size, and
// verify.stet would refuse the image.

import ./definition { Stored, blocks_of, is_canonical, total_footprint, total_from }
import ./format { Image }
import ./layout
import ./prefixes { Prefixes }
import ./proofs/exports { is_measured }
import ./proofs/images
import ./proofs/requests { is_blank }
import ./proofs/runs
import ./proofs/sieves { count_before, holds, is_filled, kept, kept_in }
import ./proofs/totals { blocks_from }
import ./proofs/words { same_outside }
import ./proofs/writes
import ./sieve

// Fills a new image of the same size with the blocks that `private` doesn't match. Each is written
// once, straight to its place, so this is as quick in a full heap as in any other.
pub fn copy_public(image: Image, private: Prefixes, edit out: Image) {
  proved require is_canonical(image.bytes)
  proved require is_blank(out.bytes, 0) and out.bytes.size == image.bytes.size
  claim is_canonical(out.bytes) and out.bytes.size == image.bytes.size
  claim blocks_of(out.bytes) == kept(blocks_of(image.bytes), private)

  // So `out` is the only memory that a name or contents can be copied to.
  claim never allocates
  claim never panics
  claim terminates

  proof totals.header_adds_up(image.bytes)
  proof exports.none_is_measured(image.bytes, private, out.bytes)
  prove blocks_from(image.bytes, 0) == blocks_of(image.bytes)
  var used = 0, count: Int = image.count()
  for bucket in 0..image.buckets {
    invariant is_measured(image.bytes, private, out.bytes, bucket)
      and out.bytes.size == image.bytes.size
    invariant used == total_from(out.directory().sizes, 0)
    invariant count
      == count_before(image.bytes, private, bucket) + blocks_from(image.bytes, bucket).size
    invariant 0 <= used <= image.used() - total_from(image.directory().sizes, bucket)
    invariant 0 <= count_before(image.bytes, private, bucket) and count <= image.count()

    proof images.one_bucket(image.bytes, bucket)
    proof totals.next_bucket(image.bytes, bucket)
    proof sieves.rest_is_kept(image.bytes, private, bucket)
    spec was = out.bytes
    (private_size, private_count) = sieve.measure_dropped(image, private, bucket, bucket + 1)
    size = image.size(bucket) - private_size
    out.set_size(bucket, size)
    proof exports.one_is_measured(image.bytes, private, was, out.bytes, bucket)
    used += size
    count -= private_count
  }

  prove blocks_from(image.bytes, image.buckets) == []
  prove 0 <= count <= image.count() and 0 <= used <= image.used()
  spec measured = out.bytes
  out.set_totals(used, count)
  spec totaled = out.bytes
  proof writes.directory_is_kept(measured, totaled, 8, 16)
  layout.place_all(edit out)
  proof exports.none_is_filled(image.bytes, private, measured, totaled, out.bytes)
  for bucket in 0..image.buckets {
    invariant is_filled(image.bytes, private, out.bytes, bucket)
      and out.bytes.size == image.bytes.size

    spec was = out.bytes
    proof exports.has_room(image.bytes, private, was, bucket)
    copy_bucket(image, private, bucket, edit out)
    proof exports.one_is_filled(image.bytes, private, was, out.bytes, bucket)
  }

  proof sieves.all_are_filled(image.bytes, private, out.bytes)
}

fn copy_bucket(image: Image, private: Prefixes, bucket: Int, edit out: Image) {
  spec all = kept_in(image.bytes, private, bucket)
  spec from = (old out).directory().start(bucket)
  proved require is_canonical(image.bytes)
    and 0 <= bucket < image.buckets
    and out.buckets == image.buckets
  proved require 0 <= from and from + total_footprint(all) <= out.bytes.size
  claim same_outside(old out.bytes, out.bytes, from, from + total_footprint(all))
  claim holds(out.bytes, from, from + total_footprint(all), all)
  claim never panics
  claim terminates

  proof sieves.none_yet(out.bytes, from)
  spec var done: List<Stored> = []
  var to: Int = out.start(bucket)
  for block in image.walk(bucket) {
    invariant done + kept(_rest.to_come(), private) == all
    invariant to == from + total_footprint(done) and holds(out.bytes, from, to, done)
    invariant same_outside(old out.bytes, out.bytes, from, to)

    if not private.matches(image.name(block)) {
      spec was = out.bytes
      spec met = runs.block_at(image.bytes, block.start)
      out.write_block(to, image.name(block), image.contents(block))
      proof sieves.one_is_copied(was, out.bytes, from, to, done, met)
      spec done = done + [met]
      to += block.size()
    }
  }
}
