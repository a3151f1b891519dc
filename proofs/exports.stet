// Lemmas about building an export, a bucket at a time.

import ../definition {
  blocks_of, directory, has_header, is_canonical, is_private, is_zero, lookup, total_footprint,
  total_from, word,
}
import ../prefixes { Prefixes }
import ./images
import ./placement
import ./plans
import ./requests
import ./sieves { count_before, holds, is_filled, kept, kept_in }
import ./words { same_outside }
import ./writes

// `out` has no blocks yet, but has the sizes of the buckets before this one.
pub spec fn is_measured(image: [u8], private: Prefixes, out: [u8], bucket: Int) -> Bool {
  opaque

  layout = directory(out)
  has_header(out)
    and out.size == image.size
    and is_zero(out, layout.low, out.size)
    and every k in 0..layout.buckets() {
      layout.size(k) == if k < bucket { total_footprint(kept_in(image, private, k)) } else { 0 }
    }
}

pub proof fn none_is_measured(image: [u8], private: Prefixes, out: [u8]) {
  require requests.is_blank(out, 0), out.size == image.size
  claim is_measured(image, private, out, 0) and total_from(directory(out).sizes, 0) == 0
}

pub proof fn one_is_measured(image: [u8], private: Prefixes, a: [u8], b: [u8], bucket: Int) {
  spec size = total_footprint(kept_in(image, private, bucket))

  require 0 <= bucket < directory(a).buckets(), is_measured(image, private, a, bucket)
  require same_outside(a, b, 16, directory(a).low)
  require directory(b) == placement.with_size(directory(a), bucket, size)

  claim is_measured(image, private, b, bucket + 1)
  claim total_from(directory(b).sizes, 0) == total_from(directory(a).sizes, 0) + size

  placement.total_is_resized(
    directory(a).sizes,
    bucket,
    total_footprint(kept_in(image, private, bucket)),
    0,
  )
}

// `a` has been measured, `b` has the totals too, and `c` the starts.
pub proof fn none_is_filled(image: [u8], private: Prefixes, a: [u8], b: [u8], c: [u8]) {
  require is_measured(image, private, a, directory(a).buckets())
  require same_outside(a, b, 8, 16), word(b, 8) == total_from(directory(a).sizes, 0)
  require word(b, 12) == count_before(image, private, directory(a).buckets())
  require same_outside(b, c, 16, directory(a).low)
  require directory(c).sizes == directory(a).sizes, directory(c).follows_rule()
  claim is_filled(image, private, c, 0)

  layout = directory(c)
  placement.rule_keeps_order(layout)
  prove is_zero(c, layout.low, c.size)
  prove every k in 0..layout.buckets() + 1 { is_zero(c, layout.end(k - 1), layout.start(k)) }
}

pub proof fn has_room(image: [u8], private: Prefixes, out: [u8], bucket: Int) {
  spec layout = directory(out)

  require 0 <= bucket < layout.buckets(), is_filled(image, private, out, bucket)

  claim layout.size(bucket) == total_footprint(kept_in(image, private, bucket))
  claim layout.low <= layout.start(bucket) <= layout.end(bucket) <= out.size

  placement.in_region(directory(out), bucket)
}

pub proof fn one_is_filled(image: [u8], private: Prefixes, a: [u8], b: [u8], bucket: Int) {
  spec start = directory(a).start(bucket)
  spec end = directory(a).end(bucket)

  require 0 <= bucket < directory(a).buckets(), is_filled(image, private, a, bucket)
  require same_outside(a, b, start, end), holds(b, start, end, kept_in(image, private, bucket))

  claim is_filled(image, private, b, bucket + 1)

  layout = directory(a)
  placement.in_region(layout, bucket)
  writes.place_is_written(a, b, bucket, layout.start(bucket), layout.end(bucket))
  images.run_of(b, layout, bucket)
  words.same_word(a, 12, b, 12)
}

pub proof fn by_prefixes(image: [u8], private: Prefixes, out: [u8], prefixes: [[u8]]) {
  require is_canonical(image), is_canonical(out)
  require blocks_of(out) == kept(blocks_of(image), private)
  require every name: List<u8> { private.is_matched(name) == is_private(prefixes, name) }

  claim every name: List<u8> {
    lookup(out, name) == if is_private(prefixes, name) { none } else { lookup(image, name) }
  } by {
    sieves.by_name(image, private, out, name)
  }

  claim blocks_of(image).size - blocks_of(out).size
    == blocks_of(image).count(block => is_private(prefixes, block.name))

  plans.held_names_are_real(image)
}
