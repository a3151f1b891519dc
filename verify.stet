// Checks that an image from outside is the only one that its blocks allow, without copying it, and
// wipes it if it isn't.

import ./definition {
  block_count, blocks_in, directory, goes_wrong_at, has_header, is_bucket, is_canonical, is_zero,
  total_from, word,
}
import ./format { Image }
import ./proofs/images
import ./proofs/runs

// Each number is an offset in the image.
pub type BadImage =
  | bad_header      // It isn't a heap, it was cut short or extended, or its totals don't add up.
  | bad_entry(Int)  // A bucket isn't where the layout rule puts it.
  | bad_block(Int)  // A block overruns its bucket, is in the wrong one, or is out of order.
  | not_wiped(Int)  // A byte that's in no block isn't zero.

BadImage is Shown {
  fn text(self) -> Text {
    match self {
      :bad_header => "the header doesn't match the image"
      :bad_entry(at) => "the directory's entry at byte {at} is wrong"
      :bad_block(at) => "the block at byte {at} is damaged or out of place"
      :not_wiped(at) => "byte {at} is in no block, but isn't zero"
    }
  }
}

// Whether an image really has this fault, at this byte.
pub spec fn BadImage.is_true_of(self, image: [u8]) -> Bool {
  layout = directory(image)
  match self {
    :bad_header => not has_header(image)
      or word(image, 8) != total_from(layout.sizes, 0)
      or word(image, 8) > layout.high - layout.low
      or word(image, 12) != block_count(definition.runs(image, layout))
    :bad_entry(at) => any bucket in 0..layout.buckets() {
      at == 16 + 8 * bucket and not layout.is_placed(bucket)
    }
    :bad_block(at) => any bucket in 0..layout.buckets() {
      goes_wrong_at(image, layout.start(bucket), at, layout.end(bucket), bucket, layout.buckets())
    }
    :not_wiped(at) => any bucket in 0..layout.buckets() + 1 {
      layout.end(bucket - 1) <= at < layout.start(bucket) and (image.get(at) else 0) != 0
    }
  }
}

pub fn admit(take bytes: List<u8>) -> Image fails BadImage {
  claim succeeds == is_canonical(bytes)
  claim if succeeds { result.bytes == old bytes }
  claim if fails fault { fault.is_true_of(old bytes) }

  if not format.has_header(bytes) {
    discard(bytes)
    fail :bad_header
  }

  image = Image.unverified(bytes)
  check(image) catch fault {
    discard(image.into_bytes())
    fail fault
  }

  image
}

// Wipes some bytes, and frees them. test/refused_images.py checks that a build keeps this write.
pub fn discard(take bytes: List<u8>) {
  // allow(lost-edit): it's only for whoever might read the freed memory.
  bytes.fill(0)
}

fn check(image: Image) fails BadImage {
  claim if has_header(image.bytes) { succeeds == is_canonical(image.bytes) }
  claim if fails fault { fault.is_true_of(image.bytes) }

  spec layout = image.directory()
  spec all = definition.runs(image.bytes, layout)

  // Each bucket's place depends on this total, so a wrong one would make sound entries look bad.
  if image.used() != total_size(image) or image.used() > image.capacity() { fail :bad_header }

  var end = image.region_start(), to_come: Int = image.used(), count = 0
  for bucket in 0..image.buckets {
    // This keeps every offset in range, whatever the image holds.
    invariant 0 <= count <= end and to_come >= 0 and end + to_come <= image.bytes.size
    invariant end == layout.end(bucket - 1) and to_come == total_from(layout.sizes, bucket)
    invariant count == block_count(all[..bucket])
    invariant every k in 0..bucket { layout.is_placed(k) }
    invariant every k in 0..bucket { is_zero(image.bytes, layout.end(k - 1), layout.start(k)) }
    invariant every k in 0..bucket { is_bucket(all[k], k, all.size) }

    proof images.one_bucket(image.bytes, bucket)
    start = min(max(image.home(bucket), end), image.bytes.size - to_come)
    size = image.size(bucket)
    if image.start(bucket) != start { fail :bad_entry(format.entry(bucket)) }
    check_wiped(image, end, start)
    end = start + size
    to_come -= size
    count += check_blocks(image, bucket, start, end)
  }

  if count != image.count() { fail :bad_header }
  check_wiped(image, end, image.bytes.size)
}

// The total size of the buckets, according to the directory.
fn total_size(image: Image) -> Int {
  claim result == total_from(image.directory().sizes, 0)

  var total = 0
  for bucket in 0..image.buckets {
    invariant 0 <= total <= bucket * 0xffff_ffff

    total += image.size(bucket)
  }

  total
}

// Returns how many blocks the bucket has.
fn check_blocks(image: Image, bucket: Int, start: Int, end: Int) -> Int fails BadImage {
  require 0 <= start <= end <= image.bytes.size
  claim succeeds == is_bucket(image.bytes[start..end], bucket, image.buckets)
  claim if fails fault {
    fault is :bad_block(at) and goes_wrong_at(image.bytes, start, at, end, bucket, image.buckets)
  }

  claim if succeeds {
    result == blocks_in(image.bytes[start..end]).size and result <= end - start
  }

  var at = start, count = 0, previous = image.bytes[..0]
  while at < end {
    invariant 0 <= count <= at - start and at <= end

    // The blocks so far make a bucket by themselves.
    invariant is_bucket(image.bytes[start..at], bucket, image.buckets)
    invariant count == blocks_in(image.bytes[start..at]).size
    invariant count == 0 or previous == blocks_in(image.bytes[start..at])[count - 1].name

    proof runs.next_in_bucket(image.bytes, start, at, end, bucket, image.buckets)
    proof runs.first_fault(image.bytes, start, at, end, bucket, image.buckets)
    if end - at < format.block_header_size { fail :bad_block(at) }
    block = image.block_at(at)
    if block.end > end { fail :bad_block(at) }
    name = image.name(block)
    is_in_order = count == 0 or previous.less(name)
    if not is_in_order or image.bucket_of(name) != bucket { fail :bad_block(at) }
    previous = name
    at = block.end
    count += 1
  }

  count
}

fn check_wiped(image: Image, start: Int, end: Int) fails BadImage {
  claim succeeds == is_zero(image.bytes, start, end)
  claim if fails fault {
    fault is :not_wiped(at) and start <= at < end and image.bytes[at] != 0
  }

  if image.bytes[start..end].find_where(byte => byte != 0) is some(i) { fail :not_wiped(start + i) }
}
