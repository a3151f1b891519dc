// The image's format. Each number is a little-endian u32, and each offset is from the image's
// start.
//
//   header     "HNP1", the image's size, the bytes that blocks take up, and the number of blocks
//   directory  for each bucket, the offset at which its blocks start, and their total size
//   region     the blocks, with zeros wherever there's no block
//
// A block is the size of its name, the size of its contents, its name, and its contents. The XXH64
// hash of its name picks its bucket, and the blocks of a bucket lie end to end, sorted by name. So
// a block's priority is its bucket and then its name, lowest first. Bucket n has its home 128 * n
// bytes into the region, and layout.stet says where it really starts.

import xxh
import ./definition {
  Directory, Stored, blocks_in, buckets_for, directory, is_canonical, is_whole, lookup, word,
}
import ./proofs/images { blocks_at }
import ./proofs/placement { with_size, with_start }
import ./proofs/requests
import ./proofs/runs
import ./proofs/search { has_passed, is_spot, spells }
import ./proofs/words { same_outside }
import ./proofs/writes { is_slid, same_header }

pub const magic = "HNP1"
pub const header_size = 16
pub const entry_size = 8
pub const block_header_size = 8

// The distance between homes. A shorter one moves fewer bytes, but needs a larger directory.
pub const home_spacing = 128

const size_field = 4
const used_field = 8
const count_field = 12

// An image needs a header and one bucket, and its offsets have to fit in a u32.
pub type ImageSize = Int where header_size + entry_size <= it <= 0xffff_ffff

// Everything that a heap knows is in its bytes. `buckets` only saves a division.
pub type Image { pub readonly bytes: List<u8>, pub readonly buckets: Size }
  claim 24 <= @bytes.size <= 0xffff_ffff and @buckets == buckets_for(@bytes.size)

pub spec fn Image.directory(self) -> Directory { directory(@bytes) }

pub fn bucket_count(size: ImageSize) -> Size {
  claim result == buckets_for(size)

  max(1, (size - header_size) / (entry_size + home_spacing))
}

// Makes an image with no blocks.
pub fn Image.new(size: ImageSize) -> Image {
  claim never panics
  claim result.bytes.size == size and is_canonical(result.bytes)
  claim every name: List<u8> { lookup(result.bytes, name) is none }
  claim requests.is_blank(result.bytes, 0)

  var image = Image { bytes: List.filled(size, u8(0)), buckets: bucket_count(size) }
  image.bytes[..magic.size].copy_from(magic)
  image.store(size_field, size)
  proof requests.starts_blank(image.bytes)
  for bucket in 0..image.buckets {
    spec before = image.bytes
    image.set_start(bucket, image.home(bucket))
    proof requests.stays_blank(before, image.bytes, bucket)
  }

  proof requests.blank_is_canonical(image.bytes)
  image
}

// Whether some bytes begin with a header that's right for their size.
pub fn has_header(bytes: [u8]) -> Bool {
  claim result == definition.has_header(bytes)

  ImageSize.of(bytes.size) is some(size)
    and bytes.starts_with(magic)
    and bytes.load_le32(size_field) == size
}

// Nothing past the header can be trusted until verify.stet has checked it.
pub fn Image.unverified(take bytes: List<u8>) -> Image {
  proved require definition.has_header(bytes)
  claim result.bytes == bytes

  buckets = bucket_count(bytes.size)
  Image { bytes, buckets }
}

pub fn Image.into_bytes(take self) -> List<u8> { take @bytes }

fn Image.load(self, at: Int) -> Size {
  claim result == word(@bytes, at)

  @bytes.load_le32(at)
}

fn Image.store(edit self, at: Int, number: Int) {
  claim word(@bytes, at) == number and same_outside(old @bytes, @bytes, at, at + 4)

  @bytes.store_le32(at, u32(number))
  proof words.loads_word(@bytes, at)
}

pub fn Image.used(self) -> Size { @load(used_field) }
pub fn Image.count(self) -> Size { @load(count_field) }
pub fn Image.region_start(self) -> Int { entry(@buckets) }
pub fn Image.capacity(self) -> Int { @bytes.size - @region_start() }

pub fn entry(bucket: Int) -> Int { header_size + bucket * entry_size }

// Where a bucket's blocks would start if nothing were in their way.
pub fn Image.home(self, bucket: Int) -> Int { @region_start() + bucket * home_spacing }

pub fn Image.start(self, bucket: Int) -> Size {
  proved require 0 <= bucket < @buckets
  claim never panics
  claim result == @directory().start(bucket)

  @load(entry(bucket))
}

pub fn Image.size(self, bucket: Int) -> Size {
  proved require 0 <= bucket < @buckets
  claim never panics
  claim result == @directory().size(bucket)

  @load(entry(bucket) + 4)
}

pub fn Image.end(self, bucket: Int) -> Int {
  proved require 0 <= bucket < @buckets

  @start(bucket) + @size(bucket)
}

pub fn Image.set_start(edit self, bucket: Int, start: Int) {
  proved require 0 <= bucket < @buckets
  claim @directory() == with_start((old self).directory(), bucket, start)
  claim same_outside(old @bytes, @bytes, 16, @directory().low) and same_header(old @bytes, @bytes)

  @store(entry(bucket), start)
  proof writes.start_is_written(old @bytes, @bytes, bucket)
}

pub fn Image.set_size(edit self, bucket: Int, size: Int) {
  proved require 0 <= bucket < @buckets
  claim @directory() == with_size((old self).directory(), bucket, size)
  claim same_outside(old @bytes, @bytes, 16, @directory().low) and same_header(old @bytes, @bytes)

  @store(entry(bucket) + 4, size)
}

pub fn Image.set_totals(edit self, used: Int, count: Int) {
  claim same_outside(old @bytes, @bytes, 8, 16)
    and word(@bytes, 8) == used
    and word(@bytes, 12) == count

  @store(used_field, used)
  @store(count_field, count)
}

pub fn Image.bucket_of(self, name: [u8]) -> Int {
  claim result == definition.bucket_of(name, @buckets)

  Int(xxh.xxh64(name).mul_high(u64(@buckets)))
}

// The offsets of a block's parts.
pub data Extent { start: Size, contents: Size, end: Size }

fn Extent.empty(at: Int) -> Extent { Extent { start: at, contents: at, end: at } }

pub fn Extent.size(self) -> Int { @end - @start }

// The extent has the parts of the block that the lemmas find at its start.
pub spec fn Image.is_block(self, block: Extent) -> Bool {
  found = runs.block_at(@bytes, block.start)
  0 <= block.start
    and block.start + 8 <= block.contents <= block.end <= @bytes.size
    and block.end == runs.block_end(@bytes, block.start)
    and @bytes[block.start + 8..block.contents] == found.name
    and @bytes[block.contents..block.end] == found.contents
}

pub fn Image.block_at(self, start: Int) -> Extent {
  proved require 0 <= start <= @bytes.size - 8
  claim never panics

  // The code finds the same block here as the lemmas do, if it ends within the image.
  claim result.end == runs.block_end(@bytes, start)
  claim if result.end <= @bytes.size { @is_block(result) }

  contents = start + block_header_size + @load(start)
  Extent { start, contents, end: contents + @load(start + 4) }
}

pub fn Image.name(self, block: Extent) -> [u8] {
  @bytes[block.start + block_header_size..block.contents]
}

pub fn Image.contents(self, block: Extent) -> edit [u8] { @bytes[block.contents..block.end] }

// Goes through a bucket's blocks, in order of their names. The next one starts at `at`.
pub type Walk { pub readonly image: read Image, pub readonly at: Int, pub readonly end: Int }
  claim 0 <= @at <= @end <= @image.bytes.size and is_whole(@image.bytes[@at..@end])

pub spec fn Walk.to_come(self) -> List<Stored> { blocks_in(@image.bytes[@at..@end]) }

pub fn Image.walk(self, bucket: Int) -> Walk {
  proved require is_canonical(@bytes) and 0 <= bucket < @buckets
  claim never panics
  claim identical(result.image, self)
  claim result.at == @directory().start(bucket) and result.end == @directory().end(bucket)
  claim result.to_come() == blocks_at(@bytes, bucket)

  proof images.canonical_bucket(@bytes, bucket)
  Walk { image: self, at: @start(bucket), end: @end(bucket) }
}

pub Walk is Iterator {
  fn next(edit self) -> Extent? {
    claim never panics
    claim identical(@image, old @image) and @end == old @end
    claim if result is some(block) {
      @image.is_block(block)
        and block.start == old @at
        and block.end == @at
        and (old self).to_come() == [runs.block_at(@image.bytes, block.start)] + @to_come()
    } else {
      @at == old @at and @at == @end and @to_come() == []
    }

    if @at >= @end { return none }
    block = @image.block_at(@at)
    @at = block.end
    block
  }
}

// Returns the block with this name, or else an empty extent at the place where it would go.
pub fn Image.search(self, bucket: Int, name: [u8]) -> Extent {
  proved require is_canonical(@bytes) and bucket == definition.bucket_of(name, @buckets)
  claim never panics
  claim terminates
  claim is_spot(@bytes, name, result.start, result.end)
  claim if result.start == result.end {
    lookup(@bytes, name) is none
  } else {
    result.contents == result.start + 8 + name.size
      and result.contents <= result.end
      and lookup(@bytes, name) == @bytes[result.contents..result.end]
  }

  proof search.begins(@bytes, name)
  for block in @walk(bucket) {
    // Every block that it has passed has an earlier name.
    invariant has_passed(@bytes, name, _rest.at)

    proof search.meets(@bytes, name, block.start)
    if not @name(block).less(name) {
      return if @name(block) == name { block } else { Extent.empty(block.start) }
    }
  }

  proof search.ends(@bytes, name, @directory().end(bucket))
  Extent.empty(@end(bucket))
}

pub fn Image.write_block(edit self, start: Int, name: [u8], contents: [u8]) {
  spec end = start + 8 + name.size + contents.size
  proved require 0 <= start and end <= @bytes.size
  claim never panics
  claim same_outside(old @bytes, @bytes, start, end) and spells(@bytes[start..end], name, contents)

  @store(start, name.size)
  @store(start + 4, contents.size)
  block = @block_at(start)
  @bytes[start + block_header_size..block.contents].copy_from(name)
  @bytes[block.contents..block.end].copy_from(contents)
}

pub fn Image.wipe(edit self, start: Int, end: Int) {
  claim same_outside(old @bytes, @bytes, start, end) and every at in start..end { @bytes[at] == 0 }

  @bytes[start..end].fill(0)
}

// Moves a range of bytes, back if the shift is negative, and wipes what that uncovers. Returns how
// many bytes moved.
pub fn Image.slide(edit self, start: Int, end: Int, shift: Int) -> Int {
  proved require @directory().low <= start <= end <= @bytes.size
  proved require @directory().low <= start + shift and end + shift <= @bytes.size
  claim never panics
  claim is_slid(old @bytes, @bytes, start, end, shift)
  claim @directory() == (old self).directory() and same_header(old @bytes, @bytes)
  claim result == if shift == 0 { 0 } else { end - start }

  if shift == 0 or start == end { return 0 }
  @bytes.copy_items(start, start + shift, end - start)
  if shift > 0 {
    @wipe(start, min(start + shift, end))
  } else {
    @wipe(max(end + shift, start), end)
  }

  end - start
}
