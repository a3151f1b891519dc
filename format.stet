// The image's format. Each number is a little-endian u32, and each offset is from the image's
// start.
//
//   header     "HNP1", the image's size, the bytes that blocks take up, and the number of blocks
//   directory  for each bucket, the offset at which its blocks start, and their total size
//   region     the blocks, with zeros wherever there's no block
//
// Bucket n has its home 128 * n bytes into the region.

pub const magic = "HNP1"
pub const header_size = 16
pub const entry_size = 8

// The distance between homes. A shorter one moves fewer bytes, but needs a larger directory.
pub const home_spacing = 128

const size_field = 4
const used_field = 8
const count_field = 12

// An image needs a header and one bucket, and its offsets have to fit in a u32.
pub type ImageSize = Int where header_size + entry_size <= it <= 0xffff_ffff

// Everything that a heap knows is in its bytes. `buckets` only saves a division.
pub type Image { pub readonly bytes: List<u8>, pub readonly buckets: Size }

pub fn bucket_count(size: ImageSize) -> Size {
  max(1, (size - header_size) / (entry_size + home_spacing))
}

// Makes an image with no blocks.
pub fn Image.new(size: ImageSize) -> Image {
  var image = Image { bytes: List.filled(size, u8(0)), buckets: bucket_count(size) }
  image.bytes[..magic.size].copy_from(magic)
  image.store(size_field, size)
  for bucket in 0..image.buckets { image.set_start(bucket, image.home(bucket)) }
  image
}

fn Image.load(self, at: Int) -> Size { @bytes.load_le32(at) }
fn Image.store(edit self, at: Int, number: Int) { @bytes.store_le32(at, u32(number)) }

pub fn Image.used(self) -> Size { @load(used_field) }
pub fn Image.count(self) -> Size { @load(count_field) }
pub fn Image.region_start(self) -> Int { entry(@buckets) }
pub fn Image.capacity(self) -> Int { @bytes.size - @region_start() }

fn entry(bucket: Int) -> Int { header_size + bucket * entry_size }

// Where a bucket's blocks would start if nothing were in their way.
pub fn Image.home(self, bucket: Int) -> Int { @region_start() + bucket * home_spacing }

pub fn Image.set_start(edit self, bucket: Int, start: Int) { @store(entry(bucket), start) }
