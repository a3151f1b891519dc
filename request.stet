// Stores or removes one block, at the place that `Image.search` found for its name. Both functions
// are inline, since the call would add about 2% to a small request.

import ./definition { blocks_of, bytes_moved, is_canonical }
import ./format { Extent, Image, block_header_size }
import ./layout
import ./proofs/requests { bucket_in, is_update }
import ./proofs/search { is_spot }
import ./proofs/totals
import ./proofs/writes

// The block has to fit. Returns how many bytes of other blocks moved.
pub inline fn store(
  edit image: Image,
  bucket: Int,
  place: Extent,
  name: [u8],
  contents: [u8],
) -> Size {
  spec before = old image.bytes
  spec growth = 8 + name.size + contents.size - (place.end - place.start)
  proved require is_canonical(image.bytes) and bucket == bucket_in(image.bytes, name)
  proved require is_spot(image.bytes, name, place.start, place.end)
  proved require image.used() + growth <= image.capacity()
  claim is_update(before, image.bytes, name, contents)
  claim image.used() == (old image).used() + growth
  claim result == bytes_moved(blocks_of(before), before, image.bytes, name)
  claim never panics
  claim terminates

  proof totals.header_adds_up(before)
  proof requests.spot_is_place(before, name, place.start, place.end)
  size = block_header_size + name.size + contents.size
  used = image.used() - place.size() + size
  count = image.count() + Int(place.size() == 0)
  (start, moved) = layout.resize(edit image, bucket, place, size)
  spec resized = image.bytes
  proof requests.resized_in_region(before, resized, bucket, place.start, place.end, start, size)
  image.write_block(start, name, contents)
  spec written = image.bytes
  proof writes.directory_is_kept(resized, written, start, start + size)
  proof requests.filled(before, resized, written, bucket, place.start, place.end, start, size)
  image.set_totals(used, count)
  proof requests.updated(
    before, written, image.bytes, name, place.start, place.end, start, size, contents,
  )
  moved
}

// The block has to be there. Returns how many bytes of other blocks moved.
pub inline fn remove(
  edit image: Image,
  bucket: Int,
  place: Extent,
  name: ProofOnly<List<u8>>,
) -> Size {
  spec before = old image.bytes
  proved require is_canonical(image.bytes) and bucket == bucket_in(image.bytes, name)
  proved require is_spot(image.bytes, name, place.start, place.end) and place.start < place.end
  claim is_update(before, image.bytes, name, none)
  claim image.used() == (old image).used() - (place.end - place.start)
  claim result == bytes_moved(blocks_of(before), before, image.bytes, name)
  claim never panics
  claim terminates

  proof totals.header_adds_up(before)
  proof requests.spot_is_place(before, name, place.start, place.end)
  used = image.used() - place.size()
  count = image.count() - 1
  (_start, moved) = layout.resize(edit image, bucket, place, 0)
  spec resized = image.bytes
  image.set_totals(used, count)
  proof requests.updated(
    before,
    resized,
    image.bytes,
    name,
    place.start,
    place.end,
    _start,
    0,
    none,
  )
  moved
}
