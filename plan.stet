// Compares a batch with an image, to learn what it would do there before anything is written.

import ./batch { Batch }
import ./format { Image, block_header_size }

// What happens to one of the names that a batch gives. A size is a footprint, or 0 for no block.
pub data Edit { name: [u8], contents: [u8]?, bucket: Int, old_size: Int, new_size: Int }

pub fn Edit.growth(self) -> Int { @new_size - @old_size }

pub data Plan {
  edits: List<Edit> = [],
  added: Int = 0,
  changed: Int = 0,
  removed: Int = 0,

  // The footprints of the blocks that the batch touches, before it and after it.
  freed: Int = 0,
  needed: Int = 0,
}

pub fn Plan.new(image: Image, batch: Batch) -> Plan {
  from batch

  var plan = Plan {}
  for name, contents in batch.named {
    bucket = image.bucket_of(name)
    place = image.search(bucket, name)
    var new_size = 0
    if contents is some(value) {
      new_size = block_header_size + name.size + value.size
      if place.size() == 0 {
        plan.added += 1
      } else if image.contents(place) != value {
        plan.changed += 1
      }
    } else if place.size() > 0 {
      plan.removed += 1
    }

    plan.freed += place.size()
    plan.needed += new_size
    plan.edits.push(Edit { name, contents, bucket, old_size: place.size(), new_size })
  }

  plan
}
