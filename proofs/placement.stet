// Lemmas about where the layout rule puts the buckets.

import ../definition { Directory, total_from }

pub proof fn total_step(sizes: [Int], bucket: Int) {
  claim total_from(sizes, bucket)
    == if 0 <= bucket < sizes.size { sizes[bucket] + total_from(sizes, bucket + 1) } else { 0 }
}

pub proof fn total_is_positive(sizes: [Int], bucket: Int) {
  require every size in sizes { size >= 0 }
  decreases sizes.size - bucket
  claim total_from(sizes, bucket) >= 0

  total_step(sizes, bucket)
  if 0 <= bucket < sizes.size { total_is_positive(sizes, bucket + 1) }
}
