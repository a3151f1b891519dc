// Lemmas about the numbers in an image.

import ../definition { word }

pub proof fn loads_word(bytes: [u8], at: Int) {
  require 0 <= at, at + 4 <= bytes.size
  claim bytes.load_le32(at) == word(bytes, at)
}

// A number depends only on its own four bytes.
pub proof fn same_word(a: [u8], i: Int, b: [u8], j: Int) {
  require 0 <= i, i + 4 <= a.size, 0 <= j, j + 4 <= b.size
  claim (word(a, i) == word(b, j))
    == (a[i] == b[j] and a[i + 1] == b[j + 1] and a[i + 2] == b[j + 2] and a[i + 3] == b[j + 3])
}

// Only the bytes in this range may differ.
pub spec fn same_outside(a: [u8], b: [u8], start: Int, end: Int) -> Bool {
  a.size == b.size and every at in 0..a.size { start <= at < end or a[at] == b[at] }
}
