// The same as open_image.stet, with the line that the README gives for wiping all freed memory.
must wipe memory

import ./open_image

fn main() { open_image.run() }
