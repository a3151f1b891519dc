// A heap of named blocks whose bytes depend only on what it holds now. Its image shows neither the
// order in which the blocks were stored, nor anything that was removed or overwritten.

pub module

import ./format { Image }

// From 24 bytes to 4 GiB less one, which are the limits of the format.
pub type ImageSize = format.ImageSize

pub type Heap { memory: Image }

// Makes an empty heap whose image has exactly this many bytes. It never grows.
pub fn Heap.new(size: ImageSize) -> Heap { Heap { memory: Image.new(size) } }

// The heap's whole state, to save or export.
pub fn Heap.image(self) -> [u8] { @memory.bytes }

// The number of blocks.
pub fn Heap.count(self) -> Size { @memory.count() }

// The bytes that blocks can take up, which is about 94% of the image.
pub fn Heap.capacity(self) -> Size { @memory.capacity() }

// The part of the capacity that's free. All of it can go to a single block.
pub fn Heap.room(self) -> Size { @capacity() - @memory.used() }
