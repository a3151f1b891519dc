# pastless
A heap of named blocks whose bytes depend only on what it holds now. Two heaps of one size with the same names and contents are identical byte for byte, so a device can export its settings memory without showing what was removed, or the order in which things were stored.

Add it to a program with `stet add PATH/TO/pastless local/pastless`, and then:

```stet
import local/pastless { Heap }

fn main() {
  var settings = Heap.new(4096)
  _ = settings.put("owner", "Jo Smith")
  _ = settings.put("wifi", "Corner Cafe")
  if settings.remove("owner") is some(moved) { Console.print("moved {moved} bytes") }

  var other = Heap.new(4096)
  _ = other.put("wifi", "Corner Cafe")
  Console.print("identical: {settings.image() == other.image()}")

  restored = Heap.open(settings.image())
  if restored.get("wifi") is some(value) { Console.print(value.utf8_lossy()) }
}
```

demo/main.stet is a longer example, which shows the bytes as they change. Build it with `stet build demo/main.stet -o tmp/demo`.

| Call | What it does |
|-|-|
| `Heap.new(size)` | Makes an empty heap whose image has that many bytes, from 24 to 4 GiB less one. |
| `put(name, contents)` | Stores or replaces a block, and returns the bytes moved. It fails with `NoRoom` if it doesn't fit. |
| `remove(name)` | Removes and wipes a block, and returns the bytes moved, or none if it wasn't there. |
| `get(name)`, `has(name)` | Look a block up. `get` doesn't copy the contents, and lets you edit them in place. |
| `blocks()`, `count()` | List the blocks in order of priority, and count them. |
| `capacity()`, `room()` | The bytes that blocks can take up (about 94% of the image, or less of a tiny one), and those that are free. |
| `footprint(name, contents)` | What a block takes up: its name, its contents and 8 bytes. |
| `image()`, `into_image()` | Borrow the heap's whole state as bytes, or take it. |
| `Heap.open(image)` | Loads an image. It fails with `BadImage` unless that's the one image that its blocks allow. |

Names and contents are any bytes, and may be empty. A set of blocks fits exactly when its footprints add up to no more than the capacity. "Bytes moved" is the total footprint of the *other* blocks that changed place.

The promise is about the image. There's no checksum or encryption, and old copies that you or your storage keep, such as stale flash pages, still show the past. Stet makes such a copy for you, silently, if you use a list after giving it to `Heap.open`, or a heap after `into_image`. `stet check FILE NAME --copies` shows where. A heap that's dropped, or an image that `Heap.open` refuses, is freed without being wiped.

## How it works
The hash of a name picks one of the homes that lie every 128 bytes through the region. Blocks are ranked by home and then by name. Each lies at its home, or straight after the block before it if that's further on, and those at the end back up if they'd fall off. A small directory says where each home's blocks start, so a lookup reads only those. format.stet describes the bytes, and layout.stet the moves.

## Speed
These are from bench/main.stet on one machine, with blocks of about 45 bytes. A change is a `put` or a `remove`.

| Full | Mean bytes moved (1 MiB, 256 MiB) | Lookup (1 MiB, 256 MiB) | Change (1 MiB, 256 MiB) |
|-|-|-|-|
| 25% | 20, 20 | 30 ns, 310 ns | 50 ns, 330 ns |
| 50% | 73, 74 | 40 ns, 270 ns | 70 ns, 330 ns |
| 75% | 330, 370 | 45 ns, 280 ns | 120 ns, 450 ns |
| 90% | 2,000, 2,500 | 50 ns, 330 ns | 260 ns, 850 ns |

Movement grows with the sizes of the blocks, and not with the heap. But it goes by the largest blocks that are held, and not by the one in the request. A very large block crowds those behind it, and a small request can move all of it. These are for small requests in a half-full 1 MiB heap that has one such block:

| Its share of the capacity | Mean bytes moved | Most |
|-|-|-|
| 1% | 190 | 19,000 |
| 10% | 7,600 | 160,000 |
| 25% | 28,000 | 330,000 |
| 50% | 70,000 | 490,000 |

In a nearly full heap, one change can move everything. The hash has no secret key, since equal heaps must be identical, so names that are chosen to share a home make requests slow and move many bytes, though never wrong.

## What's proved
These hold for every size of heap, every name and contents, and every history.

- **No past.** Two heaps of one size with the same names and contents are identical byte for byte. So nothing shows of a block that was removed or overwritten, or of the order in which blocks were stored. Every byte of the region that's in no block is zero.
- **Blocks read back.** A new heap has no blocks. After `put`, `get` returns what was stored, and after `remove` it returns none. Neither changes what's under any other name. Overwriting a block's contents through `get` leaves the same image as storing them would.
- **What fits.** `put` is refused exactly when the new block and all the others that it would leave add up to more than `capacity()`, and its `NoRoom` gives the block's footprint and the room that those others leave. `remove` returns none only if there's no such block. In both cases, every byte is left as it was.
- **The totals.** `blocks()` lists each block that `get` finds, once, and no other. `count()` is their number, and `room()` is the capacity less their footprints.
- **The bytes moved.** `put` and `remove` return exactly the total footprint of the other blocks that now start somewhere else. That doesn't make it small.
- **What opens.** `Heap.open` accepts every heap's image, and gives back the same bytes and blocks. An image that it accepts is identical to that of any heap of its size with the same blocks, so nothing can hide in one. An image that it refuses really has the fault that's reported, at the byte that's named.
- **No panics.** No bytes can make `Heap.open` panic or loop forever, and no name or contents can make `put` or `remove` do so. Nor can looking up, counting or listing blocks panic.
- **No copies.** `put`, `remove`, `Heap.open` and `into_image` never allocate memory, so they leave no copy of a block in memory that's been freed. No request changes the image's size.

The claims are in pastless.stet, and those that compare two heaps are in proved.stet. definition.stet says what they mean by an image and its blocks, verify.stet what they mean by each fault, and proofs/ has the lemmas. `stet prove` checks them all.

The proofs stop at the image. They say nothing of copies that a caller keeps, of what's left in registers or on the stack, or of how long a request takes. They rely on the claims of Stet's own libraries, including its XXH64.

## What's only tested
- That little moves on average at moderate fullness, with blocks of up to 2 KB. Beside a very large block that isn't so, as the second table shows.
- That the built code works on the largest image, up to its last byte, and that small requests are still quick there.

As a check on the definitions themselves, the heap is also compared with a plain version that lays its blocks out from nothing, after each of thousands of requests. That includes 64 KiB heaps with certificates among their settings, a block that takes all the room in 256 KiB, very long names, and hundreds of names with one home.

## What's checked at run time
`Heap.new` panics if its size is out of range, and `Heap.open` checks the whole of each image that it's given. The built code also keeps some checks on its offsets, which the proofs show can't fail.
