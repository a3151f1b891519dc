// Makes or opens an image for test/refused_images.py, which searches this program's memory.
import io
import pastless { Heap }

// The script looks while this waits.
fn pause(message: Str) {
  Console.print(message)
  _ = io.read_stdin_line(80)
}

// The file has every bit flipped, so the list that's handed over is the only copy of the image.
fn open(path: Path) {
  var image = io.read(path)
  for edit byte in image { byte = ~byte }
  pause("held")
  _ = Heap.open(image) catch fault {
    pause("{fault}")
    return
  }

  pause("loaded")
}

fn make(path: Path, size: Int, name: Str, contents: Str) {
  var heap = Heap.new(size)
  _ = heap.put(name, contents)
  io.save(path, heap.image(), durable: false)
}

pub fn run() {
  match Env.args() {
    [path] => open("{path}")
    [path, size, name, contents] =>
      make("{path}", size.to_int() else panic("bad size"), name, contents)
    else => panic("it takes a path, and to make an image, a size, a name and contents")
  }
}

fn main() { run() }
