// The device that the cases worked out by hand start from. This isn't a .tests file, so that
// test/readme.py can build it into a program.
import pastless { Heap }

pub fn device(size: Int) -> Heap {
  var heap = Heap.new(size)
  _ = heap.put("host", "gw1")
  _ = heap.put("tz", "UTC")
  _ = heap.put("vpn", "on")
  _ = heap.put("vpn/key", "SECRET")
  _ = heap.put("wifi/pass", "hunter2")
  heap
}
