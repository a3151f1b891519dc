// What a caller's program may write, which has to keep building.
import pastless { Block, Blocks, NoRoomForBatch }
import ./device { device }

trait Measured { measure(self) -> Int }

// These wouldn't compile if pastless.stet only had an alias of the type.
Block is Measured {
  fn measure(self) -> Int { @contents.size }
}

Blocks is Measured {
  fn measure(self) -> Int { (copy self).count() }
}

NoRoomForBatch is Measured {
  fn measure(self) -> Int { @needed - @available }
}

test "a caller can give the package's types a trait of its own" {
  heap = device(124)
  expect heap.blocks().measure() == 5 and heap.blocks().first()?.measure() == 3
  expect NoRoomForBatch { needed: 88, available: 87 }.measure() == 1
}
