// Lemmas that tie a batch's count of bytes moved, which is made beforehand, to the image that the
// batch leaves.

import ../batch { Batch, Change }
import ../definition {
  Directory, Stored, belong_in, blocks_in, blocks_of, directory, is_canonical, is_whole, lookup,
  offset_of, total_footprint, total_from,
}
import ../plan { Action }
import ./applying { is_applied }
import ./images { blocks_at }
import ./plans { are_actions, is_action, weigh }
import ./requests { bucket_in }
import ./runs { block_at, block_end }
import ./search
import ./totals { blocks_from }
import ./windows { is_relaid, laid_out }

// With no limit, every name is ahead.
pub spec fn is_ahead(name: [u8], limit: List<u8>?) -> Bool {
  if limit is some(other) { name.less(other) } else { true }
}

spec fn size_ahead(block: Stored, limit: List<u8>?) -> Int {
  if is_ahead(block.name, limit) { block.footprint() } else { 0 }
}

// What the actions add to the part of a bucket that's ahead of a name.
pub spec fn growth_ahead(actions: [Action], bucket: Int, limit: List<u8>?) -> Int {
  opaque

  actions.sum(action => if action.bucket == bucket and is_ahead(action.name, limit) {
    action.new_size - action.old_size
  } else {
    0
  })
}

// What the prefixes take from it.
pub spec fn swept_ahead(blocks: [Stored], batch: Batch, limit: List<u8>?) -> Int {
  opaque

  claim result >= 0

  blocks.sum(block => if batch.is_swept(block.name) { size_ahead(block, limit) } else { 0 })
}

// A batch, the image that it's for, and its actions that change a block's size.
pub spec data Scenario { image: List<u8>, batch: Batch, resized: List<Action> }

pub spec fn Scenario.net_growth(self, bucket: Int, limit: List<u8>?) -> Int {
  growth_ahead(@resized, bucket, limit) - swept_ahead(blocks_at(@image, bucket), @batch, limit)
}

// The layout that the batch will leave.
pub spec fn Scenario.target(self) -> Directory {
  opaque

  claim result.buckets() == directory(@image).buckets()

  now = directory(@image)
  laid_out(
    now.low,
    now.high,
    range_list(0, now.buckets()).map(bucket => now.size(bucket) + @net_growth(bucket, none)),
  )
}

// The bytes that will move among these blocks of a bucket, if its start goes this far.
pub spec fn Scenario.moved_among(self, blocks: [Stored], bucket: Int, shift: Int) -> Int {
  opaque

  blocks.sum(
    block => if not @batch.is_touched(block.name) and shift + @net_growth(bucket, block.name) != 0 {
      block.footprint()
    } else {
      0
    }
  )
}

pub spec fn Scenario.moved_in(self, bucket: Int, start: Int) -> Int {
  @moved_among(blocks_at(@image, bucket), bucket, start - directory(@image).start(bucket))
}

// The bytes that will move in this bucket and all the later ones.
pub spec fn Scenario.moved_from(self, bucket: Int) -> Int {
  opaque

  decreases directory(@image).buckets() - bucket

  if bucket >= directory(@image).buckets() { return 0 }
  @moved_in(bucket, @target().start(bucket)) + @moved_from(bucket + 1)
}

pub spec fn sweeps_nothing(batch: Batch) -> Bool {
  opaque

  every name: List<u8> { not batch.is_matched(name) }
}

// The most that the actions add to this bucket and all the later ones.
pub spec fn most_from(actions: [Action], bucket: Int) -> Int {
  opaque

  claim result >= 0

  actions.sum(action => if action.bucket >= bucket {
    max(action.new_size - action.old_size, 0)
  } else {
    0
  })
}

pub proof fn one_bucket(scenario: Scenario, bucket: Int) {
  spec target = scenario.target()

  require 0 <= bucket < directory(scenario.image).buckets()

  claim target.size(bucket)
    == directory(scenario.image).size(bucket) + scenario.net_growth(bucket, none)
  claim total_from(target.sizes, bucket)
    == target.size(bucket) + total_from(target.sizes, bucket + 1)
  claim scenario.moved_from(bucket)
    == scenario.moved_in(bucket, target.start(bucket)) + scenario.moved_from(bucket + 1)
}

proof fn total_is_close(scenario: Scenario, bucket: Int) {
  require 0 <= bucket <= directory(scenario.image).buckets()
  decreases directory(scenario.image).buckets() - bucket
  claim total_from(scenario.target().sizes, bucket)
    <= total_from(directory(scenario.image).sizes, bucket) + most_from(scenario.resized, bucket)

  if bucket < directory(scenario.image).buckets() {
    one_bucket(scenario, bucket)
    total_is_close(scenario, bucket + 1)
  }
}

pub proof fn target_is_relaid(scenario: Scenario) {
  require is_canonical(scenario.image)
  claim is_relaid(directory(scenario.image), scenario.target(), most_from(scenario.resized, 0))

  now = directory(scenario.image)
  prove scenario.target() == laid_out(now.low, now.high, scenario.target().sizes)
  windows.is_laid_out(now.low, now.high, scenario.target().sizes)
  prove every k in 0..now.buckets() {
    total_from(scenario.target().sizes, k)
      <= total_from(now.sizes, k) + most_from(scenario.resized, 0)
  } by {
    total_is_close(scenario, k)
  }
}

// The batch changes the size of no block in these buckets.
pub spec fn Scenario.is_quiet(self, from: Int, to: Int) -> Bool {
  opaque

  sweeps_nothing(@batch)
    and every action in @resized { action.bucket < from or action.bucket >= to }
}

proof fn quiet_bucket(scenario: Scenario, from: Int, to: Int, bucket: Int, limit: List<u8>?) {
  require is_canonical(scenario.image),
    scenario.is_quiet(from, to),
    0 <= from <= bucket < to <= directory(scenario.image).buckets()
  claim scenario.net_growth(bucket, limit) == 0

  prove every block in blocks_at(scenario.image, bucket) {
    not scenario.batch.is_matched(block.name)
  }
}

pub proof fn sizes_stay(scenario: Scenario, from: Int, to: Int) {
  require is_canonical(scenario.image),
    scenario.is_quiet(from, to),
    0 <= from,
    to <= directory(scenario.image).buckets()
  claim every k in from..to {
    scenario.target().size(k) == directory(scenario.image).size(k)
  } by {
    quiet_bucket(scenario, from, to, k, none)
  }
}

pub proof fn nothing_moves(scenario: Scenario, from: Int, to: Int) {
  require is_canonical(scenario.image),
    scenario.is_quiet(from, to),
    0 <= from <= to <= directory(scenario.image).buckets()
  require every k in from..to {
    scenario.target().start(k) == directory(scenario.image).start(k)
  }

  decreases to - from
  claim scenario.moved_from(from) == scenario.moved_from(to)

  if from < to {
    prove every block in blocks_at(scenario.image, from) {
      scenario.net_growth(from, block.name) == 0
    } by {
      quiet_bucket(scenario, from, to, from, block.name)
    }

    nothing_moves(scenario, from + 1, to)
  }
}

pub proof fn all_is_quiet(scenario: Scenario) {
  require is_canonical(scenario.image), scenario.is_quiet(0, directory(scenario.image).buckets())
  claim scenario.moved_from(0) == 0

  now = directory(scenario.image)
  target_is_relaid(scenario)
  prove every k in 0..now.buckets() { scenario.target().start(k) == now.start(k) } by {
    windows.same_start(now, scenario.target(), k)
  }

  nothing_moves(scenario, 0, now.buckets())
}

// One step of a walk through a bucket's blocks, which has got as far as `at`.
pub proof fn next_block(scenario: Scenario, bucket: Int, at: Int, shift: Int) {
  spec image = scenario.image
  spec start = directory(image).start(bucket)
  spec next = block_end(image, at)
  spec block = block_at(image, at)
  spec done = blocks_in(definition.part(image, start, at))
  spec more = blocks_in(definition.part(image, start, next))

  require is_canonical(image), 0 <= bucket < directory(image).buckets()
  require start <= at < directory(image).end(bucket), is_whole(definition.part(image, start, at))

  claim 0 <= start
    and next <= directory(image).end(bucket) <= image.size
    and is_whole(definition.part(image, start, next))
  claim swept_ahead(blocks_at(image, bucket), scenario.batch, block.name)
    == swept_ahead(done, scenario.batch, none)
  claim swept_ahead(more, scenario.batch, none)
    == swept_ahead(done, scenario.batch, none)
      + if scenario.batch.is_swept(block.name) { next - at } else { 0 }
  claim scenario.moved_among(more, bucket, shift)
    == scenario.moved_among(done, bucket, shift)
      + if not scenario.batch.is_touched(block.name)
          and shift + scenario.net_growth(bucket, block.name) != 0 {
            next - at
          } else {
            0
          }

  bytes = scenario.image
  from = directory(bytes).start(bucket)
  end = directory(bytes).end(bucket)
  after = block_end(bytes, at)
  met = block_at(bytes, at)
  images.canonical_bucket(bytes, bucket)
  runs.next_block(bytes, from, at, end)
  only_earlier_are_ahead(
    blocks_in(bytes[from..at]),
    met,
    blocks_in(bytes[after..end]),
    scenario.batch,
    bucket,
    directory(bytes).buckets(),
  )
  one_more(scenario, blocks_in(bytes[from..at]), met, bucket, shift)
}

proof fn one_more(scenario: Scenario, done: [Stored], block: Stored, bucket: Int, shift: Int) {
  claim swept_ahead(done + [block], scenario.batch, none)
    == swept_ahead(done, scenario.batch, none)
      + if scenario.batch.is_swept(block.name) { block.footprint() } else { 0 }
  claim scenario.moved_among(done + [block], bucket, shift)
    == scenario.moved_among(done, bucket, shift)
      + if not scenario.batch.is_touched(block.name)
          and shift + scenario.net_growth(bucket, block.name) != 0 {
            block.footprint()
          } else {
            0
          }
}

proof fn only_earlier_are_ahead(
  done: [Stored],
  block: Stored,
  rest: [Stored],
  batch: Batch,
  bucket: Int,
  buckets: Int,
) {
  require belong_in(done + [block] + rest, bucket, buckets)
  claim swept_ahead(done + [block] + rest, batch, block.name) == swept_ahead(done, batch, none)

  search.first_is_least(block, rest, bucket, buckets)
  prove swept_ahead([block] + rest, batch, block.name) == 0
}

// A list in order of buckets has one bucket's actions together.
pub proof fn actions_are_together(
  actions: [Action],
  from: Int,
  to: Int,
  bucket: Int,
  limit: List<u8>?,
) {
  require 0 <= from <= to <= actions.size
  require every i in 0..actions.size { (actions[i].bucket == bucket) == (from <= i < to) }
  claim growth_ahead(actions, bucket, limit)
    == actions[from..to].sum(action => if is_ahead(action.name, limit) {
      action.new_size - action.old_size
    } else {
      0
    })
}

proof fn only_in_bucket(image: [u8], from: Int, bucket: Int, weight: fn(Stored) -> Int) {
  require is_canonical(image),
    0 <= from <= directory(image).buckets(),
    0 <= bucket < directory(image).buckets()
  decreases directory(image).buckets() - from
  claim blocks_from(image, from)
      .sum(block => if bucket_in(image, block.name) == bucket { weight(block) } else { 0 })
    == if from <= bucket { blocks_at(image, bucket).sum(weight) } else { 0 }

  if from < directory(image).buckets() {
    images.canonical_bucket(image, from)
    totals.next_bucket(image, from)
    only_in_bucket(image, from + 1, bucket, weight)
    prove every block in blocks_at(image, from) { bucket_in(image, block.name) == from }
  }
}

// The batch turned the scenario's image into this one, by these actions.
pub spec fn Scenario.led_to(self, after: [u8], actions: [Action]) -> Bool {
  is_canonical(@image)
    and is_canonical(after)
    and is_applied(@image, after, @batch)
    and are_actions(actions, @image, @batch)
    and is_permutation(@resized, actions.filter(action => action.new_size != action.old_size))
}

pub proof fn needed_covers(resized: [Action], actions: [Action], image: [u8], batch: Batch) {
  require are_actions(actions, image, batch),
    is_permutation(resized, actions.filter(action => action.new_size != action.old_size))
  claim most_from(resized, 0) <= actions.sum(action => action.new_size)
  claim every action in resized { 0 <= action.bucket < directory(image).buckets() }

  prove every action in actions {
    action.old_size >= 0
      and action.new_size >= 0
      and 0 <= action.bucket < directory(image).buckets()
  }
}

// The part of a bucket that's ahead of a name changes by just what was forecast.
proof fn growth_is_right(
  scenario: Scenario,
  after: [u8],
  actions: [Action],
  bucket: Int,
  limit: List<u8>?,
) {
  require scenario.led_to(after, actions), 0 <= bucket < directory(after).buckets()
  claim blocks_at(after, bucket).sum(block => size_ahead(block, limit))
    == blocks_at(scenario.image, bucket).sum(block => size_ahead(block, limit))
      + scenario.net_growth(bucket, limit)

  image = scenario.image
  batch = scenario.batch
  plans.left_adds_up(
    blocks_of(after),
    image,
    batch,
    actions,
    block => size_in(image, bucket, limit, block),
  )
  plans.held_adds_up(image, batch, actions, block => size_in(image, bucket, limit, block))
  bucket_adds_up(image, image, batch, bucket, limit)
  bucket_adds_up(after, image, batch, bucket, limit)
  actions_add_up(image, batch, actions, bucket, limit)
}

spec fn size_in(image: [u8], bucket: Int, limit: List<u8>?, block: Stored) -> Int {
  if bucket_in(image, block.name) == bucket { size_ahead(block, limit) } else { 0 }
}

proof fn bucket_adds_up(image: [u8], like: [u8], batch: Batch, bucket: Int, limit: List<u8>?) {
  require is_canonical(image), like.size == image.size, 0 <= bucket < directory(image).buckets()
  claim blocks_of(image).sum(block => size_in(like, bucket, limit, block))
    == blocks_at(image, bucket).sum(block => size_ahead(block, limit))
  claim blocks_of(image).sum(block => if batch.is_swept(block.name) {
    size_in(like, bucket, limit, block)
  } else {
    0
  }) == swept_ahead(blocks_at(image, bucket), batch, limit)

  prove blocks_from(image, 0) == blocks_of(image)
    and directory(like).buckets() == directory(image).buckets()

  only_in_bucket(image, 0, bucket, block => size_ahead(block, limit))
  only_in_bucket(image, 0, bucket, block => if batch.is_swept(block.name) {
    size_ahead(block, limit)
  } else {
    0
  })
}

proof fn actions_add_up(
  image: [u8],
  batch: Batch,
  actions: [Action],
  bucket: Int,
  limit: List<u8>?,
) {
  require are_actions(actions, image, batch)
  claim actions.sum(
    action => weigh(action.name, action.stored(), block => size_in(image, bucket, limit, block))
  )
    == actions.sum(
      action => weigh(
        action.name,
        lookup(image, action.name),
        block => size_in(image, bucket, limit, block),
      )
    ) + growth_ahead(actions, bucket, limit)

  prove every action in actions { is_action(action, image, batch) }
}

proof fn size_of_bucket(image: [u8], bucket: Int) {
  require is_canonical(image), 0 <= bucket < directory(image).buckets()
  claim directory(image).size(bucket)
    == blocks_at(image, bucket).sum(block => size_ahead(block, none))

  images.canonical_bucket(image, bucket)
  totals.run_adds_up(images.run(image, bucket))
}

proof fn offset_in_bucket(image: [u8], name: [u8]) {
  claim offset_of(image, name)
    == directory(image).start(bucket_in(image, name))
      + blocks_at(image, bucket_in(image, name)).sum(block => size_ahead(block, name))
}

proof fn target_is_right(scenario: Scenario, after: [u8], actions: [Action]) {
  require scenario.led_to(after, actions)
  claim every k in 0..directory(after).buckets() {
    directory(after).start(k) == scenario.target().start(k)
  }

  target_is_relaid(scenario)
  prove every k in 0..directory(after).buckets() {
    directory(after).sizes[k] == scenario.target().sizes[k]
  } by {
    growth_is_right(scenario, after, actions, k, none)
    size_of_bucket(after, k)
  }

  prove every k in 0..directory(after).buckets() {
    directory(after).start(k) == scenario.target().start(k)
  } by {
    windows.same_start(directory(after), scenario.target(), k)
  }
}

// The footprints of those of these blocks that the batch didn't touch, but put somewhere else.
pub spec fn really_moved(blocks: [Stored], before: [u8], after: [u8], batch: Batch) -> Int {
  opaque

  blocks.sum(
    block => if not batch.is_touched(block.name)
        and offset_of(after, block.name) != offset_of(before, block.name) {
      block.footprint()
    } else {
      0
    }
  )
}

proof fn bucket_is_right(scenario: Scenario, after: [u8], actions: [Action], bucket: Int) {
  require scenario.led_to(after, actions), 0 <= bucket < directory(after).buckets()
  claim scenario.moved_in(bucket, directory(after).start(bucket))
    == really_moved(blocks_at(scenario.image, bucket), scenario.image, after, scenario.batch)

  image = scenario.image
  shift = directory(after).start(bucket) - directory(image).start(bucket)
  images.canonical_bucket(image, bucket)
  prove every block in blocks_at(image, bucket) {
    offset_of(after, block.name)
      == offset_of(image, block.name) + shift + scenario.net_growth(bucket, block.name)
  } by {
    prove bucket_in(image, block.name) == bucket and bucket_in(after, block.name) == bucket
    offset_in_bucket(image, block.name)
    offset_in_bucket(after, block.name)
    growth_is_right(scenario, after, actions, bucket, block.name)
  }
}

pub proof fn count_is_right(scenario: Scenario, after: [u8], actions: [Action], bucket: Int) {
  require scenario.led_to(after, actions), 0 <= bucket <= directory(scenario.image).buckets()
  decreases directory(scenario.image).buckets() - bucket
  claim scenario.moved_from(bucket)
    == really_moved(blocks_from(scenario.image, bucket), scenario.image, after, scenario.batch)

  if bucket < directory(scenario.image).buckets() {
    target_is_right(scenario, after, actions)
    bucket_is_right(scenario, after, actions, bucket)
    totals.next_bucket(scenario.image, bucket)
    count_is_right(scenario, after, actions, bucket + 1)
  }
}

pub proof fn by_changes(before: [u8], after: [u8], batch: Batch, changes: [Change]) {
  require is_canonical(before), batch.means(changes)
  claim really_moved(blocks_of(before), before, after, batch) == total_footprint(
    definition.displaced(definition.untouched(blocks_of(before), changes), before, after)
  )

  plans.held_names_are_real(before)
}
