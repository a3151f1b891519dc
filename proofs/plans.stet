// Lemmas that tie a plan's totals, which go by its actions, to the blocks before and after a batch.

import ../batch { Batch, Change }
import ../definition {
  Stored, blocks_of, count_added, count_changed, count_removed, is_canonical, left_by, lookup,
  named, total_footprint, untouched,
}
import ../plan { Action, Plan }
import ./changes as change_lemmas
import ./requests { bucket_in }
import ./sieves
import ./totals { just, with_name }

// The footprint of this block, or 0 if there are no contents.
pub spec fn size_of(name: [u8], contents: List<u8>?) -> Int {
  if contents is some(value) { 8 + name.size + value.size } else { 0 }
}

// What a batch leaves under a name.
pub spec fn outcome(image: [u8], batch: Batch, name: [u8]) -> List<u8>? {
  if batch.is_touched(name) { batch.stored(name) } else { lookup(image, name) }
}

pub spec fn is_action(action: Action, image: [u8], batch: Batch) -> Bool {
  batch.named.has(action.name)
    and action.stored() == batch.stored(action.name)
    and action.bucket == bucket_in(image, action.name)
    and action.old_size == size_of(action.name, lookup(image, action.name))
    and action.new_size == size_of(action.name, action.stored())
}

// There's one action for each name that the batch gives, in any order.
pub spec fn are_actions(actions: [Action], image: [u8], batch: Batch) -> Bool {
  opaque

  (every action in actions { is_action(action, image, batch) }) and every name: List<u8> {
    actions.count(action => action.name == name) == if batch.named.has(name) { 1 } else { 0 }
  }
}

// Each name is one that code could hold, so what's known of every `List<u8>` applies to it.
pub spec fn have_real_names(blocks: [Stored]) -> Bool {
  every block in blocks { block.name.size <= 1 << 48 }
}

// These are the blocks that the batch leaves, in any order.
pub spec fn are_left(blocks: [Stored], image: [u8], batch: Batch) -> Bool {
  opaque

  have_real_names(blocks) and every name: List<u8> {
    with_name(blocks, name) == just(name, outcome(image, batch, name))
  }
}

pub proof fn held_names_are_real(image: [u8]) {
  require is_canonical(image)
  claim have_real_names(blocks_of(image))

  totals.header_adds_up(image)
  prove every block in blocks_of(image) { block.footprint() <= total_footprint(blocks_of(image)) }
}

proof fn left_names_are_real(changes: [Change], blocks: [Stored]) {
  require have_real_names(blocks)
  decreases changes.size
  claim have_real_names(left_by(changes, blocks))

  if changes.size > 0 {
    change = changes[0]
    kept = blocks.filter(block => not definition.touches(change, block.name))
    stored = if change is :store(name, contents) { [Stored { name, contents }] } else { [] }
    left_names_are_real(changes[1..], kept + stored)
  }
}

pub proof fn changes_leave(image: [u8], batch: Batch, changes: [Change]) {
  require is_canonical(image), batch.means(changes)
  claim are_left(left_by(changes, blocks_of(image)), image, batch)

  held_names_are_real(image)
  left_names_are_real(changes, blocks_of(image))
  prove every name: List<u8> {
    with_name(left_by(changes, blocks_of(image)), name) == just(name, outcome(image, batch, name))
  } by {
    change_lemmas.last_one_wins(changes, blocks_of(image), name)
    totals.listed_once(image, name)
  }
}

pub proof fn named_is_first(blocks: [Stored], name: [u8], contents: List<u8>?) {
  require with_name(blocks, name) == just(name, contents)
  claim named(blocks, name) == contents
}

proof fn counted_by_name(blocks: [Stored], block: Stored) {
  claim blocks.count_of(block) == with_name(blocks, block.name).count_of(block)
}

pub proof fn same_blocks(a: [Stored], b: [Stored]) {
  require have_real_names(a), have_real_names(b)
  require every name: List<u8> { with_name(a, name) == with_name(b, name) }
  claim is_permutation(a, b)

  prove every block in a + b { a.count_of(block) == b.count_of(block) } by {
    counted_by_name(a, block)
  }
}

// One total is the sum of two others, if that's so item by item.
pub proof fn splits<T: Exact>(
  items: [T],
  whole: fn(T) -> Int,
  one: fn(T) -> Int,
  other: fn(T) -> Int,
) {
  require every item in items { whole(item) == one(item) + other(item) }
  decreases items.size
  claim items.sum(whole) == items.sum(one) + items.sum(other)

  if items.size > 0 { splits(items[1..], whole, one, other) }
}

proof fn one_block(block: Stored, actions: [Action], weight: fn(Stored) -> Int) {
  decreases actions.size
  claim actions.sum(action => if block.name == action.name { weight(block) } else { 0 })
    == actions.count(action => action.name == block.name) * weight(block)

  if actions.size > 0 { one_block(block, actions[1..], weight) }
}

// A total over the blocks that a batch names can be added up action by action.
proof fn by_actions(
  blocks: [Stored],
  actions: [Action],
  image: [u8],
  batch: Batch,
  weight: fn(Stored) -> Int,
) {
  require have_real_names(blocks), are_actions(actions, image, batch)
  decreases blocks.size
  claim blocks.sum(block => if batch.named.has(block.name) { weight(block) } else { 0 })
    == actions.sum(action => with_name(blocks, action.name).sum(weight))

  if blocks.size > 0 {
    first = blocks[0]
    rest = blocks[1..]
    by_actions(rest, actions, image, batch, weight)
    one_block(first, actions, weight)
    prove actions.count(action => action.name == first.name)
      == if batch.named.has(first.name) { 1 } else { 0 }

    splits(
      actions,
      action => with_name(blocks, action.name).sum(weight),
      action => with_name(rest, action.name).sum(weight),
      action => if first.name == action.name { weight(first) } else { 0 },
    )
  }
}

// The weight of a block, or 0 if there are no contents.
pub spec fn weigh(name: [u8], contents: List<u8>?, weight: fn(Stored) -> Int) -> Int {
  if contents is some(value) { weight(Stored { name, contents: value }) } else { 0 }
}

// Any total over the blocks beforehand is that of the untouched, the swept and the named.
pub proof fn held_adds_up(image: [u8], batch: Batch, actions: [Action], weight: fn(Stored) -> Int) {
  require is_canonical(image), are_actions(actions, image, batch)
  claim blocks_of(image).sum(weight)
    == blocks_of(image).sum(block => if batch.is_touched(block.name) { 0 } else { weight(block) })
      + blocks_of(image).sum(block => if batch.is_swept(block.name) { weight(block) } else { 0 })
      + actions.sum(action => weigh(action.name, lookup(image, action.name), weight))

  held_names_are_real(image)
  by_actions(blocks_of(image), actions, image, batch, weight)
  prove every action in actions {
    with_name(blocks_of(image), action.name).sum(weight)
      == weigh(action.name, lookup(image, action.name), weight)
  } by {
    totals.listed_once(image, action.name)
  }
}

proof fn untouched_are_left(left: [Stored], image: [u8], batch: Batch) {
  require is_canonical(image), are_left(left, image, batch)
  claim is_permutation(
    left.filter(block => not batch.named.has(block.name)),
    blocks_of(image).filter(block => not batch.is_touched(block.name)),
  )

  unnamed = left.filter(block => not batch.named.has(block.name))
  kept = blocks_of(image).filter(block => not batch.is_touched(block.name))
  held_names_are_real(image)
  prove every name: List<u8> { with_name(unnamed, name) == with_name(kept, name) } by {
    change_lemmas.kept_by_name(left, other => not batch.named.has(other), name)
    change_lemmas.kept_by_name(blocks_of(image), other => not batch.is_touched(other), name)
    totals.listed_once(image, name)
  }

  same_blocks(unnamed, kept)
}

// And any total over the blocks afterward is that of the untouched and the named.
pub proof fn left_adds_up(
  left: [Stored],
  image: [u8],
  batch: Batch,
  actions: [Action],
  weight: fn(Stored) -> Int,
) {
  require is_canonical(image), are_actions(actions, image, batch), are_left(left, image, batch)
  claim left.sum(weight)
    == blocks_of(image).sum(block => if batch.is_touched(block.name) { 0 } else { weight(block) })
      + actions.sum(action => weigh(action.name, action.stored(), weight))

  by_actions(left, actions, image, batch, weight)
  untouched_are_left(left, image, batch)
  unnamed = left.filter(block => not batch.named.has(block.name))
  kept = blocks_of(image).filter(block => not batch.is_touched(block.name))
  permutation_sum(unnamed, kept, weight)
  prove unnamed.sum(weight)
    == left.sum(block => if batch.named.has(block.name) { 0 } else { weight(block) })
  prove kept.sum(weight)
    == blocks_of(image).sum(block => if batch.is_touched(block.name) { 0 } else { weight(block) })
  prove every action in actions {
    with_name(left, action.name).sum(weight) == weigh(action.name, action.stored(), weight)
  } by {
    prove is_action(action, image, batch)
    prove with_name(left, action.name) == just(action.name, action.stored())
  }

  sum_same(
    actions,
    action => with_name(left, action.name).sum(weight),
    action => weigh(action.name, action.stored(), weight),
  )
  splits(
    left,
    weight,
    block => if batch.named.has(block.name) { 0 } else { weight(block) },
    block => if batch.named.has(block.name) { weight(block) } else { 0 },
  )
}

// The plan has its actions, and the totals for them alone.
pub spec fn has_actions(plan: Plan, image: [u8], batch: Batch) -> Bool {
  are_actions(plan.actions, image, batch)
    and plan.needed == plan.actions.sum(action => action.new_size)
    and plan.added == plan.actions.count(action => action.old_size == 0 and action.new_size > 0)
    and plan.changed == plan.actions.count(
      action => action.old_size > 0
        and action.new_size > 0
        and action.stored() != lookup(image, action.name)
    )
}

pub spec fn swept_size(blocks: [Stored], batch: Batch) -> Int {
  blocks.sum(block => if batch.is_swept(block.name) { block.footprint() } else { 0 })
}

pub proof fn swept_are_dropped(image: [u8], batch: Batch) {
  spec swept = sieves.dropped_between(image, batch, 0, definition.directory(image).buckets())
  claim total_footprint(swept) == swept_size(blocks_of(image), batch)
  claim swept.size == blocks_of(image).count(block => batch.is_swept(block.name))

  sieves.dropped_to_end(image, batch, 0)
  prove swept == blocks_of(image).filter(block => batch.is_swept(block.name))
}

// What it frees and removes also counts the swept ones among these blocks.
pub spec fn has_swept(plan: Plan, blocks: [Stored], batch: Batch) -> Bool {
  plan.freed == plan.actions.sum(action => action.old_size) + swept_size(blocks, batch)
    and plan.removed
      == plan.actions.count(action => action.old_size > 0 and action.new_size == 0)
        + blocks.count(block => batch.is_swept(block.name))
}

pub spec fn is_plan(plan: Plan, image: [u8], batch: Batch) -> Bool {
  has_actions(plan, image, batch) and has_swept(plan, blocks_of(image), batch)
}

pub proof fn sizes_are_right(plan: Plan, image: [u8], batch: Batch, changes: [Change]) {
  spec held = blocks_of(image)

  require is_canonical(image), batch.means(changes), is_plan(plan, image, batch)

  claim total_footprint(held) == total_footprint(untouched(held, changes)) + plan.freed
  claim total_footprint(left_by(changes, held))
    == total_footprint(untouched(held, changes)) + plan.needed

  blocks = blocks_of(image)
  held_names_are_real(image)
  changes_leave(image, batch, changes)
  held_adds_up(image, batch, plan.actions, block => block.footprint())
  left_adds_up(left_by(changes, blocks), image, batch, plan.actions, block => block.footprint())
  prove every block in blocks {
    batch.is_touched(block.name) == definition.is_touched(changes, block.name)
  }

  prove total_footprint(untouched(blocks, changes))
    == blocks.sum(block => if batch.is_touched(block.name) { 0 } else { block.footprint() })
  prove every action in plan.actions { is_action(action, image, batch) }
  prove plan.actions.sum(action => action.old_size) == plan.actions.sum(
    action => weigh(action.name, lookup(image, action.name), block => block.footprint())
  )
  prove plan.needed
    == plan.actions.sum(action => weigh(action.name, action.stored(), block => block.footprint()))
}

pub proof fn finds_held(image: [u8]) {
  require is_canonical(image)
  claim every name: List<u8> { named(blocks_of(image), name) == lookup(image, name) } by {
    named_is_first(blocks_of(image), name, lookup(image, name))
  }

  claim every block in blocks_of(image) { lookup(image, block.name) == block.contents } by {
    totals.listed_once(image, block.name)
  }
}

pub proof fn finds_left(left: [Stored], image: [u8], batch: Batch) {
  require are_left(left, image, batch)
  claim every name: List<u8> { named(left, name) == outcome(image, batch, name) }
}

pub proof fn added_is_right(plan: Plan, left: [Stored], image: [u8], batch: Batch) {
  require is_canonical(image), are_left(left, image, batch), is_plan(plan, image, batch)
  claim plan.added == count_added(blocks_of(image), left)

  held = blocks_of(image)
  finds_held(image)
  left_adds_up(left, image, batch, plan.actions, block => if named(held, block.name) is none {
    1
  } else {
    0
  })

  prove every block in held { named(held, block.name) == block.contents }
  prove every action in plan.actions {
    is_action(action, image, batch) and named(held, action.name) == lookup(image, action.name)
  }

  prove every action in plan.actions {
    (named(held, action.name) is none) == (action.old_size == 0)
      and (action.stored() is none) == (action.new_size == 0)
      and action.new_size >= 0
  }

  prove plan.added
    == plan.actions.sum(
      action => weigh(action.name, action.stored(), block => if named(held, block.name) is none {
        1
      } else {
        0
      })
    )
}

pub proof fn changed_is_right(plan: Plan, left: [Stored], image: [u8], batch: Batch) {
  require is_canonical(image), are_left(left, image, batch), is_plan(plan, image, batch)
  claim plan.changed == count_changed(blocks_of(image), left)

  held = blocks_of(image)
  held_names_are_real(image)
  finds_held(image)
  left_adds_up(
    left,
    image,
    batch,
    plan.actions,
    block => if named(held, block.name) is some(was) and was != block.contents { 1 } else { 0 },
  )
  prove every block in held { named(held, block.name) == block.contents }
  prove every action in plan.actions {
    is_action(action, image, batch) and named(held, action.name) == lookup(image, action.name)
  }

  prove held.sum(block => if batch.is_touched(block.name) {
    0
  } else if named(held, block.name) is some(was) and was != block.contents {
    1
  } else {
    0
  }) == 0

  prove plan.changed
    == plan.actions.sum(
      action => weigh(
        action.name,
        action.stored(),
        block => if named(held, block.name) is some(was) and was != block.contents { 1 } else { 0 },
      )
    )
  prove count_changed(held, left)
    == left.sum(block => if named(held, block.name) is some(was) and was != block.contents {
      1
    } else {
      0
    })
}

pub proof fn removed_is_right(plan: Plan, left: [Stored], image: [u8], batch: Batch) {
  require is_canonical(image), are_left(left, image, batch), is_plan(plan, image, batch)
  claim plan.removed == count_removed(blocks_of(image), left)

  held = blocks_of(image)
  held_names_are_real(image)
  finds_held(image)
  finds_left(left, image, batch)
  held_adds_up(image, batch, plan.actions, block => if named(left, block.name) is none {
    1
  } else {
    0
  })

  prove every block in held { named(left, block.name) == outcome(image, batch, block.name) }
  prove every block in held {
    batch.is_touched(block.name) or named(left, block.name) is not none
  }

  prove every block in held {
    not batch.is_swept(block.name) or named(left, block.name) is none
  }

  prove every action in plan.actions {
    is_action(action, image, batch) and named(left, action.name) == action.stored()
  }

  prove held.sum(block => if batch.is_touched(block.name) {
    0
  } else if named(left, block.name) is none {
    1
  } else {
    0
  }) == 0

  prove held.sum(block => if batch.is_swept(block.name) {
    if named(left, block.name) is none { 1 } else { 0 }
  } else {
    0
  }) == held.count(block => batch.is_swept(block.name))

  prove plan.actions.count(action => action.old_size > 0 and action.new_size == 0)
    == plan.actions.sum(
      action => weigh(
        action.name,
        lookup(image, action.name),
        block => if named(left, block.name) is none { 1 } else { 0 },
      )
    )
  prove count_removed(held, left)
    == held.sum(block => if named(left, block.name) is none { 1 } else { 0 })
}
