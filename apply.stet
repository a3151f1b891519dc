// Writes a batch that has been planned: its prefixes in one sweep, and then one name at a time.

import ./batch { Batch }
import ./definition { blocks_of, is_canonical }
import ./format { Image }
import ./plan { Action, Plan }
import ./proofs/applying { has_made, is_applied, is_by_growth, total_growth }
import ./proofs/plans { are_actions, is_plan, swept_size }
import ./proofs/totals
import ./request
import ./sweep

pub fn carry_out(edit image: Image, batch: Batch, take plan: Plan) {
  proved require is_canonical(image.bytes) and is_plan(plan, image.bytes, batch)
  proved require plan.needed <= image.capacity() - image.used() + plan.freed
  claim is_canonical(image.bytes) and is_applied(old image.bytes, image.bytes, batch)

  // All that shrinks goes before all that grows, so the heap is never fuller than at the start or
  // the end. Large blocks go out first and come in last, so that small ones don't keep moving them.
  plan.actions.sort_by_int(action => action.growth())
  write(edit image, batch, plan.actions)
}

fn write(edit image: Image, batch: Batch, actions: [Action]) {
  spec before = old image.bytes
  proved require is_canonical(image.bytes)
  proved require are_actions(actions, image.bytes, batch) and is_by_growth(actions)
  proved require total_growth(actions)
    <= image.capacity() - image.used() + swept_size(blocks_of(image.bytes), batch)
  claim is_canonical(image.bytes) and is_applied(before, image.bytes, batch)

  // So once a batch has begun to write, nothing can stop it partway.
  claim never allocates
  claim never panics
  claim terminates

  proof totals.header_adds_up(before)
  if batch.has_prefix() {
    sweep.remove_matches(edit image, batch)
    proof applying.by_name(before, image.bytes, batch)
  }

  proof totals.header_adds_up(image.bytes)
  proof applying.sweep_frees(before, image.bytes, batch)
  for at, action in actions {
    // The earlier actions have been made, and there's room for the rest.
    invariant has_made(before, image.bytes, batch, actions[..at])
    invariant total_growth(actions[at..]) <= image.capacity() - image.used()

    spec was = image.bytes
    proof totals.header_adds_up(was)
    proof applying.next_action(before, was, batch, actions, at)
    place = image.search(action.bucket, action.name)
    if action.contents is some(contents) {
      _ = request.store(edit image, action.bucket, place, action.name, contents)
    } else if place.size() > 0 {
      _ = request.remove(edit image, action.bucket, place, proof_only(action.name))
    }

    proof applying.one_is_made(before, was, image.bytes, batch, actions, at)
  }
}
