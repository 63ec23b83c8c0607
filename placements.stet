// Says where the items of a list that's matched by identity came from, and where they went.

import ./paths { Step }
import ./staying { choose_staying }
import ./trees { Parts }

// The positions of an item that was added, removed or moved. A side is none if it isn't there.
internal data Placement {
  before: Size?,
  after: Size?,
  follows: Step? = none,  // The nearest staying item before it in the new list, if there is one.
}

// Returns a placement for each item that doesn't stay and isn't skipped.
internal fn between(olds: Parts, news: Parts, skipped: Set<Step>) -> Map<Step, Placement> {
  staying = staying_items(olds, news, skipped)
  var placed = Map<Step, Placement>(), follows: Step? = none
  for after in 0..news.size {
    step = news.key_at(after)
    if staying.has(step) {
      follows = step
    } else if not skipped.has(step) {
      placed[step] = Placement { before: olds.position(step), after, follows }
    }
  }

  for step, _ in olds {
    if not news.has(step) and not skipped.has(step) {
      placed[step] = Placement { before: olds.position(step), after: none }
    }
  }

  placed
}

fn staying_items(olds: Parts, news: Parts, skipped: Set<Step>) -> Set<Step> {
  old_order = paired(olds, news, skipped)
  new_order = paired(news, olds, skipped)
  stays = choose_staying(old_order.keys().map(step => new_order[step]))
  Set.of(old_order.keys().filter(step => stays[old_order[step]]))
}

// Returns the rank of each unskipped item that the other list has too.
fn paired(items: Parts, others: Parts, skipped: Set<Step>) -> Map<Step, Size> {
  var ranks = Map<Step, Size>()
  for step, _ in items {
    if others.has(step) and not skipped.has(step) { ranks.put(step, ranks.size) }
  }

  ranks
}

// Sorts items that are each in the old list or placed. One that's placed in the new list goes right
// after the item that it follows, and the others keep their old order.
internal fn in_order(
  steps: [Step],
  old_order: Set<Step>,
  placed: Map<Step, Placement>,
) -> List<Step> {
  steps.sorted_by(step => spot(step, old_order, placed))
}

// The old position that an item goes at or after, which is -1 for the front. Then its turn among
// those that go there, which is -1 for the one that's there already.
fn spot(step: Step, old_order: Set<Step>, placed: Map<Step, Placement>) -> (Int, Int) {
  if placed.get(step) is some(placement) and placement.after is some(after) {
    follows = placement.follows else return (-1, after)
    return (old_order.position(follows) else panic("the item to follow is in the old list"), after)
  }

  (old_order.position(step) else panic("an item that isn't placed is in the old list"), -1)
}
