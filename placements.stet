// Says where the items of a list that's matched by identity came from, and where they went.

import ./paths { Step }
import ./staying { choose_staying }
import ./trees { Parts }

// The positions of an item that was added, removed or moved. A side is none if it isn't there.
internal data Placement {
  before: Size?,
  after: Size?,
  follows: Step? = none,  // The nearest staying item before it in the new list, if there is one.
}

// Returns a placement for each item that doesn't stay and isn't skipped.
internal fn between(olds: Parts, news: Parts, skipped: Set<Step>) -> Map<Step, Placement> {
  staying = staying_items(olds, news, skipped)
  var placed = Map<Step, Placement>(), follows: Step? = none
  for after in 0..news.size {
    step = news.key_at(after)
    if staying.has(step) {
      follows = step
    } else if not skipped.has(step) {
      placed[step] = Placement { before: olds.position(step), after, follows }
    }
  }

  for step, _ in olds {
    if not news.has(step) and not skipped.has(step) {
      placed[step] = Placement { before: olds.position(step), after: none }
    }
  }

  placed
}

fn staying_items(olds: Parts, news: Parts, skipped: Set<Step>) -> Set<Step> {
  old_order = paired(olds, news, skipped)
  new_order = paired(news, olds, skipped)
  stays = choose_staying(old_order.keys().map(step => new_order[step]))
  Set.of(old_order.keys().filter(step => stays[old_order[step]]))
}

// Returns the rank of each unskipped item that the other list has too.
fn paired(items: Parts, others: Parts, skipped: Set<Step>) -> Map<Step, Size> {
  var ranks = Map<Step, Size>()
  for step, _ in items {
    if others.has(step) and not skipped.has(step) { ranks.put(step, ranks.size) }
  }

  ranks
}
