// Says where the items of a list that's matched by identity came from, and where they went.

part proofs/placements

import ./paths { Step }
import ./staying { Choice, choose_staying, keeps_order }

// A list's items, in its order.
internal type Order = Set<Step>

// The positions of an item that was added, removed or moved. A side is none if it isn't there.
internal data Placement {
  before: Size?,
  after: Size?,
  follows: Step? = none,  // The nearest staying item before it in the new list, if there is one.
}

internal spec fn is_before(a: Step, b: Step, order: Order) -> Bool {
  order.position(a) is some(first) and order.position(b) is some(second) and first < second
}

// The two lists that are being compared, and the items that are skipped.
internal spec data Lists { olds: Order, news: Order, skipped: Set<Step> }

spec fn Lists.pairs(self, step: Step) -> Bool {
  @olds.has(step) and @news.has(step) and not @skipped.has(step)
}

// True if these items could all stay: they're paired and unskipped, and in the same order in both.
spec fn Lists.can_keep(self, is_kept: fn(Step) -> Bool) -> Bool {
  (every step: Step {
    if is_kept(step) { @pairs(step) }
  })
    and every a: Step {
      every b: Step {
        if is_kept(a) and is_kept(b) and is_before(a, b, @olds) { is_before(a, b, @news) }
      }
    }
}

// True if these items could all stay, and no more could.
spec fn Lists.keeps_most(self, is_kept: fn(Step) -> Bool) -> Bool {
  @can_keep(is_kept) and every others: Set<Step> {
    if @can_keep(step => others.has(step)) {
      @olds.keys().count(step => others.has(step)) <= @olds.keys().count(is_kept)
    }
  }
}

// True if `follows` is the last staying item before this position in the new list, or none is.
spec fn is_nearest(follows: Step?, position: Int, news: Order, stays: fn(Step) -> Bool) -> Bool {
  last = if follows is some(step) { news.position(step) else position } else { -1 }
  last < position and (follows is not some(step) or stays(step)) and every step: Step {
    if news.position(step) is some(at) and last < at < position { not stays(step) }
  }
}

// True if the placements say what became of each unskipped item, with as few moves as can be.
internal spec fn Lists.are_explained_by(self, placed: Map<Step, Placement>) -> Bool {
  @keeps_most(step => @pairs(step) and not placed.has(step)) and every step: Step {
    match placed.get(step) {
      some(placement) => not @skipped.has(step)
        and (@olds.has(step) or @news.has(step))
        and placement.before == @olds.position(step)
        and placement.after == @news.position(step)
        and (placement.after is not some(after)
          or is_nearest(
            placement.follows,
            after,
            @news,
            other => @pairs(other) and not placed.has(other),
          ))
      none => @skipped.has(step) or @olds.has(step) == @news.has(step)
    }
  }
}

// Returns a placement for each item that doesn't stay and isn't skipped.
internal fn place_items(olds: Order, news: Order, skipped: Set<Step>) -> Map<Step, Placement> {
  claim Lists { olds, news, skipped }.are_explained_by(result)

  staying = staying_items(olds, news, skipped)
  var placed = Map<Step, Placement>(), follows: Step? = none
  for after in 0..news.size {
    invariant is_nearest(follows, after, news, step => staying.has(step))
    invariant every step: Step {
      placed.has(step)
        == (news.position(step) is some(at)
          and at < after
          and not staying.has(step)
          and not skipped.has(step))
    }

    invariant every step: Step {
      if placed.get(step) is some(placement) {
        placement.before == olds.position(step)
          and placement.after == news.position(step)
          and placement.after is some(at)
          and is_nearest(placement.follows, at, news, other => staying.has(other))
      }
    }

    step = news.key_at(after)
    if staying.has(step) {
      follows = step
    } else if not skipped.has(step) {
      placed[step] = Placement { before: olds.position(step), after, follows }
    }
  }

  spec arrivals = placed
  for step in olds {
    invariant every other: Step {
      placed.get(other)
        == if olds.has(other)
            and not _rest.has(other)
            and not news.has(other)
            and not skipped.has(other) {
              some(Placement { before: olds.position(other), after: none })
            } else {
              arrivals.get(other)
            }
    }

    if not news.has(step) and not skipped.has(step) {
      placed[step] = Placement { before: olds.position(step), after: none }
    }
  }

  spec lists = Lists { olds, news, skipped }
  prove every step: Step {
    staying.has(step) == (lists.pairs(step) and not placed.has(step))
  }

  proof count_same(
    olds.keys(),
    step => staying.has(step),
    step => lists.pairs(step) and not placed.has(step),
  )
  placed
}

fn staying_items(olds: Order, news: Order, skipped: Set<Step>) -> Set<Step> {
  claim Lists { olds, news, skipped }.keeps_most(step => result.has(step))

  old_paired = paired(olds, news, skipped)
  new_paired = paired(news, olds, skipped)
  ranks = List<Size>.filled_by(old_paired.size, at => {
    new_paired.position(old_paired.key_at(at)) else panic("both lists have each paired item")
  })

  stays = choose_staying(ranks)
  var staying = Set<Step>()
  for at, is_staying in stays {
    invariant every step: Step {
      staying.has(step) == (old_paired.position(step) is some(rank) and rank < at and stays[rank])
    }

    if is_staying { staying.put(old_paired.key_at(at)) }
  }

  spec lists = Lists { olds, news, skipped }
  prove lists.can_keep(step => staying.has(step))
  prove old_paired.keys().map(step => staying.has(step)) == stays
  proof count_paired(lists, old_paired, staying)
  prove every others: Set<Step> {
    if lists.can_keep(step => others.has(step)) {
      olds.keys().count(step => others.has(step)) <= olds.keys().count(step => staying.has(step))
    }
  } by {
    choice = Choice { stays: old_paired.keys().map(step => others.has(step)) }
    prove keeps_order(ranks, choice.stays)
    count_paired(lists, old_paired, others)
  }

  staying
}

// Returns the unskipped items that the other list has too.
fn paired(items: Order, others: Order, skipped: Set<Step>) -> Order {
  claim result.keys() == items.keys().filter(step => others.has(step) and not skipped.has(step))
  claim every step: Step {
    result.has(step) == (items.has(step) and others.has(step) and not skipped.has(step))
  }

  claim is_in_order_of(items, result)

  var found = Order()
  for at in 0..items.size {
    invariant found.keys()
      == items.keys()[..at].filter(step => others.has(step) and not skipped.has(step))
    invariant every step: Step {
      found.has(step)
        == (items.position(step) is some(earlier)
          and earlier < at
          and others.has(step)
          and not skipped.has(step))
    }

    invariant is_in_order_of(items, found)

    step = items.key_at(at)
    if others.has(step) and not skipped.has(step) { found.put(step) }
  }

  found
}

// Sorts items that are each in the old list or placed. One that's placed in the new list goes right
// after the item that it follows, and the others keep their old order.
internal fn in_order(steps: [Step], old_order: Order, placed: Map<Step, Placement>) -> List<Step> {
  steps.sorted_by(step => spot(step, old_order, placed))
}

// The old position that an item goes at or after, which is -1 for the front. Then its turn among
// those that go there, which is -1 for the one that's there already.
fn spot(step: Step, old_order: Order, placed: Map<Step, Placement>) -> (Int, Int) {
  if placed.get(step) is some(placement) and placement.after is some(after) {
    follows = placement.follows else return (-1, after)
    return (old_order.position(follows) else panic("the item to follow is in the old list"), after)
  }

  (old_order.position(step) else panic("an item that isn't placed is in the old list"), -1)
}
