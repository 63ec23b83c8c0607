// Merges the moves in lists that are matched by identity with a comparison's other changes.

import ./changes { Change, describe_move }
import ./paths { FieldPath, Step }
import ./placements { Placement }
import ./trees { Node }

// True if the items that are said to move are just those that are placed in both lists.
internal spec fn are_the_moves(changes: [Change], placed: Map<FieldPath, Placement>) -> Bool {
  (every change in changes {
    if change.kind == :moved { placed.get(change.path) is some(found) and is_move(found) }
  })
    and every path, placement in placed {
      if is_move(placement) {
        any change in changes { change.kind == :moved and change.path == path }
      }
    }
}

spec fn is_move(placement: Placement) -> Bool {
  placement.before is not none and placement.after is not none
}

// Adds the moves, gives each item that's added or removed its placement, and puts all of the
// changes in the old tree's order.
internal fn with_moves(
  take found: List<Change>,
  placed: Map<FieldPath, Placement>,
  before: Node,
) -> List<Change> {
  proved require every change in found { change.kind != :moved }

  spec edited = found
  var all = moves_in(placed)
  spec moves = all
  for at, change in take found {
    invariant all.size == moves.size + at and identical(all[..moves.size], moves)
    invariant every done in 0..at {
      all[moves.size + done].path == edited[done].path and all[moves.size + done].kind != :moved
    }

    all.push(with_placement(change, placed))
  }

  // The sort is stable, so a move stays ahead of any other change to its item.
  all.sort_by(change => sort_key(change.path.steps, before))
  all
}

fn moves_in(placed: Map<FieldPath, Placement>) -> List<Change> {
  claim are_the_moves(result, placed) and every change in result { change.kind == :moved }

  var moves = List<Change>()
  for path, placement in placed {
    if describe_move(path, placement) is some(move) { moves.push(move) }
  }

  moves
}

fn with_placement(take change: Change, placed: Map<FieldPath, Placement>) -> Change {
  if change.kind is :added | :removed and placed.get(change.path) is some(placement) {
    change.placement = Box.of(placement)
  }

  change
}

// Returns where each step is among its group's parts in the old tree. New parts all tie for last.
fn sort_key(steps: [Step], before: Node) -> List<Int> {
  var positions = List<Int>(), node: read Node = before
  for step in steps {
    :group(_, parts) = node.value else panic("a change is only ever inside a group")
    positions.push(parts.position(step) else parts.size)
    node = parts.get(step) else break
  }

  positions
}
