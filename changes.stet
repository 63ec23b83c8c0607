// Describes an edit for the person who reads the comparison.

import fnv
import ./edits { Tops }
import ./paths { FieldPath, Step }
import ./placements { Placement }
import ./places { Route, equal_below, face_at, holds_nothing, is_inside_empty, node_at }
import ./skipping { Kept, is_hidden, lists_unskipped }
import ./trees { Node, Value }

pub type Kind =
  | added    // It was absent, and is now present, even if it's empty.
  | removed  // It was present, even if it was empty, and is now absent.
  | emptied  // It's a text, list, map or set that held something, and now holds nothing.
  | altered  // It's present on both sides, and differs in any other way.
  | moved    // It's an item that changed order. Its values are its old and new positions.

// One difference between two manifests.
pub type Change {
  pub readonly path: FieldPath,
  pub readonly kind: Kind,
  pub readonly before: Text?,  // The old value as text, or none if it was absent.
  pub readonly after: Text?,   // The new value as text, or none if it's absent.
  // What it describes, and the skipped edits that are applied with it. A move edits no value.
  internal readonly kept: Kept?,
  // Where an item that's matched by identity was and goes, if it's added, removed or moved.
  internal readonly placement: Box<Placement>? = none,
  // A hash of the two manifests and all of their changes, if any list was matched by identity. It
  // tells `apply` where one comparison's changes end and the next one's begin.
  internal readonly comparison: u64? = none,
}
  claim (@kind == :moved) == (@kept is none)
  claim if @kept is some(kept) { @path.steps == kept.found.steps }
  claim if @kept is some(kept) {
    (@before is none) == is_absent(kept.found.before, @path.steps)
  }
  claim if @kept is some(kept) { (@after is none) == is_absent(kept.found.after, @path.steps) }
  claim if @kept is some(kept) and @before is some(text) and kept.found.before is some(node) {
    text == node.value.shown()
  }
  claim if @kept is some(kept) and @after is some(text) and kept.found.after is some(node) {
    text == node.value.shown()
  }
  claim (@kind == :emptied)
    == (@kept is some(kept) and has_a_value(kept.found.before) and holds_nothing(kept.found.after))
  claim (@kind == :added) == (@before is none)
  claim (@kind == :removed) == (@before is not none and @after is none)

Change is Equal

// Where a removed or moved item was, counting from 0 in the whole list. It's none for any other
// change, and in a list that's matched by position, where the path says it.
pub fn Change.old_position(self) -> Int? { (try @placement).before }

// Where an added or moved item is in the new list. Otherwise it's none, as for `old_position`.
pub fn Change.new_position(self) -> Int? { (try @placement).after }

// Prints as one line, such as `altered layers[0].size: 10 -> 12`, or
// `added steps["pad"] at 2: (absent) -> "pad"`.
Change is Shown {
  fn text(self) -> Text {
    position = match (@old_position(), @new_position()) {
      (some(at), none) | (none, some(at)) => " at {at}"
      else => ""
    }

    "{@kind} {@path}{position}: {@before else "(absent)"} -> {@after else "(absent)"}"
  }
}

// What the changes do to values, which leaves out the moves.
internal spec fn kept_in(changes: [Change]) -> [Kept] { changes.filter_map(change => change.kept) }

// True if these are all of the trees' differences that the rule doesn't skip, each described once.
internal spec fn reports(
  changes: [Change],
  tops: Tops,
  skip: readonly fn(FieldPath) -> Bool,
) -> Bool {
  lists_unskipped(kept_in(changes), tops, skip)
}

// Returns the changes between two trees, apart from those that the rule skips.
internal fn between(
  take before: Node,
  take after: Node,
  skip: readonly fn(FieldPath) -> Bool,
) -> List<Change> {
  claim reports(result, Tops { before, after }, skip)
  claim if before == after { result.is_empty() }
  claim every change in result { change.kind != :moved and change.comparison is none }

  // Nothing is reported at or below a skipped path.
  claim every change in result { not is_hidden(change.path.steps, skip) }

  // Wherever the trees differ, that's reported or skipped, either there or further up.
  claim every path: Route {
    face_at(before, path.steps) == face_at(after, path.steps)
      or is_hidden(path.steps, skip)
      or any change in result { change.path.steps.is_prefix_of(path.steps) }
  }

  // A value that's in the new manifest, even if it's empty, is never said to be removed.
  claim every change in result {
    if change.kind == :removed and node_at(after, change.path.steps) is some(node) {
      node.value is :absent(0)
    }
  }

  // A value that was missing from the old manifest, in any way, is never said to be emptied.
  claim every change in result {
    if change.kind == :emptied {
      node_at(before, change.path.steps) is some(node) and node.value is not :absent(_)
    }
  }

  // What was cleared is never reported as parts that were removed.
  claim every change in result { not is_inside_empty(change.path.steps, after) }

  spec tops = Tops { before, after }
  unskipped = skipping.keep(edits.between(before, after), skip, proof_only(tops))
  var reported = List<Change>()
  reported.reserve(unskipped.size)
  for kept in take unskipped { reported.push(describe(kept)) }

  proof if reported.size > 0 and tops.before == tops.after {
    equal_below(tops.before, tops.after, [], reported[0].path.steps)
  }

  reported
}

// Does as `between` does for trees whose matched lists have their items under their identities. It
// adds the moves, and gives each item that's added or removed its placement.
internal fn with_placements(
  before: Node,
  take after: Node,
  placed: Map<FieldPath, Placement>,
  skip: readonly fn(FieldPath) -> Bool,
) -> List<Change> {
  proved require every path, _ in placed { not is_hidden(path.steps, skip) }
  claim every change in result { not is_hidden(change.path.steps, skip) }

  // Wherever the trees differ, that's skipped, or reported by something other than a move.
  claim every path: Route {
    face_at(before, path.steps) == face_at(after, path.steps)
      or is_hidden(path.steps, skip)
      or any change in result {
        change.kind != :moved and change.path.steps.is_prefix_of(path.steps)
      }
  }

  claim every change in result {
    change.kind == :moved or not is_inside_empty(change.path.steps, after)
  }

  claim are_the_moves(result, placed)

  manifests = fnv.hash_64(after.value.written(), earlier: fnv.hash_64(before.value.written()))
  found = between(before, after, skip)

  spec edited = found
  var all = moves_in(placed)
  spec moves = all
  for at, change in take found {
    invariant all.size == moves.size + at and identical(all[..moves.size], moves)
    invariant every done in 0..at {
      all[moves.size + done].path == edited[done].path and all[moves.size + done].kind != :moved
    }

    placement = if change.kind is :added | :removed { placed.get(change.path) } else { none }
    all.push(Change { ..change, placement: placement.map(one => Box.of(one)) })
  }

  // The sort is stable, so a move stays ahead of any other change to its item.
  all.sort_by(change => old_order(before, change.path.steps))
  mark_as_one_comparison(edit all, manifests)
  all
}

// The hash takes in the changes, since other rules find other ones in the same manifests.
fn mark_as_one_comparison(edit changes: List<Change>, manifests: u64) {
  var hash = manifests
  for change in changes { hash = fnv.hash_64("{change}\n", earlier: hash) }
  for edit change in changes { change.comparison = hash }
}

fn moves_in(placed: Map<FieldPath, Placement>) -> List<Change> {
  claim are_the_moves(result, placed) and every change in result { change.kind == :moved }

  var moves = List<Change>()
  for path, placement in placed {
    (some(before), some(after)) = (placement.before, placement.after) else continue
    moves.push(Change {
      path,
      kind: :moved,
      before: "{before}",
      after: "{after}",
      kept: none,
      placement: Box.of(placement),
    })
  }

  moves
}

// True if the items that are said to move are just those that are placed in both lists.
spec fn are_the_moves(changes: [Change], placed: Map<FieldPath, Placement>) -> Bool {
  (every change in changes {
    if change.kind == :moved { placed.get(change.path) is some(found) and is_move(found) }
  })
    and every path, placement in placed {
      if is_move(placement) {
        any change in changes { change.kind == :moved and change.path == path }
      }
    }
}

spec fn is_move(placement: Placement) -> Bool {
  placement.before is not none and placement.after is not none
}

// Returns where each step is among its group's parts in the old tree. New parts all tie for last.
fn old_order(top: Node, steps: [Step]) -> List<Int> {
  var order = List<Int>(), node: read Node = top
  for step in steps {
    :group(_, parts) = node.value else panic("a change is only ever inside a group")
    order.push(parts.position(step) else parts.size)
    node = parts.get(step) else break
  }

  order
}

fn describe(take kept: Kept) -> Change {
  claim identical(result.kept, kept)

  // Absent and empty are never mixed up: an empty value is always shown, and isn't called removed.
  claim if holds_nothing(kept.found.before) { result.before is not none }
  claim if holds_nothing(kept.found.after) { result.after is not none }
  claim (result.kind == :emptied)
    == (has_a_value(kept.found.before) and holds_nothing(kept.found.after))

  found = kept.found
  before = present(found.before, found.steps)
  after = present(found.after, found.steps)

  Change {
    path: FieldPath { steps: found.steps },
    kind: kind_of(before, after),
    before: before.map(value => value.shown()),
    after: after.map(value => value.shown()),
    kept,
  }
}

// A field that's none is absent. An item or an entry that's none still takes up its position or
// its key, so it's present, with the value `none`.
internal fn present(node: Node?, steps: [Step]) -> read Value? {
  from node

  some(found) = node else return none
  is_field = steps.last() is none | some(:field(_))
  if is_field and found.value is :absent(0) { none } else { found.value }
}

fn kind_of(before: read Value?, after: read Value?) -> Kind {
  old_value = before else return :added
  new_value = after else return :removed
  if new_value.is_empty() and old_value is not :absent(_) { :emptied } else { :altered }
}

spec fn has_a_value(node: Node?) -> Bool { node is some(found) and found.value is not :absent(_) }

// True if there's nothing at the path, or it leads to a field or a whole manifest that's none.
spec fn is_absent(node: Node?, steps: [Step]) -> Bool {
  some(found) = node else return true
  found.value is :absent(0) and (steps.size == 0 or steps[steps.size - 1] is :field(_))
}
