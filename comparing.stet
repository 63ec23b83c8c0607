// Runs a comparison of two trees, from finding their edits to the finished list of changes.

import ./changes { Change, describe, kept_in }
import ./edits { Tops }
import ./fingerprints { Fingerprint }
import ./moves { are_the_moves, with_moves }
import ./paths { FieldPath }
import ./placements { Placement }
import ./places { Route, equal_below, face_at, is_inside_empty, node_at }
import ./skipping { is_hidden, lists_unskipped }
import ./trees { Node }

// True if these are all of the trees' differences that the rule doesn't skip, each described once.
internal spec fn reports(
  changes: [Change],
  tops: Tops,
  skip: readonly fn(FieldPath) -> Bool,
) -> Bool {
  lists_unskipped(kept_in(changes), tops, skip)
}

// Returns the changes between two trees, apart from those that the rule skips.
internal fn find_changes(
  take before: Node,
  take after: Node,
  skip: readonly fn(FieldPath) -> Bool,
) -> List<Change> {
  claim reports(result, Tops { before, after }, skip)
  claim if before == after { result.is_empty() }
  claim every change in result { change.kind != :moved and change.comparison is none }

  // Nothing is reported at or below a skipped path.
  claim every change in result { not is_hidden(change.path.steps, skip) }

  // Wherever the trees differ, that's reported or skipped, either there or further up.
  claim every path: Route {
    face_at(before, path.steps) == face_at(after, path.steps)
      or is_hidden(path.steps, skip)
      or any change in result { change.path.steps.is_prefix_of(path.steps) }
  }

  // A value that's in the new manifest, even if it's empty, is never said to be removed.
  claim every change in result {
    if change.kind == :removed and node_at(after, change.path.steps) is some(node) {
      node.value is :absent(0)
    }
  }

  // A value that was missing from the old manifest, in any way, is never said to be emptied.
  claim every change in result {
    if change.kind == :emptied {
      node_at(before, change.path.steps) is some(node) and node.value is not :absent(_)
    }
  }

  // What was cleared is never reported as parts that were removed.
  claim every change in result { not is_inside_empty(change.path.steps, after) }

  spec tops = Tops { before, after }
  unskipped = skipping.keep(edits.find_edits(before, after), skip, proof_only(tops))
  var reported = List<Change>()
  reported.reserve(unskipped.size)
  for kept in take unskipped { reported.push(describe(kept)) }

  proof if reported.size > 0 and tops.before == tops.after {
    equal_below(tops.before, tops.after, [], reported[0].path.steps)
  }

  reported
}

// Does as `find_changes` does for trees whose matched lists have their items under their
// identities. It adds the moves, and gives each item that's added or removed its placement.
internal fn find_changes_and_moves(
  before: Node,
  take after: Node,
  placed: Map<FieldPath, Placement>,
  skip: readonly fn(FieldPath) -> Bool,
) -> List<Change> {
  proved require every path, _ in placed { not is_hidden(path.steps, skip) }
  claim every change in result { not is_hidden(change.path.steps, skip) }

  // Wherever the trees differ, that's skipped, or reported by something other than a move.
  claim every path: Route {
    face_at(before, path.steps) == face_at(after, path.steps)
      or is_hidden(path.steps, skip)
      or any change in result {
        change.kind != :moved and change.path.steps.is_prefix_of(path.steps)
      }
  }

  claim every change in result {
    change.kind == :moved or not is_inside_empty(change.path.steps, after)
  }

  claim are_the_moves(result, placed)

  // It's started first, so that `after` can be given up and not copied.
  fingerprint = Fingerprint(before, after)
  var all = with_moves(find_changes(before, after, skip), placed, before)
  fingerprint.mark(edit all)
  all
}
