// Claims that span several calls, or that have to hold for every rule that a caller could pass.
// `round_trip` compares two trees and applies the changes, `matched` compares them under any
// matching rule, and `reordered` places one list's items. No program calls these.

part proofs/proved

import ./changes { Change }
import ./comparing
import ./edits { Edit, Tops, times_covered }
import ./failures { ApplyError, MatchError }
import ./matching { Matching }
import ./patching { are_made, edits_of, fits }
import ./paths { FieldPath, Step }
import ./placements { Order, in_order, is_before }
import ./places { Route, are_apart, equal_faces, face_at, in_two_legs, node_at, one_step_further }
import ./skipping {
  Kept, edits_in, is_emptied, is_hidden, is_reported, is_unskipped_difference, lists_unskipped,
}
import ./trees { Node }

// A rule that always gives the same answer for a path acts as some set of paths, so `skipped`
// stands for any such rule.
internal fn round_trip(before: Node, after: Node, skipped: Set<FieldPath>) -> Node
    fails ApplyError {
  spec tops = Tops { before, after }

  // A comparison's own changes are never refused, and give the new tree if nothing is skipped.
  claim succeeds
  claim if succeeds and skipped.is_empty() { result == after }

  // Every path that isn't skipped ends up as it is in the new tree.
  claim every path: Route {
    if succeeds and not is_hidden(path.steps, asked => skipped.has(asked)) {
      face_at(result, path.steps) == face_at(after, path.steps)
    }
  }

  // A skipped value is left exactly as it was.
  claim every path: Route {
    if succeeds
        and is_hidden(path.steps, asked => skipped.has(asked))
        and keeps_its_place(path.steps, tops, skipped) {
      identical(node_at(result, path.steps), node_at(before, path.steps))
    }
  }

  found = comparing.find_changes(before, after, asked => skipped.has(asked))
  spec kept = changes.kept_in(found)
  proof all_differ(kept, tops, skipped)
  patched = patching.patch(before, found)
  proof unskipped_paths_are_new(kept, tops, skipped, patched)
  proof skipped_values_stay(kept, tops, skipped)
  proof if skipped.is_empty() { equal_faces(patched, after) }
  patched
}

// True if what holds the value didn't come or go, and wasn't emptied. A label or a field may be in
// just one of the trees, but a position has to be in both, since a list can't have a gap.
spec fn keeps_its_place(steps: [Step], tops: Tops, skipped: Set<FieldPath>) -> Bool {
  in_old = node_at(tops.before, steps) is not none
  in_new = node_at(tops.after, steps) is not none
  (every size in 0..steps.size {
    holder = steps[..size]
    tops.agree_at(holder)
      and not is_emptied(
        node_at(tops.before, holder),
        node_at(tops.after, holder),
        holder,
        asked => skipped.has(asked),
      )
  }) and if steps.last() is some(:position(_)) { in_old and in_new } else { in_old or in_new }
}

// `rules` stands for any matching rule, as `skipped` does for any skip rule.
internal fn matched(
  before: Node,
  after: Node,
  rules: Map<FieldPath, Matching>,
  skipped: Set<FieldPath>,
) -> List<Change> fails MatchError {
  claim if succeeds {
    every change in result {
      not is_hidden(change.path.steps, asked => skipped.has(asked))
    }
  }

  matching.match_and_compare(
    before,
    after,
    list => rules.get(list) else :by_position,
    asked => skipped.has(asked),
  )
}

// The order that applying all of one list's placements gives the items that it's left with.
internal fn reordered(items: [Step], olds: Order, news: Order, skipped: Set<Step>) -> List<Step> {
  claim is_permutation(result, items)

  // The unskipped items are in the new list's order, and the skipped ones in the old list's.
  claim every later in 0..result.size {
    every earlier in 0..later {
      (a, b) = (result[earlier], result[later])
      (if not skipped.has(a) and not skipped.has(b) { not is_before(b, a, news) })
        and if skipped.has(a) and skipped.has(b) { not is_before(b, a, olds) }
    }
  }

  in_order(items, olds, placements.place_items(olds, news, skipped))
}
