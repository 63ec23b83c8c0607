// Makes a list of changes to a tree.

part proofs/patching

import ./changes { Change, kept_in }
import ./edits { Edit, never_overlap, times_covered }
import ./failures { ApplyError }
import ./places {
  Route, are_apart, face_at, has_room_at, node_at, other_paths_are_left, same_outside,
}
import ./skipping { edits_in }
import ./trees { Node }

internal spec fn edits_of(changes: [Change]) -> [Edit] { edits_in(kept_in(changes)) }

// True if the tree has the edit's old value, in a group that can hold its new one.
internal spec fn fits(found: Edit, tree: Node) -> Bool {
  node_at(tree, found.steps) == found.before and has_room_at(tree, found.steps)
}

// True if `after` has each edit's new value, and is otherwise just as `before` is.
internal spec fn are_made(edits: [Edit], before: Node, after: Node) -> Bool {
  (every found in edits { identical(node_at(after, found.steps), found.after) })
    and (every path: Route {
      times_covered(edits, path.steps) > 0
        or identical(face_at(after, path.steps), face_at(before, path.steps))
    })
    and every path: Route {
      (any found in edits { not are_apart(found.steps, path.steps) })
        or identical(node_at(after, path.steps), node_at(before, path.steps))
    }
}

// Returns the tree with the changes made, in order. The claims cover any choice of the changes from
// one comparison, since those never overlap, but not one comparison's followed by another's.
internal fn patch(take tree: Node, wanted: [Change]) -> Node fails ApplyError {
  spec all = edits_of(wanted)
  claim if never_overlap(all) {
    succeeds == every found in all { fits(found, tree) }
  }

  claim if never_overlap(all) and succeeds { are_made(all, tree, result) }

  spec start = tree
  var root = tree
  for at, change in wanted {
    // The earlier changes have been made, and nothing else has.
    invariant has_reached(root, start, edits_of(wanted[..at]))

    spec done = edits_of(wanted[..at])
    proof one_more_change(wanted, at)
    kept = change.kept else continue
    make_edit(kept.found, edit root, proof_only(Progress { start, done, all }))
    for index, needed in kept.needs {
      spec so_far = done + [kept.found] + kept.needs[..index]
      make_edit(needed, edit root, proof_only(Progress { start, done: so_far, all }))
    }
  }

  root
}

fn make_edit(found: Edit, edit root: Node, progress: ProofOnly<Progress>) {
  proved require has_reached(root, progress.start, progress.done)
  proved require (progress.done + [found]).is_prefix_of(progress.all)
  claim if succeeds { has_reached(root, progress.start, progress.done + [found]) }
  claim if fails and never_overlap(progress.all) {
    any one in progress.all { not fits(one, progress.start) }
  }

  spec was = root
  proof still_fits(was, progress.start, progress.done, found)
  proof overlaps_stay(progress.done + [found], progress.all)
  edits.replace_value(found, found.steps, edit root)
  proof one_more_edit(was, root, progress.start, progress.done, found)
}
