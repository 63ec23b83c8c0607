// The terms and lemmas for proving that edits which don't overlap can be made one after another.

part of patching

// The tree that the edits started from, those that have been made, and all that are wanted.
spec data Progress { start: Node, done: List<Edit>, all: List<Edit> }

spec fn has_reached(root: Node, start: Node, done: [Edit]) -> Bool {
  not never_overlap(done)
    or (are_made(done, start, root) and every found in done { fits(found, start) })
}

proof fn one_more_change(wanted: [Change], at: Int) {
  require 0 <= at < wanted.size
  claim identical(edits_of(wanted[..at + 1]), match wanted[at].kept {
    some(kept) => edits_of(wanted[..at]) + [kept.found] + kept.needs
    none => edits_of(wanted[..at])
  })

  claim edits_of(wanted[..at + 1]).is_prefix_of(edits_of(wanted))
}

proof fn overlaps_stay(some_edits: [Edit], all: [Edit]) {
  require some_edits.is_prefix_of(all)
  claim if never_overlap(all) { never_overlap(some_edits) }
}

// If one path were at or below another, the longer one would be covered twice.
proof fn next_is_apart(done: [Edit], next: Edit) {
  require never_overlap(done + [next])
  claim never_overlap(done)
  claim every found in done { are_apart(found.steps, next.steps) } by {
    prove times_covered(done + [next], Route { steps: found.steps }.steps) <= 1
    prove times_covered(done + [next], Route { steps: next.steps }.steps) <= 1
  }
}

proof fn still_fits(root: Node, start: Node, done: [Edit], next: Edit) {
  require has_reached(root, start, done)
  claim if never_overlap(done + [next]) { fits(next, root) == fits(next, start) }

  if never_overlap(done + [next]) {
    next_is_apart(done, next)
    if next.steps.size > 0 {
      parent = Route { steps: next.steps[..next.steps.size - 1] }
      prove times_covered(done, parent.steps) == 0
    }
  }
}

proof fn one_more_edit(was: Node, root: Node, start: Node, done: [Edit], next: Edit) {
  require has_reached(was, start, done), fits(next, was)
  require same_outside(was, root, next.steps), identical(node_at(root, next.steps), next.after)
  claim has_reached(root, start, done + [next])

  if never_overlap(done + [next]) {
    next_is_apart(done, next)
    still_fits(was, start, done, next)

    // The earlier edits are still made, since this one is apart from them.
    prove every found in done { identical(node_at(root, found.steps), found.after) } by {
      other_paths_are_left(was, root, next.steps, found.steps)
    }

    prove every path: Route {
      next.steps.is_prefix_of(path.steps)
        or identical(face_at(root, path.steps), face_at(was, path.steps))
    } by {
      other_paths_are_left(was, root, next.steps, path.steps)
    }

    prove every path: Route {
      not are_apart(next.steps, path.steps)
        or identical(node_at(root, path.steps), node_at(was, path.steps))
    } by {
      other_paths_are_left(was, root, next.steps, path.steps)
    }
  }
}
