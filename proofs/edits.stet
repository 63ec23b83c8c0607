// The terms and lemmas for proving that `collect` finds each difference once.

part of edits

spec fn Tops.have(self, before: Node, after: Node, steps: [Step]) -> Bool {
  identical(node_at(@before, steps), before)
    and identical(node_at(@after, steps), after)
    and has_room_at(@before, steps)
    and not is_inside_empty(steps, @after)
}

spec fn Tops.differ_at_each(self, edits: [Edit]) -> Bool {
  every found in edits { @differ_at(found) and is_smallest(found) }
}

// True if each path that's been visited is covered by one more edit than it was earlier, or by no
// more if the trees agree there. The other paths are covered as they were.
spec fn Tops.have_added(
  self,
  earlier: [Edit],
  edits: [Edit],
  is_visited: fn([Step]) -> Bool,
) -> Bool {
  every path: Route {
    gained = times_covered(edits, path.steps) - times_covered(earlier, path.steps)
    if is_visited(path.steps) {
      gained == 1 or (gained == 0 and @agree_at(path.steps))
    } else {
      gained == 0
    }
  }
}

// The step that a path takes after `steps`, if it goes below there.
spec fn next_step(steps: [Step], path: [Step]) -> Step? {
  if steps.is_prefix_of(path) and steps.size < path.size { path[steps.size] } else { none }
}

proof fn step_down(tops: Tops, steps: [Step], step: Step) {
  claim identical(node_at(tops.before, steps + [step]), part_at(node_at(tops.before, steps), step))
  claim identical(node_at(tops.after, steps + [step]), part_at(node_at(tops.after, steps), step))
  claim every path: Route {
    (steps + [step]).is_prefix_of(path.steps) == (next_step(steps, path.steps) == step)
  }

  one_step_further(tops.before, steps, step)
}

// The paths that `collect` doesn't visit are below equal nodes, or below a part that neither has.
internal proof fn the_rest_agree(tops: Tops, before: Node, after: Node, steps: [Step]) {
  require tops.have(before, after, steps)
  claim every path: Route {
    if before == after and steps.is_prefix_of(path.steps) { tops.agree_at(path.steps) }
  } by {
    equal_below(tops.before, tops.after, steps, path.steps)
  }

  claim every path: Route {
    if next_step(steps, path.steps) is some(next)
        and part_at(before, next) is none
        and part_at(after, next) is none {
      tops.agree_at(path.steps)
    }
  } by {
    if next_step(steps, path.steps) is some(next) {
      step_down(tops, steps, next)
      equal_below(tops.before, tops.after, steps + [next], path.steps)
    }
  }
}

proof fn none_if_equal(edits: [Edit], tops: Tops) {
  require tops.differ_by(edits)
  claim edits.is_empty() == (tops.before == tops.after)

  if edits.is_empty() {
    equal_faces(tops.before, tops.after)
  } else if tops.before == tops.after {
    equal_below(tops.before, tops.after, [], edits[0].steps)
  }
}
