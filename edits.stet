// Finds the places where two trees differ, and changes one tree into the other.

part proofs/edits

import ./failures { ApplyError, conflict }
import ./paths { Step }
import ./places {
  Route, equal_below, equal_faces, face, face_at, has_room_at, is_inside_empty, node_at,
  one_step_further, part_at, same_outside,
}
import ./trees { Node, Parts, Value, present }

// One place where two trees differ. A side is none if its list, map or set has nothing there.
internal data Edit { steps: List<Step>, before: Node?, after: Node? }

// The two whole trees that are being compared.
internal spec data Tops { before: Node, after: Node }

// True if the trees are the same at this path, leaving aside what's below it.
internal spec fn Tops.agree_at(self, steps: [Step]) -> Bool {
  face_at(@before, steps) == face_at(@after, steps)
}

// True if the trees differ at the edit's path, and its two sides are what they have there. What was
// emptied differs as a whole, and not part by part.
internal spec fn Tops.differ_at(self, found: Edit) -> Bool {
  identical(found.before, node_at(@before, found.steps))
    and identical(found.after, node_at(@after, found.steps))
    and found.before != found.after
    and has_room_at(@before, found.steps)
    and not is_inside_empty(found.steps, @after)
}

// True if each edit is a real difference, none overlap, and the trees don't differ anywhere else.
internal spec fn Tops.differ_by(self, edits: [Edit]) -> Bool {
  (every found in edits { @differ_at(found) }) and never_overlap(edits) and every path: Route {
    times_covered(edits, path.steps) > 0 or @agree_at(path.steps)
  }
}

// The number of edits that are at this path or above it.
internal spec fn times_covered(edits: [Edit], steps: [Step]) -> Int {
  edits.count(found => found.steps.is_prefix_of(steps))
}

// True if no edit is listed twice, or is inside another.
internal spec fn never_overlap(edits: [Edit]) -> Bool {
  every path: Route { times_covered(edits, path.steps) <= 1 }
}

// True if the edit isn't of a whole group whose parts could have been compared one by one.
internal spec fn is_smallest(found: Edit) -> Bool {
  face(found.before) != face(found.after)
    or (found.after is some(after) and after.value is :group(_, parts) and parts.size == 0)
}

// Lists the edits in the order of the old tree's parts, with each group's new parts last. It takes
// the trees so that they're freed before the edits are described.
internal fn find_edits(take before: Node, take after: Node) -> List<Edit> {
  claim result.is_empty() == (before == after)
  claim Tops { before, after }.differ_by(result)
  claim every found in result { is_smallest(found) }

  var steps = List<Step>(), edits = List<Edit>()
  collect(before, after, edit steps, edit edits, proof_only(Tops { before, after }))
  proof none_if_equal(edits, Tops { before, after })
  edits
}

// Adds the edits at and below `steps`, where the two whole trees have `before` and `after`.
fn collect(
  before: Node,
  after: Node,
  edit steps: List<Step>,
  edit edits: List<Edit>,
  tops: ProofOnly<Tops>,
) {
  proved require tops.have(before, after, steps), tops.differ_at_each(edits)
  claim steps == old steps and tops.differ_at_each(edits)
  claim tops.have_added(old edits, edits, path => steps.is_prefix_of(path))

  proof the_rest_agree(tops, before, after, steps)

  // A group that was emptied is one edit, and not one for each part that it had.
  if parts_of_both(before, after) is some((old_parts, new_parts)) and not new_parts.is_empty() {
    for step, old_part in old_parts {
      invariant steps == old steps and tops.differ_at_each(edits)
      invariant tops.have_added(old edits, edits, path => {
        next_step(steps, path) is some(next) and old_parts.has(next) and not _rest.has(next)
      })

      proof step_down(tops, steps, step)
      steps.push(step)
      match new_parts.get(step) {
        some(new_part) => collect(old_part, new_part, edit steps, edit edits, tops)
        none => edits.push(Edit { steps, before: old_part, after: none })
      }

      _ = steps.pop()
    }

    for step, new_part in new_parts {
      invariant tops.have_added(old edits, edits, path => {
        next_step(steps, path) is some(next)
          and (old_parts.has(next) or (new_parts.has(next) and not _rest.has(next)))
      })

      proof step_down(tops, steps, step)
      if not old_parts.has(step) {
        edits.push(Edit { steps: steps + [step], before: none, after: new_part })
      }
    }
  } else if before != after {
    edits.push(Edit { steps, before, after })
  }
}

// Returns the parts of two groups of one kind, which can be compared part by part.
fn parts_of_both(before: Node, after: Node) -> (read Parts, read Parts)? {
  :group(old_shape, old_parts) = before.value else return none
  :group(new_shape, new_parts) = after.value else return none
  if old_shape == new_shape and before.key == after.key { (old_parts, new_parts) } else { none }
}

// Returns the parts that are lost, if the edit empties a list, a map or a set.
internal fn Edit.emptied_parts(self) -> read Parts? {
  before = @before else return none
  after = @after else return none
  (old_parts, new_parts) = try parts_of_both(before, after)
  if new_parts.is_empty() { old_parts } else { none }
}

// Makes the edit at the end of `steps`, the part of its path that's below `node`. It fails, and
// changes nothing, unless the edit's old value is there, in a group that can hold the new one.
internal fn replace_value(found: Edit, steps: [Step], edit node: Node) fails ApplyError {
  claim succeeds == (node_at(old node, steps) == found.before and has_room_at(old node, steps))
  claim if succeeds { identical(node_at(node, steps), found.after) }

  // Nothing else changes.
  claim if fails { identical(node, old node) }
  claim if succeeds { same_outside(old node, node, steps) }

  [step, ..] = steps else {
    if node != found.before { fail mismatch(found, node) }
    node = copy found.after else panic("an edit can't take away the top of a tree")
    return
  }

  :group(_, parts) = edit node.value else fail mismatch(found, none)
  if steps.size > 1 {
    edit part = parts.get(step) else fail mismatch(found, none)
    return replace_value(found, steps[1..], edit part)
  }

  if parts.get(step) != found.before { fail mismatch(found, parts.get(step)) }
  match found.after {
    some(part) => parts[step] = copy part
    none => parts.swap_remove(step)
  }
}

// The conflict for an edit that finds `actual` at its path, and not its old value.
fn mismatch(found: Edit, actual: read Node?) -> ApplyError {
  is_addition = present(found.before, found.steps) is none
  has_value = present(actual, found.steps) is not none
  conflict(found.steps, if is_addition and has_value { :has_value } else { :no_old_value })
}
