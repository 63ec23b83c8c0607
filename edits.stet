// Finds the places where two trees differ, and changes one tree into the other.

import ./paths { Step }
import ./places { has_room_at, node_at, same_outside }
import ./trees { Node, Value }

// One place where two trees differ. A side is none if its list, map or set has nothing there.
internal data Edit { steps: List<Step>, before: Node?, after: Node? }

// Lists the edits in the order of the old tree's parts, with each group's new parts last.
internal fn between(before: Value, after: Value) -> List<Edit> {
  claim result.is_empty() == (before == after)
  claim every found in result { found.before != found.after }

  var steps = List<Step>(), edits = List<Edit>()
  collect(Node { value: before }, Node { value: after }, edit steps, edit edits)
  edits
}

fn collect(before: Node, after: Node, edit steps: List<Step>, edit edits: List<Edit>) {
  claim edits.size >= old edits.size
  claim (edits.size == old edits.size) == (before == after)
  claim if all_differ(old edits) { all_differ(edits) }

  // A group that was emptied is one edit, and not one for each part that it had.
  if before.value is :group(old_shape, old_parts)
      and after.value is :group(new_shape, new_parts)
      and old_shape == new_shape
      and before.key == after.key
      and not new_parts.is_empty() {
    for step, old_part in old_parts {
      invariant (edits.size == old edits.size) == every done, part in old_parts {
        _rest.has(done) or (new_parts.get(done) is some(other) and part == other)
      }

      steps.push(step)
      match new_parts.get(step) {
        some(new_part) => collect(old_part, new_part, edit steps, edit edits)
        none => edits.push(Edit { steps, before: old_part, after: none })
      }

      _ = steps.pop()
    }

    spec size_so_far = edits.size
    for step, new_part in new_parts {
      invariant (edits.size == size_so_far)
        == every done, _ in new_parts { _rest.has(done) or old_parts.has(done) }

      if not old_parts.has(step) {
        edits.push(Edit { steps: steps + [step], before: none, after: new_part })
      }
    }
  } else if before != after {
    edits.push(Edit { steps, before, after })
  }
}

spec fn all_differ(edits: [Edit]) -> Bool {
  every found in edits { found.before != found.after }
}

// Makes the edit at the end of `steps`, the part of its path that's below `node`. Returns false,
// and changes nothing, unless the edit's old value is there, in a group that can hold the new one.
internal fn apply(found: Edit, steps: [Step], edit node: Node) -> Bool {
  claim result == (node_at(old node, steps) == found.before and has_room_at(old node, steps))
  claim if result { identical(node_at(node, steps), found.after) }

  // Nothing else changes.
  claim if not result { identical(node, old node) }
  claim if result { same_outside(old node, node, steps) }

  [step, ..] = steps else {
    if node != found.before { return false }
    node = copy found.after else panic("an edit can't take away the top of a tree")
    return true
  }

  :group(_, parts) = edit node.value else return false
  if steps.size > 1 {
    edit part = parts.get(step) else return false
    return apply(found, steps[1..], edit part)
  }

  if parts.get(step) != found.before { return false }
  match found.after {
    some(part) => parts[step] = copy part
    none => parts.swap_remove(step)
  }

  true
}
