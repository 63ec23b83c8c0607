// The words that claims use for what's at each path of a tree. Nothing here is compiled.

import ./paths { Step }
import ./trees { Node, Shape, Value }

internal spec fn part_at(node: Node?, step: Step) -> Node? {
  some(found) = node else return none
  :group(_, parts) = found.value else return none
  parts.get(step)
}

internal spec fn node_at(node: Node?, steps: [Step]) -> Node? {
  claim if node is none { result is none }

  [step, ..] = steps else return node
  node_at(part_at(node, step), steps[1..])
}

// All that there is to a node, apart from its parts.
internal spec type Face =
  | missing
  | single(key: Value?, value: Value)
  | holder(key: Value?, shape: Shape)

internal spec fn face(node: Node?) -> Face {
  some(found) = node else return :missing
  if found.value is :group(shape, _) {
    :holder(found.key, shape)
  } else {
    :single(found.key, found.value)
  }
}

internal spec fn face_at(node: Node?, steps: [Step]) -> Face { face(node_at(node, steps)) }

// True if the path is the empty one, or is one step below a group, which could hold a part there.
internal spec fn has_room_at(node: Node?, steps: [Step]) -> Bool {
  steps.size == 0 or face_at(node, steps[..steps.size - 1]) is :holder(_, _)
}

// True if neither path is at or below the other.
internal spec fn are_apart(a: [Step], b: [Step]) -> Bool {
  not a.is_prefix_of(b) and not b.is_prefix_of(a)
}

// True if two trees can only differ at or below this path. Each group on the way down to it has the
// same shape and key in both, and the same other parts.
internal spec fn same_outside(a: Node?, b: Node?, steps: [Step]) -> Bool {
  [step, ..] = steps else return true
  identical(face(a), face(b))
    and (every other: Step {
      other == step or identical(part_at(a, other), part_at(b, other))
    })
    and same_outside(part_at(a, step), part_at(b, step), steps[1..])
}

internal proof fn other_paths_are_left(a: Node?, b: Node?, steps: [Step], other: [Step]) {
  require same_outside(a, b, steps)
  claim if not steps.is_prefix_of(other) { identical(face_at(a, other), face_at(b, other)) }
  claim if are_apart(steps, other) { identical(node_at(a, other), node_at(b, other)) }

  if steps.size > 0 and other.size > 0 {
    other_paths_are_left(part_at(a, steps[0]), part_at(b, steps[0]), steps[1..], other[1..])
  }
}
