// The words that claims use for what's at each path of a tree. Nothing here is compiled.

import ./paths { Step }
import ./trees { Node, Shape, Value }

// Any path at all, for a claim about every one. Unlike a FieldPath's, its size has no limit.
internal spec data Route { steps: List<Step> }

internal spec fn part_at(node: Node?, step: Step) -> Node? {
  some(found) = node else return none
  :group(_, parts) = found.value else return none
  parts.get(step)
}

internal spec fn node_at(node: Node?, steps: [Step]) -> Node? {
  claim if node is none { result is none }

  [step, ..] = steps else return node
  node_at(part_at(node, step), steps[1..])
}

// All that there is to a node, apart from its parts.
internal spec type Face =
  | missing
  | single(key: Value?, value: Value)
  | holder(key: Value?, shape: Shape)

internal spec fn face(node: Node?) -> Face {
  some(found) = node else return :missing
  if found.value is :group(shape, _) {
    :holder(found.key, shape)
  } else {
    :single(found.key, found.value)
  }
}

internal spec fn face_at(node: Node?, steps: [Step]) -> Face { face(node_at(node, steps)) }

// True if the path is the empty one, or is one step below a group, which could hold a part there.
internal spec fn has_room_at(node: Node?, steps: [Step]) -> Bool {
  steps.size == 0 or face_at(node, steps[..steps.size - 1]) is :holder(_, _)
}

internal spec fn holds_nothing(node: Node?) -> Bool {
  some(found) = node else return false
  match found.value {
    :text(text) => text.size == 0
    :group(shape, parts) => shape is :list | :map | :set and parts.size == 0
    else => false
  }
}

// True if the path goes below a value that's empty in this tree.
internal spec fn is_inside_empty(steps: [Step], top: Node) -> Bool {
  any size in 0..steps.size { holds_nothing(node_at(top, steps[..size])) }
}

// True if neither path is at or below the other.
internal spec fn are_apart(a: [Step], b: [Step]) -> Bool {
  not a.is_prefix_of(b) and not b.is_prefix_of(a)
}

// True if two trees can only differ at or below this path. Each group on the way down to it has the
// same shape and key in both, and the same other parts.
internal spec fn same_outside(a: Node?, b: Node?, steps: [Step]) -> Bool {
  [step, ..] = steps else return true
  identical(face(a), face(b))
    and (every other: Step {
      other == step or identical(part_at(a, other), part_at(b, other))
    })
    and same_outside(part_at(a, step), part_at(b, step), steps[1..])
}

internal proof fn other_paths_are_left(a: Node?, b: Node?, steps: [Step], other: [Step]) {
  require same_outside(a, b, steps)
  claim if not steps.is_prefix_of(other) { identical(face_at(a, other), face_at(b, other)) }
  claim if are_apart(steps, other) { identical(node_at(a, other), node_at(b, other)) }

  if steps.size > 0 and other.size > 0 {
    other_paths_are_left(part_at(a, steps[0]), part_at(b, steps[0]), steps[1..], other[1..])
  }
}

internal proof fn one_step_further(node: Node?, steps: [Step], step: Step) {
  claim identical(node_at(node, steps + [step]), part_at(node_at(node, steps), step))

  if steps.size > 0 { one_step_further(part_at(node, steps[0]), steps[1..], step) }
}

// If two trees are equal at a path, they're equal at each path below it.
internal proof fn equal_below(a: Node?, b: Node?, steps: [Step], below: [Step]) {
  require node_at(a, steps) == node_at(b, steps), steps.is_prefix_of(below)
  claim node_at(a, below) == node_at(b, below) and face_at(a, below) == face_at(b, below)
  decreases below.size

  if below.size > 0 {
    rest = if steps.size > 0 { steps[1..] } else { steps }
    equal_below(part_at(a, below[0]), part_at(b, below[0]), rest, below[1..])
  }
}

// Faces leave nothing out: two trees are equal if they have the same face at every path.
internal proof fn equal_faces(a: Node, b: Node) {
  require every path: Route { face_at(a, path.steps) == face_at(b, path.steps) }
  claim a == b

  equal_faces_from(a, b, Route { steps: [] }, a)
}

proof fn equal_faces_from(a: Node, b: Node, at: Route, here: Node) {
  require every path: Route { face_at(a, path.steps) == face_at(b, path.steps) }
  require identical(node_at(a, at.steps), here)
  claim node_at(b, at.steps) is some(there) and here == there

  prove face_at(a, at.steps) == face_at(b, at.steps)

  if here.value is :group(_, parts) {
    prove every step: Step { parts.get(step) == part_at(node_at(b, at.steps), step) } by {
      next = Route { steps: at.steps + [step] }
      one_step_further(a, at.steps, step)
      one_step_further(b, at.steps, step)  // Both trees take the same step.
      prove face_at(a, next.steps) == face_at(b, next.steps)
      if parts.get(step) is some(part) { equal_faces_from(a, b, next, part) }
    }
  }
}

internal proof fn in_two_legs(node: Node?, first: [Step], whole: [Step]) {
  require first.is_prefix_of(whole)
  claim identical(node_at(node, whole), node_at(node_at(node, first), whole[first.size..]))

  if first.size > 0 { in_two_legs(part_at(node, first[0]), first[1..], whole[1..]) }
}
