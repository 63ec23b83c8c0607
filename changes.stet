// What a change is, and how an edit or a move is described for the person who reads it.

import ./paths { FieldPath, Step }
import ./placements { Placement }
import ./places { holds_nothing }
import ./skipping { Kept }
import ./trees { Node, Value, present }

pub type Kind =
  | added    // It was absent, and is now present, even if it's empty.
  | removed  // It was present, even if it was empty, and is now absent.
  | emptied  // It's a text, list, map or set that held something, and now holds nothing.
  | altered  // It's present on both sides, and differs in any other way.
  | moved    // It's an item that changed order. Its values are its old and new positions.

// One difference between two manifests.
pub type Change {
  pub readonly path: FieldPath,
  pub readonly kind: Kind,
  pub readonly before: Text?,  // The old value as text, or none if it was absent.
  pub readonly after: Text?,   // The new value as text, or none if it's absent.
  // What it describes, and the skipped edits that are applied with it. A move edits no value.
  internal readonly kept: Kept?,
  // Where an item that's matched by identity was and goes, if it's added, removed or moved.
  internal placement: Box<Placement>? = none,
  // The fingerprint of the comparison that found it, if that matched any list by identity.
  internal comparison: u64? = none,
}
  claim (@kind == :moved) == (@kept is none)
  claim if @kept is some(kept) { @path.steps == kept.found.steps }
  claim if @kept is some(kept) {
    (@before is none) == is_absent(kept.found.before, @path.steps)
  }
  claim if @kept is some(kept) { (@after is none) == is_absent(kept.found.after, @path.steps) }
  claim if @kept is some(kept) and @before is some(text) and kept.found.before is some(node) {
    text == node.value.shown()
  }
  claim if @kept is some(kept) and @after is some(text) and kept.found.after is some(node) {
    text == node.value.shown()
  }
  claim (@kind == :emptied)
    == (@kept is some(kept) and has_a_value(kept.found.before) and holds_nothing(kept.found.after))
  claim (@kind == :added) == (@before is none)
  claim (@kind == :removed) == (@before is not none and @after is none)

Change is Equal

// Where a removed or moved item was, counting from 0 in the whole list. It's none for any other
// change, and in a list that's matched by position, where the path says it.
pub fn Change.old_position(self) -> Int? { (try @placement).before }

// Where an added or moved item is in the new list. Otherwise it's none, as for `old_position`.
pub fn Change.new_position(self) -> Int? { (try @placement).after }

// Prints as one line, such as `altered layers[0].size: 10 -> 12`, or
// `added steps["pad"] at 2: (absent) -> "pad"`.
Change is Shown {
  fn text(self) -> Text {
    position = match (@old_position(), @new_position()) {
      (some(at), none) | (none, some(at)) => " at {at}"
      else => ""
    }

    "{@kind} {@path}{position}: {@before else "(absent)"} -> {@after else "(absent)"}"
  }
}

// What the changes do to values, which leaves out the moves.
internal spec fn kept_in(changes: [Change]) -> [Kept] { changes.filter_map(change => change.kept) }

internal fn describe(take kept: Kept) -> Change {
  claim identical(result.kept, kept)

  // Absent and empty are never mixed up: an empty value is always shown, and isn't called removed.
  claim if holds_nothing(kept.found.before) { result.before is not none }
  claim if holds_nothing(kept.found.after) { result.after is not none }

  found = kept.found
  before = present(found.before, found.steps)
  after = present(found.after, found.steps)

  Change {
    path: FieldPath { steps: found.steps },
    kind: kind_of(before, after),
    before: before.map(value => value.shown()),
    after: after.map(value => value.shown()),
    kept,
  }
}

// Returns none unless the item is in both lists.
internal fn describe_move(path: FieldPath, placement: Placement) -> Change? {
  (some(before), some(after)) = (placement.before, placement.after) else return none
  Change {
    path,
    kind: :moved,
    before: "{before}",
    after: "{after}",
    kept: none,
    placement: Box.of(placement),
  }
}

fn kind_of(before: read Value?, after: read Value?) -> Kind {
  old_value = before else return :added
  new_value = after else return :removed
  if new_value.is_empty() and old_value is not :absent(_) { :emptied } else { :altered }
}

spec fn has_a_value(node: Node?) -> Bool { node is some(found) and found.value is not :absent(_) }

// True if there's nothing at the path, or it leads to a field or a whole manifest that's none.
spec fn is_absent(node: Node?, steps: [Step]) -> Bool {
  some(found) = node else return true
  found.value is :absent(0) and (steps.size == 0 or steps[steps.size - 1] is :field(_))
}
