// Describes an edit for the person who reads the comparison.

import ./edits { Edit, Tops }
import ./paths { FieldPath }
import ./skipping
import ./trees { Node, Value }

pub type Kind =
  | added    // It was absent, and is now present, even if it's empty.
  | removed  // It was present, even if it was empty, and is now absent.
  | emptied  // It's a text, list, map or set that's still present, and now holds nothing.
  | altered  // It's present on both sides, and differs in any other way.

// One difference between two manifests.
pub type Change {
  pub readonly path: FieldPath,
  pub readonly kind: Kind,
  pub readonly before: Text?,  // The old value as text, or none if it was absent.
  pub readonly after: Text?,   // The new value as text, or none if it's absent.
  internal found: Edit,
  internal needs: List<Edit>,  // Skipped edits, which are applied with this one but not reported.
}
  claim (@kind == :added) == (@before is none)
  claim (@kind == :removed) == (@before is not none and @after is none)

Change is Equal

// Prints as one line, such as `altered layers[0].size: 10 -> 12`.
Change is Shown {
  fn text(self) -> Text {
    "{@kind} {@path}: {@before else "(absent)"} -> {@after else "(absent)"}"
  }
}

// Returns the changes between two trees, apart from those that the rule skips.
internal fn between(
  take before: Node,
  take after: Node,
  skip: readonly fn(FieldPath) -> Bool,
) -> List<Change> {
  spec tops = Tops { before, after }
  var reported = List<Change>()
  for kept in take skipping.keep(edits.between(before, after), skip, proof_only(tops)) {
    reported.push(describe(kept.found, kept.needs))
  }

  reported
}

fn describe(take found: Edit, take needs: List<Edit>) -> Change {
  // Absent and empty are never mixed up: an empty value is always shown, and isn't called removed.
  claim if holds_nothing(found.before) { result.before is not none }
  claim if holds_nothing(found.after) { result.after is not none }
  claim (result.kind == :emptied) == (result.before is not none and holds_nothing(found.after))

  is_field = found.steps.last() is none | some(:field(_))
  before = present(found.before, is_field)
  after = present(found.after, is_field)

  Change {
    path: FieldPath { steps: found.steps },
    kind: kind_of(before, after),
    before: before.map(value => value.written()),
    after: after.map(value => value.written()),
    found,
    needs,
  }
}

// A field that's none is absent. An item or an entry that's none still takes up its position or
// its key, so it's present, with the value `none`.
fn present(node: Node?, is_field: Bool) -> read Value? {
  some(found) = node else return none
  if is_field and found.value is :absent(0) { none } else { found.value }
}

fn kind_of(before: read Value?, after: read Value?) -> Kind {
  if before is none { return :added }
  value = after else return :removed
  if value.is_empty() { :emptied } else { :altered }
}

spec fn holds_nothing(node: Node?) -> Bool {
  some(found) = node else return false
  match found.value {
    :text(text) => text.size == 0
    :group(shape, parts) => shape is :list | :map | :set and parts.size == 0
    else => false
  }
}
