// Compares two manifests field by field.

pub module

part comparable, patchable

import arrays
import type_parts { Array, Optional, Refused, Rule, Slice, Unmet }
import ./changes
import ./edits
import ./failures { error_here }
import ./paths
import ./trees { Node, Parts, Shape, Value, step_for_key }

pub type Change = changes.Change
pub type Kind = changes.Kind
pub type FieldPath = paths.FieldPath
pub type Step = paths.Step
pub type ApplyError = failures.ApplyError
pub type Reason = failures.Reason

// Returns every difference between two manifests. Lists are matched by position, and maps by key.
pub fn compare<T: Comparable>(before: T, after: T) -> List<Change> {
  edits.between(before.to_tree(), after.to_tree()).map(found => changes.describe(found))
}

// Returns the manifest with the changes made, in order. With all that `compare(before, after)`
// returned, that turns `before` into `after`. It fails if a change's old value isn't there, or if
// the result wouldn't be a valid T, which can happen when some changes are left out.
pub fn apply<T: Patchable>(manifest: T, list: [Change]) -> T fails ApplyError {
  var root = Node { value: manifest.to_tree() }
  for change in list {
    if not edits.apply(change.found, change.found.steps, edit root) {
      fail ApplyError { path: change.path, reason: :conflict }
    }
  }

  T.from_tree(root.value)
}
