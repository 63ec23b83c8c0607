// Compares two manifests field by field.

pub module

part comparable, patchable

import arrays
import type_parts { Array, Optional, Rule, Slice, Unmet }
import ./changes
import ./edits
import ./failures { error_here }
import ./paths
import ./trees { Node, Parts, Shape, Value, step_for_key }

pub type Change = changes.Change
pub type Kind = changes.Kind
pub type FieldPath = paths.FieldPath
pub type Step = paths.Step
pub type ApplyError = failures.ApplyError
pub type Reason = failures.Reason

// Returns every difference between two manifests. Lists are matched by position, and maps by key.
pub fn compare<T: Comparable>(before: T, after: T) -> List<Change> {
  edits.between(before.to_tree(), after.to_tree()).map(changes.describe)
}
