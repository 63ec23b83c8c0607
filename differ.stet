// Compares two manifests field by field.

pub module

part comparable, patchable

import bitset { BitSet }
import decimal
import sorted { SortedSet }
import type_parts { Array, Optional, Refused, Rule, Slice, Unmet }
import ./arranging
import ./changes
import ./comparing
import ./edits { Tops }
import ./failures { error_here }
import ./matching
import ./paths
import ./trees { Node, Parts, RecordType, Shape, Value, step_for_key }

pub type Change = changes.Change
pub type Kind = changes.Kind
pub type FieldPath = paths.FieldPath
pub type Step = paths.Step
pub type Item = paths.Item
pub type Identity = paths.Identity
pub type Matching = matching.Matching
pub type MatchError = failures.MatchError
pub type ApplyError = failures.ApplyError
pub type Reason = failures.Reason
pub type Cause = failures.Cause

// Returns the differences between two manifests. Lists are matched by position, and maps by key.
//
// `skip` is asked about each path that leads to a difference, apart from the empty one, and may be
// asked more than once. If it returns true, nothing is reported at that path or below it.
pub fn compare<T: Comparable>(
  before: T,
  after: T,
  skip: readonly fn(FieldPath) -> Bool = skip_nothing,
) -> List<Change> {
  claim comparing.reports(result, Tops { before: top_of(before), after: top_of(after) }, skip)
  claim every change in result { change.kind != :moved and change.comparison is none }

  comparing.find_changes(top_of(before), top_of(after), skip)
}

// Does as `compare` does, but asks `rule` how to match each list that both manifests have, if it
// differs and isn't skipped. Items that are matched by a field, or whole, can be reported as moved.
// It fails if one of such a list's items lacks the field that the rule names.
//
// Here `skip` is also asked about each item of such a list, even one that doesn't differ.
pub fn compare_matching<T: Comparable>(
  before: T,
  after: T,
  rule: readonly fn(FieldPath) -> Matching,
  skip: readonly fn(FieldPath) -> Bool = skip_nothing,
) -> List<Change> fails MatchError {
  matching.match_and_compare(top_of(before), top_of(after), rule, skip)
}

// The skip rule that's used if none is given.
pub fn skip_nothing(_path: FieldPath) -> Bool { false }

// Returns the manifest with the changes made, in order. Given what a comparison returned, that
// turns `before` into `after`, except at skipped paths. It fails if a change's old value isn't
// there, or an item to move or to follow, if an addition finds a value there already, or if the
// result wouldn't be a valid T, as can happen if some are left out.
//
// Several comparisons' changes give what a call for each would. But neighbors count as one if they
// only matched by position, or found the same changes in the same manifests.
pub fn apply<T: Patchable>(manifest: T, wanted: [Change]) -> T fails ApplyError {
  spec is_one_comparison = every change in wanted { change.comparison == wanted[0].comparison }
  claim if is_one_comparison and apply_one_comparison(manifest, wanted) fails _ { fails }
  claim if is_one_comparison and apply_one_comparison(manifest, wanted) returns built {
    succeeds and identical(result, built)
  }

  if wanted.all(change => change.comparison == wanted[0].comparison) {
    return apply_one_comparison(manifest, wanted)
  }

  // The manifest is built after each one, since that's what puts its lists' positions in order,
  // finds gaps and tests its type's rules.
  runs = wanted.chunks_by(change => change.comparison)
  var built = apply_one_comparison(manifest, runs[0])
  for run in runs[1..] { built = apply_one_comparison(built, run) }
  built
}

// Makes changes that all come from one comparison, or from ones that only matched by position.
fn apply_one_comparison<T: Patchable>(manifest: T, wanted: [Change]) -> T fails ApplyError {
  // It builds the result from the patched tree, and only fails if patching or building does.
  claim if arranging.patch_and_arrange(top_of(manifest), wanted) fails _ { fails }
  claim if arranging.patch_and_arrange(top_of(manifest), wanted) returns patched {
    if T.from_tree(patched.value) returns built { succeeds and identical(result, built) }
  }

  claim if arranging.patch_and_arrange(top_of(manifest), wanted) returns patched {
    if T.from_tree(patched.value) fails _ { fails }
  }

  T.from_tree(arranging.patch_and_arrange(top_of(manifest), wanted).value)
}

fn top_of<T: Comparable>(manifest: T) -> Node { Node { value: manifest.to_tree() } }
