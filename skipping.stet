// Leaves out the edits at the paths that a caller's rule skips.

import ./edits { Edit }
import ./paths { FieldPath, Step }

// An edit to report, with the skipped edits that it can't be made without. A list has no gaps, so
// adding an item takes the new ones before it, and removing an item takes the old ones after it.
internal data Kept { found: Edit, needs: List<Edit> = [] }

// The edits have to be in the order that `edits.between` gives, in which a list's added or removed
// items are next to each other, first to last.
internal fn keep(take all: List<Edit>, skip: readonly fn(FieldPath) -> Bool) -> List<Kept> {
  var kept = List<Kept>(), skipped_additions = List<Edit>()
  for whole in take all {
    for found in take split_around_skips(whole, skip) {
      if skipped_additions.last() is some(last) and not are_in_one_list(last, found) {
        skipped_additions.clear()
      }

      if not is_skipped(found.steps, skip) {
        kept.push(Kept { found, needs: replace(edit skipped_additions, []) })
      } else if found.before is none {
        skipped_additions.push(found)
      } else if found.after is none and edit kept.last() is some(previous) {
        if previous.found.after is none and are_in_one_list(previous.found, found) {
          previous.needs.push(found)
        }
      }
    }
  }

  kept
}

// Skipping a path skips all that's below it, so the rule is asked about each step on the way down.
fn is_skipped(steps: [Step], skip: readonly fn(FieldPath) -> Bool) -> Bool {
  var path = FieldPath { steps: [] }
  for step in steps {
    path.steps.push(step)
    if skip(path) { return true }
  }

  false
}

// Emptying a list, a map or a set would take its skipped parts too. So if it has any, this returns
// a removal for each part. Otherwise it returns just the edit.
fn split_around_skips(take whole: Edit, skip: readonly fn(FieldPath) -> Bool) -> List<Edit> {
  if whole.before?.value is some(:group(_, parts))
      and whole.after is some(after)
      and after.value.is_empty() {
    removals =
      parts.map((step, part) => Edit { steps: whole.steps + [step], before: part, after: none })
    if removals.any(removal => is_skipped(removal.steps, skip)) { return removals }
  }

  [whole]
}

fn are_in_one_list(a: Edit, b: Edit) -> Bool {
  a.steps.last() is some(:position(_))
    and b.steps.last() is some(:position(_))
    and a.steps[..a.steps.size - 1] == b.steps[..b.steps.size - 1]
}
