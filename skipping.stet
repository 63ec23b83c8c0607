// Leaves out the edits at the paths that a caller's rule skips.

part proofs/skipping

import ./edits { Edit, Tops, is_smallest, never_overlap, the_rest_agree, times_covered }
import ./paths { FieldPath, Step }
import ./places { Route, face, part_at }
import ./trees { Node }

// An edit to report, with the skipped edits that it can't be made without. A list has no gaps, so
// adding an item takes the new ones before it, and removing an item takes the old ones after it.
internal data Kept { found: Edit, needs: List<Edit> = [] }

internal spec fn edits_in(kept: [Kept]) -> [Edit] { kept.flat_map(one => [one.found] + one.needs) }

// True if the path is at or below one that the rule skips. The empty path can't be skipped.
internal spec fn is_hidden(steps: [Step], skip: readonly fn(FieldPath) -> Bool) -> Bool {
  any above: FieldPath {
    above.steps.size > 0 and above.steps.is_prefix_of(steps) and skip(above)
  }
}

// True if these are all of the trees' differences that the rule doesn't skip, each listed once.
internal spec fn lists_unskipped(
  kept: [Kept],
  tops: Tops,
  skip: readonly fn(FieldPath) -> Bool,
) -> Bool {
  (every one in kept { is_unskipped_difference(one, tops, skip) })
    and never_overlap(edits_in(kept))
    and every path: Route {
      is_hidden(path.steps, skip) or tops.agree_at(path.steps) or is_reported(path.steps, kept)
    }
}

internal spec fn is_reported(steps: [Step], kept: [Kept]) -> Bool {
  any one in kept { one.found.steps.is_prefix_of(steps) }
}

internal spec fn is_unskipped_difference(
  kept: Kept,
  tops: Tops,
  skip: readonly fn(FieldPath) -> Bool,
) -> Bool {
  tops.differ_at(kept.found)
    and not is_hidden(kept.found.steps, skip)
    and has_unskipped_cause(kept.found, skip)
    and every needed in kept.needs { tops.differ_at(needed) and fills_gap(needed, kept.found) }
}

// An edit of a whole group that's still there has to empty it, of some part that isn't skipped.
spec fn has_unskipped_cause(found: Edit, skip: readonly fn(FieldPath) -> Bool) -> Bool {
  face(found.before) != face(found.after)
    or is_emptied(found.before, found.after, found.steps, skip)
}

// True if the value at this path is left with no parts, and had one that isn't skipped.
internal spec fn is_emptied(
  before: Node?,
  after: Node?,
  steps: [Step],
  skip: readonly fn(FieldPath) -> Bool,
) -> Bool {
  (every step: Step { part_at(after, step) is none }) and any step: Step {
    part_at(before, step) is not none and not is_hidden(steps + [step], skip)
  }
}

// True if `needed` adds or removes a position beside the one that `found` changes.
spec fn fills_gap(needed: Edit, found: Edit) -> Bool {
  needed.steps.last() is some(:position(_))
    and needed.steps.size == found.steps.size
    and needed.steps[..needed.steps.size - 1].is_prefix_of(found.steps)
    and (needed.before is none or needed.after is none)
}

// The edits have to be in the order that `find_edits` gives, in which a list's added or removed
// items are next to each other, first to last.
internal fn keep(
  take all: List<Edit>,
  skip: readonly fn(FieldPath) -> Bool,
  tops: ProofOnly<Tops>,
) -> List<Kept> {
  proved require tops.differ_by(all), every found in all { is_smallest(found) }
  claim lists_unskipped(result, tops, skip)

  var kept = List<Kept>(), skipped_additions = List<Edit>()
  for at, found in take all {
    invariant every one in kept { is_unskipped_difference(one, tops, skip) }
    invariant are_additions_to_one_list(skipped_additions, tops)
    invariant accounts_for((old all)[..at], kept, skipped_additions, tops, skip)

    proof count_the_last(kept)
    if skipped_additions.last() is some(last) and not are_in_one_list(last, found) {
      skipped_additions.clear()
    }

    if not is_skipped(found.steps, skip) {
      if only_loses_skipped(found, skip, tops) { continue }
      kept.push(Kept { found, needs: replace(edit skipped_additions, []) })
    } else if found.before is none {
      skipped_additions.push(found)
    } else if found.after is none and edit kept.last() is some(previous) {
      if previous.found.after is none and are_in_one_list(previous.found, found) {
        previous.needs.push(found)
      }
    }

    proof count_the_last(kept)
  }

  kept
}

// Skipping a path skips all that's below it, so the rule is asked about each step on the way down.
fn is_skipped(steps: [Step], skip: readonly fn(FieldPath) -> Bool) -> Bool {
  claim result == is_hidden(steps, skip)

  var path = FieldPath { steps: [] }
  for step in steps {
    path.steps.push(step)
    if skip(path) { return true }
  }

  false
}

// True if the edit empties a list, a map or a set whose parts are all skipped.
fn only_loses_skipped(
  found: Edit,
  skip: readonly fn(FieldPath) -> Bool,
  tops: ProofOnly<Tops>,
) -> Bool {
  proved require tops.differ_at(found), is_smallest(found)
  claim result or has_unskipped_cause(found, skip)
  claim every path: Route {
    if result and found.steps.is_prefix_of(path.steps) {
      is_hidden(path.steps, skip) or tops.agree_at(path.steps)
    }
  }

  parts = found.emptied_parts() else return false
  proof if (found.before, found.after) is (some(before), some(after)) {
    the_rest_agree(tops, before, after, found.steps)
  }

  parts.all((step, _) => is_skipped((copy found.steps) + [step], skip))
}

fn are_in_one_list(a: Edit, b: Edit) -> Bool {
  a.steps.last() is some(:position(_))
    and b.steps.last() is some(:position(_))
    and a.steps[..a.steps.size - 1] == b.steps[..b.steps.size - 1]
}
