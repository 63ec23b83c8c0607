// Leaves out the edits at the paths that a caller's rule skips.

part proofs/skipping

import ./edits {
  Edit, Tops, is_smallest, never_overlap, next_step, step_down, the_rest_agree, times_covered,
}
import ./paths { FieldPath, Step }
import ./places { Route, face, part_at }

// An edit to report, with the skipped edits that it can't be made without. A list has no gaps, so
// adding an item takes the new ones before it, and removing an item takes the old ones after it.
internal data Kept { found: Edit, needs: List<Edit> = [] }

internal spec fn edits_in(kept: [Kept]) -> [Edit] { kept.flat_map(one => [one.found] + one.needs) }

// True if the path is at or below one that the rule skips. The empty path can't be skipped.
internal spec fn is_hidden(steps: [Step], skip: readonly fn(FieldPath) -> Bool) -> Bool {
  any above: FieldPath {
    above.steps.size > 0 and above.steps.is_prefix_of(steps) and skip(above)
  }
}

// True if these are all of the trees' differences that the rule doesn't skip, each listed once.
internal spec fn lists_unskipped(
  kept: [Kept],
  tops: Tops,
  skip: readonly fn(FieldPath) -> Bool,
) -> Bool {
  (every one in kept { is_unskipped_difference(one, tops, skip) })
    and never_overlap(edits_in(kept))
    and every path: Route {
      is_hidden(path.steps, skip) or tops.agree_at(path.steps) or is_reported(path.steps, kept)
    }
}

internal spec fn is_reported(steps: [Step], kept: [Kept]) -> Bool {
  any one in kept { one.found.steps.is_prefix_of(steps) }
}

internal spec fn is_unskipped_difference(
  kept: Kept,
  tops: Tops,
  skip: readonly fn(FieldPath) -> Bool,
) -> Bool {
  tops.differ_at(kept.found)
    and not is_hidden(kept.found.steps, skip)
    and spares_skipped(kept.found, skip)
    and every needed in kept.needs { tops.differ_at(needed) and fills_gap(needed, kept.found) }
}

// True unless the edit is of a whole group that still has parts, or that had one which is skipped.
spec fn spares_skipped(found: Edit, skip: readonly fn(FieldPath) -> Bool) -> Bool {
  face(found.before) != face(found.after) or every step: Step {
    part_at(found.after, step) is none
      and (part_at(found.before, step) is none or not is_hidden(found.steps + [step], skip))
  }
}

// True if `needed` adds or removes a position beside the one that `found` changes.
spec fn fills_gap(needed: Edit, found: Edit) -> Bool {
  needed.steps.last() is some(:position(_))
    and needed.steps.size == found.steps.size
    and needed.steps[..needed.steps.size - 1].is_prefix_of(found.steps)
    and (needed.before is none or needed.after is none)
}

// The edits have to be in the order that `edits.between` gives, in which a list's added or removed
// items are next to each other, first to last.
internal fn keep(
  take all: List<Edit>,
  skip: readonly fn(FieldPath) -> Bool,
  tops: ProofOnly<Tops>,
) -> List<Kept> {
  proved require tops.differ_by(all), every found in all { is_smallest(found) }
  claim lists_unskipped(result, tops, skip)

  var kept = List<Kept>(), skipped_additions = List<Edit>()
  split = split_around_skips(all, skip, tops)
  spec pieces = split
  for at, found in take split {
    invariant every one in kept { is_unskipped_difference(one, tops, skip) }
    invariant are_additions_to_one_list(skipped_additions, tops)
    invariant accounts_for(pieces[..at], kept, skipped_additions, skip)

    proof count_the_last(kept)
    if skipped_additions.last() is some(last) and not are_in_one_list(last, found) {
      skipped_additions.clear()
    }

    if not is_skipped(found.steps, skip) {
      kept.push(Kept { found, needs: replace(edit skipped_additions, []) })
    } else if found.before is none {
      skipped_additions.push(found)
    } else if found.after is none and edit kept.last() is some(previous) {
      if previous.found.after is none and are_in_one_list(previous.found, found) {
        previous.needs.push(found)
      }
    }

    proof count_the_last(kept)
  }

  kept
}

// Skipping a path skips all that's below it, so the rule is asked about each step on the way down.
fn is_skipped(steps: [Step], skip: readonly fn(FieldPath) -> Bool) -> Bool {
  claim result == is_hidden(steps, skip)

  var path = FieldPath { steps: [] }
  for step in steps {
    path.steps.push(step)
    if skip(path) { return true }
  }

  false
}

// Emptying a list, a map or a set would take its skipped parts too. So if it has any, this replaces
// that edit with a removal for each part.
fn split_around_skips(
  take all: List<Edit>,
  skip: readonly fn(FieldPath) -> Bool,
  tops: ProofOnly<Tops>,
) -> List<Edit> {
  proved require tops.differ_by(all), every found in all { is_smallest(found) }
  claim tops.differ_by(result)
  claim every found in result { spares_skipped(found, skip) }

  // Usually nothing is emptied, and moving every edit to a new list would slow a large comparison.
  if not all.any(whole => whole.after?.value is some(:group(_, parts)) and parts.is_empty()) {
    return all
  }

  var split = List<Edit>()
  split.reserve(all.size)
  for at, whole in take all {
    invariant every found in split { tops.differ_at(found) and spares_skipped(found, skip) }
    invariant tops.have_added([], split, path => times_covered((old all)[..at], path) > 0)

    removals = removals_for(whole, tops)
    if removals.any(removal => is_skipped(removal.steps, skip)) {
      split.append(removals)
    } else {
      split.push(whole)
    }
  }

  split
}

// Returns a removal for each part of the group that the edit empties, if it empties one.
fn removals_for(whole: Edit, tops: ProofOnly<Tops>) -> List<Edit> {
  proved require tops.differ_at(whole), is_smallest(whole)
  claim every found in result { tops.differ_at(found) and found.after is none }
  claim result.is_empty() or tops.have_added([], result, path => whole.steps.is_prefix_of(path))
  claim face(whole.before) != face(whole.after) or every step: Step {
    part_at(whole.before, step) is none or has_edit_at(result, whole.steps + [step])
  }

  // `edits.between` only gives an edit whose sides are groups of one kind if the new one is empty.
  var removals = List<Edit>()
  if whole.before is some(before)
      and whole.after is some(after)
      and before.value is :group(old_shape, parts)
      and after.value is :group(new_shape, _)
      and old_shape == new_shape
      and before.key == after.key {
    proof the_rest_agree(tops, before, after, whole.steps)
    for step, part in parts {
      invariant every found in removals { tops.differ_at(found) and found.after is none }
      invariant every done, _ in parts {
        _rest.has(done) or has_edit_at(removals, whole.steps + [done])
      }

      invariant tops.have_added([], removals, path => {
        next_step(whole.steps, path) is some(next) and parts.has(next) and not _rest.has(next)
      })

      proof step_down(tops, whole.steps, step)
      removals.push(Edit { steps: whole.steps + [step], before: part, after: none })
    }
  }

  removals
}

fn are_in_one_list(a: Edit, b: Edit) -> Bool {
  a.steps.last() is some(:position(_))
    and b.steps.last() is some(:position(_))
    and a.steps[..a.steps.size - 1] == b.steps[..b.steps.size - 1]
}
