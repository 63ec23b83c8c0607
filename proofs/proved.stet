// The lemmas for `round_trip`.

part of proved

proof fn all_differ(kept: [Kept], tops: Tops, skipped: Set<FieldPath>) {
  require lists_unskipped(kept, tops, asked => skipped.has(asked))
  claim every found in edits_in(kept) { tops.differ_at(found) and fits(found, tops.before) }
  claim every path: Route {
    if is_reported(path.steps, kept) { times_covered(edits_in(kept), path.steps) > 0 }
  }
}

proof fn unskipped_paths_are_new(kept: [Kept], tops: Tops, skipped: Set<FieldPath>, patched: Node) {
  require lists_unskipped(kept, tops, asked => skipped.has(asked))
  require are_made(edits_in(kept), tops.before, patched)
  claim every path: Route {
    is_hidden(path.steps, asked => skipped.has(asked))
      or face_at(patched, path.steps) == face_at(tops.after, path.steps)
  } by {
    all_differ(kept, tops, skipped)
    if edits_in(kept).first_where(found => found.steps.is_prefix_of(path.steps)) is some(found) {
      in_two_legs(patched, found.steps, path.steps)
      in_two_legs(tops.after, found.steps, path.steps)
    }
  }
}

proof fn skipped_values_stay(kept: [Kept], tops: Tops, skipped: Set<FieldPath>) {
  require lists_unskipped(kept, tops, asked => skipped.has(asked))
  claim every path: Route {
    if is_hidden(path.steps, asked => skipped.has(asked))
        and keeps_its_place(path.steps, tops, skipped) {
      every found in edits_in(kept) { are_apart(found.steps, path.steps) }
    }
  } by {
    if is_hidden(path.steps, asked => skipped.has(asked))
        and keeps_its_place(path.steps, tops, skipped) {
      prove every one in kept {
        are_apart(one.found.steps, path.steps)
          and every needed in one.needs { are_apart(needed.steps, path.steps) }
      } by {
        one_change_spares(one, tops, skipped, path.steps)
      }
    }
  }
}

proof fn one_change_spares(one: Kept, tops: Tops, skipped: Set<FieldPath>, steps: [Step]) {
  require is_unskipped_difference(one, tops, asked => skipped.has(asked))
  require is_hidden(steps, asked => skipped.has(asked)), keeps_its_place(steps, tops, skipped)
  claim are_apart(one.found.steps, steps)
  claim every needed in one.needs { are_apart(needed.steps, steps) }

  // A change above the value would be to a holder that both trees have, so it would have emptied
  // it.
  above = one.found.steps
  if above.is_prefix_of(steps) {
    next = steps[above.size]
    prove tops.agree_at(steps[..above.size])
    one_step_further(tops.after, above, next)
    in_two_legs(tops.before, above + [next], steps)
  }
}
