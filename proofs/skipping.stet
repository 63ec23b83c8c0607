// The terms and lemmas for proving that `keep` leaves out the skipped edits and no others.

part of skipping

spec fn are_additions_to_one_list(edits: [Edit], tops: Tops) -> Bool {
  every found in edits {
    tops.differ_at(found)
      and found.before is none
      and (edits.size == 1 or fills_gap(found, edits[edits.size - 1]))
  }
}

// True if each difference that's been seen is either skipped or reported, and none is held twice.
spec fn accounts_for(
  seen: [Edit],
  kept: [Kept],
  waiting: [Edit],
  tops: Tops,
  skip: readonly fn(FieldPath) -> Bool,
) -> Bool {
  every path: Route {
    times = times_covered(seen, path.steps)
    times_covered(edits_in(kept), path.steps) + times_covered(waiting, path.steps) <= times
      and (times == 0
        or is_hidden(path.steps, skip)
        or tops.agree_at(path.steps)
        or is_reported(path.steps, kept))
  }
}

proof fn count_the_last(kept: [Kept]) {
  claim if kept.last() is some(last) {
    every path: Route {
      times_covered(edits_in(kept), path.steps)
        == times_covered(edits_in(kept[..kept.size - 1]), path.steps)
          + times_covered([last.found], path.steps)
          + times_covered(last.needs, path.steps)
    }
  }
}
