// Checks each change's line, their order and the result of `apply` against the nested model.

import differ { apply }
import random { Rng }
import ./models/nested { Rules, expected_lines, expected_result }
import ./models/views { Viewed }
import ./nested_samples { Drawn, NestedManifest, changes_under, with_drawn_skips }
import ./samples { lines }

fn check(before: NestedManifest, after: NestedManifest, rules: Rules) {
  changes = changes_under(rules, before, after)
  expect lines(changes) == expected_lines(before.view(), after.view(), "", rules)

  expected = expected_result(before.view(), after.view(), "", rules)
  expect apply(before, changes).view() == expected
  expect apply(before, changes.reversed()).view() == expected
  if rules.skipped.is_empty() { expect apply(before, changes) == after }
}

fn check_with_skips(edit rng: Rng, seed: Int?) {
  before = NestedManifest.drawn(edit rng)
  after = NestedManifest.drawn(edit rng)
  rules = Rules { skipped: Set(), seed }
  check(before, after, rules)
  for one_in in [10, 3] {
    check(before, after, with_drawn_skips(rules, one_in, before, after, edit rng))
  }
}

test "it agrees with the model, whether no paths are skipped, a few or many" (seed: u64) {
  var rng = random.new(seed)
  check_with_skips(edit rng, none)
}

test "it agrees with the model when each list is matched in its own way" (seed: u64) {
  var rng = random.new(seed)
  check_with_skips(edit rng, rng.below(1_000_000))
}
