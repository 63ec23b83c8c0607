// Checks each change's line, their order and the result of `apply` against the nested model.

import differ { Change, FieldPath, apply, compare_matching }
import random { Rng }
import ./models/nested {
  Rules, expected_lines, expected_result, matches_by_identity, paths_that_matter, values_by_path,
}
import ./models/one_list { staying }
import ./models/views { View, Viewed }
import ./nested_samples { Drawn, NestedLayer, NestedManifest, changes_under, with_drawn_skips }
import ./samples { lines, outcome }

fn check(before: NestedManifest, after: NestedManifest, rules: Rules) {
  changes = changes_under(rules, before, after)
  expect lines(changes) == expected_lines(before.view(), after.view(), "", rules)

  expected = expected_result(before.view(), after.view(), "", rules)
  expect apply(before, changes).view() == expected
  expect apply(before, changes.reversed()).view() == expected
  if rules.skipped.is_empty() { expect apply(before, changes) == after }
}

fn check_with_skips(edit rng: Rng, seed: Int?) {
  before = NestedManifest.drawn(edit rng)
  after = NestedManifest.drawn(edit rng)
  rules = Rules { skipped: Set(), seed }
  check(before, after, rules)
  for one_in in [10, 3] {
    check(before, after, with_drawn_skips(rules, one_in, before, after, edit rng))
  }
}

test "it agrees with the model, whether no paths are skipped, a few or many" (seed: u64) {
  var rng = random.new(seed)
  check_with_skips(edit rng, none)
}

test "it agrees with the model when each list is matched in its own way" (seed: u64) {
  var rng = random.new(seed)
  check_with_skips(edit rng, rng.below(1_000_000))
}

test "one comparison's changes can follow another's, however each matched its lists" (seed: u64) {
  var rng = random.new(seed)
  builds = List.filled_by(4, _ => NestedManifest.drawn(edit rng))
  changes = [0, 1, 2].flat_map(at => {
    rules = Rules { skipped: Set(), seed: if rng.below(4) == 0 { none } else { rng.below(1000) } }
    compare_matching(builds[at], builds[at + 1], list => rules.matching(".{list}"))
  })

  expect apply(builds[0], changes) == builds[3]
}

// A comparison with drawn rules, and some or all of its changes, in any order.
data Comparison { reported: List<Text>, is_by_identity: Bool, taken: List<Change> }

fn Comparison.drawn(before: NestedManifest, after: NestedManifest, edit rng: Rng) -> Comparison {
  matching = Rules { skipped: Set(), seed: if rng.below(3) == 0 { none } else { rng.below(1000) } }
  rules = with_drawn_skips(matching, [3, 10, 1000][rng.below(3)], before, after, edit rng)
  changes = changes_under(rules, before, after)

  one_in = [1, 1, 2, 5][rng.below(4)]
  var taken = changes.filter(_ => rng.below(one_in) == 0)
  rng.shuffle(edit taken)
  Comparison {
    reported: lines(changes),
    is_by_identity: matches_by_identity(before.view(), after.view(), "", rules),
    taken,
  }
}

type Outcome = built(NestedManifest) | refused(Text)

fn after_calls(take manifest: NestedManifest, calls: [List<Change>]) -> Outcome {
  var built = manifest
  for changes in calls {
    built = apply(built, changes) catch error { return :refused("{error}") }
  }

  :built(built)
}

test "one call gives what two calls give, if either comparison matched by identity" (seed: u64) {
  var rng = random.new(seed)
  (a, b, c) =
    (NestedManifest.drawn(edit rng), NestedManifest.drawn(edit rng), NestedManifest.drawn(edit rng))
  first = Comparison.drawn(a, b, edit rng)
  reached = apply(a, first.taken) catch _ { copy b }

  for (before, after) in [(copy a, copy b), (copy b, copy c), (reached, c)] {
    second = Comparison.drawn(before, after, edit rng)
    may_count_as_one = (not first.is_by_identity and not second.is_by_identity)
      or (before == a and after == b and first.reported == second.reported)
    if not may_count_as_one {
      expect after_calls(a, [first.taken + second.taken])
        == after_calls(a, [first.taken, second.taken])
    }
  }
}

// A path can be as long as a whole item or key, so asking about all that's inside one is quadratic.
test "the skip rule is only asked about paths that matter, however much is the same" (seed: u64) {
  var rng = random.new(seed)
  before = NestedManifest.drawn(edit rng)
  after = NestedManifest {
    ..NestedManifest.drawn(edit rng),
    layers: before.layers + List<NestedLayer>.drawn(edit rng),
    labels: before.labels,
  }

  rules = Rules { skipped: Set(), seed: rng.below(1000) }
  that_matter = Set.of(paths_that_matter(before.view(), after.view(), "", rules))
  _ = compare_matching(
    before,
    after,
    list => rules.matching(".{list}"),
    path => {
      if not that_matter.has(".{path}") { panic("it was asked about {path}") }
      false
    },
  )
}

// The path of the nearest staying item before the one that the change adds or moves.
fn item_to_follow(
  change: Change,
  olds: Map<Text, View>,
  news: Map<Text, View>,
  rules: Rules,
) -> Text? {
  position = try change.new_position()
  list = ".{FieldPath { steps: change.path.steps[..change.path.steps.size - 1] }}"
  (:holder(_, old_items), :holder(_, new_items)) = (olds[list], news[list]) else never
  new_names = rules.named(:list, new_items, list).keys()
  stays = staying(rules.named(:list, old_items, list).keys(), new_names, [])
  list + try new_names[..position].last_where(name => stays.has(name))
}

test "a conflict's cause is true of the manifest, and is given whenever it's true" (seed: u64) {
  var rng = random.new(seed)
  (before, after) = (NestedManifest.drawn(edit rng), NestedManifest.drawn(edit rng))
  rules = Rules { skipped: Set(), seed: rng.below(1000) }
  olds = values_by_path(before.view(), "", rules)
  news = values_by_path(after.view(), "", rules)

  for target in [copy after, NestedManifest.drawn(edit rng)] {
    values = values_by_path(target.view(), "", rules)
    for change in changes_under(rules, before, after) {
      path = ".{change.path}"
      has_value = values.get(path) is some(value) and (value is not :unset or path.ends_with("]"))
      answer = outcome(target, [change])
      said = answer.trim_prefix("can't apply the changes at {change.path}: ")
      if item_to_follow(change, olds, news, rules) is some(item) and not values.has(item) {
        expect said == "it follows {item.trim_prefix(".")}, which the manifest doesn't have"
      } else if change.kind == :added and has_value {
        expect said == "the manifest already has a value there"
      } else {
        expect said is "applied" | "the manifest doesn't have the change's old value there"
          or said.ends_with("the list would have a gap there")
      }
    }
  }
}
