// One call of `apply` that's given several comparisons' changes does as a call for each would.

import differ { ApplyError, Change, apply, compare, compare_matching }
import random { Rng }
import ./models/nested { Rules, matches_by_identity }
import ./models/views { Viewed }
import ./nested_samples { Drawn, NestedManifest, changes_under, with_drawn_skips }
import ./samples { Layer, Manifest, lines, matched, outcome, skip_paths, with_layers, with_steps }

fn layer_changes(before: Str, after: Str) -> List<Change> {
  matched(with_layers(before), with_layers(after))
}

test "layers that were added by position, in any order, are in place for the next comparison" {
  (one, two) = (with_layers("base"), with_layers("base libs app"))
  skipping = compare(one, two, skip_paths(["layers[1]"]))
  for first in [skipping, compare(one, two).reversed()] {
    for last in ["base libs app fix", ""] {
      expect apply(one, first + layer_changes("base libs app", last)) == with_layers(last)
    }
  }
}

const gap = "can't apply the changes at layers[1]: the list would have a gap there"

test "the next comparison doesn't close a gap" {
  full = with_layers("base libs app conf")
  first = compare(full, with_layers("base"))[..1].list()
  expect outcome(full, first + layer_changes("base", "base fix")) == gap
}

test "two matching rules don't add a layer twice" {
  whole = compare_matching(with_layers("app"), with_layers("base app"), _ => :by_item)
  expect outcome(with_layers("app"), layer_changes("app", "base app") + whole)
    == `can't apply the changes at layers[Layer { digest: "base", size: 1, created: 0 }]: the manifest already has a value there`
}

test "two comparisons of the same manifests can each bring a part" {
  before = Manifest { ..with_layers("app"), steps: ["x"] }
  after = Manifest {
    layers: [Layer { digest: "app", size: 2 }, Layer { digest: "new" }],
    steps: ["y"],
  }

  first = matched(before, after, path => { "{path}" == "steps" or path.ends_with_field("size") })

  second = compare_matching(
    before,
    after,
    list => if list.ends_with_field("steps") { :by_item } else { :by_position },
    skip_paths(["layers[1]"]),
  )

  expect apply(before, first + second) == after
}

test "comparisons that only differ in what they skip are still two" {
  (before, after) = (with_layers("base"), with_layers("base libs app"))
  changes = ["app", "libs"].flat_map(digest => {
    matched(before, after, skip_paths(["layers[digest=\"{digest}\"]"]))
  })

  expect apply(before, changes) == with_layers("base app libs")
}

test "a comparison that matched a list stands alone, even if it reports none of that list's items" {
  (short, long) = (with_layers("base"), with_layers("base libs app"))
  first = compare(short, long)[1..].list()
  second = compare_matching(
    Manifest { ..short, steps: ["debug"] },
    with_layers("base libs"),
    list => if list.ends_with_field("steps") { :by_item } else { :by_position },
    skip_paths([`steps["debug"]`]),
  )

  expect lines(second)
    == [`added layers[1]: (absent) -> Layer { digest: "libs", size: 1, created: 0 }`]
  expect outcome(short, first + second) == gap
}

data Image { steps: List<Text> } where steps.size > 0, "must have a step"

test "a type's rule is tested after each comparison" {
  (a, b, c) = (Image { steps: ["a"] }, Image { steps: ["b"] }, Image { steps: ["c", "b"] })
  removal = compare_matching(a, b, _ => :by_item)[..1].list()
  expect outcome(a, removal + compare_matching(b, c, _ => :by_item))
    == "can't apply the changes at .: the value would break a rule: must have a step"
}

test "a comparison's changes can come again after another's" {
  there = layer_changes("base libs app", "base app libs fix")
  back = layer_changes("base app libs fix", "base libs app")
  expect apply(with_layers("base libs app"), there + back + there)
    == with_layers("base app libs fix")
}

test "comparisons by position count as one, so the second can fill the first one's gap" {
  base = with_layers("base")
  first =
    compare(base, with_layers("base libs app")).filter(change => "{change.path}" == "layers[2]")
  expect outcome(base, first) == gap
  expect apply(base, first + compare(base, with_layers("base libs")))
    == with_layers("base libs app")
}

test "one build's changes can follow another's" (a: Manifest, b: Manifest, c: Manifest) {
  expect apply(a, compare(a, b) + compare(b, c)) == c
}

test "one comparison's changes can follow another's" {
  (a, b, c) = (with_steps("s"), with_steps("s x"), with_steps("p s y x"))
  expect apply(a, matched(a, b) + matched(b, c) + compare(c, a) + matched(a, c)) == c
}

test "a layer isn't added twice by two matching rules' changes" {
  before = Manifest { ..with_layers("a"), steps: ["a"] }
  after = Manifest { ..with_layers("a b"), steps: [] }
  by_digest = matched(before, after, skip_paths(["steps"]))
  by_position = compare_matching(before, after, list => {
    if list.ends_with_field("steps") { :by_item } else { :by_position }
  })

  expect apply(before, by_digest + by_position) fails ApplyError { reason: :conflict, .. }
}

test "one comparison's changes can follow another's, however each matched its lists" (seed: u64) {
  var rng = random.new(seed)
  builds = List.filled_by(4, _ => NestedManifest.drawn(edit rng))
  changes = [0, 1, 2].flat_map(at => {
    rules = Rules { skipped: Set(), seed: if rng.below(4) == 0 { none } else { rng.below(1000) } }
    compare_matching(builds[at], builds[at + 1], list => rules.matching(".{list}"))
  })

  expect apply(builds[0], changes) == builds[3]
}

// A comparison with drawn rules, and some or all of its changes, in any order.
data Comparison { reported: List<Text>, is_by_identity: Bool, taken: List<Change> }

fn Comparison.drawn(before: NestedManifest, after: NestedManifest, edit rng: Rng) -> Comparison {
  matching = Rules { skipped: Set(), seed: if rng.below(3) == 0 { none } else { rng.below(1000) } }
  rules = with_drawn_skips(matching, [3, 10, 1000][rng.below(3)], before, after, edit rng)
  changes = changes_under(rules, before, after)

  one_in = [1, 1, 2, 5][rng.below(4)]
  var taken = changes.filter(_ => rng.below(one_in) == 0)
  rng.shuffle(edit taken)
  Comparison {
    reported: lines(changes),
    is_by_identity: matches_by_identity(before.view(), after.view(), "", rules),
    taken,
  }
}

type CallResult = built(NestedManifest) | refused(Text)

fn after_calls(take manifest: NestedManifest, calls: [List<Change>]) -> CallResult {
  var built = manifest
  for changes in calls {
    built = apply(built, changes) catch error { return :refused("{error}") }
  }

  :built(built)
}

test "one call gives what two calls give, if either comparison matched by identity" (seed: u64) {
  var rng = random.new(seed)
  (a, b, c) =
    (NestedManifest.drawn(edit rng), NestedManifest.drawn(edit rng), NestedManifest.drawn(edit rng))
  first = Comparison.drawn(a, b, edit rng)
  reached = apply(a, first.taken) catch _ { copy b }

  for (before, after) in [(copy a, copy b), (copy b, copy c), (reached, c)] {
    second = Comparison.drawn(before, after, edit rng)
    may_count_as_one = (not first.is_by_identity and not second.is_by_identity)
      or (before == a and after == b and first.reported == second.reported)
    if not may_count_as_one {
      expect after_calls(a, [first.taken + second.taken])
        == after_calls(a, [first.taken, second.taken])
    }
  }
}
