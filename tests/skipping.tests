// What a skip rule is asked, what it keeps out of the changes, and what applying them leaves.

import differ { ApplyError, Change, FieldPath, apply, compare, compare_matching }
import random
import ./models/nested { Rules, paths_that_matter }
import ./models/views { Viewed }
import ./nested_samples { Drawn, NestedLayer, NestedManifest }
import ./samples {
  Layer, Manifest, lines, matched, skip_paths, with_labels, with_layers, with_steps,
}

fn paths(changes: [Change]) -> List<Text> { changes.map(change => "{change.kind} {change.path}") }

test "timestamps are skipped at any depth, and keep their old values" {
  before = Manifest { created: 1, layers: [Layer { digest: "a", created: 1 }] }
  after = Manifest { created: 2, layers: [Layer { digest: "b", created: 2 }] }
  changes = compare(before, after, path => path.ends_with_field("created"))
  expect lines(changes) == [`altered layers[0].digest: "a" -> "b"`]
  expect apply(before, changes)
    == Manifest { created: 1, layers: [Layer { digest: "b", created: 1 }] }
}

test "skipping a path skips all that's below it" {
  expect compare(with_layers("a"), with_layers("b c"), skip_paths(["layers"])).is_empty()
  expect compare(with_layers("a"), with_layers(""), skip_paths(["layers"])).is_empty()
}

test "the rule isn't asked about the empty path" {
  changes = compare(
    Manifest {},
    Manifest { user: "a", created: 1 },
    path => path.steps[0] != :field("user"),
  )
  expect paths(changes) == ["added user"]
  expect paths(compare(1, 2, _ => true)) == ["altered ."]
}

test "a skipped label goes when the labels are cleared, and stays if any other does" {
  before = with_labels([("date", "1"), ("team", "a"), ("tier", "b")])
  cleared = compare(before, with_labels([]), path => path.ends_with_key("date"))
  expect paths(cleared) == ["emptied labels"]
  expect apply(before, cleared) == with_labels([])

  changes = compare(before, with_labels([("tier", "b")]), path => path.ends_with_key("date"))
  expect paths(changes) == [`removed labels["team"]`]
  expect apply(before, changes) == with_labels([("date", "1"), ("tier", "b")])
}

test "losing only a skipped label is no change" {
  changes = compare(with_labels([("date", "1")]), with_labels([]), skip_paths([`labels["date"]`]))
  expect changes.is_empty()
}

test "a map isn't taken for an absent one because all of its labels are skipped" {
  changes = compare(with_labels([("date", "1")]), Manifest {}, skip_paths([`labels["date"]`]))
  expect paths(changes) == ["removed labels"]
}

test "a layer that comes or goes takes its skipped fields with it" {
  full = Manifest { layers: [Layer { digest: "a", created: 7 }] }
  added = compare(Manifest {}, full, path => path.ends_with_field("created"))
  emptied = compare(full, Manifest {}, path => path.ends_with_field("created"))
  expect paths(added) == ["added layers[0]"] and apply(Manifest {}, added) == full
  expect paths(emptied) == ["emptied layers"] and apply(full, emptied) == Manifest {}
}

test "a layer that's added after a skipped one lands at its own position" {
  before = with_layers("a")
  changes = compare(before, with_layers("a b c d"), skip_paths(["layers[1]", "layers[3]"]))
  expect paths(changes) == ["added layers[2]"]
  expect apply(before, changes) == with_layers("a b c")
}

test "a skipped layer doesn't slide into the position of a removed one" {
  before = with_layers("a b c d")
  changes = compare(before, with_layers("a"), skip_paths(["layers[1]", "layers[3]"]))
  expect paths(changes) == ["removed layers[2]"]
  expect apply(before, changes) == with_layers("a b")
}

test "a skipped item isn't applied with a change to another list" {
  short: [List<Int>; 2] = [[1], [1]]
  long: [List<Int>; 2] = [[1, 2], [1, 2]]
  expect apply(short, compare(short, long, skip_paths(["[0][1]"]))) == [[1], [1, 2]]
  expect apply(long, compare(long, short, skip_paths(["[1][1]"]))) == [[1], [1, 2]]
}

data Counted { count: Int, sizes: List<Int> } where count == sizes.size

test "skipping a field that a rule ties to another is refused by apply" {
  before = Counted { count: 0, sizes: [] }
  changes = compare(before, Counted { count: 1, sizes: [5] }, skip_paths(["count"]))
  expect apply(before, changes) fails ApplyError { reason: :broken_rule(_), .. }
}

fn skips_debug_and_built(path: FieldPath) -> Bool {
  path.ends_with_key("built")
    or (path.steps.last() is some(:item(item)) and item.identity == :text("debug"))
}

fn clearing(before: Manifest) -> List<Change> {
  after = Manifest { entry_point: some([]), labels: Map() }
  compare_matching(before, after, _ => :by_item, skips_debug_and_built)
}

test "what's cleared is called emptied, and loses its skipped items too" {
  before = Manifest {
    entry_point: some(["sh", "debug"]),
    labels: Map.of_pairs([("built", "1"), ("team", "web")]),
  }

  expect lines(clearing(before)) == [
    `emptied entry_point: ["sh", "debug"] -> []`,
    `emptied labels: {"built": "1", "team": "web"} -> {}`,
  ]

  expect apply(before, clearing(before)) == Manifest { entry_point: some([]), labels: Map() }
}

test "clearing what only has skipped items is no change" {
  before = Manifest { entry_point: some(["debug"]), labels: Map.of_pairs([("built", "1")]) }
  expect clearing(before).is_empty()
}

test "a skipped item is never reported, and causes no moves" {
  before = with_steps("base debug app")
  debug = skip_paths([`steps["debug"]`])
  expect matched(before, with_steps("base app debug"), debug).is_empty()

  added = matched(before, with_steps("base hotfix app"), debug)
  expect lines(added) == [`added steps["hotfix"] at 1: (absent) -> "hotfix"`]
  expect apply(before, added) == with_steps("base hotfix debug app")

  for emptied in [matched(before, with_steps(""), debug), matched(before, with_steps(""))] {
    expect lines(emptied) == [`emptied steps: ["base", "debug", "app"] -> []`]
    expect apply(before, emptied) == with_steps("")
  }
}

test "a skip rule can read an item's identity and occurrence" {
  found = matched(with_steps(""), with_steps("pad app pad app"), path => {
    path.steps.last() is some(:item(item)) and item.identity == :text("pad") and item.occurrence > 1
  })

  expect found.map(change => "{change.path}") == [`steps["pad"]`, `steps["app"]`, `steps["app"#2]`]
}

test "skipping the field doesn't affect matching" {
  found = matched(with_layers("a b"), with_layers("b a"), path => path.ends_with_field("digest"))
  expect lines(found) == [`moved layers[digest="b"]: 1 -> 0`]
}

test "a moved item keeps the old values of its skipped fields" {
  before = with_layers("a b c")
  found =
    matched(before, with_layers("c a b", created: 2), path => { path.ends_with_field("created") })

  expect apply(before, found) == with_layers("c a b")
}

// A path can be as long as a whole item or key, so asking about all that's inside one is quadratic.
test "the skip rule is only asked about paths that matter, however much is the same" (seed: u64) {
  var rng = random.new(seed)
  before = NestedManifest.drawn(edit rng)
  after = NestedManifest {
    ..NestedManifest.drawn(edit rng),
    layers: before.layers + List<NestedLayer>.drawn(edit rng),
    labels: before.labels,
  }

  rules = Rules { skipped: Set(), seed: rng.below(1000) }
  that_matter = Set.of(paths_that_matter(before.view(), after.view(), "", rules))
  _ = compare_matching(
    before,
    after,
    list => rules.matching(".{list}"),
    path => {
      if not that_matter.has(".{path}") { panic("it was asked about {path}") }
      false
    },
  )
}
