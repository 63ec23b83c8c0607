import differ { ApplyError, Change, FieldPath, apply, compare, compare_matching }
import ./samples { Layer, Manifest, lines, skip_paths, with_labels, with_layers }

fn paths(changes: [Change]) -> List<Text> { changes.map(change => "{change.kind} {change.path}") }

test "timestamps are skipped at any depth, and keep their old values" {
  before = Manifest { created: 1, layers: [Layer { digest: "a", created: 1 }] }
  after = Manifest { created: 2, layers: [Layer { digest: "b", created: 2 }] }
  changes = compare(before, after, path => path.ends_with_field("created"))
  expect lines(changes) == [`altered layers[0].digest: "a" -> "b"`]
  expect apply(before, changes)
    == Manifest { created: 1, layers: [Layer { digest: "b", created: 1 }] }
}

test "skipping a path skips all that's below it" {
  expect compare(with_layers("a"), with_layers("b c"), skip_paths(["layers"])).is_empty()
  expect compare(with_layers("a"), with_layers(""), skip_paths(["layers"])).is_empty()
}

test "the rule isn't asked about the empty path" {
  changes = compare(
    Manifest {},
    Manifest { user: "a", created: 1 },
    path => path.steps[0] != :field("user"),
  )
  expect paths(changes) == ["added user"]
  expect paths(compare(1, 2, _ => true)) == ["altered ."]
}

test "a skipped label goes when the labels are cleared, and stays if any other does" {
  before = with_labels([("date", "1"), ("team", "a"), ("tier", "b")])
  cleared = compare(before, with_labels([]), path => path.ends_with_key("date"))
  expect paths(cleared) == ["emptied labels"]
  expect apply(before, cleared) == with_labels([])

  changes = compare(before, with_labels([("tier", "b")]), path => path.ends_with_key("date"))
  expect paths(changes) == [`removed labels["team"]`]
  expect apply(before, changes) == with_labels([("date", "1"), ("tier", "b")])
}

test "losing only a skipped label is no change" {
  changes = compare(with_labels([("date", "1")]), with_labels([]), skip_paths([`labels["date"]`]))
  expect changes.is_empty()
}

test "a map isn't taken for an absent one because all of its labels are skipped" {
  changes = compare(with_labels([("date", "1")]), Manifest {}, skip_paths([`labels["date"]`]))
  expect paths(changes) == ["removed labels"]
}

test "a layer that comes or goes takes its skipped fields with it" {
  full = Manifest { layers: [Layer { digest: "a", created: 7 }] }
  added = compare(Manifest {}, full, path => path.ends_with_field("created"))
  emptied = compare(full, Manifest {}, path => path.ends_with_field("created"))
  expect paths(added) == ["added layers[0]"] and apply(Manifest {}, added) == full
  expect paths(emptied) == ["emptied layers"] and apply(full, emptied) == Manifest {}
}

test "a layer that's added after a skipped one lands at its own position" {
  before = with_layers("a")
  changes = compare(before, with_layers("a b c d"), skip_paths(["layers[1]", "layers[3]"]))
  expect paths(changes) == ["added layers[2]"]
  expect apply(before, changes) == with_layers("a b c")
}

test "a skipped layer doesn't slide into the position of a removed one" {
  before = with_layers("a b c d")
  changes = compare(before, with_layers("a"), skip_paths(["layers[1]", "layers[3]"]))
  expect paths(changes) == ["removed layers[2]"]
  expect apply(before, changes) == with_layers("a b")
}

test "a skipped item isn't applied with a change to another list" {
  short: [List<Int>; 2] = [[1], [1]]
  long: [List<Int>; 2] = [[1, 2], [1, 2]]
  expect apply(short, compare(short, long, skip_paths(["[0][1]"]))) == [[1], [1, 2]]
  expect apply(long, compare(long, short, skip_paths(["[1][1]"]))) == [[1], [1, 2]]
}

data Counted { count: Int, sizes: List<Int> } where count == sizes.size

test "skipping a field that a rule ties to another is refused by apply" {
  before = Counted { count: 0, sizes: [] }
  changes = compare(before, Counted { count: 1, sizes: [5] }, skip_paths(["count"]))
  expect apply(before, changes) fails ApplyError { reason: :broken_rule(_), .. }
}

fn skips_debug_and_built(path: FieldPath) -> Bool {
  path.ends_with_key("built")
    or (path.steps.last() is some(:item(item)) and item.identity == :text("debug"))
}

fn clearing(before: Manifest) -> List<Change> {
  after = Manifest { entry_point: some([]), labels: Map() }
  compare_matching(before, after, _ => :by_item, skips_debug_and_built)
}

test "what's cleared is called emptied, and loses its skipped items too" {
  before = Manifest {
    entry_point: some(["sh", "debug"]),
    labels: Map.of_pairs([("built", "1"), ("team", "web")]),
  }

  expect lines(clearing(before)) == [
    `emptied entry_point: ["sh", "debug"] -> []`,
    `emptied labels: {"built": "1", "team": "web"} -> {}`,
  ]

  expect apply(before, clearing(before)) == Manifest { entry_point: some([]), labels: Map() }
}

test "clearing what only has skipped items is no change" {
  before = Manifest { entry_point: some(["debug"]), labels: Map.of_pairs([("built", "1")]) }
  expect clearing(before).is_empty()
}
