// What a conflict says about its cause.

import differ { ApplyError, Change, apply, compare, compare_matching }
import ./builds { Manifest, by_digest, layers, outcome }

fn conflict(manifest: Manifest, changes: [Change]) -> Text {
  expect apply(manifest, changes) fails ApplyError { reason: :conflict, .. }
  outcome(manifest, changes).trim_prefix("can't apply the changes at ")
}

fn layer_conflict(before: Str, after: Str, target: Str) -> Text {
  conflict(layers(target), compare_matching(layers(before), layers(after), by_digest))
}

test layer_conflict {
  "base libs", "base libs app", "base libs app" => `layers[digest="app"]: the manifest already has a value there`
  "base libs", "base libs app", "base"          => `layers[digest="app"]: it follows layers[digest="libs"], which the manifest doesn't have`
  "a b c", "b c a", "a b"                       => `layers[digest="a"]: it follows layers[digest="c"], which the manifest doesn't have`
  "a b c", "b c a", "b c"                       => `layers[digest="a"]: the manifest doesn't have the change's old value there`
  "a b", "a", "a"                               => `layers[digest="b"]: the manifest doesn't have the change's old value there`
}

test "a label or a field that's added may already have a value" {
  added = Manifest { labels: Map.of_pairs([("team", "web")]), entry_point: some(["sh"]) }
  changes = compare(Manifest {}, added)
  expect conflict(Manifest { labels: Map.of_pairs([("team", "db")]) }, changes)
    == `labels["team"]: the manifest already has a value there`
  expect conflict(Manifest { entry_point: some([]) }, changes)
    == "entry_point: the manifest already has a value there"
}

test "so may a skipped position that's added with a later one" {
  changes = compare(layers("a"), layers("a b c"), path => "{path}" == "layers[1]")
  expect conflict(layers("a x"), changes) == "layers[1]: the manifest already has a value there"
}

test "an entry that was none isn't an addition" {
  lists: List<List<Int?>> = [[none], [1], [2]]
  expect outcome(lists[2], compare(lists[0], lists[1]))
    == "can't apply the changes at [0]: the manifest doesn't have the change's old value there"
}
