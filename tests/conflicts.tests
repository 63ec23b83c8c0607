// What a conflict says about its cause.

import differ { ApplyError, Change, apply, compare, compare_matching }
import ./builds { Manifest, by_digest, layers, outcome }

fn conflict(manifest: Manifest, changes: [Change]) -> Text {
  expect apply(manifest, changes) fails ApplyError { reason: :conflict, .. }
  outcome(manifest, changes).trim_prefix("can't apply the changes at ")
}

fn layer_conflict(before: Str, after: Str, target: Str) -> Text {
  conflict(layers(target), compare_matching(layers(before), layers(after), by_digest))
}

test layer_conflict {
  "base libs", "base libs app", "base libs app" => `layers[digest="app"]: the manifest already has a value there`
  "base libs", "base libs app", "base"          => `layers[digest="app"]: it follows layers[digest="libs"], which the manifest doesn't have`
  "a b c", "b c a", "a b"                       => `layers[digest="a"]: it follows layers[digest="c"], which the manifest doesn't have`
  "a b c", "b c a", "b c"                       => `layers[digest="a"]: the manifest doesn't have the change's old value there`
  "a b", "a", "a"                               => `layers[digest="b"]: the manifest doesn't have the change's old value there`
}

test "a label or a field that's added may already have a value" {
  added = Manifest { labels: Map.of_pairs([("team", "web")]), entry_point: some(["sh"]) }
  changes = compare(Manifest {}, added)
  expect conflict(Manifest { labels: Map.of_pairs([("team", "db")]) }, changes)
    == `labels["team"]: the manifest already has a value there`
  expect conflict(Manifest { entry_point: some([]) }, changes)
    == "entry_point: the manifest already has a value there"
}

test "so may a skipped position that's added with a later one" {
  changes = compare(layers("a"), layers("a b c"), path => "{path}" == "layers[1]")
  expect conflict(layers("a x"), changes) == "layers[1]: the manifest already has a value there"
}

test "an entry that was none isn't an addition" {
  lists: List<List<Int?>> = [[none], [1], [2]]
  expect outcome(lists[2], compare(lists[0], lists[1]))
    == "can't apply the changes at [0]: the manifest doesn't have the change's old value there"
}

fn labeled(take pairs: List<(Text, Text)>) -> Manifest { Manifest { labels: Map.of_pairs(pairs) } }

test "emptying a map needs all of its old entries, even skipped ones, in any order" {
  before = labeled([("built", "1"), ("team", "web")])
  changes = compare(before, labeled([]), path => path.ends_with_key("built"))
  expect apply(labeled([("team", "web"), ("built", "1")]), changes) == labeled([])
  expect conflict(labeled([("built", "2"), ("team", "web")]), changes)
    == "labels: the manifest doesn't have the change's old value there"
}

test "if the whole list is missing, the cause is the item to follow" {
  before = Manifest { entry_point: some(["sh"]) }
  changes = compare_matching(before, Manifest { entry_point: some(["sh", "-c"]) }, _ => :by_item)
  expect conflict(Manifest { entry_point: none }, changes)
    == `entry_point["-c"]: it follows entry_point["sh"], which the manifest doesn't have`
}
