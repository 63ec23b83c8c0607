// What a conflict says about its cause.

import differ { ApplyError, Change, apply, compare, compare_matching }
import ./samples { Manifest, matched, outcome, skip_paths, with_labels, with_layers }

fn conflict(manifest: Manifest, changes: [Change]) -> Text {
  expect apply(manifest, changes) fails ApplyError { reason: :conflict, .. }
  outcome(manifest, changes).trim_prefix("can't apply the changes at ")
}

fn layer_conflict(before: Str, after: Str, target: Str) -> Text {
  conflict(with_layers(target), matched(with_layers(before), with_layers(after)))
}

test layer_conflict {
  "base libs", "base libs app", "base libs app" => `layers[digest="app"]: the manifest already has a value there`
  "base libs", "base libs app", "base"          => `layers[digest="app"]: it follows layers[digest="libs"], which the manifest doesn't have`
  "a b c", "b c a", "a b"                       => `layers[digest="a"]: it follows layers[digest="c"], which the manifest doesn't have`
  "a b c", "b c a", "b c"                       => `layers[digest="a"]: the manifest doesn't have the change's old value there`
  "a b", "a", "a"                               => `layers[digest="b"]: the manifest doesn't have the change's old value there`
}

test "a label or a field that's added may already have a value" {
  added = Manifest { labels: Map.of_pairs([("team", "web")]), entry_point: some(["sh"]) }
  changes = compare(with_labels([]), added)
  expect conflict(with_labels([("team", "db")]), changes)
    == `labels["team"]: the manifest already has a value there`
  expect conflict(Manifest { entry_point: some([]), labels: Map() }, changes)
    == "entry_point: the manifest already has a value there"
}

test "so may a skipped position that's added with a later one" {
  changes = compare(with_layers("a"), with_layers("a b c"), skip_paths(["layers[1]"]))
  expect conflict(with_layers("a x"), changes)
    == "layers[1]: the manifest already has a value there"
}

test "an entry that was none isn't an addition" {
  lists: List<List<Int?>> = [[none], [1], [2]]
  expect outcome(lists[2], compare(lists[0], lists[1]))
    == "can't apply the changes at [0]: the manifest doesn't have the change's old value there"
}

test "emptying a map needs all of its old entries, even skipped ones, in any order" {
  before = with_labels([("built", "1"), ("team", "web")])
  changes = compare(before, with_labels([]), path => path.ends_with_key("built"))
  expect apply(with_labels([("team", "web"), ("built", "1")]), changes) == with_labels([])
  expect conflict(with_labels([("built", "2"), ("team", "web")]), changes)
    == "labels: the manifest doesn't have the change's old value there"
}

test "if the whole list is missing, the cause is the item to follow" {
  before = Manifest { entry_point: some(["sh"]) }
  changes = compare_matching(before, Manifest { entry_point: some(["sh", "-c"]) }, _ => :by_item)
  expect conflict(Manifest { entry_point: none }, changes)
    == `entry_point["-c"]: it follows entry_point["sh"], which the manifest doesn't have`
}
