// When a change doesn't fit the manifest that it's applied to, and what the error gives as the
// cause.

import differ { ApplyError, Change, FieldPath, apply, compare, compare_matching }
import random
import ./models/nested { Rules, values_by_path }
import ./models/one_list { staying }
import ./models/views { View, Viewed }
import ./nested_samples { Drawn, NestedManifest, changes_under }
import ./samples { Manifest, matched, outcome, skip_paths, with_labels, with_layers, with_steps }

fn conflict(manifest: Manifest, changes: [Change]) -> Text {
  expect apply(manifest, changes) fails ApplyError { reason: :conflict, .. }
  outcome(manifest, changes).trim_prefix("can't apply the changes at ")
}

fn layer_conflict(before: Str, after: Str, target: Str) -> Text {
  conflict(with_layers(target), matched(with_layers(before), with_layers(after)))
}

test layer_conflict {
  "base libs", "base libs app", "base libs app" => `layers[digest="app"]: the manifest already has a value there`
  "base libs", "base libs app", "base"          => `layers[digest="app"]: it follows layers[digest="libs"], which the manifest doesn't have`
  "a b c", "b c a", "a b"                       => `layers[digest="a"]: it follows layers[digest="c"], which the manifest doesn't have`
  "a b c", "b c a", "b c"                       => `layers[digest="a"]: the manifest doesn't have the change's old value there`
  "a b", "a", "a"                               => `layers[digest="b"]: the manifest doesn't have the change's old value there`
}

test "a label or a field that's added may already have a value" {
  added = Manifest { labels: Map.of_pairs([("team", "web")]), entry_point: some(["sh"]) }
  changes = compare(with_labels([]), added)
  expect conflict(with_labels([("team", "db")]), changes)
    == `labels["team"]: the manifest already has a value there`
  expect conflict(Manifest { entry_point: some([]), labels: Map() }, changes)
    == "entry_point: the manifest already has a value there"
}

test "so may a skipped position that's added with a later one" {
  changes = compare(with_layers("a"), with_layers("a b c"), skip_paths(["layers[1]"]))
  expect conflict(with_layers("a x"), changes)
    == "layers[1]: the manifest already has a value there"
}

test "an entry that was none isn't an addition" {
  lists: List<List<Int?>> = [[none], [1], [2]]
  expect outcome(lists[2], compare(lists[0], lists[1]))
    == "can't apply the changes at [0]: the manifest doesn't have the change's old value there"
}

test "emptying a map needs all of its old entries, even skipped ones, in any order" {
  before = with_labels([("built", "1"), ("team", "web")])
  changes = compare(before, with_labels([]), path => path.ends_with_key("built"))
  expect apply(with_labels([("team", "web"), ("built", "1")]), changes) == with_labels([])
  expect conflict(with_labels([("built", "2"), ("team", "web")]), changes)
    == "labels: the manifest doesn't have the change's old value there"
}

test "a change that's applied alone still needs its item to follow" {
  found = matched(with_steps("base libs app"), with_steps("base one two app libs"))
  expect apply(with_steps("libs app"), [found[2]]) fails ApplyError { reason: :conflict, .. }
}

test "if the whole list is missing, the cause is the item to follow" {
  before = Manifest { entry_point: some(["sh"]) }
  changes = compare_matching(before, Manifest { entry_point: some(["sh", "-c"]) }, _ => :by_item)
  expect conflict(Manifest { entry_point: none }, changes)
    == `entry_point["-c"]: it follows entry_point["sh"], which the manifest doesn't have`
}

test "a change doesn't overwrite a value that it didn't see" {
  changes = compare(with_labels([("a", "1")]), with_labels([("a", "2")]))
  for other in [with_labels([("a", "3")]), with_labels([]), Manifest {}] {
    expect outcome(other, changes)
      == `can't apply the changes at labels["a"]: the manifest doesn't have the change's old value there`
  }

  expect apply(3, compare(1, 2)) fails ApplyError { reason: :conflict, .. }
}

test "a change is refused if what held its value is gone" {
  changes = compare(with_layers("a"), with_layers("b"))
  expect apply(with_layers(""), changes) fails ApplyError { reason: :conflict, .. }

  added = compare(with_labels([]), with_labels([("a", "1")]))
  expect apply(Manifest {}, added) fails ApplyError { reason: :conflict, .. }
}

test "an empty value isn't taken for the absent one that a change expects" {
  changes = compare(Manifest {}, Manifest { user: "app" })
  expect apply(Manifest { user: "" }, changes) fails ApplyError { reason: :conflict, .. }
}

test "a layer isn't added twice" {
  changes = compare(with_layers("a"), with_layers("a b"))
  expect apply(with_layers("a b"), changes) fails ApplyError { reason: :conflict, .. }
}

// Says what steps the changes leave, or where they conflict.
fn applied(before: Str, after: Str, target: Str) -> Text {
  found = matched(with_steps(before), with_steps(after))
  result = apply(with_steps(target), found) catch error { return "{error.reason} at {error.path}" }
  result.steps.join(" ")
}

test applied {
  "a b c", "b c a", "x c y b a" => "x c a y b"
  "a b c", "b c a", "b c"       => `conflict at steps["a"]`
  "a b c", "b c a", "a b"       => `conflict at steps["a"]`
  "a b", "a", "b x a"           => "x a"
  "a b", "a", "a"               => `conflict at steps["b"]`
  "a", "x a", "b"               => "x b"
  "a", "a x", "x a"             => `conflict at steps["x"]`
  "a", "a a", "a a"             => `conflict at steps["a"#2]`
  "a b a a", "a b", "a a b a a" => "a b a"
  "a b", "", "b a"              => "conflict at steps"
  "a b", "", "a b c"            => "conflict at steps"
}

test "an item is changed wherever it is, but only if it has the old value" {
  var after = with_layers("a b")
  after.layers[0].size = 9
  found = matched(with_layers("a b"), after)
  expect apply(with_layers("c b a"), found).layers.map(layer => layer.size) == [1, 1, 9]
  expect apply(with_layers("b"), found) fails ApplyError { reason: :conflict, .. }
  expect apply(after, found) fails ApplyError { reason: :conflict, .. }

  removal = matched(with_layers("a b"), with_layers("b"))
  expect apply(after, removal) fails ApplyError { reason: :conflict, .. }
}

test "an item isn't added to what's absent, or to what isn't a list" {
  found = compare_matching(List<Int>(), [1], _ => :by_item)
  absent: List<Int>? = none
  expect apply(absent, found) fails ApplyError { reason: :conflict, .. }
  expect apply(Set<Int>(), found) fails ApplyError { reason: :conflict, .. }
}

// The path of the nearest staying item before the one that the change adds or moves.
fn item_to_follow(
  change: Change,
  olds: Map<Text, View>,
  news: Map<Text, View>,
  rules: Rules,
) -> Text? {
  position = try change.new_position()
  list = ".{FieldPath { steps: change.path.steps[..change.path.steps.size - 1] }}"
  (:holder(_, old_items), :holder(_, new_items)) = (olds[list], news[list]) else never
  new_names = rules.named(:list, new_items, list).keys()
  stays = staying(rules.named(:list, old_items, list).keys(), new_names, [])
  list + try new_names[..position].last_where(name => stays.has(name))
}

test "a conflict's cause is true of the manifest, and is given whenever it's true" (seed: u64) {
  var rng = random.new(seed)
  (before, after) = (NestedManifest.drawn(edit rng), NestedManifest.drawn(edit rng))
  rules = Rules { skipped: Set(), seed: rng.below(1000) }
  olds = values_by_path(before.view(), "", rules)
  news = values_by_path(after.view(), "", rules)

  for target in [copy after, NestedManifest.drawn(edit rng)] {
    values = values_by_path(target.view(), "", rules)
    for change in changes_under(rules, before, after) {
      path = ".{change.path}"
      has_value = values.get(path) is some(value) and (value is not :unset or path.ends_with("]"))
      answer = outcome(target, [change])
      said = answer.trim_prefix("can't apply the changes at {change.path}: ")
      if item_to_follow(change, olds, news, rules) is some(item) and not values.has(item) {
        expect said == "it follows {item.trim_prefix(".")}, which the manifest doesn't have"
      } else if change.kind == :added and has_value {
        expect said == "the manifest already has a value there"
      } else {
        expect said is "applied" | "the manifest doesn't have the change's old value there"
          or said.ends_with("the list would have a gap there")
      }
    }
  }
}
