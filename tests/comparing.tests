// Absent and empty values stay apart, lists are matched by position, and maps by key.

import differ { compare }
import ./samples { Layer, Manifest, lines, with_labels, with_layers }

fn user_change(take before: Text?, take after: Text?) -> Text {
  lines(compare(Manifest { user: before }, Manifest { user: after })).join("; ")
}

test user_change {
  none, none    => ""
  none, ""      => `added user: (absent) -> ""`
  none, "app"   => `added user: (absent) -> "app"`
  "", none      => `removed user: "" -> (absent)`
  "", ""        => ""
  "", "app"     => `altered user: "" -> "app"`
  "app", none   => `removed user: "app" -> (absent)`
  "app", ""     => `emptied user: "app" -> ""`
  "app", "root" => `altered user: "app" -> "root"`
}

fn entry_point_change(take before: List<Text>?, take after: List<Text>?) -> Text {
  lines(compare(Manifest { entry_point: before }, Manifest { entry_point: after })).join("; ")
}

test entry_point_change {
  none, some([])                   => "added entry_point: (absent) -> []"
  some([]), none                   => "removed entry_point: [] -> (absent)"
  some([]), some([])               => ""
  some([]), some([""])             => `added entry_point[0]: (absent) -> ""`
  some(["sh", "-c"]), none         => `removed entry_point: ["sh", "-c"] -> (absent)`
  some(["sh", "-c"]), some([])     => `emptied entry_point: ["sh", "-c"] -> []`
  some(["sh", "-c"]), some(["sh"]) => `removed entry_point[1]: "-c" -> (absent)`
}

test "absent, empty and filled labels all differ" {
  absent = Manifest {}
  empty = with_labels([])
  filled = with_labels([("a", "")])
  expect lines(compare(absent, empty)) == ["added labels: (absent) -> \{}"]
  expect lines(compare(empty, absent)) == ["removed labels: \{} -> (absent)"]
  expect lines(compare(filled, empty)) == [`emptied labels: {"a": ""} -> {}`]
  expect lines(compare(empty, filled)) == [`added labels["a"]: (absent) -> ""`]
}

test "a change gives its path, its kind and both values" {
  [change] = compare(with_layers("a"), with_layers("b")) else panic("expected one change")
  expect change.path.steps == [:field("layers"), :position(0), :field("digest")]
  expect change.kind == :altered
  expect change.before == `"a"` and change.after == `"b"`
}

test "swapping two layers changes both positions" {
  expect lines(compare(with_layers("a b c"), with_layers("c b a")))
    == [`altered layers[0].digest: "a" -> "c"`, `altered layers[2].digest: "c" -> "a"`]
}

test "a new layer is one change" {
  expect lines(compare(with_layers("a"), with_layers("a b")))
    == [`added layers[1]: (absent) -> Layer { digest: "b", size: 1, created: 0 }`]
}

test "labels are matched by key" {
  before = with_labels([("a", "1"), ("b", "2"), ("c", "3"), ("d", "4")])
  after = with_labels([("e", "5"), ("d", "4"), ("c", ""), ("a", "9")])
  expect lines(compare(before, after)) == [
    `altered labels["a"]: "1" -> "9"`,
    `removed labels["b"]: "2" -> (absent)`,
    `emptied labels["c"]: "3" -> ""`,
    `added labels["e"]: (absent) -> "5"`,
  ]
}

test "labels in another order are no change" (labels: Map<Text, Text>) {
  reversed = with_labels(labels.map((key, value) => (copy key, copy value)).reversed())
  expect compare(Manifest { labels }, reversed).is_empty()
}

test "an entry that holds none is still there" {
  one = Map<Text, Int?>.of_pairs([("a", some(1))])
  unset = Map<Text, Int?>.of_pairs([("a", none)])
  expect lines(compare(one, unset)) == [`altered ["a"]: 1 -> none`]
  expect lines(compare(Map<Text, Int?>(), unset)) == [`added ["a"]: (absent) -> none`]
}

test "an entry that goes from none to empty isn't called emptied, since nothing was cleared" {
  unset = Map<Text, Text?>.of_pairs([("a", none)])
  empty = Map<Text, Text?>.of_pairs([("a", some(""))])
  expect lines(compare(unset, empty)) == [`altered ["a"]: none -> ""`]
  expect lines(compare(empty, unset)) == [`altered ["a"]: "" -> none`]
}

test "a platform's entry point that was missing isn't said to be cleared" {
  missing = Map<Text, List<Text>?>.of_pairs([("arm", none)])
  empty = Map<Text, List<Text>?>.of_pairs([("arm", some([]))])
  expect lines(compare(missing, empty)) == [`altered ["arm"]: none -> []`]
}

test "a whole manifest can be absent" {
  layer: Layer? = Layer { digest: "a" }
  expect lines(compare(layer, none))
    == [`removed .: Layer { digest: "a", size: 1, created: 0 } -> (absent)`]
}

test "there are changes exactly when the manifests differ" (a: Manifest, b: Manifest) {
  expect compare(a, a).is_empty()
  expect compare(a, b).is_empty() == (a == b)
}
