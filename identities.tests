import ./differ { Comparable }
import ./paths { FieldPath }

data Layer { digest: Text?, size: Int = 1 }
type Source = scratch | git(digest: Text)

fn names<T: Comparable>(take items: List<T>, field: Text?) -> List<Text> {
  :group(_, parts) = items.to_tree() else panic("expected a list")
  by_identity(parts, field).map((step, _) => "{FieldPath { steps: [step] }}")
}

test "an item is named by its field, and a repeat by its occurrence too" {
  layers: List<Layer> = [Layer { digest: "a" }, Layer { digest: "b" }, Layer { digest: "a" }]
  expect names(layers, "digest") == [`[digest="a"]`, `[digest="b"]`, `[digest="a"#2]`]
  expect names(layers, "size") == ["[size=1]", "[size=1#2]", "[size=1#3]"]
}

test "an item can be named by all of it" {
  expect names<Text>(["pad", "app", "pad"], none) == [`["pad"]`, `["app"]`, `["pad"#2]`]
  expect names([Layer { digest: "a" }], none) == [`[Layer { digest: "a", size: 1 }]`]
}

test "none, an empty text and the text none are different identities" {
  layers: List<Layer> = [Layer { digest: none }, Layer { digest: "" }, Layer { digest: "none" }]
  expect names(layers, "digest") == ["[digest=none]", `[digest=""]`, `[digest="none"]`]
}

test "an item that lacks the field keeps its position" {
  sources: List<Source?> = [none, some(:git("a")), some(:scratch)]
  expect names(sources, "digest") == ["[0]", `[digest="a"]`, "[2]"]
  expect names([Map<Text, Int>.of_pairs([("digest", 1)])], "digest") == ["[0]"]
}

test "the order of a map or a set is no part of an identity" {
  one = Map<Text, Set<Int>>.of_pairs([("b", Set.of([2, 1])), ("a", Set())])
  other = Map<Text, Set<Int>>.of_pairs([("a", Set()), ("b", Set.of([1, 2]))])
  expect names([one, other], none) == [`[{"a": {}, "b": {1, 2}}]`, `[{"a": {}, "b": {1, 2}}#2]`]
}

fn check_identities<T: Comparable + Equal>(a: T, b: T) {
  expect (identity_of(a.to_tree(), none) == identity_of(b.to_tree(), none)) == (a == b)
}

type Mixed = (Text??, List<Source?>, Map<Text?, Set<Bool>>)

test "identities are equal exactly when the values are" (a: Mixed, b: Mixed) {
  check_identities(a.0, b.0)
  check_identities(a.1, b.1)
  check_identities(a.2, b.2)
}

test "the closest times have different identities" (moment: Moment, duration: Duration) {
  check_identities(moment, moment + 1us)
  check_identities(duration, duration + 1us)
}
