// Tests of how values are read into trees and written as text.

data Layer { digest: Text, size: Int? = none }
data Marker {}

fn written(value: any Comparable) -> Text { value.to_tree().written() }

test "values are written much as they are in code" {
  expect written(true) == "true"
  expect written(-12) == "-12"
  expect written("12") == `"12"`
  expect written([1, 2].list()) == "[1, 2]"
  expect written((1, false)) == "(1, false)"
  expect written(Marker {}) == "Marker \{}"
  expect written(Layer { digest: "aa" }) == `Layer { digest: "aa", size: none }`
  expect written(Map<Text, Int>.of_pairs([("b", 1), ("a", 2)])) == `{"b": 1, "a": 2}`
}

test "absent and empty values are written differently" {
  values: List<Text??> = [none, some(none), some(some("")), some(some("none"))]
  expect written(values) == `[none, some(none), "", "none"]`
  expect written(List<Int>()) == "[]" and written(Map<Int, Int>()) == "\{}"
}

test "a key that's none isn't taken for the text none" {
  var map = Map<Text?, Int>()
  map[none] = 1
  map[some("none")] = 2
  expect written(map) == `{none: 1, "none": 2}`
}

test "different values are written differently" (a: List<Layer?>?, b: List<Layer?>?) {
  expect (written(a) == written(b)) == (a == b)
}
