// Tests of how values are read into trees, written as text and built again.

import time

data Layer { digest: Text, size: Int? = none }
data Marker {}

fn written(value: any Comparable) -> Text { value.to_tree().written() }

test "values are written much as they are in code" {
  expect written(true) == "true"
  expect written(-12) == "-12"
  expect written("12") == `"12"`
  expect written([1, 2].list()) == "[1, 2]"
  expect written((1, false)) == "(1, false)"
  expect written(Marker {}) == "Marker \{}"
  expect written(Layer { digest: "aa" }) == `Layer { digest: "aa", size: none }`
  expect written(Map<Text, Int>.of_pairs([("b", 1), ("a", 2)])) == `{"b": 1, "a": 2}`
}

test "absent and empty values are written differently" {
  values: List<Text??> = [none, some(none), some(some("")), some(some("none"))]
  expect written(values) == `[none, some(none), "", "none"]`
  expect written(List<Int>()) == "[]" and written(Map<Int, Int>()) == "\{}"
}

test "a key that's none isn't taken for the text none" {
  var map = Map<Text?, Int>()
  map[none] = 1
  map[some("none")] = 2
  expect written(map) == `{none: 1, "none": 2}`
}

test "different values are written differently" (a: List<Layer?>?, b: List<Layer?>?) {
  expect (written(a) == written(b)) == (a == b)
}

type Owner = distinct Text?

data Fields {
  plain: Text,
  optional: Text?,
  items: List<Text?>,
  boxed: Box<Text?>,
  shared: Frozen<Text>,
  owner: Owner,
  layer: Layer,
  inner: Box<Fields>?,
}

test "a record's tree names the fields that could be none, whatever they hold" (fields: Fields) {
  :group(:record(record), _) = Comparable.to_tree(fields) else panic("expected a record")
  expect record.optional_fields == ["optional", "boxed", "owner", "inner"]
}

fn rebuilt<T: Patchable>(value: T) -> T { T.from_tree(value.to_tree()) }

type Usd = Decimal(2)
type Port = Int where 1 <= it <= 65_535
type Source = scratch | image(Text) | git(url: Text, commit: Text?)
data Stage { name: Text, base: Box<Stage>? }

test "numbers are built again" (small: (i8, i16, i32, u8, u16, u32), large: (Int, u64, i128, Usd)) {
  expect rebuilt(small) == small and rebuilt(large) == large
}

test "floats are built again" (a: F64, b: F32) {
  expect if a.is_nan() { rebuilt(a).is_nan() } else { rebuilt(a) == a }
  expect if b.is_nan() { rebuilt(b).is_nan() } else { rebuilt(b) == b }
}

test "the ends of each range are built again" {
  ends = (Int.min_value(), u64.max_value(), i128.min_value(), Usd.units(Int.min_value()))
  floats = (F64.max_value(), -F64.infinity(), F32.infinity(), F64.from_bits(1))
  expect rebuilt(ends) == ends and rebuilt(floats) == floats
}

test "other single values are built again" (value: (Bool, Char, Text, Moment, Duration, Port)) {
  expect rebuilt(value) == value
}

test "a type that reads its own text is built again" {
  date = time.Date.read("2027-01-07")
  expect date is not none and rebuilt(date) == date
}

test "nested values are built again" (value: (Text???, Source, Stage, Frozen<Layer>, [u8; 2])) {
  expect rebuilt(value) == value
}

test "collections are built again" (map: Map<(Int, Text?), List<Layer?>>, set: Set<Source>) {
  expect rebuilt(map) == map and rebuilt(set) == set
  expect rebuilt(Deque.of(set.keys())) == Deque.of(set.keys())
}

// Says why `other` can't be built as a T.
fn refusal<T: Patchable, Other: Comparable>(_like: T, other: Other) -> Reason? {
  _ = T.from_tree(other.to_tree()) catch error { return error.reason }
  none
}

test "a value that breaks its type's rule is refused, with the rule and the path" {
  expect List<Port>.from_tree([80, 0].to_tree()) fails ApplyError {
    path: FieldPath { steps: [:position(1)] },
    reason: :broken_rule(_),
    cause: _,
  }
}

test "a tree of another type is refused" {
  expect refusal(u8(0), 255) is none
  expect refusal(u8(0), 256) == :wrong_type
  expect refusal('a', "ab") == :wrong_type
  expect refusal(1, "1") == :wrong_type
  expect refusal([1], [1, 2]) == :wrong_type
  expect refusal((1, 2), (1, 2, 3)) == :wrong_type
  expect refusal(Layer { digest: "a" }, Marker {}) == :wrong_type
  expect refusal(Source.scratch, Kind.added) == :wrong_type
  expect refusal(Source.scratch, "scratch") == :wrong_type
  expect refusal(Moment.epoch(), 1s) == :wrong_type
  expect refusal(1s, Moment.epoch()) == :wrong_type
}
