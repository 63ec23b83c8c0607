// Each team has its own manifest type, so these try each kind of field that one may have.

import bitset { BitSet }
import differ { apply, compare }
import sorted { SortedMap, SortedSet }
import time
import ./samples { lines }

type Source = scratch | image(Text) | git(url: Text, commit: Text?)
type Digest = distinct Text
type Port = Int where 1 <= it <= 65_535
type Usd = Decimal(2)
data Platform { os: Text, bits: u8 }
data Stage { name: Text, base: Box<Stage>? = none }

data Numbers { a: i8, b: i16, c: i32, d: i128, e: u8, f: u16, g: u32, h: u64, price: Usd }

data Everything {
  is_signed: Bool,
  numbers: Numbers,
  grade: Char,
  built: Moment,
  timeout: Duration,
  source: Source,
  digest: Digest,
  pair: (Int, Text?),
  version: [u8; 3],
  ports: Set<Port>,
  volumes: Map<Text, ()>,
  images: Map<Platform, List<Digest?>>,
  stage: Stage,
  shared: Frozen<List<Int>>,
  inherited: Text??,
}

fn changes<T: differ.Comparable>(before: T, after: T) -> Text {
  lines(compare(before, after)).join("; ")
}

fn source_change(before: Source, after: Source) -> Text { changes(before, after) }

test source_change {
  :scratch, :scratch              => ""
  :image("a"), :scratch           => `altered .: image("a") -> scratch`
  :image("a"), :image("b")        => `altered [0]: "a" -> "b"`
  :git("u", "c"), :git("u", none) => `removed commit: "c" -> (absent)`
  :image("u"), :git("u", none)    => `altered .: image("u") -> git(url: "u", commit: none)`
}

type Origin = image(Text?) | git(commit: Text?)
data Build { source: Origin }

test "a case's named values are compared as fields, and its unnamed ones as a tuple's parts" {
  expect changes(Build { source: :image("a") }, Build { source: :image(none) })
    == `altered source[0]: "a" -> none`
  expect changes(Build { source: :git("a") }, Build { source: :git(none) })
    == `removed source.commit: "a" -> (absent)`
}

test "a distinct type or a box is compared as what it holds" {
  expect changes(Digest("a"), Digest("")) == `emptied .: "a" -> ""`
  stage = Stage { name: "run", base: Box.of(Stage { name: "build" }) }
  expect changes(stage, Stage { name: "run", base: Box.of(Stage { name: "test" }) })
    == `altered base.name: "build" -> "test"`
}

test "a set's members are matched by value" {
  expect changes(Set.of([80, 443]), Set.of([443, 80])) == ""
  expect changes(Set.of([80, 443]), Set.of([443, 22]))
    == "removed [80]: 80 -> (absent); added [22]: (absent) -> 22"
  expect changes(Set.of([80]), Set<Int>()) == "emptied .: \{80} -> \{}"
}

test "a sorted set's or a bit set's members are matched by value too" {
  expect changes(SortedSet.of([80, 443]), SortedSet.of([22, 80, 443]))
    == "added [22]: (absent) -> 22"
  expect changes(BitSet.of([3]), BitSet.of([1, 3])) == "added [1]: (absent) -> 1"
}

test "a map's key may be a record" {
  linux = Platform { os: "linux", bits: 64 }
  expect changes(Map.of_pairs([(linux, 1)]), Map.of_pairs([(linux, 2)]))
    == `altered [Platform { os: "linux", bits: 64 }]: 1 -> 2`
}

test "a sorted map is matched by key, and a deque by position" {
  var before = SortedMap<Int, Int>.new(), after = SortedMap<Int, Int>.new()
  _ = before.put(2, 20)
  _ = after.put(2, 20)
  _ = after.put(1, 10)
  expect changes(before, after) == "added [1]: (absent) -> 10"
  expect changes(Deque.of([1, 2]), Deque.of([1, 3])) == "altered [1]: 2 -> 3"
}

test "times and amounts are written as they print" {
  expect changes(Moment.epoch(), Moment.epoch() + 1us)
    == "altered .: 1970-01-01T00:00:00.000Z -> 1970-01-01T00:00:00.000001Z"
  expect changes(1s, 1500ms) == "altered .: 1s -> 1.5s"
  expect changes(Usd(5), Usd.units(501)) == "altered .: 5.00 -> 5.01"
  expect changes(i128(1), i128(2)) == "altered .: 1 -> 2"
  expect changes(time.Date.read("2027-01-07"), time.Date.read("2027-01-08"))
    == `altered .: "2027-01-07" -> "2027-01-08"`
}

type Gigabytes = Decimal(3)

Gigabytes is Shown {
  fn text(self) -> Text { "{@units / 1000} GB" }
}

test "an amount that prints rounded is compared and applied exactly" {
  before = Gigabytes.units(5001)
  after = Gigabytes.units(5999)
  expect changes(before, after) == "altered .: 5.001 -> 5.999"
  expect apply(before, compare(before, after)) == after
}

test "floats differ unless they're equal or both NaN" (a: F64, b: F64, c: F32, d: F32) {
  expect compare(a, b).is_empty() == (a == b or (a.is_nan() and b.is_nan()))
  expect compare(c, d).is_empty() == (c == d or (c.is_nan() and d.is_nan()))
}

test "the closest floats differ, but NaNs and zeros don't" {
  expect changes(1.0, 1.0 + F64.epsilon()) == "altered .: 1 -> 1.0000000000000002"
  expect changes(F64.nan(), F64.nan()) == "" and changes(0.0, -0.0) == ""
}

data Borrowed { name: Str, sizes: [Int] }

test "a record may borrow its fields" {
  expect changes(Borrowed { name: "a", sizes: [1] }, Borrowed { name: "b", sizes: [1, 2] })
    == `altered name: "a" -> "b"; added sizes[1]: (absent) -> 2`
}

type Private { name: Text, cache: Int = 0 }

Private is differ.Comparable {
  may read
  skip cache
}

test "private fields are compared if the type lends them" {
  expect changes(Private { name: "a", cache: 1 }, Private { name: "b", cache: 2 })
    == `altered name: "a" -> "b"`
}

// Its JSON has an empty list for an entry point that's missing.
data Config { entry_point: List<Text>? }

Config is StandIn {
  fn stand_in(self) -> List<Text> { @entry_point else [] }
  fn from_stand_in(take words: List<Text>) -> Config? { Config { entry_point: words } }
}

test "a record is compared by its fields, even if formats write it as something else" {
  missing = Config { entry_point: none }
  expect changes(missing, Config { entry_point: some([]) }) == "added entry_point: (absent) -> []"
  expect apply(missing, []) == missing
}

type Homepage = distinct Url

Homepage is StandIn {
  fn stand_in(self) -> Text { copy Str(@value) }
  fn from_stand_in(take text: Text) -> Homepage? {
    Homepage(try Url.inside("https://example.com/", text))
  }
}

test "a distinct type's stand-in says how to compare what otherwise couldn't be" {
  before = Homepage("https://example.com/a")
  after = Homepage("https://example.com/b")
  expect changes(before, after) == `altered .: "https://example.com/a" -> "https://example.com/b"`
  expect apply(before, compare(before, after)) == after
}

test "a difference in any kind of field is found" (a: Everything, b: Everything) {
  expect compare(a, a).is_empty()
  for mixed in mixes(a, b) {
    found = compare(a, mixed)
    expect found.is_empty() == (a == mixed)
    expect found.all(change => change.before != change.after)
  }
}

test "changes to any kind of field can be applied" (a: Everything, b: Everything) {
  expect apply(a, compare(a, b)) == b
}

// Copies of `a` that each have one field from `b`, so that no difference hides behind another.
fn mixes(a: Everything, b: Everything) -> List<Everything> {
  [
    Everything { ..a, is_signed: b.is_signed },
    Everything { ..a, numbers: b.numbers },
    Everything { ..a, grade: b.grade },
    Everything { ..a, built: b.built },
    Everything { ..a, timeout: b.timeout },
    Everything { ..a, source: b.source },
    Everything { ..a, digest: b.digest },
    Everything { ..a, pair: b.pair },
    Everything { ..a, version: b.version },
    Everything { ..a, ports: b.ports },
    Everything { ..a, volumes: b.volumes },
    Everything { ..a, images: b.images },
    Everything { ..a, stage: b.stage },
    Everything { ..a, shared: b.shared },
    Everything { ..a, inherited: b.inherited },
  ]
}
