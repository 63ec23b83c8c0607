// Blank fields are left out of a record that's shown whole.

import differ { Matching, apply, compare, compare_matching }
import ./samples { lines }

data Layer {
  digest: Text,
  size: Int = 1,
  urls: List<Text>? = none,
  notes: Map<Text, Text> = Map(),
  comment: Text = "",
}

data Limits { memory: Int? = none, devices: Set<Text> = Set() }
data Config { user: Text?, args: List<Text?>, privileged: Bool, limits: Limits }
data Manifest { config: Config? = none, layers: List<Layer> = [] }

fn base() -> Layer { Layer { digest: "base" } }
fn app() -> Layer { Layer { digest: "app", size: 9 } }
fn of(take layers: List<Layer>) -> Manifest { Manifest { layers } }

// Returns the changes' lines, and checks that applying them gives the new manifest.
fn report(before: Manifest, after: Manifest, matching: Matching? = none) -> List<Text> {
  changes = match matching {
    some(layers) => compare_matching(before, after, _ => copy layers)
    none => compare(before, after)
  }

  expect apply(before, changes) == after
  lines(changes)
}

test "an added layer is shown without its blank fields" {
  (before, after) = (of([base()]), of([base(), app()]))
  expect report(before, after) == [`added layers[1]: (absent) -> Layer { digest: "app", size: 9 }`]
  expect compare(before, after)[0].after == `Layer { digest: "app", size: 9 }`
}

test "zero and a space are shown" {
  before = of([base(), Layer { digest: "app", size: 0, urls: some(["u"]), comment: " " }])
  expect report(before, of([base()]), Matching.by_field("digest")) == [
    `removed layers[digest="app"] at 1: Layer { digest: "app", size: 0, urls: ["u"], comment: " " } -> (absent)`,
  ]
}

test "records in a list lose their blank fields, but a map keeps its entries" {
  before = of([base(), Layer { ..app(), notes: Map.of_pairs([("by", "")]) }])
  shown = `[Layer { digest: "base", size: 1 }, Layer { digest: "app", size: 9, notes: {"by": ""} }]`
  expect report(before, of([])) == ["emptied layers: {shown} -> []"]
  expect compare(before, of([]))[0].before == shown
}

test "a list's items, false and a record with no field left are shown" {
  config = Config { user: none, args: [none, some("")], privileged: false, limits: Limits {} }
  expect report(Manifest {}, Manifest { config }) == [
    `added config: (absent) -> Config { args: [none, ""], privileged: false, limits: Limits {} }`,
  ]
}

test "a change to the field itself shows its blank value" {
  expect report(of([Layer { ..base(), urls: some(["u"]), comment: "x" }]), of([base()]))
    == [`removed layers[0].urls: ["u"] -> (absent)`, `emptied layers[0].comment: "x" -> ""`]
}

test "an item's path has all of its fields" {
  expect report(of([base()]), of([base(), app()]), Matching.by_item) == [
    `added layers[Layer { digest: "app", size: 9, urls: none, notes: {}, comment: "" }] at 1: (absent) -> Layer { digest: "app", size: 9 }`,
  ]
}

// Returns the text of a value that's added whole.
fn shown<T: differ.Comparable + Copy + Owned>(take value: T) -> Text {
  [change] = compare(List<T>(), [value].list()) else panic("expected one change")
  change.after else panic("expected a new value")
}

test "an optional field that's present but empty isn't taken for one that's missing" {
  expect shown(Layer { ..app(), urls: some([]) }) == `Layer { digest: "app", size: 9, urls: [] }`
  expect shown(Config { user: "", args: [], privileged: true, limits: Limits { memory: 0 } })
    == `Config { user: "", privileged: true, limits: Limits { memory: 0 } }`
}

data Platform { os: Text, variant: Text? = none }

test "a record that's a key or a member is short in a value, and in full in a path" {
  linux = Platform { os: "linux" }
  empty = Map<Platform, Set<Platform>>()
  one = Map<Platform, Set<Platform>>.of_pairs([(linux, Set.of([Platform { os: "" }]))])
  path = `[Platform { os: "linux", variant: none }]`
  expect lines(compare(one, empty))
    == [`emptied .: {Platform { os: "linux" }: {Platform {}}} -> {}`]
  expect lines(compare(empty, one))
    == [`added [Platform { os: "linux", variant: none }]: (absent) -> {Platform {}}`]
  expect compare(empty, one, asked => "{asked}" == path).is_empty()
}

type Source = git(url: Text, commit: Text?) | limited(Text, Limits)

test "a set's members, a tuple's parts and a variant's values are all shown" {
  expect shown(Set<Text>.of([""])) == `{""}`
  expect shown((copy "", List<Int>(), Limits {})) == `("", [], Limits {})`
  expect shown(Source.git("", none)) == `git(url: "", commit: none)`
  expect shown(Source.limited("", Limits {})) == `limited("", Limits {})`
}

type Owner = distinct Text?
type Name = distinct Text
type Hint = distinct Text

Hint is StandIn {
  fn stand_in(self) -> Text? {
    if Text(self) == "unset" { none } else { Text(self) }
  }

  fn from_stand_in(take text: Text?) -> Hint? { Hint(text else "unset") }
}

data Wrapped {
  owner: Owner,
  boxed: Box<Text?>,
  inherited: Text??,
  hint: Hint,
  name: Name,
  queue: Deque<Int>,
}

data Odd { unit: (), bytes: List<u8>, array: [Int; 0], wait: Duration }

fn wrapped(take text: Text?) -> Wrapped {
  Wrapped {
    owner: Owner(text),
    boxed: Box.of(text),
    inherited: some(text),
    hint: Hint(text else "unset"),
    name: Name(""),
    queue: Deque(),
  }
}

test "a field is blank if what it's compared as is blank" {
  expect shown(wrapped(none)) == `Wrapped { inherited: some(none) }`
  expect shown(wrapped("")) == `Wrapped { owner: "", boxed: "", inherited: "", hint: "" }`
  expect shown(Odd { unit: (), bytes: [], array: [], wait: 0s }) == `Odd { unit: (), wait: 0s }`
}

type Lent { user: Text?, comment: Text }

Lent is differ.Comparable { may read }

test "a record that lends its private fields is shown in the same way" {
  expect shown(Lent { user: none, comment: "" }) == `Lent {}`
  expect shown(Lent { user: "", comment: "" }) == `Lent { user: "" }`
}

data Sparse { a: Text, b: Text?, c: Text?? }

test "no two different values are shown alike" {
  words: List<Text> = ["", " "]
  optionals: List<Text?> = [none, some(""), some(" ")]
  nested: List<Text??> = [none, some(none), some(some("")), some(some(" "))]
  var texts = Set<Text>()
  for a in words {
    for b in optionals {
      for c in nested { texts.put(shown(Sparse { a, b, c })) }
    }
  }

  expect texts.size == words.size * optionals.size * nested.size
}
