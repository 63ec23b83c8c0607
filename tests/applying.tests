import differ { ApplyError, Comparable, Patchable, apply, compare, compare_matching }
import ./samples { Manifest, lines, outcome, with_labels, with_layers }

test "the changes turn the old manifest into the new one" (a: Manifest, b: Manifest) {
  expect apply(a, compare(a, b)) == b
  expect apply(a, compare(a, b).reversed()) == b
}

test "one build's changes can follow another's" (a: Manifest, b: Manifest, c: Manifest) {
  expect apply(a, compare(a, b) + compare(b, c)) == c
}

test "a chosen change is applied alone" {
  before = with_labels([("a", "1"), ("b", "2")])
  changes = compare(before, with_labels([("a", "9"), ("c", "3")]))
  expect apply(before, changes.filter(change => change.kind == :added))
    == with_labels([("a", "1"), ("b", "2"), ("c", "3")])
}

test "a change doesn't overwrite a value that it didn't see" {
  changes = compare(with_labels([("a", "1")]), with_labels([("a", "2")]))
  for other in [with_labels([("a", "3")]), with_labels([]), Manifest {}] {
    expect outcome(other, changes)
      == `can't apply the changes at labels["a"]: the manifest doesn't have the change's old value there`
  }

  expect apply(3, compare(1, 2)) fails ApplyError { reason: :conflict, .. }
}

test "a change is refused if what held its value is gone" {
  changes = compare(with_layers("a"), with_layers("b"))
  expect apply(with_layers(""), changes) fails ApplyError { reason: :conflict, .. }

  added = compare(with_labels([]), with_labels([("a", "1")]))
  expect apply(Manifest {}, added) fails ApplyError { reason: :conflict, .. }
}

test "an empty value isn't taken for the absent one that a change expects" {
  changes = compare(Manifest {}, Manifest { user: "app" })
  expect apply(Manifest { user: "" }, changes) fails ApplyError { reason: :conflict, .. }
}

test "a layer isn't added twice" {
  changes = compare(with_layers("a"), with_layers("a b"))
  expect apply(with_layers("a b"), changes) fails ApplyError { reason: :conflict, .. }
}

test "leaving out a change never moves a layer to another position" {
  short = with_layers("a")
  long = with_layers("a b c")
  gap = "can't apply the changes at layers[1]: the list would have a gap there"
  expect outcome(short, compare(short, long)[1..]) == gap
  expect outcome(long, compare(long, short)[..1]) == gap
}

data Span { low: Int, high: Int } where low <= high, "can't end before it starts"
data Schedule { spans: List<Span> }

test "a type's rule is tested once all the changes are made" {
  before = Schedule { spans: [Span { low: 1, high: 2 }] }
  after = Schedule { spans: [Span { low: 5, high: 6 }] }
  changes = compare(before, after)
  expect apply(before, changes) == after
  expect outcome(before, changes[..1])
    == "can't apply the changes at spans[0]: the value would break a rule: can't end before it starts"
}

data Range { name: Text, low: Int, high: Int } where low <= high, "can't end before it starts"
data Limits { ranges: List<Range> }

test "a broken rule's path gives the item's position in the result, and not its identity" {
  before = Limits { ranges: [Range { name: "web", low: 1, high: 2 }] }
  after = Limits {
    ranges: [Range { name: "db", low: 3, high: 4 }, Range { name: "web", low: 5, high: 6 }],
  }

  changes =
    compare_matching(before, after, _ => :by_field("name"), path => path.ends_with_field("high"))
  expect lines(changes) == [
    `altered ranges[name="web"].low: 1 -> 5`,
    `added ranges[name="db"] at 0: (absent) -> Range { name: "db", low: 3, high: 4 }`,
  ]

  expect outcome(before, changes)
    == "can't apply the changes at ranges[1]: the value would break a rule: can't end before it starts"
}

type Sizes { first: Int, second: Int }
  claim @first == @second

Sizes is Comparable { may read }
Sizes is Patchable { may build }

test "private fields can be changed, but not so as to break their claim" {
  before = Sizes { first: 1, second: 1 }
  after = Sizes { first: 2, second: 2 }
  changes = compare(before, after)
  expect apply(before, changes) == after
  expect outcome(before, changes[..1])
    == "can't apply the changes at .: the value would break a rule: @first == @second"
}

data OtherTeam { user: Int? }

test "changes from another type are refused" {
  expect outcome(Manifest {}, compare(OtherTeam { user: none }, OtherTeam { user: 0 }))
    == "can't apply the changes at user: the value isn't of the type that the manifest has there"
}

test "a new label isn't taken for a new member of a set" {
  changes = compare(Map<Text, Text>(), Map<Text, Text>.of_pairs([("team", "web")]))
  expect outcome(Set<Text>(), changes)
    == `can't apply the changes at ["team"]: the value isn't of the type that the manifest has there`
}

type Tags { names: List<Text> }

Tags is StandIn {
  rejection = "must have a tag"

  fn stand_in(self) -> List<Text> { copy @names }
  fn from_stand_in(take names: List<Text>) -> Tags? {
    if names.is_empty() { none } else { Tags { names } }
  }
}

test "a type can refuse its changed stand-in" {
  one = Tags { names: ["a"] }
  expect apply(one, compare(one, Tags { names: ["b"] })) == Tags { names: ["b"] }
  expect outcome(one, compare(one, Tags { names: [] }))
    == "can't apply the changes at .: the value would break a rule: must have a tag"
}
