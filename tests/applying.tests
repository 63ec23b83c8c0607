// Applying all or some of one comparison's changes, and refusing a result that doesn't fit its
// type.

import differ { Comparable, Patchable, apply, compare, compare_matching }
import ./samples { Layer, Manifest, lines, matched, outcome, with_labels, with_layers }

test "the changes turn the old manifest into the new one" (a: Manifest, b: Manifest) {
  expect apply(a, compare(a, b)) == b
  expect apply(a, compare(a, b).reversed()) == b
}

test "a chosen change is applied alone" {
  before = with_labels([("a", "1"), ("b", "2")])
  changes = compare(before, with_labels([("a", "9"), ("c", "3")]))
  expect apply(before, changes.filter(change => change.kind == :added))
    == with_labels([("a", "1"), ("b", "2"), ("c", "3")])
}

test "an item that lacks the field is left where it is" {
  a: Layer? = Layer { digest: "a" }
  b: Layer? = Layer { digest: "b" }
  found = compare_matching([a, b].list(), [b, a].list(), _ => :by_field("digest"))
  expect apply([a, none, b].list(), found) == [b, a, none]
}

test "a call for each change of one comparison can reorder layers, as README.md warns" {
  var manifest = with_layers("base app")
  for change in matched(manifest, with_layers("base libs conf app")) {
    manifest = apply(manifest, [change])
  }

  expect manifest == with_layers("base conf libs app")
}

test "leaving out a change never moves a layer to another position" {
  short = with_layers("a")
  long = with_layers("a b c")
  gap = "can't apply the changes at layers[1]: the list would have a gap there"
  expect outcome(short, compare(short, long)[1..]) == gap
  expect outcome(long, compare(long, short)[..1]) == gap
}

data Span { low: Int, high: Int } where low <= high, "can't end before it starts"
data Schedule { spans: List<Span> }

test "a type's rule is tested once all the changes are made" {
  before = Schedule { spans: [Span { low: 1, high: 2 }] }
  after = Schedule { spans: [Span { low: 5, high: 6 }] }
  changes = compare(before, after)
  expect apply(before, changes) == after
  expect outcome(before, changes[..1])
    == "can't apply the changes at spans[0]: the value would break a rule: can't end before it starts"
}

data Range { name: Text, low: Int, high: Int } where low <= high, "can't end before it starts"
data Limits { ranges: List<Range> }

test "a broken rule's path gives the item's position in the result, and not its identity" {
  before = Limits { ranges: [Range { name: "web", low: 1, high: 2 }] }
  after = Limits {
    ranges: [Range { name: "db", low: 3, high: 4 }, Range { name: "web", low: 5, high: 6 }],
  }

  changes =
    compare_matching(before, after, _ => :by_field("name"), path => path.ends_with_field("high"))
  expect lines(changes) == [
    `altered ranges[name="web"].low: 1 -> 5`,
    `added ranges[name="db"] at 0: (absent) -> Range { name: "db", low: 3, high: 4 }`,
  ]

  expect outcome(before, changes)
    == "can't apply the changes at ranges[1]: the value would break a rule: can't end before it starts"
}

type Sizes { first: Int, second: Int }
  claim @first == @second

Sizes is Comparable { may read }
Sizes is Patchable { may build }

test "private fields can be changed, but not so as to break their claim" {
  before = Sizes { first: 1, second: 1 }
  after = Sizes { first: 2, second: 2 }
  changes = compare(before, after)
  expect apply(before, changes) == after
  expect outcome(before, changes[..1])
    == "can't apply the changes at .: the value would break a rule: @first == @second"
}

data OtherTeam { user: Int? }

test "changes from another type are refused" {
  expect outcome(Manifest {}, compare(OtherTeam { user: none }, OtherTeam { user: 0 }))
    == "can't apply the changes at user: the value isn't of the type that the manifest has there"
}

test "a new label isn't taken for a new member of a set" {
  changes = compare(Map<Text, Text>(), Map<Text, Text>.of_pairs([("team", "web")]))
  expect outcome(Set<Text>(), changes)
    == `can't apply the changes at ["team"]: the value isn't of the type that the manifest has there`
}

type Tags { names: List<Text> }

Tags is StandIn {
  rejection = "must have a tag"

  fn stand_in(self) -> List<Text> { copy @names }
  fn from_stand_in(take names: List<Text>) -> Tags? {
    if names.is_empty() { none } else { Tags { names } }
  }
}

test "a type can refuse its changed stand-in" {
  one = Tags { names: ["a"] }
  expect apply(one, compare(one, Tags { names: ["b"] })) == Tags { names: ["b"] }
  expect outcome(one, compare(one, Tags { names: [] }))
    == "can't apply the changes at .: the value would break a rule: must have a tag"
}
