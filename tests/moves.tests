// How the items of a list that's matched by identity are paired, and which are said to move.

import differ { FieldPath, MatchError, apply, compare, compare_matching }
import ./samples { Manifest, lines, matched, skip_paths, with_layers, with_steps }

test "a layer that's put in is one change" {
  before = with_layers("base certs runtime libs app")
  after = with_layers("base hotfix certs runtime libs app", created: 2)
  found = matched(before, after, path => path.ends_with_field("created"))
  expect lines(found) == [
    `added layers[digest="hotfix"] at 1: (absent) -> Layer { digest: "hotfix", size: 1, created: 2 }`,
  ]

  var expected = with_layers("base hotfix certs runtime libs app")
  expected.layers[1].created = 2
  expect apply(before, found) == expected
}

test "an item's move comes before the changes inside it" {
  var after = with_layers("base libs runtime certs app")
  after.layers[1].size = 9
  expect lines(matched(with_layers("base certs runtime libs app"), after)) == [
    `moved layers[digest="certs"]: 1 -> 3`,
    `moved layers[digest="libs"]: 3 -> 1`,
    `altered layers[digest="libs"].size: 1 -> 9`,
  ]
}

test "the fewest moves are reported, and the earliest item stays in a tie" {
  expect lines(matched(with_layers("base libs app"), with_layers("base app libs")))
    == [`moved layers[digest="app"]: 2 -> 1`]
  expect lines(matched(with_layers("a b c d"), with_layers("b c d a")))
    == [`moved layers[digest="a"]: 0 -> 3`]
}

test "repeats pair in order" {
  expect lines(matched(with_steps("pad app"), with_steps("pad app pad")))
    == [`added steps["pad"#2] at 2: (absent) -> "pad"`]
  expect lines(matched(with_steps("pad app pad"), with_steps("app pad")))
    == [`moved steps["app"]: 1 -> 0`, `removed steps["pad"#2] at 2: "pad" -> (absent)`]
}

test "added items come last, and any of the changes can be applied" {
  found = matched(with_steps("base libs app"), with_steps("base one two app libs"))
  expect lines(found) == [
    `moved steps["app"]: 2 -> 3`,
    `added steps["one"] at 1: (absent) -> "one"`,
    `added steps["two"] at 2: (absent) -> "two"`,
  ]

  expect apply(with_steps("base libs app"), [found[0], found[2]]) == with_steps("base two app libs")
}

data DraftLayer { digest: Text? }
data Draft { layers: List<DraftLayer> }

fn draft(take digest: Text?) -> Draft { Draft { layers: [DraftLayer { digest }] } }

test "none and an empty text are different identities, and a misspelled field is an error" {
  expect lines(matched(draft(none), draft(""))) == [
    `removed layers[digest=none] at 0: DraftLayer {} -> (absent)`,
    `added layers[digest=""] at 0: (absent) -> DraftLayer { digest: "" }`,
  ]

  expect compare_matching(draft(none), draft(""), _ => :by_field("digset")) fails MatchError {
    path: FieldPath { steps: [:field("layers")] },
    field: "digset",
  }
}

fn misspelled<T: differ.Comparable>(before: T, after: T, skipped: Str = "") -> Text {
  found = compare_matching(before, after, _ => :by_field("digset"), skip_paths([
    skipped,
  ])) catch error {
    return "{error}"
  }

  "{found.size} changes"
}

test "a missing field only matters in a list that both have, that differs and that isn't skipped" {
  error = `can't match the list at layers: an item has no field named "digset"`
  expect misspelled(with_layers("a"), with_layers("")) == error
  expect misspelled(with_layers(""), with_layers("a")) == error
  expect misspelled(with_layers("a"), with_layers("a", created: 2), "layers[0].created") == error
  expect misspelled(with_layers("a"), with_layers("a")) == "0 changes"
  expect misspelled(with_layers("a"), with_layers("b"), "layers") == "0 changes"
  expect misspelled((with_layers("a"), 1), (with_layers("b"), 2), "[0]") == "1 changes"
  expect misspelled(some(with_layers("a")), none) == "1 changes"
}

test "positions can be read as numbers" {
  found = matched(with_steps("a b c d"), with_steps("new c d b"))
  expect found.map(change => (change.kind, change.old_position(), change.new_position()))
    == [(:removed, some(0), none), (:moved, some(1), some(3)), (:added, none, some(0))]

  [altered] =
    matched(with_layers("a"), with_layers("a", created: 2)) else panic("expected one change")
  expect altered.old_position() is none and altered.new_position() is none
}

test "a rule that always answers by position changes nothing" (a: Manifest, b: Manifest) {
  expect compare_matching(a, b, _ => :by_position) == compare(a, b)
}
