// Lists that are matched by identity. The numbered tests are the cases of the ticket that asked for
// that.

import differ { ApplyError, FieldPath, MatchError, apply, compare, compare_matching }
import ./samples { Layer, Manifest, lines, matched, skip_paths, with_layers, with_steps }

test "1: a layer that's put in is one change" {
  before = with_layers("base certs runtime libs app")
  after = with_layers("base hotfix certs runtime libs app", created: 2)
  found = matched(before, after, path => path.ends_with_field("created"))
  expect lines(found) == [
    `added layers[digest="hotfix"] at 1: (absent) -> Layer { digest: "hotfix", size: 1, created: 2 }`,
  ]

  var expected = with_layers("base hotfix certs runtime libs app")
  expected.layers[1].created = 2
  expect apply(before, found) == expected
}

test "2: an item's move comes before the changes inside it" {
  var after = with_layers("base libs runtime certs app")
  after.layers[1].size = 9
  expect lines(matched(with_layers("base certs runtime libs app"), after)) == [
    `moved layers[digest="certs"]: 1 -> 3`,
    `moved layers[digest="libs"]: 3 -> 1`,
    `altered layers[digest="libs"].size: 1 -> 9`,
  ]
}

test "3: the fewest moves are reported, and the earliest item stays in a tie" {
  expect lines(matched(with_layers("base libs app"), with_layers("base app libs")))
    == [`moved layers[digest="app"]: 2 -> 1`]
  expect lines(matched(with_layers("a b c d"), with_layers("b c d a")))
    == [`moved layers[digest="a"]: 0 -> 3`]
}

test "4: repeats pair in order" {
  expect lines(matched(with_steps("pad app"), with_steps("pad app pad")))
    == [`added steps["pad"#2] at 2: (absent) -> "pad"`]
  expect lines(matched(with_steps("pad app pad"), with_steps("app pad")))
    == [`moved steps["app"]: 1 -> 0`, `removed steps["pad"#2] at 2: "pad" -> (absent)`]
}

test "5: a skipped item is never reported, and causes no moves" {
  before = with_steps("base debug app")
  debug = skip_paths([`steps["debug"]`])
  expect matched(before, with_steps("base app debug"), debug).is_empty()

  added = matched(before, with_steps("base hotfix app"), debug)
  expect lines(added) == [`added steps["hotfix"] at 1: (absent) -> "hotfix"`]
  expect apply(before, added) == with_steps("base hotfix debug app")

  for emptied in [matched(before, with_steps(""), debug), matched(before, with_steps(""))] {
    expect lines(emptied) == [`emptied steps: ["base", "debug", "app"] -> []`]
    expect apply(before, emptied) == with_steps("")
  }
}

test "6: added items come last, and any of the changes can be applied" {
  found = matched(with_steps("base libs app"), with_steps("base one two app libs"))
  expect lines(found) == [
    `moved steps["app"]: 2 -> 3`,
    `added steps["one"] at 1: (absent) -> "one"`,
    `added steps["two"] at 2: (absent) -> "two"`,
  ]

  expect apply(with_steps("base libs app"), [found[0], found[2]]) == with_steps("base two app libs")
  expect apply(with_steps("libs app"), [found[2]]) fails ApplyError { reason: :conflict, .. }
}

data DraftLayer { digest: Text? }
data Draft { layers: List<DraftLayer> }

fn draft(take digest: Text?) -> Draft { Draft { layers: [DraftLayer { digest }] } }

test "7: none and an empty text are different identities, and a misspelled field is an error" {
  expect lines(matched(draft(none), draft(""))) == [
    `removed layers[digest=none] at 0: DraftLayer {} -> (absent)`,
    `added layers[digest=""] at 0: (absent) -> DraftLayer { digest: "" }`,
  ]

  expect compare_matching(draft(none), draft(""), _ => :by_field("digset")) fails MatchError {
    path: FieldPath { steps: [:field("layers")] },
    field: "digset",
  }
}

fn misspelled<T: differ.Comparable>(before: T, after: T, skipped: Str = "") -> Text {
  found = compare_matching(before, after, _ => :by_field("digset"), skip_paths([
    skipped,
  ])) catch error {
    return "{error}"
  }

  "{found.size} changes"
}

test "a missing field only matters in a list that both have, that differs and that isn't skipped" {
  error = `can't match the list at layers: an item has no field named "digset"`
  expect misspelled(with_layers("a"), with_layers("")) == error
  expect misspelled(with_layers(""), with_layers("a")) == error
  expect misspelled(with_layers("a"), with_layers("a", created: 2), "layers[0].created") == error
  expect misspelled(with_layers("a"), with_layers("a")) == "0 changes"
  expect misspelled(with_layers("a"), with_layers("b"), "layers") == "0 changes"
  expect misspelled((with_layers("a"), 1), (with_layers("b"), 2), "[0]") == "1 changes"
  expect misspelled(some(with_layers("a")), none) == "1 changes"
}

test "positions can be read as numbers" {
  found = matched(with_steps("a b c d"), with_steps("new c d b"))
  expect found.map(change => (change.kind, change.old_position(), change.new_position()))
    == [(:removed, some(0), none), (:moved, some(1), some(3)), (:added, none, some(0))]

  [altered] =
    matched(with_layers("a"), with_layers("a", created: 2)) else panic("expected one change")
  expect altered.old_position() is none and altered.new_position() is none
}

test "a skip rule can read an item's identity and occurrence" {
  found = matched(with_steps(""), with_steps("pad app pad app"), path => {
    path.steps.last() is some(:item(item)) and item.identity == :text("pad") and item.occurrence > 1
  })

  expect found.map(change => "{change.path}") == [`steps["pad"]`, `steps["app"]`, `steps["app"#2]`]
}

test "skipping the field doesn't affect matching" {
  found = matched(with_layers("a b"), with_layers("b a"), path => path.ends_with_field("digest"))
  expect lines(found) == [`moved layers[digest="b"]: 1 -> 0`]
}

test "a rule that always answers by position changes nothing" (a: Manifest, b: Manifest) {
  expect compare_matching(a, b, _ => :by_position) == compare(a, b)
}

// Says what steps the changes leave, or where they conflict.
fn applied(before: Str, after: Str, target: Str) -> Text {
  found = matched(with_steps(before), with_steps(after))
  result = apply(with_steps(target), found) catch error { return "{error.reason} at {error.path}" }
  result.steps.join(" ")
}

test applied {
  "a b c", "b c a", "x c y b a" => "x c a y b"
  "a b c", "b c a", "b c"       => `conflict at steps["a"]`
  "a b c", "b c a", "a b"       => `conflict at steps["a"]`
  "a b", "a", "b x a"           => "x a"
  "a b", "a", "a"               => `conflict at steps["b"]`
  "a", "x a", "b"               => "x b"
  "a", "a x", "x a"             => `conflict at steps["x"]`
  "a", "a a", "a a"             => `conflict at steps["a"#2]`
  "a b a a", "a b", "a a b a a" => "a b a"
  "a b", "", "b a"              => "conflict at steps"
  "a b", "", "a b c"            => "conflict at steps"
}

test "an item is changed wherever it is, but only if it has the old value" {
  var after = with_layers("a b")
  after.layers[0].size = 9
  found = matched(with_layers("a b"), after)
  expect apply(with_layers("c b a"), found).layers.map(layer => layer.size) == [1, 1, 9]
  expect apply(with_layers("b"), found) fails ApplyError { reason: :conflict, .. }
  expect apply(after, found) fails ApplyError { reason: :conflict, .. }

  removal = matched(with_layers("a b"), with_layers("b"))
  expect apply(after, removal) fails ApplyError { reason: :conflict, .. }
}

test "a moved item keeps the old values of its skipped fields" {
  before = with_layers("a b c")
  found =
    matched(before, with_layers("c a b", created: 2), path => { path.ends_with_field("created") })

  expect apply(before, found) == with_layers("c a b")
}

test "an item that lacks the field is left where it is" {
  a: Layer? = Layer { digest: "a" }
  b: Layer? = Layer { digest: "b" }
  found = compare_matching([a, b].list(), [b, a].list(), _ => :by_field("digest"))
  expect apply([a, none, b].list(), found) == [b, a, none]
}

test "an item isn't added to what's absent, or to what isn't a list" {
  found = compare_matching(List<Int>(), [1], _ => :by_item)
  absent: List<Int>? = none
  expect apply(absent, found) fails ApplyError { reason: :conflict, .. }
  expect apply(Set<Int>(), found) fails ApplyError { reason: :conflict, .. }
}

test "one comparison's changes can follow another's" {
  (a, b, c) = (with_steps("s"), with_steps("s x"), with_steps("p s y x"))
  expect apply(a, matched(a, b) + matched(b, c) + compare(c, a) + matched(a, c)) == c
}

test "a layer isn't added twice by two matching rules' changes" {
  before = Manifest { ..with_layers("a"), steps: ["a"] }
  after = Manifest { ..with_layers("a b"), steps: [] }
  by_digest = matched(before, after, skip_paths(["steps"]))
  by_position = compare_matching(before, after, list => {
    if list.ends_with_field("steps") { :by_item } else { :by_position }
  })

  expect apply(before, by_digest + by_position) fails ApplyError { reason: :conflict, .. }
}
