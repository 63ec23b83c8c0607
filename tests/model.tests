// Checks the package against a comparison that's written by hand for one small manifest type. The
// type has few values, so that two generated manifests often share some.

import differ { apply, compare }

type Word = blank | a | b
type Name = x | y | z
type Few = List<Word?> where it.size <= 4
data Seed { layers: Few?, labels: Map<Name, Word>? }

data Layer { digest: Text? }
data Manifest { layers: List<Layer>?, labels: Map<Text, Text>? }

type Position = Int where 0 <= it <= 3
type Place = layers | layer(Position) | digest(Position) | labels | label(Name)

fn Word.spelled(self) -> Text {
  if self == :blank { "" } else { @name }
}

fn Seed.manifest(self) -> Manifest {
  Manifest {
    layers: @layers.map(words => words.map(word => Layer { digest: word.map(w => w.spelled()) })),
    labels: @labels.map(labels => Map.of_pairs(labels.map((k, v) => (copy k.name, v.spelled())))),
  }
}

fn Place.path(self) -> Text {
  match self {
    :layers => "layers"
    :layer(at) => "layers[{at}]"
    :digest(at) => "layers[{at}].digest"
    :labels => "labels"
    :label(name) => "labels[\"{name}\"]"
  }
}

fn text_change(path: Str, before: Text?, after: Text?) -> List<Text> {
  match (before, after) {
    _ if before == after => []
    (none, _) => ["added {path}"]
    (_, none) => ["removed {path}"]
    (_, some("")) => ["emptied {path}"]
    else => ["altered {path}"]
  }
}

fn layer_changes(before: List<Layer>?, after: List<Layer>?, skipped: [Place]) -> List<Text> {
  if skipped.has(:layers) or before == after { return [] }
  olds = before else return ["added layers"]
  news = after else return ["removed layers"]
  if news.is_empty() and [0, 1, 2, 3].any(at => at < olds.size and not skipped.has(:layer(at))) {
    return ["emptied layers"]
  }

  var found = List<Text>()
  for at in 0..max(olds.size, news.size) {
    if skipped.has(:layer(at)) { continue }
    if at >= olds.size {
      found.push("added layers[{at}]")
    } else if at >= news.size {
      found.push("removed layers[{at}]")
    } else if not skipped.has(:digest(at)) {
      found += text_change("layers[{at}].digest", olds[at].digest, news[at].digest)
    }
  }

  found
}

fn label_changes(
  before: Map<Text, Text>?,
  after: Map<Text, Text>?,
  skipped: [Place],
) -> List<Text> {
  if skipped.has(:labels) or before == after { return [] }
  olds = before else return ["added labels"]
  news = after else return ["removed labels"]
  if news.is_empty()
      and Name.all.any(name => olds.has(name.name) and not skipped.has(:label(name))) {
    return ["emptied labels"]
  }

  Name.all.filter(name => not skipped.has(:label(name))).flat_map(name => {
    text_change(Place.label(name).path(), olds.get(name.name), news.get(name.name))
  })
}

fn check(before: Manifest, after: Manifest, skipped: [Place]) {
  changes = compare(before, after, path => skipped.any(place => place.path() == "{path}"))
  expected = layer_changes(before.layers, after.layers, skipped)
    + label_changes(before.labels, after.labels, skipped)
  expect changes.map(change => "{change.kind} {change.path}").sorted() == expected.sorted()

  // What still differs from the new manifest is all at skipped paths.
  result = apply(before, changes)
  expect layer_changes(result.layers, after.layers, skipped).is_empty()
  expect label_changes(result.labels, after.labels, skipped).is_empty()

  // A skipped value is left as it was, unless what holds it came, went or was emptied.
  if skipped.has(:layers) { expect result.layers == before.layers }
  if skipped.has(:labels) { expect result.labels == before.labels }
  for place in skipped {
    match place {
      :label(name) if before.labels is some(olds) and after.labels is not none => {
        left = if expected.has("emptied labels") { none } else { olds.get(name.name) }
        expect result.labels is some(labels) and labels.get(name.name) == left
      }
      :layer(at) | :digest(at) if has_layer(before, at) and has_layer(after, at) =>
        expect result.layers?.get(at) == before.layers?.get(at)
      else => {}
    }
  }
}

fn has_layer(manifest: Manifest, at: Position) -> Bool {
  manifest.layers is some(layers) and at < layers.size
}

test "it agrees with the plain comparison" (before: Seed, after: Seed, skipped: List<Place>) {
  check(before.manifest(), after.manifest(), [])
  check(before.manifest(), after.manifest(), skipped)
  check(
    before.manifest(),
    after.manifest(),
    skipped.filter(place => place is not :layers | :labels),
  )
}

test "it agrees for lists of every size, with every choice of skipped positions" {
  for old_size in 0..=4 {
    for new_size in 0..=4 {
      before = Manifest { layers: List.filled(old_size, Layer { digest: "a" }), labels: none }
      after = Manifest {
        layers: List.filled_by(new_size, at => Layer { digest: "{at}" }),
        labels: none,
      }

      for choice in 0..16 {
        positions = [0, 1, 2, 3].filter(at => (choice >> at) & 1 == 1)
        check(before, after, positions.map(at => Place.layer(at)))
      }
    }
  }
}
