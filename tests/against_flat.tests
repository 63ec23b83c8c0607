// Checks `compare` and `apply` against the flat model. Its manifests are generated from few values,
// so that two of them often share some.

import differ { apply, compare }
import ./models/flat {
  FlatLayer, FlatManifest, Name, Place, Position, label_changes, layer_changes,
}

type Word = blank | a | b
type Few = List<Word?> where it.size <= 4
data Seed { layers: Few?, labels: Map<Name, Word>? }

fn Word.spelled(self) -> Text {
  if self == :blank { "" } else { @name }
}

fn Seed.manifest(self) -> FlatManifest {
  FlatManifest {
    layers: @layers.map(words => words.map(word => FlatLayer {
      digest: word.map(w => w.spelled()),
    })),
    labels: @labels.map(labels => Map.of_pairs(labels.map((k, v) => (copy k.name, v.spelled())))),
  }
}

fn check(before: FlatManifest, after: FlatManifest, skipped: [Place]) {
  changes = compare(before, after, path => skipped.any(place => place.path() == "{path}"))
  expected = layer_changes(before.layers, after.layers, skipped)
    + label_changes(before.labels, after.labels, skipped)
  expect changes.map(change => "{change.kind} {change.path}").sorted() == expected.sorted()

  // What still differs from the new manifest is all at skipped paths.
  result = apply(before, changes)
  expect layer_changes(result.layers, after.layers, skipped).is_empty()
  expect label_changes(result.labels, after.labels, skipped).is_empty()

  // A skipped value is left as it was, unless what holds it came, went or was emptied.
  if skipped.has(:layers) { expect result.layers == before.layers }
  if skipped.has(:labels) { expect result.labels == before.labels }
  for place in skipped {
    match place {
      :label(name) if before.labels is some(olds) and after.labels is not none => {
        left = if expected.has("emptied labels") { none } else { olds.get(name.name) }
        expect result.labels is some(labels) and labels.get(name.name) == left
      }
      :layer(at) | :digest(at) if has_layer(before, at) and has_layer(after, at) =>
        expect result.layers?.get(at) == before.layers?.get(at)
      else => {}
    }
  }
}

fn has_layer(manifest: FlatManifest, at: Position) -> Bool {
  manifest.layers is some(layers) and at < layers.size
}

test "it agrees with the plain comparison" (before: Seed, after: Seed, skipped: List<Place>) {
  check(before.manifest(), after.manifest(), [])
  check(before.manifest(), after.manifest(), skipped)
  check(
    before.manifest(),
    after.manifest(),
    skipped.filter(place => place is not :layers | :labels),
  )
}

test "it agrees for lists of every size, with every choice of skipped positions" {
  for old_size in 0..=4 {
    for new_size in 0..=4 {
      before = FlatManifest {
        layers: List.filled(old_size, FlatLayer { digest: "a" }),
        labels: none,
      }

      after = FlatManifest {
        layers: List.filled_by(new_size, at => FlatLayer { digest: "{at}" }),
        labels: none,
      }

      for choice in 0..16 {
        positions = [0, 1, 2, 3].filter(at => (choice >> at) & 1 == 1)
        check(before, after, positions.map(at => Place.layer(at)))
      }
    }
  }
}
