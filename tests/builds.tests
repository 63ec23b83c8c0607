// A manifest for the tests that match lists by identity, and then apply the changes.

import differ { Change, FieldPath, Matching, Patchable, apply }

pub data Layer { digest: Text, size: Int = 1 }

pub data Manifest {
  layers: List<Layer> = [],
  steps: List<Text> = [],
  entry_point: List<Text>? = none,
  labels: Map<Text, Text> = Map(),
}

pub fn layers(digests: Str) -> Manifest {
  Manifest { layers: digests.words().map(digest => Layer { digest }) }
}

pub fn by_digest(list: FieldPath) -> Matching {
  if list.ends_with_field("layers") { :by_field("digest") } else { :by_position }
}

pub fn outcome<T: Patchable>(manifest: T, changes: [Change]) -> Text {
  _ = apply(manifest, changes) catch error { return "{error}" }
  "applied"
}
