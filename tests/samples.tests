// The sample manifest and the helpers for the tests, which use the package as its users do.

import differ { Change, FieldPath, Matching, Patchable, apply, compare_matching, skip_nothing }

pub data Layer { digest: Text, size: Int = 1, created: Int = 0 }

pub data Manifest {
  user: Text? = none,
  entry_point: List<Text>? = none,
  layers: List<Layer> = [],
  steps: List<Text> = [],
  labels: Map<Text, Text>? = none,
  created: Int = 0,
}

// Each word is a layer's digest.
pub fn with_layers(digests: Str, created: Int = 0) -> Manifest {
  Manifest { layers: digests.words().map(digest => Layer { digest, created }) }
}

pub fn with_steps(words: Str) -> Manifest {
  Manifest { steps: words.words().map(word => copy word) }
}

pub fn with_labels(take pairs: List<(Text, Text)>) -> Manifest {
  Manifest { labels: Map.of_pairs(pairs) }
}

// Returns a rule that skips the paths that print as these texts.
pub fn skip_paths(take paths: List<Text>) -> fn(FieldPath) -> Bool { is_one_of(_, paths) }

fn is_one_of(path: FieldPath, paths: List<Text>) -> Bool { paths.has("{path}") }

// Compares layers by their digests, and any other list's items whole.
pub fn matched<T: differ.Comparable>(
  before: T,
  after: T,
  skip: readonly fn(FieldPath) -> Bool = skip_nothing,
) -> List<Change> {
  compare_matching(before, after, by_identity, skip)
}

fn by_identity(list: FieldPath) -> Matching {
  if list.ends_with_field("layers") { :by_field("digest") } else { :by_item }
}

pub fn lines(changes: [Change]) -> List<Text> { changes.map(change => "{change}") }

// Returns the error's text if the changes are refused, and otherwise "applied".
pub fn outcome<T: Patchable>(manifest: T, changes: [Change]) -> Text {
  _ = apply(manifest, changes) catch error { return "{error}" }
  "applied"
}
