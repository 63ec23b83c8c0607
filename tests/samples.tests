// A manifest for the tests, which use the package as its users do.

import differ { Change }

pub data Layer { digest: Text, size: Int = 0, created: Int = 0 }

pub data Manifest {
  user: Text? = none,
  entry_point: List<Text>? = none,
  layers: List<Layer> = [],
  labels: Map<Text, Text>? = none,
  created: Int = 0,
}

pub fn with_layers(digests: [Str]) -> Manifest {
  Manifest { layers: digests.map(digest => Layer { digest }) }
}

pub fn with_labels(take pairs: List<(Text, Text)>) -> Manifest {
  Manifest { labels: Map.of_pairs(pairs) }
}

pub fn lines(changes: [Change]) -> List<Text> { changes.map(change => "{change}") }
