// Draws manifests whose lists, maps and sets are inside one another, and paths to skip in them.

import differ { Change, compare, compare_matching }
import random { Rng }
import type_parts { Optional }
import ./models/nested { Rules, paths_below }
import ./models/views { Viewed }

pub data NestedLayer { digest: Text?, files: List<Text?>?, env: Map<Text, Text> }

pub data NestedManifest {
  layers: List<NestedLayer>,
  commands: List<List<Text>?>,
  mounts: List<Map<Text, Text?>>,
  images: Map<Text, List<NestedLayer>>?,
  labels: Map<Text, Map<Text, Text>>,
  ports: Map<Text, Set<Text>>,
}

pub NestedManifest is Drawn {}
pub NestedManifest is Viewed {}

// Drawn values are small and have few words, so that two of them often share some parts.
pub trait Drawn builds { drawn(edit rng: Rng) -> Self }

Text is Drawn {
  fn drawn(edit rng: Rng) -> Text { ["", "a", "b"][rng.below(3)] }
}

Optional<T: Drawn + Owned> is Drawn {
  fn drawn(edit rng: Rng) -> T? {
    if rng.below(5) == 0 { none } else { some(T.drawn(edit rng)) }
  }
}

List<T: Drawn + Owned> is Drawn {
  fn drawn(edit rng: Rng) -> List<T> { List.filled_by(rng.below(5), _ => T.drawn(edit rng)) }
}

Map<K: Drawn + Key + Owned, V: Drawn + Owned> is Drawn {
  fn drawn(edit rng: Rng) -> Map<K, V> {
    Map.of_pairs(List.filled_by(rng.below(4), _ => (K.drawn(edit rng), V.drawn(edit rng))))
  }
}

Set<K: Drawn + Key + Owned> is Drawn {
  fn drawn(edit rng: Rng) -> Set<K> {
    var set = Set<K>()
    for _ in 0..rng.below(4) { set.put(K.drawn(edit rng)) }
    set
  }
}

every record of Drawn is Drawn {
  fn drawn(edit rng: Rng) -> Self {
    (Self { for _<F> => F.drawn(edit rng) }) catch _ { never }
  }
}

// Returns the same matching, with about one in `one_in` of the two manifests' paths skipped.
pub fn with_drawn_skips(
  rules: Rules,
  one_in: Size,
  before: NestedManifest,
  after: NestedManifest,
  edit rng: Rng,
) -> Rules {
  paths =
    Set.of(paths_below(before.view(), "", rules) + paths_below(after.view(), "", rules)).keys()
  Rules { skipped: Set.of(paths.filter(_ => rng.below(one_in) == 0)), seed: rules.seed }
}

// What the package reports under the model's rules.
pub fn changes_under(rules: Rules, before: NestedManifest, after: NestedManifest) -> List<Change> {
  if rules.seed is none {
    return compare(before, after, path => rules.skipped.has(".{path}"))
  }

  compare_matching(
    before,
    after,
    list => rules.matching(".{list}"),
    path => rules.skipped.has(".{path}"),
  )
}
