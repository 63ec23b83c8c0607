// Compares and patches manifests far larger than real ones, where quadratic work would take hours.

import differ { FieldPath }

const count = 100_000

data Layer { digest: Text, created: Int }
data Manifest { layers: List<Layer>, labels: Map<Text, Text> }

fn manifest(build: Int, size: Size) -> Manifest {
  Manifest {
    layers: List.filled_by(size, at => Layer { digest: "{build}:{at}", created: build }),
    labels: Map.of_pairs(List.filled_by(size, at => ("{build}:{at}", "value {at}"))),
  }
}

fn is_skipped(path: FieldPath) -> Bool {
  path.ends_with_field("created") or (path.steps.last() is some(:position(at)) and at % 2 == 1)
}

fn check(name: Str, before: Manifest, after: Manifest, expected: Int, expected_with_skips: Int) {
  all = differ.compare(before, after)
  if all.size != expected { panic("{name}: {all.size} changes") }
  if differ.apply(before, all) != after { panic("{name}: applying gave another manifest") }

  kept = differ.compare(before, after, is_skipped)
  if kept.size != expected_with_skips { panic("{name}: {kept.size} changes with skips") }
  if not differ.compare(differ.apply(before, kept), after, is_skipped).is_empty() {
    panic("{name}: applying left a difference that isn't skipped")
  }
}

fn main() {
  full = manifest(1, count)
  empty = manifest(1, 0)
  check("the same", full, full, 0, 0)
  check("all different", full, manifest(2, count), 4 * count, count / 2 + 2 * count)
  check("filled", empty, full, 2 * count, count / 2 + count)
  check("emptied", full, empty, 2, 2)
}
