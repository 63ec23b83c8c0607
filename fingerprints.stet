// Tells comparisons apart, so that `apply` knows where one's changes end and the next one's begin.

import fnv
import ./changes { Change }
import ./trees { Node }

// A hash of a comparison's two manifests, and then of its changes. It needs the changes too, since
// other rules find other ones in the same manifests.
internal type Fingerprint { of_manifests: u64 }

internal fn Fingerprint.new(before: Node, after: Node) -> Fingerprint {
  of_before = fnv.hash_64(before.value.written())
  Fingerprint { of_manifests: fnv.hash_64(after.value.written(), earlier: of_before) }
}

// Finishes the hash with all of the comparison's changes, and gives it to each of them.
internal fn Fingerprint.mark(self, edit changes: List<Change>) {
  var hash = @of_manifests
  for change in changes { hash = fnv.hash_64("{change}\n", earlier: hash) }
  for edit change in changes { change.comparison = hash }
}
