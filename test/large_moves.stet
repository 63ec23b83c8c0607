// Matches 100,000 layers by their digests. Comparing and applying have 10 seconds between them.

import differ { Change }
import random

const count = 100_000

data Layer { digest: Text, size: Int = 1, created: Int = 1 }
data Manifest { layers: List<Layer> }

fn round_trip(name: Str, before: Manifest, after: Manifest) -> List<Change> {
  start = Clock.monotonic()
  changes = differ.compare_matching(before, after, _ => :by_field("digest"))
  patched = differ.apply(before, changes)
  took = Clock.monotonic() - start

  Console.print("{name}: {changes.size} changes in {took}")
  if patched != after { panic("{name}: applying gave another manifest") }
  if took >= 10s { panic("{name}: too slow") }
  changes
}

fn numbered(first: Int) -> Manifest {
  Manifest { layers: List.filled_by(count, at => Layer { digest: "{first + at}" }) }
}

fn main() {
  full = numbered(0)
  moves = round_trip("reversed", full, Manifest { layers: full.layers.reversed() })
  if moves.size != count - 1 or moves.any(move => move.kind != :moved or move.old_position() == 0) {
    panic("every layer but the first should have moved")
  }

  same = Manifest { layers: List.filled(count, Layer { digest: "same" }) }
  lost = round_trip("one digest", same, Manifest { layers: same.layers[..count - 1] })
  if lost.map(change => (change.kind, change.old_position())) != [(:removed, some(count - 1))] {
    panic("only the last layer should have been removed")
  }

  var shuffled = numbered(count / 2), rng = random.new(1)
  rng.shuffle(edit shuffled.layers)
  there = round_trip("half replaced, and shuffled", full, shuffled)
  if differ.apply(full, there + differ.compare(shuffled, full)) != full {
    panic("going there and back in one call gave another manifest")
  }

  _ = round_trip("filled", Manifest { layers: [] }, full)
  _ = round_trip("emptied", full, Manifest { layers: [] })
}
