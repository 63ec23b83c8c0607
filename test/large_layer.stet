// Matches whole layers, of which one has 50,000 files and doesn't change. Its path holds all of its
// text, so that's slow for a skip rule to read. It should take under a second, and is allowed five.

import differ

data File { size: Int, mode: Int }
data Layer { digest: Text, files: Map<Text, File> = Map() }
data Manifest { layers: List<Layer> }

fn main() {
  files = List.filled_by(50_000, at => {
    ("/usr/share/doc/package/file{at}", File { size: at, mode: 420 })
  })

  base = Layer { digest: "base", files: Map.of_pairs(files) }
  before = Manifest { layers: [base, Layer { digest: "app" }] }
  after = Manifest { layers: [base, Layer { digest: "app2" }] }

  start = Clock.monotonic()
  changes = differ.compare_matching(before, after, _ => :by_item, path => "{path}" == "created")
  took = Clock.monotonic() - start

  Console.print("{changes.size} changes in {took}")
  expected: List<Text> = [
    `removed layers[Layer { digest: "app", files: {} }] at 1: Layer { digest: "app" } -> (absent)`,
    `added layers[Layer { digest: "app2", files: {} }] at 1: (absent) -> Layer { digest: "app2" }`,
  ]

  if changes.map(change => "{change}") != expected { panic("the changes are wrong") }
  if took >= 5s { panic("too slow") }
}
