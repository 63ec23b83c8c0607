// Compares two builds of an image, as a release engineer would before promoting the second.

import differ { FieldPath, Matching }

data Layer { digest: Text, created: Moment, urls: List<Text>? = none, comment: Text = "" }

data Manifest {
  user: Text?,
  entry_point: List<Text>?,
  layers: List<Layer>,
  labels: Map<Text, Text>,
}

fn layers(digests: [Str], created: Moment) -> List<Layer> {
  digests.map(digest => Layer { digest, created })
}

fn is_timestamp(path: FieldPath) -> Bool {
  path.ends_with_field("created") or path.ends_with_key("build-date")
}

fn layers_by_digest(list: FieldPath) -> Matching {
  if list.ends_with_field("layers") { :by_field("digest") } else { :by_position }
}

fn main() {
  released = Manifest {
    user: "app",
    entry_point: some(["/bin/server"]),
    layers: layers(["base", "libs", "app"], Moment.from_seconds(1_799_000_000)),
    labels: Map.of_pairs([("team", "payments"), ("version", "1.4"), ("build-date", "Jan 3")]),
  }

  candidate = Manifest {
    user: none,
    entry_point: some([]),
    layers: layers(["base", "app", "libs", "hotfix"], Moment.from_seconds(1_799_300_000)),
    labels: Map.of_pairs([
      ("build-date", "Jan 7"),
      ("version", "1.5"),
      ("team", "payments"),
      ("canary", ""),
    ]),
  }

  changes = differ.compare(released, candidate, is_timestamp)
  for change in changes { Console.print("{change}") }

  if changes.any(change => change.kind == :emptied and change.path.ends_with_field("entry_point")) {
    Console.print("\nDon't promote this build: its entry point was cleared.")
  }

  Console.print("\nOnce the changes are applied, only the skipped paths differ:")
  for change in differ.compare(differ.apply(released, changes), candidate) {
    Console.print("  {change.path}")
  }

  Console.print("\nWith layers matched by their digests, the swap is one move:")
  for change in differ.compare_matching(released, candidate, layers_by_digest, is_timestamp) {
    Console.print("  {change}")
  }
}
