#!/bin/sh
# Checks that two keys which read as the same text stop a comparison. Carrying on would hide one
# entry's differences. A test can't expect a panic, so this runs a program.
set -eu

mkdir -p tmp
folder=$(mktemp -d tmp/same_keys_XXXXXX)
trap 'rm -rf "$folder"' EXIT

cat > "$folder/main.stet" <<'PROGRAM'
import differ

type Name { spelling: Text }

Name is StandIn {
  fn stand_in(self) -> Text { @spelling.lower_ascii() }
  fn from_stand_in(take spelling: Text) -> Name? { Name { spelling } }
}

fn main() {
  [holder, second] = Env.args() else panic("expected two arguments")
  names = Set.of([Name { spelling: "a" }, Name { spelling: "{second}" }])
  sizes = Map.of(names.keys(), name => (copy name, 1))
  found = if holder == "set" { differ.compare(names, names) } else { differ.compare(sizes, sizes) }
  Console.print("{found.size} changes")
}
PROGRAM
stet build "$folder/main.stet" --dev -o "$folder/main"

for holder in set map; do
  [ "$("$folder/main" $holder b)" = "0 changes" ]
  if "$folder/main" $holder A 2> "$folder/log"; then
    echo "A $holder with two keys that read the same was compared."
    exit 1
  fi
  grep -F "two different keys are written as the same text" "$folder/log"
done
