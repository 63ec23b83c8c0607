#!/bin/sh
# Checks that README.md's first example prints what's shown after it.
set -eu

mkdir -p tmp
folder=$(mktemp -d tmp/readme_XXXXXX)
trap 'rm -rf "$folder"' EXIT

# Prints the first block of code that's in this language.
first_block() {
  awk -v start="\`\`\`$1" 'inside && $0 == "```" { exit } inside { print } $0 == start { inside = 1 }' README.md
}

# Inside its own folder, the package has no scope.
first_block stet | sed 's|^import team/differ|import differ|' > "$folder/main.stet"
first_block text > "$folder/expected"
stet build "$folder/main.stet" --dev -o "$folder/main"
"$folder/main" > "$folder/printed"
diff "$folder/expected" "$folder/printed"
