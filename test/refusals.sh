#!/bin/sh
# Checks that a program which misuses the package isn't built. Each misuse has a fair twin that has
# to build, so that a slip in this script can't pass for a refusal.
set -eu

mkdir -p tmp
folder=$(mktemp -d tmp/refusals_XXXXXX)
trap 'rm -rf "$folder"' EXIT

# Builds a program from its declarations and the body of its main.
build() {
  printf 'import differ\n%s\n\nfn main() {\n  %s\n}\n' "$1" "$2" > "$folder/main.stet"
  stet build "$folder/main.stet" --dev -o "$folder/main" > "$folder/log" 2>&1
}

stop() {
  echo "$1"
  cat "$folder/main.stet" "$folder/log"
  exit 1
}

accepted() {
  build "$1" "$2" || stop "This should have been built:"
}

# The third argument is what the error has to say.
refused() {
  if build "$1" "$2"; then stop "This should have been refused:"; fi
  grep -qF "$3" "$folder/log" || stop "This should have been refused with \"$3\":"
}

# Applying changes would reset a field that a line skips, whichever line that is, and however deep.
image() {
  printf 'type Image { name: Text = "", cache: Int = 0 }\n'
  printf 'Image is differ.Comparable {\n  may read\n  %s\n}\n' "$1"
  printf 'Image is differ.Patchable {\n  may build\n  %s\n}\n' "$2"
}
lost="Applying changes would lose the fields that Image's line skips."
accepted "$(image '' '')" '_ = differ.apply(Image {}, [])'
accepted "$(image 'skip cache' 'skip cache')" '_ = differ.compare(Image {}, Image {})'
refused "$(image 'skip cache' '')" '_ = differ.apply(Image {}, [])' "$lost"
refused "$(image '' 'skip cache')" '_ = differ.apply(Image {}, [])' "$lost"
refused "$(image 'skip cache' 'skip cache')" '_ = differ.apply(Map<Text, List<Image?>>(), [])' \
  "$lost"

# A type can't be read by its fields and built from its stand-in, or the other way round.
tags() {
  printf 'pub type Tags { %s count: Int = 0 }\n%s\n%s\n' "$1" "$2" "$3"
  printf 'pub Tags is StandIn {\n  fn stand_in(self) -> Int { @count }\n'
  printf '  fn from_stand_in(take count: Int) -> Tags? { Tags { count } }\n}\n'
}
reads='pub Tags is differ.Comparable { may read }'
builds='pub Tags is differ.Patchable { may build }'
half="Applying changes needs to both read and build Tags's fields"
accepted "$(tags '' '' '')" '_ = differ.apply(Tags {}, [])'
accepted "$(tags 'pub readonly' "$reads" "$builds")" '_ = differ.apply(Tags {}, [])'
accepted "$(tags 'pub readonly' '' '')" '_ = differ.compare(Tags {}, Tags {})'
refused "$(tags 'pub readonly' '' '')" '_ = differ.apply(Tags {}, [])' "$half"
refused "$(tags '' "$reads" '')" '_ = differ.apply(Tags {}, [])' "$half"
refused "$(tags '' '' "$builds")" '_ = differ.apply(Tags {}, [])' "$half"

# An array of size 0 can't be built from a tree, whatever it holds and wherever it is.
padded() {
  printf 'data Padded { padding: %s }' "$1"
}
no_items="Changes can't be applied to a type that has an array of size 0."
accepted "$(padded '[Int; 1]')" '_ = differ.apply(Padded { padding: [0] }, [])'
accepted "$(padded '[Int; 0]')" '_ = differ.compare(Padded { padding: [] }, Padded { padding: [] })'
refused "$(padded '[Int; 0]')" '_ = differ.apply(Padded { padding: [] }, [])' "$no_items"
refused "$(padded 'List<[Text; 0]?>')" '_ = differ.apply(Padded { padding: [] }, [])' "$no_items"

# A skip rule may look at things, but can't change a variable, a provider or a file.
counter='port Counter {
  peek() readonly -> Int
  next() -> Int
}
type Count { n: Int = 0 }
Count is Counter {
  fn peek(self) -> Int { @n }
  fn next(edit self) -> Int { @n += 1; @n }
}'
accepted "$counter" 'with Counter = Count {} { _ = differ.compare([1], [2], _ => Counter.peek() > 0) }'
refused "$counter" 'with Counter = Count {} { _ = differ.compare([1], [2], _ => Counter.next() > 0) }' \
  effect-not-allowed
refused '' 'var asked = 0; _ = differ.compare([1], [2], _ => { asked += 1; asked > 1 })' \
  capture-edited
refused 'import io' '_ = differ.compare([1], [2], _ => { io.remove("x") catch _ {}; true })' \
  effect-not-allowed

# Nor can a matching rule.
matching() {
  printf '_ = differ.compare_matching([1], [2], _ => { %s; :by_item })' "$1"
}
accepted "$counter" "with Counter = Count {} { $(matching '_ = Counter.peek()') }"
refused "$counter" "with Counter = Count {} { $(matching '_ = Counter.next()') }" effect-not-allowed
refused '' "var asked = 0; $(matching 'asked += 1')" capture-edited

# A field that can't be read into a tree stops the build, and isn't left out of the comparison.
accepted 'data Source { url: Text? = none }' '_ = differ.compare(Source {}, Source {})'
refused 'data Source { url: Url? = none }' '_ = differ.compare(Source {}, Source {})' unmet-trait
