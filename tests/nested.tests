// Checks the package against a model, on manifests whose lists, maps and sets are inside one
// another. The model is written from SPEC.md and NOTES.md, and shares no code with the package. It
// gives each change's whole line, the lines' order, and the manifest that applying them leaves.

import differ { apply, compare }
import random { Rng }
import type_parts { Optional }
import ./samples { lines }

data Layer { digest: Text?, files: List<Text?>?, env: Map<Text, Text> }

data Manifest {
  layers: List<Layer>,
  commands: List<List<Text>?>,
  mounts: List<Map<Text, Text?>>,
  images: Map<Text, List<Layer>>?,
  labels: Map<Text, Map<Text, Text>>,
  ports: Map<Text, Set<Text>>,
}

Manifest is Modeled {}

// The model's view of a value. A part is named as it's written in a path, like `[0]` or `.digest`.
type View = unset | word(Text) | holder(Sort, Map<Text, View>)
type Sort = list | map | set | record(Text)

// Drawn values are small and have few words, so that two of them often share some parts.
trait Modeled reads, builds {
  drawn(edit rng: Rng) -> Self
  view(self) -> View
}

Text is Modeled {
  fn drawn(edit rng: Rng) -> Text { ["", "a", "b"][rng.below(3)] }
  fn view(self) -> View { :word(self) }
}

Optional<T: Modeled + Owned> is Modeled {
  fn drawn(edit rng: Rng) -> T? {
    if rng.below(5) == 0 { none } else { some(T.drawn(edit rng)) }
  }

  fn view(self) -> View {
    if self is some(inside) { inside.view() } else { :unset }
  }
}

List<T: Modeled + Owned> is Modeled {
  fn drawn(edit rng: Rng) -> List<T> { List.filled_by(rng.below(5), _ => T.drawn(edit rng)) }
  fn view(self) -> View {
    :holder(:list, Map.of_pairs(List.filled_by(@size, at => ("[{at}]", self[at].view()))))
  }
}

Map<K: Modeled + Key + Owned, V: Modeled + Owned> is Modeled {
  fn drawn(edit rng: Rng) -> Map<K, V> {
    Map.of_pairs(List.filled_by(rng.below(4), _ => (K.drawn(edit rng), V.drawn(edit rng))))
  }

  fn view(self) -> View {
    :holder(:map, Map.of_pairs(@map((key, value) => ("[{key.view().shown()}]", value.view()))))
  }
}

Set<K: Modeled + Key + Owned> is Modeled {
  fn drawn(edit rng: Rng) -> Set<K> {
    var set = Set<K>()
    for _ in 0..rng.below(4) { set.put(K.drawn(edit rng)) }
    set
  }

  fn view(self) -> View {
    :holder(:set, Map.of_pairs(@map(member => ("[{member.view().shown()}]", member.view()))))
  }
}

every record of Modeled is Modeled {
  fn drawn(edit rng: Rng) -> Self {
    (Self { for _<F> => F.drawn(edit rng) }) catch _ { never }
  }

  fn view(self) -> View {
    var fields = Map<Text, View>()
    for part in Self { fields[".{part.name}"] = self[part].view() }
    :holder(:record(Self.facts.name), fields)
  }
}

fn View.shown(self) -> Text {
  match self {
    :unset => "none"
    :word(word) => "\"{word}\""
    :holder(sort, parts) => {
      inside = parts
        .map((name, part) => match sort {
          :list | :set => part.shown()
          :map => "{name.trim_prefix("[").trim_suffix("]")}: {part.shown()}"
          :record(_) => "{name.trim_prefix(".")}: {part.shown()}"
        })
        .join(", ")

      match sort {
        :list => "[{inside}]"
        :map | :set => "\{{inside}}"
        :record(name) => "{name} \{ {inside} }"
      }
    }
  }
}

fn line(kind: Str, path: Str, before: Str, after: Str) -> Text {
  "{kind} {path.trim_prefix(".")}: {before} -> {after}"
}

fn expected_lines(before: View, after: View, path: Str, skipped: Set<Text>) -> List<Text> {
  if skipped.has(path) or before == after { return [] }

  is_field = not path.ends_with("]")
  if is_field and before is :unset { return [line("added", path, "(absent)", after.shown())] }
  if is_field and after is :unset { return [line("removed", path, before.shown(), "(absent)")] }

  (:holder(_, olds), :holder(_, news)) = (before, after) else {
    is_cleared = before is :word(_) and after is :word("")
    return [
      line(if is_cleared { "emptied" } else { "altered" }, path, before.shown(), after.shown()),
    ]
  }

  if news.is_empty() and not olds.any((name, _) => skipped.has(path + name)) {
    return [line("emptied", path, before.shown(), after.shown())]
  }

  var found = List<Text>()
  for name, old_part in olds {
    if news.get(name) is some(new_part) {
      found += expected_lines(old_part, new_part, path + name, skipped)
    } else if not skipped.has(path + name) {
      found.push(line("removed", path + name, old_part.shown(), "(absent)"))
    }
  }

  for name, new_part in news {
    if not olds.has(name) and not skipped.has(path + name) {
      found.push(line("added", path + name, "(absent)", new_part.shown()))
    }
  }

  found
}

// The new value, with the old one at each skipped path. It's worked out without any changes.
fn expected_result(before: View, after: View, path: Str, skipped: Set<Text>) -> View {
  if skipped.has(path) { return before }
  (:holder(sort, olds), :holder(_, news)) = (before, after) else return after

  var parts = Map<Text, View>()
  for name, new_part in news {
    if olds.get(name) is some(old_part) {
      parts[name] = expected_result(old_part, new_part, path + name, skipped)
    }
  }

  if sort is :list {
    // It grows to the last new position that isn't skipped, or is cut at the first lost one.
    var size = olds.size
    for at in olds.size..news.size {
      if not skipped.has("{path}[{at}]") { size = at + 1 }
    }

    for at in reverse news.size..olds.size {
      if not skipped.has("{path}[{at}]") { size = at }
    }

    for at in parts.size..size { parts["[{at}]"] = news.get("[{at}]") else olds["[{at}]"] }
  } else {
    for name, part in olds {
      if not news.has(name) and skipped.has(path + name) { parts[name] = part }
    }

    for name, part in news {
      if not olds.has(name) and not skipped.has(path + name) { parts[name] = part }
    }
  }

  :holder(sort, parts)
}

fn paths_below(value: View, path: Str) -> List<Text> {
  :holder(_, parts) = value else return []
  parts.keys().flat_map(name => [path + name].list() + paths_below(parts[name], path + name))
}

fn check(before: Manifest, after: Manifest, skipped: Set<Text>) {
  changes = compare(before, after, path => skipped.has(".{path}"))
  expect lines(changes) == expected_lines(before.view(), after.view(), "", skipped)

  expected = expected_result(before.view(), after.view(), "", skipped)
  expect apply(before, changes).view() == expected
  expect apply(before, changes.reversed()).view() == expected
}

test "it agrees with the model, whether no paths are skipped, a few or many" (seed: u64) {
  var rng = random.new(seed)
  before = Manifest.drawn(edit rng)
  after = Manifest.drawn(edit rng)
  paths = Set.of(paths_below(before.view(), "") + paths_below(after.view(), "")).keys()

  check(before, after, Set())
  for one_in in [10, 3] {
    check(before, after, Set.of(paths.filter(_ => rng.below(one_in) == 0)))
  }
}
