// Checks the package against a model, on manifests whose lists, maps and sets are inside one
// another. The model is written from SPEC.md and NOTES.md, and shares no code with the package. It
// gives each change's whole line, the lines' order, and the manifest that applying them leaves.

import differ { Change, FieldPath, Matching, apply, compare, compare_matching }
import fnv
import random { Rng }
import type_parts { Optional }
import ./samples { lines, outcome }
import ./models/one_list { rearranged, staying }

data Layer { digest: Text?, files: List<Text?>?, env: Map<Text, Text> }

data Manifest {
  layers: List<Layer>,
  commands: List<List<Text>?>,
  mounts: List<Map<Text, Text?>>,
  images: Map<Text, List<Layer>>?,
  labels: Map<Text, Map<Text, Text>>,
  ports: Map<Text, Set<Text>>,
}

Manifest is Modeled {}

// The model's view of a value. A part is named as it's written in a path, like `[0]` or `.digest`.
type View = unset | word(Text) | holder(Sort, Map<Text, View>)
type Sort = list | map | set | record(Text)

const optional_fields: List<Text> = [".digest", ".files", ".images"]

// Drawn values are small and have few words, so that two of them often share some parts.
trait Modeled reads, builds {
  drawn(edit rng: Rng) -> Self
  view(self) -> View
}

Text is Modeled {
  fn drawn(edit rng: Rng) -> Text { ["", "a", "b"][rng.below(3)] }
  fn view(self) -> View { :word(self) }
}

Optional<T: Modeled + Owned> is Modeled {
  fn drawn(edit rng: Rng) -> T? {
    if rng.below(5) == 0 { none } else { some(T.drawn(edit rng)) }
  }

  fn view(self) -> View {
    if self is some(inside) { inside.view() } else { :unset }
  }
}

List<T: Modeled + Owned> is Modeled {
  fn drawn(edit rng: Rng) -> List<T> { List.filled_by(rng.below(5), _ => T.drawn(edit rng)) }
  fn view(self) -> View {
    :holder(:list, Map.of_pairs(List.filled_by(@size, at => ("[{at}]", self[at].view()))))
  }
}

Map<K: Modeled + Key + Owned, V: Modeled + Owned> is Modeled {
  fn drawn(edit rng: Rng) -> Map<K, V> {
    Map.of_pairs(List.filled_by(rng.below(4), _ => (K.drawn(edit rng), V.drawn(edit rng))))
  }

  fn view(self) -> View {
    :holder(:map, Map.of_pairs(@map((key, value) => ("[{key.view().in_full()}]", value.view()))))
  }
}

Set<K: Modeled + Key + Owned> is Modeled {
  fn drawn(edit rng: Rng) -> Set<K> {
    var set = Set<K>()
    for _ in 0..rng.below(4) { set.put(K.drawn(edit rng)) }
    set
  }

  fn view(self) -> View {
    :holder(:set, Map.of_pairs(@map(member => ("[{member.view().in_full()}]", member.view()))))
  }
}

every record of Modeled is Modeled {
  fn drawn(edit rng: Rng) -> Self {
    (Self { for _<F> => F.drawn(edit rng) }) catch _ { never }
  }

  fn view(self) -> View {
    var fields = Map<Text, View>()
    for part in Self { fields[".{part.name}"] = self[part].view() }
    :holder(:record(Self.facts.name), fields)
  }
}

// A field is left out if it's none, or if it's empty and can't be taken for one that's none.
fn View.without_blanks(self) -> View {
  :holder(sort, parts) = self else return self
  var kept = Map<Text, View>()
  for name, part in parts {
    is_empty =
      part is :word("") or (part is :holder(:list | :map | :set, inner) and inner.size == 0)
    is_blank = if optional_fields.has(name) { part is :unset } else { is_empty }
    if not (sort is :record(_) and is_blank) { kept[name] = part.without_blanks() }
  }

  :holder(sort, kept)
}

// How a change's old or new value reads.
fn View.shown(self) -> Text { @without_blanks().in_full() }

// How a value reads in a path.
fn View.in_full(self) -> Text {
  match self {
    :unset => "none"
    :word(word) => "\"{word}\""
    :holder(sort, parts) => {
      inside = parts
        .map((name, part) => match sort {
          :list | :set => part.in_full()
          :map => "{name.trim_prefix("[").trim_suffix("]")}: {part.in_full()}"
          :record(_) => "{name.trim_prefix(".")}: {part.in_full()}"
        })
        .join(", ")

      match sort {
        :list => "[{inside}]"
        :map | :set => "\{{inside}}"
        :record(name) if parts.is_empty() => "{name} \{}"
        :record(name) => "{name} \{ {inside} }"
      }
    }
  }
}

// The skipped paths, and a seed that picks how each list is matched. With none, all go by position.
data Rules { skipped: Set<Text>, seed: Int? = none }

fn Rules.matching(self, list: Str) -> Matching {
  seed = @seed else return :by_position
  has_layers = list == ".layers" or (list.starts_with(".images") and not list.ends_with(".files"))
  match fnv.hash_64("{seed}{list}{seed}") % 7 {
    0 | 1 => :by_position
    2 | 3 | 4 | 5 if has_layers => :by_field("digest")
    else => :by_item
  }
}

fn Rules.is_by_identity(self, sort: Sort, path: Str) -> Bool {
  sort is :list and @matching(path) != :by_position
}

// Returns the parts under the names that they have in a path.
fn Rules.named(self, sort: Sort, parts: Map<Text, View>, path: Str) -> Map<Text, View> {
  if not @is_by_identity(sort, path) { return parts }

  field = if @matching(path) is :by_field(_) { "digest=" } else { "" }
  items = parts.values()
  identities = items.map(item => {
    if field != "" and item is :holder(_, fields) { fields[".digest"] } else { item }
  })

  Map.of_pairs(List.filled_by(items.size, at => {
    earlier = identities[..at].count(other => other == identities[at])
    occurrence = if earlier == 0 { "" } else { "#{earlier + 1}" }
    ("[{field}{identities[at].sorted().in_full()}{occurrence}]", copy items[at])
  }))
}

fn Rules.skipped_among(self, names: [Text], path: Str) -> List<Text> {
  names.filter(name => @skipped.has(path + name))
}

fn Rules.is_emptied(self, olds: Map<Text, View>, news: Map<Text, View>, path: Str) -> Bool {
  news.is_empty() and @skipped_among(olds.keys(), path).size < olds.size
}

fn View.sorted(self) -> View {
  :holder(sort, parts) = self else return self
  names = if sort is :map | :set { parts.keys().sorted() } else { parts.keys() }
  :holder(sort, Map.of(names, name => (copy name, parts[name].sorted())))
}

fn line(kind: Str, path: Str, before: Str, after: Str) -> Text {
  "{kind} {path.trim_prefix(".")}: {before} -> {after}"
}

fn expected_lines(before: View, after: View, path: Str, rules: Rules) -> List<Text> {
  if rules.skipped.has(path) or before == after { return [] }

  is_field = not path.ends_with("]")
  if is_field and before is :unset { return [line("added", path, "(absent)", after.shown())] }
  if is_field and after is :unset { return [line("removed", path, before.shown(), "(absent)")] }

  (:holder(sort, old_parts), :holder(_, new_parts)) = (before, after) else {
    is_cleared = before is :word(_) and after is :word("")
    return [
      line(if is_cleared { "emptied" } else { "altered" }, path, before.shown(), after.shown()),
    ]
  }

  (olds, news) = (rules.named(sort, old_parts, path), rules.named(sort, new_parts, path))
  if rules.is_emptied(olds, news, path) {
    return [line("emptied", path, before.shown(), after.shown())]
  }

  is_by_identity = rules.is_by_identity(sort, path)
  skipped = rules.skipped_among(olds.keys() + news.keys(), path)
  var found = List<Text>()
  for name, old_part in olds {
    from = olds.position(name) else never
    if news.get(name) is some(new_part) {
      if is_by_identity and not (skipped + staying(olds.keys(), news.keys(), skipped)).has(name) {
        found.push(line("moved", path + name, "{from}", "{news.position(name) else never}"))
      }

      found += expected_lines(old_part, new_part, path + name, rules)
    } else if not rules.skipped.has(path + name) {
      at = if is_by_identity { " at {from}" } else { "" }
      found.push(line("removed", path + name + at, old_part.shown(), "(absent)"))
    }
  }

  for name, new_part in news {
    if not olds.has(name) and not rules.skipped.has(path + name) {
      at = if is_by_identity { " at {news.position(name) else never}" } else { "" }
      found.push(line("added", path + name + at, "(absent)", new_part.shown()))
    }
  }

  found
}

// The new value, with the old one at each skipped path. It's worked out without any changes.
fn expected_result(before: View, after: View, path: Str, rules: Rules) -> View {
  if rules.skipped.has(path) { return before }
  (:holder(sort, old_parts), :holder(_, new_parts)) = (before, after) else return after
  (olds, news) = (rules.named(sort, old_parts, path), rules.named(sort, new_parts, path))
  if rules.is_emptied(olds, news, path) { return after }

  var parts = Map<Text, View>()
  for name, new_part in news {
    if olds.get(name) is some(old_part) {
      parts[name] = expected_result(old_part, new_part, path + name, rules)
    }
  }

  if rules.is_by_identity(sort, path) {
    names = olds.keys() + news.keys()
    order = rearranged(olds.keys(), news.keys(), rules.skipped_among(names, path), names)
    parts = Map.of_pairs(List.filled_by(order.size, at => {
      ("[{at}]", copy parts.get(order[at]) else olds.get(order[at]) else news[order[at]])
    }))
  } else if sort is :list {
    // It grows to the last new position that isn't skipped, or is cut at the first lost one.
    var size = olds.size
    for at in olds.size..news.size {
      if not rules.skipped.has("{path}[{at}]") { size = at + 1 }
    }

    for at in reverse news.size..olds.size {
      if not rules.skipped.has("{path}[{at}]") { size = at }
    }

    for at in parts.size..size { parts["[{at}]"] = news.get("[{at}]") else olds["[{at}]"] }
  } else {
    for name, part in olds {
      if not news.has(name) and rules.skipped.has(path + name) { parts[name] = part }
    }

    for name, part in news {
      if not olds.has(name) and not rules.skipped.has(path + name) { parts[name] = part }
    }
  }

  :holder(sort, parts)
}

fn paths_below(value: View, path: Str, rules: Rules) -> List<Text> {
  :holder(sort, unnamed) = value else return []
  parts = rules.named(sort, unnamed, path)
  parts.keys().flat_map(name => [path + name].list() + paths_below(parts[name], path + name, rules))
}

fn Rules.changes(self, before: Manifest, after: Manifest) -> List<Change> {
  if @seed is none {
    return compare(before, after, path => @skipped.has(".{path}"))
  }

  compare_matching(before, after, list => @matching(".{list}"), path => @skipped.has(".{path}"))
}

// Returns the same matching, with about one in `one_in` of the two manifests' paths skipped.
fn Rules.skipping(self, one_in: Size, before: Manifest, after: Manifest, edit rng: Rng) -> Rules {
  paths = Set.of(paths_below(before.view(), "", self) + paths_below(after.view(), "", self)).keys()
  Rules { skipped: Set.of(paths.filter(_ => rng.below(one_in) == 0)), seed: @seed }
}

fn check(before: Manifest, after: Manifest, rules: Rules) {
  changes = rules.changes(before, after)
  expect lines(changes) == expected_lines(before.view(), after.view(), "", rules)

  expected = expected_result(before.view(), after.view(), "", rules)
  expect apply(before, changes).view() == expected
  expect apply(before, changes.reversed()).view() == expected
  if rules.skipped.is_empty() { expect apply(before, changes) == after }
}

fn check_with_skips(edit rng: Rng, seed: Int?) {
  before = Manifest.drawn(edit rng)
  after = Manifest.drawn(edit rng)
  rules = Rules { skipped: Set(), seed }
  check(before, after, rules)
  for one_in in [10, 3] {
    check(before, after, rules.skipping(one_in, before, after, edit rng))
  }
}

test "it agrees with the model, whether no paths are skipped, a few or many" (seed: u64) {
  var rng = random.new(seed)
  check_with_skips(edit rng, none)
}

test "it agrees with the model when each list is matched in its own way" (seed: u64) {
  var rng = random.new(seed)
  check_with_skips(edit rng, rng.below(1_000_000))
}

test "one comparison's changes can follow another's, however each matched its lists" (seed: u64) {
  var rng = random.new(seed)
  builds = List.filled_by(4, _ => Manifest.drawn(edit rng))
  changes = [0, 1, 2].flat_map(at => {
    rules = Rules { skipped: Set(), seed: if rng.below(4) == 0 { none } else { rng.below(1000) } }
    compare_matching(builds[at], builds[at + 1], list => rules.matching(".{list}"))
  })

  expect apply(builds[0], changes) == builds[3]
}

fn matches_by_identity(before: View, after: View, path: Str, rules: Rules) -> Bool {
  if rules.skipped.has(path) or before == after { return false }
  (:holder(sort, olds), :holder(_, news)) = (before, after) else return false
  rules.is_by_identity(sort, path) or olds.any((name, old_part) => {
    news.get(name) is some(new_part) and matches_by_identity(old_part, new_part, path + name, rules)
  })
}

// A comparison with drawn rules, and some or all of its changes, in any order.
data Comparison { reported: List<Text>, is_by_identity: Bool, taken: List<Change> }

fn Comparison.drawn(before: Manifest, after: Manifest, edit rng: Rng) -> Comparison {
  matching = Rules { skipped: Set(), seed: if rng.below(3) == 0 { none } else { rng.below(1000) } }
  rules = matching.skipping([3, 10, 1000][rng.below(3)], before, after, edit rng)
  changes = rules.changes(before, after)

  one_in = [1, 1, 2, 5][rng.below(4)]
  var taken = changes.filter(_ => rng.below(one_in) == 0)
  rng.shuffle(edit taken)
  Comparison {
    reported: lines(changes),
    is_by_identity: matches_by_identity(before.view(), after.view(), "", rules),
    taken,
  }
}

type Outcome = built(Manifest) | refused(Text)

fn after_calls(take manifest: Manifest, calls: [List<Change>]) -> Outcome {
  var built = manifest
  for changes in calls {
    built = apply(built, changes) catch error { return :refused("{error}") }
  }

  :built(built)
}

test "one call gives what two calls give, if either comparison matched by identity" (seed: u64) {
  var rng = random.new(seed)
  (a, b, c) = (Manifest.drawn(edit rng), Manifest.drawn(edit rng), Manifest.drawn(edit rng))
  first = Comparison.drawn(a, b, edit rng)
  reached = apply(a, first.taken) catch _ { copy b }

  for (before, after) in [(copy a, copy b), (copy b, copy c), (reached, c)] {
    second = Comparison.drawn(before, after, edit rng)
    may_count_as_one = (not first.is_by_identity and not second.is_by_identity)
      or (before == a and after == b and first.reported == second.reported)
    if not may_count_as_one {
      expect after_calls(a, [first.taken + second.taken])
        == after_calls(a, [first.taken, second.taken])
    }
  }
}

// The paths where skipping could affect the answer. Those are the ones that differ, and the items
// of a list that differs and is matched by identity, since skipping one can change the moves.
fn paths_that_matter(before: View, after: View, path: Str, rules: Rules) -> List<Text> {
  if before == after { return [] }
  (:holder(sort, old_parts), :holder(_, new_parts)) = (before, after) else return [path]
  (olds, news) = (rules.named(sort, old_parts, path), rules.named(sort, new_parts, path))

  var found: List<Text> = [path]
  for name in olds.keys() + news.keys().filter(name => not olds.has(name)) {
    is_paired = olds.has(name) and news.has(name)
    if is_paired {
      found += paths_that_matter(olds[name], news[name], path + name, rules)
    }

    if not is_paired or rules.is_by_identity(sort, path) { found.push(path + name) }
  }

  found
}

// A path can be as long as a whole item or key, so asking about all that's inside one is quadratic.
test "the skip rule is only asked about paths that matter, however much is the same" (seed: u64) {
  var rng = random.new(seed)
  before = Manifest.drawn(edit rng)
  after = Manifest {
    ..Manifest.drawn(edit rng),
    layers: before.layers + List<Layer>.drawn(edit rng),
    labels: before.labels,
  }

  rules = Rules { skipped: Set(), seed: rng.below(1000) }
  that_matter = Set.of(paths_that_matter(before.view(), after.view(), "", rules))
  _ = compare_matching(
    before,
    after,
    list => rules.matching(".{list}"),
    path => {
      if not that_matter.has(".{path}") { panic("it was asked about {path}") }
      false
    },
  )
}

fn values_by_path(value: View, path: Str, rules: Rules) -> Map<Text, View> {
  var found = Map<Text, View>.of_pairs([(copy path, copy value)])
  :holder(sort, parts) = value else return found
  for name, part in rules.named(sort, parts, path) {
    for below, inner in values_by_path(part, path + name, rules) { found[below] = inner }
  }

  found
}

// The path of the nearest staying item before the one that the change adds or moves.
fn item_to_follow(
  change: Change,
  olds: Map<Text, View>,
  news: Map<Text, View>,
  rules: Rules,
) -> Text? {
  position = try change.new_position()
  list = ".{FieldPath { steps: change.path.steps[..change.path.steps.size - 1] }}"
  (:holder(_, old_items), :holder(_, new_items)) = (olds[list], news[list]) else never
  new_names = rules.named(:list, new_items, list).keys()
  stays = staying(rules.named(:list, old_items, list).keys(), new_names, [])
  list + try new_names[..position].last_where(name => stays.has(name))
}

test "a conflict's cause is true of the manifest, and is given whenever it's true" (seed: u64) {
  var rng = random.new(seed)
  (before, after) = (Manifest.drawn(edit rng), Manifest.drawn(edit rng))
  rules = Rules { skipped: Set(), seed: rng.below(1000) }
  olds = values_by_path(before.view(), "", rules)
  news = values_by_path(after.view(), "", rules)

  for target in [copy after, Manifest.drawn(edit rng)] {
    values = values_by_path(target.view(), "", rules)
    for change in rules.changes(before, after) {
      path = ".{change.path}"
      has_value = values.get(path) is some(value) and (value is not :unset or path.ends_with("]"))
      answer = outcome(target, [change])
      said = answer.trim_prefix("can't apply the changes at {change.path}: ")
      if item_to_follow(change, olds, news, rules) is some(item) and not values.has(item) {
        expect said == "it follows {item.trim_prefix(".")}, which the manifest doesn't have"
      } else if change.kind == :added and has_value {
        expect said == "the manifest already has a value there"
      } else {
        expect said is "applied" | "the manifest doesn't have the change's old value there"
          or said.ends_with("the list would have a gap there")
      }
    }
  }
}
