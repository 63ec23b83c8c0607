// A model of the whole package, for the manifests in nested_samples.tests. It's written from
// SPEC.md, README.md and NOTES.md, and shares no code with the package. It gives each change's
// whole line, the lines' order, and the manifest that applying them leaves.

import differ { Matching }
import fnv
import ./one_list { rearranged, staying }
import ./views { Sort, View }

// The skipped paths, and a seed that picks how each list is matched. With none, all go by position.
pub data Rules { skipped: Set<Text>, seed: Int? = none }

pub fn Rules.matching(self, list: Str) -> Matching {
  seed = @seed else return :by_position
  has_layers = list == ".layers" or (list.starts_with(".images") and not list.ends_with(".files"))
  match fnv.hash_64("{seed}{list}{seed}") % 7 {
    0 | 1 => :by_position
    2 | 3 | 4 | 5 if has_layers => :by_field("digest")
    else => :by_item
  }
}

fn Rules.is_by_identity(self, sort: Sort, path: Str) -> Bool {
  sort is :list and @matching(path) != :by_position
}

// Returns the parts under the names that they have in a path.
pub fn Rules.named(self, sort: Sort, parts: Map<Text, View>, path: Str) -> Map<Text, View> {
  if not @is_by_identity(sort, path) { return parts }

  field = if @matching(path) is :by_field(_) { "digest=" } else { "" }
  items = parts.values()
  identities = items.map(item => {
    if field != "" and item is :holder(_, fields) { fields[".digest"] } else { item }
  })

  Map.of_pairs(List.filled_by(items.size, at => {
    earlier = identities[..at].count(other => other == identities[at])
    occurrence = if earlier == 0 { "" } else { "#{earlier + 1}" }
    ("[{field}{identities[at].sorted().in_full()}{occurrence}]", copy items[at])
  }))
}

fn Rules.skipped_among(self, names: [Text], path: Str) -> List<Text> {
  names.filter(name => @skipped.has(path + name))
}

fn Rules.is_emptied(self, olds: Map<Text, View>, news: Map<Text, View>, path: Str) -> Bool {
  news.is_empty() and @skipped_among(olds.keys(), path).size < olds.size
}

fn line(kind: Str, path: Str, before: Str, after: Str) -> Text {
  "{kind} {path.trim_prefix(".")}: {before} -> {after}"
}

pub fn expected_lines(before: View, after: View, path: Str, rules: Rules) -> List<Text> {
  if rules.skipped.has(path) or before == after { return [] }

  is_field = not path.ends_with("]")
  if is_field and before is :unset { return [line("added", path, "(absent)", after.shown())] }
  if is_field and after is :unset { return [line("removed", path, before.shown(), "(absent)")] }

  (:holder(sort, old_parts), :holder(_, new_parts)) = (before, after) else {
    is_cleared = before is :word(_) and after is :word("")
    return [
      line(if is_cleared { "emptied" } else { "altered" }, path, before.shown(), after.shown()),
    ]
  }

  (olds, news) = (rules.named(sort, old_parts, path), rules.named(sort, new_parts, path))
  if rules.is_emptied(olds, news, path) {
    return [line("emptied", path, before.shown(), after.shown())]
  }

  is_by_identity = rules.is_by_identity(sort, path)
  skipped = rules.skipped_among(olds.keys() + news.keys(), path)
  var found = List<Text>()
  for name, old_part in olds {
    from = olds.position(name) else never
    if news.get(name) is some(new_part) {
      if is_by_identity and not (skipped + staying(olds.keys(), news.keys(), skipped)).has(name) {
        found.push(line("moved", path + name, "{from}", "{news.position(name) else never}"))
      }

      found += expected_lines(old_part, new_part, path + name, rules)
    } else if not rules.skipped.has(path + name) {
      at = if is_by_identity { " at {from}" } else { "" }
      found.push(line("removed", path + name + at, old_part.shown(), "(absent)"))
    }
  }

  for name, new_part in news {
    if not olds.has(name) and not rules.skipped.has(path + name) {
      at = if is_by_identity { " at {news.position(name) else never}" } else { "" }
      found.push(line("added", path + name + at, "(absent)", new_part.shown()))
    }
  }

  found
}

// The new value, with the old one at each skipped path. It's worked out without any changes.
pub fn expected_result(before: View, after: View, path: Str, rules: Rules) -> View {
  if rules.skipped.has(path) { return before }
  (:holder(sort, old_parts), :holder(_, new_parts)) = (before, after) else return after
  (olds, news) = (rules.named(sort, old_parts, path), rules.named(sort, new_parts, path))
  if rules.is_emptied(olds, news, path) { return after }

  var parts = Map<Text, View>()
  for name, new_part in news {
    if olds.get(name) is some(old_part) {
      parts[name] = expected_result(old_part, new_part, path + name, rules)
    }
  }

  if rules.is_by_identity(sort, path) {
    names = olds.keys() + news.keys()
    order = rearranged(olds.keys(), news.keys(), rules.skipped_among(names, path), names)
    parts = Map.of_pairs(List.filled_by(order.size, at => {
      ("[{at}]", copy parts.get(order[at]) else olds.get(order[at]) else news[order[at]])
    }))
  } else if sort is :list {
    // It grows to the last new position that isn't skipped, or is cut at the first lost one.
    var size = olds.size
    for at in olds.size..news.size {
      if not rules.skipped.has("{path}[{at}]") { size = at + 1 }
    }

    for at in reverse news.size..olds.size {
      if not rules.skipped.has("{path}[{at}]") { size = at }
    }

    for at in parts.size..size { parts["[{at}]"] = news.get("[{at}]") else olds["[{at}]"] }
  } else {
    for name, part in olds {
      if not news.has(name) and rules.skipped.has(path + name) { parts[name] = part }
    }

    for name, part in news {
      if not olds.has(name) and not rules.skipped.has(path + name) { parts[name] = part }
    }
  }

  :holder(sort, parts)
}

pub fn paths_below(value: View, path: Str, rules: Rules) -> List<Text> {
  :holder(sort, unnamed) = value else return []
  parts = rules.named(sort, unnamed, path)
  parts.keys().flat_map(name => [path + name].list() + paths_below(parts[name], path + name, rules))
}

pub fn matches_by_identity(before: View, after: View, path: Str, rules: Rules) -> Bool {
  if rules.skipped.has(path) or before == after { return false }
  (:holder(sort, olds), :holder(_, news)) = (before, after) else return false
  rules.is_by_identity(sort, path) or olds.any((name, old_part) => {
    news.get(name) is some(new_part) and matches_by_identity(old_part, new_part, path + name, rules)
  })
}

// The paths where skipping could affect the answer. Those are the ones that differ, and the items
// of a list that differs and is matched by identity, since skipping one can change the moves.
pub fn paths_that_matter(before: View, after: View, path: Str, rules: Rules) -> List<Text> {
  if before == after { return [] }
  (:holder(sort, old_parts), :holder(_, new_parts)) = (before, after) else return [path]
  (olds, news) = (rules.named(sort, old_parts, path), rules.named(sort, new_parts, path))

  var found: List<Text> = [path]
  for name in olds.keys() + news.keys().filter(name => not olds.has(name)) {
    is_paired = olds.has(name) and news.has(name)
    if is_paired {
      found += paths_that_matter(olds[name], news[name], path + name, rules)
    }

    if not is_paired or rules.is_by_identity(sort, path) { found.push(path + name) }
  }

  found
}

pub fn values_by_path(value: View, path: Str, rules: Rules) -> Map<Text, View> {
  var found = Map<Text, View>.of_pairs([(copy path, copy value)])
  :holder(sort, parts) = value else return found
  for name, part in rules.named(sort, parts, path) {
    for below, inner in values_by_path(part, path + name, rules) { found[below] = inner }
  }

  found
}
