// How the nested model sees a value, and how it expects one to be written.

import type_parts { Optional }

// A part is named as it's written in a path, like `[0]` or `.digest`.
pub type View = unset | word(Text) | holder(Sort, Map<Text, View>)
pub type Sort = list | map | set | record(Text)

// These are the fields in nested_samples.tests that can be none.
const optional_fields: List<Text> = [".digest", ".files", ".images"]

pub trait Viewed reads { view(self) -> View }

Text is Viewed {
  fn view(self) -> View { :word(self) }
}

Optional<T: Viewed> is Viewed {
  fn view(self) -> View {
    if self is some(inside) { inside.view() } else { :unset }
  }
}

List<T: Viewed> is Viewed {
  fn view(self) -> View {
    :holder(:list, Map.of_pairs(List.filled_by(@size, at => ("[{at}]", self[at].view()))))
  }
}

Map<K: Viewed + Key, V: Viewed> is Viewed {
  fn view(self) -> View {
    :holder(:map, Map.of_pairs(@map((key, value) => ("[{key.view().in_full()}]", value.view()))))
  }
}

Set<K: Viewed + Key> is Viewed {
  fn view(self) -> View {
    :holder(:set, Map.of_pairs(@map(member => ("[{member.view().in_full()}]", member.view()))))
  }
}

every record of Viewed is Viewed {
  fn view(self) -> View {
    var fields = Map<Text, View>()
    for part in Self { fields[".{part.name}"] = self[part].view() }
    :holder(:record(Self.facts.name), fields)
  }
}

// A field is left out if it's none, or if it's empty and can't be taken for one that's none.
fn View.without_blanks(self) -> View {
  :holder(sort, parts) = self else return self
  var kept = Map<Text, View>()
  for name, part in parts {
    is_empty =
      part is :word("") or (part is :holder(:list | :map | :set, inner) and inner.size == 0)
    is_blank = if optional_fields.has(name) { part is :unset } else { is_empty }
    if not (sort is :record(_) and is_blank) { kept[name] = part.without_blanks() }
  }

  :holder(sort, kept)
}

// How a change's old or new value reads.
pub fn View.shown(self) -> Text { @without_blanks().in_full() }

// How a value reads in a path.
pub fn View.in_full(self) -> Text {
  match self {
    :unset => "none"
    :word(word) => "\"{word}\""
    :holder(sort, parts) => {
      inside = parts
        .map((name, part) => match sort {
          :list | :set => part.in_full()
          :map => "{name.trim_prefix("[").trim_suffix("]")}: {part.in_full()}"
          :record(_) => "{name.trim_prefix(".")}: {part.in_full()}"
        })
        .join(", ")

      match sort {
        :list => "[{inside}]"
        :map | :set => "\{{inside}}"
        :record(name) if parts.is_empty() => "{name} \{}"
        :record(name) => "{name} \{ {inside} }"
      }
    }
  }
}

pub fn View.sorted(self) -> View {
  :holder(sort, parts) = self else return self
  names = if sort is :map | :set { parts.keys().sorted() } else { parts.keys() }
  :holder(sort, Map.of(names, name => (copy name, parts[name].sorted())))
}
