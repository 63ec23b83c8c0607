// How each kind of type is read into a tree.

part of differ

// A type whose values can be compared. A `data` record needs no line for this. One with private
// fields says `pub Manifest is differ.Comparable { may read }`.
pub trait Comparable reads { internal to_tree(self) -> Value uses nothing }

Bool is Comparable {
  fn to_tree(self) -> Value { :scalar("{self}") }
}

Int is Comparable {
  fn to_tree(self) -> Value { :scalar("{self}") }
}

Text is Comparable {
  fn to_tree(self) -> Value { :text(self) }
}

Str is Comparable {
  fn to_tree(self) -> Value { :text(self) }
}

Optional<T: Comparable> is Comparable {
  fn to_tree(self) -> Value {
    inside = self else return :absent(0)
    value = Comparable.to_tree(inside)
    if value is :absent(depth) { :absent(depth + 1) } else { value }
  }
}

List<T: Comparable> is Comparable {
  fn to_tree(self) -> Value { list_tree(self) }
}

Map<K: Comparable + Key, V: Comparable> is Comparable {
  fn to_tree(self) -> Value {
    var parts = Parts()
    for key, value in self {
      key_tree = key.to_tree()
      add_entry(edit parts, step_for_key(key_tree), Node { value: value.to_tree(), key: key_tree })
    }

    :group(:map, parts)
  }
}

every record of Comparable is Comparable {
  fn to_tree(self) -> Value {
    var parts = Parts()
    for part in Self {
      parts.put(step_for_part(part.name, part.index), Node { value: self[part].to_tree() })
    }

    :group(record_shape(Self.facts.name, Self.facts.is_tuple), parts)
  }
}

fn list_tree<T: Comparable>(items: [T]) -> Value {
  var parts = Parts()
  parts.reserve(items.size)
  for at, item in items { parts.put(:position(at), Node { value: item.to_tree() }) }
  :group(:list, parts)
}

fn add_entry(edit parts: Parts, take step: Step, take node: Node) {
  // Carrying on would leave one of the two entries out of the comparison.
  if parts.put(step, node) is not none { panic("two different keys are written as the same text") }
}

fn step_for_part(name: Str, index: Size) -> Step {
  if name.is_empty() { :position(index) } else { :field(name) }
}

fn record_shape(name: Str, is_tuple: Bool) -> Shape {
  if is_tuple { :case("") } else { :record(name) }
}
