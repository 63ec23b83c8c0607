// Names a list's items by what they are, and not by where they are.

import ./paths { Identity, Item, Step }
import ./trees { Node, Parts, Value }

// Returns a list's items in the same order, each under a step that gives its identity. That's the
// value of the named field, or with none the whole item. One that lacks the field keeps its step.
internal fn by_identity(take items: Parts, field: Text?) -> Parts {
  var named = Parts(), counts = Map<Identity, Size>()
  named.reserve(items.size)
  for (step, item) in take items.into_list() {
    if identity_of(item.value, field) is some(identity) {
      edit occurrence = counts.get_or_insert(identity, 0)
      occurrence += 1
      named.put(:item(Frozen.of(Item { field, identity, occurrence })), item)
    } else {
      named.put(step, item)
    }
  }

  named
}

fn identity_of(item: Value, field: Text?) -> Identity? {
  name = field else return identity_for(item)
  :group(_, parts) = item else return none
  identity_for((try parts.get(:field(name))).value)
}

fn identity_for(value: Value) -> Identity {
  if value is :text(text) { :text(text) } else { :other(with_entries_sorted(value).written()) }
}

// Equal values have to be written alike, whatever order their maps and sets are in.
fn with_entries_sorted(value: Value) -> Value {
  :group(shape, parts) = value else return value
  var entries = List<(Step, Node)>()
  for step, part in parts {
    entries.push((step, Node { value: with_entries_sorted(part.value), key: part.key }))
  }

  if shape is :map | :set {
    entries.sort_by(((_, entry)) => (entry.key else entry.value).written())
  }

  :group(shape, Map.of_pairs(entries))
}
