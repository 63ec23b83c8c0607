// How each kind of type is read into a tree.

part of differ

// A type whose values can be compared. A `data` record needs no line for this. One with private
// fields says `pub Manifest is differ.Comparable { may read }`.
pub trait Comparable reads {
  internal const skips_fields: Bool = false
  internal const is_read_as_stand_in: Bool = false
  internal const is_optional: Bool = false  // True if a value's tree can be :absent.
  internal to_tree(self) -> Value uses nothing
}

Bool is Comparable {
  fn to_tree(self) -> Value { :scalar("{self}") }
}

Int is Comparable {
  fn to_tree(self) -> Value { :scalar("{self}") }
}

i8 is Comparable {
  fn to_tree(self) -> Value { :scalar("{self}") }
}

i16 is Comparable {
  fn to_tree(self) -> Value { :scalar("{self}") }
}

i32 is Comparable {
  fn to_tree(self) -> Value { :scalar("{self}") }
}

u8 is Comparable {
  fn to_tree(self) -> Value { :scalar("{self}") }
}

u16 is Comparable {
  fn to_tree(self) -> Value { :scalar("{self}") }
}

u32 is Comparable {
  fn to_tree(self) -> Value { :scalar("{self}") }
}

u64 is Comparable {
  fn to_tree(self) -> Value { :scalar("{self}") }
}

// Floats go by their text and not by `==`, so that a manifest with a NaN is the same as itself.
F32 is Comparable {
  fn to_tree(self) -> Value { :scalar("{self}") }
}

F64 is Comparable {
  fn to_tree(self) -> Value { :scalar("{self}") }
}

Moment is Comparable {
  fn to_tree(self) -> Value { :moment(self) }
}

Duration is Comparable {
  fn to_tree(self) -> Value { :duration(self) }
}

Char is Comparable {
  fn to_tree(self) -> Value { :text("{self}") }
}

Text is Comparable {
  fn to_tree(self) -> Value { :text(self) }
}

Str is Comparable {
  fn to_tree(self) -> Value { :text(self) }
}

Optional<T: Comparable> is Comparable {
  is_optional = true

  fn to_tree(self) -> Value {
    inside = self else return :absent(0)
    value = Comparable.to_tree(inside)
    if value is :absent(depth) { :absent(depth + 1) } else { value }
  }
}

List<T: Comparable> is Comparable {
  fn to_tree(self) -> Value { list_tree(self) }
}

Slice<T: Comparable> is Comparable {
  fn to_tree(self) -> Value { list_tree(self) }
}

Array<T: Comparable, n> is Comparable {
  fn to_tree(self) -> Value { list_tree(self) }
}

Map<K: Comparable + Key, V: Comparable> is Comparable {
  fn to_tree(self) -> Value {
    var parts = Parts()
    for key, value in self {
      key_tree = key.to_tree()
      add_entry(edit parts, step_for_key(key_tree), Node { value: value.to_tree(), key: key_tree })
    }

    :group(:map, parts)
  }
}

Set<K: Comparable + Key> is Comparable {
  fn to_tree(self) -> Value {
    var parts = Parts()
    for member in self {
      value = member.to_tree()
      add_entry(edit parts, step_for_key(value), Node { value })
    }

    :group(:set, parts)
  }
}

// These two would otherwise be read as their stand-ins, which are lists, and matched by position.

SortedSet<K: Comparable + Key + Ordered + Copy + Owned> is Comparable {
  fn to_tree(self) -> Value { Set.of(@keys()).to_tree() }
}

BitSet is Comparable {
  fn to_tree(self) -> Value { Set.of(@list()).to_tree() }
}

// The first of these blocks that fits is used, so a date is compared as its text and not by its
// fields. Patchable's blocks have to be in the same order.

// This goes by the digits, since a Decimal's type may print itself rounded, or with a unit.
every Decimal is Comparable {
  fn to_tree(self) -> Value { :scalar(decimal.text(@units, Self.places)) }
}

every FromText is Comparable {
  fn to_tree(self) -> Value {
    if Self.is_number { :scalar("{self}") } else { :text("{self}") }
  }
}

every variant of Comparable is Comparable {
  fn to_tree(self) -> Value {
    match self {
      for case(values) => {
        var parts = Parts()
        for part in case {
          parts.put(step_for_part(part.name, part.index), Node { value: values[part].to_tree() })
        }

        :group(:case(case.name), parts)
      }
    }
  }
}

every record of Comparable is Comparable {
  skips_fields = Self.facts.skipped.size > 0

  fn to_tree(self) -> Value {
    var parts = Parts()
    for part in Self {
      parts.put(step_for_part(part.name, part.index), Node { value: self[part].to_tree() })
    }

    :group(record_shape<Self>(), parts)
  }
}

// A stand-in may leave things out, so it's only used where there are no cases or fields to see. It
// does come before a wrapper, so that a distinct type can say how to compare what it holds.
every StandIn of Comparable is Comparable {
  is_read_as_stand_in = true
  is_optional = Self.As.is_optional

  fn to_tree(self) -> Value { @stand_in().to_tree() }
}

every wrapper of Comparable is Comparable {
  is_optional = wraps_optional<Self>()

  fn to_tree(self) -> Value {
    var inside = Value.absent(0)
    for part in Self { inside = self[part].to_tree() }  // A wrapper has exactly one part.
    inside
  }
}

fn list_tree<T: Comparable>(items: [T]) -> Value {
  var parts = Parts()
  parts.reserve(items.size)
  for at, item in items { parts.put(:position(at), Node { value: item.to_tree() }) }
  :group(:list, parts)
}

fn add_entry(edit parts: Parts, take step: Step, take node: Node) {
  // Carrying on would leave one of the two entries out of the comparison.
  if parts.put(step, node) is not none { panic("two different keys are written as the same text") }
}

fn step_for_part(name: Str, index: Size) -> Step {
  if name.is_empty() { :position(index) } else { :field(name) }
}

fn record_shape<R: record of Comparable>() -> Shape {
  if R.facts.is_tuple { return :case("") }

  var optional_fields = List<Text>()
  for part<F> in R {
    if F.is_optional { optional_fields.push(part.name) }
  }

  :record(Frozen.of(RecordType { name: R.facts.name, optional_fields }))
}

fn wraps_optional<W: wrapper of Comparable>() -> Bool {
  for _<F> in W {
    if F.is_optional { return true }
  }

  false
}
