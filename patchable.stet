// How each kind of type is built again from a tree. It's the reverse of comparable.stet.

part of differ

// A type that changes can be applied to. A `data` record needs no line for this, unless it borrows,
// which rules it out. One with private fields says
// `pub Manifest is differ.Patchable { may build }`.
pub trait Patchable: Comparable + Owned builds {
  // Only an array gives this. It's here because a line can't have a constant of its own.
  internal const size_check: () = ()
  internal from_tree(value: Value) -> Self fails ApplyError uses nothing
}

Bool is Patchable {
  fn from_tree(value: Value) -> Bool { expected(scalar(value).to_bool()) }
}

Int is Patchable {
  fn from_tree(value: Value) -> Int { integer(value) }
}

i8 is Patchable {
  fn from_tree(value: Value) -> i8 { expected(i8.of(integer(value))) }
}

i16 is Patchable {
  fn from_tree(value: Value) -> i16 { expected(i16.of(integer(value))) }
}

i32 is Patchable {
  fn from_tree(value: Value) -> i32 { expected(i32.of(integer(value))) }
}

u8 is Patchable {
  fn from_tree(value: Value) -> u8 { expected(u8.of(integer(value))) }
}

u16 is Patchable {
  fn from_tree(value: Value) -> u16 { expected(u16.of(integer(value))) }
}

u32 is Patchable {
  fn from_tree(value: Value) -> u32 { expected(u32.of(integer(value))) }
}

u64 is Patchable {
  fn from_tree(value: Value) -> u64 { expected(scalar(value).to_u64()) }
}

F32 is Patchable {
  fn from_tree(value: Value) -> F32 {
    scalar(value).to_f32() else F32(expected(scalar(value).bytes.to_inf_or_nan()))
  }
}

F64 is Patchable {
  fn from_tree(value: Value) -> F64 {
    scalar(value).to_float() else expected(scalar(value).bytes.to_inf_or_nan())
  }
}

Moment is Patchable {
  fn from_tree(value: Value) -> Moment {
    if value is :moment(moment) { moment } else { fail error_here(:wrong_type) }
  }
}

Duration is Patchable {
  fn from_tree(value: Value) -> Duration {
    if value is :duration(duration) { duration } else { fail error_here(:wrong_type) }
  }
}

Char is Patchable {
  fn from_tree(value: Value) -> Char {
    [only] = text(value).char_list() else fail error_here(:wrong_type)
    only
  }
}

Text is Patchable {
  fn from_tree(value: Value) -> Text { text(value) }
}

Optional<T: Patchable> is Patchable {
  fn from_tree(value: Value) -> T? {
    :absent(depth) = value else return some(T.from_tree(value))
    if depth == 0 { none } else { some(T.from_tree(:absent(depth - 1))) }
  }
}

List<T: Patchable> is Patchable {
  fn from_tree(value: Value) -> List<T> { build_list<T>(value) }
}

Array<T: Patchable + Copy, n> is Patchable {
  size_check = refuse_empty_array(n)

  fn from_tree(value: Value) -> [T; n] {
    _ = Self.size_check
    items = build_list<T>(value)
    if items.size != n { fail error_here(:wrong_type) }

    first = items.first() else panic("size_check refuses an array of size 0")
    var array = [first; n]
    for at in 1..n { array[at] = items[at] }
    array
  }
}

Map<K: Patchable + Key, V: Patchable> is Patchable {
  fn from_tree(value: Value) -> Map<K, V> {
    var map = Map<K, V>()
    for step, node in parts_of(value, :map) {
      key = node.key else fail error_here(:wrong_type)
      _ = map.put(build_key<K>(step, key), build_at<V>(step, node.value))
    }

    map
  }
}

Set<K: Patchable + Key> is Patchable {
  fn from_tree(value: Value) -> Set<K> {
    var set = Set<K>()
    for step, node in parts_of(value, :set) { set.put(build_key<K>(step, node.value)) }
    set
  }
}

SortedSet<K: Patchable + Key + Ordered + Copy> is Patchable {
  fn from_tree(value: Value) -> SortedSet<K> { SortedSet.of(Set<K>.from_tree(value).keys()) }
}

BitSet is Patchable {
  fn from_tree(value: Value) -> BitSet { BitSet.of(Set<Size>.from_tree(value).keys()) }
}

every Decimal is Patchable {
  fn from_tree(value: Value) -> Self {
    Self.units(expected(decimal.read(scalar(value), Self.places)))
  }
}

every FromText is Patchable {
  fn from_tree(value: Value) -> Self {
    expected(Self.read_saved(if Self.is_number { scalar(value) } else { text(value) }))
  }
}

every variant of Patchable is Patchable {
  fn from_tree(value: Value) -> Self {
    :group(:case(name), parts) = value else fail error_here(:wrong_type)
    for case in Self {
      if case.name == name and case.size == parts.size {
        return case { for part<F> => build_part<F>(parts, step_for_part(part.name, part.index)) }
      }
    }

    fail error_here(:wrong_type)
  }
}

every record of Patchable is Patchable {
  const build_check: () = refuse_unless_rebuildable(
    Self.facts.name,
    skips_fields: Self.skips_fields or Self.facts.skipped.size > 0,
    is_half_lent: Self.is_read_as_stand_in,
  )

  fn from_tree(value: Value) -> Self {
    _ = build_check
    parts = fields_of(value, Self.facts.name, Self.facts.is_tuple)
    if parts.size != Self.facts.size { fail error_here(:wrong_type) }

    (Self {
      for part<F> => build_part<F>(parts, step_for_part(part.name, part.index))
    }) catch Unmet(unmet) {
      fail broken(Self.facts.rules, unmet)
    }
  }
}

every StandIn of Patchable is Patchable {
  const build_check: () =
    refuse_unless_rebuildable(Self.facts.name, is_half_lent: not Self.is_read_as_stand_in)

  fn from_tree(value: Value) -> Self {
    _ = build_check
    rule = if Self.rejection.is_empty() { "its type must accept it" } else { Self.rejection }
    Self.from_stand_in(Self.As.from_tree(value)) else fail error_here(:broken_rule(rule))
  }
}

every wrapper of Patchable is Patchable {
  fn from_tree(value: Value) -> Self {
    (Self { for _<F> => F.from_tree(value) }) catch Unmet(unmet) {
      fail broken(Self.facts.rules, unmet)
    }
  }
}

// Stops the caller's build if a type can't be built from the tree that it's read into. It runs then
// because it's called for a constant, which `from_tree` has to mention.
fn refuse_unless_rebuildable(name: Str, skips_fields: Bool = false, is_half_lent: Bool = false) {
  // A field that a line skips isn't in the tree, so applying changes would silently reset it.
  if skips_fields {
    fail Refused {
      message: "Applying changes would lose the fields that {name}'s line skips. Pass `compare` a rule that skips them instead.",
    }
  }

  // It would be read by its fields and built from its stand-in, or the other way round.
  if is_half_lent {
    fail Refused {
      message: "Applying changes needs to both read and build {name}'s fields, or else neither, and use its stand-in. Give it `is differ.Comparable \{ may read }` and `is differ.Patchable \{ may build }`.",
    }
  }
}

// An array is built by repeating its first item, so this stops the build if there can't be one.
fn refuse_empty_array(size: Int) {
  if size == 0 {
    fail Refused {
      message: "Changes can't be applied to a type that has an array of size 0. Use a List instead.",
    }
  }
}

fn build_list<T: Patchable>(value: Value) -> List<T> {
  parts = parts_of(value, :list)
  List.filled_by(parts.size, at => {
    step = Step.position(at)
    node = parts.get(step) else fail ApplyError { path: FieldPath { steps: [step] }, reason: :gap }
    build_at<T>(step, node.value)
  })
}

fn build_part<T: Patchable>(parts: Parts, step: Step) -> T {
  node = parts.get(step) else fail error_here(:wrong_type)
  build_at<T>(step, node.value)
}

// A change from another type could name one key and build another, which might replace an entry.
fn build_key<K: Patchable>(step: Step, value: Value) -> K {
  key = build_at<K>(step, value)
  if step_for_key(key.to_tree()) != step {
    fail ApplyError { path: FieldPath { steps: [step] }, reason: :wrong_type }
  }

  key
}

fn build_at<T: Patchable>(step: Step, value: Value) -> T {
  T.from_tree(value) catch error {
    fail ApplyError {
      path: FieldPath { steps: [step].list() + error.path.steps },
      reason: error.reason,
    }
  }
}

fn broken(rules: [Rule], unmet: Unmet) -> ApplyError {
  rule = rules[unmet.rule]
  error_here(:broken_rule(rule.message else rule.source))
}

fn parts_of(value: Value, shape: Shape) -> read Parts {
  from value

  if value is :group(found, parts) and found == shape { return parts }
  fail error_here(:wrong_type)
}

fn fields_of(value: Value, name: Str, is_tuple: Bool) -> read Parts {
  from value

  if is_tuple { return parts_of(value, :case("")) }
  if value is :group(:record(record), parts) and record.name == name { return parts }
  fail error_here(:wrong_type)
}

fn scalar(value: Value) -> Str {
  if value is :scalar(written) { written } else { fail error_here(:wrong_type) }
}

fn text(value: Value) -> Str {
  if value is :text(held) { held } else { fail error_here(:wrong_type) }
}

fn integer(value: Value) -> Int { expected(scalar(value).to_int()) }

fn expected<T>(take parsed: T?) -> T { parsed else fail error_here(:wrong_type) }
