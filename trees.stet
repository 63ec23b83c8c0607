// A manifest of any type, as one kind of tree. Comparing and applying work on these, so they're
// written, and proved, once for all types.

import ./paths { Step, quoted }

internal type Value =
  // The count is of the `some`s around the none, which tells `some(none)` from `none` in a `T??`.
  // An optional that has a value is just that value.
  | absent(Size)
  | scalar(Text)  // A number or a Bool, as it prints.
  | moment(Moment)
  | duration(Duration)
  | text(Text)
  | group(Shape, Parts)

// A tuple is a case with no name.
internal type Shape = list | map | set | record(Frozen<RecordType>) | case(Text)

// An optional that has a value is just that value, so only this says which fields could be none.
internal data RecordType { name: Text, optional_fields: List<Text> }

// Going by steps is what matches a list's items by position or identity, and a map's by key.
internal type Parts = Map<Step, Node>

// A map's entry keeps its key, since the key's text in a Step isn't enough to build it again.
internal data Node { value: Value, key: Value? = none }

internal fn step_for_key(key: Value) -> Step {
  if key is :text(text) { :key(text) } else { :other_key(key.written()) }
}

// A field that's none is absent. An item or an entry that's none still takes up its position or
// its key, so it's present, with the value `none`.
internal fn present(node: read Node?, steps: [Step]) -> read Value? {
  from node

  some(found) = node else return none
  is_field = steps.last() is none | some(:field(_))
  if is_field and found.value is :absent(0) { none } else { found.value }
}

internal fn Value.is_empty(self) -> Bool {
  match self {
    :text(text) => text.is_empty()
    :group(:list | :map | :set, parts) => parts.is_empty()
    :absent(_) | :scalar(_) | :moment(_) | :duration(_) => false
    :group(:record(_) | :case(_), _) => false
  }
}

// Returns the value much as it would be written in code, so `""`, `[]` and `none` all differ.
// Callers' skip rules match this text in paths, so it has all of a record's fields.
internal fn Value.written(self) -> Text {
  var out = ""
  write(self, :all_fields, edit out)
  out
}

// Returns the value as a change shows it, which is without the blank fields of any record in it.
internal fn Value.shown(self) -> Text {
  var out = ""
  write(self, :without_blanks, edit out)
  out
}

type Detail = all_fields | without_blanks

fn write(value: Value, detail: Detail, edit out: Text) {
  match value {
    :absent(depth) => out.add("{"some(".repeat(depth)}none{")".repeat(depth)}")
    :scalar(text) => out.add(text)
    :moment(moment) => out.add("{moment}")
    :duration(duration) => out.add("{duration}")
    :text(text) => out.add(quoted(text))
    :group(:list, parts) => write_parts("[", parts, "]", detail, edit out)
    :group(:map | :set, parts) => write_parts("\{", parts, "}", detail, edit out)
    :group(:record(record), parts) => write_record(record.value, parts, detail, edit out)
    :group(:case(name), parts) if parts.is_empty() and name != "" => out.add(name)
    :group(:case(name), parts) => write_parts("{name}(", parts, ")", detail, edit out)
  }
}

fn write_parts(open: Str, parts: Parts, close: Str, detail: Detail, edit out: Text) {
  out.add(open)
  var separator: Str = ""
  for step, node in parts {
    out.add(separator)
    separator = ", "
    write_part(step, node, detail, edit out)
  }

  out.add(close)
}

fn write_record(record: RecordType, fields: Parts, detail: Detail, edit out: Text) {
  out.add("{record.name} \{")
  var has_fields = false
  for step, node in fields {
    if detail == :without_blanks and step is :field(name) and record.is_blank(name, node.value) {
      continue
    }

    out.add(if has_fields { ", " } else { " " })
    has_fields = true
    write_part(step, node, detail, edit out)
  }

  out.add(if has_fields { " }" } else { "}" })
}

fn write_part(step: Step, node: Node, detail: Detail, edit out: Text) {
  if step is :field(name) { out.add("{name}: ") }
  if node.key is some(key) {
    write(key, detail, edit out)
    out.add(": ")
  }

  write(node.value, detail, edit out)
}

// An optional field that's present but empty isn't blank, or it would read as one that's missing.
fn RecordType.is_blank(self, field: Str, value: Value) -> Bool {
  claim if has_something(value) { not result }

  // An optional field is only left out if it's none, so absent and empty never read the same.
  claim if @optional_fields.has(field) { result == (value == :absent(0)) }
  claim if not @optional_fields.has(field) { result == not has_something(value) }

  value is :absent(0) or (value.is_empty() and not @optional_fields.has(field))
}

spec fn has_something(value: Value) -> Bool {
  match value {
    :absent(depth) => depth > 0
    :text(text) => text.size > 0
    :group(:list | :map | :set, parts) => parts.size > 0
    else => true
  }
}
