// Says where a value is inside a manifest.

// One step from a value to something inside it.
pub type Step =
  | field(Text)
  | position(Size)   // In a list, a tuple, or a case whose values have no names.
  | key(Text)        // A map's key or a set's member that's text.
  | other_key(Text)  // Any other key or member, written as a change would write it.

// The steps from the top of a manifest to one of its values.
pub data FieldPath { steps: List<Step> }

// Prints as `layers[2].digest` or `labels["team"]`. The whole manifest is `.`.
FieldPath is Shown {
  fn text(self) -> Text {
    if @steps.is_empty() { return "." }

    var out = ""
    for at, step in @steps {
      match step {
        :field(name) => out.add(if at == 0 { name } else { ".{name}" })
        :position(index) => out.add("[{index}]")
        :key(key) => out.add("[{quoted(key)}]")
        :other_key(key) => out.add("[{key}]")
      }
    }

    out
  }
}

// Returns true if the path's last step is a field with this name, at any depth.
pub fn FieldPath.ends_with_field(self, name: Str) -> Bool {
  @steps.last() is some(:field(last)) and last == name
}

// Returns true if the path's last step is this text key, in any map or set.
pub fn FieldPath.ends_with_key(self, key: Str) -> Bool {
  @steps.last() is some(:key(last)) and last == key
}

// Labels come from outside, so a quoted one can't end its quotes, start a line or move the cursor.
internal fn quoted(text: Str) -> Text {
  var out = "\""
  for c in text.chars {
    match c {
      '"' | '\\' => out.add("\\{c}")
      '\n' => out.add("\\n")
      '\t' => out.add("\\t")
      _ if c.is_unsafe_to_print() => out.add("\\u\{{Int(c).hex(1)}}")
      _ => out.push_char(c)
    }
  }

  out + "\""
}
