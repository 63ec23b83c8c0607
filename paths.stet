// Says where a value is inside a manifest.

// One step from a value to something inside it.
pub type Step =
  | field(Text)
  | position(Size)   // In a list, a tuple, or a case whose values have no names.
  | key(Text)        // A map's key or a set's member that's text.
  | other_key(Text)  // Any other key or member, written with all of its fields.
  // In a list that's matched by identity. It's a pointer so that other steps stay small.
  | item(Frozen<Item>)

// Names an item of a list, wherever in the list it is.
pub data Item {
  field: Text?,  // The field that it's matched by, or none if it's matched whole.
  identity: Identity,
  occurrence: Size,  // Counts from 1, among the list's items that have this identity.
}

pub type Identity =
  | text(Text)
  | other(Text)  // Any other value, such as none, written with all of its fields.

// Prints as `digest="libs"`, or `"pad"#2` for the second of two whole items.
Item is Shown {
  fn text(self) -> Text {
    field = if @field is some(name) { "{name}=" } else { "" }
    identity = match @identity {
      :text(text) => quoted(text)
      :other(written) => written
    }

    if @occurrence == 1 { "{field}{identity}" } else { "{field}{identity}#{@occurrence}" }
  }
}

// The steps from the top of a manifest to one of its values.
pub data FieldPath { steps: List<Step> }

// Prints as `layers[2].digest`, `layers[digest="libs"]` or `labels["team"]`. The whole manifest is
// `.`.
FieldPath is Shown {
  fn text(self) -> Text {
    if @steps.is_empty() { return "." }

    var out = ""
    for at, step in @steps {
      match step {
        :field(name) => out.add(if at == 0 { name } else { ".{name}" })
        :position(index) => out.add("[{index}]")
        :key(key) => out.add("[{quoted(key)}]")
        :other_key(key) => out.add("[{key}]")
        :item(item) => out.add("[{item.value}]")
      }
    }

    out
  }
}

// Returns true if the path's last step is a field with this name, at any depth.
pub fn FieldPath.ends_with_field(self, name: Str) -> Bool {
  @steps.last() is some(:field(last)) and last == name
}

// Returns true if the path's last step is this text key, in any map or set.
pub fn FieldPath.ends_with_key(self, key: Str) -> Bool {
  @steps.last() is some(:key(last)) and last == key
}

// Labels come from outside, so a quoted one can't end its quotes, start a line, move the cursor or
// hide an invisible character.
internal fn quoted(text: Str) -> Text {
  var out = "\""
  for c in text.chars {
    match c {
      '"' | '\\' => out.add("\\{c}")
      '\n' => out.add("\\n")
      '\t' => out.add("\\t")
      _ if c.is_unsafe_to_print() or is_invisible(c) => out.add("\\u\{{Int(c).hex(1)}}")
      _ => out.push_char(c)
    }
  }

  out + "\""
}

// The soft hyphen, the zero-width space and joiners, the word joiner and the byte order mark.
fn is_invisible(c: Char) -> Bool {
  c is '\u{ad}' | '\u{200b}'..='\u{200d}' | '\u{2060}' | '\u{feff}'
}
