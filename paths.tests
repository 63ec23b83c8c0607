fn path_text(take steps: List<Step>) -> Text { "{FieldPath { steps }}" }

test path_text {
  []                                  => "."
  [:field("layers"), :position(2), :field("digest")] => "layers[2].digest"
  [:field("labels"), :key("a.b")]     => `labels["a.b"]`
  [:field("labels"), :key("")]        => `labels[""]`
  [:field("ports"), :other_key("80")] => "ports[80]"
}

test quoted {
  "café"              => `"café"`
  `a"]\`              => `"a\"]\\"`
  "a\n\tb\r"          => `"a\n\tb\u{d}"`
  "\u{1b}[2J\u{202e}" => `"\u{1b}[2J\u{202e}"`
}

test "different texts are quoted differently, and safely" (a: Text, b: Text) {
  expect (quoted(a) == quoted(b)) == (a == b)
  expect not quoted(a).char_list().any(c => c.is_unsafe_to_print())
}

test "a field isn't taken for a key of the same name" {
  field = FieldPath { steps: [:field("config"), :field("created")] }
  key = FieldPath { steps: [:field("labels"), :key("created")] }
  expect field.ends_with_field("created") and not field.ends_with_key("created")
  expect key.ends_with_key("created") and not key.ends_with_field("created")
  expect not field.ends_with_field("config") and not key.ends_with_key("team")
  expect not FieldPath { steps: [] }.ends_with_field("created")
}
