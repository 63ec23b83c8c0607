// Each letter is an item.
fn items(letters: Str) -> Order {
  Set.of(letters.char_list().map(letter => Step.key("{letter}")))
}

fn letter(step: Step) -> Text {
  if step is :key(key) { key } else { panic("expected a letter") }
}

fn placed(olds: Str, news: Str, skipped: Str) -> Text {
  place_items(items(olds), items(news), items(skipped))
    .map((step, placement) => {
      positions = [placement.before, placement.after].map(at => at.map(n => "{n}") else "-")
      follows = placement.follows.map(other => " after {letter(other)}") else ""
      "{letter(step)} {positions.join(" to ")}{follows}"
    })
    .join(", ")
}

test placed {
  "abc", "abc", ""    => ""
  "abc", "axbc", ""   => "x - to 1 after a"
  "abc", "bc", ""     => "a 0 to -"
  "abcd", "bcda", ""  => "a 0 to 3 after d"
  "abcd", "dabc", ""  => "d 3 to 0"
  "abc", "axycb", ""  => "x - to 1 after a, y - to 2 after a, c 2 to 3 after a"
  "asb", "abs", "s"   => ""
  "asb", "asxb", "s"  => "x - to 2 after a"
  "as", "at", "st"    => ""
  "sabc", "cbas", "s" => "c 3 to 0, a 1 to 2 after b"
}
