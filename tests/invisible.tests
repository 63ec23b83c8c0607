// Characters that take up no room on screen are escaped, so that they can't hide a difference.

import differ { apply, compare, compare_matching }
import ./samples { lines, outcome, with_labels }

test "a label that gains an invisible character looks different" {
  before = with_labels([("team", "web")])
  after = with_labels([("team", "web\u{200b}"), ("\u{feff}team", "café\u{ad}")])
  expect lines(compare(before, after)) == [
    `altered labels["team"]: "web" -> "web\u{200b}"`,
    `added labels["\u{feff}team"]: (absent) -> "café\u{ad}"`,
  ]

  expect apply(before, compare(before, after)) == after
}

const invisible = "\u{ad}\u{200b}\u{200c}\u{200d}\u{2060}\u{feff}"

data Named { name: Text }

data Everywhere {
  text: Text,
  letters: List<Char>,
  items: List<Named>,
  keys: Map<Text, Text>,
  record_keys: Map<Named, Text>,
  members: Set<Text>,
}

fn everywhere(text: Text) -> Everywhere {
  Everywhere {
    text,
    letters: text.char_list(),
    items: [Named { name: "{text}1" }, Named { name: "{text}2" }],
    keys: Map.of_pairs([(copy text, copy text)]),
    record_keys: Map.of_pairs([(Named { name: text }, copy text)]),
    members: Set.of([copy text]),
  }
}

type Pick = Int where 0 <= it <= 5

test "nothing invisible is printed, wherever a text is" (start: Text, pick: Pick, end: Text) {
  before = everywhere("{start}{end}")
  after = everywhere("{start}{invisible.char_list()[pick]}{end}")
  changes = each(compare(before, after), compare_matching(before, after, _ => :by_item))
  expect apply(before, changes) == after

  for line in lines(changes) + changes.map(change => outcome(after, [change])) {
    expect not line.char_list().any(c => invisible.char_list().has(c))
  }
}

test "any other character that's safe to print is shown as it is" {
  for code in 0..=0xffff {
    c = Char.of(u32(code)) else continue
    if c is '"' | '\\' or c.is_unsafe_to_print() or invisible.char_list().has(c) { continue }
    expect compare("", "{c}")[0].after == "\"{c}\""
  }
}
