// Characters that take up no room on screen are escaped, so that they can't hide a difference.

import differ { apply, compare }
import ./samples { lines, with_labels }

test "a label that gains an invisible character looks different" {
  before = with_labels([("team", "web")])
  after = with_labels([("team", "web\u{200b}"), ("\u{feff}team", "café\u{ad}")])
  expect lines(compare(before, after)) == [
    `altered labels["team"]: "web" -> "web\u{200b}"`,
    `added labels["\u{feff}team"]: (absent) -> "café\u{ad}"`,
  ]

  expect apply(before, compare(before, after)) == after
}
