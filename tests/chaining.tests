// One call of `apply` that's given several comparisons' changes does as a call for each would.

import differ { Change, apply, compare, compare_matching }
import ./samples { Layer, Manifest, lines, matched, outcome, skip_paths, with_layers }

fn layer_changes(before: Str, after: Str) -> List<Change> {
  matched(with_layers(before), with_layers(after))
}

test "layers that were added by position, in any order, are in place for the next comparison" {
  (one, two) = (with_layers("base"), with_layers("base libs app"))
  skipping = compare(one, two, skip_paths(["layers[1]"]))
  for first in [skipping, compare(one, two).reversed()] {
    for last in ["base libs app fix", ""] {
      expect apply(one, first + layer_changes("base libs app", last)) == with_layers(last)
    }
  }
}

const gap = "can't apply the changes at layers[1]: the list would have a gap there"

test "the next comparison doesn't close a gap" {
  full = with_layers("base libs app conf")
  first = compare(full, with_layers("base"))[..1].list()
  expect outcome(full, first + layer_changes("base", "base fix")) == gap
}

test "two matching rules don't add a layer twice" {
  whole = compare_matching(with_layers("app"), with_layers("base app"), _ => :by_item)
  expect outcome(with_layers("app"), layer_changes("app", "base app") + whole)
    == `can't apply the changes at layers[Layer { digest: "base", size: 1, created: 0 }]: the manifest already has a value there`
}

test "two comparisons of the same manifests can each bring a part" {
  before = Manifest { ..with_layers("app"), steps: ["x"] }
  after = Manifest {
    layers: [Layer { digest: "app", size: 2 }, Layer { digest: "new" }],
    steps: ["y"],
  }

  first = matched(before, after, path => { "{path}" == "steps" or path.ends_with_field("size") })

  second = compare_matching(
    before,
    after,
    list => if list.ends_with_field("steps") { :by_item } else { :by_position },
    skip_paths(["layers[1]"]),
  )

  expect apply(before, first + second) == after
}

test "comparisons that only differ in what they skip are still two" {
  (before, after) = (with_layers("base"), with_layers("base libs app"))
  changes = ["app", "libs"].flat_map(digest => {
    matched(before, after, skip_paths(["layers[digest=\"{digest}\"]"]))
  })

  expect apply(before, changes) == with_layers("base app libs")
}

test "a comparison that matched a list stands alone, even if it reports none of that list's items" {
  (short, long) = (with_layers("base"), with_layers("base libs app"))
  first = compare(short, long)[1..].list()
  second = compare_matching(
    Manifest { ..short, steps: ["debug"] },
    with_layers("base libs"),
    list => if list.ends_with_field("steps") { :by_item } else { :by_position },
    skip_paths([`steps["debug"]`]),
  )

  expect lines(second)
    == [`added layers[1]: (absent) -> Layer { digest: "libs", size: 1, created: 0 }`]
  expect outcome(short, first + second) == gap
}

data Image { steps: List<Text> } where steps.size > 0, "must have a step"

test "a type's rule is tested after each comparison" {
  (a, b, c) = (Image { steps: ["a"] }, Image { steps: ["b"] }, Image { steps: ["c", "b"] })
  removal = compare_matching(a, b, _ => :by_item)[..1].list()
  expect outcome(a, removal + compare_matching(b, c, _ => :by_item))
    == "can't apply the changes at .: the value would break a rule: must have a step"
}

test "a comparison's changes can come again after another's" {
  there = layer_changes("base libs app", "base app libs fix")
  back = layer_changes("base app libs fix", "base libs app")
  expect apply(with_layers("base libs app"), there + back + there)
    == with_layers("base app libs fix")
}

test "comparisons by position count as one, so the second can fill the first one's gap" {
  base = with_layers("base")
  first =
    compare(base, with_layers("base libs app")).filter(change => "{change.path}" == "layers[2]")
  expect outcome(base, first) == gap
  expect apply(base, first + compare(base, with_layers("base libs")))
    == with_layers("base libs app")
}

test "a call for each change of one comparison can reorder layers, as README.md warns" {
  var manifest = with_layers("base app")
  for change in layer_changes("base app", "base libs conf app") {
    manifest = apply(manifest, [change])
  }

  expect manifest == with_layers("base conf libs app")
}
