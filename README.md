# differ
This Stet package tells release engineers what changed between two builds of an image, so that they can decide whether to promote the newer one. It shows which layers moved, which labels were added, and whether an entry point was cleared or is merely missing.

Each team keeps its own record type for a manifest. The package compares any two values of that type, field by field, and returns a list of changes. It can also apply those changes to a manifest.

## Comparing two builds before promoting an image
Add the package to your program with `stet add DIR team/differ`, where DIR is this folder. It uses Stet's `sorted` library, so your release comes with a licenses.txt to ship. Then put this in src/main.stet, and run it with `stet run`.

```stet
import team/differ { FieldPath, Matching }

data Layer { digest: Text, size: Int = 1 }

data Manifest {
  entry_point: List<Text>?,
  layers: List<Layer>,
  labels: Map<Text, Text>,
  created: Int,
}

fn layers_by_digest(list: FieldPath) -> Matching {
  if list.ends_with_field("layers") { :by_field("digest") } else { :by_position }
}

fn is_timestamp(path: FieldPath) -> Bool { path.ends_with_field("created") }

fn main() {
  released = Manifest {
    entry_point: some(["/bin/server"]),
    layers: [Layer { digest: "base" }, Layer { digest: "libs" }, Layer { digest: "app" }],
    labels: Map(),
    created: 1,
  }

  candidate = Manifest {
    entry_point: some([]),
    layers: [Layer { digest: "base" }, Layer { digest: "app", size: 9 }, Layer { digest: "libs" }],
    labels: Map.of_pairs([("team", "web")]),
    created: 2,
  }

  changes = differ.compare_matching(released, candidate, layers_by_digest, is_timestamp)
  for change in changes { Console.print("{change}") }

  if changes.any(change => change.kind == :emptied and change.path.ends_with_field("entry_point")) {
    Console.print("Don't promote this build: its entry point was cleared.")
  }
}
```
It prints this.
```text
emptied entry_point: ["/bin/server"] -> []
moved layers[digest="app"]: 2 -> 1
altered layers[digest="app"].size: 1 -> 9
added labels["team"]: (absent) -> "web"
Don't promote this build: its entry point was cleared.
```

**Each change** has a `path`, a `kind`, and its old and new values as text in `before` and `after`, which are none where the value is absent.

| Kind | The value |
|-|-|
| `:added` | was absent and is now present, even if it's empty |
| `:removed` | was present, even if it was empty, and is now absent |
| `:emptied` | is a text, list, map or set that held something, and now holds nothing |
| `:altered` | differs in any other way |
| `:moved` | is an item that changed order, and the change gives its old and new positions |

A record that's shown whole leaves out its blank fields, which are those that are none or empty. An optional field that's present but empty is still shown, as in `urls: []`, so that it isn't taken for a missing one.

**The matching rule,** here `layers_by_digest`, says how to pair a list's items. It answers `:by_position`, `:by_field(name)` or `:by_item`. With the last two, that field or the whole item is the item's *identity*, and items can be reported as moved. The call fails with a `MatchError` if an item lacks the field. `differ.compare(before, after)` takes no matching rule, pairs every list by position, and can't fail. Maps are always matched by key.

**The skip rule,** here `is_timestamp`, is an optional last argument to either call. If it returns true for a path, nothing is reported at that path or below it. `ends_with_field` and `ends_with_key` cover the usual cases. Neither rule can change anything.

demo/main.stet is a longer example. Build it with `stet build demo/main.stet -o tmp/demo`, and run tmp/demo.

## Applying changes
`differ.apply(released, changes)` returns the new manifest, and you can give it just some of the changes. Skipped values stay as they were, unless what holds them came, went or was emptied, or a list would be left with a gap.

It fails with an `ApplyError`, which says where and why, if a change conflicts with the manifest, if a list would have a gap, or if the result wouldn't fit its type.

## Which types work
A `data` record needs no extra code, if it's made of the usual numbers, texts, times, optionals, collections, variants and records. A type that can't be compared, such as a Url, is refused when your program is built. A record with private fields has to lend them with these lines, of which only `apply` needs the second.
```stet
pub Manifest is differ.Comparable { may read }
pub Manifest is differ.Patchable { may build }
```

## Warnings
- **Give one call of `apply` all of the changes that you want from a comparison.** A call for each change can fail, or reorder layers with no error. From base, app to base, libs, conf, app, matched by digest, it gives base, conf, libs, app.
- **Skipping doesn't hide secrets.** Whatever is added, removed or emptied is shown whole, with its skipped parts.
- **Skip all of the items that share an identity, or none of them.** If you skip just `steps["pad"]`, its repeat `steps["pad"#2]` can be moved ahead of it, and if you skip just `#2`, then `#3` can be added without it. A fresh comparison numbers them anew, and may then find a difference.
- **Whatever a type's stand-in leaves out isn't compared, and is lost by `apply`.** That can even hide the difference between absent and empty, so lend the fields if they matter. A stand-in is only used for a distinct or refined type, or a record that keeps its fields private.

NOTES.md has the exact rules and the rarer limits, including those on memory.

## What's proved and what's only tested
The package reads both manifests into a form of its own, works on that, and builds the result of `apply` from it. The proofs cover the work in the middle, for manifests of any shape and size. **Reading a manifest and building it again are only tested,** so everything below depends on those tests. That includes pairing lists by position and maps by key.

**With `compare`, these are proved.**
- Every difference is reported once, unless you skip it, and every change is a real difference. So equal manifests have no changes, whatever order their labels are in.
- Absent is never taken for empty. Each change has the right kind, and shows the values at its path. A cleared list is never reported as removed items, and nothing is called moved.
- Nothing is reported at or below a skipped path.
- Applying all of the changes to the old manifest meets no conflict, and gives the new one at every path that isn't skipped. Skipped values stay, unless what holds them came, went or was emptied, or they're at a position that only one list has.
- Changes that don't overlap can be given to `apply` in any order. They conflict exactly when the manifest lacks their old values or a place for their new ones, and they alter nothing else, apart from skipped positions that have to come or go with an item.

**With `compare_matching`,** it's proved that nothing is reported at or below a skipped path. Three of its steps are also proved, each alone. As few items move as can, no unskipped difference is missed once the items are paired, and placing one list's items puts the unskipped ones in the new order. **That the whole call reports every difference and move, and that `apply` then gives the new manifest, is only tested.**

With either call, it's proved that a field with something in it is never counted as blank. Writing out the fields is only tested.

The proofs are about calls that return, so they don't rule out a panic, and NOTES.md has the one that's known. They assume that your rules depend only on the path. That `compare`, and `apply` with one comparison's changes, use the proved code is only proved for this project's own manifest types, though their code is the same for every type. For `compare_matching` it's only tested.

**On every call,** `apply` checks its result against the type's own `where` and claims, and refuses a list with a gap, or a key that isn't the one in its path.

**These are only tested.**
- Values and paths read as they should, an error has the right path and cause, and changes come in the right order.
- One call of `apply` with two comparisons' changes gives what two calls give.
- Skipping a position never leaves a gap, and the skip rule isn't asked about the inside of an unchanged value.
- With a matching rule, the right items are paired, ties and conflicts go as NOTES.md says, and just some of the changes can be applied.

The tests compare the package with three hand-written models, on generated manifests, and try every kind of field. Scripts run manifests of 100,000 layers, check that misuses aren't built, and run the example above. To check everything, run `stet prove --thorough` and `stet test --thorough --scripts`.
